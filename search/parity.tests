type Switch = Int where 0 <= it < 6

fn is_odd_among(switches: [Size], is_flipped: [Bool]) -> Bool {
  switches.count(switch => is_flipped[switch]) % 2 == 1
}

test "any demands that can all be met are met" (secret: [Bool; 6], demands: List<[Switch; 3]>) {
  rows = demands.map(demand => demand[..].map(switch => Size(switch)))
  var parity = Parity(6)
  for row in rows { parity.demand(row, is_odd_among(row, secret)) }
  expect rows.all(row => is_odd_among(row, parity.is_flipped) == is_odd_among(row, secret))
}

test "a demand that clashes with earlier ones is ignored" {
  var parity = Parity(3)
  for row in [[0, 1], [1, 2], [0, 2]] { parity.demand(row[..].map(switch => Size(switch)), true) }
  expect is_odd_among([0, 1], parity.is_flipped) and is_odd_among([1, 2], parity.is_flipped)
}
