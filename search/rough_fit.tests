import ./helpers { system_of }

test "one wild amount doesn't pull the fit away from the others" {
  wild = each(27, -2400, 24_000_000_000_000)
  system = system_of([[10, 12, 15], [22, wild, 27], [30, 32, 35]])
  values = rough_fit(system, [1.0; 9])
  expect system.hits(values) == [0, 1, 2, 3, 5, 6, 7, 8]
}

test "a vote takes a side where least squares meets nothing" {
  system = system_of([[10, 20], [30, 80]])
  var values = rough_fit(system, [1.0; 4])
  expect system.hits(values).size < 3
  for _ in 0..2 { vote(system, edit values) }
  expect system.hits(values).size == 3
}

test "the most covered stretch wins, and then the nearest" {
  var lows = [5.0, -1.0, 6.0], highs = [7.0, 1.0, 9.0]
  expect most_covered(edit lows, edit highs) == 6.5
  (lows, highs) = ([-9.0, 1.0, 6.0], [-7.0, 3.0, 9.0])
  expect most_covered(edit lows, edit highs) == 2.0
}

test "in a stretch with an infinite end, it moves only as far as it has to" {
  (high, shift) = each((-4.0, -5.0), (4.0, 0.0))
  var lows = [-F64.infinity(), -F64.infinity()], highs = [high, 9.0]
  expect most_covered(edit lows, edit highs, 1.0) == shift
}
