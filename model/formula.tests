fn whole(digits: Int) -> Number { Number { digits } }

fn hundredths(digits: Int) -> Number { Number { digits, places: 2 } }

fn prices() -> Formula {
  Formula {
    kind: :multiplicative,
    base: whole(1000),
    adjustments: [[whole(1), hundredths(115)], [hundredths(100), hundredths(107), whole(2)]],
  }
}

test "adjustments are multiplied exactly, and rounded once" {
  // 1000 * 1.15 * 1.07 is exactly 1230.5, which floats would put on one side or the other.
  expect prices().amount([1, 1]) == 1231
  expect Formula { ..prices(), rounding: Rounding { mode: :half_even } }.amount([1, 1]) == 1230
  expect Formula { ..prices(), rounding: Rounding { step: 50 } }.amount([1, 1]) == 1250
}

test "adjustments are added exactly, and rounded once" {
  adjustments: List<List<Number>> = [[hundredths(40)], [hundredths(40), whole(-12)]]
  formula = Formula { kind: :additive, base: whole(10), adjustments }
  expect formula.amount([0, 0]) == 11 and formula.amount([0, 1]) == -2
}

test "a fee is added after the factors and before the rounding, and is one entry" {
  formula = Formula { ..prices(), rounding: Rounding { step: 50 }, fee: 45 }
  expect formula.amount([1, 1]) == 1300 and formula.amount([1, 2]) == 2350
  expect Formula { ..formula, fee: -1256 }.amount([1, 1]) == -50
  expect formula.size() == prices().size() + 1
}

test "the limits apply after rounding, and not to a flat block" {
  formula = Formula {
    ..prices(),
    rounding: Rounding { step: 50 },
    limits: Limits { minimum: 1099, maximum: 1249 },
    blocks: [BlockRule { block: Block.at([1, 2]), effect: :flat(5000) }],
  }

  expect formula.amount([0, 0]) == 1099 and formula.before_limits([0, 0]) == 1000
  expect formula.amount([1, 1]) == 1249 and formula.before_limits([1, 1]) == 1250
  expect formula.amount([1, 0]) == 1150 and formula.amount([1, 2]) == 5000
  expect formula.size() == prices().size() + 2 + 4
}

test "prices can be rounded to an ending" {
  rounding = Rounding { step: 100, mode: :ceiling, ending: 99 }
  for (base, amount) in [(1200, 1299), (1299, 1299), (1300, 1399), (1, 99)] {
    expect Formula { kind: :additive, base: whole(base), adjustments: [], rounding }.amount([])
      == amount
  }
}

test "a block adjusts its own cells, and the last flat amount wins" {
  large = Block { choices: [:only([1]), :all] }
  far = Block { choices: [:all, :only([2])] }
  corner = Block { choices: [:only([1]), :only([2])] }
  blocks: List<BlockRule> = [
    BlockRule { block: far, effect: :flat(7) },
    BlockRule { block: corner, effect: :flat(8) },
    BlockRule { block: large, effect: :adjust(hundredths(50)) },
  ]

  formula = Formula { ..prices(), blocks }
  expect formula.amount([0, 0]) == 1000 and formula.amount([1, 0]) == 575
  expect formula.amount([0, 2]) == 7 and formula.amount([1, 2]) == 8
  expect prices().size() == 4 and formula.size() == 4 + 3 + 4 + 3
}

test "only the final amount has to fit in an Int" {
  huge = whole(Int.max_value())
  tiny = Number { digits: 1, places: 18 }
  formula = Formula { kind: :multiplicative, base: huge, adjustments: [[huge], [tiny], [tiny]] }
  expect formula.amount([0, 0, 0]) == 85
  expect Formula { ..formula, kind: :additive }.amount([0, 0, 0]) is none
}

test "numbers print with every digit" {
  expect "{hundredths(-5)} {whole(12)} {hundredths(115)}" == "-0.05 12 1.15"
  expect Number { digits: 125, places: 1 }.scaled_text(2) == "0.125"
  expect whole(Int.min_value()).scaled_text(18) == "-9.223372036854775808"
}
