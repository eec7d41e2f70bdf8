import gridformula { Block, BlockRule, Exception, Number }
import ./grids { table_of }
import ./helpers { numbers_of, rules_for }

fn allowance(grade: Size, zone: Size) -> Int {
  1000 + [0, 130, 310, 450, 720, 990][grade] + [0, 17, 41, 76, 128, 203, 260][zone]
}

fn block(down: [Size], across: [Size]) -> Block { Block { choices: [:only(down), :only(across)] } }

test "a supplement for some labels is one rule, and a typo inside it is still exposed" {
  rules = rules_for(table_of(6, 7, (a, b) => {
    supplement = if a is 1 | 4 and b is 0 | 2 | 5 { 555 } else { 0 }
    if (a, b) == (4, 2) { 2361 } else { allowance(a, b) + supplement }
  }))

  expect rules.formula.blocks
    == [BlockRule { block: block([1, 4], [0, 2, 5]), effect: :adjust(Number { digits: 555 }) }]
  expect rules.exceptions() == [Exception { labels: ["a4", "b2"], amount: 2361, expected: 2316 }]
}

test "a cap is a flat amount for a block" {
  rules =
    rules_for(table_of(6, 7, (a, b) => if a >= 4 and b >= 4 { 1800 } else { allowance(a, b) }))
  expect rules.formula.blocks
    == [BlockRule { block: block([4, 5], [4, 5, 6]), effect: :flat(1800) }]
  expect rules.exceptions() == []
}

test "a label with one amount throughout is a flat block, and needs no adjustment" {
  rules = rules_for(table_of(6, 7, (a, b) => if a == 2 { 99 } else { allowance(a, b) }))
  expect rules.formula.blocks
    == [BlockRule { block: Block { choices: [:only([2]), :all] }, effect: :flat(99) }]
  expect numbers_of(rules) == "1000 | 0 130 0 450 720 990 | 0 17 41 76 128 203 260"
}

test "three like mistakes in a row are exposed, and not taken for a rule" {
  rules = rules_for(table_of(6, 7, (a, b) => allowance(a, b) + 900 * Int(a == 3 and b < 3)))
  expect rules.formula.blocks == [] and rules.exception_count() == 3
}

test "five like edits in a row are a rule in a short row, and mistakes in a long one" {
  (across, blocks, exceptions) = each((12, 1, 0), (40, 0, 5))
  rules = rules_for(table_of(6, across, (a, b) => {
    allowance(a, 0) + 7 * b * b + 900 * Int(a == 3 and b < 10 and b % 2 == 0)
  }))

  expect rules.formula.blocks.size == blocks and rules.exception_count() == exceptions
}

test "a flat block may run beneath another, whichever is found first" {
  (under_rows, over_rows) = each((3, 6), (6, 3))
  rules = rules_for(table_of(14, 12, (a, b) => {
    is_over = 1 <= a <= over_rows and b is 0 | 1 | 2 | 3
    is_under = (a == 1 or 14 - under_rows <= a) and b is 2 | 3 | 4 | 5
    if is_over { 77 } else if is_under { 55 } else { 1000 + 130 * a * a + 7 * b * b }
  }))

  expect rules.exceptions() == []
  expect rules.formula.blocks.map(rule => rule.effect) == [:flat(55), :flat(77)]
}

test "a block that's free over most of its labels doesn't make their other prices mistakes" {
  prices = [1250, 1730, 2190, 3370, 4110, 5230, 6870, 7990]
  percents = [100, 112, 125, 137, 160, 185, 210, 245]
  rules = rules_for(table_of(8, 8, (a, b) => {
    if a >= 5 and b >= 3 { 0 } else { prices[a].mul_div(percents[b], 100, :half_up) }
  }))

  expect rules.exceptions() == []
  expect rules.formula.blocks
    == [BlockRule { block: block([5, 6, 7], [3, 4, 5, 6, 7]), effect: :flat(0) }]
}

// Most labels have no adjustment, so most cells have the same amount, though no rule made them so.
test "a supplement is found in a large grid where most amounts are alike" {
  rules = rules_for(table_of(80, 70, (a, b) => {
    supplement = if a % 2 == 0 and b % 2 == 0 { 300 } else { 0 }
    1250 + 13 * a * Int(a % 7 == 0) + 17 * b * Int(b % 9 == 0) + supplement
  }))

  expect rules.exceptions() == []
  expect rules.formula.blocks.map(rule => rule.effect) == [:adjust(Number { digits: 300 })]
}
