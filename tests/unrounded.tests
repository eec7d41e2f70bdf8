// A label's amounts may all be exceptions, as when nobody rounded them. What they're expected to be
// still has to come from that label.
import gridformula {
  Block, BlockRule, Choice, Formula, Grid, Kind, Limits, Number, Rounding, Rules, explain,
}
import ../model/indexes { indexes }
import ./grids { table_of, typed_over, worked_out }
import ./helpers { formula_of, rules_for }
import ./planted { Plan, Planted, plant }
import ./samples { up_to_99 }

// A tee, a polo, a hoodie, a jacket, a cap, a bag, a vest and a scarf, in five tiers.
const list_prices = [1200, 1850, 3400, 5900, 900, 1500, 2600, 1100]
const tier_percents = [100, 95, 90, 85, 75]
const jacket = 3

fn unrounded_price(item: Size, tier: Size) -> Int {
  (list_prices[item] * tier_percents[tier] + 50) / 100
}

fn price(item: Size, tier: Size) -> Int { unrounded_price(item, tier) / 100 * 100 + 99 }

fn with_jacket_at(prices: [Int?]) -> Grid {
  table_of(8, 5, (item, tier) => if item == jacket { prices[tier] } else { price(item, tier) })
}

// The exceptions have just these amounts, and each expects about what was meant.
fn expect_exceptions(rules: Rules, amounts: [Int], meant: [Int]) {
  expect rules.exceptions().map(exception => exception.amount) == amounts
  for at, exception in rules.exceptions() { expect (exception.expected - meant[at]).abs() <= 200 }
}

test "a product that was left unrounded is shown its own prices" {
  prices: List<Int> = [5900, 5605, 5310, 5015, 4425]
  rules = rules_for(with_jacket_at(prices.map(it => some(it))), [up_to_99])
  expect_exceptions(rules, prices, prices)
  expect rules.size() == 22 and rules.formula.blocks == []
}

test "a typo in an unrounded product doesn't drag its other prices along" {
  rules = rules_for(with_jacket_at([5900, 5605, 531, 5015, 4425]), [up_to_99])
  expect_exceptions(rules, [5900, 5605, 531, 5015, 4425], [5900, 5605, 5310, 5015, 4425])
}

test "a tier that was left unrounded is shown its own prices" {
  prices: List<Int> = [900, 1388, 2550, 4425, 675, 1125, 1950, 825]
  grid = table_of(8, 5, (item, tier) => if tier == 4 { prices[item] } else { price(item, tier) })
  rules = rules_for(grid, [up_to_99])
  expect_exceptions(rules, prices, prices)
  expect rules.size() == 28 and rules.formula.blocks == []
}

test "the first product or tier is shown its own prices too, like each of the others" {
  (left_item, left_tier) = each((each(0..8), -1), (-1, each(0..5)))
  grid = table_of(8, 5, (item, tier) => {
    if item == left_item or tier == left_tier {
      unrounded_price(item, tier)
    } else {
      price(item, tier)
    }
  })

  amounts = grid.amounts.filter_map(it => it).filter(amount => amount % 100 != 99)
  rules = rules_for(grid, [up_to_99])
  expect_exceptions(rules, amounts, amounts)
  expect rules.size() == 12 + 2 * amounts.size
}

test "unrounded products are shown their own prices, though most are in tiers that only they have" {
  grid = table_of(10, 8, (item, tier) => {
    if item < 8 {
      return if tier < 5 { price(item, tier) } else { none }
    }

    if 0 < tier < 5 {
      none
    } else {
      [4000, 7000][item - 8] * [100, 150, 180, 240][max(0, tier - 4)] / 100
    }
  })

  amounts: List<Int> = [4000, 6000, 7200, 9600, 7000, 10_500, 12_600, 16_800]
  expect_exceptions(rules_for(grid, [up_to_99]), amounts, amounts)
}

test "a product's only price is an exception if it's unrounded, and isn't a flat amount" {
  rules = rules_for(with_jacket_at([5900, none, none, none, none]), [up_to_99])
  expect rules.exceptions().map(exception => exception.amount) == [5900]
  expect rules.exceptions()[0].expected is 5899 | 5999
  expect rules.formula.blocks == []
}

test "a product with no prices has no adjustment" {
  rules = rules_for(with_jacket_at([none, none, none, none, none]), [up_to_99])
  expect rules.formula.kind.is_neutral(rules.formula.adjustments[0][jacket])
  expect rules.size() == 11 and rules.exceptions() == []
}

test "a rank that was left unrounded is shown its own allowances" {
  grid = table_of(7, 5, (rank, place) => {
    sum = [4010, 5560, 7030, 9080, 12_025, 6045, 7777][rank] + [0, 1520, 3540, 6030, 8070][place]
    if rank == 4 { sum } else { (sum + 50) / 100 * 100 }
  })

  amounts: List<Int> = [12_025, 13_545, 15_565, 18_055, 20_095]
  expect_exceptions(rules_for(grid, [Rounding { step: 100 }]), amounts, amounts)
}

test "the grid comes back if an unrounded product's adjustment makes the rules as long" {
  grid = table_of(4, 3, (item, at) => {
    if item == jacket { unrounded_price(item, 2 * at) } else { price(item, 2 * at) }
  })

  expect explain(grid, [up_to_99]) == :original(grid)
}

test "debts that end in 99 are rounded down to an ending of 1" {
  grid = table_of(8, 5, (item, tier) => -price(item, tier))
  rules = rules_for(grid, [Rounding { step: 100, mode: :floor, ending: 1 }])
  expect rules.size() == 12 and rules.exceptions() == []
}

// Returns a planted grid with some cells as they were before rounding. One that would look rounded
// is moved by a unit, to where it still rounds to the same amount.
fn left_unrounded(planted: Planted, is_left: fn([Size]) -> Bool) -> Grid {
  (layout, rounding) = (planted.grid.layout, planted.formula.rounding)
  rounds_up = rounding.mode is :ceiling | :up
  unrounded = Formula { ..planted.formula, rounding: Rounding {} }
  Grid(layout.axes, List<Int?>.filled_by(layout.cell_count, cell => {
    supplied = try planted.grid.amounts[cell]
    if not is_left(layout.position(cell)) { return supplied }
    amount = try unrounded.amount(layout.position(cell))
    if (amount - rounding.ending) % rounding.step != 0 { return amount }
    if amount > supplied or (amount == supplied and rounds_up) { amount - 1 } else { amount + 1 }
  }))
}

fn changed_cells(grid: Grid, planted: Planted) -> List<Size> {
  cells = indexes(grid.amounts.size)
  cells.filter(cell => grid.amounts[cell] != planted.grid.amounts[cell])
}

// Each exception expects what was planted, to within two steps. They're the cells that changed,
// unless the rules explain some of those and are no longer for it, as a sum with no rounding
// sometimes can.
fn expect_as_planted(grid: Grid, planted: Planted) {
  (rounding, changed) = (planted.formula.rounding, changed_cells(grid, planted))

  // Offering plain rounding too keeps a longer sum of whole numbers from being preferred.
  rules = rules_for(grid, [rounding, Rounding {}])
  for cell, supplied in planted.grid.amounts {
    before = supplied else continue

    // A sum with no rounding has to get the rounded cells from blocks, which may be chance.
    if rules.formula.rounding != rounding and grid.amounts[cell] == before { continue }
    expect ((rules.exception(cell)?.expected else before) - before).abs() <= 2 * rounding.step
  }

  if rules.formula.rounding != rounding or rules.exception_count() < changed.size {
    expect rules.size() <= planted.size() + 2 * changed.size
  } else if rounding.mode == :half_even and planted.formula.kind == :multiplicative {
    // Ties that round both ways can cost a product a good cell, whether or not any are unrounded.
    expect changed.all(cell => rules.exception(cell) is not none)
  } else {
    expect rules.exceptions().map(it => it.labels) == changed.map(cell => grid.layout.labels(cell))
  }
}

data Drawn { seed: u16, kind: Kind, mode: Round, has_ending: Bool, has_three_axes: Bool }

fn Drawn.plant(self, given: Formula? = none) -> Planted {
  sizes: List<Size> = if @has_three_axes { [6, 5, 5] } else { [10, 8] }
  rounding = Rounding { step: 100, mode: @mode, ending: if @has_ending { 99 } else { 0 } }
  plant(Plan { sizes, kind: @kind, rounding, blank_share: 0.05 }, @seed, given)
}

// Every axis has at least five labels.
type Label = Int where 0 <= it < 5

test "any label that was left unrounded is shown its own amounts, even with a typo among them" (
  drawn: Drawn,
  is_across: Bool,
  label: Label,
  typo: i32?,
) {
  planted = drawn.plant()
  grid = left_unrounded(planted, position => position[Int(is_across)] == label)
  var amounts = copy grid.amounts
  if typo is some(tens) {
    amounts[changed_cells(grid, planted)[0]] = 10 * Int(tens) + 3
  }

  expect_as_planted(Grid(grid.layout.axes, amounts), planted)
}

test "unrounded labels that cross are each shown their own amounts" (
  drawn: Drawn,
  down: Label,
  across: Label,
) {
  planted = drawn.plant()
  grid = left_unrounded(planted, position => position[0] == down or position[1] == across)
  expect_as_planted(grid, planted)
}

fn planted_from(formula: Formula) -> Planted {
  Planted { grid: worked_out(formula), formula, edited: [] }
}

// A sum is rounded up to x.99, except for a label of A and one of B. Its own rules are found.
fn expect_own_rules(
  numbers: Str,
  left: (Size, Size),
  roundings: [Rounding],
  size: Size,
  count: Size,
) {
  planted = planted_from(formula_of(:additive, numbers, up_to_99))
  grid = left_unrounded(planted, position => position[0] == left.0 or position[1] == left.1)
  (rules, changed) = (rules_for(grid, roundings), changed_cells(grid, planted))
  expect rules.formula.rounding == up_to_99 and rules.formula.blocks == []
  expect rules.size() <= size and rules.exception_count() == count
  expect rules.exceptions().map(it => it.labels) == changed.map(cell => grid.layout.labels(cell))
  expect_exceptions(
    rules,
    changed.filter_map(cell => grid.amounts[cell]),
    changed.filter_map(cell => planted.grid.amounts[cell]),
  )
}

test "a list with an unrounded row and column gets its own rules, and no made-up blocks" {
  a = "0 171 654 2191 2300 2340 3069 3210 4120 4598"
  b = "0 1010 2210 2782 3108 3120 4647 4674"
  expect_own_rules("5300 | {a} | {b}", (2, 3), [up_to_99, Rounding {}], 51, 17)
}

test "such a list gets its own rules whether or not plain rounding is offered" {
  a = "0 276 448 1009 2499 3362 4414 4603 4613 4815"
  b = "0 405 965 1999 2161 2856 3782 5802"
  roundings: List<Rounding> = each([up_to_99, Rounding {}], [up_to_99])
  expect_own_rules("15500 | {a} | {b}", (1, 4), roundings, 51, 17)
}

test "a list with three axes gets its own rules, though a third of it is unrounded" {
  numbers = "11850 | 0 920 2296 4295 4961 5806 | 0 1560 1902 3180 5068 | 0 501 1974 4483 5691"
  expect_own_rules(numbers, (0, 0), [up_to_99, Rounding {}], 114, 50)
}

// Returns a drawn sum, and its grid with two unrounded labels that cross.
fn crossed_sum(
  seed: u16,
  mode: Round,
  has_ending: Bool,
  has_three_axes: Bool,
  left: (Size, Size),
) -> (Planted, Grid) {
  planted = Drawn { seed, kind: :additive, mode, has_ending, has_three_axes }.plant()
  grid = left_unrounded(planted, position => position[0] == left.0 or position[1] == left.1)
  (planted, grid)
}

test "drawn sums keep their own rounding, where plain rounding with a faint block is longer" {
  ((planted, grid), size) = each(
    (crossed_sum(40, :half_up, has_ending: true, has_three_axes: true, left: (0, 2)), 114),
    (crossed_sum(2469, :half_down, has_ending: true, has_three_axes: false, left: (3, 4)), 51),
  )

  rules = rules_for(grid, [planted.formula.rounding, Rounding {}])
  expect rules.formula.rounding == planted.formula.rounding and rules.size() <= size
  expect_as_planted(grid, planted)
}

// The shortest rules have plain rounding too, and the sum's own are between the two.
test "a faint block doesn't pass a sum's own rules on its way to beating still shorter ones" {
  (planted, grid) = each(
    crossed_sum(1095, :up, has_ending: true, has_three_axes: true, left: (4, 1)),
    crossed_sum(2606, :half_down, has_ending: true, has_three_axes: false, left: (2, 0)),
  )

  expect_as_planted(grid, planted)
}

// This and the next are cases of a limit in README.md. Shorter rules would be welcome.
test "the search may miss a sum's own rules, where unrounded labels cross" {
  ((planted, grid), own_size, size) = each(
    (crossed_sum(2894, :up, has_ending: false, has_three_axes: false, left: (0, 0)), 51, 53),
    (crossed_sum(2649, :up, has_ending: true, has_three_axes: false, left: (0, 1)), 44, 45),
  )

  rules = rules_for(grid, [planted.formula.rounding, Rounding {}])
  expect planted.size() + 2 * changed_cells(grid, planted).size == own_size
  expect rules.formula.rounding == planted.formula.rounding and rules.size() <= size
}

test "whole numbers may be preferred to a sum's own shorter rules, unless plain rounding is offered" {
  (planted, grid) = crossed_sum(22, :up, has_ending: true, has_three_axes: false, left: (1, 1))
  expect planted.size() + 2 * changed_cells(grid, planted).size == 49
  expect rules_for(grid, [planted.formula.rounding]).size() <= 51
  expect_as_planted(grid, planted)
}

test "made-up blocks don't beat a list's own rules with a maximum" {
  amounts: List<List<Int?>> = [
    [5400, 28_001, 3094, 3100, 2700, 2700, 2500],
    [6100, 5300, 5638, 5600, 5200, 5300, 5100],
    [6100, 5567, 5931, 5867, 5479, 5534, 5337],
    [6100, 5700, 6100, 6000, 5600, 5700, 5500],
    [5300, 2700, 2997, 3000, 2600, 2600, 2500],
  ]

  rounding = Rounding { step: 100, mode: :up }
  rules = rules_for(table_of(5, 7, (a, b) => amounts[a][b]), [rounding, Rounding {}])
  expect rules.formula.rounding == rounding and rules.formula.limits.maximum == 6100
  expect rules.size() <= 32 and rules.formula.blocks == []
}

test "made-up blocks don't beat a list's own rules with a fee" {
  rounding = Rounding { step: 10, mode: :up }
  numbers = "2400 | 1 1.6 1.6 1.6 1 1.6 1 1.6 1 1.6 1 1 | 1 2.5 2.9 1"
  planted = planted_from(Formula { ..formula_of(:multiplicative, numbers, rounding), fee: 70 })
  grid = left_unrounded(planted, position => position[0] == 0)
  rules = rules_for(grid, [rounding])
  expect rules.formula.rounding == rounding and rules.formula.fee == 70
  expect rules.size() <= 18 and rules.formula.blocks == []
  expect_as_planted(grid, planted)
}

// With a fee, plain rounding takes 21 entries and the list's own takes 24. The blocks take 29.
test "made-up blocks don't pass a list's own rules with a fee, though plain rounding is shorter still" {
  rounding = Rounding { step: 10, mode: :half_down }
  numbers = "600 | 1.22 1.68 1.02 1.02 1.22 1.22 1.02 1.68 1.22 | 1 2.09 2.09 1 2.09 1"
  planted = planted_from(Formula { ..formula_of(:multiplicative, numbers, rounding), fee: 80 })
  unrounded = left_unrounded(planted, position => position[0] == 0 and position[1] > 0)
  grid = typed_over(typed_over(unrounded, "a2 / b0", 191), "a4 / b1", 1150)
  rules = rules_for(grid, [rounding, Rounding {}])
  expect rules.size() <= 24 and rules.formula.fee != 0 and rules.formula.blocks == []
}

test "a real supplement is still found when a shorter fake of it with plain rounding is passed over" {
  rounding = Rounding { step: 10 }
  numbers = "1200 | 1 1.5 2.2 2.4 2.5 3.1 3.5 4.3 4.9 | 1 1.9 1 1 1.9 1.9 1.9 1.9"
  var formula = Formula { ..formula_of(:multiplicative, numbers, rounding), fee: 60 }
  block = Block { choices: [:only([0, 2, 8]), :only([1, 4, 5])] }
  formula.blocks.push(BlockRule { block, effect: :adjust(Number { digits: 99_573, places: 5 }) })

  grid = left_unrounded(planted_from(formula), position => position[0] == 0)
  rules = rules_for(grid, [rounding])
  expect rules.formula.rounding == rounding and rules.formula.blocks.size == 1
  expect rules.exceptions().map(it => it.labels[0]) == List.filled(8, "a0")
}

// The best rules with a faint block have plain rounding, and the shortest blame two good amounts.
test "where one faint block is passed over, the next best with the list's own rounding gets its turn" {
  rounding = Rounding { step: 10, mode: :up }
  numbers = "1100 | 0 592 0 0 0 0 0 592 0 592 | 0 1517 2899 5420 7127 8497 9606"
  var formula = formula_of(:additive, numbers, rounding)
  block = Block { choices: [:only([0, 6, 7]), :only([0, 4, 6])] }
  formula.blocks.push(BlockRule { block, effect: :adjust(Number { digits: -10 }) })
  formula.limits = Limits { maximum: 10_710 }

  grid = left_unrounded(planted_from(formula), position => position[0] == 0)
  rules = rules_for(grid, [rounding, Rounding {}])
  expect rules.formula.rounding == rounding and rules.formula.blocks.size == 1
  expect rules.exceptions().map(it => it.labels[0]) == List.filled(7, "a0")
}

test "of prices that follow no pattern, no more than half are above or below what's expected" (
  tens: [u16; 5],
) {
  prices = List<Int?>.filled_by(5, tier => 10 * (Int(tens[tier]) % 900) + 1001 + tier)
  exceptions = rules_for(with_jacket_at(prices), [up_to_99]).exceptions()
  expect exceptions.map(exception => some(exception.amount)) == prices
  expect exceptions.count(exception => exception.amount > exception.expected + 100) <= 2
  expect exceptions.count(exception => exception.amount < exception.expected - 100) <= 2
}

test "two products at one price don't make an unrounded tier a flat amount" {
  // The scarf now costs the same as the tee.
  amounts: List<Int> = [900, 1388, 2550, 4425, 675, 1125, 1950, 900]
  grid =
    table_of(8, 5, (item, tier) => if tier == 4 { amounts[item] } else { price(item % 7, tier) })
  rules = rules_for(grid, [up_to_99])
  expect_exceptions(rules, amounts, amounts)
  expect rules.formula.blocks == []
}

// The list, and then a gift box that's 59.00 in every tier, and a coat.
fn with_gift_box(coat_prices: [Int?]) -> Grid {
  table_of(10, 5, (item, tier) => match item {
    8 => 5900
    9 => coat_prices[tier]
    else => price(item, tier)
  })
}

test "a product doesn't join another's flat block for the sake of one price" {
  prices: List<Int?> = each(
    [5900, 5605, 5310, 5015, 4425],
    [5900, 1234, 9876, none, none],
    [5900, none, none, none, none],
  )

  rules = rules_for(with_gift_box(prices), [up_to_99])
  expect rules.formula.blocks.map(rule => rule.block.choices) == [[:only([8]), :all]]
  expect rules.exceptions().map(exception => exception.amount) == prices.filter_map(it => it)
  expect rules.exceptions()[0].expected is 5899 | 5999
}

test "a product that's flat but for a typo is still in a flat block, and has no adjustment" {
  rules = rules_for(with_gift_box([5900, 5900, each(590, 5310, 5905), 5900, 5900]), [up_to_99])
  expect rules.formula.blocks.map(rule => rule.block.choices) == [[:only([8, 9]), :all]]
  expect rules.formula.kind.is_neutral(rules.formula.adjustments[0][9])
  expect rules.exceptions().map(exception => exception.expected) == [5900]
}

test "a small flat fee isn't given up for a typo that's a few times as large" {
  grid = table_of(8, 5, (item, tier) => match (item, tier) {
    (6, 4) => 350
    (_, 4) => 100
    else => price(item, tier)
  })

  rules = rules_for(grid, [up_to_99])
  expect rules.exceptions().map(it => (it.amount, it.expected)) == [(350, 100)]
}

test "a flat amount near zero stays a block among prices and refunds" {
  grid = table_of(8, 6, (item, tier) => {
    if tier == 5 { 96 } else if item % 3 == 0 { 98 - price(item, tier) } else { price(item, tier) }
  })

  expect rules_for(grid, [up_to_99]).exceptions() == []
}

test "stray amounts in an unrounded label don't give other labels an adjustment" {
  grid = table_of(8, 5, (rank, place) => {
    sum = [4020, 4020, 4020, 9080, 12_025, 6045, 7777, 5560][rank] + [0, 0, 3540, 6030, 8070][place]
    rounded = (sum + 50) / 100 * 100
    if rank == 7 { rounded + 100 * (place % 3) + 1 } else { rounded }
  })

  rules = rules_for(grid, [Rounding { step: 100 }])
  expect rules.size() <= 1 + 5 + 3 + 2 * 5
}

// Gives the first labels of one axis the same adjustment, and leaves a label of another unrounded.
fn expect_twins_harmless(drawn: Drawn, label: Label, last_twin: Label) {
  first = drawn.plant()
  var formula = copy first.formula
  for twin in 0..=last_twin {
    formula.adjustments[0][twin] = first.formula.adjustments[0][0]
  }

  planted = drawn.plant(formula)
  expect_as_planted(left_unrounded(planted, position => position[1] == label), planted)
}

test "an unrounded label is shown its own amounts, however many of them are equal" (
  drawn: Drawn,
  label: Label,
  last_twin: Label,
) {
  expect_twins_harmless(drawn, label, last_twin)
}

test "equal amounts aren't taken for flat blocks under another kind of formula or rounding" {
  (seed, mode, label, last_twin) = each(
    (34, Round.down, 0, 4),
    (0, Round.up, 0, 3),
    (13, Round.down, 1, 2),
    (40_123, Round.floor, 0, 4),
  )
  drawn = Drawn { seed: u16(seed), kind: :additive, mode, has_ending: false, has_three_axes: true }
  expect_twins_harmless(drawn, label, last_twin)
}

test "an unrounded label is shown its own amounts, though another is flat at one of them" (
  drawn: Drawn,
  label: Label,
  which: u8,
) {
  first = drawn.plant()
  grid = left_unrounded(first, position => position[0] == label)
  cells = changed_cells(grid, first)
  amount = grid.amounts[cells[Int(which) % cells.size]] else panic("blanks don't change")

  var formula = copy first.formula, choices = formula.adjustments.map(_ => Choice.all)
  choices[0] = :only([5])
  formula.blocks.push(BlockRule { block: Block { choices }, effect: :flat(amount) })
  planted = drawn.plant(formula)
  expect_as_planted(left_unrounded(planted, position => position[0] == label), planted)
}

test "an unrounded product is shown its own prices, though one is free like everyone's" {
  grid = table_of(8, 6, (item, tier) => {
    if tier == 5 { return 0 }
    exact = unrounded_price(item, tier)
    if item == jacket { exact + 1 } else { (exact + 50) / 100 * 100 }
  })

  prices: List<Int> = [5901, 5606, 5311, 5016, 4426]
  expect_exceptions(rules_for(grid, [Rounding { step: 100 }]), prices, prices)
}

test "an unrounded product is shown its own prices, though it has a rounded one in a tier of its own" {
  prices: List<Int> = [5900, 5605, 5310, 5015, 4425]
  grid = table_of(8, 6, (item, tier) => match (item == jacket, tier == 5) {
    (true, true) => 7499
    (true, false) => prices[tier]
    (false, true) => none
    (false, false) => price(item, tier)
  })

  expect_exceptions(rules_for(grid, [up_to_99]), prices, prices)
}

test "an unrounded product's prices decide between a good one and a typo that both look rounded" {
  (grid, amounts, meant) = each(
    (
      with_jacket_at([5999, 5605, 599, 5015, 4425]),
      [5605, 599, 5015, 4425],
      [5699, 5399, 5099, 4499],
    ),
    (
      with_jacket_at([599, 5605, 5399, 5015, 4425]),
      [599, 5605, 5015, 4425],
      [5999, 5699, 5099, 4499],
    ),
  )

  expect_exceptions(rules_for(grid, [up_to_99]), amounts, meant)
}

test "an unrounded refund is shown as a refund, though most of its row is a flat charge" {
  grid = table_of(8, 5, (item, tier) => {
    if item >= 4 and tier >= 2 { return 450 }
    if item == 6 { -unrounded_price(item, tier) } else { price(item, tier) }
  })

  expect_exceptions(rules_for(grid, [up_to_99]), [-2600, -2470], [-2600, -2470])
}

test "unrounded labels that cross are shown their own amounts, whichever cell was rounded" (
  drawn: Drawn,
  down: Label,
  across: Label,
  rounded: Label?,
) {
  planted = drawn.plant()
  grid = left_unrounded(planted, position => {
    is_rounded = position[0] == (rounded else down) and position[1] == across
    (position[0] == down or position[1] == across) and not is_rounded
  })

  expect_as_planted(grid, planted)
}

test "an unrounded label is shown its own amounts, whichever labels are free or refunds" (
  seed: u16,
  label: Label,
  free: Label,
  is_refund: Bool,
  has_flat_fee: Bool,
) {
  drawn = Drawn {
    seed,
    kind: :multiplicative,
    mode: :half_up,
    has_ending: false,
    has_three_axes: false,
  }

  first = drawn.plant()
  var formula = copy first.formula
  formula.adjustments[1][free].digits = 0
  if is_refund { formula.adjustments[0][label].digits *= -1 }
  if has_flat_fee {
    choices: List<Choice> = [:only([label, 6, 7, 8, 9]), :only([4, 5, 6, 7])]
    formula.blocks.push(BlockRule { block: Block { choices }, effect: :flat(450) })
  }

  planted = drawn.plant(formula)
  grid = left_unrounded(planted, position => {
    position[0] == label and position[1] != free and not (has_flat_fee and position[1] >= 4)
  })

  expect_as_planted(grid, planted)
}

test "an unrounded label is shown its own amounts, though some of them are at the limits" {
  rounding = Rounding { step: each(5, 100), mode: :ceiling, ending: 99 }
  plan = Plan {
    sizes: [10, 8],
    kind: each(Kind.all),
    rounding,
    raised_percent: 15,
    cut_percent: 20,
  }

  planted = plant(plan, each(0..3))
  (axis, limits) = (each(0, 1), planted.formula.limits)
  grid = left_unrounded(planted, position => {
    amount = planted.formula.amount(position)
    position[axis] == 1 and amount != limits.minimum and amount != limits.maximum
  })

  expect_as_planted(grid, planted)
  expect rules_for(grid, [rounding]).formula.limits == limits
}

test "equal amounts in an unrounded label aren't a limit, though they're the largest" {
  grid = table_of(8, 5, (item, tier) => {
    twin = if item < 3 { jacket } else { item }
    if tier == 0 { unrounded_price(twin, tier) } else { price(twin, tier) }
  })

  amounts = grid.amounts.filter_map(it => it).filter(amount => amount % 100 != 99)
  expect_exceptions(rules_for(grid, [up_to_99]), amounts, amounts)
}

test "an unrounded label is shown its own amounts, with the fee" {
  rounding = Rounding { step: each(5, 100), mode: :ceiling, ending: 99 }
  plan = Plan {
    sizes: [10, 8],
    kind: :multiplicative,
    rounding,
    fee: 4500,
    cut_percent: each(0, 15),
  }

  (planted, axis) = (plant(plan, each(0..3)), each(0, 1))
  grid = left_unrounded(planted, position => {
    position[axis] == 1 and planted.formula.amount(position) != planted.formula.limits.maximum
  })

  expect_as_planted(grid, planted)
}
