// The search is a heuristic, so these tests hold it to grids whose rules are known.
import gridformula { Formula, Grid, Kind, Limits, Number, Rounding, explain }
import ./grids { grid_of, table_of }
import ./helpers { rules_for }
import ./planted { Plan, plant }

// The rules may be shorter than the planted ones, since an edit can happen to fit.
fn expect_as_short(plan: Plan, seed: Int) {
  planted = plant(plan, seed)
  expect rules_for(planted.grid, [plan.rounding]).size() <= planted.size()
}

// The exceptions are the planted edits and nothing else, and each shows what it was before. The
// grid only fixes a formula to within its rounding, so that may be a step out.
fn expect_edits_exposed(plan: Plan, seed: Int) {
  planted = plant(plan, seed)
  (rules, layout) = (rules_for(planted.grid, [plan.rounding]), planted.grid.layout)
  expect not planted.edited.is_empty()
  expect rules.formula.kind == plan.kind and rules.formula.blocks.size == plan.block_count
  expect rules.formula.limits == planted.formula.limits
  expect (rules.formula.fee == 0) == (plan.fee == 0)
  expect rules.exceptions().map(exception => exception.labels)
    == planted.edited.map(cell => layout.labels(cell))

  for at, exception in rules.exceptions() {
    before =
      planted.formula.amount(layout.position(planted.edited[at])) else panic("it was planted")
    expect (exception.expected - before).abs() <= plan.rounding.step
  }
}

test "just the edits are exposed among blanks, under every rounding mode" {
  plan = Plan {
    sizes: [9, 8],
    kind: each(Kind.all),
    rounding: Rounding { step: 10, mode: each(Round.all), ending: each(0, 9) },
    blank_share: 0.2,
    edit_share: 0.08,
  }

  expect_edits_exposed(plan, each(0..2))
}

// A thinner block may be cheaper as exceptions, and then nothing tells it from some edits.
test "just the edits are exposed among blanks and blocks" {
  plan = Plan {
    sizes: each([16, 14], [8, 7, 6]),
    kind: each(Kind.all),
    rounding: Rounding { step: 5 },
    blank_share: 0.2,
    edit_share: 0.04,
    block_count: each(1, 2),
    min_block_width: 3,
  }

  expect_edits_exposed(plan, each(0..3))
}

test "just the edits are exposed among limits that hold few amounts or most of them" {
  (raised_percent, cut_percent) = each((5, 0), (0, 5), (20, 20), (55, 0), (0, 55))
  plan = Plan {
    sizes: [8, 7, 6],
    kind: each(Kind.all),
    rounding: each(Rounding {}, Rounding { step: 10, mode: :ceiling, ending: 9 }),
    blank_share: 0.1,
    edit_share: 0.03,
    raised_percent,
    cut_percent,
  }

  expect_edits_exposed(plan, 0)
}

test "limits are found among blocks, and a flat one may be outside them" {
  plan = Plan {
    sizes: [16, 14],
    kind: each(Kind.all),
    rounding: Rounding { step: 5 },
    edit_share: 0.03,
    block_count: 1,
    min_block_width: 3,
    wide_flat: each(none, some(100)),
    raised_percent: 10,
    cut_percent: 10,
  }

  planted = plant(plan, each(0..3))
  rules = rules_for(planted.grid, [plan.rounding])
  expect rules.size() <= planted.size() and rules.formula.limits == planted.formula.limits
}

test "just the edits are exposed with a fee of any size or sign, under every rounding mode" {
  plan = Plan {
    sizes: [9, 8],
    kind: :multiplicative,
    rounding: Rounding { step: 10, mode: each(Round.all), ending: 9 },
    blank_share: 0.1,
    edit_share: 0.08,
    fee: each(295, -1200, -20_000, 150_000),
  }

  expect_edits_exposed(plan, 0)
}

test "a fee is found among blocks and limits" {
  plan = Plan {
    sizes: [8, 7, 6],
    kind: :multiplicative,
    rounding: Rounding { step: 5 },
    edit_share: 0.03,
    block_count: each(0, 1),
    min_block_width: 3,
    fee: 437,
    raised_percent: each(0, 30),
    cut_percent: 10,
  }

  expect_edits_exposed(plan, each(0..2))
}

test "a fee is found in a list that's too sparse to have rectangles" {
  plan = Plan {
    sizes: [7, 7, 7, 7, 7],
    kind: :multiplicative,
    blank_share: 0.99,
    fee: each(450, -3000),
  }

  expect rules_for(plant(plan, 0).grid).formula.fee == plan.fee
}

test "a fee is shown only if it saves five entries over the grid itself" {
  // The rules have 9 entries.
  (blank_count, fee) = each((6, 4500), (7, 0))
  blanks = [0, 6, 12, 18, 4, 8, 17][..blank_count]
  grid = table_of(4, 5, (a, b) => {
    if blanks.has(5 * a + b) {
      none
    } else {
      [100, 230, 370, 590][a] * [10, 17, 29, 43, 71][b] + 4500
    }
  })

  expect (if explain(grid) is :rules(rules) { rules.formula.fee } else { 0 }) == fee
}

// Both grids have a fee of 20. Without it, a product bends to all but three cells, or all but two.
test "a fee is shown only if it saves five entries over exceptions" {
  rounding = Rounding { step: 10, mode: :floor }
  (base, down, across, fee, exception_count): (Int, List<Int>, List<Int>, Int, Int) = each(
    (4700, [37, 86, 100, 33, 87], [390, 100, 251, 52, 129], 20, 0),
    (4700, [100, 64, 175, 246, 235], [100, 62, 160, 90, 283], 0, 2),
  )

  grid = table_of(down.size, across.size, (a, b) => base * down[a] * across[b] / 100_000 * 10 + 20)
  rules = rules_for(grid, [rounding])
  expect rules.formula.fee == fee and rules.exception_count() == exception_count
}

type Twin = Int where 0 <= it <= 2

test "a plain formula with edits gets no fee or limit, however many of its amounts are equal" (
  seed: u16,
  kind: Kind,
  twins: [Twin; 6],
  has_subtle_edits: Bool,
) {
  plan = Plan {
    sizes: [8, 6],
    kind,
    rounding: Rounding { step: 5 },
    edit_share: 0.05,
    has_subtle_edits,
  }

  planted = plant(plan, seed)
  grid = table_of(8, 6, (a, b) => {
    cell = 6 * a + b
    amount = (try planted.grid.amounts[cell]) - (try planted.formula.amount([a, b]))
    amount + (try planted.formula.amount([a, twins[b]]))
  })

  :rules(rules) = explain(grid, [plan.rounding]) else return
  expect rules.formula.fee == 0 and rules.formula.limits == Limits {}
}

test "a cap doesn't hide a typo beside several amounts that are the largest anyway" {
  rules = rules_for(table_of(6, 5, (a, b) => {
    [2900, 4300, 3600, 5700, 3100, 14_100][a] - if b < 4 { 0 } else if a == 5 { 450 } else { 540 }
  }))

  expect rules.exceptions().map(it => (it.amount, it.expected)) == [(13_650, 13_560)]
}

test "a cap isn't made up to explain typos, where the largest amounts need no explaining" {
  rows: List<List<Int?>> = [
    [32_800, 32_800, none, 3280, none],
    [39_400, 39_400, 23_201, 39_400, none],
    [28_700, 28_700, none, none, 28_700],
    [39_400, 39_400, 22_600, 39_400, none],
    [39_400, none, 22_600, 39_400, none],
  ]

  rules = rules_for(table_of(5, 5, (a, b) => rows[a][b]), [Rounding { step: 100 }])
  expect rules.exceptions().map(it => (it.amount, it.expected))
    == [(3280, 32_800), (23_201, 22_600)]
}

test "a flat block over most of a grid is found, whatever its amount" {
  set_time_limit(120s)
  plan = Plan {
    sizes: each([8, 8], [30, 20], [8, 7, 6]),
    kind: each(Kind.all),
    blank_share: 0.1,
    edit_share: 0.03,
    wide_flat: each(0, -100, 4999),
    wide_axis_count: each(1, 2),
  }

  for seed in 0..8 { expect_as_short(plan, seed) }
}

test "no edit is hidden by blocks of any shape" {
  plan = Plan {
    sizes: [12, 10],
    kind: each(Kind.all),
    blank_share: 0.2,
    edit_share: 0.05,
    block_count: 2,
  }

  planted = plant(plan, each(0..5))
  rules = rules_for(planted.grid)
  expect planted.edited.filter(cell => rules.exception(cell) is none) == []
}

test "a formula with long numbers is found under every rounding mode" {
  rounding = Rounding { step: 25, mode: each(Round.all) }
  plan = Plan {
    sizes: [6, 5, 4],
    kind: each(Kind.all),
    rounding,
    edit_share: 0.05,
    numbers: :untidy,
  }

  expect_as_short(plan, each(0..3))
}

test "a formula is found when half of the grid is blank and a tenth is edited" {
  plan = Plan {
    sizes: [12, 15],
    kind: each(Kind.all),
    blank_share: 0.5,
    edit_share: 0.1,
    numbers: :untidy,
  }

  expect_as_short(plan, each(0..5))
}

test "a formula with short numbers comes back exactly, and exposes just the edits" {
  rounding = Rounding { step: each(1, 10), mode: each(Round.half_up, :half_even, :floor) }
  plan = Plan { sizes: [8, 6, 5], kind: :multiplicative, rounding, edit_share: 0.1 }
  planted = plant(plan, each(0..3))
  rules = rules_for(planted.grid, [rounding])
  expect unrounded(rules.formula, planted.grid) == unrounded(planted.formula, planted.grid)
  expect rules.exceptions().map(exception => exception.labels)
    == planted.edited.map(cell => planted.grid.layout.labels(cell))
}

// Returns every cell before rounding, to nine more places. The grid doesn't say whether factors of
// 1 and 2.5 were really 0.4 and 1, so the numbers themselves can't be compared.
fn unrounded(formula: Formula, grid: Grid) -> List<Int?> {
  base = Number { ..formula.base, digits: formula.base.digits * 1_000_000_000 }
  finer = Formula { ..formula, base, rounding: Rounding {} }
  List.filled_by(grid.amounts.size, cell => finer.amount(grid.layout.position(cell)))
}

test "ties that round both ways leave no room at all, and are still met" {
  rounding = Rounding { step: 10, mode: :half_even }
  sizes: List<Size> = each([20, 25], [150, 8])
  expect_as_short(Plan { sizes, kind: :additive, rounding, edit_share: 0.05 }, each(0..2))
}

test "blocks are found among edits, even where they overlap" {
  plan = Plan {
    sizes: each([16, 14], [8, 7, 6]),
    kind: each(Kind.all),
    rounding: Rounding { step: 5 },
    edit_share: 0.03,
    block_count: 2,
  }

  expect_as_short(plan, each(0..3))
}

type Spot = Int where 0 <= it < 60

test "in a table of whole numbers that wasn't rounded, even the smallest edits are exposed" (
  seed: u16,
  has_three_axes: Bool,
  edits: [(Spot, Bool); 2],
) {
  sizes: List<Size> = if has_three_axes { [5, 4, 3] } else { [10, 6] }
  planted = plant(Plan { sizes, kind: :additive }, seed).grid
  var amounts = copy planted.amounts
  for (cell, is_raised) in edits {
    amounts[cell] = planted.amounts[cell].map(amount => amount + if is_raised { 1 } else { -1 })
  }

  rules = rules_for(Grid(planted.layout.axes, amounts))
  for cell, amount in amounts {
    before = planted.amounts[cell]
    expect rules.exception(cell)?.expected == if amount == before { none } else { before }
  }
}

test "a table that was rounded to the unit has no false exceptions" {
  rules =
    rules_for(plant(Plan { sizes: [12, 10], kind: :additive, numbers: :untidy }, each(0..20)).grid)
  expect rules.exceptions() == [] and rules.formula.blocks == []
}

test "a fraction may explain even one cell, if rounding to the unit was offered" {
  grid = table_of(4, 4, (a, b) => (200 + [0, 10, 24, 30][a] + [0, 20, 40, 64][b] + 5) / 10)
  expect rules_for(grid, [Rounding {}]).exceptions() == []
}

test "many edits of a single step don't bend a nice formula" {
  plan = Plan {
    sizes: [12, 10, 8, 6],
    kind: :multiplicative,
    rounding: Rounding { step: 5 },
    edit_share: 0.05,
    has_subtle_edits: true,
  }

  expect_as_short(plan, 0)
}

// Two axes each have a free label, one cell is blank, and one has a typo.
fn with_free_labels(percents: [Int]) -> Grid {
  (down, across, deep) = (percents[..4] + [0], [0] + percents[4..8], percents[8..])
  var amounts = List<Int?>.filled_by(100, at => {
    40.mul_div(down[at / 20] * across[at / 4 % 5] * deep[at % 4], 1_000_000, :half_up)
  })

  (amounts[0], amounts[70]) = (none, some(9999))
  grid_of([5, 5, 4], amounts)
}

test "free labels that cross need no block" {
  rules = rules_for(with_free_labels([50, 50, 50, 64, 172, 174, 174, 174, 50, 50, 174, 174]))
  expect rules.formula.blocks == [] and rules.exception_count() == 1
}

test "free labels that cross make the rules no longer" (drawn: [u8; 12]) {
  rules = rules_for(with_free_labels(drawn[..].map(it => 50 + Int(it))), [Rounding {}])
  expect rules.size() <= 1 + 4 + 4 + 3 + 2 and rules.exception(70) is not none
}
