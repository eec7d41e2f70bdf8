// The search is a heuristic, so these tests hold it to grids whose rules are known.
import gridformula { Formula, Grid, Kind, Number, Rounding }
import ./grids { table_of }
import ./helpers { expect_edits_exposed, rules_for }
import ./planted { Plan, plant }

// The rules may be shorter than the planted ones, since an edit can happen to fit.
fn expect_as_short(plan: Plan, seed: Int) {
  planted = plant(plan, seed)
  expect rules_for(planted.grid, [plan.rounding]).size() <= planted.size()
}

test "just the edits are exposed among blanks, under every rounding mode" {
  plan = Plan {
    sizes: [9, 8],
    kind: each(Kind.all),
    rounding: Rounding { step: 10, mode: each(Round.all), ending: each(0, 9) },
    blank_share: 0.2,
    edit_share: 0.08,
  }

  expect_edits_exposed(plan, each(0..2))
}

// A thinner block may be cheaper as exceptions, and then nothing tells it from some edits.
test "just the edits are exposed among blanks and blocks" {
  plan = Plan {
    sizes: each([16, 14], [8, 7, 6]),
    kind: each(Kind.all),
    rounding: Rounding { step: 5 },
    blank_share: 0.2,
    edit_share: 0.04,
    block_count: each(1, 2),
    min_block_width: 3,
  }

  expect_edits_exposed(plan, each(0..3))
}

test "a flat block over most of a grid is found, whatever its amount" {
  set_time_limit(120s)
  plan = Plan {
    sizes: each([8, 8], [30, 20], [8, 7, 6]),
    kind: each(Kind.all),
    blank_share: 0.1,
    edit_share: 0.03,
    wide_flat: each(0, -100, 4999),
    wide_axis_count: each(1, 2),
  }

  for seed in 0..8 { expect_as_short(plan, seed) }
}

test "no edit is hidden by blocks of any shape" {
  plan = Plan {
    sizes: [12, 10],
    kind: each(Kind.all),
    blank_share: 0.2,
    edit_share: 0.05,
    block_count: 2,
  }

  planted = plant(plan, each(0..5))
  rules = rules_for(planted.grid)
  expect planted.edited.filter(cell => rules.exception(cell) is none) == []
}

test "a formula with long numbers is found under every rounding mode" {
  rounding = Rounding { step: 25, mode: each(Round.all) }
  plan = Plan {
    sizes: [6, 5, 4],
    kind: each(Kind.all),
    rounding,
    edit_share: 0.05,
    numbers: :untidy,
  }

  expect_as_short(plan, each(0..3))
}

test "a formula is found when half of the grid is blank and a tenth is edited" {
  plan = Plan {
    sizes: [12, 15],
    kind: each(Kind.all),
    blank_share: 0.5,
    edit_share: 0.1,
    numbers: :untidy,
  }

  expect_as_short(plan, each(0..5))
}

test "a formula with short numbers comes back exactly, and exposes just the edits" {
  rounding = Rounding { step: each(1, 10), mode: each(Round.half_up, :half_even, :floor) }
  plan = Plan { sizes: [8, 6, 5], kind: :multiplicative, rounding, edit_share: 0.1 }
  planted = plant(plan, each(0..3))
  rules = rules_for(planted.grid, [rounding])
  expect unrounded(rules.formula, planted.grid) == unrounded(planted.formula, planted.grid)
  expect rules.exceptions().map(exception => exception.labels)
    == planted.edited.map(cell => planted.grid.layout.labels(cell))
}

// Returns every cell before rounding, to nine more places. The grid doesn't say whether factors of
// 1 and 2.5 were really 0.4 and 1, so the numbers themselves can't be compared.
fn unrounded(formula: Formula, grid: Grid) -> List<Int?> {
  base = Number { ..formula.base, digits: formula.base.digits * 1_000_000_000 }
  finer = Formula { ..formula, base, rounding: Rounding {} }
  List.filled_by(grid.amounts.size, cell => finer.amount(grid.layout.position(cell)))
}

test "ties that round both ways leave no room at all, and are still met" {
  rounding = Rounding { step: 10, mode: :half_even }
  sizes: List<Size> = each([20, 25], [150, 8])
  expect_as_short(Plan { sizes, kind: :additive, rounding, edit_share: 0.05 }, each(0..2))
}

test "blocks are found among edits, even where they overlap" {
  plan = Plan {
    sizes: each([16, 14], [8, 7, 6]),
    kind: each(Kind.all),
    rounding: Rounding { step: 5 },
    edit_share: 0.03,
    block_count: 2,
  }

  expect_as_short(plan, each(0..3))
}

type Spot = Int where 0 <= it < 60

test "in a table of whole numbers that wasn't rounded, even the smallest edits are exposed" (
  seed: u16,
  has_three_axes: Bool,
  edits: [(Spot, Bool); 2],
) {
  sizes: List<Size> = if has_three_axes { [5, 4, 3] } else { [10, 6] }
  planted = plant(Plan { sizes, kind: :additive }, seed).grid
  var amounts = copy planted.amounts
  for (cell, is_raised) in edits {
    amounts[cell] = planted.amounts[cell].map(amount => amount + if is_raised { 1 } else { -1 })
  }

  rules = rules_for(Grid(planted.layout.axes, amounts))
  for cell, amount in amounts {
    before = planted.amounts[cell]
    expect rules.exception(cell)?.expected == if amount == before { none } else { before }
  }
}

test "a table that was rounded to the unit has no false exceptions" {
  rules =
    rules_for(plant(Plan { sizes: [12, 10], kind: :additive, numbers: :untidy }, each(0..20)).grid)
  expect rules.exceptions() == [] and rules.formula.blocks == []
}

test "a fraction may explain even one cell, if rounding to the unit was offered" {
  grid = table_of(4, 4, (a, b) => (200 + [0, 10, 24, 30][a] + [0, 20, 40, 64][b] + 5) / 10)
  expect rules_for(grid, [Rounding {}]).exceptions() == []
}

test "many edits of a single step don't bend a nice formula" {
  plan = Plan {
    sizes: [12, 10, 8, 6],
    kind: :multiplicative,
    rounding: Rounding { step: 5 },
    edit_share: 0.05,
    has_subtle_edits: true,
  }

  expect_as_short(plan, 0)
}
