import gridformula { Axis, Description, Formula, Grid, Kind, Number, Rounding, Rules, explain }
import random { Rng }
import ./reader { Exact, Reading }

// Makes a grid whose axes are A, B, …, with the labels a0, a1, ….
pub fn grid_of(sizes: [Size], amounts: [Int?]) -> Grid {
  axes = List.filled_by(sizes.size, at => {
    name = "ABCDEFGHIJKLMNOP"[at..at + 1]
    Axis { name, labels: List.filled_by(sizes[at], label => "{name.lower_ascii()}{label}") }
  })

  Grid(axes, amounts)
}

// Makes a grid with two axes.
pub fn table_of(down: Size, across: Size, amount_at: fn(Size, Size) -> Int?) -> Grid {
  grid_of([down, across], List.filled_by(down * across, at => amount_at(at / across, at % across)))
}

// Reads a formula's base and adjustments, as `numbers_of` prints them.
pub fn formula_of(kind: Kind, numbers: Str, rounding: Rounding = Rounding {}) -> Formula {
  lists = numbers.split('|').map(list => list.words().map(word => {
    digits = word.replace(".", "").to_int() else panic("{word} isn't a number")
    Number { digits, places: word.cut('.').1?.size else 0 }
  }))

  Formula { kind, base: lists[0][0], adjustments: copy lists[1..], rounding }
}

// Draws a formula like a real price list's. Each axis rises from a label with no adjustment, by
// factors of one place up to 5, or by amounts up to 100.00. It has up to 40 labels.
pub fn drawn_formula(
  kind: Kind,
  sizes: [Size],
  base: Int,
  rounding: Rounding,
  edit rng: Rng,
) -> Formula {
  adjustments = sizes.map(size => {
    [kind.neutral()]
      + rng.sample(List.filled_by(40, at => at), size - 1).sorted().map(at => match kind {
        :additive => Number { digits: 250 * at + rng.between(1, 250) }
        :multiplicative => Number { digits: 11 + at, places: 1 }
      })
  })

  Formula { kind, base: Number { digits: base }, adjustments, rounding }
}

pub fn drawn_labels(label_count: Size, width: Size, edit rng: Rng) -> List<Size> {
  rng.sample(List<Size>.filled_by(label_count, label => label), width).sorted()
}

// Makes a formula's grid, with two places. `finish` is given each cell's position and its amount.
pub fn worked_out(formula: Formula, finish: fn([Size], Int) -> Int?) -> Grid {
  sizes = formula.adjustments.map(numbers => Size(numbers.size))
  var cell_count = 1
  for size in sizes { cell_count *= size }
  layout = grid_of(sizes, List.filled(cell_count, none)).layout
  amounts = List<Int?>.filled_by(cell_count, cell => {
    position = layout.position(cell)
    finish(position, formula.amount(position) else panic("the amounts are small"))
  })

  Grid(layout.axes, amounts, places: 2)
}

pub fn rules_for(grid: Grid, roundings: [Rounding] = []) -> Rules {
  :rules(rules) = explain(grid, roundings) else panic("no rules were found")
  expect rules.to_grid() == grid
  expect_readable(rules, grid)
  rules
}

// Returns the base and the adjustments, as in "10 | 0 5 | 0 1 2".
pub fn numbers_of(rules: Rules) -> Text {
  axes = rules.formula.adjustments.map(numbers => numbers.map(number => "{number}").join(" "))
  "{rules.formula.base} | {axes.join(" | ")}"
}

// Someone who only has the printed rules gets the grid back, and sees the same exceptions.
pub fn expect_readable(rules: Rules, grid: Grid) {
  reading = Reading("{Description.rules(rules)}", grid.layout.axes.map(axis => axis.name))
  expect reading.size == rules.size()
  for cell, supplied in grid.amounts {
    worked = reading.work_out(grid.layout.labels(cell))
    expect is_same(worked.amount, supplied, grid.places)
    expect is_same(worked.expected, rules.exception(cell)?.expected, grid.places)
  }
}

fn is_same(worked: Exact?, amount: Int?, places: Size) -> Bool {
  number = worked else return amount is none
  amount is some(units) and number.equals(Exact.of(units, places))
}
