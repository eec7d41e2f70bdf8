import gridformula { Description, Formula, Grid, Kind, Limit, Number, Rounding, Rules, explain }
import ../model/indexes { indexes }
import ./reader { Exact, Reading }

// Reads a formula's base and adjustments, as `numbers_of` prints them.
pub fn formula_of(kind: Kind, numbers: Str, rounding: Rounding = Rounding {}) -> Formula {
  lists = numbers.split('|').map(list => list.words().map(word => {
    digits = word.replace(".", "").to_int() else panic("{word} isn't a number")
    Number { digits, places: word.cut('.').1?.size else 0 }
  }))

  Formula { kind, base: lists[0][0], adjustments: copy lists[1..], rounding }
}

pub fn rules_for(grid: Grid, roundings: [Rounding] = []) -> Rules {
  :rules(rules) = explain(grid, roundings) else panic("no rules were found")
  expect rules.to_grid() == grid
  expect_readable(rules, grid)
  rules
}

// Returns the base and the adjustments, as in "10 | 0 5 | 0 1 2".
pub fn numbers_of(rules: Rules) -> Text {
  axes = rules.formula.adjustments.map(numbers => numbers.map(number => "{number}").join(" "))
  "{rules.formula.base} | {axes.join(" | ")}"
}

// Someone who only has the printed rules gets the grid back, and sees the same exceptions.
pub fn expect_readable(rules: Rules, grid: Grid) {
  reading = Reading("{Description.rules(rules)}", grid.layout.axes.map(axis => axis.name))
  expect reading.size == rules.size()
  for cell, supplied in grid.amounts {
    worked = reading.work_out(grid.layout.labels(cell))
    expect is_same(worked.amount, supplied, grid.places)
    expect is_same(worked.expected, rules.exception(cell)?.expected, grid.places)
  }
}

fn is_same(worked: Exact?, amount: Int?, places: Size) -> Bool {
  number = worked else return amount is none
  amount is some(units) and number.equals(Exact.of(units, places))
}

pub fn lines_of(rules: Rules) -> List<Text> {
  "{Description.rules(rules)}".lines().map(line => "{line}")
}

pub fn exceptions_of(rules: Rules) -> List<(Text, Int)> {
  rules.exceptions().map(exception => (exception.labels.join(" / "), exception.expected))
}

// Returns the cells that a limit holds, and what each would have been without it.
pub fn held_by(rules: Rules, limit: Limit) -> List<(Text, Int?)> {
  indexes(rules.layout.cell_count)
    .filter(cell => rules.held_by(cell) == limit)
    .map(cell => (rules.layout.labels(cell).join(" / "), rules.before_limits(cell)))
}
