import gridformula {
  Description, Explanation, Formula, Grid, Kind, Limit, Number, Rounding, Rules, Start, explain,
  explain_from,
}
import ../model/indexes { indexes }
import ./planted { Plan, plant }
import ./reader { Exact, Reading }

// Reads a formula's base and adjustments, as `numbers_of` prints them.
pub fn formula_of(kind: Kind, numbers: Str, rounding: Rounding = Rounding {}) -> Formula {
  lists = numbers.split('|').map(list => list.words().map(word => {
    digits = word.replace(".", "").to_int() else panic("{word} isn't a number")
    Number { digits, places: word.cut('.').1?.size else 0 }
  }))

  Formula { kind, base: lists[0][0], adjustments: copy lists[1..], rounding }
}

pub fn rules_for(grid: Grid, roundings: [Rounding] = []) -> Rules {
  :rules(rules) = explain(grid, roundings) else panic("no rules were found")
  expect rules.to_grid() == grid
  expect_readable(rules, grid)
  rules
}

// Returns the base and the adjustments, as in "10 | 0 5 | 0 1 2".
pub fn numbers_of(rules: Rules) -> Text {
  axes = rules.formula.adjustments.map(numbers => numbers.map(number => "{number}").join(" "))
  "{rules.formula.base} | {axes.join(" | ")}"
}

// Someone who only has the printed rules gets the grid back, and sees the same exceptions.
pub fn expect_readable(rules: Rules, grid: Grid) {
  reading = Reading("{Description.rules(rules)}", grid.layout.axes.map(axis => axis.name))
  expect reading.size == rules.size()
  for cell, supplied in grid.amounts {
    worked = reading.work_out(grid.layout.labels(cell))
    expect is_same(worked.amount, supplied, grid.places)
    expect is_same(worked.expected, rules.exception(cell)?.expected, grid.places)
  }
}

fn is_same(worked: Exact?, amount: Int?, places: Size) -> Bool {
  number = worked else return amount is none
  amount is some(units) and number.equals(Exact.of(units, places))
}

pub fn lines_of(rules: Rules) -> List<Text> {
  "{Description.rules(rules)}".lines().map(line => "{line}")
}

pub fn exceptions_of(rules: Rules) -> List<(Text, Int)> {
  rules.exceptions().map(exception => (exception.labels.join(" / "), exception.expected))
}

// Returns the cells that a limit holds, and what each would have been without it.
pub fn held_by(rules: Rules, limit: Limit) -> List<(Text, Int?)> {
  indexes(rules.layout.cell_count)
    .filter(cell => rules.held_by(cell) == limit)
    .map(cell => (rules.layout.labels(cell).join(" / "), rules.before_limits(cell)))
}

// The exceptions are the planted edits and nothing else, and each shows what it was before. The
// grid only fixes a formula to within its rounding, so that may be a step out.
pub fn expect_edits_exposed(plan: Plan, seed: Int) {
  planted = plant(plan, seed)
  (rules, layout) = (rules_for(planted.grid, [plan.rounding]), planted.grid.layout)
  expect not planted.edited.is_empty()
  expect rules.formula.kind == plan.kind and rules.formula.blocks.size == plan.block_count
  expect rules.formula.limits == planted.formula.limits
  expect (rules.formula.fee == 0) == (plan.fee == 0)
  expect rules.exceptions().map(exception => exception.labels)
    == planted.edited.map(cell => layout.labels(cell))

  for at, exception in rules.exceptions() {
    before =
      planted.formula.amount(layout.position(planted.edited[at])) else panic("it was planted")
    expect (exception.expected - before).abs() <= plan.rounding.step
  }
}

// Reads names such as "Rank=C Place=Sea".
pub fn starts_of(names: Str) -> List<Start> {
  names.words().map(word => {
    (axis, label) = word.cut('=')
    Start { axis, label: label else panic("a start has a label") }
  })
}

// Returns the rules and the labels that were used, once it has seen that only the way in which the
// formula is written has changed.
pub fn measured_from(grid: Grid, starts: [Start], roundings: [Rounding]) -> (Rules, List<Start>) {
  Explanation { description, used } = explain_from(grid, starts, roundings)
  :rules(before) = explain(grid, roundings) else panic("no rules were found")
  :rules(rules) = description else panic("the rules were lost")
  (formula, axes) = (rules.formula, grid.layout.axes)
  expect rules.to_grid() == grid and rules.size() < grid.size()
  expect_readable(rules, grid)
  expect rules.exceptions() == before.exceptions()
  expect formula
    == Formula { ..before.formula, base: formula.base, adjustments: formula.adjustments }
  for cell in 0..grid.amounts.size {
    if formula.is_flat(grid.layout.position(cell)) { continue }
    expect rules.before_limits(cell) == before.before_limits(cell)
  }

  expect used.all(start => starts.has(start))
  for at, axis in axes {
    if used.first_where(start => start.axis == axis.name) is some(start) {
      label = axis.labels.find(start.label) else panic("it was named")
      expect formula.kind.is_neutral(formula.adjustments[at][label])
    } else if formula.rounding.mode != :half_even {
      expect formula.adjustments[at] == before.formula.adjustments[at]
    } else {
      for label, number in before.formula.adjustments[at] {
        expect not formula.kind.is_neutral(number) or formula.adjustments[at][label] == number
      }
    }
  }

  (rules, used)
}
