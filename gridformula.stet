// Rewrites a grid of amounts as a base, one adjustment per category and a short list of
// exceptions, which exposes the cells that look like mistakes.

pub module

import ./model/block as blocks
import ./model/errors
import ./model/formula as formulas
import ./model/grid as grids
import ./model/holds { limits_are_earned }
import ./model/layout as layouts
import ./model/limits as formula_limits
import ./model/number as numbers
import ./model/report
import ./model/rewriting { is_rewritten }
import ./model/rounding as roundings
import ./model/rules as rule_sets
import ./model/slip as slips
import ./model/start as starting { are_valid, find_starts, is_charged, is_unadjusted, used_starts }
import ./search/remeasure { remeasured }
import ./search/search { best_rules }

// What the caller supplies.
pub type Axis = layouts.Axis
pub type Layout = layouts.Layout
pub type Grid = grids.Grid
pub type Row = grids.Row
pub type Places = numbers.Places
pub type Rounding = roundings.Rounding
pub type Step = roundings.Step
pub type Start = starting.Start
pub type GridError = errors.GridError
pub type StartError = errors.StartError
pub type Mismatch = errors.Mismatch

// What comes back.
pub type Rules = rule_sets.Rules
pub type Exception = rule_sets.Exception
pub type Slip = slips.Slip
pub type Formula = formulas.Formula
pub type Kind = formulas.Kind
pub type Limits = formula_limits.Limits
pub type Limit = formula_limits.Limit
pub type Number = numbers.Number
pub type BlockRule = formulas.BlockRule
pub type Effect = formulas.Effect
pub type Block = blocks.Block
pub type Choice = blocks.Choice
pub type Labels = blocks.Labels

pub type Description =
  | rules(Rules)
  | original(Grid)  // No shorter description was found.

// Returns rules that are shorter than the grid, or else the grid. They're the shortest that the
// search finds, unless those are likely to hide a typo or a block, as NOTES.md says. It tries each
// of `roundings`, and always tries plain rounding to the smallest unit too. The same input gives
// the same answer.
pub fn explain(grid: Grid, roundings: [Rounding] = []) -> Description uses Log {
  claim if result is :rules(rules) { rules.reproduces(grid) and rules.lists_departures(grid) }
  claim if result is :rules(rules) { rules.size() < grid.size() }
  claim if result is :rules(rules) { limits_are_earned(grid, rules.formula) }
  claim if result is :original(original) { original == grid }

  if best_rules(grid, roundings) is some(rules) and rules.size() < grid.size() {
    return :rules(rules)
  }

  :original(grid)
}

// `used` has the starting labels that the rules are measured from, in the order of the axes. It's
// empty if the grid came back.
pub data Explanation { description: Description, used: List<Start> }

// Explains a grid as `explain` does, and measures the adjustments from the starting labels where it
// can. That only changes how the formula is written.
pub fn explain_from(grid: Grid, starts: [Start], roundings: [Rounding] = []) -> Explanation
    fails StartError uses Log {
  claim succeeds == are_valid(grid.layout.axes, starts)
  claim if succeeds and result.description is :original(original) {
    original == grid and result.used.is_empty() and explain(grid, roundings) is :original(_)
  }

  claim if succeeds and result.description is :rules(rules) {
    rules.reproduces(grid)
      and rules.lists_departures(grid)
      and rules.size() < grid.size()
      and limits_are_earned(grid, rules.formula)
  }

  claim if succeeds and result.description is :rules(rules) {
    explain(grid, roundings) is :rules(before)
      and is_rewritten(grid, before.formula, rules.formula)
      and rules.has_exceptions_of(before)
  }

  claim if succeeds and result.description is :rules(rules) {
    every start in result.used {
      starts.has(start)
        and is_unadjusted(grid.layout.axes, rules.formula, start)
        and is_charged(grid, rules.formula, start)
    }
  }

  labels = find_starts(grid.layout, starts)
  match take explain(grid, roundings) {
    :rules(found) => {
      rules = remeasured(grid, found, labels)
      Explanation { used: used_starts(grid, rules.formula, labels), description: :rules(rules) }
    }
    :original(original) => Explanation { description: :original(original), used: [] }
  }
}

pub fn Description.to_grid(self) -> Grid {
  match self {
    :rules(rules) => rules.to_grid()
    :original(grid) => grid
  }
}

pub Description is Shown {
  fn text(self) -> Text {
    match self {
      :rules(rules) => report.rules_text(rules)
      :original(grid) => report.grid_text(grid)
    }
  }
}
