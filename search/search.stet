// Looks for the shortest rules for a grid. Everything in this folder only proposes formulas, and
// `complete` makes each one exact.
import ../model/formula { Kind }
import ../model/grid { Grid }
import ../model/rounding { Rounding }
import ../model/rules { Rules, complete }
import ./draft { Draft }
import ./problem { Problem }

data Sketch { kind: Kind, rounding: Rounding, draft: Draft }

pub fn shortest_rules(grid: Grid, roundings: [Rounding]) -> Rules? {
  var tried: List<Rounding> = [Rounding {}]
  for rounding in roundings { tried.push_unique(rounding) }

  var sketches = List<Sketch>()
  for rounding in tried {
    for kind in Kind.all {
      sketches.push(Sketch { kind, rounding, draft: Draft.sketch(Problem(grid, kind, rounding)) })
    }
  }

  // Each step costs more than the last and seldom makes the rules shorter, so once a draft is
  // longer than the best rules, it's dropped.
  var best: Rules? = none
  for sketch in sketches.sorted_by(sketch => sketch.draft.cost) {
    limit = best?.size() else grid.size()
    if sketch.draft.cost >= limit { break }
    problem = Problem(grid, sketch.kind, sketch.rounding)
    draft = sketch.draft.finish(problem)
    if draft.cost >= limit { continue }
    formula = draft.formula(problem) else continue
    rules = complete(grid, formula) else continue
    if best is some(rival) and rank(rival) <= rank(rules) { continue }
    best = rules
  }

  best
}

// Of equally short rules, the better ones explain more cells, and then have fewer digits.
fn rank(rules: Rules) -> (Size, Size, Size) {
  formula = rules.formula
  digits = formula.adjustments.sum(numbers => numbers.sum(number => "{number.digits}".size))
  (rules.size(), rules.exception_count(), digits + "{formula.base.digits}".size)
}
