// Looks for the shortest rules for a grid. Everything in this folder only proposes formulas, and
// `complete` makes each one exact.
import ../model/formula { Formula, Kind }
import ../model/grid { Grid }
import ../model/rounding { Rounding }
import ../model/rules { Rules, complete }
import ./exact_fit { exact_fit }
import ./problem { Problem }
import ./rough_fit { rough_fit, vote }
import ./tidy { tidy }

pub fn shortest_rules(grid: Grid, roundings: [Rounding]) -> Rules? {
  var tried: List<Rounding> = [Rounding {}]
  for rounding in roundings { tried.push_unique(rounding) }

  var best: Rules? = none
  for rounding in tried {
    for kind in Kind.all {
      formula = propose(Problem(grid, kind, rounding)) else continue
      rules = complete(grid, formula) else continue
      if best is some(rival) and rank(rival) <= rank(rules) { continue }
      best = rules
    }
  }

  best
}

// Of equally short rules, the better ones explain more cells, and then have fewer digits.
fn rank(rules: Rules) -> (Size, Size, Size) {
  formula = rules.formula
  digits = formula.adjustments.sum(numbers => numbers.sum(number => "{number.digits}".size))
  (rules.size(), rules.exception_count(), digits + "{formula.base.digits}".size)
}

fn propose(problem: Problem) -> Formula? {
  system = problem.system()
  var values = rough_fit(system, List.filled(system.targets.size, 1.0))
  for _ in 0..2 {
    vote(system, edit values)
    exact_fit(system, edit values)
  }

  vote(system, edit values)
  problem.formula(try tidy(problem, system, values))
}
