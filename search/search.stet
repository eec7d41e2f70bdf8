// Looks for the shortest rules for a grid. Everything in this folder only proposes formulas, and
// `complete` makes each one exact.
import ../model/formula { Kind }
import ../model/grid { Grid }
import ../model/rounding { Rounding }
import ../model/rules { Rules, complete }
import ./draft { Draft }
import ./items { Items }
import ./problem { Problem }
import ./tidy { Style }

data Sketch { kind: Kind, rounding: Rounding, draft: Draft }

// On a small grid, one block can change which kind of formula is best. So a first draft is given
// up only if it costs this much more than twice the cheapest.
const hopeless_margin = 1000

// Returns a loose fit for each kind and rounding that has a chance, with the cheapest first.
fn promising_sketches(items: Items, roundings: [Rounding]) -> List<Sketch> {
  var tried: List<Rounding> = [Rounding {}]
  for rounding in roundings { tried.push_unique(rounding) }

  var sketches = List<Sketch>()
  for rounding in tried {
    for kind in Kind.all {
      sketches.push(Sketch { kind, rounding, draft: Draft.first(Problem(items, kind, rounding)) })
    }
  }

  cheapest = sketches.map(sketch => sketch.draft.cost()).min() else 0
  sketches.retain(sketch => sketch.draft.cost() <= 2 * cheapest + hopeless_margin)
  for edit sketch in sketches {
    sketch.draft = sketch.draft.explore(Problem(items, sketch.kind, sketch.rounding))
  }

  sketches.sorted_by(sketch => sketch.draft.cost())
}

pub fn shortest_rules(grid: Grid, roundings: [Rounding]) -> Rules? {
  claim if result is some(rules) { rules.reproduces(grid) and rules.lists_departures(grid) }

  if grid.size() == 0 { return none }
  items = Items(grid)

  // Each step costs more than the last and seldom makes the rules shorter, so once a draft is
  // longer than the best rules, it's dropped.
  var best: Rules? = none
  for sketch in promising_sketches(items, roundings) {
    limit = min(best?.size() else items.count(), items.count())
    if sketch.draft.cost() >= limit { break }
    problem = Problem(items, sketch.kind, sketch.rounding)
    if sketch.draft.guess(problem) is some(formula) and complete(grid, formula) is some(rules) {
      best = better(best, rules)
    }

    draft = sketch.draft.finish(problem)
    if draft.cost() >= limit { continue }
    for style in Style.all {
      formula = draft.formula(problem, style) else continue
      rules = complete(grid, formula) else continue
      loses_cells = rules.exception_count() > draft.miss_count
      best = better(best, rules)

      // Ties that round both ways can only be met by the very numbers that the grid was made with.
      // If cells were lost in going to decimals, those may be prices.
      if sketch.kind == :additive or not loses_cells { break }
    }
  }

  best
}

fn better(take best: Rules?, take rules: Rules) -> Rules {
  if best is some(rival) and rank(rival) <= rank(rules) { rival } else { rules }
}

// Of equally short rules, the better ones explain more cells, and then have fewer digits.
fn rank(rules: Rules) -> (Size, Size, Size) {
  formula = rules.formula
  digits = formula.adjustments.sum(numbers => numbers.sum(number => "{number.digits}".size))
  (rules.size(), rules.exception_count(), digits + "{formula.base.digits}".size)
}
