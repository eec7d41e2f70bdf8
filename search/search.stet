// Looks for the shortest rules for a grid. Everything in this folder only proposes formulas, and
// `complete` makes each one exact.
import ../model/formula { Kind }
import ../model/grid { Grid }
import ../model/rounding { Rounding }
import ../model/rules { Rules, complete }
import ./draft { Draft }
import ./items { Items }
import ./plateaus { find_plateaus }
import ./problem { Premise, Problem }
import ./tidy { Style }

data Sketch { premise: Premise, draft: Draft }

// On a small grid, one block can change which kind of formula is best. So a first draft is given
// up only if it costs this much more than twice the cheapest.
const hopeless_margin = 1000

// A plateau may be just a part of the grid where no label has an adjustment, so each kind and
// rounding is tried without the plateaus too.
fn premises(items: Items, roundings: [Rounding]) -> List<Premise> {
  plateaus = find_plateaus(items)
  var found = List<Premise>()
  for rounding in [Rounding {}] + roundings {
    for kind in Kind.all {
      found.push_unique(Premise { kind, rounding })
      found.push_unique(Premise { kind, rounding, plateaus })
    }
  }

  found
}

// Returns a loose fit for each premise that has a chance, with the cheapest first.
fn promising_sketches(items: Items, roundings: [Rounding]) -> List<Sketch> {
  var sketches = premises(items, roundings).map(premise => {
    Sketch { premise, draft: Draft.first(Problem(items, premise), premise.plateaus) }
  })

  cheapest = sketches.map(sketch => sketch.draft.cost()).min() else 0
  sketches.retain(sketch => sketch.draft.cost() <= 2 * cheapest + hopeless_margin)
  for edit sketch in sketches {
    sketch.draft = sketch.draft.explore(Problem(items, sketch.premise))
  }

  sketches.sorted_by(sketch => sketch.draft.cost())
}

pub fn shortest_rules(grid: Grid, roundings: [Rounding]) -> Rules? {
  claim if result is some(rules) { rules.reproduces(grid) and rules.lists_departures(grid) }

  if grid.size() == 0 { return none }
  items = Items(grid)

  // Each step costs more than the last and seldom makes the rules shorter, so once a draft is
  // longer than the best rules, it's dropped.
  var best: Rules? = none
  for sketch in promising_sketches(items, roundings) {
    limit = min(best?.size() else items.count(), items.count())
    if sketch.draft.cost() >= limit { break }
    problem = Problem(items, sketch.premise)
    if sketch.draft.guess(problem) is some(formula) and complete(grid, formula) is some(rules) {
      best = better(best, rules)
    }

    draft = sketch.draft.finish(problem)
    if draft.cost() >= limit { continue }
    for style in Style.all {
      formula = draft.formula(problem, style) else continue
      rules = complete(grid, formula) else continue
      loses_cells = rules.exception_count() > draft.miss_count
      best = better(best, rules)

      // Ties that round both ways can only be met by the very numbers that the grid was made with.
      // If cells were lost in going to decimals, those may be prices.
      if problem.kind == :additive or not loses_cells { break }
    }
  }

  best
}

fn better(take best: Rules?, take rules: Rules) -> Rules {
  if best is some(rival) and rank(rival) <= rank(rules) { rival } else { rules }
}

// Of equally short rules, the better ones explain more cells, and then have fewer digits.
fn rank(rules: Rules) -> (Size, Size, Size) {
  formula = rules.formula
  digits = formula.adjustments.sum(numbers => numbers.sum(number => "{number.digits}".size))
  (rules.size(), rules.exception_count(), digits + "{formula.base.digits}".size)
}
