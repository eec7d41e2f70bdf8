// Takes loose fits to rules. The rest of this folder only proposes formulas, and `rules_in_style`
// is where each one is made to give the grid back.
import ../model/grid { Grid }
import ../model/holds { earns_limits, limits_are_earned }
import ../model/rules { Rules, complete }
import ./draft { Draft }
import ./exact_fee { with_exact_fee }
import ./faint { straightened }
import ./items { Items }
import ./preference { Finds, better, mending_size }
import ./problem { Problem }
import ./sketch { Sketch }
import ./writing { Style, written }

pub spec fn are_sound(grid: Grid, rules: Rules) -> Bool {
  rules.reproduces(grid) and rules.lists_departures(grid) and limits_are_earned(grid, rules.formula)
}

// Finds the best rules that any of the sketches comes to, with its premise's own limits. They're in
// order, with the cheapest first, and it doesn't pursue any that can't beat the size.
pub fn finish_sketches(grid: Grid, items: Items, sketches: [Sketch], size_to_beat: Int) -> Finds {
  claim if result.best is some(rules) { are_sound(grid, rules) }
  claim result.is_fair()

  // Each step costs more than the last and seldom makes the rules shorter, so once a draft is
  // longer than the best rules, it's dropped.
  var finds = Finds {}, finished = List<Sketch>()
  for rough in sketches {
    to_beat = min(finds.best?.size() else size_to_beat, size_to_beat)
    if rough.draft.cost() >= to_beat { break }
    sketch = if rough.premise.fee == 0 { rough } else { with_exact_fee(items, rough) }
    problem = Problem(items, sketch.premise)
    if rules_in_style(grid, problem, sketch.draft, :outright) is some(rules) { finds.add(rules) }

    draft = sketch.draft.finish(problem)
    if draft.cost() < to_beat and rules_from(grid, problem, draft) is some(rules) {
      finds.add(rules)
    }

    finished.push(Sketch { ..sketch, draft })
  }

  with_faint_blocks(grid, items, finished, finds)
}

// Finds better rules, if the cheapest of some exact fits had bent to a faint block.
fn with_faint_blocks(grid: Grid, items: Items, finished: [Sketch], take finds: Finds) -> Finds {
  proved require if finds.best is some(rules) { are_sound(grid, rules) }
  proved require finds.is_shortest()

  claim if result.best is some(rules) { are_sound(grid, rules) }
  claim result.is_fair()

  cheapest = finished.map(sketch => sketch.draft.cost()).min() else return finds
  var clear = List<Rules>()
  for sketch in finished {
    invariant every rules in clear { are_sound(grid, rules) }
    invariant finds.is_shortest()

    if sketch.draft.cost() > 2 * cheapest { continue }
    if finds.best is some(rules) and mending_size(rules) == 0 { break }
    problem = Problem(items, sketch.premise)
    found = straightened(problem, sketch.draft) else continue
    if found.cost >= (finds.best?.size() else grid.size()) { continue }
    rules = rules_from(grid, problem, found.draft) else continue
    if found.is_clear and rules.size() < grid.size() { clear.push(rules) }
    finds.add(rules)
  }

  finds.prefer_faint_block(clear)
  finds
}

// Returns the best way to write an exact draft.
fn rules_from(grid: Grid, problem: Problem, draft: Draft) -> Rules? {
  claim if result is some(rules) { are_sound(grid, rules) }

  var best: Rules? = none
  for style in [Style.relative, :priced, :off_the_ties] {
    rules = rules_in_style(grid, problem, draft, style) else continue
    loses_cells = rules.exception_count() > draft.miss_count
    best = better(best, rules)

    // Ties that round both ways can only be met by the very numbers that the grid was made with.
    // If cells were lost in going to decimals, those may be prices, or the ties may be needless.
    if problem.premise.kind == :additive or not loses_cells { break }
  }

  best
}

fn rules_in_style(grid: Grid, problem: Problem, draft: Draft, style: Style) -> Rules? {
  claim if result is some(rules) { are_sound(grid, rules) }

  formula = try written(problem, draft, style)
  if earns_limits(grid, formula) { complete(grid, formula) } else { none }
}
