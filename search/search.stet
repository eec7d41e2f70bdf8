// Looks for the shortest rules for a grid. Everything in this folder only proposes formulas, and
// `complete` makes each one exact.
import ../model/formula { Formula, Kind }
import ../model/grid { Grid }
import ../model/holds { earns_limits, limits_are_earned }
import ../model/limits { Limit, Limits }
import ../model/rounding { Rounding }
import ../model/rules { Rules, complete, exception_size }
import ./candidates { Candidates }
import ./draft { Draft }
import ./exact_fee { with_exact_fee }
import ./faint { straightened }
import ./fees { with_fees }
import ./grounds { flat_block_for, grounds_for }
import ./items { Items }
import ./plateaus { find_plateaus }
import ./preference {
  better, could_fee_pay, does_faint_block_win, does_fee_win, handicapped_size,
  has_doubtful_fractions, mending_size, size_for_fee_to_beat, size_for_whole_numbers_to_beat,
}
import ./problem { Premise, Problem, with_limits }
import ./sketch { Sketch }
import ./tidy { Style }

// On a small grid, one block can change which kind of formula is best. So a first draft is given
// up only if it costs this much more than twice the cheapest.
const hopeless_margin = 1000

const max_limit_tries = 4

// A plateau may be just a part of the grid where no label has an adjustment, so each kind and
// rounding is tried without the plateaus too.
fn premises_for(items: Items, roundings: [Rounding]) -> List<Premise> {
  plateaus = find_plateaus(items)
  var found = List<Premise>()
  for rounding in [Rounding {}] + roundings {
    for kind in Kind.all {
      found.push_unique(Premise { kind, rounding })
      found.push_unique(Premise { kind, rounding, plateaus })
    }
  }

  found
}

// Returns a loose fit for each premise that has a chance, with the cheapest first.
fn promising_sketches(items: Items, premises: [Premise]) -> List<Sketch> {
  var sketches = premises.map(premise => Sketch.first(items, premise))

  // Plateaus give a draft a head start, so those without any are only compared with each other.
  plain = sketches.filter(sketch => sketch.premise.plateaus.is_empty())
  if plain.map(sketch => sketch.draft.cost()).min() is some(cheapest) {
    sketches.retain(sketch => sketch.draft.cost() <= 2 * cheapest + hopeless_margin)
  }

  for edit sketch in sketches {
    sketch.draft = sketch.draft.explore(Problem(items, sketch.premise))
  }

  sketches.sorted_by(sketch => sketch.draft.cost())
}

spec fn are_sound(grid: Grid, rules: Rules) -> Bool {
  rules.reproduces(grid) and rules.lists_departures(grid) and limits_are_earned(grid, rules.formula)
}

pub fn best_rules(grid: Grid, roundings: [Rounding]) -> Rules? {
  claim if result is some(rules) { are_sound(grid, rules) }

  if grid.size() == 0 { return none }
  items = Items(grid)
  premises = premises_for(items, roundings)
  without = best_without_fee(grid, items, premises, roundings)
  if without is some(rules) and not could_fee_pay(rules) { return without }

  fee_premises = with_fees(items, premises, without)
  if fee_premises.is_empty() { return without }
  size_to_beat = size_for_fee_to_beat(without, items.count())
  with_fee =
    best_with_or_without_limits(grid, items, fee_premises, size_to_beat) else return without
  if does_fee_win(with_fee, without, items.count()) { with_fee } else { without }
}

fn best_without_fee(
  grid: Grid,
  items: Items,
  premises: [Premise],
  roundings: [Rounding],
) -> Rules? {
  claim if result is some(rules) { are_sound(grid, rules) }

  best = try best_with_or_without_limits(grid, items, premises, items.count())
  if not has_doubtful_fractions(best, roundings) { return best }

  size_to_beat = size_for_whole_numbers_to_beat(best, items.count())
  whole = best_with_or_without_limits(grid, items, unrounded_sums(premises), size_to_beat)
    else return best
  if whole.size() < size_to_beat { whole } else { best }
}

fn unrounded_sums(premises: [Premise]) -> List<Premise> {
  premises
    .filter(premise => premise.kind == :additive and premise.rounding == Rounding {})
    .map(premise => Premise { ..premise, is_unrounded: true })
}

// Returns the best rules for any of the premises, with limits if those make them shorter. It
// doesn't pursue any that can't be shorter than `size_to_beat`.
fn best_with_or_without_limits(
  grid: Grid,
  items: Items,
  premises: [Premise],
  size_to_beat: Int,
) -> Rules? {
  claim if result is some(rules) { are_sound(grid, rules) }

  sketches = promising_sketches(items, premises)
  plain = finish_sketches(grid, items, sketches, size_to_beat)
  if plain is some(rules) and mending_size(rules) == 0 { return plain }

  // A fit with one set of limits may show up a better one, so this list grows as it's tried.
  var candidates = Candidates(grid, items, plain), best = copy plain
  candidates.add_first(items, premises, sketches)
  var to_beat = min(best?.size() else size_to_beat, size_to_beat)
  coarsest = premises.map(premise => premise.rounding.step).max() else panic("there's a premise")
  for at in 0..max_limit_tries {
    limits = candidates.limits.get(at) else break
    limited = promising_sketches(items, with_limits(premises, limits))
    candidates.add(limited[0].suggested_limits(items))
    found = finish_sketches(grid, items, limited, to_beat)
    grounds = Limit.all.map(limit => {
      if fakes_flat_block(grid, items, premises, try found, limit, plain) { return :baseless }
      would_mend = candidates.would_mend(try limits.get(limit))
      grounds_for(grid, try found, limit, coarsest, would_mend)
    })

    [for_minimum, for_maximum] = grounds else panic("there are two limits")
    if for_minimum != :strong { candidates.add(Limits { maximum: limits.maximum }) }
    if for_maximum != :strong { candidates.add(Limits { minimum: limits.minimum }) }

    rules = found else continue
    size = handicapped_size(rules, grounds) else continue
    if size < to_beat { (best, to_beat) = (some(rules), size) }
  }

  best
}

// A limit can fake a flat block. The block's labels are moved beyond it, as far as a typo may ask,
// and their other amounts are brought back by a block or by exceptions. That can be shorter, but it
// shows as a limit that only holds what a flat block would, and leaves more to mend than the block
// does.
fn fakes_flat_block(
  grid: Grid,
  items: Items,
  premises: [Premise],
  rules: Rules,
  limit: Limit,
  plain: Rules?,
) -> Bool {
  var rival = plain else return false
  if flat_block_for(rules, limit, rival) is none { return false }

  // The other limit may be real, so the flat block gets its help too.
  Limits { minimum, maximum } = rules.formula.limits
  other = if limit == :minimum { Limits { maximum } } else { Limits { minimum } }
  if other.count() > 0 {
    sketches = promising_sketches(items, with_limits(premises, other))
    rival = finish_sketches(grid, items, sketches, items.count()) else return false
  }

  block = flat_block_for(rules, limit, rival) else return false

  // A rival that blames more cells outside the block has gone astray, and shows nothing.
  typo_count = block.cells(grid.layout).count(cell => rival.exception(cell) is not none)
  mending_size(rules) > mending_size(rival) - block.size() + exception_size
    and rules.exception_count() >= rival.exception_count() - typo_count
}

// The sketches are in order, with the cheapest first.
fn finish_sketches(grid: Grid, items: Items, sketches: [Sketch], size_to_beat: Int) -> Rules? {
  claim if result is some(rules) { are_sound(grid, rules) }

  // Each step costs more than the last and seldom makes the rules shorter, so once a draft is
  // longer than the best rules, it's dropped.
  var best: Rules? = none, finished = List<Sketch>()
  for rough in sketches {
    to_beat = min(best?.size() else size_to_beat, size_to_beat)
    if rough.draft.cost() >= to_beat { break }
    sketch = if rough.premise.fee == 0 { rough } else { with_exact_fee(items, rough) }
    problem = Problem(items, sketch.premise)
    if sketch.draft.guess(problem) is some(formula) and checked(grid, formula) is some(rules) {
      best = better(best, rules)
    }

    draft = sketch.draft.finish(problem)
    if draft.cost() < to_beat and rules_from(grid, problem, draft) is some(rules) {
      best = better(best, rules)
    }

    finished.push(Sketch { ..sketch, draft })
  }

  with_faint_blocks(grid, items, finished, best)
}

// Returns better rules than `best`, if the cheapest of some exact fits had bent to a faint block.
fn with_faint_blocks(grid: Grid, items: Items, finished: [Sketch], take best: Rules?) -> Rules? {
  proved require if best is some(rules) { are_sound(grid, rules) }

  claim if result is some(rules) { are_sound(grid, rules) }

  cheapest = finished.map(sketch => sketch.draft.cost()).min() else return best
  var clear: Rules? = none
  for sketch in finished {
    invariant if clear is some(rules) { are_sound(grid, rules) }

    if sketch.draft.cost() > 2 * cheapest { continue }
    if best is some(rules) and mending_size(rules) == 0 { break }
    problem = Problem(items, sketch.premise)
    found = straightened(problem, sketch.draft) else continue
    if found.cost >= (best?.size() else grid.size()) { continue }
    rules = rules_from(grid, problem, found.draft) else continue
    if found.is_clear and rules.size() < grid.size() { clear = better(clear, rules) }
    best = better(best, rules)
  }

  if clear is some(rules) and best is some(bent) and does_faint_block_win(rules, bent) {
    rules
  } else {
    best
  }
}

fn rules_from(grid: Grid, problem: Problem, draft: Draft) -> Rules? {
  claim if result is some(rules) { are_sound(grid, rules) }

  var best: Rules? = none
  for style in Style.all {
    formula = draft.formula(problem, style) else continue
    rules = checked(grid, formula) else continue
    loses_cells = rules.exception_count() > draft.miss_count
    best = better(best, rules)

    // Ties that round both ways can only be met by the very numbers that the grid was made with.
    // If cells were lost in going to decimals, those may be prices, or the ties may be needless.
    if problem.kind == :additive or not loses_cells { break }
  }

  best
}

fn checked(grid: Grid, formula: Formula) -> Rules? {
  claim if result is some(rules) { are_sound(grid, rules) }

  if earns_limits(grid, formula) { complete(grid, formula) } else { none }
}
