// Searches without limits, and then again with each likely minimum and maximum.
import ../model/grid { Grid }
import ../model/limits { Limit, Limits }
import ./candidates { Candidates }
import ./finish { are_sound, finish_sketches }
import ./grounds { grounds_for }
import ./items { Items }
import ./preference { Finds, handicapped_size, mending_size }
import ./premise { Premise, with_limits }
import ./sketch { promising_sketches }

const max_limit_tries = 4

// Finds the best rules for any of the premises, with limits if those make them shorter. It
// doesn't pursue any that can't be shorter than `size_to_beat`.
pub fn best_with_or_without_limits(
  grid: Grid,
  items: Items,
  premises: [Premise],
  size_to_beat: Int,
) -> Finds {
  claim if result.best is some(rules) { are_sound(grid, rules) }

  sketches = promising_sketches(items, premises)
  var finds = finish_sketches(grid, items, sketches, size_to_beat)
  if finds.best is some(rules) and mending_size(rules) == 0 { return finds }
  plain = copy finds.best

  // A fit with one set of limits may show up a better one, so this list grows as it's tried.
  var candidates = Candidates(grid, items, plain)
  candidates.add_first(items, premises, sketches)
  var to_beat = min(plain?.size() else size_to_beat, size_to_beat)
  for at in 0..max_limit_tries {
    limits = candidates.limits.get(at) else break
    limited = promising_sketches(items, with_limits(premises, limits))
    candidates.add(limited[0].suggested_limits(items))
    found = finish_sketches(grid, items, limited, to_beat)
    grounds = Limit.all.map(limit => {
      grounds_for(grid, items, premises, plain, candidates, try found.best, limit)
    })

    // Where one limit is in doubt, the other is tried alone.
    [for_minimum, for_maximum] = grounds else panic("there are two limits")
    if for_minimum != :strong { candidates.add(Limits { maximum: limits.maximum }) }
    if for_maximum != :strong { candidates.add(Limits { minimum: limits.minimum }) }

    rules = found.best else continue
    size = handicapped_size(rules, grounds) else continue
    finds.scores += found.scores
    if size < to_beat { (finds.best, to_beat) = (some(rules), size) }
  }

  finds
}
