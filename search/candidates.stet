// The limits that are worth a search of their own. Each takes about as long as the one without any,
// so a grid that has no limits should get no candidates.
import ../model/grid { Grid }
import ../model/limits { Limit, Limits }
import ../model/rules { Rules }
import ./cutoffs { guess_limits }
import ./items { Items }
import ./premise { Premise, with_limits }
import ./sketch { Sketch }

pub type Candidates {
  pub readonly limits: List<Limits> = [],

  // The amounts that the rules without limits get from their labels alone, in order.
  explained: List<Int>,

  // How many of the other cells have each amount.
  unexplained: Map<Int, Int>,
  is_small: Bool,
}

// A first draft's cost varies by about this much through chance, as when blocks lead it astray.
const margin = 100

// `plain` are the best rules without limits.
pub fn Candidates.new(grid: Grid, items: Items, plain: Rules?) -> Candidates {
  var is_explained = List.filled(grid.amounts.size, plain is not none)
  for rule in plain?.formula.blocks else [] {
    for cell in rule.block.cells(grid.layout) { is_explained[cell] = false }
  }

  var explained = List<Int>(), unexplained = Map<Int, Int>()
  for cell, supplied in grid.amounts {
    amount = supplied else continue
    if is_explained[cell] and plain?.exception(cell) is none {
      explained.push(amount)
    } else {
      unexplained.increment(amount)
    }
  }

  Candidates { explained: explained.sorted(), unexplained, is_small: items.is_small() }
}

// `sketches` have no limits, and show those that hold just a few amounts. For the others, a guess
// has to be tried, and to fit about as well as they did at first.
pub fn Candidates.add_first(edit self, items: Items, premises: [Premise], sketches: [Sketch]) {
  guessed = guess_limits(items, (limit, amount) => @could_pay(limit, amount))
    .flat_map(limits => with_limits(premises, limits).map(premise => Sketch.first(items, premise)))

  to_match = sketches.map(sketch => sketch.first_cost).min() else panic("there's a sketch")
  if guessed.min_by(it => it.first_cost) is some(sketch)
      and sketch.first_cost <= to_match + margin {
    @add(sketch.suggested_limits(items))
  }

  @add(sketches[0].suggested_limits(items))
}

// Leaves out a limit that can't pay.
pub fn Candidates.add(edit self, limits: Limits) {
  paying = Limits { minimum: @if_it_pays(limits, :minimum), maximum: @if_it_pays(limits, :maximum) }

  if paying.count() > 0 { @limits.push_unique(paying) }
}

// Whether a limit at this amount would mend any cell that it holds.
pub fn Candidates.would_mend(self, amount: Int) -> Bool { @unexplained.has(amount) }

fn Candidates.if_it_pays(self, limits: Limits, limit: Limit) -> Int? {
  amount = try limits.get(limit)
  if @could_pay(limit, amount) { amount } else { none }
}

// Whether a limit could mend more cells than it would make exceptions of.
fn Candidates.could_pay(self, limit: Limit, amount: Int) -> Bool {
  lost = match limit {
    :minimum => @explained.partition_point(other => other < amount)
    :maximum => @explained.size - @explained.partition_point(other => other <= amount)
  }

  // A label may have bent to the amounts at a limit, and lost its others. That's only likely in a
  // small grid, where it's also cheap to look.
  (@unexplained.get(amount) else 0) + Int(@is_small) > lost
}
