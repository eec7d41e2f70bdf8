// A loose fit, with the premise that it was made under.
import ../model/limits { Limits }
import ./draft { Draft }
import ./items { Items }
import ./premise { Premise }
import ./problem { Problem }

// `first_cost` is what the draft cost before any patches were looked for.
pub data Sketch { premise: Premise, draft: Draft, first_cost: Int }

pub fn Sketch.first(items: Items, premise: Premise) -> Sketch {
  draft = Draft.first(Problem(items, premise))
  Sketch { premise, first_cost: draft.cost(), draft }
}

pub fn Sketch.suggested_limits(self, items: Items) -> Limits {
  @draft.suggested_limits(Problem(items, @premise))
}

// On a small grid, one block can change which kind of formula is best. So a first draft is given
// up only if it costs this much more than twice the cheapest.
const hopeless_margin = 1000

// Returns a loose fit for each premise that has a chance, with the cheapest first.
pub fn promising_sketches(items: Items, premises: [Premise]) -> List<Sketch> {
  var sketches = premises.map(premise => Sketch.first(items, premise))

  // Plateaus give a draft a head start, so those without any are only compared with each other.
  plain = sketches.filter(sketch => sketch.premise.plateaus.is_empty())
  if plain.map(sketch => sketch.draft.cost()).min() is some(cheapest) {
    sketches.retain(sketch => sketch.draft.cost() <= 2 * cheapest + hopeless_margin)
  }

  for edit sketch in sketches {
    sketch.draft = sketch.draft.explore(Problem(items, sketch.premise))
  }

  sketches.sorted_by(sketch => sketch.draft.cost())
}
