// A loose fit, with the premise that it was made under.
import ../model/limits { Limits }
import ./draft { Draft }
import ./items { Items }
import ./problem { Premise, Problem }

// `first_cost` is what the draft cost before any patches were looked for.
pub data Sketch { premise: Premise, draft: Draft, first_cost: Int }

pub fn Sketch.first(items: Items, premise: Premise) -> Sketch {
  draft = Draft.first(Problem(items, premise), premise.plateaus)
  Sketch { premise, first_cost: draft.cost(), draft }
}

pub fn Sketch.suggested_limits(self, items: Items) -> Limits {
  @draft.suggested_limits(Problem(items, @premise))
}
