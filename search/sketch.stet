// A loose fit, with the premise that it was made under.
import ../model/limits { Limits }
import ./draft { Draft }
import ./items { Items }
import ./problem { Premise, Problem }

pub data Sketch { premise: Premise, draft: Draft }

pub fn Sketch.first(items: Items, premise: Premise) -> Sketch {
  Sketch { premise, draft: Draft.first(Problem(items, premise), premise.plateaus) }
}

pub fn Sketch.suggested_limits(self, items: Items) -> Limits {
  @draft.suggested_limits(Problem(items, @premise))
}
