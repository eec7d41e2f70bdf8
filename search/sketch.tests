import random
import ../model/block { Block }
import ../model/grid { Grid }
import ../model/layout { Axis }
import ../model/rounding { Rounding }
import ./patch { Patch }

// A fee may only fit once a plateau is out of the way, and then there's no premise without one.
test "there's a sketch to go on even if every premise has a plateau" {
  var rng = random.new(0)
  labels = List.filled_by(30, label => "{label}")
  grid = Grid(
    [Axis { name: "A", labels }, Axis { name: "B", labels }],
    List<Int?>.filled_by(900, _ => rng.below(1_000_000)),
  )

  plateau = Patch { block: Block { choices: [:only([0]), :all] }, change: :flat(0) }
  premise = Premise { kind: :multiplicative, rounding: Rounding {}, plateaus: [plateau] }
  expect promising_sketches(Items(grid), [premise]).size == 1
}
