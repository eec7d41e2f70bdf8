// Choosing the labels that the adjustments are measured from.
import gridformula { Axis, Explanation, Grid, Start, StartError, explain, explain_from }
import ./tariffs { allowances }

const no_cap = Int.max_value()

// Reads names such as "Rank=C Place=Sea".
fn starts_of(names: Str) -> List<Start> {
  names.words().map(word => {
    (axis, label) = word.cut('=')
    Start { axis, label: label else panic("a start has a label") }
  })
}

// Types an amount over each cell that has all of these labels.
fn typed_over(grid: Grid, labels: [Text], amount: Int?) -> Grid {
  amounts = List<Int?>.filled_by(grid.amounts.size, cell => {
    is_typed = labels.all(label => grid.layout.labels(cell).has(label))
    if is_typed { amount } else { grid.amounts[cell] }
  })

  Grid(grid.layout.axes, amounts, grid.places)
}

test "with no starting labels, or with those that it would have chosen, nothing changes" {
  (names, used) = each(("", ""), ("Place=Town Rank=A Place=Town", "Rank=A Place=Town"))
  grid = allowances(1, 13_500)
  expect explain_from(grid, starts_of(names))
    == Explanation { description: explain(grid), used: starts_of(used) }
}

test "a label with no amounts isn't said to be used, though it has no adjustment" {
  grid = typed_over(allowances(1, no_cap), ["Sea"], none)
  expect explain_from(grid, starts_of("Place=Sea"))
    == Explanation { description: explain(grid), used: [] }
}

test "a name that's wrong is an error that says which" {
  (names, error, text) = each(
    ("Grade=C", StartError.unknown_axis("Grade"), "no axis is named Grade"),
    ("Rank=F", StartError.unknown_label("Rank", "F"), "Rank has no label F"),
    ("Place=Sea Rank=Town", StartError.unknown_label("Rank", "Town"), "Rank has no label Town"),
    ("Rank=A Rank=C", StartError.two_labels("Rank"), "Rank can't start from two different labels"),
  )

  grid = allowances(1, no_cap)
  _ = explain_from(grid, starts_of(names)) catch e {
    expect e == error and "{e}" == text
    return
  }

  panic("it should have failed")
}

test "a grid that comes back uses no label, and its names are still checked" {
  axes: List<Axis> = [
    Axis { name: "Size", labels: ["S", "L"] },
    Axis { name: "Colour", labels: ["Red", "Blue"] },
  ]

  grid = Grid(axes, [1000, 2000, 3500, 9900], places: 2)
  expect explain_from(grid, starts_of("Size=L"))
    == Explanation { description: :original(grid), used: [] }

  expect explain_from(grid, starts_of("Size=M")) fails :unknown_label("Size", "M")
}
