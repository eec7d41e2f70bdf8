// Makes grids for the tests, and for the scripts in test/, which can't import a .tests file.
import gridformula { Axis, Formula, Grid, Layout, Places }

// The axes are A, B, …, with the labels a0, a1, ….
pub fn lettered_axes(sizes: [Size]) -> List<Axis> {
  List.filled_by(sizes.size, at => {
    name = "ABCDEFGHIJKLMNOP"[at..at + 1]
    Axis { name, labels: List.filled_by(sizes[at], label => "{name.lower_ascii()}{label}") }
  })
}

pub fn grid_of(sizes: [Size], amounts: [Int?], places: Places = 0) -> Grid {
  Grid(lettered_axes(sizes), amounts, places)
}

// `amount_at` is given each cell's position, in order.
pub fn grid_by(axes: [Axis], places: Places, amount_at: fn([Size]) -> Int?) -> Grid {
  layout = Layout(axes)
  amounts = List<Int?>.filled_by(layout.cell_count, cell => amount_at(layout.position(cell)))
  Grid(axes, amounts, places)
}

// Makes a grid with two axes.
pub fn table_of(down: Size, across: Size, amount_at: fn(Size, Size) -> Int?) -> Grid {
  grid_by(lettered_axes([down, across]), 0, at => amount_at(at[0], at[1]))
}

// Makes a formula's grid, with two places. `finish` is given each cell's position and its amount.
// The axes are lettered, unless they're given.
pub fn worked_out(
  formula: Formula,
  finish: fn([Size], Int) -> Int? = unedited,
  axes: List<Axis>? = none,
) -> Grid {
  grid_by(
    axes else axes_for(formula),
    2,
    at => finish(at, formula.amount(at) else panic("the amounts are small")),
  )
}

pub fn unedited(_position: [Size], amount: Int) -> Int? { amount }

pub fn axes_for(formula: Formula) -> List<Axis> {
  lettered_axes(formula.adjustments.map(numbers => Size(numbers.size)))
}

// Types an amount over each cell that has all of some labels, which are named as in "5kg / Z3".
pub fn typed_over(grid: Grid, names: Str, amount: Int?) -> Grid {
  labels = names.split_text(" / ").map(label => "{label}")
  amounts = List<Int?>.filled_by(grid.amounts.size, cell => {
    is_typed = labels.all(label => grid.layout.labels(cell).has(label))
    if is_typed { amount } else { grid.amounts[cell] }
  })

  Grid(grid.layout.axes, amounts, grid.places)
}
