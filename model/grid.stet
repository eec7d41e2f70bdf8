// A grid of amounts, as the caller supplies it.
import ./errors { GridError, Mismatch }
import ./layout {
  Axis, Layout, cell_named, count_of, has_distinct_names, is_countable, is_distinct,
  same_cell_same_labels,
}
import ./number { Places }

// Amounts are whole numbers of the smallest unit, so with two places, 1250 is 12.50. A blank cell
// is none.
pub type Grid {
  pub readonly layout: Layout,
  pub readonly amounts: List<Int?>,
  pub readonly places: Places,
} where amounts.size == layout.cell_count

pub Grid is Equal

// One cell of a grid, with a label for each axis.
pub data Row { labels: List<Text>, amount: Int? }

// Makes a grid from all of its cells, with the last axis changing fastest.
pub fn Grid.new(take axes: List<Axis>, take amounts: List<Int?>, places: Places = 0) -> Grid
    fails GridError {
  claim if succeeds {
    result.layout.axes == old axes and result.amounts == old amounts and result.places == places
  }

  claim succeeds
    == (has_distinct_names(old axes)
      and is_countable(old axes)
      and (old amounts).size == count_of(old axes))

  layout = Layout.new(axes)
  if amounts.size != layout.cell_count {
    fail GridError.wrong_amount_count(Mismatch { needed: layout.cell_count, given: amounts.size })
  }

  Grid { layout, amounts, places }
}

// Each row's amount is in the cell that has its labels, and any other cell is blank.
pub spec fn has_just_rows(axes: [Axis], amounts: [Int?], rows: [Row]) -> Bool {
  (every row in rows {
    cell_named(axes, row.labels) is some(cell)
      and cell < amounts.size
      and amounts[cell] == row.amount
  }) and every cell, amount in amounts { amount is none or has_row_for(axes, rows, cell) }
}

spec fn has_row_for(axes: [Axis], rows: [Row], cell: Int) -> Bool {
  any row in rows { cell_named(axes, row.labels) == cell }
}

// The labels that some rows have for an axis, in the order in which they first appear.
spec fn labels_in(rows: [Row], axis: Int) -> [Text] {
  claim is_distinct(result)
  claim every row in rows {
    if 0 <= axis < row.labels.size { result.has(row.labels[axis]) }
  }

  last = rows.last() else return []
  earlier = labels_in(rows[..rows.size - 1], axis)
  label = last.labels.get(axis) else return earlier
  if earlier.has(label) { earlier } else { earlier + [label] }
}

spec fn are_axes_for(axes: [Axis], axis_names: [Text], rows: [Row]) -> Bool {
  axes.size == axis_names.size and every at, axis in axes {
    axis.name == axis_names[at] and axis.labels == labels_in(rows, at)
  }
}

spec fn rows_agree(rows: [Row]) -> Bool {
  every one in rows {
    every other in rows { one.labels != other.labels or one.amount == other.amount }
  }
}

// Makes a grid from rows in any order. Labels keep the order in which they first appear, and a
// cell that has no row is blank. A few rows can name an enormous grid, as when a column of ids is
// taken for an axis, so `max_cells` limits the memory that they can ask for.
pub fn Grid.from_rows(
  axis_names: [Text],
  rows: [Row],
  places: Places = 0,
  max_cells: Size = 10_000_000,
) -> Grid fails GridError {
  claim if succeeds {
    are_axes_for(result.layout.axes, axis_names, rows) and result.places == places
  }

  claim if succeeds { has_just_rows(result.layout.axes, result.amounts, rows) }

  // Good rows are never refused.
  claim every axes: List<Axis> {
    if are_axes_for(axes, axis_names, rows) {
      succeeds
        == (is_distinct(axis_names)
          and (every row in rows { row.labels.size == axis_names.size })
          and rows_agree(rows)
          and is_countable(axes)
          and count_of(axes) <= max_cells)
    }
  }

  indexes = index_labels(axis_names.size, rows)
  found = List.filled_by(axis_names.size, at => {
    Axis { name: axis_names[at], labels: indexes[at].keys() }
  })

  prove are_axes_for(found, axis_names, rows)
  prove every axes: List<Axis> {
    if are_axes_for(axes, axis_names, rows) { identical(axes, found) }
  }

  layout = Layout.new(found)

  if layout.cell_count > max_cells { fail GridError.over_max_cells(max_cells) }

  var amounts = List<Int?>.filled(layout.cell_count, none)
  var is_given = List.filled(layout.cell_count, false)
  for done, row in rows {
    invariant has_just_rows(layout.axes, amounts, rows[..done]) and rows_agree(rows[..done])
    invariant every cell, has_row in is_given {
      has_row == has_row_for(layout.axes, rows[..done], cell)
    }

    var cell = 0
    for at, index in indexes {
      invariant cell_named(layout.axes[..at], row.labels[..at]) == cell

      cell = cell * index.size + (index.get(row.labels[at]) else panic("every label was indexed"))
    }

    prove every other in rows {
      (cell_named(layout.axes, other.labels) == cell) == (other.labels == row.labels)
    } by {
      same_cell_same_labels(layout.axes, other.labels, row.labels)
    }

    if is_given[cell] and amounts[cell] != row.amount {
      fail GridError.conflicting_rows(row.labels)
    }

    amounts[cell] = row.amount
    is_given[cell] = true
  }

  Grid { layout, amounts, places }
}

// Numbers the labels of each axis.
fn index_labels(axis_count: Size, rows: [Row]) -> List<Map<Text, Size>> {
  claim succeeds == every row in rows { row.labels.size == axis_count }
  claim if succeeds {
    result.size == axis_count
      and every axis, index in result { numbers(index, labels_in(rows, axis)) }
  }

  var indexes = List.filled(axis_count, Map<Text, Size>())
  for row_index, row in rows {
    invariant every axis, index in indexes { numbers(index, labels_in(rows[..row_index], axis)) }

    if row.labels.size != axis_count {
      count = Mismatch { needed: axis_count, given: row.labels.size }
      fail GridError.wrong_label_count(row_index, count)
    }

    for at, label in row.labels {
      invariant every axis in 0..at {
        numbers(indexes[axis], labels_in(rows[..row_index + 1], axis))
      }

      if not indexes[at].has(label) { indexes[at][label] = indexes[at].size }
    }
  }

  indexes
}

// The index has just these labels, in order, each with its place in the list.
spec fn numbers(index: Map<Text, Size>, labels: [Text]) -> Bool {
  index.size == labels.size
    and every at, entry in index.entry_list() { entry.key == labels[at] and entry.value == at }
}

// The number of entries that it takes to write the grid out, which is one for each amount.
pub fn Grid.size(self) -> Size { @amounts.count(amount => amount is not none) }

internal fn with_layout(take layout: Layout, take amounts: List<Int?>, places: Places) -> Grid {
  require amounts.size == layout.cell_count

  Grid { layout, amounts, places }
}
