// A grid of amounts, as the caller supplies it.
import ./errors { GridError, Mismatch }
import ./layout { Axis, Layout }
import ./number { Places }

// Amounts are whole numbers of the smallest unit, so with two places, 1250 is 12.50. A blank cell
// is none.
pub type Grid {
  pub readonly layout: Layout,
  pub readonly amounts: List<Int?>,
  pub readonly places: Places,
} where amounts.size == layout.cell_count

pub Grid is Equal

// One cell of a grid, with a label for each axis.
pub data Row { labels: List<Text>, amount: Int? }

// Makes a grid from all of its cells, with the last axis changing fastest.
pub fn Grid.new(take axes: List<Axis>, take amounts: List<Int?>, places: Places = 0) -> Grid
    fails GridError {
  claim if succeeds {
    result.layout.axes == old axes and result.amounts == old amounts
  }

  layout = Layout.new(axes)
  if amounts.size != layout.cell_count {
    fail GridError.wrong_amount_count(Mismatch { needed: layout.cell_count, given: amounts.size })
  }

  Grid { layout, amounts, places }
}

// Makes a grid from rows in any order. Labels keep the order in which they first appear, and a
// cell that has no row is blank. A few rows can name an enormous grid, as when a column of ids is
// taken for an axis, so `max_cells` limits the memory that they can ask for.
pub fn Grid.from_rows(
  axis_names: [Text],
  rows: [Row],
  places: Places = 0,
  max_cells: Size = 10_000_000,
) -> Grid fails GridError {
  indexes = index_labels(axis_names.size, rows)
  layout = Layout.new(List.filled_by(axis_names.size, at => {
    Axis { name: axis_names[at], labels: indexes[at].keys() }
  }))

  if layout.cell_count > max_cells { fail GridError.over_max_cells(max_cells) }

  var amounts = List<Int?>.filled(layout.cell_count, none)
  var is_given = List.filled(layout.cell_count, false)
  for row in rows {
    var cell = 0
    for at, index in indexes {
      cell = cell * index.size + (index.get(row.labels[at]) else panic("every label was indexed"))
    }

    if is_given[cell] and amounts[cell] != row.amount {
      fail GridError.conflicting_rows(row.labels)
    }

    amounts[cell] = row.amount
    is_given[cell] = true
  }

  Grid { layout, amounts, places }
}

// Numbers the labels of each axis.
fn index_labels(axis_count: Size, rows: [Row]) -> List<Map<Text, Size>> {
  var indexes = List.filled(axis_count, Map<Text, Size>())
  for row_index, row in rows {
    if row.labels.size != axis_count {
      count = Mismatch { needed: axis_count, given: row.labels.size }
      fail GridError.wrong_label_count(row_index, count)
    }

    for at, label in row.labels {
      if not indexes[at].has(label) { indexes[at][label] = indexes[at].size }
    }
  }

  indexes
}

// The number of entries that it takes to write the grid out, which is one for each amount.
pub fn Grid.size(self) -> Size { @amounts.count(amount => amount is not none) }

internal fn with_layout(take layout: Layout, take amounts: List<Int?>, places: Places) -> Grid {
  require amounts.size == layout.cell_count

  Grid { layout, amounts, places }
}
