fn axes() -> List<Axis> {
  [Axis { name: "Size", labels: ["S", "L"] }, Axis { name: "Zone", labels: ["A", "B", "C"] }]
}

test "cells are numbered row by row, and found by their labels" {
  grid = Grid(axes(), [1, 2, 3, 4, none, 6])
  expect grid.size() == 5
  expect grid.layout.labels(3) == ["L", "A"] and grid.layout.position(5) == [1, 2]
  for cell in 0..6 { expect grid.layout.find(grid.layout.labels(cell)) == cell }
  expect grid.layout.find(["L", "D"]) is none and grid.layout.find(["L"]) is none
}

test "a grid needs one amount for each cell" {
  expect Grid(axes(), [1, 2]) fails GridError.wrong_amount_count(Mismatch { needed: 6, given: 2 })
}

test "names that would make a rule ambiguous are refused" {
  twice = Axis { name: "Size", labels: ["S", "S"] }
  expect Grid([twice], [1, 2]) fails GridError.repeated_label("Size", "S")
  expect Grid(axes() + axes(), []) fails GridError.repeated_axis("Size")
}

test "axes whose cells can't be counted are refused" {
  many = List.filled_by(70, at => Axis { name: "{at}", labels: ["no", "yes"] })
  expect Grid(many, []) fails GridError.too_many_cells
}

fn row(size: Str, zone: Str, amount: Int?) -> Row { Row { labels: [size, zone], amount } }

test "rows come in any order, and a cell without one is blank" {
  rows = [row("S", "A", 1), row("L", "B", 5), row("L", "C", none), row("S", "C", 3)]
  expect Grid.from_rows(["Size", "Zone"], rows) == Grid(axes(), [1, none, 3, none, 5, none])
  expect Grid.from_rows(["Size", "Zone"], []).amounts == []
}

test "a row may be repeated, but not contradicted" {
  names: List<Text> = ["Size", "Zone"]
  expect Grid.from_rows(names, [row("S", "A", 1), row("S", "A", 1)]).amounts == [1]
  expect Grid.from_rows(names, [
    row("S", "A", each(some(2), none)),
    row("S", "A", 1),
  ]) fails GridError.conflicting_rows(["S", "A"])
}

test "a row needs a label for each axis" {
  expect Grid.from_rows(["Size"], [row("S", "A", 1)]) fails GridError.wrong_label_count(
    0,
    Mismatch { needed: 1, given: 2 },
  )
}

test "a few rows can't ask for an enormous grid" {
  rows = List.filled_by(10, at => row("{at}", "{at}", at))
  expect Grid.from_rows(["Id", "Code"], rows, max_cells: 99) fails GridError.over_max_cells(99)
  expect Grid.from_rows(["Id", "Code"], rows, max_cells: 100).size() == 10
}

// Every axis has the same few labels, so that rows often collide and a mix-up of axes would show.
type Word = x | y | z
type AxisCount = Int where 0 <= it <= 4

test "any rows are read back by their labels, unless two disagree" (
  axis_count: AxisCount,
  drawn: List<([Word; 4], Int?)>,
) {
  names = List.filled_by(axis_count, at => "axis {at}")
  var rows = List<Row>()
  for (words, amount) in drawn {
    row = Row { labels: List.filled_by(axis_count, at => "{words[at]}"), amount }
    if rows.any(other => other.labels == row.labels and other.amount != amount) {
      expect Grid.from_rows(names, rows + [row]) fails GridError.conflicting_rows(row.labels)
    } else {
      rows.push(row)
    }
  }

  grid = Grid.from_rows(names, rows)
  expect rows.all(row => grid.layout.find(row.labels) is not none)
  for cell, amount in grid.amounts {
    labels = grid.layout.labels(cell)
    expect grid.layout.find(labels) == cell
    given = rows.first_where(row => row.labels == labels)
    expect amount == if given is some(row) { row.amount } else { none }
  }
}
