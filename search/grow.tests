import ../model/grid { Grid }
import ../model/indexes { indexes }
import ../model/layout { Axis, Layout }

// In a picture, a rule helps at a +, does harm at a -, and makes no difference at a dot.
fn grow_in(picture: [Text], start: [Size]) -> Grown {
  down = Axis { name: "down", labels: List.filled_by(picture.size, label => "{label}") }
  across = Axis { name: "across", labels: List.filled_by(picture[0].size, label => "{label}") }
  marks = picture.join("")
  grow(Items(Grid([down, across], List.filled(marks.size, some(0)))), Block.at(start), cell => {
    Int(marks[cell] == '+') - Int(marks[cell] == '-')
  })
}

test "a block's labels needn't be next to each other" {
  grown = grow_in(["+-++-", "-----", "+-+.-", "---+-"], [0, 0])
  expect grown.block.choices == [:only([0, 2]), :only([0, 2, 3])]
  expect grown.saving == 2 * 5 - 7
}

test "a whole axis is taken when the other labels lose nothing" {
  expect grow_in(["----", "++.+", "----"], [1, 3]).block.choices == [:only([1]), :all]
}

test "a few cells are cheaper as exceptions" {
  expect grow_in(["+---", "----", "--+-"], [0, 0]).saving <= 0
  expect grow_in(["+++--", "-----", "-----"], [0, 0]).saving <= 0
}

test "a block's cells are those that it has" (picks: [[Bool; 3]; 3]) {
  layout = Layout(List.filled_by(3, at => Axis { name: "{at}", labels: ["a", "b", "c"] }))
  labels: List<Size> = [0, 1, 2]
  block = Block {
    choices: picks.map(pick => {
      if pick.all(is_in => is_in) { Choice.all } else { :only(labels.filter(at => pick[at])) }
    }),
  }

  expect block.cells(layout) == indexes(27).filter(cell => block.has(layout.position(cell)))
}
