// Gathers blank cells into blocks, so that they can be listed briefly.
import ./block { Block }
import ./layout { Layout }

// Returns blocks that together have exactly the blank cells. They may overlap.
pub fn cover(layout: Layout, is_blank: [Bool]) -> List<Block> {
  var blocks = List<Block>(), is_covered = List.filled(is_blank.size, false)
  for cell in 0..is_blank.size {
    if not is_blank[cell] or is_covered[cell] { continue }
    block = widen(layout, is_blank, Block.at(layout.position(cell)))
    for inside in block.cells(layout) { is_covered[inside] = true }
    blocks.push(block)
  }

  blocks
}

// Along each axis in turn, takes in every label that keeps the block blank. A whole axis is the
// briefest to write, so the first pass takes only those.
fn widen(layout: Layout, is_blank: [Bool], take block: Block) -> Block {
  for is_last_pass in [false, true] {
    for at, axis in layout.axes {
      var across = copy block
      across.choices[at] = :only([0])
      (firsts, stride) = (across.cells(layout), layout.stride(at))
      var labels = List<Size>.filled_by(axis.labels.size, label => label)
      labels.retain(label => firsts.all(first => is_blank[first + label * stride]))
      if labels.size == axis.labels.size {
        block.choices[at] = :all
      } else if is_last_pass {
        // allow(slow-guard): it's one more pass over the labels
        block.choices[at] = :only(labels)
      }
    }
  }

  block
}
