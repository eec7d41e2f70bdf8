// Gathers blank cells into blocks, so that they can be listed briefly.
part lemmas/blanks

import ./block { Block }
import ./indexes { indexes }
import ./layout { Layout, count_of, move_along }

// The block belongs to the layout, and every cell in it is blank.
spec fn is_blank_block(layout: Layout, is_blank: [Bool], block: Block) -> Bool {
  block.fits(layout.axes) and every cell in 0..layout.cell_count {
    if block.includes(layout.position(cell)) { is_blank.get(cell) == true }
  }
}

// Returns blocks that together have exactly the blank cells. They may overlap.
pub fn cover(layout: Layout, is_blank: [Bool]) -> List<Block> {
  require is_blank.size == layout.cell_count

  claim every block in result { is_blank_block(layout, is_blank, block) }
  claim every cell in 0..is_blank.size {
    if is_blank[cell] { is_in_any(layout, result, cell) }
  }

  var blocks = List<Block>(), is_covered = List.filled(is_blank.size, false)
  for cell in 0..is_blank.size {
    // Every blank cell so far is in a block.
    invariant every done in 0..cell {
      if is_blank[done] { is_in_any(layout, blocks, done) }
    }

    invariant every other in 0..is_blank.size {
      if is_covered[other] { is_in_any(layout, blocks, other) }
    }

    if not is_blank[cell] or is_covered[cell] { continue }
    block = widen(layout, is_blank, cell)
    for inside in block.cells(layout) {
      invariant is_covered.size == is_blank.size

      is_covered[inside] = true
    }

    blocks.push(block)
  }

  blocks
}

spec fn is_in_any(layout: Layout, blocks: [Block], cell: Int) -> Bool {
  0 <= cell < layout.cell_count and any block in blocks { block.includes(layout.position(cell)) }
}

// Starts from a blank cell, and along each axis in turn, takes in every label that keeps the block
// blank. A whole axis is the briefest to write, so the first pass takes only those.
fn widen(layout: Layout, is_blank: [Bool], start: Size) -> Block {
  require is_blank.size == layout.cell_count, start < is_blank.size, is_blank[start]

  claim is_blank_block(layout, is_blank, result) and result.includes(layout.position(start))

  var block = Block.at(layout.position(start))
  prove every cell in 0..layout.cell_count {
    if block.includes(layout.position(cell)) { cell == start }
  }

  for is_last_pass in [false, true] {
    invariant is_blank_block(layout, is_blank, block) and block.includes(layout.position(start))

    for at, axis in layout.axes {
      labels = blank_labels(layout, is_blank, block, at)
      spec before = block
      prove labels.has(layout.position(start)[at])
      if labels.size == axis.labels.size {
        block.choices[at] = :all
      } else if is_last_pass {
        // allow(slow-guard): it's one more pass over the labels
        block.choices[at] = :only(labels)
      }

      proof stays_blank(layout, is_blank, before, block, at)
    }
  }

  block
}

// Returns the labels of one axis that are blank wherever they meet the block's other choices.
fn blank_labels(layout: Layout, is_blank: [Bool], block: Block, at: Size) -> List<Size> {
  require is_blank.size == layout.cell_count, at < layout.axes.size
  proved require block.fits(layout.axes), layout.cell_count > 0

  spec count = layout.axes[at].labels.size
  claim every label in result { label < count }
  claim if result.size == count {
    every label in 0..count { result.has(label) }
  }

  claim every label in 0..count {
    result.has(label) == is_blank_across(layout, is_blank, block, at, label)
  }

  var across = copy block
  across.choices[at] = :only([0])
  (firsts, stride) = (across.cells(layout), layout.stride(at))
  var labels = indexes(layout.axes[at].labels.size)
  labels.retain(label => firsts.all(first => is_blank[first + label * stride]))
  prove every label in 0..count {
    is_blank_across(layout, is_blank, block, at, label)
      == every first in firsts { is_blank.get(first + label * stride) == true }
  } by {
    checked_by_stride(layout, is_blank, block, at, label, firsts)
  }

  labels
}
