// Finds large blocks that have one amount throughout, such as everything that's free.
//
// A fit follows most of each label's amounts. Where those are flat, it takes them for the pattern
// and the rest for mistakes. So these *plateaus* are found before any fit, from the amounts alone.
import ../model/block { Block }
import ../model/indexes { indexes }
import ./grow { grow }
import ./items { Items }
import ./patch { Patch }

const max_amounts = 4
const seeds_per_amount = 4

// Returns a flat patch for each. Where they overlap, the last one wins.
pub fn find_plateaus(items: Items) -> List<Patch> {
  var plateaus = List<Patch>(), is_covered = List.filled(items.count(), false)
  for amount in commonest(items.amounts) {
    seeds = indexes(items.count()).filter(item => items.amounts[item] == amount)

    for at in 0..seeds.size by seeds.size.ceil_div(seeds_per_amount) {
      if is_covered[seeds[at]] { continue }
      grown = grow(items, Block.at(items.position(seeds[at])), item => {
        if is_covered[item] { 0 } else if items.amounts[item] == amount { 1 } else { -1 }
      })

      if grown.saving <= 0 or not could_sway_a_label(items, grown.block) { continue }
      for item in items.within(grown.block) { is_covered[item] = true }
      plateaus.insert(0, Patch { block: grown.block, change: :flat(amount) })
    }
  }

  plateaus
}

fn commonest(amounts: [Int]) -> List<Int> {
  var counts = Map<Int, Int>()
  for amount in amounts { counts.increment(amount) }
  counts.retain((_, count) => count > 1)
  counts.entry_list().sorted_by(entry => -entry.value).first_items(max_amounts).map(it => it.key)
}

// Whether the block has about a third or more of some label's amounts.
fn could_sway_a_label(items: Items, block: Block) -> Bool {
  for axis in 0..block.choices.size {
    if 3 * items.across(block, axis).size >= items.count() { return true }
  }

  false
}
