// Grows a block from a seed, to take in the cells that a rule would help and avoid the rest.
import ../model/block { Block, Choice }
import ../model/indexes { indexes }
import ../model/rules { exception_size }
import ./items { Items }

// `saving` is the number of entries that a rule for the block would save, and may be negative.
// `work` is the number of items and labels that were looked at.
pub data Grown { block: Block, saving: Int, work: Int }

const max_rounds = 4

// `gain` says how many exceptions the rule removes at an item: 1, 0 or -1. One axis at a time gets
// the best labels for the others' choices, until nothing improves.
pub fn grow(items: Items, take seed: Block, gain: fn(Size) -> Int) -> Grown {
  var block = seed, saving = Int.min_value(), work = 0
  for _ in 0..max_rounds {
    saving_before = saving
    for at, label_count in items.label_counts {
      across = items.across(block, at)
      var savings = List.filled(label_count, 0)
      for item in across {
        savings[items.label(item, at)] += exception_size * gain(item)
      }

      work += max(across.size, label_count)

      (choice, total) = best_choice(savings)
      block.choices[at] = choice
      saving = total - block.size()
    }

    if saving <= max(saving_before, 0) { break }
  }

  if saving > 0 and is_coincidence(items, block, (saving + block.size()) / exception_size) {
    saving = 0
  }

  Grown { block, saving, work }
}

// In a large grid, a few mistakes of the same size are bound to share a row. A rule for them would
// save an entry or two, and hide them. So a block has to mend more cells than it names labels, or
// else as many as a quarter of each axis that it names.
fn is_coincidence(items: Items, block: Block, mended: Int) -> Bool {
  if mended > block.named_count() { return false }
  for at, choice in block.choices {
    if choice != :all and 4 * mended < items.label_counts[at] { return true }
  }

  false
}

// Given what each label saves, returns the best choice and what its labels save together. Naming a
// label costs an entry, and taking the whole axis is free.
fn best_choice(savings: [Int]) -> (Choice, Int) {
  labels = indexes(savings.size).filter(label => savings[label] > 1)
  (named, whole) = (labels.sum(label => savings[label]), savings.sum())
  if whole >= named - labels.size { (:all, whole) } else { (:only(labels), named) }
}
