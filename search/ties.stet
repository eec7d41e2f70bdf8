// A *tie* is a sum on the very edge of its target. Ties that round both ways can hold a term to
// just one value, whose digits may have no end. So where the numbers come out badly, they're chosen
// again with no ties.
import ./meet { meet }
import ./system { System }

pub type Ties = allowed | avoided

// Narrows the targets, and moves the terms that aren't pinned until these rows are met again.
// Returns false if they can't be.
pub fn move_off_ties(
  edit system: System,
  rows: [Size],
  pinned: Set<Size>,
  edit values: [F64],
) -> Bool {
  system.rule_out_ties()
  meet(system, rows, pinned, edit values)
}
