// A block rule, with its adjustment still on the search's scale.
import ../model/block { Block }

pub data Patch { block: Block, change: Change }
pub type Change = shift(F64) | flat(Int)

// Returns the value of each patch's term. A flat one's is in no row.
pub fn shifts_of(patches: [Patch]) -> List<F64> {
  patches.map(patch => if patch.change is :shift(shift) { shift } else { 0.0 })
}
