// Straightens an exact fit that has bent to a faint block, which is one that moves its amounts by
// only a few steps.
import ../model/block { Block }
import ./draft { Draft, fit }
import ./exact_fit { center, near, rows_within }
import ./leftovers { Leftovers, is_as_wide, min_lead_width, min_width }
import ./patch { Patch, shifts_of }
import ./preference { faint_allowance, handicapped_cost }
import ./problem { Problem }
import ./system { System }

// A block is faint up to this many steps, and the labels that bend to it miss cells by as many.
const faint_steps = 3.0

// How many new patches there are after each round. One that's found while another is missing may
// have the wrong labels, so where the count stays the same, the oldest is looked for again.
const patch_counts = [1, 2, 2, 2, 3]

const max_leads = 6
const max_tries = 24

// `is_clear` says that its last patch is clearly there, and leaves no cell just missed. `cost`
// has the allowance for that taken off.
pub data Straightened { draft: Draft, is_clear: Bool, cost: Int }

// Looks for a draft's faint patches afresh, if it shows signs of having bent. Returns none unless
// that does better.
pub fn straightened(problem: Problem, bent: Draft) -> Straightened? {
  faint = bent.patches.filter(patch => is_faint(problem, patch))
  if faint.size <= 1 and missed_items(problem, bent, faint_steps).is_empty() { return none }

  rows = rows_within(problem.system(bent.patches), bent.values, faint_steps)
  var patches = bent.patches.filter(patch => not faint.has(patch)), best: Straightened? = none
  (label_values, first_new) = (bent.values[..problem.term_count], patches.size)
  for count in patch_counts {
    if patches.size - first_new == count { _ = patches.remove(first_new) }
    (system, values) = centered(problem, patches, label_values, rows)
    var leads = Leftovers(problem, patches, system, rows, values).patches(system.affordable_tries())

    // A lead is no use if it takes more entries than all that there is to mend.
    room = bent.cost() + faint_allowance - patches.sum(patch => patch.block.size())
    leads.retain(lead => lead.block.size() < room)
    leads.truncate(max_leads)
    patches.push(leads.first() else break)

    // Exact fits are slow, and no use while there's more to find.
    (first_system, first_values) = centered(problem, patches, label_values, rows)
    if not is_close(first_system, rows, first_values) { continue }

    leads += faint
    earlier = patches[..patches.size - 1]
    found = with_best_lead(problem, earlier, label_values, rows, leads) else break
    if best is none or (best is some(rival) and found.cost < rival.cost) { best = found }
    if missed_items(problem, found.draft, near).is_empty() { break }
  }

  if (try best).cost < bent.cost() { best } else { none }
}

// Fits each lead in turn as one more patch, until one leaves no cell just missed. A label may be on
// the wrong side of the best one's edge, so it also tries moving those of such cells across.
fn with_best_lead(
  problem: Problem,
  patches: [Patch],
  label_values: [F64],
  rows: [Size],
  leads: [Patch],
) -> Straightened? {
  var best: Straightened? = none, waiting = copy leads, tried = List<Block>()
  (before, old_values) = centered(problem, patches, label_values, rows)
  (tries, loss_before) =
    (min(max_tries, before.affordable_tries() / 4), loss(before, rows, old_values))
  while tried.size < tries and not waiting.is_empty() {
    lead = waiting.remove(0)
    if tried.has(lead.block) or not is_as_wide(problem.items, lead.block, min_lead_width) {
      continue
    }

    tried.push(lead.block)
    (system, values) = centered(problem, patches + [lead], label_values, rows)
    if loss(system, rows, values) >= loss_before { continue }
    draft = fit(problem, patches + [lead], system, values, :exact)

    missed = missed_items(problem, draft, faint_steps)
    is_clear = missed.is_empty() and is_clearly_there(problem, draft.patches[patches.size])
    found = Straightened { draft, is_clear, cost: handicapped_cost(draft.cost(), is_clear) }
    if best is some(rival) and rival.cost <= found.cost { continue }
    best = found
    if is_clear { break }
    positions = missed.first_items(tries).map(item => problem.items.position(item))
    waiting = leads + positions.flat_map(position => with_labels_moved(lead, position))
  }

  best
}

// Returns the system for some patches, and the least squares fit of these rows.
fn centered(
  problem: Problem,
  patches: [Patch],
  label_values: [F64],
  rows: [Size],
) -> (System, List<F64>) {
  system = problem.system(patches)
  var values = label_values + shifts_of(patches)
  center(system, rows, edit values)
  (system, values)
}

// The sum of the squared misses. A lead that only follows the way that amounts round adds to it.
fn loss(system: System, rows: [Size], values: [F64]) -> F64 {
  rows.sum(row => min(system.miss(row, values), 0.5).powi(2))
}

// Least squares aims at the middle of each target, so even with the right patches it leaves rows a
// little outside theirs. It seldom leaves one further out than this many steps.
const close_steps = 0.25

// A grid may have this many edits of a step or so, and one more for so many rows. A block that's
// still to be found leaves more rows than that outside.
const few_edits = 3
const rows_per_edit = 32

// Whether a least squares fit misses no more rows than rounding and a few edits would explain.
fn is_close(system: System, rows: [Size], values: [F64]) -> Bool {
  rows.count(row => system.miss(row, values) > close_steps) <= few_edits + rows.size / rows_per_edit
}

// Returns the items that a draft misses by no more than some steps.
fn missed_items(problem: Problem, draft: Draft, steps: F64) -> List<Size> {
  (system, item_of) = (problem.system(draft.patches), problem.items_in_system(draft.patches))
  rows_within(system, draft.values, steps)
    .filter(row => system.miss(row, draft.values) > 0.0)
    .map(row => item_of[row])
}

// Returns a patch for each label of a position, with that label taken out or put in.
fn with_labels_moved(patch: Patch, position: [Size]) -> List<Patch> {
  var moved = List<Patch>()
  for axis, label in position {
    :only(labels) = patch.block.choices[axis] else continue
    others = if labels.has(label) { labels.filter(it => it != label) } else { labels + [label] }
    if others.is_empty() { continue }
    var other = copy patch

    // allow(slow-guard): it's one more pass over the labels
    other.block.choices[axis] = :only(others.sorted())
    moved.push(other)
  }

  moved
}

fn is_faint(problem: Problem, patch: Patch) -> Bool {
  steps_moved(problem, patch).any(steps => steps <= faint_steps)
}

// A fit may put a shift of one step as low as this.
const clear_steps = 0.75

// Fewer cells than this could be a few like edits.
const clear_count = 6

fn is_clearly_there(problem: Problem, patch: Patch) -> Bool {
  moved = steps_moved(problem, patch)
  is_as_wide(problem.items, patch.block, min_width)
    and moved.size >= clear_count
    and moved.all(steps => steps >= clear_steps)
}

// How far a patch shifts each of its items. A flat one shifts none.
fn steps_moved(problem: Problem, patch: Patch) -> List<F64> {
  :shift(shift) = patch.change else return []
  problem.items.within(patch.block)
    .filter_map(item => shift.abs() / (try problem.targets[item]).step)
}
