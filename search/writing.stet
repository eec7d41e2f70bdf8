// Writes a draft as a formula, with short decimals in place of its floats.
import ../model/formula { Formula }
import ../model/number { Number }
import ./anchor { Anchor }
import ./draft { Draft, Stage }
import ./free { free_patches, with_zero_factors }
import ./patch { Patch, shifts_of }
import ./problem { Problem }
import ./system { System }
import ./target { to_scale }
import ./tidy { Division, guess_outright, tidy }
import ./ties { Ties, move_off_ties }

// `stage` is that of the drafts that a style is for. `outright` takes each value to the simplest
// number nearby, whatever cells that loses. The others keep every cell that the draft meets.
pub table Style | stage: Stage | division: Division | ties: Ties {
  outright      | :loose       | :relative          | :allowed
  relative      | :exact       | :relative          | :allowed
  priced        | :exact       | :priced            | :allowed
  off_the_ties  | :exact       | :relative          | :avoided
}

// Returns none if a number is too large or too small to write, or if ties can't be avoided.
pub fn written(problem: Problem, draft: Draft, style: Style) -> Formula? {
  // Free labels are set aside beneath the other patches, until the rest have their numbers.
  patches = free_patches(problem, draft.patches, draft.values) + draft.patches
  values = draft.values[..problem.term_count] + shifts_of(patches)
  (system, numbers) = try numbers_for(problem, patches, values, style)
  with_zero_factors(problem, problem.formula(patches, system, numbers))
}

// Returns a number for each term, and the system that they were chosen for.
fn numbers_for(
  problem: Problem,
  patches: [Patch],
  take values: List<F64>,
  style: Style,
) -> (System, List<Number>)? {
  anchor = Anchor.of(problem, patches, values, style.stage.slack)
  if style == :outright {
    system = problem.system(patches)
    numbers = try guess_outright(problem, system, values)
    if anchor is none { return (system, numbers) }

    // Some labels have yet to be placed, and they're placed among the guessed numbers.
    values = numbers.map(number => to_scale(problem.premise.kind, number.to_float()))
  }

  var system = if anchor is some(it) { it.place(edit values) } else { problem.system(patches) }
  if style.ties == :avoided {
    met = system.hits(values)
    if not move_off_ties(edit system, met, Set(), edit values) { return none }
  }

  numbers = try tidy(problem, system, values, style.division)
  (system, numbers)
}
