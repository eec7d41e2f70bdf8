// A formula while it's still in floats, and the steps that improve it.
import random { Rng }
import ../model/limits { Limits }
import ../model/rules { exception_size }
import ./cutoffs { suggest_limits }
import ./exact_fit { center, exact_fit, near, rows_within }
import ./fees { FeeEstimate, estimate_fee }
import ./patch { Patch, shifts_of }
import ./patch_search { find_patches }
import ./problem { Problem }
import ./rough_fit { rough_fit, vote }
import ./stand_ins { drop_stand_ins }
import ./system { System }

// A loose fit is cheap, and counts a cell as met if it's near. An exact one has to meet it.
pub table Stage | slack: F64 {
  loose         | near
  exact         | 0.0
}

// `values` has the base's and the labels' values, and then one for each patch.
pub type Draft {
  pub readonly patches: List<Patch>,
  pub readonly values: List<F64>,
  pub readonly miss_count: Int,
}

// The number of entries for the patches and the exceptions.
pub fn Draft.cost(self) -> Int {
  exception_size * @miss_count + @patches.sum(patch => patch.block.size())
}

const max_rounds = 6
const max_restarts = 16

// A loose fit whose only patches are the plateaus.
pub fn Draft.first(problem: Problem) -> Draft {
  patches = problem.premise.plateaus
  system = problem.system(patches)
  fit(problem, patches, system, rough_fit(system, List.filled(system.targets.size, 1.0)), :loose)
}

// Adds patches to the first draft. On a small grid a few cells can lead a fit astray, so this also
// starts again from other fits.
pub fn Draft.explore(take self, problem: Problem) -> Draft {
  first_patches = copy @patches
  var best = @with_better_patches(problem, :loose), rng = random.new(0)
  system = problem.system(first_patches)
  for _ in 0..min(system.affordable_tries() / 16, max_restarts) {
    if best.cost() == 0 { break }
    values = rough_fit(system, random_trust(system, edit rng))
    draft =
      fit(problem, copy first_patches, system, values, :loose).with_better_patches(problem, :loose)
    if draft.cost() < best.cost() { best = draft }
  }

  best.without_stand_ins(problem, :loose)
}

// Favors a random part of the grid, in the hope that no block or edit is in it.
fn random_trust(system: System, edit rng: Rng) -> List<F64> {
  favor = system.rows_of.map(_ => 2.0 * rng.normal())
  system.sums(favor).map(sum => sum.exp())
}

// Makes a loose fit exact.
pub fn Draft.finish(self, problem: Problem) -> Draft {
  draft = fit(problem, @patches, problem.system(@patches), @values, :exact)

  // With half of the cells missed, a loose fit was only loosely fitting noise.
  if draft.cost() >= problem.items.count() {
    draft
  } else {
    draft.with_better_patches(problem, :exact).without_stand_ins(problem, :exact)
  }
}

// The limits that would mend the most cells.
pub fn Draft.suggested_limits(self, problem: Problem) -> Limits {
  var sums = problem.label_sums(@values)
  for patch in @patches {
    :shift(shift) = patch.change else continue
    for item in problem.items.within(patch.block) { sums[item] += shift }
  }

  suggest_limits(problem, sums, problem.flats(@patches))
}

pub fn Draft.estimated_fee(self, problem: Problem) -> FeeEstimate? {
  estimate_fee(problem, @patches, problem.system(@patches), @values)
}

pub fn Draft.exact_cost(self, problem: Problem) -> Int {
  fit(problem, @patches, problem.system(@patches), @values, :exact).cost()
}

// Fits the same patches to a problem whose fee is `change` more.
pub fn Draft.with_other_fee(self, problem: Problem, change: F64) -> Draft {
  system = problem.system(@patches)
  var values = copy @values
  center(
    system,
    rows_within(system, values, near + change.abs() / F64(problem.premise.rounding.step)),
    edit values,
  )
  fit(problem, @patches, system, values, :loose)
}

// Takes turns at finding patches for the adjustments, and adjustments for the patches.
fn Draft.with_better_patches(take self, problem: Problem, stage: Stage) -> Draft {
  var best = self
  for _ in 0..max_rounds {
    var values = copy best.values[..problem.term_count]
    patches = find_patches(problem, edit values, best.patches, stage.slack)
    is_unchanged = values == best.values[..problem.term_count]
      and patches.map(patch => patch.block) == best.patches.map(patch => patch.block)

    if is_unchanged { break }
    draft = fit(problem, patches, problem.system(patches), values + shifts_of(patches), stage)
    saving = best.cost() - draft.cost()
    if saving > 0 { best = draft }
    if saving <= best.cost() / 100 { break }
  }

  best
}

// Dropping one flat patch can uncover another, so this goes on until there's nothing to drop.
fn Draft.without_stand_ins(take self, problem: Problem, stage: Stage) -> Draft {
  patches = drop_stand_ins(problem, @patches, @values)
  if patches == @patches { return self }
  values = @values[..problem.term_count] + shifts_of(patches)

  // allow(may-not-terminate): the patches name fewer labels each time
  fit(problem, patches, problem.system(patches), values, stage).without_stand_ins(problem, stage)
}

pub fn fit(
  problem: Problem,
  take patches: List<Patch>,
  system: System,
  take values: List<F64>,
  stage: Stage,
) -> Draft {
  match stage {
    :loose => for _ in 0..2 {
      vote(system, edit values)
      center(system, rows_within(system, values, near), edit values)
    }
    :exact => {
      vote(system, edit values)
      for _ in 0..2 {
        exact_fit(system, edit values)
        hit_count = system.hits(values).size
        vote(system, edit values)
        if system.hits(values).size <= hit_count { break }
      }
    }
  }

  for at, edit patch in patches {
    if patch.change is :shift(_) { patch.change = :shift(values[problem.term_count + at]) }
  }

  met = rows_within(system, values, stage.slack).size + problem.flat_hits(patches)
  Draft { patches, values, miss_count: problem.items.count() - met }
}
