// The search is a heuristic, so these tests hold it to grids whose rules are known.
import gridformula { Kind, Rounding }
import ./helpers { rules_for }
import ./planted { Plan, plant }

// The rules may be shorter than the planted ones, since an edit can happen to fit.
fn expect_as_short(plan: Plan, seed: Int) {
  planted = plant(plan, seed)
  expect rules_for(planted.grid, [plan.rounding]).size() <= planted.size()
}

test "a formula with long numbers is found under every rounding mode" {
  rounding = Rounding { step: 25, mode: each(Round.all) }
  plan = Plan {
    sizes: [6, 5, 4],
    kind: each(Kind.all),
    rounding,
    edit_share: 0.05,
    is_untidy: true,
  }

  expect_as_short(plan, each(0..3))
}

test "a formula is found when half of the grid is blank and a tenth is edited" {
  plan = Plan {
    sizes: [12, 15],
    kind: each(Kind.all),
    blank_share: 0.5,
    edit_share: 0.1,
    is_untidy: true,
  }

  expect_as_short(plan, each(0..5))
}
