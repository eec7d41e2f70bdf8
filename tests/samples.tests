// Tariffs of the kinds that people really have, for the tests of several subjects.
import gridformula { Axis, Formula, Grid, Rounding }
import ./grids { typed_over, unedited, worked_out }
import ./helpers { formula_of }

pub const to_five = Rounding { step: 5 }
pub const up_to_99 = Rounding { step: 100, mode: :ceiling, ending: 99 }

// A price in cents for each kilo, with a factor for each of five zones and three services.
pub fn freight_formula(
  fee: Int = 0,
  rounding: Rounding = to_five,
  per_kilo: Int = 100,
  zones: Str = "0.8 0.95 1.3 1.75 2.4",
  services: Str = "1 1.5 2.1",
) -> Formula {
  numbers = "{per_kilo} | 1 2 3 5 10 15 20 30 | {zones} | {services}"
  Formula { ..formula_of(:multiplicative, numbers, rounding), fee }
}

// `finish` is given each cell's position and its rounded amount.
pub fn freight(formula: Formula, finish: fn([Size], Int) -> Int? = unedited) -> Grid {
  axes: List<Axis> = [
    Axis { name: "Weight", labels: formula.adjustments[0].map(kilos => "{kilos}kg") },
    Axis { name: "Zone", labels: ["Z1", "Z2", "Z3", "Z4", "Z5"] },
    Axis { name: "Service", labels: ["Std", "Exp", "Night"] },
  ]

  worked_out(formula, finish, axes)
}

// It has a fee, both limits and a flat block.
pub fn full_freight() -> Grid {
  freight(freight_formula(fee: 450), (at, amount) => {
    if at[1] == 4 and at[2] == 2 { 12_000 } else { amount.clamp(699, 7999) }
  })
}

// Each step adds 3%, and it has a cap and a typo.
pub fn pay_scale() -> Grid {
  axes: List<Axis> = [
    Axis { name: "Grade", labels: List.filled_by(8, grade => "G{grade}") },
    Axis { name: "Step", labels: List.filled_by(6, step => "S{step}") },
    Axis { name: "City", labels: ["Rest", "Boston", "Denver", "NYC"] },
  ]

  grades = "24000 27100 30200 33300 36400 39500 42600 45700"
  steps = "1 1.03 1.0609 1.092727 1.12550881 1.1592740743"
  numbers = "100 | {grades} | {steps} | 1 1.3197 1.2988 1.3724"
  formula = formula_of(:multiplicative, numbers, Rounding { step: 100 })
  capped = worked_out(formula, (_, amount) => min(amount, 6_000_000), axes)
  typed_over(capped, "G3 / S2 / Boston", 4_626_300)
}

pub fn allowances(sign: Int, cap: Int) -> Grid {
  axes: List<Axis> = [
    Axis { name: "Rank", labels: ["A", "B", "C", "D", "E"] },
    Axis { name: "Place", labels: ["Town", "City", "Capital", "Abroad", "Sea"] },
  ]

  formula = formula_of(:additive, "0 | 4000 5500 7000 8200 9000 | 0 1500 3500 5000 6000")
  worked_out(formula, (_, amount) => sign * min(cap, amount), axes)
}
