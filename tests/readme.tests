// README.md's examples print what it shows. demo/main.tests checks the demo's output.
import gridformula { Axis, Grid, Rounding, explain, explain_from }
import ./helpers { starts_of }

const readme: Str = embed "../README.md"

// Whether these are all the lines of an indented block, or its first ones.
fn is_shown(text: Str) -> Bool {
  readme.contains("\n\n" + text.lines().map(line => "    {line}\n").join(""))
}

test "the allowances in README.md print as shown, with and without starting labels" {
  axes = [
    Axis { name: "Grade", labels: ["Junior", "Senior", "Lead"] },
    Axis { name: "City", labels: ["Leeds", "Bristol", "Oxford", "London"] },
  ]

  amounts: List<Int?> = [
    10_000,
    12_000,
    14_500,
    20_000,
    13_700,
    none,
    12_800,
    23_700,
    16_000,
    18_000,
    20_500,
    26_000,
  ]

  (grid, roundings) = (Grid(axes, amounts, places: 2), [Rounding { step: 50 }])
  expect is_shown("{explain(grid, roundings)}")

  starts = starts_of("Grade=Senior City=Bristol")
  explanation = explain_from(grid, starts, roundings)
  expect is_shown("{explanation.description}") and explanation.used == starts
}
