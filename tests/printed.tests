// Works grids out again from their printed rules. The formulas are made here, since the search
// seldom proposes the awkward ones.
import gridformula {
  Axis, Block, BlockRule, Choice, Description, Effect, Formula, Grid, Kind, Limits, Number, Places,
  Rounding,
}
import json
import unicode
import ../model/indexes { indexes }
import ../model/rules { complete }
import ./grids { axes_for, grid_by }
import ./helpers { expect_readable }

type Edit = unchanged | blank | amount(Int)

// Prints a formula as the rules of its own grid, after some edits to the first cells.
fn expect_prints_well(formula: Formula, places: Places = 0, edits: [Edit] = []) {
  plain = grid_by(axes_for(formula), places, at => formula.amount(at))
  amounts = List<Int?>.filled_by(plain.amounts.size, cell => {
    expected = try plain.amounts[cell]
    match edits.get(cell) else :unchanged {
      :unchanged => expected
      :blank => none
      :amount(amount) => amount
    }
  })

  grid = Grid(plain.layout.axes, amounts, places)
  expect_readable(complete(grid, formula) else panic("cells that overflow are blank"), grid)
}

test "every rounding is described as it's done, at ties and on both sides of zero" {
  halves = List.filled_by(101, at => Number { digits: 5 * (at - 50), places: 1 })
  rounding = Rounding { step: each(1, 5, 10), mode: each(Round.all), ending: each(0, 9, -1, 13) }
  formula = Formula { kind: :additive, base: Number { digits: 0 }, adjustments: [halves], rounding }
  expect_prints_well(formula, each(0, 2))
}

test "a rounding toward an ending doesn't say that it's toward zero" {
  rounding = Rounding { step: 100, mode: :down, ending: 99 }
  formula = Formula { kind: :additive, base: Number { digits: 50 }, adjustments: [], rounding }
  rules = complete(Grid([], [99], places: 2), formula) else panic("the amount fits")
  expect "{Description.rules(rules)}"
    == "Base: 0.50\nRound toward 0.99 to 0.99 more than a multiple of 1.00"
}

test "overlapping flat blocks are printed so that the right one wins" {
  ones = List.filled(3, Number { digits: 1 })
  blocks: List<BlockRule> = [
    BlockRule { block: Block { choices: [:only([0, 1]), :all] }, effect: :flat(7) },
    BlockRule { block: Block { choices: [:all, :only([1, 2])] }, effect: :flat(8) },
    BlockRule { block: Block { choices: [:all, :all] }, effect: :adjust(Number { digits: 3 }) },
    BlockRule { block: Block { choices: [:only([1]), :only([0, 1])] }, effect: :flat(9) },
  ]

  expect_prints_well(Formula {
    kind: each(Kind.all),
    base: Number { digits: 100 },
    adjustments: [ones, ones],
    blocks,
    rounding: Rounding { step: 5 },
  })
}

type Small = Int where 0 <= it <= 3
data ShortNumber { digits: i16, places: Small }

fn ShortNumber.number(self) -> Number { Number { digits: @digits, places: @places } }

// Each axis has up to three labels, and a block has those whose bits are set, or else all of them.
type Mask = Int where 0 <= it <= 7
data DrawnBlock { masks: [Mask; 3], is_flat: Bool, number: ShortNumber }

fn DrawnBlock.rule(self, sizes: [Size]) -> BlockRule {
  choices = List.filled_by(3, axis => {
    labels = indexes(sizes[axis]).filter(label => (@masks[axis] >> label) % 2 == 1)
    if labels.is_empty() { Choice.all } else { :only(labels) }
  })

  effect = if @is_flat { Effect.flat(@number.digits) } else { :adjust(@number.number()) }
  BlockRule { block: Block { choices }, effect }
}

test "any formula, blanks and exceptions can be worked out from the text" (
  kind: Kind,
  base: Number,
  numbers: [ShortNumber; 8],
  blocks: [DrawnBlock; 4],
  rounding: Rounding,
  fee: Int,
  limits: Limits,
  places: Places,
  edits: [Edit; 8],
) {
  all = numbers[..].map(number => number.number())
  adjustments: List<List<Number>> = [all[..3], all[3..5], all[5..]]
  rules = blocks[..].map(block => block.rule([3, 2, 3]))
  var formula = Formula { kind, base, adjustments, blocks: rules, rounding, limits }
  if kind == :multiplicative { formula.fee = fee }
  expect_prints_well(formula, places, edits)
}

// Prints rules in which each name is in an adjustment, a block, a blank block and an exception.
fn expect_names_read_back(axis_name: Str, label: Str) {
  axes: List<Axis> = [
    Axis { name: axis_name, labels: ["Sat", label, "Sun"] },
    Axis { name: "Zone", labels: ["North", "South", label] },
  ]

  numbers = List.filled_by(3, at => Number { digits: 10 * at - 30 })
  block = Block { choices: [:only([1, 2]), :only([2])] }
  formula = Formula {
    kind: :additive,
    base: Number { digits: 100 },
    adjustments: [numbers, numbers],
    blocks: [BlockRule { block, effect: :flat(7) }],
  }

  grid = Grid(axes, [40, 50, 60, none, 60, 1, 60, 70, 7])
  expect_readable(complete(grid, formula) else panic("the amounts fit"), grid)
}

const awkward_words: List<Text> = [
  "",
  " ",
  "or",
  "is",
  "and",
  "/",
  ",",
  ":",
  "-5",
  "×2",
  `"`,
  `\`,
  "\n",
  "Sat",
  "exactly",
  "Base",
  "Fee",
  "Minimum",
  "Maximum",
  "Exception",
  "Everywhere",
  "Where",
  "Round",
]

test "names that look like the words around them can't be misread" {
  for first in awkward_words {
    for second in awkward_words {
      for name in [first, "{first}{second}", "{first} {second}", "Sat {first} Sun"] {
        expect_names_read_back(name, "Mon")
        if name != "Sat" { expect_names_read_back("Day", name) }
      }
    }
  }
}

// Returns a label as it's printed.
fn printed(label: Str) -> Text {
  "{Description.original(Grid([Axis { name: "A", labels: [label] }], [7]))}".trim_suffix(": 7")
}

fn is_unseen(c: Char) -> Bool { c.is_space() or unicode.category(c) == :format }

// These ranges have every space, control and mark of direction.
test "no character can hide in a name, or disturb the line that it's on" {
  (first, end) = each((0, 0x3100), (0xfe00, 0x1_0000), (0xe_0000, 0xe_0100))
  for code in first..end {
    c = Char.of(u32(code)) else panic("these are all characters")
    for name in ["{c}", "Sat{c}", "{c}Sat", "Sat{c}or{c}Sun"] {
      text = printed(name)
      expect not text.char_list().any(it => it.is_unsafe_to_print())
      if text.starts_with(`"`) {
        expect json.try_decode<Text>(text) == name
        expect not text.char_list().any(it => it != ' ' and is_unseen(it))
      } else {
        expect text == name and unicode.trim_where(text, is_unseen) == text
        expect not unicode.words(text).has("or")
      }
    }
  }
}

test "ordinary names in any script are printed as they are" {
  name =
    each("Zürich", "東京", "ירושלים", "10\u{a0}kg", "1\u{202f}000", "می\u{200c}رود", "❤\u{fe0f}")
  expect printed(name) == name
}
