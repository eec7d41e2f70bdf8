// Writes rules and grids out for people, with a line for each rule or cell.
import json
import unicode
import ./block { Block }
import ./formula { Kind }
import ./grid { Grid }
import ./layout { Layout }
import ./limits { Limit }
import ./number { Number, Places }
import ./rounding { Rounding }
import ./rules { Exception, Rules }

// The lines are in the order in which they apply.
pub fn rules_text(rules: Rules) -> Text {
  (formula, layout, places) = (rules.formula, rules.layout, rules.places)
  var lines: List<Text> = ["Base: {formula.base.scaled_text(places)}"]
  for at, axis in layout.axes {
    var parts = List<Text>()
    for label, number in formula.adjustments[at] {
      if formula.kind.is_neutral(number) { continue }
      parts.push("{name_text(axis.labels[label])} {adjustment_text(formula.kind, number, places)}")
    }

    if not parts.is_empty() { lines.push("{heading_text(axis.name)}: {parts.join(", ")}") }
  }

  for rule in formula.blocks {
    :adjust(number) = rule.effect else continue
    lines.push("{block_text(layout, rule.block)}: {adjustment_text(formula.kind, number, places)}")
  }

  if formula.fee != 0 {
    lines.push("Fee: {adjustment_text(:additive, Number { digits: formula.fee }, places)}")
  }

  lines.push(rounding_text(formula.rounding, places))
  for limit in Limit.all {
    lines.push("{limit.title}: {amount_text(formula.limits.get(limit) else continue, places)}")
  }

  for rule in formula.blocks {
    :flat(amount) = rule.effect else continue
    lines.push("{block_text(layout, rule.block)}: exactly {amount_text(amount, places)}")
  }

  for block in rules.blank_blocks() { lines.push("{block_text(layout, block)}: blank") }
  for exception in rules.exceptions() { lines.push(exception_text(exception, places)) }
  lines.join("\n")
}

pub fn grid_text(grid: Grid) -> Text {
  lines = List.filled_by(grid.amounts.size, cell => {
    amount = grid.amounts[cell].map(amount => amount_text(amount, grid.places)) else "blank"
    "{cell_text(grid.layout.labels(cell))}: {amount}"
  })

  lines.join("\n")
}

const separators: List<Text> = [", ", ": ", " / ", " or ", " is ", ` "`]

// Quotes a name that could be misread. The label `Sat or Sun` would otherwise pass for two.
fn name_text(name: Str) -> Text {
  var as_seen = ""
  for c in name.chars {
    if not unicode.is_printable(c) and not is_gap(c) { return quoted(name) }
    as_seen.push_char(if is_gap(c) { ' ' } else { c })
  }

  spaced = " {as_seen} "
  is_plain = not as_seen.is_empty()
    and as_seen == as_seen.trim()
    and not separators.any(separator => spaced.contains(separator))

  if is_plain { name } else { quoted(name) }
}

// Any kind of space, or one of the joiners that some scripts spell with. Like a plain space, these
// are harmless inside a name, but can't be seen at its edge.
fn is_gap(c: Char) -> Bool {
  unicode.category(c) == :space_separator or c is '\u{200c}' | '\u{200d}'
}

// A JSON string, with an escape for each character that can't be seen.
fn quoted(name: Str) -> Text {
  var text = ""
  for c in json.quote(name).chars {
    if unicode.is_printable(c) { text.push_char(c) } else { text.add(escape(Int(c))) }
  }

  text
}

// JSON writes a character beyond 16 bits as two halves.
fn escape(code: Int) -> Text {
  if code < 0x1_0000 { return "\\u{code.hex(4)}" }
  (high, low) = (0xd800 + (code - 0x1_0000) / 0x400, 0xdc00 + code % 0x400)
  "\\u{high.hex(4)}\\u{low.hex(4)}"
}

// An axis's line mustn't start as one of the other kinds does.
fn heading_text(name: Str) -> Text {
  is_taken = name is "Base" | "Fee" | "Minimum" | "Maximum" | "Everywhere" | "Exception"
  if is_taken { quoted(name) } else { name_text(name) }
}

fn cell_text(labels: [Text]) -> Text { labels.map(label => name_text(label)).join(" / ") }

fn amount_text(amount: Int, places: Places) -> Text {
  Number { digits: amount }.scaled_text(places)
}

fn adjustment_text(kind: Kind, number: Number, places: Places) -> Text {
  match kind {
    :multiplicative => "×{number}"
    :additive if number.digits < 0 => number.scaled_text(places)
    :additive => "+{number.scaled_text(places)}"
  }
}

fn block_text(layout: Layout, block: Block) -> Text {
  var conditions = List<Text>()
  for at, axis in layout.axes {
    :only(labels) = block.choices[at] else continue
    names = labels.map(label => name_text(axis.labels[label]))
    conditions.push("{name_text(axis.name)} is {names.join(" or ")}")
  }

  if conditions.is_empty() { "Everywhere" } else { "Where {conditions.join(", and ")}" }
}

// `center` is what the mode rounds toward or away from.
fn mode_text(mode: Round, center: Str) -> Text {
  match mode {
    :up => "away from {center}"
    :down => "toward {center}"
    :ceiling => "up"
    :floor => "down"
    :half_up => "(ties away from {center})"
    :half_down => "(ties toward {center})"
    :half_even => "(ties to even)"
  }
}

fn rounding_text(rounding: Rounding, places: Places) -> Text {
  step = amount_text(rounding.step, places)
  if rounding.ending == 0 {
    return "Round {mode_text(rounding.mode, "zero")} to a multiple of {step}"
  }

  ending = amount_text(rounding.ending, places)
  "Round {mode_text(rounding.mode, ending)} to {ending} more than a multiple of {step}"
}

fn exception_text(exception: Exception, places: Places) -> Text {
  (amount, expected) =
    (amount_text(exception.amount, places), amount_text(exception.expected, places))
  hint = exception.slip().map(slip => " (perhaps {slip.hint})") else ""
  beyond = exception.beyond.map(limit => " ({limit.beyond_words})") else ""
  cell = cell_text(exception.labels)
  "Exception: {cell} is {amount}, but the formula gives {expected}{hint}{beyond}"
}
