// Works amounts out from printed rules, from the top line down, as a person would. It's what the
// printed text is checked against, so it must share no code with the package.
import big { Integer }
import json

// `digits` divided by 10 to the power `places`.
pub data Exact { digits: Integer, places: Size }

pub fn Exact.of(digits: Int, places: Size) -> Exact {
  Exact { digits: Integer.from_int(digits), places }
}

fn Exact.digits_at(self, places: Size) -> Integer {
  @digits.mul(Integer.from_int(10).pow(places - @places))
}

pub fn Exact.equals(self, other: Exact) -> Bool { @compare(other) == 0 }

fn Exact.compare(self, other: Exact) -> Int {
  places = max(@places, other.places)
  @digits_at(places).compare(other.digits_at(places))
}

type Direction = up | down | toward(Exact) | away_from(Exact) | to_even

// If it's to the nearest, the direction only settles ties.
data Rounder { is_nearest: Bool, direction: Direction, step: Exact, ending: Exact }

type Action =
  | set(Exact)
  | add(Exact)
  | multiply(Exact)
  | round(Rounder)
  | limit(Bound)
  | blank
  | except(Exact, Exact, Int)  // The amount, what the formula is said to give, and the side passed.

// A side is -1 for the minimum, 1 for the maximum and 0 for neither.
data Bound { side: Int, amount: Exact }

data Condition { axis: Text, labels: List<Text> }
data Instruction { conditions: List<Condition> = [], action: Action }

pub type Reading {
  axis_names: List<Text>,
  instructions: List<Instruction> = [],

  // The entries on the page, counted as NOTES.md says.
  pub readonly size: Int = 0,
}

// `expected` is what the formula gives, in a cell that's listed as an exception.
pub data Worked { amount: Exact?, expected: Exact? = none }

pub fn Reading.new(text: Str, take axis_names: List<Text>) -> Reading {
  var reading = Reading { axis_names }
  for line in text.lines() { reading.read_line(line) }
  reading
}

pub fn Reading.work_out(self, labels: [Text]) -> Worked {
  var amount: Exact? = none, expected: Exact? = none, bounds = List<Bound>()
  for instruction in @instructions {
    if not instruction.conditions.all(condition => @is_met(condition, labels)) { continue }
    if instruction.action is :set(number) {
      amount = number
      bounds.clear()
      continue
    }

    value = amount else continue
    match instruction.action {
      :set(_) => {}
      :add(number) => {
        places = max(value.places, number.places)
        amount = Exact { digits: value.digits_at(places).add(number.digits_at(places)), places }
      }
      :multiply(number) => {
        amount = Exact {
          digits: value.digits.mul(number.digits),
          places: value.places + number.places,
        }
      }
      :round(rounder) => amount = rounder.round(value)
      :limit(bound) => {
        if value.compare(bound.amount) == bound.side { amount = bound.amount }
        bounds.push(bound)
      }
      :blank => amount = none
      :except(edited, said, side) => {
        passed = bounds.first_where(bound => edited.compare(bound.amount) == bound.side)
        if side != (passed?.side else 0) { panic("an exception is wrong about the limits") }
        if not said.equals(value) { panic("an exception misquotes the formula") }
        (amount, expected) = (some(edited), some(said))
      }
    }
  }

  Worked { amount, expected }
}

fn Reading.is_met(self, condition: Condition, labels: [Text]) -> Bool {
  condition.labels.has(labels[@axis_names.find(condition.axis) else panic("no such axis")])
}

// Finds the allowed amounts on each side of the value, and picks one.
fn Rounder.round(self, value: Exact) -> Exact {
  places = max(value.places, max(@step.places, @ending.places))
  (exact, step) = (value.digits_at(places), @step.digits_at(places))
  division = exact.sub(@ending.digits_at(places)).div_rem_floor(step) else panic("a step of 0")
  if division.remainder.is_zero() { return value }

  below = exact.sub(division.remainder)
  lean = division.remainder.mul_int(2).compare(step)
  goes_up = if @is_nearest and lean != 0 {
    lean > 0
  } else {
    match @direction {
      :up => true
      :down => false
      :toward(point) => exact.compare(point.digits_at(places)) < 0
      :away_from(point) => exact.compare(point.digits_at(places)) > 0
      :to_even => not division.quotient.bit_and(Integer.from_int(1)).is_zero()
    }
  }

  Exact { digits: if goes_up { below.add(step) } else { below }, places }
}

fn Reading.read_line(edit self, line: Str) {
  var scanner = Scanner { rest: line }
  (heading, rest) = line.cut_text(": ")
  is_condition =
    heading.starts_with(`Where "`) or (heading.starts_with("Where ") and heading.contains(" is "))
  if scanner.skip("Base: ") {
    @add([], :set(scanner.number()), 1)
  } else if scanner.skip("Fee: ") {
    @add([], scanner.adjustment(), 1)
  } else if scanner.skip("Minimum: ") {
    @add([], :limit(Bound { side: -1, amount: scanner.number() }), 1)
  } else if scanner.skip("Maximum: ") {
    @add([], :limit(Bound { side: 1, amount: scanner.number() }), 1)
  } else if rest is none and scanner.skip("Round ") {
    @add([], :round(scanner.rounder()), 0)
  } else if scanner.skip("Exception: ") {
    @read_exception(edit scanner)
  } else if is_condition or heading == "Everywhere" {
    @read_block(edit scanner)
  } else {
    @read_adjustments(edit scanner)
  }

  if not scanner.rest.is_empty() { panic("a line has more than was expected") }
}

fn Reading.add(edit self, take conditions: List<Condition>, take action: Action, size: Int) {
  @instructions.push(Instruction { conditions, action })
  @size += size
}

fn Reading.read_adjustments(edit self, edit scanner: Scanner) {
  axis = scanner.name([": "])
  scanner.pass(": ")
  loop {
    // A label is all but the last word before the next comma.
    label =
      scanner.quoted() else scanner.pass_text(scanner.rest.cut_text(", ").0.cut_last(' ').0.size)
    scanner.pass(" ")
    @add([Condition { axis, labels: [label] }], scanner.adjustment(), 1)
    if not scanner.skip(", ") { return }
  }
}

fn Reading.read_block(edit self, edit scanner: Scanner) {
  var conditions = List<Condition>()
  if not scanner.skip("Everywhere") {
    while scanner.skip(if conditions.is_empty() { "Where " } else { ", and " }) {
      var condition = Condition { axis: scanner.name([" is "]), labels: [] }
      while scanner.skip(if condition.labels.is_empty() { " is " } else { " or " }) {
        condition.labels.push(scanner.name([" or ", ", and ", ": "]))
      }

      conditions.push(condition)
    }
  }

  scanner.pass(": ")
  if scanner.skip("blank") { return @add(conditions, :blank, 0) }
  action = if scanner.skip("exactly ") {
    Action.set(scanner.number())
  } else {
    scanner.adjustment()
  }

  @add(conditions, action, 2 + conditions.sum(condition => condition.labels.size))
}

fn Reading.read_exception(edit self, edit scanner: Scanner) {
  var conditions = List<Condition>()
  for axis in @axis_names {
    if not conditions.is_empty() { scanner.pass(" / ") }
    conditions.push(Condition { axis, labels: [scanner.name([" / ", " is "])] })
  }

  scanner.pass(" is ")
  amount = scanner.number()
  scanner.pass(", but the formula gives ")
  expected = scanner.number()
  if scanner.skip(" (perhaps ") {
    scanner.rest = scanner.rest.cut(')').1 else panic("no bracket")
  }

  side = if scanner.skip(" (below the minimum)") {
    -1
  } else {
    Int(scanner.skip(" (above the maximum)"))
  }

  @add(conditions, :except(amount, expected, side), 2)
}

// What's left of a line.
type Scanner { rest: Str }

fn Scanner.skip(edit self, words: Str) -> Bool {
  @rest = @rest.strip_prefix(words) else return false
  true
}

fn Scanner.pass(edit self, words: Str) {
  if not @skip(words) { panic("a line lacks the words that were expected") }
}

fn Scanner.pass_text(edit self, size: Size) -> Text {
  text: Text = @rest[..size]
  @rest = @rest[size..]
  text
}

// A name is in quotes, or else goes up to the first of the words that can follow it.
fn Scanner.name(edit self, endings: [Str]) -> Text {
  if @quoted() is some(name) { return name }
  @pass_text(endings.filter_map(ending => @rest.find_bytes(ending)).min() else @rest.size)
}

fn Scanner.quoted(edit self) -> Text? {
  if not @rest.starts_with(`"`) { return none }
  var at = 1
  while @rest[at] != '"' {
    at += if @rest[at] == '\\' { 2 } else { 1 }
  }

  json.try_decode<Text>(@pass_text(at + 1)) else panic("a quoted name is malformed")
}

const number_characters = ascii_set("-.0123456789")

fn Scanner.number(edit self) -> Exact {
  text = @pass_text(@rest.bytes.skip(0, number_characters))
  (whole, fraction) = text.cut('.')
  digits = Integer.parse_decimal("{whole}{fraction else ""}") else panic("not a number")
  Exact { digits, places: (fraction else "").size }
}

fn Scanner.adjustment(edit self) -> Action {
  if @skip("×") { return :multiply(@number()) }
  if not @rest.starts_with("-") { @pass("+") }
  :add(@number())
}

fn Scanner.rounder(edit self) -> Rounder {
  is_nearest = @skip("(ties ")
  direction = @direction()
  @pass(if is_nearest { ") to " } else { " to " })
  if @skip("a multiple of ") {
    return Rounder { is_nearest, direction, step: @number(), ending: Exact.of(0, 0) }
  }

  ending = @number()
  @pass(" more than a multiple of ")
  Rounder { is_nearest, direction, step: @number(), ending }
}

fn Scanner.direction(edit self) -> Direction {
  if @skip("up") { return :up }
  if @skip("down") { return :down }
  if @skip("to even") { return :to_even }
  if @skip("toward ") { return :toward(@point()) }
  @pass("away from ")
  :away_from(@point())
}

fn Scanner.point(edit self) -> Exact {
  if @skip("zero") { Exact.of(0, 0) } else { @number() }
}
