// Recognizes the commonest ways to mistype an amount.
import ./indexes { indexes }

pub table Slip   | hint: Str {
  wrong_sign     | "the wrong sign"
  moved_point    | "a misplaced decimal point"
  swapped_digits | "two digits swapped"
}

// Returns the slip that would turn `expected` into `amount`, if there is one.
pub fn slip_between(expected: Int, amount: Int) -> Slip? {
  if amount == expected { return none }
  if i128(amount) + expected == 0 { return :wrong_sign }
  (meant, typed) = ("{expected}", "{amount}")
  if amount != 0 and expected != 0 and without_zeros(amount) == without_zeros(expected) {
    return :moved_point
  }

  if meant.size != typed.size { return none }
  differences = indexes(meant.size).filter(at => meant[at] != typed[at])
  [left, right] = differences else return none
  is_swap = right == left + 1 and meant[left] == typed[right] and meant[right] == typed[left]
  if is_swap { :swapped_digits } else { none }
}

fn without_zeros(amount: Int) -> Text { "{amount}".trim_chars("0") }

expect slip_between(1250, -1250) == :wrong_sign
expect slip_between(1250, 12_500) == :moved_point and slip_between(-1250, -125) == :moved_point
expect slip_between(1250, 1520) == :swapped_digits
expect slip_between(1250, 5210) is none and slip_between(1250, 1350) is none
expect slip_between(1250, 0) is none and slip_between(1250, -125) is none
expect slip_between(Int.min_value(), Int.max_value()) is none
