// Which of two sets of rules wins. The shorter one does, unless it may only be shorter because it
// has bent to a typo or to a block. So there are four handicaps:
// - A sum with fractions has to be well ahead of one with whole numbers.
// - A fee has to save several entries.
// - A limit on weak grounds has to save an exception more.
// - A faint block that's clearly there may be longer than the rules that have bent to it, but not
//   than any with a coarser rounding.
//
// Throughout the search, rules have to be shorter than a `size_to_beat` to be of any use.
import ../model/formula { Formula }
import ../model/rounding { Rounding, Step }
import ../model/rules { Rules, exception_size }
import ./grounds { Grounds }

// What's kept of any rules that a search finds, even if they lose.
pub data Score { step: Step, size: Size }

// A search's winner, and a score for each set of rules that was in the running.
pub data Finds { best: Rules? = none, scores: List<Score> = [] }

pub fn Finds.add(edit self, take rules: Rules) {
  @scores.push(Score { step: rules.formula.rounding.step, size: rules.size() })
  @best = better(@best.take(), rules)
}

pub spec fn Finds.is_shortest(self) -> Bool {
  every score in @scores { @best is some(rules) and rules.size() <= score.size }
}

// Whether nothing shorter than the winner was found with a coarser rounding.
pub spec fn Finds.is_fair(self) -> Bool {
  every score in @scores {
    @best is some(rules)
      and (rules.size() <= score.size or rules.formula.rounding.step >= score.step)
  }
}

// For rules that have no handicap between them. In a tie, `best` stays.
pub fn better(take best: Rules?, take rules: Rules) -> Rules {
  if best is some(rival) and rank(rival) <= rank(rules) { rival } else { rules }
}

// Of equally short rules, the better ones explain more cells, and then have fewer digits.
fn rank(rules: Rules) -> (Size, Size, Size) {
  formula = rules.formula
  digits = formula.adjustments.sum(numbers => numbers.sum(number => "{number.digits}".size))

  // Rounding up with a fee of 4.48 is the same as rounding to the nearest with one of 4.50.
  fee_digits = "{formula.fee}".trim_chars("0").size
  (rules.size(), rules.exception_count(), digits + "{formula.base.digits}".size + fee_digits)
}

// The number of entries for blocks and exceptions, which is about the most that could be saved.
pub fn mending_size(rules: Rules) -> Size {
  rules.formula.blocks.sum(rule => rule.block.size()) + exception_size * rules.exception_count()
}

// Adding 0.4 to a row and to a column raises just the cell where they cross, so fractions can
// explain away any typo of one unit. They're only trusted if the caller said that the grid may have
// been rounded to the unit.
pub fn has_doubtful_fractions(rules: Rules, roundings: [Rounding]) -> Bool {
  adds_fractions(rules.formula) and not roundings.any(rounding => rounding.step == 1)
}

// Whether a sum has a fraction of a unit, which is only rounded to the unit.
fn adds_fractions(formula: Formula) -> Bool {
  var numbers = [formula.base] + formula.adjustments.flat_map(numbers => numbers)
  for rule in formula.blocks {
    if rule.effect is :adjust(number) { numbers.push(number) }
  }

  formula.kind == :additive
    and formula.rounding.step == 1
    and numbers.any(number => number.digits % number.denominator() != 0)
}

// Whole numbers usually miss a tenth or more of a table that was rounded, and typos are much rarer.
const amounts_per_small_typo = 50

// A sum of whole numbers wins if it takes only a few more exceptions than doubtful fractions do.
pub fn size_for_whole_numbers_to_beat(with_fractions: Rules, amount_count: Size) -> Int {
  few = 1 + amount_count / amounts_per_small_typo
  min(with_fractions.size() + exception_size * few + 1, amount_count)
}

// A fee lets a product bend a little everywhere, which could hide a typo or two.
const min_fee_saving = 5

pub fn could_fee_pay(without_fee: Rules) -> Bool { mending_size(without_fee) >= min_fee_saving }

// The best answer without a fee may be the grid itself.
pub fn size_for_fee_to_beat(without_fee: Rules?, amount_count: Size) -> Int {
  min(without_fee?.size() else amount_count, amount_count) - min_fee_saving + 1
}

// `scores` are those of the search that found `with_fee`.
pub fn does_fee_win(
  with_fee: Rules,
  scores: [Score],
  without_fee: Rules?,
  amount_count: Size,
) -> Bool {
  // A fee that saves enough isn't refused for finer rules, if it does so with a coarser rounding.
  claim if not result and without_fee is some(rules) {
    size_to_beat = size_for_fee_to_beat(without_fee, amount_count)
    with_fee.size() >= size_to_beat or every score in scores {
      score.size >= size_to_beat or score.step <= rules.formula.rounding.step
    }
  }

  size_to_beat = size_for_fee_to_beat(without_fee, amount_count)

  // A fee can stand in for a faint block over the largest amounts.
  stands_in = without_fee is some(rules)
    and rules.formula.blocks.size > with_fee.formula.blocks.size
    and does_faint_block_win(rules, with_fee)
    and not is_undercut(rules, scores.filter(score => score.size < size_to_beat))

  not stands_in and with_fee.size() < size_to_beat
}

// Returns the size that rules with limits are judged by, or none if they can't win. On weak
// grounds, a limit has to save an exception more than one that hid a typo would.
pub fn handicapped_size(with_limits: Rules, grounds: [Grounds?]) -> Int? {
  if grounds.has(:baseless) { return none }
  with_limits.size() + exception_size * grounds.count(it => it == :weak)
}

// The labels can soak up so much of a small block that the cells which they still miss are cheaper
// to list. So a faint block that's clearly there gets a head start of this many entries.
pub const faint_allowance = 10

// Returns the cost that a draft with a faint block is judged by, before it's written as rules.
pub fn handicapped_cost(cost: Int, is_clear: Bool) -> Int {
  if is_clear { cost - faint_allowance } else { cost }
}

// Of some rules with a clear faint block, the best that aren't undercut win, if they and all that
// are better would beat the bent ones.
pub fn Finds.prefer_faint_block(edit self, clear: [Rules]) {
  for rules in clear.sorted_by(rules => rank(rules)) {
    if not (@best is some(bent) and does_faint_block_win(rules, bent)) { return }
    if is_undercut(rules, @scores) { continue }
    @best = rules
    return
  }
}

// With a finer rounding than the grid's, made-up blocks can do the work of its rounding. So a faint
// block gets no head start on shorter rules with a larger step, even if those aren't the shortest.
fn is_undercut(with_block: Rules, scores: [Score]) -> Bool {
  scores.any(
    score => score.step > with_block.formula.rounding.step and score.size < with_block.size()
  )
}

// Nearly any one edit of a step could be explained by some block, so it has to mend two cells.
fn does_faint_block_win(with_block: Rules, bent: Rules) -> Bool {
  with_block.exception_count() + 2 <= bent.exception_count()
    and with_block.size() - faint_allowance < bent.size()
}
