// Turns a fit's floats into short decimals that meet the same rows.
import ../model/formula { Kind }
import ../model/number { Number }
import ./choose_start { LabelEstimate, choose_first_factor, choose_start }
import ./decimals { Guess, simplest }
import ./exact_fit { near, rows_within, variances_of }
import ./free { meets_only_zeros }
import ./meet { meet }
import ./problem { Problem, base_term }
import ./system { System }
import ./target { to_scale }

type Tidier {
  kind: Kind,
  system: read System,
  values: List<F64>,

  // The rows that have to stay met, apart from those whose terms are all settled.
  open_rows: List<Size>,

  // About how far each value may be from the one that the grid was made with.
  doubts: List<F64>,

  // What each term is still known to be between, after the guesses that failed.
  bounds: List<(F64, F64)>,
  settled: Map<Size, Number> = Map(),
}

// How to divide the amounts between the base and the axes.
pub type Division =
  // Each axis has a neutral label. This is the shortest.
  | relative
  // The base is one whole unit, the longest axis has prices, and the others have any short factors.
  // It's for multiplying prices whose ratios have no end to their digits.
  | priced

// Returns a number for each term, or none if one is too large or too small to write.
pub fn tidy(
  problem: Problem,
  system: System,
  take values: List<F64>,
  division: Division,
) -> List<Number>? {
  var tidier = Tidier(problem, system, values, doubts_of(system, system.hits(values)), division)
  tidier.settle_rest(longest_axis(problem))
}

// The terms of an axis, and the one that they're to be measured from.
pub data AxisTerms { all: List<Size>, start: Size }

// Tidies a product again, with some of its axes measured from other terms. The `kept` terms already
// have their numbers.
pub fn retidy(
  system: System,
  take values: List<F64>,
  axes: [AxisTerms],
  kept: Map<Size, Number>,
) -> List<Number>? {
  doubts = doubts_of(system, system.hits(values))
  var tidier = Tidier.unsettled(:multiplicative, system, values, doubts)
  tidier.settled = kept
  for axis in axes {
    estimate = tidier.estimate(system.sums(tidier.values), axis.start)
    tidier.measure_from(axis.all, axis.start, estimate, tidier.kind.neutral())
  }

  tidier.settle_rest(axes.max_by(axis => axis.all.size)?.all else [])
}

// Takes each term of a least squares fit to the simplest number nearby, whatever rows that loses.
// When edits of a single step are so many that an exact fit bends to them, this still finds a nice
// formula.
pub fn guess_outright(problem: Problem, system: System, take values: List<F64>) -> List<Number>? {
  variances = variances_of(system, rows_within(system, values, near))
  tidier = Tidier(problem, system, values, variances.map(it => 4.0 * it.sqrt()), :relative)
  var numbers = List<Number>()
  for term, value in tidier.values {
    doubt = tidier.doubts[term]
    numbers.push((try simplest(problem.premise.kind, value - doubt, value + doubt, value)).number)
  }

  numbers
}

// Begins by settling how the amounts are divided between the base and the axes.
fn Tidier.new(
  problem: Problem,
  system: System,
  take values: List<F64>,
  take doubts: List<F64>,
  division: Division,
) -> Tidier {
  var tidier = Tidier.unsettled(problem.premise.kind, system, values, doubts)
  longest = longest_axis(problem)
  for terms in problem.label_terms {
    if division != :priced or terms != longest { tidier.settle_start(terms, division) }
  }

  if division == :priced {
    tidier.settle_base(longest, Number { digits: 10.pow(problem.items.places) })
  }

  // However many cells a patch has, it's no better known than the labels that it lies across.
  base_doubt = tidier.doubts[base_term]
  for edit doubt in tidier.doubts[problem.term_count..] { doubt += base_doubt }
  tidier
}

fn Tidier.unsettled(
  kind: Kind,
  system: System,
  take values: List<F64>,
  take doubts: List<F64>,
) -> Tidier {
  open_rows = system.hits(values)
  bounds = List.filled(values.size, (-F64.infinity(), F64.infinity()))
  Tidier { kind, system, values, open_rows, doubts, bounds }
}

fn longest_axis(problem: Problem) -> List<Size> {
  problem.label_terms.max_by(terms => terms.size) else []
}

// A term with n rows is fixed to within a few nths of their width.
fn doubts_of(system: System, rows: [Size]) -> List<F64> {
  var evidence = List.filled(system.rows_of.size, 0.0)
  for row in system.closed(rows) {
    if system.targets[row].allows_zero { continue }
    for term in system.terms_of(row) { evidence[term] += 1.0 / system.targets[row].width }
  }

  evidence.map(total => 3.0 / total)
}

// Chooses the label that an axis is measured from.
fn Tidier.settle_start(edit self, terms: [Size], division: Division) {
  known = terms.filter(term => @doubts[term].is_finite())
  if known.is_empty() { return }
  sums = @system.sums(@values)
  estimates = known.map(term => @estimate(sums, term))
  (chosen, number) = match division {
    :relative => (choose_start(@kind, estimates), @kind.neutral())
    :priced => (0, choose_first_factor(estimates))
  }

  @measure_from(terms, known[chosen], estimates[chosen], number)
}

fn Tidier.estimate(self, sums: [F64], term: Size) -> LabelEstimate {
  (down, up) = room(@system, sums, term)
  LabelEstimate { value: @values[term], doubt: @doubts[term], room: max(-down, up) }
}

// Settles one label of an axis, and moves the difference into the base, which changes no sum.
fn Tidier.measure_from(
  edit self,
  terms: [Size],
  start: Size,
  estimate: LabelEstimate,
  number: Number,
) {
  shift = estimate.value - to_scale(@kind, number.to_float())
  for term in terms {
    @values[term] -= shift
    @doubts[term] += estimate.doubt + estimate.room
  }

  @values[base_term] += shift
  @doubts[base_term] += estimate.doubt + estimate.room
  @settled[start] = number
}

// Settles the base, and moves the difference into the labels of one axis.
fn Tidier.settle_base(edit self, terms: [Size], number: Number) {
  shift = @values[base_term] - to_scale(@kind, number.to_float())
  for term in terms {
    @values[term] += shift
    @doubts[term] += @doubts[base_term]
  }

  @values[base_term] -= shift
  @settled[base_term] = number
}

// No two labels of an axis share a row, so once the rest are settled, they don't get in each
// other's way. That lets a long axis do without tries, of which there wouldn't be enough.
fn Tidier.settle_rest(edit self, longest: [Size]) -> List<Number>? {
  tries = 6 * @system.affordable_tries()
  @settle_together(tries, Set.of(if longest.size > tries / 8 { longest } else { [] }))
  @settle_each()
}

data Proposal { term: Size, guess: Guess, distance: F64 }

// Settles terms on simple numbers, and moves the others to make up for it. It tries as many at once
// as it can, since on a grid with a nice formula, nearly every guess is right.
fn Tidier.settle_together(edit self, tries: Size, put_off: Set<Size>) {
  var batch_size = @values.size
  for _ in 0..tries {
    proposals = @proposals(put_off)
    batch = proposals.first_items(batch_size)
    if batch.is_empty() { return }
    if @try_to_settle(batch) {
      batch_size = 2 * batch.size
    } else if batch is [only] {
      @rule_out(only)
    } else {
      batch_size = batch.size / 2
    }
  }
}

// Returns a guess for each unsettled term, with those that are least likely to be chance first.
fn Tidier.proposals(self, put_off: Set<Size>) -> List<Proposal> {
  sums = @system.sums(@values)
  var proposals = List<Proposal>()
  for term, value in @values {
    if @settled.has(term) or put_off.has(term) { continue }

    // A term that no row says much about will be neutral or 0, and needs no guess.
    if not @doubts[term].is_finite() { continue }
    (down, up) = room(@system, sums, term)
    (doubt, (low, high)) = (@doubts[term], @bounds[term])
    guess = simplest(@kind, max(low, value + down - doubt), min(high, value + up + doubt), value)
      else continue

    distance = (guess.value - value).abs() + doubt / 16.0
    proposals.push(Proposal { term, guess, distance })
  }

  proposals.sort_by(proposal => (proposal.distance / proposal.guess.spacing, proposal.distance))
  proposals
}

fn Tidier.try_to_settle(edit self, batch: [Proposal]) -> Bool {
  var values = copy @values, is_pinned = List.filled_by(@values.size, term => @settled.has(term))
  for proposal in batch {
    values[proposal.term] = proposal.guess.value
    is_pinned[proposal.term] = true
  }

  var open_rows = List<Size>()
  for row in @open_rows {
    if not @system.terms_of(row).all(term => is_pinned[term]) {
      open_rows.push(row)
    } else if not @system.targets[row].has(@system.sum(row, values)) {
      return false
    }
  }

  pinned = Set.of(@settled.keys() + batch.map(proposal => proposal.term))
  if not meet(@system, open_rows, pinned, edit values) { return false }
  (@values, @open_rows) = (values, open_rows)
  for proposal in batch { @settled[proposal.term] = proposal.guess.number }
  true
}

// The values that work for a term form a range, so nothing beyond a failed guess works either.
fn Tidier.rule_out(edit self, proposal: Proposal) {
  value = @values[proposal.term]
  bound = value + 0.99 * (proposal.guess.value - value)
  if bound > value { @bounds[proposal.term].1 = bound } else { @bounds[proposal.term].0 = bound }
}

// Gives each remaining term the simplest number that it can have while the others stay put.
fn Tidier.settle_each(self) -> List<Number>? {
  var sums = @system.sums(@values), numbers = List<Number>()
  for term, value in @values {
    if @settled.get(term) is some(number) {
      numbers.push(number)
      continue
    }

    guess = try @simplest_alone(sums, term)
    for row in @system.rows_of[term] { sums[row] += guess.value - value }
    numbers.push(guess.number)
  }

  numbers
}

fn Tidier.simplest_alone(self, sums: [F64], term: Size) -> Guess? {
  if meets_only_zeros(@system, sums, term) {
    return Guess { number: Number { digits: 0 }, value: -F64.infinity(), spacing: F64.infinity() }
  }

  (value, (down, up)) = (@values[term], room(@system, sums, term))
  (low, high) = (value + down, value + up)

  // If all of its amounts are at a limit, it goes no more than twice as far as it has to.
  if high < 0.0 and not low.is_finite() { return simplest(@kind, 2.0 * high, high, high) }
  if low > 0.0 and not high.is_finite() { return simplest(@kind, low, 2.0 * low, low) }
  simplest(@kind, low, high, value)
}

// Returns how far down and up a term can move alone, without losing a row that's met.
fn room(system: System, sums: [F64], term: Size) -> (F64, F64) {
  var down = -F64.infinity(), up = F64.infinity()
  for row in system.rows_of[term] {
    target = system.targets[row]
    if target.has(sums[row]) {
      (down, up) = (max(down, target.low - sums[row]), min(up, target.high - sums[row]))
    }
  }

  (down, up)
}
