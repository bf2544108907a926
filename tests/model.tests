// Compares the package with a model that tries every set of cuts, and shares none of its code.

import random
import thresholds { Action, Band, Example, Fit, Misfit, Problem, Shift, Shortfall, fit }

// Each case draws its scores from this many. With so few, they often tie.
const score_count = 7
const outcome_count = 3
const name_count = 4  // So actions often share a name.
const infinity = F64.infinity()

// A step of digits * 10^place. Its case's scores are within `span` steps of `center` steps.
data Step { digits: Int, place: Int, center: Int }

const span = 6

data Case { examples: List<Example>, actions: List<Action>, step: Step? }

fn Step.times(self, count: Int) -> F64 {
  "{count * @digits}e{@place}".to_float() else panic("it's a number")
}

fn Step.multiples(self) -> List<F64> {
  List.filled_by(2 * span + 1, at => @times(@center - span + at))
}

// The package's answer, which the rest of this file checks.
fn Case.fit(self) -> Fit { fit(@examples, @actions, @step?.times(1)) }

type ScoreKind = whole | fractional | neighboring | extreme | any_float

// Neighboring scores are a few floats nearer to zero than the anchor, or just across it.
fn random_score(edit rng: random.Rng, kind: ScoreKind, anchor: F64) -> F64 {
  sign = if rng.below(2) == 0 { 1.0 } else { -1.0 }
  match kind {
    :whole => F64(rng.below(score_count))
    :fractional => sign * F64(rng.below(2000)) / 1000.0
    :neighboring => {
      var score = anchor
      for _ in 0..rng.below(score_count) {
        score = score.nextafter(if anchor > 0.0 { -infinity } else { infinity })
      }

      score
    }
    :extreme => sign * [0.0, 5e-324, 1e-323, 1e23, F64.max_value()][rng.below(5)]
    :any_float => sign * F64.from_bits(u64(rng.below(Int(infinity.bits()))))
  }
}

fn random_kind(edit rng: random.Rng) -> ScoreKind { ScoreKind.all[rng.below(ScoreKind.all.size)] }

// Most of a case's scores are of one kind, so that they lie close together.
fn random_scores(edit rng: random.Rng) -> List<F64> {
  (usual_kind, anchor_kind) = (random_kind(edit rng), random_kind(edit rng))
  anchor = random_score(edit rng, anchor_kind, 1.0)
  List.filled_by(score_count, _ => {
    kind = if rng.below(8) == 0 { random_kind(edit rng) } else { usual_kind }
    random_score(edit rng, kind, anchor)
  })
}

// Its scores are around 0, or as far from 0 as is exact, or anywhere between.
fn random_step(edit rng: random.Rng) -> Step {
  digits = [1, 2, 3, 4, 5, 25, 123_456_789][rng.below(7)]
  furthest = (10.pow(15) - 1) / digits - span
  center = [0, rng.below(100), rng.below(furthest), furthest][rng.below(4)]
  Step {
    digits,
    place: rng.below(30) - 14 - "{digits}".size,
    center: center * [-1, 1][rng.below(2)],
  }
}

// A multiple, a float that's next to one, or anything between two.
fn Step.random_score(self, edit rng: random.Rng) -> F64 {
  count = @center - span + rng.below(2 * span)
  (low, high) = (@times(count), @times(count + 1))
  [low, low.nextafter(high), high.nextafter(low), low + (high - low) * rng.float()][rng.below(4)]
}

fn random_case(edit rng: random.Rng) -> Case {
  step: Step? = if rng.below(2) == 0 { random_step(edit rng) } else { none }
  scores = if step is some(given) {
    List.filled_by(score_count, _ => given.random_score(edit rng))
  } else {
    random_scores(edit rng)
  }

  var examples = List<Example>(), actions = List<Action>()
  for _ in 0..=rng.below(14) {
    examples.push(Example {
      score: scores[rng.below(score_count)],
      outcome: rng.below(outcome_count),
    })
  }

  has_maximums = rng.below(2) == 0
  for _ in 0..=rng.below(5) {
    costs = List.filled_by(outcome_count, _ => rng.below(7) - 2)
    min_size = if rng.below(2) == 0 { 0 } else { rng.below(4) }
    max_size: Size? = if has_maximums and rng.below(3) > 0 { min_size + rng.below(6) } else { none }
    actions.push(Action { name: "action {rng.below(name_count)}", costs, min_size, max_size })
  }

  Case { examples, actions, step }
}

fn random_cases(seed: u64) -> List<Case> {
  var rng = random.new(seed)
  List.filled_by(80, _ => random_case(edit rng))
}

fn Case.scores(self) -> List<F64> { @examples.map(example => example.score) }

// Every way to place the cuts in order. Any other allowed cut parts the scores as one of these
// does.
fn Case.all_cuts(self) -> List<List<F64>> {
  var places = @scores().sorted() + [infinity]
  if @step is some(step) { places = [-infinity] + step.multiples() + [infinity] }
  places.dedup_by(cut => @examples.count(example => example.score < cut))

  var all: List<List<F64>> = [[]]
  for _ in 1..@actions.size {
    all = all.flat_map(cuts => {
      places.filter(next => cuts.all(cut => cut <= next)).map(next => cuts + [next])
    })
  }

  all
}

fn Case.score_below(self, cut: F64) -> F64? { @scores().filter(score => score < cut).max() }

fn Case.score_above(self, cut: F64) -> F64? { @scores().filter(score => score >= cut).min() }

fn band_of(cuts: [F64], example: Example) -> Int { cuts.count(cut => cut <= example.score) }

fn Case.bands(self, cuts: [F64]) -> List<Band> {
  var bands = @actions.map(action => {
    Band { action: action.name, size: 0, outcome_counts: List.filled(outcome_count, 0), cost: 0 }
  })

  for example in @examples {
    at = band_of(cuts, example)
    bands[at].size += 1
    bands[at].outcome_counts[example.outcome] += 1
    bands[at].cost += @actions[at].costs[example.outcome]
  }

  bands
}

fn Case.cost(self, cuts: [F64]) -> Int {
  @examples.sum(example => @actions[band_of(cuts, example)].costs[example.outcome])
}

fn Case.size(self, cuts: [F64], band: Int) -> Int {
  @examples.count(example => band_of(cuts, example) == band)
}

fn is_too_large(action: Action, size: Int) -> Bool { action.max_size is some(most) and size > most }

fn suits(action: Action, size: Int) -> Bool {
  size >= action.min_size and not is_too_large(action, size)
}

fn Case.permits(self, cuts: [F64]) -> Bool {
  every at, action in @actions { suits(action, @size(cuts, at)) }
}

// Strikes out the cuts that miss each action's limits in turn, until none would be left.
fn Case.refusal(self) -> Problem? {
  var left = @all_cuts()
  for position, action in @actions {
    sizes = left.map(cuts => @size(cuts, position))
    left.retain(cuts => suits(action, @size(cuts, position)))
    if not left.is_empty() { continue }

    min_size = action.min_size
    below = sizes.filter(size => size < min_size).max()
    if sizes.filter(size => is_too_large(action, size)).min() is some(above) {
      max_size = action.max_size else panic("a size is too large")
      return :no_size_fits(Misfit {
        position,
        action: action.name,
        min_size,
        max_size,
        below,
        above,
      })
    }

    available = below else panic("some cuts were left")
    return :band_too_small(Shortfall { position, action: action.name, min_size, available })
  }

  none
}

test "a fit has the lowest of the cheapest permitted cuts, if any are permitted" (seed: u64) {
  for case in random_cases(seed) {
    permitted = case.all_cuts().filter(cuts => case.permits(cuts))
    if permitted.is_empty() {
      expect case.fit() fails problem and problem == case.refusal()
      continue
    }

    fitted = case.fit()
    cuts = fitted.table.cuts
    expect case.permits(cuts)
    expect fitted.cost == case.cost(cuts) and fitted.bands == case.bands(cuts)
    expect permitted.all(other => case.cost(other) >= fitted.cost)
    for tied in permitted.filter(other => case.cost(other) == fitted.cost) {
      expect case.examples.all(example => band_of(cuts, example) >= band_of(tied, example))
    }
  }
}

// Leaves out the cases whose limits can't be met. The test above checks those.
fn random_fits(seed: u64) -> List<(Case, Fit)> {
  var fits = List<(Case, Fit)>()
  for case in random_cases(seed) {
    fitted = case.fit() catch :band_too_small(_) | :no_size_fits(_) { continue }
    fits.push((case, fitted))
  }

  fits
}

test "the order of the examples makes no difference" (seed: u64) {
  for (case, fitted) in random_fits(seed) {
    expect Case { ..case, examples: case.examples.reversed() }.fit() == fitted
  }
}

fn Case.can_part(self, a: F64, b: F64) -> Bool {
  step = @step else return a != b
  step.multiples().any(cut => min(a, b) < cut <= max(a, b))
}

// Makes the shift, and runs the examples through the new cuts. Only the nearest score on that side
// should move, with those that no cut could part from it.
fn Case.check_shift(self, cuts: [F64], at: Int, reported: Shift?, nearest: F64?) {
  expect (reported is none) == (nearest is none)
  shift = reported else return

  var shifted = copy cuts
  shifted[at] = shift.to
  for lower in 0..at { shifted[lower] = min(cuts[lower], shift.to) }
  for higher in at + 1..cuts.size { shifted[higher] = max(cuts[higher], shift.to) }

  moved = @examples.filter(example => band_of(shifted, example) != band_of(cuts, example))
  expect moved
    == @examples.filter(example => nearest is some(score) and not @can_part(example.score, score))
  expect shift.moved == moved.size
  expect shift.extra_cost == @cost(shifted) - @cost(cuts)
  expect shift.is_permitted == @permits(shifted)
  expect shift.extra_cost >= 0 or not shift.is_permitted
}

test "each shift does what it says" (seed: u64) {
  for (case, fitted) in random_fits(seed) {
    cuts = fitted.table.cuts
    expect fitted.shifts.size == cuts.size
    for at, shifts in fitted.shifts {
      case.check_shift(cuts, at, shifts.down, case.score_below(cuts[at]))
      case.check_shift(cuts, at, shifts.up, case.score_above(cuts[at]))
    }
  }
}

// Whether units * 10^exponent is above a score, as that score is printed.
fn is_above(units: Int, exponent: Int, score: F64) -> Bool {
  nearest = F64.from_decimal(units, exponent)
  if nearest != score { return nearest > score }
  (digits, own_exponent) = score.decimal_digits() else panic("scores are finite")
  if digits == 0 { return units > 0 }
  common = min(exponent, own_exponent)
  units * 10.pow(exponent - common) > digits * 10.pow(own_exponent - common)
}

// Counts up through the decimals, one place at a time, until it meets some in the gap.
fn round_cut(low: F64, high: F64) -> F64 {
  if low < 0.0 <= high { return 0.0 }
  if low.nextafter(infinity) == high { return high }

  var exponent = max(low.abs(), high.abs()).log10().to_int_clamped(-400, 400) + 2, first = -1
  loop {
    while not is_above(first, exponent, low) { first += 1 }
    var end = first
    while not is_above(end, exponent, high) { end += 1 }

    for unit_digit in [5, 1] {
      multiples =
        List.filled_by(end - first, at => first + at).filter(units => units % unit_digit == 0)
      if multiples.is_empty() { continue }
      middle = F64.from_decimal(multiples[(multiples.size - 1) / 2], exponent)
      if middle != low { return middle }
    }

    first = (first - 1) * 10
    exponent -= 1
  }
}

// The round cut that parts the examples as this one does.
fn Case.rounded(self, cut: F64) -> F64 {
  low = @score_below(cut) else return -infinity
  high = @score_above(cut) else return infinity
  round = round_cut(low, high)
  step = @step else return round
  multiples = step.multiples().filter(multiple => low < multiple <= high)
  if multiples.has(round) { round } else { multiples[(multiples.size - 1) / 2] }
}

test "the table's cuts and the shifts' are as round as their gaps and the step allow" (seed: u64) {
  for (case, fitted) in random_fits(seed) {
    lower = fitted.shifts.filter_map(shifts => shifts.down?.to)
    higher = fitted.shifts.filter_map(shifts => shifts.up?.to)

    // Comparing the bits tells -0 from 0.
    for cut in fitted.table.cuts + lower + higher { expect cut.bits() == case.rounded(cut).bits() }
  }
}

// What a desk would copy from an action's line. The cuts are as they're written.
data Rule { from: Text?, below: Text?, size: Int, cost: Int }

fn number_after(label: Str, text: Str) -> Int {
  text.strip_prefix(label)?.to_int() else panic("a number follows the label")
}

// Returns none for an unused action.
fn read_rule(line: Str) -> Rule? {
  match line.replace(": ", ", ").split_text(", ").list() {
    [_, "unused"] => none
    [_, scores, size, cost] => {
      (from, below): (Text?, Text?) = match scores.words().list() {
        ["any", "score"] => (none, none)
        ["below", high] => (none, high)
        [low, "and", "above"] => (low, none)
        [low, "to", "below", high] => (low, high)
        else => panic("the scores are in one of four forms")
      }

      Rule { from, below, size: number_after("size ", size), cost: number_after("cost ", cost) }
    }
    else => panic("a line has two parts or four")
  }
}

fn read_cut(text: Str) -> F64 { text.to_float() else panic("a cut is a number") }

fn Rule.takes(self, score: F64) -> Bool {
  not (@from is some(low) and score < read_cut(low))
    and not (@below is some(high) and score >= read_cut(high))
}

test "a desk that copies the sheet gets the table's cuts, and the figures it was shown" (
  seed: u64,
) {
  for number, (case, fitted) in random_fits(seed) {
    places = number % 16
    sheet = fitted.sheet(places)
    lines = sheet.split('\n').list()
    expect lines.size == case.actions.size + 1

    var cuts = List<Text>(), size = 0, cost = 0
    for at, action in case.actions {
      expect lines[at].starts_with("{action.name}: ")
      expect (read_rule(lines[at]) is none) == (case.size(fitted.table.cuts, at) == 0)
      rule = read_rule(lines[at]) else continue
      members = case.examples.filter(example => rule.takes(example.score))
      expect rule.size == members.size
      expect rule.cost == members.sum(example => action.costs[example.outcome])
      expect rule.from == cuts.last()
      if rule.below is some(high) {
        expect read_cut(high) == fitted.table.cuts[at]
        cuts.push(high)
      }

      size += rule.size
      cost += rule.cost
    }

    expect size == case.examples.size and lines.last() == "total: size {size}, cost {cost}"

    // The cuts read alike, and have more places than were asked for only if one needs them.
    fractions = cuts.map(cut => Text(cut.cut('.').1 else ""))
    expect fractions.all(fraction => fraction.size == fractions[0].size >= places)
    expect fractions.all(fraction => fraction.size == places)
      or fractions.any(fraction => not fraction.ends_with("0"))
  }
}
