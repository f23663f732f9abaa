// How likely a value is, and how that adds up over a run. All logs are natural ones.
import math { tau }

import ./logs { ln }

pub type Score =
  // The log of a probability.
  | mass(F64)
  // The log of a density, for a float whose value is in a range.
  | density(F64)
  // A custom distribution supplied none.
  | not_supplied
  // It supplied one that's NaN or infinite, which fails the run.
  | invalid
  // The run was loaded, and hasn't been replayed.
  | not_saved

// The log probabilities in part of a run, added up. A total is none if it's unknown.
pub data Totals { choices: F64?, observations: F64? }

pub const zero = Totals { choices: 0.0, observations: 0.0 }
pub const unknown = Totals { choices: none, observations: none }
pub const minus_infinity = -F64.infinity()

const ln_root_tau = tau.sqrt().ln()

pub fn Score.log(self) -> F64? {
  match self {
    :mass(log) | :density(log) => log
    :not_supplied | :invalid | :not_saved => none
  }
}

pub fn Score.is_minus_infinity(self) -> Bool { @log() == minus_infinity }

pub fn Totals.are_known(self) -> Bool { @choices is not none and @observations is not none }

pub fn Totals.plus(self, other: Totals) -> Totals {
  Totals {
    choices: sum(@choices, other.choices),
    observations: sum(@observations, other.observations),
  }
}

pub fn sum(first: F64?, second: F64?) -> F64? {
  (a, b) = (try first, try second)

  // Custom densities can add up to infinity, which would otherwise make this NaN.
  if a == minus_infinity or b == minus_infinity { minus_infinity } else { a + b }
}

// The rest score a value, or return none if it isn't allowed. They write `0.0 - x` where `-x` would
// give a certain value the log probability -0.0.

pub fn of_int(n: Int, low: Int, high: Int) -> Score? {
  if not low <= n <= high { return none }

  // The difference always fits in a u64, though it may not in an Int.
  :mass(0.0 - ln(F64(u64.wrap(high -% low)) + 1.0))
}

pub fn is_range(low: F64, high: F64) -> Bool {
  low.is_finite() and high.is_finite() and low <= high
}

pub fn of_float(x: F64, low: F64, high: F64) -> Score? {
  if not (is_range(low, high) and low <= x <= high) { return none }
  if low == high { return :mass(0.0) }

  width = high - low
  :density(0.0 - if width.is_finite() { ln(width) } else { ln(high / 2.0 - low / 2.0) + ln(2.0) })
}

pub fn is_normal(mean: F64, deviation: F64) -> Bool {
  mean.is_finite() and deviation.is_finite() and deviation >= 0.0
}

pub fn of_normal(x: F64, mean: F64, deviation: F64) -> Score? {
  if not (is_normal(mean, deviation) and x.is_finite()) { return none }
  if deviation == 0.0 {
    return if x == mean { :mass(0.0) } else { none }
  }

  gap = x - mean
  z = if gap.is_finite() { gap / deviation } else { x / deviation - mean / deviation }
  :density(-0.5 * z * z - ln(deviation) - ln_root_tau)
}

pub fn is_probability(probability: F64) -> Bool { 0.0 <= probability <= 1.0 }

pub fn of_chance(outcome: Bool, probability: F64) -> Score? {
  if not is_probability(probability) or probability == if outcome { 0.0 } else { 1.0 } {
    return none
  }

  // Subtracting a small probability from 1 would lose its digits.
  if probability < 0.001 and not outcome { return :mass((0.0 - probability).log1p()) }
  :mass(ln([1.0 - probability, probability][Int(outcome)]))
}

pub fn of_option(text: Str, options: [Str]) -> Score? {
  count = options.count(option => is_spelled(option, text))
  if count > 0 { :mass(ln(F64(count) / F64(options.size))) } else { none }
}

// The weights of a choice's options. There's no total if one is negative, or their sum isn't
// finite.
pub data Weights { by_option: List<F64>, total: F64? }

pub inline fn Weights.of(options: [(Text, F64)]) -> Weights {
  by_option = options.map(option => option.1)
  total = by_option.sum()
  make_sense = by_option.all(weight => weight >= 0.0) and total.is_finite()
  Weights { by_option, total: if make_sense { total } else { none } }
}

pub fn Weights.allow_any(self) -> Bool { @total is some(total) and total > 0.0 }

// `weights` are those of `options`.
pub inline fn of_weighted(text: Str, options: [(Text, F64)], weights: Weights) -> Score? {
  claim (result is not none)
    == (weights.total is not none and any option in options { option.0 == text and option.1 > 0.0 })
  claim result is not some(:invalid)

  total = try weights.total
  var own = 0.0, is_allowed = false
  for (option, weight) in options {
    if is_spelled(option, text) and weight > 0.0 {
      own += weight
      is_allowed = true
    }
  }

  if is_allowed { of_share(own, total) } else { none }
}

pub fn of_custom_int(
  n: Int,
  allows: pure fn(Int) -> Bool,
  log_probability: pure fn(Int) -> F64?,
) -> Score? {
  if not allows(n) { return none }

  log = log_probability(n) else return :not_supplied
  if log.is_finite() { :mass(log) } else { :invalid }
}

pub fn of_custom_float(
  x: F64,
  allows: pure fn(F64) -> Bool,
  log_density: pure fn(F64) -> F64?,
) -> Score? {
  if not allows(x) { return none }

  log = log_density(x) else return :not_supplied
  if not log.is_finite() { return :invalid }
  if is_in_range(x, allows) { :density(log) } else { :mass(log) }
}

// Whether a float next to this one is allowed. An infinity has only one, and a NaN has none.
fn is_in_range(x: F64, allows: pure fn(F64) -> Bool) -> Bool {
  above = x.nextafter(F64.infinity())
  if above > x and allows_value(above, allows) { return true }

  below = x.nextafter(-F64.infinity())
  below < x and allows_value(below, allows)
}

// The two zeros count as one value.
fn allows_value(x: F64, allows: pure fn(F64) -> Bool) -> Bool {
  allows(x) or (x == 0.0 and allows(-x))
}

fn of_share(part: F64, whole: F64) -> Score {
  share = part / whole
  :mass(if share >= F64.smallest_normal() { ln(share) } else { ln(part) - ln(whole) })
}

// A quicker `==` for going through options, since most differ in their size or at one end.
inline fn is_spelled(option: Str, text: Str) -> Bool {
  claim result == (option == text)

  if option.size != text.size { return false }
  if text.size >= 8 {
    (a, b, end) = (option.bytes, text.bytes, text.size - 8)
    differs = (a.load_le64(0) ^ b.load_le64(0)) | (a.load_le64(end) ^ b.load_le64(end))
    return differs == 0 and option == text
  }

  last = text.size - 1
  last < 0 or (option[last] == text[last] and option[0] == text[0] and option == text)
}
