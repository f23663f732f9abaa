// How likely a value is, and how that adds up over a run. All logs are natural ones.
import math { tau }

pub type Score =
  // The log of a probability.
  | mass(F64)
  // The log of a density, for a float that has more than one possible value.
  | density(F64)
  // A custom distribution supplied none.
  | not_supplied
  // The run was loaded, and hasn't been replayed.
  | not_saved

// The log probabilities in part of a run, added up. A total is none if it's unknown.
pub data Totals { choices: F64?, observations: F64? }

pub const unknown = Totals { choices: none, observations: none }
pub const impossible = -F64.infinity()

pub fn Score.log(self) -> F64? {
  match self {
    :mass(log) | :density(log) => log
    :not_supplied | :not_saved => none
  }
}

pub fn Totals.plus(self, other: Totals) -> Totals {
  Totals {
    choices: sum(@choices, other.choices),
    observations: sum(@observations, other.observations),
  }
}

fn sum(first: F64?, second: F64?) -> F64? {
  (a, b) = (try first, try second)

  // Custom densities can add up to infinity, which would otherwise make this NaN.
  if a == impossible or b == impossible { impossible } else { a + b }
}

// The rest score a value that's allowed, by parameters that make sense. They write `0.0 - x` where
// `-x` would give a certain value the log probability -0.0.

pub fn of_int(low: Int, high: Int) -> Score {
  // The difference always fits in a u64, though it may not in an Int.
  :mass(0.0 - (F64(u64.wrap(high -% low)) + 1.0).ln())
}

pub fn of_float(low: F64, high: F64) -> Score {
  if low == high { return :mass(0.0) }

  width = high - low
  :density(0.0 - if width.is_finite() { width.ln() } else { (high / 2.0 - low / 2.0).ln() + ln_2 })
}

const ln_2 = F64(2).ln()
const ln_root_tau = tau.sqrt().ln()

pub fn of_normal(x: F64, mean: F64, deviation: F64) -> Score {
  if deviation == 0.0 { return :mass(0.0) }

  gap = x - mean
  z = if gap.is_finite() { gap / deviation } else { x / deviation - mean / deviation }
  :density(-0.5 * z * z - deviation.ln() - ln_root_tau)
}

pub fn of_chance(outcome: Bool, probability: F64) -> Score {
  :mass(if outcome { probability.ln() } else { (0.0 - probability).log1p() })
}

pub fn of_option(text: Str, options: [Str]) -> Score {
  of_share(F64(options.count(option => option == text)), F64(options.size))
}

pub fn of_weighted(text: Str, options: [(Text, F64)]) -> Score {
  var own = 0.0, total = 0.0
  for (option, weight) in options {
    total += weight
    if option == text { own += weight }
  }

  of_share(own, total)
}

fn of_share(part: F64, whole: F64) -> Score {
  share = part / whole
  :mass(if share >= F64.smallest_normal() { share.ln() } else { part.ln() - whole.ln() })
}
