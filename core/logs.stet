// A natural log that's quicker than `F64.ln`, which took a fifth of the time of a choice.

const steps = 256
const ln_2 = F64(2).ln()

// The log and the reciprocal of each step from 1 to 2.
const landmarks: List<(F64, F64)> =
  List.filled_by(steps + 1, i => (landmark(i).ln(), 1.0 / landmark(i)))

fn landmark(step: Int) -> F64 { 1.0 + F64(step) / F64(steps) }

pub inline fn ln(x: F64) -> F64 {
  if not F64.smallest_normal() <= x <= F64.max_value() { return x.ln() }

  // x is 2^exponent × landmark(step) × (1 + r), and r is so small that five terms of a series do.
  (exponent, fraction) = (Int(x.bits() >> 52) - 1023, x.bits() & ((1 << 52) - 1))
  step = Int((fraction + (1 << 43)) >> 44)
  (log, reciprocal) = landmarks[step]
  r = (F64.from_bits(fraction | (1023 << 52)) - landmark(step)) * reciprocal
  square = r * r
  rest = r + square * (r * (1.0 / 3.0) - 0.5 + square * (r * 0.2 - 0.25))
  F64(exponent) * ln_2 + log + rest
}
