// Draws a choice again, leaving out one value, which may be of another kind or not be allowed. The
// other values keep their proportions.
part of scopes

// How many times a float or a custom distribution is drawn before it counts as having no other.
const most_draws = 1000

fn vary_int(edit rng: Rng, unwanted: Value, low: Int, high: Int) -> Value fails Reason {
  if unwanted is :int(gap) and low <= gap <= high {
    if low == high { fail :no_other_value }
    n = draw_int(edit rng, low, high - 1) else panic("the range has two numbers or more")
    return :int(if n < gap { n } else { n + 1 })
  }

  :int(draw_int(edit rng, low, high) else fail :nothing_allowed)
}

fn vary_chance(edit rng: Rng, unwanted: Value, probability: F64) -> Value fails Reason {
  if not scores.is_probability(probability) { fail :nothing_allowed }
  :bool(outcome) = unwanted else return :bool(rng.float() < probability)
  if scores.of_chance(not outcome, probability) is none { fail :no_other_value }
  :bool(not outcome)
}

fn vary_one_of(edit rng: Rng, unwanted: Value, options: [Str]) -> Value fails Reason {
  if options.is_empty() { fail :nothing_allowed }
  others = options.filter(option => not is_text(unwanted, option))
  :text(rng.choice(others) else fail :no_other_value)
}

fn vary_weighted(edit rng: Rng, unwanted: Value, options: [(Text, F64)]) -> Value fails Reason {
  if not (scores.total_of(options.map(option => option.1)) is some(total) and total > 0.0) {
    fail :nothing_allowed
  }

  weights = weights_without(unwanted, options)
  rest = weights.sum()
  if rest == 0.0 { fail :no_other_value }

  // The weights that are left may be so tiny that a draw among them would round unevenly.
  at = rng.weighted(weights.map(weight => weight / rest)) else panic("the shares add up to 1")
  :text(options[at].0)
}

fn weights_without(unwanted: Value, options: [(Text, F64)]) -> List<F64> {
  options.map(((option, weight)) => if is_text(unwanted, option) { 0.0 } else { weight })
}

fn is_text(value: Value, text: Str) -> Bool { value is :text(own) and own == text }

fn vary_custom_int(
  edit rng: Rng,
  unwanted: Value,
  score_of: pure fn(Int) -> Score?,
  draw: readonly fn(edit Rng) -> Int?,
) -> Value fails Reason {
  for _ in 0..most_draws {
    n = draw(edit rng) else fail :nothing_allowed
    if score_of(n) is none { fail :bad_draw }
    if not unwanted.is_like(:int(n)) { return :int(n) }
  }

  fail :no_other_value
}

fn vary_float(
  edit rng: Rng,
  unwanted: Value,
  score_of: pure fn(F64) -> Score?,
  draw: readonly fn(edit Rng) -> F64?,
) -> Value fails Reason {
  for _ in 0..most_draws {
    x = draw(edit rng) else fail :nothing_allowed
    if score_of(x) is none { fail :bad_draw }
    if not unwanted.is_like(:float(x)) { return :float(x) }
  }

  fail :no_other_value
}
