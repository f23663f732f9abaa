// Draws a choice again, leaving out one value, which may be of another kind or not be allowed. The
// other values keep their proportions.
part of scopes

// How many times a float or a custom distribution is drawn before it counts as having no other.
const most_draws = 1000

// Leaving out a value makes each of the others likelier, by a factor that depends on that value. So
// a move has to correct its ratio by the factor for the way back, over that for the way there. It
// only ever leaves out a value that's allowed, and whose log probability is known. The correction
// is none if it can't be worked out.
data Variation { value: Value, log_correction: F64? = 0.0 }

fn vary_int(edit rng: Rng, unwanted: Value, low: Int, high: Int) -> Variation fails Reason {
  claim if succeeds { unwanted.differs_from(result.value) }

  if unwanted is :int(gap) and low <= gap <= high {
    if low == high { fail :no_other_value }
    n = draw_int(edit rng, low, high - 1) else panic("the range has two numbers or more")
    return Variation { value: :int(if n < gap { n } else { n + 1 }) }
  }

  Variation { value: :int(draw_int(edit rng, low, high) else fail :nothing_allowed) }
}

fn vary_chance(edit rng: Rng, unwanted: Value, probability: F64) -> Variation fails Reason {
  claim if succeeds { unwanted.differs_from(result.value) }

  :bool(was) = unwanted
    else return Variation { value: draw_chance(edit rng, probability) else fail :nothing_allowed }

  if scores.of_chance(not was, probability) is none {
    fail if scores.of_chance(was, probability) is none { :nothing_allowed } else { :no_other_value }
  }

  log_odds = probability.ln() - (1.0 - probability).ln()
  Variation { value: :bool(not was), log_correction: if was { -log_odds } else { log_odds } }
}

fn vary_one_of(edit rng: Rng, unwanted: Value, options: [Str]) -> Variation fails Reason {
  claim if succeeds { unwanted.differs_from(result.value) }

  if options.is_empty() { fail :nothing_allowed }

  others = options.filter(option => not is_text(unwanted, option))
  text = rng.choice(others) else fail :no_other_value
  ways_back = options.count(option => option != text)
  Variation { value: :text(text), log_correction: (F64(others.size) / F64(ways_back)).ln() }
}

fn vary_weighted(
  edit rng: Rng,
  unwanted: Value,
  options: [(Text, F64)],
  allows_any: Bool,
) -> Variation fails Reason {
  claim if succeeds { unwanted.differs_from(result.value) }

  if not allows_any { fail :nothing_allowed }

  // Subtracting a large weight from the total would lose the small ones.
  others = weights_without(unwanted, options)
  rest = others.sum()
  if rest == 0.0 { fail :no_other_value }

  // The weights that are left may be so tiny that a draw among them would round unevenly.
  at = rng.weighted(others.map(weight => weight / rest)) else panic("the shares add up to 1")
  value = Value.text(options[at].0)
  Variation { value, log_correction: rest.ln() - weights_without(value, options).sum().ln() }
}

fn weights_without(unwanted: Value, options: [(Text, F64)]) -> List<F64> {
  options.map(((option, weight)) => if is_text(unwanted, option) { 0.0 } else { weight })
}

fn is_text(value: Value, text: Str) -> Bool { value is :text(own) and own == text }

fn vary_custom_int(
  edit rng: Rng,
  unwanted: Value,
  score_of: pure fn(Int) -> Score?,
  draw: readonly fn(edit Rng) -> Int?,
) -> Variation fails Reason {
  claim if succeeds { unwanted.differs_from(result.value) }

  other = draw_other(edit rng, n => unwanted is :int(was) and n == was, score_of, draw)
  value = Value.int(other.number)
  if unwanted is :int(was)
      and score_of(was)?.log() is some(before)
      and other.score.log() is some(after) {
    return Variation { value, log_correction: (mean_draws(after) / mean_draws(before)).ln() }
  }

  Variation { value }
}

// The mean number of draws taken to leave out a value with this log probability, or give up.
// That's the factor by which it makes the others likelier: 1 + p + p² + …, to `most_draws` terms.
fn mean_draws(log: F64) -> F64 {
  if log < 0.0 { (F64(most_draws) * log).expm1() / log.expm1() } else { F64(most_draws) }
}

fn vary_float(
  edit rng: Rng,
  unwanted: Value,
  score_of: pure fn(F64) -> Score?,
  draw: readonly fn(edit Rng) -> F64?,
) -> Variation fails Reason {
  claim if succeeds { unwanted.differs_from(result.value) }

  other = draw_other(edit rng, x => Value.float(x).is_like(unwanted), score_of, draw)

  // A first draw is a plain redraw. A density doesn't say how likely a repeat is, so the
  // correction for a later draw is unknown.
  log_correction = if other.repeats == 0 { 0.0 } else { none }
  Variation { value: :float(other.number), log_correction }
}

// `repeats` is how many unwanted draws came before this one.
data Drawn<N> { number: N, score: Score, repeats: Int }

// Draws until it gets a number that isn't unwanted, for a distribution that can't leave one out.
fn draw_other<N: Plain>(
  edit rng: Rng,
  is_unwanted: pure fn(N) -> Bool,
  score_of: pure fn(N) -> Score?,
  draw: readonly fn(edit Rng) -> N?,
) -> Drawn<N> fails Reason {
  for repeats in 0..most_draws {
    number = draw(edit rng) else fail :nothing_allowed
    score = score_of(number) else fail :bad_draw
    if not is_unwanted(number) { return Drawn { number, score, repeats } }
  }

  fail :no_other_value
}
