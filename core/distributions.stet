// The kinds of choice. Each says how to draw a value, and scores.stet which ones it allows.
// Parameters that make no sense, such as a negative weight, allow nothing. That fails the run and
// doesn't panic, since an edit to an earlier choice can be the cause.
part of scopes

// Chooses a whole number from `low` to `high`, including both, each equally likely.
pub fn Scope.int(edit self, name: Str, low: Int, high: Int) -> Int fails Problem {
  claim if succeeds { @gave(name, :int(result)) }
  claim if fails Problem(problem) { problem.name == names.join(@path, name) }
  claim if succeeds { low <= result <= high }
  claim if (old self).wanted(name) is some(:int(n)) and low <= n <= high {
    succeeds and result == n and identical(@progress, old @progress)
  }

  claim if (old self).may_draw(name) and low <= high { succeeds }
  claim if (old self).unwanted(name) is some(value) {
    succeeds == (low < high or (low == high and value != :int(low)))
  }

  @choose_int(
    name,
    n => scores.of_int(n, low, high),
    (edit rng) => draw_int(edit rng, low, high),
    (edit rng, unwanted) => vary_int(edit rng, unwanted, low, high),
  )
}

// Chooses a number from `low` to `high`, uniformly. Both have to be finite, and both are allowed.
pub fn Scope.float(edit self, name: Str, low: F64, high: F64) -> F64 fails Problem {
  spec has_finite_ends = low.is_finite() and high.is_finite()

  claim if succeeds { @gave(name, :float(result)) }
  claim if fails Problem(problem) { problem.name == names.join(@path, name) }
  claim if succeeds { has_finite_ends and low <= result <= high }
  claim if (old self).wanted(name) is some(:float(x)) and has_finite_ends and low <= x <= high {
    succeeds and identical(result, x) and identical(@progress, old @progress)
  }

  @choose_float(
    name,
    x => scores.of_float(x, low, high),
    (edit rng) => {
      if not scores.is_range(low, high) { return none }

      // `high - low` could overflow, so this mixes the ends. Rounding can put that just outside.
      share = rng.float()
      (low * (1.0 - share) + high * share).clamp(low, high)
    },
  )
}

// Chooses a number from a normal distribution. Any finite number is allowed, unless the standard
// deviation is 0, which allows only the mean.
pub fn Scope.normal(edit self, name: Str, mean: F64, deviation: F64) -> F64 fails Problem {
  spec makes_sense = mean.is_finite() and 0.0 <= deviation < F64.infinity()

  claim if succeeds { @gave(name, :float(result)) }
  claim if fails Problem(problem) { problem.name == names.join(@path, name) }
  claim if succeeds {
    makes_sense and result.is_finite() and (deviation != 0.0 or result == mean)
  }

  claim if (old self).wanted(name) is some(:float(x))
      and makes_sense
      and x.is_finite()
      and (deviation != 0.0 or x == mean) {
    succeeds and identical(result, x) and identical(@progress, old @progress)
  }

  claim if (old self).may_draw(name) and makes_sense { succeeds }

  is_valid = scores.is_normal(mean, deviation)
  @choose_float(
    name,
    x => scores.of_normal(x, mean, deviation),
    (edit rng) => if is_valid { draw_normal(edit rng, mean, deviation) } else { none },
  )
}

// Chooses true with a probability from 0 to 1. An outcome that has no chance isn't allowed.
pub fn Scope.chance(edit self, name: Str, probability: F64) -> Bool fails Problem {
  claim if succeeds { @gave(name, :bool(result)) }
  claim if fails Problem(problem) { problem.name == names.join(@path, name) }
  claim if succeeds { has_chance(result, probability) }
  claim if (old self).wanted(name) is some(:bool(b)) and has_chance(b, probability) {
    succeeds and result == b and identical(@progress, old @progress)
  }

  claim if (old self).may_draw(name) and 0.0 <= probability <= 1.0 { succeeds }
  claim if (old self).unwanted(name) is some(value) {
    succeeds
      == any other in [false, true] { has_chance(other, probability) and value != :bool(other) }
  }

  chosen = @choose(
    name,
    value => if value is :bool(b) { scores.of_chance(b, probability) } else { none },
    (edit rng) => draw_chance(edit rng, probability),
    (edit rng, unwanted) => vary_chance(edit rng, unwanted, probability),
  )
  :bool(outcome) = chosen else panic("only true or false was allowed")
  outcome
}

// Chooses one of the options, each equally likely. It's recorded by its text and not its position,
// so it's kept when other options come, go or move.
pub fn Scope.one_of(edit self, name: Str, options: [Str]) -> Text fails Problem {
  claim if succeeds { @gave(name, :text(result)) }
  claim if fails Problem(problem) { problem.name == names.join(@path, name) }
  claim if succeeds {
    any option in options { option == result }
  }

  claim if (old self).wanted(name) is some(:text(text))
      and any option in options { option == text } {
    succeeds and result == text and identical(@progress, old @progress)
  }

  claim if (old self).may_draw(name) and not options.is_empty() { succeeds }
  claim if (old self).unwanted(name) is some(value) {
    succeeds == any option in options { not (value is :text(text) and text == option) }
  }

  @choose_text(
    name,
    text => scores.of_option(text, options),
    (edit rng) => Text(try rng.choice(options)),
    (edit rng, unwanted) => vary_one_of(edit rng, unwanted, options),
  )
}

// Chooses one of the options, each as likely as its share of the weights. An option whose weight
// is 0 isn't allowed. No weight may be negative, and their total has to be finite.
// It's inline, as are its helpers, because a short list of options is then a fifth quicker.
pub inline fn Scope.weighted(edit self, name: Str, options: [(Text, F64)]) -> Text fails Problem {
  claim if succeeds { @gave(name, :text(result)) }
  claim if fails Problem(problem) { problem.name == names.join(@path, name) }
  claim if succeeds { has_weight(result, options) }
  claim if (old self).wanted(name) is some(:text(text)) and has_weight(text, options) {
    succeeds and result == text and identical(@progress, old @progress)
  }

  weights = Weights.of(options)
  prove weights.by_option.sum().is_finite() == options.map(option => option.1).sum().is_finite()
  @choose_text(
    name,
    text => scores.of_weighted(text, options, weights),
    (edit rng) => {
      if weights.total is none { return none }
      options[try rng.weighted(weights.by_option)].0
    },
    (edit rng, unwanted) => vary_weighted(edit rng, unwanted, options, weights.allow_any()),
  )
}

// Chooses a whole number by a distribution of your own. `allows` says which numbers it can give.
// `draw` returns one of those, or none if there aren't any. It can't change anything but the random
// numbers, since a replay that keeps the choice doesn't call it. `log_probability` is only asked
// about a number that's allowed, and has to be finite, or none if it's unknown.
pub fn Scope.custom_int(
  edit self,
  name: Str,
  allows: pure fn(Int) -> Bool,
  draw: readonly fn(edit Rng) -> Int?,
  log_probability: pure fn(Int) -> F64? = unknown_probability,
) -> Int fails Problem {
  claim if succeeds { @gave(name, :int(result)) }
  claim if fails Problem(problem) { problem.name == names.join(@path, name) }
  claim if succeeds {
    allows(result) and is_finite_or_unknown(log_probability(result))
  }

  claim if (old self).wanted(name) is some(:int(n))
      and allows(n)
      and is_finite_or_unknown(log_probability(n)) {
    succeeds and result == n and identical(@progress, old @progress)
  }

  @choose_custom_int(name, n => scores.of_custom_int(n, allows, log_probability), draw)
}

// Chooses a float by a distribution of your own, as `custom_int` does a whole number. If neither
// float next to a value is allowed, that value is exact, and `log_density` gives the log of its
// probability.
pub fn Scope.custom_float(
  edit self,
  name: Str,
  allows: pure fn(F64) -> Bool,
  draw: readonly fn(edit Rng) -> F64?,
  log_density: pure fn(F64) -> F64? = unknown_density,
) -> F64 fails Problem {
  claim if succeeds { @gave(name, :float(result)) }
  claim if fails Problem(problem) { problem.name == names.join(@path, name) }
  claim if succeeds { allows(result) and is_finite_or_unknown(log_density(result)) }
  claim if (old self).wanted(name) is some(:float(x))
      and allows(x)
      and is_finite_or_unknown(log_density(x)) {
    succeeds and identical(result, x) and identical(@progress, old @progress)
  }

  @choose_float(name, x => scores.of_custom_float(x, allows, log_density), draw)
}

pub fn unknown_probability(_: Int) -> F64? { none }
pub fn unknown_density(_: F64) -> F64? { none }

// The package calls these in place of `custom_int` and `custom_float`. If it called those, Stet
// would prove them only for the package's closures, and not for any that a user could pass.
fn Scope.choose_int(
  edit self,
  name: Str,
  score_of: pure fn(Int) -> Score?,
  draw: readonly fn(edit Rng) -> Int?,
  vary: fn(edit Rng, Value) -> Variation fails Reason,
) -> Int fails Problem {
  chosen = @choose(
    name,
    value => if value is :int(n) { score_of(n) } else { none },
    (edit rng) => :int(try draw(edit rng)),
    vary,
  )
  :int(n) = chosen else panic("only a whole number was allowed")
  n
}

inline fn Scope.choose_custom_int(
  edit self,
  name: Str,
  score_of: pure fn(Int) -> Score?,
  draw: readonly fn(edit Rng) -> Int?,
) -> Int fails Problem {
  @choose_int(name, score_of, draw, (edit rng, unwanted) => {
    vary_custom_int(edit rng, unwanted, score_of, draw)
  })
}

fn Scope.choose_float(
  edit self,
  name: Str,
  score_of: pure fn(F64) -> Score?,
  draw: readonly fn(edit Rng) -> F64?,
) -> F64 fails Problem {
  chosen = @choose(
    name,
    value => if value is :float(x) { score_of(x) } else { none },
    (edit rng) => :float(try draw(edit rng)),
    (edit rng, unwanted) => vary_float(edit rng, unwanted, score_of, draw),
  )
  :float(x) = chosen else panic("only a float was allowed")
  x
}

inline fn Scope.choose_text(
  edit self,
  name: Str,
  score_of: pure fn(Str) -> Score?,
  draw: readonly fn(edit Rng) -> Text?,
  vary: fn(edit Rng, Value) -> Variation fails Reason,
) -> Text fails Problem {
  chosen = @choose(
    name,
    value => if value is :text(text) { score_of(text) } else { none },
    (edit rng) => :text(try draw(edit rng)),
    vary,
  )
  :text(text) = take chosen else panic("only a text was allowed")
  text
}

fn draw_int(edit rng: Rng, low: Int, high: Int) -> Int? {
  if low > high { return none }
  if i128(high) - i128(low) < Int.max_value() { return rng.between(low, high) }

  // The range is too wide for `between`. It holds at least half of all Ints, so this soon ends.
  loop {
    n = Int.wrap(rng.next())
    if low <= n <= high { return n }
  }
}

fn draw_chance(edit rng: Rng, probability: F64) -> Value? {
  if scores.is_probability(probability) { :bool(rng.float() < probability) } else { none }
}

fn draw_normal(edit rng: Rng, mean: F64, deviation: F64) -> F64 {
  claim result.is_finite() and (deviation != 0.0 or result == mean)

  // A draw can overflow. With finite parameters, at least a third don't, so this soon ends.
  loop {
    x = mean + deviation * rng.normal()
    if x.is_finite() { return x }
  }
}

spec fn is_finite_or_unknown(log: F64?) -> Bool { log?.is_finite() != false }

spec fn has_chance(outcome: Bool, probability: F64) -> Bool {
  if outcome { 0.0 < probability <= 1.0 } else { 0.0 <= probability < 1.0 }
}

spec fn has_weight(text: Str, options: [(Text, F64)]) -> Bool {
  every option in options { option.1 >= 0.0 }
    and options.map(option => option.1).sum().is_finite()
    and any option in options { option.0 == text and option.1 > 0.0 }
}
