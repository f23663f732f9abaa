// Observing a known value, by any distribution that a choice can have. That uses no random numbers.
// Names and parameters fail as a choice's do, but a value that isn't allowed gets minus infinity.
part of scopes

pub fn Scope.observe_int(edit self, name: Str, value: Int, low: Int, high: Int) fails Problem {
  claim @only_observed(old self)
  claim succeeds == ((old self).can_use(name) and low <= high)

  @observe(name, scores.of_int(value, low, high), () => low <= high)
}

pub fn Scope.observe_float(edit self, name: Str, value: F64, low: F64, high: F64) fails Problem {
  claim @only_observed(old self)
  claim succeeds == ((old self).can_use(name) and -F64.infinity() < low <= high < F64.infinity())

  @observe(name, scores.of_float(value, low, high), () => scores.is_range(low, high))
}

pub fn Scope.observe_normal(edit self, name: Str, value: F64, mean: F64, deviation: F64)
    fails Problem {
  claim @only_observed(old self)
  claim succeeds
    == ((old self).can_use(name) and mean.is_finite() and 0.0 <= deviation < F64.infinity())

  @observe(name, scores.of_normal(value, mean, deviation), () => scores.is_normal(mean, deviation))
}

pub fn Scope.observe_chance(edit self, name: Str, value: Bool, probability: F64) fails Problem {
  claim @only_observed(old self)
  claim succeeds == ((old self).can_use(name) and 0.0 <= probability <= 1.0)

  @observe(name, scores.of_chance(value, probability), () => scores.is_probability(probability))
}

pub fn Scope.observe_one_of(edit self, name: Str, value: Str, options: [Str]) fails Problem {
  claim @only_observed(old self)
  claim succeeds == ((old self).can_use(name) and options.size > 0)

  @observe(name, scores.of_option(value, options), () => not options.is_empty())
}

pub fn Scope.observe_weighted(edit self, name: Str, value: Str, options: [(Text, F64)])
    fails Problem {
  claim @only_observed(old self)

  weights = Weights.of(options)
  @observe(name, scores.of_weighted(value, options, weights), () => weights.allow_any())
}

// Only `draw` can tell that a custom distribution allows nothing. So if the value isn't allowed,
// it's called once, with random numbers that aren't the run's.
pub fn Scope.observe_custom_int(
  edit self,
  name: Str,
  value: Int,
  allows: pure fn(Int) -> Bool,
  draw: readonly fn(edit Rng) -> Int?,
  log_probability: pure fn(Int) -> F64? = unknown_probability,
) fails Problem {
  claim @only_observed(old self)

  @observe(name, scores.of_custom_int(value, allows, log_probability), () => can_draw(draw))
}

pub fn Scope.observe_custom_float(
  edit self,
  name: Str,
  value: F64,
  allows: pure fn(F64) -> Bool,
  draw: readonly fn(edit Rng) -> F64?,
  log_density: pure fn(F64) -> F64? = unknown_density,
) fails Problem {
  claim @only_observed(old self)

  @observe(name, scores.of_custom_float(value, allows, log_density), () => can_draw(draw))
}

fn can_draw<T: Owned>(draw: readonly fn(edit Rng) -> T?) -> Bool {
  var spare = random.new(0)
  draw(edit spare) is not none
}

// Every observation is made here. `score` is none for a value that isn't allowed.
fn Scope.observe(edit self, name: Str, score: Score?, allows_any: readonly fn() -> Bool)
    fails Problem {
  @check_name(name)
  if score is some(:invalid) { fail @note_problem(name, :bad_log_probability) }
  if score is none and not allows_any() { fail @note_problem(name, :nothing_allowed) }
  @made[name] = :observation(score else :mass(scores.minus_infinity))
}

// Whether no random number has been used since `earlier`, and no choice made, changed or lost.
spec fn Scope.only_observed(self, earlier: Scope) -> Bool {
  identical(@progress.rng, earlier.progress.rng) and every name: Text {
    identical(@made.get(name), earlier.made.get(name))
      or (not earlier.made.has(name) and @made.get(name) is some(:observation(_)))
  }
}
