// Which values of a custom float a move takes as exact, and which as being in a range.
import random
import reruns { Problem, Scope, Step }

import /test/common { run_with }

// Whether a move carries "x" from one distribution to another. Both have to give it a log of 0.
fn is_carried(
  x: F64,
  from: fn(edit Scope) -> F64 fails Problem,
  to: fn(edit Scope) -> F64 fails Problem,
) -> Bool {
  var rng = random.new(1)
  run = run_with([:set("n", :int(0)), :set("x", :float(x))], (edit s) => switch(edit s, from, to))
  run.move(:redraw("n"), edit rng, (edit s) => switch(edit s, from, to)).is_accepted
}

// A redraw all but never gives 0.
fn switch(
  edit scope: Scope,
  at_zero: fn(edit Scope) -> F64 fails Problem,
  otherwise: fn(edit Scope) -> F64 fails Problem,
) -> F64 {
  if scope.int("n", 0, Int.max_value()) == 0 { at_zero(edit scope) } else { otherwise(edit scope) }
}

// It tells the two zeros apart.
fn only(edit scope: Scope, values: [F64]) -> F64 {
  scope.custom_float(
    "x",
    x => values.any(value => value.bits() == x.bits()),
    (edit _) => values.first(),
    _ => 0.0,
  )
}

fn anything(edit scope: Scope) -> F64 {
  scope.custom_float("x", _ => true, (edit _) => 0.0, _ => 0.0)
}

// The floats in order, with 0 for both zeros and `last_place` for infinity.
const last_place = Int(F64.infinity().bits())

fn floats_at(place: Int) -> List<F64> {
  size = F64.from_bits(u64(place.abs()))
  if place == 0 { [0.0, -0.0] } else if place > 0 { [size] } else { [-size] }
}

test "a custom value is exact just if neither float next to it is allowed" (seed: Int) {
  var rng = random.new(seed)
  anywhere = rng.below(last_place)
  for middle in [0, last_place, -last_place, anywhere, -anywhere] {
    var allowed = List<(Int, F64)>()
    for place in max(middle - 3, -last_place)..=min(middle + 3, last_place) {
      for x in floats_at(place) {
        if rng.chance(0.5) { allowed.push((place, x)) }
      }
    }

    values = allowed.map(pair => pair.1)
    for (place, x) in allowed {
      is_exact = allowed.all(other => (other.0 - place).abs() != 1)
      expect is_carried(x, anything, (edit s) => only(edit s, values)) != is_exact
      expect is_carried(x, (edit s) => only(edit s, values), anything) != is_exact
      if x.is_finite() {
        expect is_carried(x, (edit s) => s.float("x", x, x), (edit s) => only(edit s, values))
          == is_exact
      }
    }
  }
}

// At 0, "x" has a density of 4 if it's on, and a probability of 1 if not.
fn range_or_zero(edit scope: Scope, is_observed: Bool) -> Bool {
  is_on = scope.chance("on", 0.5)
  (low, high) = if is_on { (-0.125, 0.125) } else { (0.0, 0.0) }
  if is_observed {
    scope.observe_float("x", 0.0, low, high)
  } else {
    _ = scope.float("x", low, high)
  }

  is_on
}

test "an observed or a locked float counts by its log probability, exact or not" {
  is_observed = each(true, false)
  steps: List<Step> = if is_observed { [] } else { [:set("x", :float(0.0)), :lock("x")] }
  var rng = random.new(1), times_on = 0
  var run = run_with(steps, (edit s) => range_or_zero(edit s, is_observed))
  for _ in 0..100_000 {
    move = run.move(:redraw("on"), edit rng, (edit s) => range_or_zero(edit s, is_observed))
    run = move.run
    times_on += Int(move.result)
  }

  expect 79_000 <= times_on <= 81_000
}
