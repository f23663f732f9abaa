import random
import reruns { Problem, Scope }

const nan = 0.0 / 0.0

fn once<T: Owned>(choose: fn(edit Scope) -> T fails Problem, seed: Int = 1) -> T {
  var rng = random.new(seed)
  reruns.record(edit rng, choose).result
}

// The mean of 4,000 draws.
fn mean(choose: fn(edit Scope, Str) -> F64 fails Problem) -> F64 {
  once((edit scope) => {
    var total = 0.0
    for i in 0..4000 { total += choose(edit scope, "{i}") }
    total / 4000.0
  })
}

fn indicator(is_true: Bool) -> F64 {
  if is_true { 1.0 } else { 0.0 }
}

test "each kind of choice has the distribution that it says" {
  expect 3.4 < mean((edit s, name) => F64(s.int(name, 1, 6))) < 3.6
  expect 14.8 < mean((edit s, name) => s.float(name, 10.0, 20.0)) < 15.2
  expect 0.18 < mean((edit s, name) => indicator(s.float(name, 10.0, 20.0) < 12.0)) < 0.22
  expect 4.9 < mean((edit s, name) => s.normal(name, 5.0, 2.0)) < 5.1
  expect 3.7 < mean((edit s, name) => (s.normal(name, 5.0, 2.0) - 5.0).powi(2)) < 4.3
  expect 0.28 < mean((edit s, name) => indicator(s.chance(name, 0.3))) < 0.32
  expect 0.47 < mean((edit s, name) => indicator(s.one_of(name, ["a", "b"]) == "b")) < 0.53
  expect 0.72
    < mean((edit s, name) => indicator(s.weighted(name, [("a", 1.0), ("b", 3.0)]) == "b"))
    < 0.78
}

test "the widest ranges of whole numbers are drawn from evenly" {
  (low, high) = (each(Int.min_value(), -1, 0), Int.max_value())
  width = F64(high) - F64(low)
  share = each(0.25, 0.75)
  below = mean((edit s, name) => indicator(F64(s.int(name, low, high)) < F64(low) + share * width))
  expect (below - share).abs() < 0.03
}

test "a choice with one possible value takes it" (seed: Int) {
  expect once((edit s) => s.float("x", 0.1, 0.1), seed) == 0.1
  expect once((edit s) => s.normal("x", 0.1, 0.0), seed) == 0.1
  expect once((edit s) => s.chance("x", 1.0) and not s.chance("y", 0.0), seed)
  expect once((edit s) => s.weighted("x", [("a", 0.0), ("b", 1e-300), ("c", 0.0)]), seed) == "b"
}

test "a float stays in its range, however wide" (seed: Int, a: F64, b: F64) {
  (low, high) = each((a, b), (-F64.max_value(), F64.max_value()))
  if low.is_finite() and high.is_finite() and low <= high {
    expect low <= once((edit s) => s.float("x", low, high), seed) <= high
  } else {
    expect once((edit s) => s.float("x", low, high)) fails Problem { reason: :nothing_allowed, .. }
  }
}

test "a very wide normal distribution always gives a number" {
  expect once((edit s) => s.normal("x", 0.0, 1e308), each(0..100)).is_finite()
}

test "any normal distribution can be drawn from" (seed: Int, a: F64, b: F64) {
  center = each(a, F64.max_value(), -F64.max_value())
  deviation = each(b.abs(), 5e-324, F64.max_value())
  if center.is_finite() and deviation.is_finite() {
    expect once((edit s) => s.normal("x", center, deviation), seed).is_finite()
  }
}

test "any weights with a finite, positive total can be drawn from" (seed: Int, sizes: List<u8>) {
  extremes = [0.0, -0.0, 5e-324, 1e-308, 1.0, 9e291, F64.max_value()]
  options = List.filled_by(sizes.size, i => ("{i}", extremes[sizes[i] % 7]))
  if 0.0 < options.map(option => option.1).sum() < F64.infinity() {
    chosen = once((edit s) => s.weighted("x", options), seed)
    expect options.any(((text, weight)) => text == chosen and weight > 0.0)
  }
}

fn allows_nothing<T: Owned>(choose: fn(edit Scope) -> T fails Problem) -> Bool {
  _ = once(choose) catch problem {
    return problem == Problem { name: "x", reason: :nothing_allowed }
  }

  false
}

test "parameters that make no sense fail the run, and name the choice" {
  bad = each(-1.0, nan, F64.infinity())
  expect allows_nothing((edit s) => s.float("x", 0.0, bad))
  expect allows_nothing((edit s) => s.normal("x", 0.0, bad))
  expect allows_nothing((edit s) => s.normal("x", nan, 1.0))
  expect allows_nothing((edit s) => s.chance("x", bad))
  expect allows_nothing((edit s) => s.one_of("x", []))
  expect allows_nothing((edit s) => s.weighted("x", [("a", 5.0), ("b", bad)]))
  expect allows_nothing((edit s) => s.weighted("x", [("a", 0.0)]))
}

test "options can come from the caller's own data" {
  trees: List<Text> = ["oak"]
  weights = Map<Text, F64>.of_pairs([("ash", 0.0), ("elm", 2.0)]).into_list()
  expect once((edit s) => s.one_of("x", trees) + s.weighted("y", weights)) == "oakelm"
}
