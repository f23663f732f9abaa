// What an edit that varies a choice does. test/vary_frequencies.stet counts the values it gives.
import random
import reruns { Problem, Run, Scope, Step, Value }

import /test/common { run_with }
import ./helpers { known_street, problem_with, street }
import ./kinds { Distribution, Kind }

// Chooses "x" in a way that allows this value.
fn offer(edit s: Scope, value: Value) -> Value {
  match value {
    :int(n) => :int(s.int("x", n, n))
    :float(_) => :float(s.custom_float("x", _ => true, (edit _) => 0.0))
    :bool(_) => :bool(s.chance("x", 0.5))
    :text(text) => :text(s.one_of("x", [text]))
  }
}

// Varies "x", and expects a failure to leave the random numbers as they were.
fn varied<T: Owned>(
  value: Value,
  procedure: fn(edit Scope) -> T fails Problem,
  seed: Int = 1,
) -> T {
  var rng = random.new(seed), twin = random.new(seed)
  run = run_with([:set("x", value)], (edit s) => offer(edit s, value))
  run.replay([:vary("x")], edit rng, procedure).result catch problem {
    expect rng.next() == twin.next()
    fail problem
  }
}

fn varied_in(from: Distribution, value: Value, seed: Int = 1) -> Value {
  varied(value, (edit s) => kinds.choose(edit s, "x", from), seed)
}

test "a built-in choice finds its other value, however unlikely" (seed: Int) {
  expect varied_in(:chance(each(1e-300, 5e-324)), :bool(false), seed) == :bool(true)
  expect varied_in(:chance(1.0 - 1e-16), :bool(true), seed) == :bool(false)
  expect varied_in(:weighted([("a", 1e18), ("b", 1.0)]), :text("a"), seed) == :text("b")
  expect varied_in(:weighted([("a", 1e308), ("b", 5e-324), ("c", 0.0)]), :text("a"), seed)
    == :text("b")
  expect varied_in(:one_of(List.filled(5000, Text("a")) + ["b"]), :text("a"), seed) == :text("b")
}

test "a whole number is varied at either end of all Ints" (seed: Int) {
  (least, most) = (Int.min_value(), Int.max_value())
  (a, b) = each((least, least + 1), (least + 1, least), (most, most - 1), (most - 1, most))
  expect varied_in(:int(min(a, b), max(a, b)), :int(a), seed) == :int(b)
  expect varied_in(:int(least, most), :int(a), seed) != :int(a)
}

test "with no other value, the edit fails" {
  cases: List<(Distribution, Value)> = [
    (:int(4, 4), :int(4)),
    (:int(Int.min_value(), Int.min_value()), :int(Int.min_value())),
    (:chance(1.0), :bool(true)),
    (:chance(0.0), :bool(false)),
    (:one_of(["a", "a"]), :text("a")),
    (:weighted([("a", 2.0), ("b", 0.0)]), :text("a")),
    (:normal(3.0, 0.0), :float(3.0)),
    (:normal(0.0, 0.0), :float(-0.0)),
    (:normal(-0.0, 0.0), :float(0.0)),
    (:float(0.1, 0.1), :float(0.1)),
  ]
  for (from, value) in cases {
    expect varied_in(from, value) fails Problem { name: "x", reason: :no_other_value }
  }

  expect "{Problem { name: "x", reason: :no_other_value }}"
    == `"x" has no other value that it could take`
}

fn stuck(edit scope: Scope) -> Int { scope.custom_int("x", n => n is 0 | 1, (edit _) => 0) }

test "a custom choice has only the values that it draws" {
  expect varied(:int(0), stuck) fails Problem { name: "x", reason: :no_other_value }
  expect varied(:int(1), stuck) == 0
}

// It draws 0 every time but one, if the seed is 1.
fn late(edit scope: Scope, kind: Value, lucky_draw: Int) -> F64 {
  var twin = random.new(1)
  for _ in 1..lucky_draw { _ = twin.next() }
  lucky = twin.next()
  if kind is :int(_) {
    F64(scope.custom_int("x", _ => true, (edit rng) => Int(rng.next() == lucky)))
  } else {
    scope.custom_float("x", _ => true, (edit rng) => F64(Int(rng.next() == lucky)))
  }
}

test "a custom choice is drawn up to 1,000 times" {
  zero = each(Value.int(0), :float(0.0))
  expect varied(zero, (edit s) => late(edit s, zero, 1000)) == 1.0
  expect varied(zero, (edit s) => late(edit s, zero, 1001)) fails Problem {
    name: "x",
    reason: :no_other_value,
  }
}

fn only_nan(edit scope: Scope) -> F64 { scope.custom_float("x", _ => true, (edit _) => F64.nan()) }

test "one NaN is no variation of another" {
  nan = each(F64.nan(), F64.from_bits(F64.nan().bits() + 1))
  expect varied(:float(nan), only_nan) fails Problem { name: "x", reason: :no_other_value }
}

test "senseless parameters and bad draws fail as they do in a redraw" {
  for kind in Kind.all {
    var rng = random.new(1)
    value = kinds.distribution(kind, 2).draw(edit rng)
    expect varied_in(kinds.senseless(kind), value) fails Problem { reason: :nothing_allowed, .. }
  }

  (drawn, reason) = each((some(0), reruns.Reason.bad_draw), (none, :nothing_allowed))
  was = each(Value.int(0), :int(1), :float(0.0), :float(1.0))
  (run, steps) = (run_with([:set("x", was)], (edit s) => offer(edit s, was)), [Step.vary("x")])
  expect problem_with(run, steps, (edit s) => s.custom_int("x", n => n > 0, (edit _) => drawn))
    == Problem { name: "x", reason }
  expect problem_with(
    run,
    steps,
    (edit s) => s.custom_float("x", x => x > 0.0, (edit _) => F64(try drawn)),
  ) == Problem { name: "x", reason }
}

fn n_and_k(edit scope: Scope) -> Int { scope.int("k", 1, scope.int("n", 1, 3)) }

// What an edit makes of "k", in a run where "n" is 2.
fn k_after(k: Int, steps: [Step], seed: Int) -> Text {
  var rng = random.new(seed)
  run = run_with([:set("n", :int(2)), :set("k", :int(k))], n_and_k)
  replay = run.replay(steps, edit rng, n_and_k) catch problem { return "{problem}" }
  "{replay.run.choices()[1]}"
}

test "a vary leaves out the value in the run that was passed, whatever steps came first" (
  seed: Int,
) {
  expect k_after(1, [:vary("k"), :lock("k")], seed) == "k = 2 (locked)"
  expect k_after(1, [each(:set("k", :int(2)), :redraw("k"), :vary("k")), :vary("k")], seed)
    == "k = 2"
  expect k_after(1, [:set("n", :int(1)), :vary("k")], seed)
    == `"k" has no other value that it could take`
  expect k_after(2, [:set("n", :int(1)), :vary("k")], seed) == "k = 1"
}

test "a later set or redraw replaces a vary, unless it's locked" (seed: Int) {
  expect k_after(1, [:vary("k"), :set("k", :int(1))], seed) == "k = 1"
  expect k_after(1, [:vary("k"), :redraw(each("k", "")), :set("n", :int(1))], seed) == "k = 1"
  expect k_after(1, [:vary("k"), :lock("k"), :redraw(""), :set("n", :int(2))], seed)
    == "k = 2 (locked)"
}

test "a varied choice has to be reached just if a redrawn one would" {
  (name, fewer) = ("house 2/floors", Step.set("houses", :int(2)))
  step = each(Step.vary(name), :redraw(name))
  expect problem_with(known_street(), [step, fewer], street) is none
  expect problem_with(known_street(), [:redraw(""), step, fewer, :lock("")], street) is none
  expect problem_with(known_street(), [step, fewer, :lock("")], street)
    == Problem { name, reason: :locked_not_reached }
}

test "a procedure can't get around a vary by catching its problem, or by a swap" {
  expect varied(:int(0), (edit s) => stuck(edit s) catch _ { 0 }) fails Problem {
    name: "x",
    reason: :no_other_value,
  }

  expect varied(:int(0), (edit s) => {
    var rng = random.new(1)
    _ = run_with([:set("x", :int(0))], stuck)
      .replay([:redraw("x")], edit rng, (edit other) => swap(edit s, edit other)) catch _ {}
    stuck(edit s)
  }) fails Problem { name: "", reason: :swapped_scope }
}

fn village(edit scope: Scope) -> Text {
  trade = scope.weighted("trade", [("farming", 8.0), ("fishing", 1.0), ("mining", 3.0)])
  "{trade} {scope.int("houses", 1, 5)}"
}

fn die(edit scope: Scope) -> Int { scope.int("die", 1, 6) }

fn world(edit scope: Scope) -> Text {
  "{scope.section("village", village)} {scope.section("other", die)}"
}

test "only an unlocked choice of the run can be varied, by an edit or a move" {
  var rng = random.new(1)
  run = run_with([], world).replay([:lock("other/die")], edit rng, world).run
  (name, message) = each(
    ("village", `"village" isn't a choice, so it can't be varied`),
    ("", `"" isn't a choice, so it can't be varied`),
    ("vilage/trade", `"vilage/trade" isn't in the run`),
    ("other/die", `"other/die" is locked, so it can't be set or redrawn`),
  )
  expect "{try problem_with(run, [:vary(name)], world)}" == message
  _ = run.move(:vary(name), edit rng, world) catch problem {
    expect "{problem}" == message
    return
  }

  panic("the move should have failed")
}
