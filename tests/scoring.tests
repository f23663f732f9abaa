import json
import random
import reruns { Problem, Run, Scope, Value }

import /test/common { run_with }
import ./helpers { die_and_wait, known_street, problem_with, rounded, street }
import ./kinds { Distribution }

const largest = F64.max_value()

// This also expects the same of observing the value, with no choice and no random number.
fn log_probability(from: Distribution, value: Value) -> F64 {
  run = run_with([:set("x", value)], (edit s) => kinds.choose(edit s, "x", from))
  expect run.totals_of("x") == run.totals() and run.totals().observations == 0.0

  var rng = random.new(1), twin = random.new(1)
  seen = reruns.record(edit rng, (edit s) => kinds.observe(edit s, "x", from, value)).run
  expect seen.totals() == reruns.Totals { choices: 0.0, observations: run.totals().choices }
  expect seen.choices() == [] and rng.next() == twin.next()
  run.totals().choices else panic("it should be known")
}

fn six_places(from: Distribution, value: Value) -> Text { log_probability(from, value).to_fixed(6) }

test "each kind of choice has its log probability" {
  expect six_places(:int(1, 6), :int(2)) == "-1.791759"
  expect six_places(:int(Int.min_value(), Int.max_value()), :int(2)) == "-44.361420"
  expect six_places(:float(0.0, 0.5), :float(0.1)) == "0.693147"
  expect six_places(:normal(1.0, 2.0), :float(4.0)) == "-2.737086"
  expect six_places(:chance(0.25), :bool(false)) == "-0.287682"
  expect six_places(:chance(0.25), :bool(true)) == "-1.386294"
  expect six_places(:one_of(["a", "b", "a"]), :text("a")) == "-0.405465"
  expect six_places(:weighted([("a", 1.0), ("b", 3.0), ("a", 4.0)]), :text("a")) == "-0.470004"
}

test "a value that's certain has 0, with no minus sign" {
  expect log_probability(:float(2.0, 2.0), :float(2.0)).bits() == 0
  expect log_probability(:normal(2.0, 0.0), :float(2.0)).bits() == 0
  expect log_probability(:int(2, 2), :int(2)).bits() == 0
  expect log_probability(:chance(each(0.0, -0.0)), :bool(false)).bits() == 0
  expect log_probability(:chance(1.0), :bool(true)).bits() == 0
  expect log_probability(:one_of(["", ""]), :text("")).bits() == 0
  expect log_probability(:weighted([("a", 0.3), ("b", 0.0)]), :text("a")).bits() == 0
}

test "extreme parameters don't overflow on the way to a log probability" {
  expect six_places(:float(-largest, largest), :float(0.0)) == "-710.475860"
  expect six_places(:float(0.0, 5e-324), :float(0.0)) == "744.440072"
  expect six_places(:normal(-largest, largest), :float(largest)) == "-712.701651"
  expect six_places(:normal(1.0, 5e-324), :float(1.0)) == "743.521133"
  expect six_places(:weighted([("a", 5e-324), ("b", largest)]), :text("a")) == "-1454.222785"
  expect log_probability(:chance(1e-30), :bool(false)) == -1e-30
}

test "a value too unlikely for a float to tell is still allowed" {
  expect log_probability(:normal(0.0, 1.0), :float(1e200)) == -F64.infinity()
}

test "a run has totals for each name in it, and for the whole" {
  run = known_street()
  expect rounded(run.totals_of("houses")) == "-1.791759 0.000000"
  expect rounded(run.totals_of(each("house 1", "house 1/floors"))) == "-6.802395 0.000000"
  expect rounded(run.totals()) == "-29.106699 0.000000" and run.totals_of("") == run.totals()
  expect run.totals_of(each("house 3", "houses/x", "house 1/", "/")) is none
}

test "a kept choice is scored by its current parameters, locked or not" {
  var rng = random.new(1)
  step = each(reruns.Step.lock("house 1"), :unlock("house 1"))
  run = known_street().replay([step, :set("limit", :int(1000))], edit rng, street).run
  expect rounded(run.totals_of("house 1")) == "-6.907755 0.000000"
}

test "a loaded run's totals are unknown until it's replayed" {
  var rng = random.new(1)
  loaded = json.decode_strict<Run>(json.encode(known_street()))
  expect rounded(loaded.totals_of(each("", "houses", "house 1"))) == "unknown unknown"
  expect loaded.replay([], edit rng, street).run.totals() == known_street().totals()
  expect rounded(json.decode_strict<Run>("[]").totals()) == "unknown unknown"
}

test "a custom distribution's log probability is unknown, unless it supplies one" {
  plain = run_with([], (edit s) => s.group("g", (edit g) => die_and_wait(edit g, false)))
  expect rounded(plain.totals_of("g/die")) == "-1.791759 0.000000"
  expect rounded(plain.totals_of(each("g/wait", "g", ""))) == "unknown 0.000000"

  supplied = run_with([:set("wait", :float(2.0))], (edit s) => die_and_wait(edit s, true))
  expect rounded(supplied.totals()) == "-3.791759 0.000000"
}

test "a supplied log probability that isn't finite fails the run, even if that's caught" {
  (bad, is_kept) = (each(F64.nan(), F64.infinity(), -F64.infinity()), each(false, true))
  run = run_with([], (edit s) => if is_kept { _ = (s.int("n", 1, 1), s.float("x", 1.0, 1.0)) })
  expect problem_with(
    run,
    [],
    (edit s) => s.custom_int("n", _ => true, (edit _) => 1, _ => bad) catch _ { 0 },
  ) == Problem { name: "n", reason: :bad_log_probability }
  expect problem_with(
    run,
    [],
    (edit s) => s.custom_float("x", _ => true, (edit _) => 1.0, _ => bad),
  ) == Problem { name: "x", reason: :bad_log_probability }
}

test "a custom distribution isn't asked about a value that it doesn't allow" {
  run = run_with([], (edit s) => s.int("n", 5, 5))
  expect problem_with(
    run,
    [],
    (edit s) => s.custom_int("n", n => n == 0, (edit _) => 0, n => [0.0][n]),
  ) is none
}

test "options that differ in just one letter don't add up" {
  size = each(1..20)
  text = "a".repeat(size)
  others = List.filled_by(size, at => text[..at] + "b" + text[at + 1..])
  expect six_places(:one_of(others + [text, text]), :text(text))
    == (2.0 / F64(size + 2)).ln().to_fixed(6)
}
