import json
import random
import reruns { Problem, Run, Scope, Step, Value }

import /test/common { empty_run, run_with }
import ./helpers { problem_with, rounded, survey }
import ./kinds { Distribution, observe }

fn model(edit scope: Scope) -> F64 { survey(edit scope, [4.0, 5.0, 6.0]) }
fn at_five() -> Run { run_with([:set("mean", :float(5.0))], model) }

test "choices and observations have separate totals" {
  expect rounded(at_five().totals()) == "-5.138283 -3.756816"
  expect rounded(at_five().totals_of("data/y 1")) == "0.000000 -0.918939"
}

test "a skipped section's observations still count" {
  var rng = random.new(each(0..5))
  redrawn = at_five().replay([:redraw("other")], edit rng, model)
  expect redrawn.ran == ["other"] and redrawn.run.totals() == at_five().totals()

  locked = at_five().replay([:lock("")], edit rng, model)
  expect locked.ran == [] and locked.run.totals() == at_five().totals()
}

test "observations aren't saved, and a replay brings them back" {
  var rng = random.new(1)
  loaded = json.decode_strict<Run>(json.encode(at_five()))
  expect rounded(loaded.totals()) == "unknown unknown" and loaded.totals_of("data/y 1") is none

  again = loaded.replay([], edit rng, model)
  expect again.run.totals() == at_five().totals() and again.added == []
}

test "an observation isn't listed, added or dropped" {
  var rng = random.new(1)
  expect at_five().choices().size == 2 and at_five().get("data/y 1") is none
  values = List.filled(each(0, 9), 1.0)
  other = at_five().replay([], edit rng, (edit s) => survey(edit s, values))
  expect other.added == [] and other.dropped == [] and other.changed == [] and other.undo == []
}

test "no step can name an observation" {
  name = "data/y 1"
  problem =
    try problem_with(at_five(), [each(Step.lock(name), :unlock(name), :redraw(name))], model)
  expect "{problem}" == `"data/y 1" isn't in the run`
  expect problem_with(at_five(), [:set(name, :float(5.0))], model)
    == Problem { name, reason: :set_not_reached }
}

test "an observation doesn't stand in for a locked choice" {
  run = run_with([:set("k", :int(2)), :lock("k")], (edit s) => s.int("k", 1, 3))
  expect problem_with(run, [], (edit s) => s.observe_int("k", 2, 1, 3))
    == Problem { name: "k", reason: :locked_not_reached }
}

fn problem_of(procedure: fn(edit Scope) fails Problem) -> Problem? {
  // Catching the problem mustn't save the run.
  problem_with(empty_run(), [], (edit s) => procedure(edit s) catch _ {})
}

test "an observation's name fails as a choice's does" {
  name = each("", "a/b")
  expect problem_of((edit s) => s.observe_int(name, 1, 1, 6)) == Problem { name, reason: :bad_name }

  uses = each([true, true], [true, false], [false, true])
  expect problem_of((edit s) => {
    for is_observed in uses {
      if is_observed { s.observe_int("x", 1, 1, 6) } else { _ = s.int("x", 1, 6) }
    }
  }) == Problem { name: "x", reason: :duplicate_name }
}

test "an observation's senseless parameters fail the run" {
  cases: List<(Distribution, Value)> = [
    (:int(1, 0), :int(1)),
    (:float(0.0, F64.infinity()), :float(1.0)),
    (:normal(0.0, -1.0), :float(0.0)),
    (:chance(F64.nan()), :bool(true)),
    (:one_of([]), :text("a")),
    (:weighted([("a", 0.0)]), :text("a")),
    (:weighted([("a", 2.0), ("b", -1.0)]), :text("a")),
    (:even(-1), :int(0)),
  ]

  for (from, value) in cases {
    expect problem_of((edit s) => observe(edit s, "x", from, value))
      == Problem { name: "x", reason: :nothing_allowed }
  }
}

test "an observed value that isn't allowed has minus infinity" {
  cases: List<(Distribution, Value)> = [
    (:int(1, 6), :int(7)),
    (:float(0.0, 1.0), :float(F64.nan())),
    (:normal(0.0, 0.0), :float(1.0)),
    (:normal(0.0, 1.0), :float(F64.infinity())),
    (:chance(0.0), :bool(true)),
    (:one_of(["aba"]), :text("aca")),
    (:weighted([("a", 0.0), ("b", 1.0)]), :text("a")),
    (:even(2), :int(1)),
  ]

  var rng = random.new(1), twin = random.new(1)
  for (from, value) in cases {
    run = reruns.record(edit rng, (edit s) => observe(edit s, "x", from, value)).run
    expect run.totals().observations == -F64.infinity() and rng.next() == twin.next()
  }
}

fn observe_wait(edit scope: Scope, name: Str, wait: F64, log_density: F64?) {
  scope.observe_custom_float(name, wait, x => x >= 0.0, (edit _) => 1.0, _ => log_density)
}

test "a custom observation's log density has to be finite" {
  bad = each(F64.nan(), F64.infinity(), -F64.infinity())
  expect problem_of((edit s) => observe_wait(edit s, "x", 1.0, bad))
    == Problem { name: "x", reason: :bad_log_probability }
  expect problem_of((edit s) => observe_wait(edit s, "x", -1.0, bad)) is none
}

fn total_with_impossible(log_density: F64?) -> F64? {
  run_with([], (edit s) => {
    for i, wait in [1.0, 1.0, -1.0] { observe_wait(edit s, "{i}", wait, log_density) }
  }).totals().observations
}

test "minus infinity outweighs anything but an unknown" {
  expect total_with_impossible(F64.max_value()) == -F64.infinity()
  expect total_with_impossible(none) is none
}
