import random
import reruns { Problem, Reason, Run, Scope, Step, Value }

import /test/common { run_with }
import ./helpers { known_street, problem_with, street }

fn floors_after(steps: [Step]) -> List<Int> {
  var rng = random.new(2)
  known_street().replay(steps, edit rng, street).result
}

fn is_refused(steps: [Step], name: Str, reason: Reason) -> Bool {
  problem_with(known_street(), steps, street) == Problem { name, reason }
}

fn every_kind(edit s: Scope) -> Text {
  numbers = "{s.int("a", 1, 99)} {s.float("b", 0.0, 1.0)} {s.normal("c", 0.0, 1.0)}"
  others =
    "{s.chance("d", 0.5)} {s.one_of("e", ["x", "y"])} {s.weighted("f", [("x", 1.0), ("y", 2.0)])}"
  "{numbers} {others}"
}

test "an unedited replay gives the same result, and uses no random numbers" (seed: Int) {
  var rng = random.new(seed)
  first = reruns.record(edit rng, every_kind)
  var twin = copy rng
  again = first.run.replay([], edit rng, every_kind)
  expect again.result == first.result and again.run.choices() == first.run.choices()
  expect rng.next() == twin.next()
}

test "setting or redrawing one choice keeps the rest" {
  var twin = random.new(2)
  expect floors_after([:set("house 1/floors", :int(7))]) == [100, 7, 800]
  expect floors_after([:redraw(each("house 1", "house 1/floors"))])
    == [100, twin.between(1, 900), 800]
}

test "only a choice that's new or no longer allowed is drawn" {
  var twin = random.new(2)
  expect floors_after([:set("limit", :int(500)), :set("houses", :int(4))])
    == [100, 500, twin.between(1, 500), twin.between(1, 500)]
}

test "a choice that's set has to be reached and allowed" {
  expect floors_after([:set("house 3/floors", :int(7)), :set("houses", :int(4))])
    == [100, 500, 800, 7]
  name = each("house 3/floors", "house 0", "limit/x", "typo")
  expect is_refused([:set(name, :int(7))], name, :set_not_reached)
  expect is_refused(
    [:set("houses", each(Value.int(6), :float(3.0), :text("3")))],
    "houses",
    :set_not_allowed,
  )
}

test "a step has to name something" {
  name = each("typo", "house 3", "house 0/typo", "limit/x")
  expect is_refused([each(Step.lock(name), :unlock(name), :redraw(name))], name, :unknown_name)
}

test "a malformed name is refused" {
  name = each("", "/", "house 0/", "a//b")
  expect is_refused([:set(name, :int(1))], name, :bad_name)
  deep = "a/".repeat(100_000) + "a"
  expect is_refused([:set(deep, :int(1))], deep, :too_deep)
}

test "a locked choice that becomes impossible fails a later edit, and is named" {
  var rng = random.new(2)
  run = known_street().replay([:lock("house 2")], edit rng, street).run
  name = "house 2/floors"
  expect problem_with(run, [:set("limit", :int(799))], street)
    == Problem { name, reason: :locked_not_allowed }
  expect problem_with(run, [:set("houses", :int(2))], street)
    == Problem { name, reason: :locked_not_reached }
  expect problem_with(run, [:set("limit", :int(800))], street) is none
  expect problem_with(run, [:set("houses", :int(2)), :unlock(name)], street) is none

  // The procedure can't get around the lock by catching the failure.
  expect problem_with(run, [:set("limit", :int(799))], (edit s) => street(edit s) catch _ {
    List<Int>()
  }) == Problem { name, reason: :locked_not_allowed }
}

test "a locked choice can't be set or redrawn, and a wider redraw passes over it" {
  name = "house 1/floors"
  expect is_refused([:lock(name), each(Step.set(name, :int(7)), :redraw(name))], name, :locked)
  expect floors_after([:lock(name), :set(name, :int(500))]) == [100, 500, 800]
  expect floors_after([:lock(name), :unlock(name), :set(name, :int(7))]) == [100, 7, 800]

  var twin = random.new(2)
  expect floors_after([:lock(""), :unlock("house 2"), :redraw("")])
    == [100, 500, twin.between(1, 900)]
}

test "an option is kept by its text, and an outcome with no chance isn't kept" (seed: Int) {
  var rng = random.new(seed)
  oak = run_with([:set("x", :text("oak"))], (edit s) => s.one_of("x", ["ash", "oak"]))
  expect oak.replay([], edit rng, (edit s) => s.one_of("x", ["oak", "elm", "fir"])).result == "oak"
  expect oak.replay([], edit rng, (edit s) => s.one_of("x", ["ash"])).result == "ash"
  expect oak.replay([], edit rng, (edit s) => s.weighted("x", [("oak", 1e-9), ("elm", 1.0)])).result
    == "oak"
  expect oak.replay([], edit rng, (edit s) => s.weighted("x", [("oak", 0.0), ("elm", 1.0)])).result
    == "elm"

  side = each(true, false)
  coin = run_with([:set("x", :bool(side))], (edit s) => s.chance("x", 0.5))
  expect coin.replay([], edit rng, (edit s) => s.chance("x", each(0.001, 0.999))).result == side
  expect coin.replay([], edit rng, (edit s) => s.chance("x", if side { 0.0 } else { 1.0 })).result
    != side

  three = run_with([:set("x", :float(3.0))], (edit s) => s.normal("x", 0.0, 1.0))
  expect three.replay([], edit rng, (edit s) => s.normal("x", 100.0, 0.1)).result == 3.0
  expect three.replay([], edit rng, (edit s) => s.normal("x", 100.0, 0.0)).result == 100.0
  expect three.replay([], edit rng, (edit s) => s.float("x", 0.0, 3.0)).result == 3.0
  expect three.replay([], edit rng, (edit s) => s.float("x", 0.0, 2.0)).result <= 2.0
  expect problem_with(
    three,
    [:set("x", :float(each(0.0 / 0.0, F64.infinity())))],
    (edit s) => s.normal("x", 0.0, 1.0),
  ) == Problem { name: "x", reason: :set_not_allowed }
}
