import random
import reruns { Change, Choice, Problem, Scope, Step }

import ./helpers { known_street, problem_with, street }

test "a replay lists what was added, dropped and changed" {
  var rng = random.new(2)
  longer = known_street().replay([:set("houses", :int(4)), :lock("limit")], edit rng, street)
  expect longer.added == [Choice { name: "house 3/floors", value: :int(longer.result[3]) }]
  expect longer.dropped == []
  expect longer.changed == [Change { name: "houses", before: :int(3), after: :int(4) }]

  lower =
    known_street().replay([:set("houses", :int(2)), :set("limit", :int(400))], edit rng, street)
  expect lower.added == []
  expect lower.dropped == [Choice { name: "house 2/floors", value: :int(800) }]
  expect lower.changed.map(change => change.name) == ["limit", "houses", "house 1/floors"]
}

test "an edit that changes nothing has nothing to undo" {
  var rng = random.new(2)
  same = known_street().replay([:set("houses", :int(3)), :unlock("")], edit rng, street)
  expect same.added == [] and same.dropped == [] and same.changed == [] and same.undo == []
}

test "an undo brings back values and locks with no random numbers, and its own undo is a redo" {
  var rng = random.new(2)
  first = known_street().replay([:lock("house 2")], edit rng, street)
  steps: List<Step> = each(
    [:unlock("house 2"), :set("houses", :int(1))],
    [:unlock("house 2"), :set("limit", :int(3)), :lock("limit")],
    [:unlock(""), :redraw("house 2"), :lock("")],
    [:set("houses", :int(5)), :set("house 4/floors", :int(9)), :lock("house 4")],
  )

  edited = first.run.replay(steps, edit rng, street)
  var twin = copy rng
  undone = edited.run.replay(edited.undo, edit rng, street)
  expect undone.result == first.result and undone.run.choices() == first.run.choices()
  redone = undone.run.replay(undone.undo, edit rng, street)
  expect redone.result == edited.result and redone.run.choices() == edited.run.choices()
  expect rng.next() == twin.next()
}

test "an undo doesn't override a lock that was added since" {
  var rng = random.new(2)
  edited = known_street().replay([:set("limit", :int(950))], edit rng, street)
  locked = edited.run.replay([:lock("limit")], edit rng, street)
  expect problem_with(locked.run, edited.undo, street) == Problem { name: "limit", reason: :locked }
}

// "x" is either a choice or a group.
fn shifting(edit scope: Scope) -> Int {
  if scope.chance("is_group", 0.5) {
    scope.group("x", (edit x) => x.int("y", 1, 99))
  } else {
    scope.int("x", 1, 99)
  }
}

test "an undo works where a choice became a group, or a group a choice" (is_group: Bool) {
  var rng = random.new(2)
  any_run = reruns.record(edit rng, shifting).run
  first = any_run.replay([:set("is_group", :bool(is_group))], edit rng, shifting)
  locked = first.run.replay([:lock("x")], edit rng, shifting)
  flipped =
    locked.run.replay([:unlock("x"), :set("is_group", :bool(not is_group))], edit rng, shifting)
  expect flipped.added.size == 1 and flipped.dropped.size == 1
  expect flipped.run.replay(flipped.undo, edit rng, shifting).run.choices() == locked.run.choices()
}

fn inverse(edit scope: Scope) -> F64 { 1.0 / scope.float("x", -1.0, 1.0) }

test "the sign of a zero counts as a change" {
  var rng = random.new(2)
  plus = reruns.record(edit rng, inverse).run.replay([:set("x", :float(0.0))], edit rng, inverse)
  minus = plus.run.replay([:set("x", :float(-0.0))], edit rng, inverse)
  expect minus.changed.size == 1
  expect minus.run.replay(minus.undo, edit rng, inverse).result == F64.infinity()
}
