// What becomes of a choice, locked or not, when an edit to an earlier one rules it out.
import random
import reruns { Choice, Problem, Run, Scope, Step }

import ./helpers { problem_with }

fn town(edit scope: Scope) -> Int {
  most = scope.int("most", 10, 50)
  scope.group("north", (edit north) => north.int("houses", 1, most))
}

test "a lock on a group holds until its choice's range leaves the value out" (seed: Int) {
  var rng = random.new(seed)
  steps: List<Step> = [:set("most", :int(50)), :set("north/houses", :int(40)), :lock("north")]
  run = reruns.record(edit rng, town).run.replay(steps, edit rng, town).run
  expect run.replay([:set("most", :int(40))], edit rng, town).result == 40
  expect problem_with(run, [:set("most", :int(39))], town)
    == Problem { name: "north/houses", reason: :locked_not_allowed }
}

fn village(edit scope: Scope) -> Int { scope.int("houses", 1, 1_000_000) }

fn villages(edit scope: Scope) -> List<Int> {
  List.filled_by(scope.int("count", 3, 4), i => scope.section("village {i}", village))
}

const last_houses = "village 3/houses"

// A run with four villages, the last of which is locked. A lock has to name something that the run
// already has, so the first edit makes sure of "village 3".
fn four_villages(seed: Int) -> Run {
  var rng = random.new(seed)
  recorded = reruns.record(edit rng, villages).run
  run = recorded.replay([:set("count", :int(4))], edit rng, villages).run
  run.replay([:set("count", :int(4)), :lock("village 3")], edit rng, villages).run
}

test "a locked choice that's no longer reached fails the edit, unless it's unlocked" (seed: Int) {
  var rng = random.new(1)
  four = four_villages(seed)
  expect problem_with(four, [:set("count", :int(3))], villages)
    == Problem { name: last_houses, reason: :locked_not_reached }
  three = four.replay([:unlock("village 3"), :set("count", :int(3))], edit rng, villages)
  expect three.dropped.map(choice => choice.name) == [last_houses]
}

test "a dropped choice is drawn afresh, but an undo brings back its value and lock" (seed: Int) {
  var rng = random.new(1), twin = random.new(1)
  four = four_villages(seed)
  three = four.replay([:unlock("village 3"), :set("count", :int(3))], edit rng, villages)

  regrown = three.run.replay([:set("count", :int(4))], edit rng, villages)
  expect regrown.added == [Choice { name: last_houses, value: :int(twin.between(1, 1_000_000)) }]

  undone = three.run.replay(three.undo, edit rng, villages)
  expect undone.run.choices() == four.choices() and undone.run.get(last_houses)?.is_locked == true
}
