// A lock on a group, a section or the whole run, in an edit that also sets or redraws.
import random { Rng }
import reruns { Problem, Run, Scope, Step }

import /test/common { run_with }
import ./helpers { problem_with }
import ./programs { Op, perform, random_ops }

fn village(edit scope: Scope) -> List<Int> {
  List.filled_by(scope.int("houses", 1, 5), i => scope.int("house {i}", 1, 100))
}

fn world(edit scope: Scope) -> List<Int> { scope.section("village", village) }

fn maybe_world(edit scope: Scope) -> List<Int> {
  if scope.int("count", 0, 1) == 1 { world(edit scope) } else { [] }
}

fn after(run: Run, steps: [Step], procedure: fn(edit Scope) -> List<Int> fails Problem) -> Run {
  var rng = random.new(1)
  run.replay(steps, edit rng, procedure).run
}

fn houses(count: Int) -> Step { :set("village/houses", :int(count)) }

fn three_houses() -> Run { run_with([houses(3)], world) }

fn locks(run: Run) -> List<Bool> { run.choices().map(choice => choice.is_locked) }

fn locks_after(steps: [Step]) -> List<Bool> { locks(after(three_houses(), steps, world)) }

fn not_reached(name: Str) -> Problem { Problem { name, reason: :locked_not_reached } }

test "a village that's redrawn and locked in one edit is the same as in two" {
  (redraw, lock) = (Step.redraw(each("village", "")), Step.lock(each("village", "")))
  for seed in 0..1000 {
    var rng = random.new(seed)
    recorded = reruns.record(edit rng, world).run
    var twin = copy rng
    at_once = recorded.replay([redraw, lock], edit rng, world)
    in_turn = recorded.replay([redraw], edit twin, world).run.replay([lock], edit twin, world)
    expect not locks(at_once.run).has(false)
    expect at_once.run.choices() == in_turn.run.choices() and rng.next() == twin.next()
    expect after(at_once.run, at_once.undo, world).choices() == recorded.choices()
  }
}

test "a wide lock after a set locks the choices that the edit adds" {
  var rng = random.new(2)
  grown = three_houses().replay([houses(4), :lock("village")], edit rng, world)
  expect locks(grown.run) == [true; 5]
  expect grown.changed.map(change => change.name) == ["village/houses"]
  expect grown.added.map(choice => choice.name) == ["village/house 3"]

  expect locks_after([houses(4), :lock("village"), :unlock("village")]) == [false; 5]
  expect locks_after([houses(4), :lock(""), :unlock("village")]) == [false; 5]
  expect locks_after([houses(4), :lock("village"), :set("village/house 3", :int(7))]) == [true; 5]
}

test "a wide lock doesn't cover what's added if it comes first, or in an earlier edit" {
  grow: List<Step> = [:unlock("village/houses"), houses(4)]
  expect locks_after([Step.lock("village")].list() + grow) == [false, true, true, true, false]

  locked = after(three_houses(), [houses(3), :lock("village")], world)
  expect locks(after(locked, grow, world)) == [false, true, true, true, false]
}

test "a choice that a wide redraw freed, and only wide locks hold, can be dropped" {
  var rng = random.new(2)
  last = "village/house 2"
  shrink: List<Step> = [:redraw("village"), houses(2), :lock("village")]
  shrunk = three_houses().replay(shrink, edit rng, world)
  expect locks(shrunk.run) == [true; 3] and shrunk.dropped.map(choice => choice.name) == [last]
  expect locks_after([:redraw("village"), :lock(last), :unlock(last), houses(2), :lock("")])
    == [true; 3]

  expect problem_with(after(three_houses(), [:lock(last)], world), shrink, world)
    == not_reached(last)
  binding: List<Step> = each(
    [houses(2), :lock("village")],
    [:redraw("village"), houses(2), :lock("village"), :lock(last)],
    [:redraw("village"), houses(2), :lock(last), :lock("village")],
    [:redraw(last), houses(2), :lock("village")],
  )

  expect problem_with(three_houses(), binding, world) == not_reached(last)
}

test "a locked section has to be reached itself" {
  run = run_with([:set("count", :int(1))], maybe_world)
  clear: List<Step> = [:redraw(""), :set("count", :int(0))]
  binding: List<Step> =
    each([:lock("village")], [:lock("village"), :lock("")], [:lock(""), :lock("village")])
  expect problem_with(run, clear + binding, maybe_world) == not_reached("village/houses")

  loose: List<Step> = each([:lock("")], [:lock("village"), :unlock("village"), :lock("")])
  expect after(run, clear + loose, maybe_world).choices()
    == [reruns.Choice { name: "count", value: :int(0), is_locked: true }]
}

// The choices that some edits leave, and the next random number. Returns none if one fails.
fn outcome(
  take run: Run,
  edits: [List<Step>],
  take rng: Rng,
  ops: [Op],
) -> (List<reruns.Choice>, u64)? {
  for steps in edits {
    run = run.replay(steps, edit rng, (edit s) => perform(edit s, ops)).run catch _ { return none }
  }

  (run.choices(), rng.next())
}

test "redrawing any group or section and locking it is the same in one edit as in two" (seed: Int) {
  var rng = random.new(seed)
  ops = random_ops(edit rng, 4, brittle_share: 0.0)
  recorded = reruns.record(edit rng, (edit s) => perform(edit s, ops)).run
  held = recorded.choices().filter(_ => rng.chance(0.1)).map(choice => Step.lock(choice.name))
  run = recorded.replay(held, edit rng, (edit s) => perform(edit s, ops)).run

  var scopes = Set<Text>()
  for choice in run.choices() {
    parts = choice.name.split('/').list()
    for depth in 0..parts.size { scopes.add(parts[..depth].join("/")) }
  }

  for name in scopes {
    expect outcome(run, [[:redraw(name), :lock(name)]], rng, ops)
      == outcome(run, [[:redraw(name)], [:lock(name)]], rng, ops)
  }
}
