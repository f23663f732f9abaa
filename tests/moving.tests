// What a single move does. How often it accepts is left to the scripts test/bias_*.stet.
import json
import random
import reruns { Move, Problem, Proposal, Run, Scope }

import /test/common { empty_run, run_with }
import ./helpers { die_and_wait, survey }

// Makes a move, and expects the random numbers to move on just if it doesn't fail.
fn moved<T: Owned, E>(
  run: Run,
  proposal: Proposal,
  procedure: fn(edit Scope) -> T fails Problem | E,
  seed: Int = 1,
) -> Move<T> fails Problem | E {
  var rng = random.new(seed), twin = random.new(seed)
  move = run.move(proposal, edit rng, procedure) catch failure {
    expect rng.next() == twin.next()
    fail failure
  }

  expect rng.next() != twin.next()
  move
}

fn changes_nothing<T: Owned>(move: Move<T>) -> Bool {
  move.added == [] and move.dropped == [] and move.changed == [] and move.undo == []
}

test "a move works on a loaded run, with new data" (seed: Int) {
  run = run_with([:set("mean", :float(5.0))], (edit s) => survey(edit s, [4.0]))
  loaded = json.decode_strict<Run>(json.encode(run))
  move = moved(loaded, :redraw("mean"), (edit s) => survey(edit s, [-5.0]), seed)
  same = run_with([:set("mean", :float(move.result))], (edit s) => survey(edit s, [-5.0]))
  expect move.run.totals() == same.totals() and move.ran == ["data", "other"]
  expect move.is_accepted != changes_nothing(move)
}

type Trouble =
  | lock_not_allowed
  | lock_not_reached
  | rejection
  | empty_choice
  | empty_observation
  | bad_name
  | no_density
  | own

data Gone {}

// It runs into trouble unless "n" is 0, which a redraw all but never gives.
fn troubled(edit scope: Scope, trouble: Trouble) -> Int {
  n = scope.int("n", 0, Int.max_value())
  if n > 0 {
    match trouble {
      :lock_not_allowed => return scope.int("held", 2, 2)
      :lock_not_reached => return n
      :rejection => fail scope.rejection("no")
      :empty_choice => _ = scope.int("x", 1, 0)
      :empty_observation => scope.observe_int("x", 1, 1, 0)
      :bad_name => _ = scope.int("", 1, 1)
      :no_density =>
        scope.group("g", (edit g) => g.observe_custom_int("x", 1, _ => true, (edit _) => 1))
      :own => fail Gone {}
    }
  }

  _ = scope.int("held", 1, 1)
  n
}

fn untroubled() -> Run {
  run_with(
    [:set("held", :int(1)), :lock("held")],
    (edit s) => s.int("n", 0, 0) + s.int("held", 1, 1),
  )
}

test "an impossible proposal is refused, even from an impossible run" {
  (trouble, seen) = (each(Trouble.all[..5]), each(1, 7))
  move = moved(untroubled(), each(:redraw("n"), :vary("n")), (edit s) => {
    s.observe_int("seen", seen, 1, 6)
    troubled(edit s, trouble)
  })

  expect not move.is_accepted and move.result == 0 and changes_nothing(move)
}

test "any other failure of the proposal fails the move" {
  expect moved(untroubled(), :redraw("n"), (edit s) => troubled(edit s, :own)) fails Gone {}
  expect moved(untroubled(), :redraw("n"), (edit s) => troubled(edit s, :bad_name)) fails Problem {
    reason: :bad_name,
    ..,
  }

  expect moved(
    untroubled(),
    :redraw("n"),
    (edit s) => troubled(edit s, :no_density),
  ) fails Problem { name: "g/x", reason: :unknown_log_probability }
}

test "a move fails if the unedited replay does" {
  expect moved(untroubled(), :redraw("n"), (edit s) => s.int("n", 0, 9)) fails Problem {
    name: "held",
    reason: :locked_not_reached,
  }
}

test "a move fails on a locked or unknown name" {
  run = run_with([:set("mean", :float(5.0)), :lock("mean")], (edit s) => survey(edit s, [4.0]))
  (name, reason) = each(
    ("mean", reruns.Reason.locked),
    ("data/y 0", :unknown_name),
    ("typo", :unknown_name),
    ("data/", :bad_name),
  )
  proposal = each(Proposal.redraw(name), :nudge(name, 1e-300), :vary(name))
  _ = moved(run, proposal, (edit s) => survey(edit s, [4.0])) catch problem {
    expect problem == Problem { name, reason }
    return
  }

  panic("the move should have failed")
}

test "a move fails on an unknown log probability, whatever it proposes" {
  run = run_with([], (edit s) => die_and_wait(edit s, false))
  expect moved(
    run,
    :redraw(each("die", "wait")),
    (edit s) => die_and_wait(edit s, false),
  ) fails Problem { name: "wait", reason: :unknown_log_probability }
}

// A redraw all but always makes "n" smaller, so "k" is drawn again. Going back would keep that.
// It also makes a 0 possible to see, but not a 7.
fn one_way(edit scope: Scope, seen: Int) {
  n = scope.int("n", 1, Int.max_value())
  _ = scope.section_with("inner", up_to, n)
  _ = scope.normal("far", 0.0, 1.0)
  scope.observe_int("seen", seen, if n == Int.max_value() { 1 } else { 0 }, 6)
}

fn up_to(edit scope: Scope, n: Int) -> Int { scope.int("k", 1, n) }

test "a proposal with no way back is accepted only if less of it is impossible" {
  (far, seen) = (each(0.0, 1e200), each(0, 1, 7))
  most = reruns.Value.int(Int.max_value())
  run = run_with(
    [:set("n", most), :set("inner/k", most), :set("far", :float(far))],
    (edit s) => one_way(edit s, seen),
  )
  expect moved(run, :redraw("n"), (edit s) => one_way(edit s, seen)).is_accepted == (seen == 0)
}

fn annex(edit scope: Scope, is_at_zero: Bool) {
  n = scope.int("n", 0, Int.max_value())
  if (n == 0) == is_at_zero { _ = scope.section_with("annex", up_to, Int.max_value()) }
}

test "a section that the unedited replay drops and the proposal brings back is compared" {
  run = run_with([:set("n", :int(0))], (edit s) => annex(edit s, true))
  move = moved(run, :redraw("n"), (edit s) => annex(edit s, false))
  expect move.changed.map(change => change.name) == ["n", "annex/k"] and move.added == []

  var rng = random.new(1)
  expect move.run.replay(move.undo, edit rng, (edit s) => annex(edit s, true)).run.choices()
    == run.choices()
}

fn waiting(edit scope: Scope) -> F64 { scope.group("g", (edit g) => die_and_wait(edit g, true)) }

test "only a float can be nudged, and by a deviation that's positive and finite" {
  run = run_with([], waiting)
  expect moved(run, :nudge("g/die", 1.0), waiting) fails Problem {
    name: "g/die",
    reason: :not_a_float,
  }

  expect moved(run, :nudge(each("g", ""), 1.0), waiting) fails Problem { reason: :not_a_float, .. }

  bad = each(0.0, -1.0, F64.nan(), F64.infinity())
  expect moved(run, :nudge("g/wait", bad), waiting) fails Problem {
    name: "g/wait",
    reason: :bad_deviation,
  }
}

test "a nudge that's out of range, or overflows, is refused" {
  move = moved(run_with([], waiting), :nudge("g/wait", F64.max_value()), waiting, each(0..50))
  expect not move.is_accepted and changes_nothing(move)
}

test "a move that varies a choice with no other value refuses, even from an impossible run" {
  seen = each(1, 7)
  move = moved(run_with([], (edit s) => s.int("die", 4, 4)), :vary("die"), (edit s) => {
    s.observe_int("seen", seen, 1, 6)
    s.int("die", 4, 4)
  })

  expect not move.is_accepted and move.result == 4 and changes_nothing(move)
}

// The observation outweighs odds that a float can't tell from certainty.
fn long_shot(edit scope: Scope) -> Bool {
  is_won = scope.weighted("text", [("a", 1e18), ("b", 1.0)]) == "b" or scope.chance("coin", 1e-18)
  scope.observe_chance("seen", true, if is_won { 1.0 } else { 1e-19 })
  is_won
}

test "a move can vary a choice away from a value that's all but certain" {
  (run, name) = (run_with([], long_shot), each("text", "coin"))
  wins = List.filled_by(1000, seed => moved(run, :vary(name), long_shot, seed).result)
  expect wins.count(is_won => is_won) >= 900
}

test "a move varies the value that its unedited replay has" {
  run = run_with([], (edit s) => s.int("die", 9, 9))
  var accepted = 0
  for seed in 0..1000 {
    var rng = random.new(seed)
    unedited = run.replay([], edit rng, (edit s) => s.int("die", 1, 2)).result
    move = moved(run, :vary("die"), (edit s) => s.int("die", 1, 2), seed)
    expect move.result == if move.is_accepted { 3 - unedited } else { unedited }
    accepted += Int(move.is_accepted)
  }

  expect accepted >= 900
}

test "a move with nothing to pick refuses" {
  var rng = random.new(1)
  locked = run_with([], waiting).replay([:lock("")], edit rng, waiting).run
  expect not moved(locked, :redraw_one, waiting).is_accepted
  expect not moved(empty_run(), :redraw_one, (edit _) => 0).is_accepted
}

fn lopsided(edit scope: Scope, depth: Int) fails Problem {
  scope.observe_int("seen", 1, 1, 6)
  _ = scope.float("a", 0.0, 1.0)
  if depth > 0 { scope.section_with("s", lopsided, depth - 1) }
  _ = scope.float("b", 0.0, 1.0)
}

test "a move picks evenly among the unlocked choices, however they're nested" {
  var rng = random.new(1), counts = Map<Text, Int>()
  run = run_with([], (edit s) => lopsided(edit s, 2))
    .replay([:lock("s/a")], edit rng, (edit s) => lopsided(edit s, 2)).run
  for _ in 0..5000 {
    counts.increment(
      run.move(:redraw_one, edit rng, (edit s) => lopsided(edit s, 2)).changed[0].name
    )
  }

  expect counts.keys().sorted() == ["a", "b", "s/b", "s/s/a", "s/s/b"]
  expect counts.all((_, count) => 900 < count < 1100)
}

fn village(edit scope: Scope) {
  for i in 0..scope.int("houses", 1, 5) { _ = scope.int("house {i}", 1, 100) }
}

fn world(edit scope: Scope) { scope.section("village", village) }

test "a run that's all locked stays as it is" {
  var rng = random.new(1)
  locked = run_with([], world).replay([:lock("")], edit rng, world).run
  expect not moved(locked, :redraw_one, world).is_accepted
  expect changes_nothing(moved(locked, :redraw("village"), world))
  _ = moved(locked, :redraw("village/houses"), world) catch problem {
    expect "{problem}" == `"village/houses" is locked, so it can't be set or redrawn`
    return
  }

  panic("the move should have failed")
}

fn three_dice(edit scope: Scope, last_faces: Int) {
  for (name, faces) in [("a", 6), ("b", 6), ("c", last_faces)] {
    _ = scope.section_with(name, up_to, faces)
  }
}

test "a move lists the sections of its unedited replay before those of its proposal" (seed: Int) {
  run = run_with([], (edit s) => three_dice(edit s, 6))
  move = moved(run, :redraw("a"), (edit s) => three_dice(edit s, 8), seed)
  expect move.is_accepted and move.ran == ["c", "a"]
}

// If "n" is 1, it passes on the failure of a second recording, whose choice has an empty range.
fn second_recording(edit scope: Scope, name: Str) {
  if scope.int("n", 0, 1) == 0 { return }

  var rng = random.new(1)
  _ = reruns.record(edit rng, (edit other) => other.int(name, 2, 1))
}

test "a move goes by a problem's reason, even if it comes from a second run" {
  run = run_with([:set("n", :int(0))], (edit s) => second_recording(edit s, "x"))
  expect not moved(run, :vary("n"), (edit s) => second_recording(edit s, "x")).is_accepted
  expect moved(run, :vary("n"), (edit s) => second_recording(edit s, "a/b")) fails Problem {
    name: "a/b",
    reason: :bad_name,
  }
}
