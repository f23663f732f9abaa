// A procedure can start a second run, and exchange that one's Scope for its own.
import json
import random
import reruns { Problem, Run, Scope, Step }

import /test/common { empty_run }
import ./helpers { problem_with }

fn x(edit scope: Scope) -> Int { scope.int("x", 1, 1_000_000) }

fn locked_run(procedure: fn(edit Scope) -> Int fails Problem) -> Run {
  var rng = random.new(5)
  reruns.record(edit rng, procedure).run.replay([:lock("")], edit rng, procedure).run
}

fn second_run(edit scope: Scope, swaps: Int) -> Int {
  var rng = random.new(1)
  reruns.record(edit rng, (edit other) => {
    for _ in 0..swaps { swap(edit scope, edit other) }
    0
  }).result
}

fn swapped_x(edit scope: Scope, catches: Bool) -> Int {
  _ = second_run(edit scope, 1) catch problem {
    if not catches { fail problem }
  }

  x(edit scope)
}

test "a replay fails if its procedure swaps its Scope, and keeps my random numbers" {
  var rng = random.new(1), twin = random.new(1)
  catches = each(false, true)
  expect locked_run(x).replay([], edit rng, (edit s) => swapped_x(edit s, catches)) fails Problem {
    name: "",
    reason: :swapped_scope,
  }

  expect rng.next() == twin.next()
}

test "a swap inside a group or a section fails the run, whatever is caught" {
  run = locked_run((edit s) => s.group("g", x))
  (catches, is_group) = (each(false, true), each(false, true))
  expect problem_with(run, [], (edit s) => {
    if is_group {
      s.group("g", (edit g) => swapped_x(edit g, catches)) catch _ { 0 }
    } else {
      s.section_with("g", swapped_x, catches) catch _ { 0 }
    }
  }) == Problem { name: "g", reason: :swapped_scope }
}

data Gone {}

test "a recording reports a swap in place of the procedure's own failure" {
  var rng = random.new(2)
  expect reruns.record(edit rng, (edit s) => {
    if swapped_x(edit s, true) > 0 { fail Gone {} }
    0
  }) fails Problem { name: "", reason: :swapped_scope }
}

fn x_after_second_run(edit scope: Scope, swaps: Int) -> Int {
  second_run(edit scope, swaps) + x(edit scope)
}

test "a second run that ends with its own Scope is allowed, even in a section" {
  var rng = random.new(1)
  swaps = each(0, 2)
  run = locked_run((edit s) => x(edit s) + s.group("g", x))
  replay = run.replay([], edit rng, (edit s) => {
    x_after_second_run(edit s, swaps) + s.section_with("g", x_after_second_run, swaps)
  })

  expect replay.run.choices() == run.choices()
}

// The scope that `tour` is in at each of its stops.
const stops: List<Text> = ["", "g", "g", "h", ""]

fn tour(edit scope: Scope, stop: Int, visit: fn(edit Scope)) -> Int {
  if stop == 0 { visit(edit scope) }
  _ = x(edit scope) catch _ {}
  scope.group("g", (edit g) => {
    if stop == 1 { visit(edit g) }
    _ = g.section("s", x)
    if stop == 2 { visit(edit g) }
  }) catch _ {}

  scope.group("h", (edit h) => if stop == 3 { visit(edit h) }) catch _ {}
  if stop == 4 { visit(edit scope) }
  0
}

fn toured(run: Run, steps: [Step]) -> Run {
  var rng = random.new(5)
  run.replay(steps, edit rng, (edit s) => tour(edit s, 0, (edit _) => {})).run
}

// Runs that differ in as little as a value, a lock, or how often they've been replayed.
fn relatives() -> List<Run> {
  empty = empty_run()
  first = toured(empty, [])
  edits: List<List<Step>> = [
    [],
    [:lock("")],
    [:lock("g")],
    [:set("g/s/x", :int(1))],
    [:set("g/s/x", :int(1)), :lock("g")],
    [:set("g/s/x", :int(2)), :lock("g")],
  ]

  edited = edits.map(steps => toured(first, steps))
  loaded = edited.map(run => json.decode_strict<Run>(json.encode(run)))
  [empty, first].list() + edited + loaded
}

// How a replay starts, and where it swaps.
data Trip { run: Int, steps: List<Step>, seed: Int, stop: Int }

fn Trip.varied(take self, edit rng: random.Rng, run_count: Int) -> Trip {
  edits: List<List<Step>> = [[], [:lock("")], [:redraw("")], [:redraw(""), :lock("")]]
  if rng.chance(0.5) { @run = rng.below(run_count) }
  if rng.chance(0.3) { @steps = edits[rng.below(edits.size)] }
  if rng.chance(0.3) { @seed = rng.below(2) }
  if rng.chance(0.5) { @stop = rng.below(stops.size) }
  self
}

test "no swap loses a lock, and one fails unless the two Scopes began alike" (seed: Int) {
  var dice = random.new(seed), mine = Trip { run: 3, steps: [], seed: 0, stop: 0 }
  runs = relatives()
  for _ in 0..50 {
    mine = mine.varied(edit dice, runs.size)
    other = mine.varied(edit dice, runs.size)
    began_alike =
      Trip { ..other, stop: mine.stop } == mine and stops[mine.stop] == stops[other.stop]

    var rng = random.new(mine.seed), other_rng = random.new(other.seed)
    replay = runs[mine.run].replay(
      mine.steps,
      edit rng,
      (edit s) => tour(edit s, mine.stop, (edit ours) => {
        _ = runs[other.run].replay(other.steps, edit other_rng, (edit t) => {
          tour(edit t, other.stop, (edit theirs) => swap(edit ours, edit theirs))
        }) catch _ {}
      }),
    ) catch problem {
      expect began_alike or problem == Problem { name: stops[mine.stop], reason: :swapped_scope }
      continue
    }

    for choice in runs[mine.run].choices() {
      if choice.is_locked { expect replay.run.get(choice.name) == choice }
    }

    expect began_alike
  }
}
