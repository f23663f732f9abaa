// A procedure can start a second run, and exchange that one's Scope for its own.
import random
import reruns { Problem, Run, Scope, Step }

import ./helpers { problem_with }

fn x(edit scope: Scope) -> Int { scope.int("x", 1, 1_000_000) }

fn locked_run(procedure: fn(edit Scope) -> Int fails Problem) -> Run {
  var rng = random.new(5)
  reruns.record(edit rng, procedure).run.replay([:lock("")], edit rng, procedure).run
}

fn second_run(edit scope: Scope, swaps: Int) -> Int {
  var rng = random.new(1)
  reruns.record(edit rng, (edit other) => {
    for _ in 0..swaps { swap(edit scope, edit other) }
    0
  }).result
}

fn swapped_x(edit scope: Scope, catches: Bool) -> Int {
  _ = second_run(edit scope, 1) catch problem {
    if not catches { fail problem }
  }

  x(edit scope)
}

test "a replay fails if its procedure swaps its Scope, and keeps my random numbers" {
  var rng = random.new(1), twin = random.new(1)
  catches = each(false, true)
  expect locked_run(x).replay([], edit rng, (edit s) => swapped_x(edit s, catches)) fails Problem {
    name: "",
    reason: :swapped_scope,
  }

  expect rng.next() == twin.next()
}

test "a swap inside a group or a section fails the run, whatever is caught" {
  run = locked_run((edit s) => s.group("g", x))
  (catches, is_group) = (each(false, true), each(false, true))
  expect problem_with(run, [], (edit s) => {
    if is_group {
      s.group("g", (edit g) => swapped_x(edit g, catches)) catch _ { 0 }
    } else {
      s.section_with("g", swapped_x, catches) catch _ { 0 }
    }
  }) == Problem { name: "g", reason: :swapped_scope }
}

data Gone {}

test "a recording reports a swap in place of the procedure's own failure" {
  var rng = random.new(2)
  expect reruns.record(edit rng, (edit s) => {
    if swapped_x(edit s, true) > 0 { fail Gone {} }
    0
  }) fails Problem { name: "", reason: :swapped_scope }
}

fn x_after_second_run(edit scope: Scope, swaps: Int) -> Int {
  second_run(edit scope, swaps) + x(edit scope)
}

test "a second run that ends with its own Scope is allowed, even in a section" {
  var rng = random.new(1)
  swaps = each(0, 2)
  run = locked_run((edit s) => x(edit s) + s.group("g", x))
  replay = run.replay([], edit rng, (edit s) => {
    x_after_second_run(edit s, swaps) + s.section_with("g", x_after_second_run, swaps)
  })

  expect replay.run.choices() == run.choices()
}
