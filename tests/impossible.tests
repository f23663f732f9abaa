// What a move does if some choices or observations have a log probability of minus infinity.
import random
import reruns { Scope }

import ./helpers { run_with }

fn rolls(edit scope: Scope) -> Int {
  n = scope.int("n", 1, 4)
  for roll in [2, 3, 9] { scope.observe_int("roll {roll}", roll, 1, n) }
  n
}

test "a move accepts fewer impossible observations, and refuses more" {
  run = run_with([:set("n", :int(2))], rolls)
  var rng = random.new(1), counts = Map<Int, Int>()
  for _ in 0..4000 {
    move = run.move(:redraw("n"), edit rng, rolls)
    counts.increment(if move.is_accepted { move.result } else { 0 })
  }

  expect counts.keys().sorted() == [0, 2, 3, 4] and counts.all((_, count) => 900 < count < 1100)
}
