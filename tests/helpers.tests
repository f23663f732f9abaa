import random
import reruns { Problem, Run, Scope, Step }

// A street of up to five houses. No house has more floors than the limit.
pub fn street(edit scope: Scope) -> List<Int> {
  limit = scope.int("limit", 1, 1000)
  List.filled_by(scope.int("houses", 0, 5), i => {
    scope.group("house {i}", (edit house) => house.int("floors", 1, limit))
  })
}

// A street whose limit is 900, and whose houses have 100, 500 and 800 floors.
pub fn known_street() -> Run {
  var rng = random.new(1)
  steps: List<Step> = [
    :set("limit", :int(900)),
    :set("houses", :int(3)),
    :set("house 0/floors", :int(100)),
    :set("house 1/floors", :int(500)),
    :set("house 2/floors", :int(800)),
  ]

  reruns.record(edit rng, (edit _) => 0).run.replay(steps, edit rng, street).run
}

// Returns the problem with an edit, or none if it works.
pub fn problem_with<T: Owned>(
  run: Run,
  steps: [Step],
  procedure: fn(edit Scope) -> T fails Problem,
) -> Problem? {
  var rng = random.new(1)
  _ = run.replay(steps, edit rng, procedure) catch problem { return problem }
  none
}
