import random
import reruns { Problem, Run, Scope, Step, Totals }

import /test/common { run_with }

// A street of up to five houses. No house has more floors than the limit.
pub fn street(edit scope: Scope) -> List<Int> {
  limit = scope.int("limit", 1, 1000)
  List.filled_by(scope.int("houses", 0, 5), i => {
    scope.group("house {i}", (edit house) => house.int("floors", 1, limit))
  })
}

// A street whose limit is 900, and whose houses have 100, 500 and 800 floors.
pub fn known_street() -> Run {
  steps: List<Step> = [
    :set("limit", :int(900)),
    :set("houses", :int(3)),
    :set("house 0/floors", :int(100)),
    :set("house 1/floors", :int(500)),
    :set("house 2/floors", :int(800)),
  ]

  run_with(steps, street)
}

// The total for choices and then that for observations, to six places.
pub fn rounded(found: Totals?) -> Text {
  totals = found else return "absent"
  [totals.choices, totals.observations].map(total => total?.to_fixed(6) else "unknown").join(" ")
}

// README.md's exponential waiting time, and a die.
pub fn die_and_wait(edit scope: Scope, has_density: Bool) -> F64 {
  _ = scope.int("die", 1, 6)
  if has_density {
    scope.custom_float("wait", x => x >= 0.0, (edit rng) => -(1.0 - rng.float()).ln(), x => -x)
  } else {
    scope.custom_float("wait", x => x >= 0.0, (edit rng) => -(1.0 - rng.float()).ln())
  }
}

// A mean, the values that were measured around it, and a die that has nothing to do with them.
pub fn survey(edit scope: Scope, values: List<F64>) -> F64 {
  mean = scope.normal("mean", 0.0, 10.0)
  scope.section_with("data", measurements, (mean, values))
  _ = scope.section("other", die)
  mean
}

fn measurements(edit scope: Scope, given: (F64, List<F64>)) {
  (mean, values) = given
  for i, value in values { scope.observe_normal("y {i}", value, mean, 1.0) }
}

fn die(edit scope: Scope) -> Int { scope.int("die", 1, 6) }

// Returns the problem with an edit, or none if it works.
pub fn problem_with<T: Owned>(
  run: Run,
  steps: [Step],
  procedure: fn(edit Scope) -> T fails Problem,
) -> Problem? {
  var rng = random.new(1)
  _ = run.replay(steps, edit rng, procedure) catch problem { return problem }
  none
}
