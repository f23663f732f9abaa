// What the scripts in this folder and in slow/ have in common. The tests in tests/ use it too.
import random
import reruns { Problem, Run, Scope, Step }

// A script can't use `expect`.
pub fn verify(holds: Bool) { require holds }

pub fn empty_run() -> Run {
  var rng = random.new(1)
  reruns.record(edit rng, (edit _) => 0).run
}

// A first run of a procedure, with the values that these steps set.
pub fn run_with<T: Owned>(steps: [Step], procedure: fn(edit Scope) -> T fails Problem) -> Run {
  var rng = random.new(1)
  empty_run().replay(steps, edit rng, procedure).run
}
