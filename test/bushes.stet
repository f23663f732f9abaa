// Runs recursions that may be endless, and that catch their failures. Each has to end quickly.
import random
import reruns { Problem, Scope }
import tasks

fn verify(holds: Bool) { require holds }

// This stops work that runs away, so that it doesn't fill the machine's memory.
fn problem_of(work: fn() fails Problem) -> Problem? {
  tasks.isolated(limits: tasks.Limits { cpu: :total(2s), memory: 1 << 30 }, () => {
    work() catch problem { return some(problem) }
    none
  })
}

fn bush(edit scope: Scope, p: F64) -> Int fails Problem {
  if not scope.chance("forks", p) { return 1 }

  // allow(may-not-terminate): the package has to end it.
  l = scope.section_with("l", bush, p) catch _ { 0 }
  r = scope.section_with("r", bush, p) catch _ { 0 }
  l + r
}

fn forest(edit scope: Scope) -> Int { bush(edit scope, scope.float("p", 0.0, 1.0)) }

fn make_it_endless() {
  problem = problem_of(() => {
    var rng = random.new(1)
    empty = reruns.record(edit rng, (edit _) => 0).run
    run = empty.replay([:set("p", :float(0.3))], edit rng, forest).run
    var twin = copy rng
    _ = run.replay([:set("p", :float(1.0))], edit rng, forest) catch failure {
      verify(rng.next() == twin.next())
      fail failure
    }
  })

  verify(problem == Problem { name: "l/".repeat(1000) + "forks", reason: :too_deep })
}

fn bare_bush(edit scope: Scope, p: F64) -> Int fails Problem {
  if not scope.chance("forks", p) { return 1 }
  scope.section_with("l", bare_bush, p) + scope.section_with("r", bare_bush, p)
}

fn try_bushes(edit scope: Scope) -> Int {
  var tries = 0
  loop {
    tries += 1
    return scope.section_with("try {tries}", bare_bush, 0.7) catch _ { continue }
  }
}

// The seeds from 1 to 20 that go too deep. The rest have to succeed.
fn too_deep_seeds(procedure: fn(edit Scope) -> Int fails Problem) -> List<Int> {
  List.filled_by(20, i => i + 1).filter(seed => {
    problem = problem_of(() => {
      var rng = random.new(seed)
      _ = reruns.record(edit rng, procedure)
    })

    verify(problem?.reason is none | some(:too_deep))
    problem is not none
  })
}

fn main() {
  verify(too_deep_seeds(try_bushes) == [2, 3, 4, 5, 11, 15])
  make_it_endless()
  verify(not too_deep_seeds((edit s) => bush(edit s, 0.7)).is_empty())
}
