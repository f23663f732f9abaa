// Runs recursions that may be endless, and that catch their failures. Each has to end quickly.
import random
import reruns { Problem, Scope }
import tasks

import ./common { empty_run, verify }

// This stops work that runs away, so that it doesn't fill the machine's memory.
fn problem_of(work: fn() fails Problem) -> Problem? {
  tasks.isolated(limits: tasks.Limits { cpu: :total(2s), memory: 1 << 30 }, () => {
    work() catch problem { return some(problem) }
    none
  })
}

fn bush(edit scope: Scope, p: F64) -> Int fails Problem {
  if not scope.chance("forks", p) { return 1 }

  // allow(may-not-terminate): the package has to end it.
  l = scope.section_with("l", bush, p) catch _ { 0 }
  r = scope.section_with("r", bush, p) catch _ { 0 }
  l + r
}

fn forest(edit scope: Scope) -> Int { bush(edit scope, scope.float("p", 0.0, 1.0)) }

fn make_it_endless() {
  problem = problem_of(() => {
    var rng = random.new(1)
    run = empty_run().replay([:set("p", :float(0.3))], edit rng, forest).run
    var twin = copy rng
    _ = run.replay([:set("p", :float(1.0))], edit rng, forest) catch failure {
      verify(rng.next() == twin.next())
      fail failure
    }
  })

  verify(problem == Problem { name: "l/".repeat(1000) + "forks", reason: :too_deep })
}

fn bare_bush(edit scope: Scope, p: F64) -> Int fails Problem {
  if not scope.chance("forks", p) { return 1 }
  scope.section_with("l", bare_bush, p) + scope.section_with("r", bare_bush, p)
}

fn one_try(edit scope: Scope) -> Int { bare_bush(edit scope, 0.7) }

fn try_bushes(edit scope: Scope) -> Int {
  var tries = 0
  loop {
    tries += 1
    return scope.section("try {tries}", one_try) catch _ { continue }
  }
}

// The seeds from 1 to 20 that go too deep. The rest have to succeed.
fn too_deep_seeds(procedure: fn(edit Scope) -> Int fails Problem) -> List<Int> {
  List.filled_by(20, i => i + 1).filter(seed => {
    problem = problem_of(() => {
      var rng = random.new(seed)
      _ = reruns.record(edit rng, procedure)
    })

    verify(problem?.reason is none | some(:too_deep))
    problem is not none
  })
}

// What a thicket does before it branches, and so the first thing to be too deep.
type Opening = nothing | choice | observation
type Branch = group | section
data Thicket { opening: Opening, branches: List<Branch> }

// It never ends, and catches every failure.
fn grow(edit scope: Scope, thicket: Thicket) fails Problem {
  match thicket.opening {
    :nothing => {}
    :choice => _ = scope.int("x", 1, 6) catch _ {}
    :observation => scope.observe_int("x", 1, 1, 6) catch _ {}
  }

  for i, branch in thicket.branches {
    match branch {
      // allow(may-not-terminate): the package has to end it.
      :group => scope.group("{i}", (edit inner) => grow(edit inner, thicket)) catch _ {}
      :section => scope.section_with("{i}", grow, copy thicket) catch _ {}
    }
  }
}

// However it branches, an edit or a move that leads to one fails with the run's first problem.
fn try_random_thicket(edit dice: random.Rng) {
  thicket = Thicket {
    opening: Opening.all[dice.below(3)],
    branches: List.filled_by([1, 2, 3, 20][dice.below(4)], _ => Branch.all[dice.below(2)]),
  }

  (has_earlier_problem, is_move) = (dice.chance(0.3), dice.chance(0.5))
  problem = problem_of(() => {
    var rng = random.new(1)
    run = reruns.record(edit rng, (edit s) => s.int("n", 0, 0)).run
    if is_move {
      _ = run.move(:vary("n"), edit rng, (edit s) => plant(edit s, thicket, has_earlier_problem))
    } else {
      _ = run.replay(
        [:vary("n")],
        edit rng,
        (edit s) => plant(edit s, thicket, has_earlier_problem),
      )
    }
  })

  deepest = "0/".repeat(1000) + if thicket.opening is :nothing { "0" } else { "x" }
  verify(
    problem
      == if has_earlier_problem {
        Problem { name: "a/b", reason: :bad_name }
      } else {
        Problem { name: deepest, reason: :too_deep }
      }
  )
}

fn plant(edit scope: Scope, thicket: Thicket, has_earlier_problem: Bool) {
  if scope.int("n", 0, 1) == 0 { return }
  if has_earlier_problem {
    _ = scope.int("a/b", 1, 6) catch _ {}
  }

  grow(edit scope, thicket)
}

fn main() {
  var dice = random.new(1)
  for _ in 0..200 { try_random_thicket(edit dice) }

  verify(too_deep_seeds(try_bushes) == [2, 3, 4, 5, 11, 15])
  make_it_endless()
  verify(not too_deep_seeds((edit s) => bush(edit s, 0.7)).is_empty())
}
