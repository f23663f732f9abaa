// Random procedures, written as data so that both the package and the model can run them.
import random { Rng }
import reruns { Problem, Scope }

// A program keeps a number from 0 to 3, its mood, which steers what it does next.
pub type Op =
  // Chooses from 0 to the mood plus this much, and adds that to the mood.
  | choose(Text, Int)
  | if_odd(List<Op>, List<Op>)
  | group(Text, List<Op>)
  | section(Text, List<Op>)
  // Gives up on the enclosing scope if the mood is 3. The scope around that one carries on.
  | give_up

// The mood, and every value that was chosen, so that a stale result can't go unnoticed.
pub type State = (Int, List<Int>)

// Both arms of an `if_odd` use the same names, so a name can change its range, function or kind.
pub fn random_ops(edit rng: Rng, depth: Int, prefix: Str = "") -> List<Op> {
  List.filled_by(Size(rng.between(1, 4)), i => {
    name = "{prefix}{i}"
    match if depth == 0 { 0 } else { rng.below(12) } {
      0..=3 => Op.choose(name, rng.below(4))
      4..=6 => :if_odd(random_ops(edit rng, depth - 1, name), random_ops(edit rng, depth - 1, name))
      7 => :group(name, random_ops(edit rng, depth - 1))
      8 => :give_up
      else => :section(name, random_ops(edit rng, depth - 1))
    }
  })
}

pub fn perform(edit scope: Scope, ops: [Op]) -> State {
  run_ops(edit scope, ops, 0) catch Problem { reason: :rejected(_), .. } { (0, []) }
}

fn run_ops(edit scope: Scope, ops: [Op], first_mood: Int) -> State fails Problem {
  var mood = first_mood, seen = List<Int>()
  for op in ops {
    (next, more) = run_op(edit scope, op, mood)
    mood = next
    seen.append(more)
  }

  (mood, seen)
}

fn run_section(edit scope: Scope, given: (List<Op>, Int)) -> State fails Problem {
  run_ops(edit scope, given.0, given.1)
}

fn run_op(edit scope: Scope, op: Op, mood: Int) -> State fails Problem {
  match op {
    :choose(name, extra) => {
      n = scope.int(name, 0, mood + extra)
      ((mood + n) % 4, [n])
    }
    :if_odd(odd, even) => run_ops(edit scope, if mood % 2 == 1 { odd } else { even }, mood)
    :group(name, ops) => scope.group(
      name,
      (edit inner) => run_ops(edit inner, ops, mood),
    ) catch Problem { reason: :rejected(_), .. } {
      (0, [])
    }
    :section(name, ops) => scope.section_with(
      name,
      run_section,
      (ops, mood),
    ) catch Problem { reason: :rejected(_), .. } {
      (0, [])
    }
    :give_up => if mood == 3 { fail scope.rejection("bad mood") } else { (mood, []) }
  }
}
