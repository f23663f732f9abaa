// Random procedures, written as data so that both the package and the model can run them.
import random { Rng }
import reruns { Choice, Problem, Proposal, Scope, Shared, Value }

import ./kinds { Distribution, Kind, spelled, sway }

// A program keeps a number from 0 to 3, its mood, which steers what it does next.
pub type Op =
  // Makes a choice that depends on the mood, and then sways it.
  | choose(Text, Question)
  | observe(Text, Question, Value)
  | if_odd(List<Op>, List<Op>)
  | group(Text, List<Op>)
  | section(Text, List<Op>)
  // Gives up on the enclosing scope if the mood is 3. The scope around that one carries on.
  | give_up
  // Catches every failure of these, and carries on.
  | careless(List<Op>)

// A brittle question's parameters make no sense if the mood is 3.
pub data Question { kind: Kind, extra: Int, is_brittle: Bool }

pub fn Question.distribution(self, mood: Int) -> Distribution {
  if @is_brittle and mood == 3 {
    kinds.senseless(@kind)
  } else {
    kinds.distribution(@kind, mood + @extra)
  }
}

fn random_question(edit rng: Rng, brittle_share: F64) -> Question {
  kind = Kind.all[rng.below(Kind.all.size)]
  Question { kind, extra: rng.below(4), is_brittle: rng.chance(brittle_share) }
}

// The mood, and every value that was chosen, so that a stale result can't go unnoticed.
pub type State = (Int, List<Text>)

// Both arms of an `if_odd` use the same names, so a name can change its range, function or kind.
pub fn random_ops(
  edit rng: Rng,
  depth: Int,
  brittle_share: F64 = 0.05,
  prefix: Str = "",
) -> List<Op> {
  List.filled_by(Size(rng.between(1, 4)), i => {
    random_op(edit rng, depth, brittle_share, "{prefix}{i}")
  })
}

fn random_op(edit rng: Rng, depth: Int, brittle_share: F64, name: Str) -> Op {
  match if depth == 0 { 0 } else { rng.below(14) } {
    0..=3 => :choose(name, random_question(edit rng, brittle_share))
    4..=6 => :if_odd(
      random_ops(edit rng, depth - 1, brittle_share, name),
      random_ops(edit rng, depth - 1, brittle_share, name),
    )
    7 => :group(name, random_ops(edit rng, depth - 1, brittle_share))
    8 => :give_up
    9 => :careless(random_ops(edit rng, depth - 1, brittle_share, name))
    10 => {
      question = random_question(edit rng, brittle_share)
      :observe(name, question, question.distribution(rng.below(3)).draw(edit rng))
    }
    else => :section(name, random_ops(edit rng, depth - 1, brittle_share))
  }
}

// The same program after its author has removed, moved and rewritten a few things.
pub fn revised(edit rng: Rng, ops: [Op]) -> List<Op> {
  var kept = List<Op>()
  for op in ops {
    if not rng.chance(0.03) { kept.push(revised_op(edit rng, op)) }
  }

  if rng.chance(0.1) { rng.shuffle(edit kept) }
  kept
}

fn revised_op(edit rng: Rng, op: Op) -> Op {
  match (op, rng.below(15)) {
    (:choose(name, _) | :observe(name, _, _) | :group(name, _) | :section(name, _), 0) =>
      random_op(edit rng, 2, 0.05, name)
    (:choose(name, question), 1) => :choose(name, Question { ..question, extra: rng.below(4) })
    (:group(name, ops), 1) => :section(name, ops)
    (:section(name, ops), 1) => :group(name, ops)
    (:group(name, ops), _) => :group(name, revised(edit rng, ops))
    (:section(name, ops), _) => :section(name, revised(edit rng, ops))
    (:if_odd(odd, even), _) => :if_odd(revised(edit rng, odd), revised(edit rng, even))
    (:careless(ops), _) => :careless(revised(edit rng, ops))
    else => op
  }
}

pub fn random_proposal(edit rng: Rng, choices: [Choice]) -> Proposal {
  choice = rng.choice(choices) else return :redraw_one
  if choice.value is :float(_) and rng.chance(0.7) { return :nudge(choice.name, 1.0) }
  if rng.chance(0.3) { return :vary(choice.name) }
  if rng.chance(0.5) { return :redraw_one }

  parts = choice.name.split('/').map(part => Text(part))
  :redraw(parts[..rng.between(0, parts.size)].join("/"))
}

pub fn perform(edit scope: Scope, ops: [Op]) -> State {
  run_ops(edit scope, ops, 0) catch Problem { reason: :rejected(_), .. } { (0, []) }
}

fn run_ops(edit scope: Scope, ops: [Op], first_mood: Int) -> State fails Problem {
  var mood = first_mood, seen = List<Text>()
  for op in ops {
    (next, more) = run_op(edit scope, op, mood)
    mood = next
    seen.append(more)
  }

  (mood, seen)
}

// A section is given its mood in a form that `==` can't see: one bit is the sign of a zero, and the
// other is the order of a Map.
data Errand { ops: List<Op>, zero: F64, order: Map<Int, Bool> }

fn Errand.new(ops: [Op], mood: Int) -> Errand {
  Errand {
    ops: copy ops,
    zero: if mood % 2 == 1 { -0.0 } else { 0.0 },
    order: Map.of_pairs([(mood / 2, true), (1 - mood / 2, true)]),
  }
}

fn run_section(edit scope: Scope, errand: Errand) -> State fails Problem {
  run_ops(edit scope, errand.ops, 2 * errand.order.key_at(0) + Int(errand.zero.bits() >> 63))
}

fn run_shared(edit scope: Scope, errand: Shared<Errand>) -> State fails Problem {
  run_section(edit scope, errand.value())
}

fn call_section(edit scope: Scope, name: Str, errand: Errand) -> State fails Problem {
  if errand.ops.size % 2 == 0 {
    scope.section_with(name, run_shared, Shared.of(errand))
  } else {
    scope.section_with(name, run_section, errand)
  }
}

fn run_op(edit scope: Scope, op: Op, mood: Int) -> State fails Problem {
  match op {
    :choose(name, question) => {
      value = kinds.choose(edit scope, name, question.distribution(mood))
      ((mood + sway(value)) % 4, [spelled(value)])
    }
    :observe(name, question, value) => {
      kinds.observe(edit scope, name, question.distribution(mood), value)
      (mood, [])
    }
    :if_odd(odd, even) => run_ops(edit scope, if mood % 2 == 1 { odd } else { even }, mood)
    :group(name, ops) => scope.group(
      name,
      (edit inner) => run_ops(edit inner, ops, mood),
    ) catch Problem { reason: :rejected(_), .. } {
      (0, [])
    }
    :section(name, ops) => call_section(
      edit scope,
      name,
      Errand(ops, mood),
    ) catch Problem { reason: :rejected(_), .. } {
      (0, [])
    }
    :give_up => if mood == 3 { fail scope.rejection("bad mood") } else { (mood, []) }
    :careless(ops) => run_ops(edit scope, ops, mood) catch _ { (0, []) }
  }
}
