// One Metropolis-Hastings step: replay a run, propose an edit to it, and accept or refuse that.
import random { Rng }

import ./choices { Choice }
import ./edits { Step }
import ./names
import ./odds { Odds }
import ./plans { Plan }
import ./probes { Probe }
import ./problems { Problem }
import ./scopes { Performance, Scope }
import ./tree { Node }

pub type Proposal =
  // Draws a choice, a group, a section or the whole run again, as the step of that name does.
  | redraw(Text)
  // Adds a normal amount, with this standard deviation, to a float choice.
  | nudge(Text, F64)
  // Draws one unlocked choice again, which the move picks evenly.
  | redraw_one
  // Draws a choice again, leaving out its current value, as the step of that name does.
  | vary(Text)

pub data Outcome<T> {
  // It's the unedited replay if the move refused.
  done: Performance<T>,
  unedited: Frozen<Node>,
  is_accepted: Bool,
}

// Makes a move on a copy of `rng`.
pub fn perform<T: Owned, E>(
  earlier: Frozen<Node>,
  proposal: Proposal,
  rng: Rng,
  procedure: fn(edit Scope) -> T fails Problem | E,
) -> Outcome<T> fails Problem | E {
  // No move changes or loses a locked choice.
  claim if succeeds {
    every parts: [Str] {
      if earlier.at(parts)?.is_locked == true {
        identical(result.done.root.at(parts), earlier.at(parts))
      }
    }
  }

  var done = scopes.perform(earlier, [], rng, procedure)
  unedited = done.root
  check_known(unedited)

  // A replay that fails gives its random numbers back, and the next move mustn't use those again.
  var own_rng = random.new(done.rng.next())
  proposed = attempt(unedited, proposal, edit own_rng, procedure)
    else return Outcome { done, unedited, is_accepted: false }

  ran = Set.of(done.ran + proposed.ran).keys()
  Outcome { done: Performance { ..proposed, ran, rng: done.rng }, unedited, is_accepted: true }
}

// Returns none to refuse.
fn attempt<T: Owned, E>(
  current: Frozen<Node>,
  proposal: Proposal,
  edit rng: Rng,
  procedure: fn(edit Scope) -> T fails Problem | E,
) -> Performance<T>? fails Problem | E {
  step = try step_for(proposal, current, edit rng)

  // The replay draws from a copy of `rng`, so a threshold that was drawn later would repeat the
  // replay's first number.
  threshold = rng.float()
  proposed = try propose(current, step, rng, procedure)
  ratio = odds.of(step, current, proposed.root)

  // No ratio can guide a chain among runs whose probability is 0, so it heads for fewer minus
  // infinities, whether or not there's a way back.
  is_accepted = if ratio.extra_minus_infinities != 0 {
    ratio.extra_minus_infinities < 0
  } else {
    threshold < chance_to_accept(proposal, ratio, current, proposed)
      and has_way_back(current, ratio.replacements, rng, procedure)
  }

  if is_accepted { proposed } else { none }
}

// Returns none if there's nothing to propose.
fn step_for(proposal: Proposal, current: Frozen<Node>, edit rng: Rng) -> Step? fails Problem {
  match proposal {
    :redraw(name) => :redraw(name)
    :vary(name) => :vary(name)
    :nudge(name, deviation) => {
      start = float_to_nudge(current, name)
      if not 0.0 < deviation < F64.infinity() { fail Problem { name, reason: :bad_deviation } }
      x = start + deviation * rng.normal()
      if x.is_finite() { :set(name, :float(x)) } else { none }
    }
    :redraw_one => {
      if current.unlocked_count == 0 { return none }
      :redraw(current.unlocked_name(rng.below(current.unlocked_count), ""))
    }
  }
}

fn float_to_nudge(current: Frozen<Node>, name: Str) -> F64 fails Problem {
  // A name that's malformed, unknown or locked fails as it would in an edit.
  _ = Plan(current, [:redraw(name)])
  some(:float(x)) = current.pick_at(names.split(name))?.value
    else fail Problem { name, reason: :not_a_float }
  x
}

// Replays the current run with the proposal's step. Returns none if the procedure rules that out.
fn propose<T: Owned, E>(
  current: Frozen<Node>,
  step: Step,
  rng: Rng,
  procedure: fn(edit Scope) -> T fails Problem | E,
) -> Performance<T>? fails Problem | E {
  proposed = scopes.perform(current, [step], rng, procedure) catch Problem(problem) {
    if rules_out(problem, step) { return none }
    fail problem
  }

  check_known(proposed.root)
  proposed
}

// Whether a problem only means that the proposed run can't happen.
fn rules_out(problem: Problem, step: Step) -> Bool {
  if problem.reason is :set_not_allowed { return step is :set(name, _) and name == problem.name }
  if problem.reason is :no_other_value { return step == :vary(problem.name) }
  problem.reason is :locked_not_allowed | :locked_not_reached | :nothing_allowed | :rejected(_)
}

fn check_known(root: Node) fails Problem {
  if root.first_unknown("") is some(name) {
    fail Problem { name, reason: :unknown_log_probability }
  }
}

// A vary always changes its choice, so if none were refused, two coins that are varied in turn
// would stay in step for ever. The share is the same for the way back, so it adds no bias.
const share_of_varies = 15.0 / 16.0

fn chance_to_accept<T>(
  proposal: Proposal,
  ratio: Odds,
  current: Node,
  proposed: Performance<T>,
) -> F64 {
  // Where the ratio isn't known, refusing both ways is what adds no bias.
  if ratio.switches_exactness { return 0.0 }
  log_correction = proposed.probe.log_correction else return 0.0

  // Terms that overflow in both directions leave it unknown too.
  chance = (ratio.log + log_correction).exp() * picking_odds(proposal, current, proposed.root)
  if chance.is_nan() { return 0.0 }

  min(chance, 1.0) * if proposal is :vary(_) { share_of_varies } else { 1.0 }
}

// How much likelier the way back is to pick the same choice than the way there was.
fn picking_odds(proposal: Proposal, current: Node, proposed: Node) -> F64 {
  if proposal is :redraw_one {
    F64(current.unlocked_count) / F64(proposed.unlocked_count)
  } else {
    1.0
  }
}

// Whether a move from the proposed run could lead back to the current one. If not, accepting it
// would bias the chain. A choice that got a new value because its old one wasn't allowed has to be
// drawn again on the way back, and it won't be if the current run allows the new one too. Only the
// procedure knows that, so this may take another replay.
fn has_way_back<T: Owned, E>(
  current: Frozen<Node>,
  replacements: [Choice],
  rng: Rng,
  procedure: fn(edit Scope) -> T fails Problem | E,
) -> Bool fails Problem | E {
  if replacements.is_empty() { return true }

  rivals = Node.of(replacements) else panic("these choices came from one run")
  not scopes.perform(current, [], rng, procedure, Probe(Frozen.of(rivals))).probe.allows_rival
}
