// Records a procedure's random choices under stable names, so that one can be changed, locked or
// redrawn while the rest are kept, and only the sections that depend on it run again.

pub module

must only panic explicitly

import bytes { Bytes }
import json { Json }
import random { Rng }

import ./core/arguments
import ./core/choices
import ./core/differences { Difference }
import ./core/edits
import ./core/moves
import ./core/names
import ./core/problems
import ./core/scopes
import ./core/scores
import ./core/tree

pub type Scope = scopes.Scope
pub type Value = choices.Value
pub type Choice = choices.Choice
pub type Step = edits.Step
pub type Proposal = moves.Proposal
pub type Change = differences.Change
pub type Problem = problems.Problem
pub type Reason = problems.Reason
pub type Totals = scores.Totals
pub type Shared<T: Owned> = arguments.Shared<T>

pub trait Argument = arguments.Argument

// The choices that a procedure made. A run never changes, and a copy of one costs next to nothing.
pub type Run { root: Frozen<tree.Node> }

// A run is saved as its choices alone. What its sections returned is left out, since the code may
// have changed by the time that it's loaded, so the first replay after that runs them all.
pub Run is StandIn {
  fn stand_in(self) -> List<Choice> { @choices() }

  rejection = "has a name that is malformed or is used twice"

  fn from_stand_in(take saved: List<Choice>) -> Run? {
    Run { root: Frozen.of(try tree.Node.of(saved)) }
  }
}

pub Run is Json, Bytes

pub data Recording<T> { result: T, run: Run }

pub data Replay<T> {
  result: T,
  run: Run,
  // How the new run differs from the old one.
  added: List<Choice>,
  dropped: List<Choice>,
  changed: List<Change>,
  // Replaying the new run with this edit gives back the old one, and uses no random numbers.
  undo: List<Step>,
  // The sections that weren't skipped, in the order that they began.
  ran: List<Text>,
}

// What a replay returns, measured against the run that the move was given.
pub data Move<T> {
  // If it's false, the rest is the unedited replay's.
  is_accepted: Bool,
  result: T,
  run: Run,
  added: List<Choice>,
  dropped: List<Choice>,
  changed: List<Change>,
  undo: List<Step>,
  ran: List<Text>,
}

// Runs a procedure, drawing each of its choices from `rng`. If it fails, `rng` is left as it was.
pub fn record<T: Owned, E>(
  edit rng: Rng,
  procedure: fn(edit Scope) -> T fails Problem | E,
) -> Recording<T> fails Problem | E {
  claim if fails { identical(rng, old rng) }

  done = scopes.perform(Frozen.of(tree.Node {}), [], rng, procedure)
  rng = done.rng
  Recording { result: done.result, run: Run { root: done.root } }
}

// Runs a procedure again, with an edit. Each choice that the edit doesn't touch keeps its value if
// that's still allowed, and the rest are drawn from `rng`. If it fails, `rng` is left as it was.
//
// The procedure needn't be the one that made this run, since choices are matched by name.
pub fn Run.replay<T: Owned, E>(
  self,
  steps: [Step],
  edit rng: Rng,
  procedure: fn(edit Scope) -> T fails Problem | E,
) -> Replay<T> fails Problem | E {
  claim if fails { identical(rng, old rng) }

  done = scopes.perform(@root, steps, rng, procedure)
  rng = done.rng
  Difference { added, dropped, changed, undo } = differences.between(@root, done.root)
  Replay {
    result: done.result,
    run: Run { root: done.root },
    added,
    dropped,
    changed,
    undo,
    ran: done.ran,
  }
}

// Takes one Metropolis-Hastings step from an unedited replay of this run. It runs the procedure up
// to three times. `rng` moves on whether it accepts or refuses, but not if it fails.
pub fn Run.move<T: Owned, E>(
  self,
  proposal: Proposal,
  edit rng: Rng,
  procedure: fn(edit Scope) -> T fails Problem | E,
) -> Move<T> fails Problem | E {
  claim if fails { identical(rng, old rng) }

  moves.Outcome { done, unedited, is_accepted } = moves.perform(@root, proposal, rng, procedure)
  rng = done.rng
  Difference { added, dropped, changed, undo } = differences.between(@root, done.root, unedited)
  Move {
    is_accepted,
    result: done.result,
    run: Run { root: done.root },
    added,
    dropped,
    changed,
    undo,
    ran: done.ran,
  }
}

// Returns the choice that has this full name, such as "north/village 2/size".
pub fn Run.get(self, name: Str) -> Choice? { (try @root.pick_at(names.split(name))).named(name) }

// Returns every choice, in the order that the procedure made them.
pub fn Run.choices(self) -> List<Choice> {
  var found = List<Choice>()
  @root.list_choices("", edit found)
  found
}

// Returns the log probabilities of the whole run, added up. A loaded run's are unknown until it's
// replayed.
pub fn Run.totals(self) -> Totals { @root.totals }

// The same for what has this full name. Returns none if nothing in the run has it.
pub fn Run.totals_of(self, name: Str) -> Totals? { @root.totals_at(names.split(name)) }
