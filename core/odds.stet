// Weighs a proposed run against the current one, for Metropolis-Hastings. The ratio is
//
//     P(proposed) × P(proposing the way back) / (P(current) × P(proposing the way there)).
//
// A choice that either way draws is a factor both above and below, and cancels out. That leaves the
// observations, and the choices that both runs have and neither way draws. A nudged choice is one
// of those, since a nudge is as likely as its opposite. A varied choice counts as drawn, and what
// doesn't cancel out for it is its `Variation`'s correction, which the move adds.
//
// A log probability of minus infinity is counted instead, and is taken as 0 in the ratio.
import ./choices { Choice }
import ./edits { Step }
import ./names
import ./scores { Score, Totals }
import ./tree { Entry, Node, Pick }

pub type Odds {
  step: Step,
  // The log of the ratio, supposing that there is a way back.
  pub readonly log: F64 = 0.0,
  // The new values of the choices whose old ones were no longer allowed. There's no way back if the
  // current run allows one of these, since it would be kept.
  pub readonly replacements: List<Choice> = [],
  // How many choices and observations have minus infinity, in the parts where the runs differ.
  pub readonly impossible_before: Int = 0,
  pub readonly impossible_after: Int = 0,
}

// `step` led from `current` to `proposed`, and the totals of both are known.
pub fn of(step: Step, current: Node, proposed: Node) -> Odds {
  var odds = Odds { step }
  odds.add_scope("", current, proposed)
  odds
}

// This adds up differences, since one huge term would drown the rest of a total.
// allow(may-not-terminate): each call goes one part deeper, and a name has at most `max_parts`.
fn Odds.add_scope(edit self, path: Str, before: Node, after: Node) {
  for name, entry in after.entries {
    match (before.entries.get(name), entry) {
      (some(:pick(was, old_score)), :pick(now, score)) => if score != old_score
          or not now.is_same(was) {
        if old_score.is_impossible() { @impossible_before += 1 }
        if score.is_impossible() { @impossible_after += 1 }
        @add_choice(names.join(path, name), was, old_score, now, score)
      }
      (some(:inner(was)), :inner(now)) => if not now.is_shared_with(was) {
        @add_scope(names.join(path, name), was, now)
      }
      (some(was), _) =>
        @log += weigh(entry, edit @impossible_after) - weigh(was, edit @impossible_before)
      (none, _) => @log += weigh(entry, edit @impossible_after)
    }
  }

  for name, entry in before.entries {
    if not after.entries.has(name) { @log -= weigh(entry, edit @impossible_before) }
  }
}

fn Odds.add_choice(edit self, name: Str, was: Pick, old_score: Score, now: Pick, score: Score) {
  is_named = names.is_within(name, @step.name())
  if is_named and @step is :redraw(_) | :vary(_) and not now.is_locked { return }

  if not is_named and not now.is_same(was) {
    @replacements.push(now.named(name))
  } else if not now.is_locked and (score is :density(_)) != (old_score is :density(_)) {
    // In one run this value is exact, and in the other it has no chance of coming up.
    @log = scores.impossible
  } else {
    @log += log_or_zero(score) - log_or_zero(old_score)
  }
}

// Adds up the observations in an entry, and counts each of its choices and observations that's
// impossible.
// allow(may-not-terminate): each call goes one part deeper, and a name has at most `max_parts`.
fn weigh(entry: Entry, edit impossible: Int) -> F64 {
  match entry {
    :pick(_, score) | :observation(score) => {
      if score.is_impossible() { impossible += 1 }
      if entry is :observation(_) { log_or_zero(score) } else { 0.0 }
    }
    :inner(node) => {
      Totals { choices, observations } = node.totals
      if choices != scores.impossible and observations != scores.impossible {
        return known(observations)
      }

      var total = 0.0
      for _, inner in node.entries { total += weigh(inner, edit impossible) }
      total
    }
  }
}

fn log_or_zero(score: Score) -> F64 {
  if score.is_impossible() { 0.0 } else { known(score.log()) }
}

fn known(log: F64?) -> F64 { log else panic("a total that includes this one is known") }
