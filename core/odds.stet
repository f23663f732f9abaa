// Weighs a proposed run against the current one, for Metropolis-Hastings. The ratio is
//
//     P(proposed) × P(proposing the way back) / (P(current) × P(proposing the way there)).
//
// A choice that either way draws is a factor both above and below, and cancels out. That leaves the
// observations, and the choices that both runs have and neither way draws. A nudged choice is one
// of those, since a nudge is as likely as its opposite. A varied choice counts as drawn, and what
// doesn't cancel out for it is its `Variation`'s correction, which the move adds.
import ./choices { Choice }
import ./edits { Step }
import ./names
import ./scores { Score }
import ./tree { Node, Pick }

pub type Odds {
  step: Step,
  // The log of the ratio, supposing that there is a way back.
  pub readonly log: F64 = 0.0,
  // The new values of the choices whose old ones were no longer allowed. There's no way back if the
  // current run allows one of these, since it would be kept.
  pub readonly replacements: List<Choice> = [],
}

// `step` led from `current` to `proposed`, and the totals of both are known.
pub fn of(step: Step, current: Node, proposed: Node) -> Odds {
  var odds = Odds { step }
  odds.add_scope("", current, proposed)
  odds
}

// This adds up differences, since one huge term would drown the rest of a total.
// allow(may-not-terminate): each call goes one part deeper, and a name has at most `max_parts`.
fn Odds.add_scope(edit self, path: Str, before: Node, after: Node) {
  for name, entry in after.entries {
    match (before.entries.get(name), entry) {
      (some(:pick(was, old_score)), :pick(now, score)) => if score != old_score
          or not now.is_same(was) {
        @add_choice(names.join(path, name), was, old_score, now, score)
      }
      (some(:inner(was)), :inner(now)) => if not now.is_shared_with(was) {
        @add_scope(names.join(path, name), was, now)
      }
      (some(was), _) =>
        @log += known(entry.totals().observations) - known(was.totals().observations)
      (none, _) => @log += known(entry.totals().observations)
    }
  }

  for name, entry in before.entries {
    if not after.entries.has(name) { @log -= known(entry.totals().observations) }
  }
}

fn Odds.add_choice(edit self, name: Str, was: Pick, old_score: Score, now: Pick, score: Score) {
  is_named = names.is_within(name, @step.name())
  if is_named and @step is :redraw(_) | :vary(_) and not now.is_locked { return }

  if not is_named and not now.is_same(was) {
    @replacements.push(now.named(name))
  } else if not now.is_locked and (score is :density(_)) != (old_score is :density(_)) {
    // In one run this is the float's only value, and in the other it has no chance of coming up.
    @log = scores.impossible
  } else {
    @log += known(score.log()) - known(old_score.log())
  }
}

fn known(log: F64?) -> F64 { log else panic("a total that includes this one is known") }
