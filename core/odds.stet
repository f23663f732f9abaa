// Weighs a proposed run against the current one, for Metropolis-Hastings. The ratio is
//
//     P(proposed) × P(proposing the way back) / (P(current) × P(proposing the way there)).
//
// A choice that either way draws is a factor both above and below, and cancels out. That leaves the
// observations, and the choices that both runs have and neither way draws. A nudged choice is one
// of those, since a nudge is as likely as its opposite. A varied choice counts as drawn, and what
// doesn't cancel out for it is its `Variation`'s correction, which the move adds.
//
// A log probability of minus infinity is counted instead, and is taken as 0 in the ratio.
import ./choices { Choice }
import ./edits { Step }
import ./names
import ./scores { Score, Totals }
import ./tree { Entry, Node, Pick }

pub type Odds {
  step: Step,
  // How many more choices and observations have minus infinity in the proposed run.
  pub readonly extra_minus_infinities: Int = 0,
  // The log of the ratio, supposing that there is a way back.
  pub readonly log: F64 = 0.0,
  // Whether an unlocked float is carried between having an exact value and being in a range. A
  // probability can't be weighed against a density, so then there's no ratio.
  pub readonly switches_exactness: Bool = false,
  // The new values of the choices whose old ones were no longer allowed.
  pub readonly replacements: List<Choice> = [],
}

// `step` led from `current` to `proposed`, and the totals of both are known.
pub fn of(step: Step, current: Node, proposed: Node) -> Odds {
  var odds = Odds { step }
  odds.add_scope("", current, proposed)
  odds
}

// This adds up differences, since one huge term would drown the rest of a total.
// allow(may-not-terminate): each call goes one part deeper, and a name has at most `max_parts`.
fn Odds.add_scope(edit self, path: Str, before: Node, after: Node) {
  for name, entry in after.entries {
    match (before.entries.get(name), entry) {
      (some(:pick(was, old_score)), :pick(now, score)) => if score != old_score
          or not now.is_same(was) {
        if old_score.is_minus_infinity() { @extra_minus_infinities -= 1 }
        if score.is_minus_infinity() { @extra_minus_infinities += 1 }
        @add_choice(names.join(path, name), was, old_score, now, score)
      }
      (some(:inner(was)), :inner(now)) => if not now.is_shared_with(was) {
        @add_scope(names.join(path, name), was, now)
      }
      (some(was), _) => @add_change(weigh(was), weigh(entry))
      (none, _) => @add_change(Tally {}, weigh(entry))
    }
  }

  for name, entry in before.entries {
    if not after.entries.has(name) { @add_change(weigh(entry), Tally {}) }
  }
}

fn Odds.add_choice(edit self, name: Str, was: Pick, old_score: Score, now: Pick, score: Score) {
  is_named = names.is_within(name, @step.name())
  if is_named and @step is :redraw(_) | :vary(_) and not now.is_locked { return }

  if not is_named and not now.is_same(was) {
    @replacements.push(now.named(name))
  } else if not now.is_locked and (score is :density(_)) != (old_score is :density(_)) {
    @switches_exactness = true
  } else {
    @log += log_or_zero(score) - log_or_zero(old_score)
  }
}

// What an entry counts for, if any choices in it are drawn.
data Tally {
  // The total for its observations, since those choices cancel out.
  log: F64 = 0.0,
  // How many of its choices and observations have minus infinity.
  minus_infinities: Size = 0,
}

fn Odds.add_change(edit self, before: Tally, after: Tally) {
  @log += after.log - before.log
  @extra_minus_infinities = @extra_minus_infinities.checked_add(
    after.minus_infinities - before.minus_infinities
  ) else panic("a run fits in memory")
}

// allow(may-not-terminate): each call goes one part deeper, and a name has at most `max_parts`.
fn weigh(entry: Entry) -> Tally {
  match entry {
    :pick(_, score) | :observation(score) => Tally {
      log: if entry is :observation(_) { log_or_zero(score) } else { 0.0 },
      minus_infinities: Int(score.is_minus_infinity()),
    }
    :inner(node) => {
      Totals { choices, observations } = node.totals
      if choices != scores.minus_infinity and observations != scores.minus_infinity {
        return Tally { log: known(observations) }
      }

      var total = Tally {}
      for _, inner in node.entries {
        part = weigh(inner)
        total.log += part.log
        total.minus_infinities =
          Size.of(total.minus_infinities + part.minus_infinities) else panic("a run fits in memory")
      }

      total
    }
  }
}

fn log_or_zero(score: Score) -> F64 {
  if score.is_minus_infinity() { 0.0 } else { known(score.log()) }
}

fn known(log: F64?) -> F64 { log else panic("a total that includes this one is known") }
