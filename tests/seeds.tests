// Users keep seeds, so a new feature mustn't change what the older edits and moves make of one.
import fnv
import random
import reruns { Proposal, Scope, Step }

import ./kinds { Kind, sway }

// Makes a choice of each kind, whose parameters depend on the one before.
fn every_kind(edit scope: Scope) -> Text {
  var level = 2, seen = ""
  for kind in Kind.all {
    value = kinds.choose(edit scope, kind.name, kinds.distribution(kind, level))
    level = 2 + sway(value)

    // The last digits of a normal draw may differ between Stet's releases.
    seen.add(if value is :float(x) { x.to_fixed(4) } else { "{value}" })
  }

  scope.observe_chance("seen", true, F64(level) / 6.0)
  seen
}

test "a seed keeps giving the same edits and moves, if they vary nothing" {
  edits: List<List<Step>> = [
    [:redraw("")],
    [:set("float", :float(0.5))],
    [:redraw("one_of"), :lock("int")],
    [:unlock(""), :redraw("weighted")],
  ]
  proposals = [Proposal.redraw_one, :nudge("float", 1.0), :redraw("")]

  var rng = random.new(1), results = ""
  var run = reruns.record(edit rng, every_kind).run
  for i in 0..600 {
    replay = run.replay(edits[i % edits.size], edit rng, every_kind)
    move = replay.run.move(proposals[i % proposals.size], edit rng, every_kind)
    results.add("{replay.result} {move.is_accepted} {move.result}\n")
    run = move.run
  }

  expect (fnv.hash_64(results).hex(16), rng.next().hex(16))
    == ("2a69fab389c5363f", "c59d7d17da9d7ed9")
}
