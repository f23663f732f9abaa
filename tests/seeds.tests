// Users keep seeds, so a new feature mustn't change what the older edits and moves make of one.
import fnv
import random
import reruns { Proposal, Scope, Step }

import ./kinds { Kind, sway }

// Makes a choice of each kind, whose parameters depend on the one before.
fn every_kind(edit scope: Scope) -> Text {
  var level = 2, seen = ""
  for kind in Kind.all {
    value = kinds.choose(edit scope, kind.name, kinds.distribution(kind, level))
    level = 2 + sway(value)

    // The last digits of a normal draw may differ between Stet's releases.
    seen.add(if value is :float(x) { x.to_fixed(4) } else { "{value}" })
  }

  scope.observe_chance("seen", true, F64(level) / 6.0)
  seen
}

test "a seed keeps giving the same edits and moves, if they vary nothing" {
  edits: List<List<Step>> = [
    [:redraw("")],
    [:set("float", :float(0.5))],
    [:redraw("one_of"), :lock("int")],
    [:unlock(""), :redraw("weighted")],
  ]
  proposals = [Proposal.redraw_one, :nudge("float", 1.0), :redraw("")]

  var rng = random.new(1), results = ""
  var run = reruns.record(edit rng, every_kind).run
  for i in 0..600 {
    replay = run.replay(edits[i % edits.size], edit rng, every_kind)
    move = replay.run.move(proposals[i % proposals.size], edit rng, every_kind)
    results.add("{replay.result} {move.is_accepted} {move.result}\n")
    run = move.run
  }

  expect (fnv.hash_64(results).hex(16), rng.next().hex(16))
    == ("2a69fab389c5363f", "c59d7d17da9d7ed9")
}

fn die_and_letter(edit scope: Scope) -> Text {
  "{scope.int("die", 1, 6)}{scope.weighted("letter", [("a", 8.0), ("b", 1.0), ("c", 3.0)])}"
}

test "a seed keeps giving the same varies, as edits and as moves" {
  (as_moves, expected) =
    each((false, "5a 3a 3c 5c 5a 1a 1c 6c 6a 5a 5c"), (true, "5a 6a 6a 4a 4a 2a 2a 5a 5a 3a 3c"))
  var rng = random.new(1)
  first = reruns.record(edit rng, die_and_letter)
  var run = first.run
  var results: List<Text> = [first.result]
  for i in 0..10 {
    name = ["die", "letter"][i % 2]
    run = if as_moves {
      run.move(:vary(name), edit rng, die_and_letter).run
    } else {
      run.replay([:vary(name)], edit rng, die_and_letter).run
    }

    results.push(run.choices().map(choice => "{choice.value}").join(""))
  }

  expect results.join(" ") == expected
}
