// Varies choices many times to see how often each value comes up, which takes an optimized build.
import json
import random
import reruns { Problem, Run, Scope, Step, Value }

import ./common { run_with, verify }

const tries = 400_000

// No result may come up but those in `shares`.
fn check(counts: Map<Text, Int>, shares: [(Text, F64)]) {
  Console.print("{counts}, for {shares}")
  verify(counts.size == shares.size)
  for (result, share) in shares {
    verify((F64(counts[result]) / F64(tries) - share).abs() <= 0.01)
  }
}

fn check_shares<T: Owned + Shown>(
  value: Value,
  shares: [(Text, F64)],
  procedure: fn(edit Scope) -> T fails Problem,
) {
  run = run_with([:set("x", value)], procedure)
  var rng = random.new(2), counts = Map<Text, Int>()
  for _ in 0..tries {
    counts.increment("{run.replay([:vary("x")], edit rng, procedure).result}")
  }

  check(counts, shares)
}

fn village(edit scope: Scope) -> Text {
  trade = scope.weighted("trade", [("farming", 8.0), ("fishing", 1.0), ("mining", 3.0)])
  _ = scope.int("houses", 1, 5)
  trade
}

fn die(edit scope: Scope, faces: Int) -> Int { scope.int("die", 1, faces) }

fn world(edit scope: Scope) -> Text {
  trade = scope.section("village", village)
  _ = scope.section_with("other", die, 6)
  trade
}

fn stop_farming(run: Run, steps: [Step], ran: List<Text>) {
  var rng = random.new(2), counts = Map<Text, Int>()
  for _ in 0..tries {
    varied = run.replay(steps, edit rng, world)
    verify(varied.changed.map(change => change.name) == ["village/trade"])
    verify(varied.added == [] and varied.dropped == [] and varied.ran == ran)
    verify(varied.run.replay(varied.undo, edit rng, world).run.choices() == run.choices())
    counts.increment(varied.result)
  }

  check(counts, [("fishing", 0.25), ("mining", 0.75)])
}

fn letter(edit scope: Scope) -> Text { scope.one_of("x", ["a", "b", "a", "c"]) }

fn fraction(edit scope: Scope) -> Text {
  x = scope.float("x", 0.0, 1.0)
  if x == 0.5 { "same" } else if x < 0.25 { "low" } else { "high" }
}

fn main() {
  run = run_with([:set("village/trade", :text("farming"))], world)
  steps: List<Step> = [:vary("village/trade")]
  stop_farming(run, steps, ["village"])

  // A saved run doesn't hold what its sections returned, so none is skipped until it's replayed.
  var rng = random.new(1)
  loaded = json.decode_strict<Run>(json.encode(run))
  loaded_steps = json.decode_strict<List<Step>>(json.encode(steps))
  stop_farming(loaded, loaded_steps, ["village", "other"])
  stop_farming(loaded.replay([], edit rng, world).run, loaded_steps, ["village"])

  check_shares(:text("a"), [("b", 0.5), ("c", 0.5)], letter)
  check_shares(:text("b"), [("a", 2.0 / 3.0), ("c", 1.0 / 3.0)], letter)
  check_shares(:int(2), [("1", 0.5), ("3", 0.5)], (edit s) => s.int("x", 1, 3))
  check_shares(:bool(false), [("true", 1.0)], (edit s) => s.chance("x", 1e-300))
  check_shares(:text("a"), [("b", 1.0)], (edit s) => s.weighted("x", [("a", 1e18), ("b", 1.0)]))
  check_shares(:text("a"), [("b", 0.5), ("c", 0.5)], (edit s) => s.weighted("x", [
    ("a", 1.0),
    ("b", 5e-324),
    ("c", 5e-324),
  ]))
  check_shares(:float(0.5), [("low", 0.25), ("high", 0.75)], fraction)
}
