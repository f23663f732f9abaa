// Edits a run of a million choices, checks what was done, and prints how long each part took.
import json
import random
import reruns { Run, Scope }

import ./common { verify }

const side = 100

fn village(edit scope: Scope) -> Int {
  var people = 0
  for i in 0..side { people += scope.int("house {i}", 1, 9) }
  people
}

fn region(edit scope: Scope) -> List<Int> {
  List.filled_by(side, i => scope.section("village {i}", village))
}

fn world(edit scope: Scope) -> List<List<Int>> {
  List.filled_by(side, i => scope.section("region {i}", region))
}

fn plot(edit scope: Scope, site: (Frozen<List<Int>>, F64)) -> F64 {
  site.1 * F64(site.0[scope.int("place", 0, site.0.size - 1)])
}

// Each section is given the same large list, which mustn't be copied or read to compare it.
fn plots(edit scope: Scope, terrain: Frozen<List<Int>>) -> List<F64> {
  List.filled_by(side * side, i => scope.section_with("plot {i}", plot, (terrain, 0.5)))
}

fn timed<T: Owned, E>(label: Str, work: fn() -> T fails E) -> T fails E {
  start = Clock.monotonic()
  result = work()
  Console.print("{label}: {Clock.monotonic() - start}")
  result
}

fn cup(edit scope: Scope) -> Int { List.filled_by(side, i => scope.int("die {i}", 1, 6)).sum() }

fn tray(edit scope: Scope) {
  for i in 0..side { _ = scope.section("cup {i}", cup) }
}

fn dice(edit scope: Scope) {
  for i in 0..side { scope.section("tray {i}", tray) }
}

fn move_among_dice(edit rng: random.Rng) {
  var run = reruns.record(edit rng, dice).run
  start = Clock.monotonic()
  for _ in 0..1000 {
    move = run.move(:redraw_one, edit rng, dice)
    verify(move.is_accepted and move.ran.size == 2)
    run = move.run
    verify(run.totals().choices?.to_fixed(2) == "-1791759.47")
  }

  took = Clock.monotonic() - start
  Console.print("1,000 moves: {took}")
  verify(took < 5s)
}

fn main() {
  var rng = random.new(1)
  first = timed("record", () => reruns.record(edit rng, world))

  one = timed(
    "redraw one village",
    () => first.run.replay([:redraw("region 7/village 7")], edit rng, world),
  )
  verify(one.ran == ["region 7", "region 7/village 7"])

  house = "region 7/village 7/house 7"
  varied = timed("vary one house", () => first.run.replay([:vary(house)], edit rng, world))
  proposed = timed("propose that", () => first.run.move(:vary(house), edit rng, world))
  verify(varied.ran == one.ran and proposed.ran == one.ran and proposed.is_accepted)

  steps = first.run.choices().map(choice => reruns.Step.vary(choice.name))
  each_varied = timed("vary every house", () => first.run.replay(steps, edit rng, world))
  verify(each_varied.changed.size == steps.size)

  all = timed("redraw everything", () => first.run.replay([:redraw("")], edit rng, world))
  undone = timed("undo that", () => all.run.replay(all.undo, edit rng, world))
  verify(all.result != first.result and undone.result == first.result)

  locked = timed("lock everything", () => first.run.replay([:lock("")], edit rng, world))
  verify(locked.ran.is_empty() and locked.undo.size == side * side * side)

  saved = timed("save", () => json.encode(first.run))
  loaded = timed("load", () => json.decode<Run>(saved))
  again = timed("replay what was loaded", () => loaded.replay([], edit rng, world))
  verify(again.result == first.result and again.undo.is_empty())

  terrain = Frozen.of(List.filled_by(10_000_000, i => i))
  surveyed = reruns.record(edit rng, (edit scope) => plots(edit scope, terrain))
  start = Clock.monotonic()
  moved = timed(
    "skip sections that share a large argument",
    () => surveyed.run.replay([:redraw("plot 7")], edit rng, (edit s) => plots(edit s, terrain)),
  )

  // This takes milliseconds, where reading the list for each section would take a minute or so.
  verify(moved.ran == ["plot 7"] and Clock.monotonic() - start < 10s)

  move_among_dice(edit rng)
}
