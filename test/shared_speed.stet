// Gives one large value to 2,000 sections, and checks that a replay doesn't pay for it in each.
import random
import reruns { Argument, Scope, Shared }

import ./common { verify }

const spot_count = 2000
const map_size = 1_000_000

fn heights(last: F64 = 0.0) -> Shared<List<F64>> {
  Shared.of(List.filled_by(map_size, i => if i == map_size - 1 { last } else { F64(i % 7) }))
}

fn whole_heights() -> Shared<List<Int>> { Shared.of(List.filled_by(map_size, i => i % 7)) }

fn spot<N: Number>(edit scope: Scope, site: (Shared<List<N>>, Int)) -> F64 {
  F64(site.0.value()[site.1]) + scope.float("bump", 0.0, 1.0)
}

fn spots<N: Number + Argument>(edit scope: Scope, map: Shared<List<N>>) -> List<F64> {
  List.filled_by(spot_count, i => scope.section_with("spot {i}", spot<N>, (map, i)))
}

fn survey(edit scope: Scope) -> List<Int> {
  period = scope.int("period", 2, 9)
  List.filled_by(map_size, i => i % period)
}

fn surveyed_spots(edit scope: Scope) -> List<F64> {
  map = Shared.of(scope.section("survey", survey))
  spots(edit scope, map)
}

// Takes the best of several tries, since other scripts run beside this one.
fn verify_time<E>(label: Str, limit: Duration, work: fn() fails E) fails E {
  for _ in 0..5 {
    start = Clock.monotonic()
    work()
    took = Clock.monotonic() - start
    Console.print("{label}: {took}")
    if took < limit { return }
  }

  panic("that was too slow")
}

fn redraw_one<T: Owned>(
  label: Str,
  limit: Duration,
  procedure: fn(edit Scope) -> T fails reruns.Problem,
) {
  var rng = random.new(1)
  recording = reruns.record(edit rng, procedure)
  verify_time(label, limit, () => {
    verify(recording.run.replay([:redraw("spot 7")], edit rng, procedure).ran == ["spot 7"])
  })
}

fn change_last_height(last: F64) {
  var rng = random.new(1)
  first = reruns.record(edit rng, (edit s) => spots(edit s, heights()))
  var twin = copy rng
  verify_time("another last height", 200ms, () => {
    changed = first.run.replay([], edit rng, (edit s) => spots(edit s, heights(last)))
    verify(changed.ran.size == spot_count and changed.result == first.result)
  })

  verify(rng.next() == twin.next())
}

fn visit<A: Owned>(edit scope: Scope, _site: (A, Int)) -> Int { scope.int("huts", 1, 9) }

fn visits<A: Argument + Owned + Copy>(edit scope: Scope, land: A) -> List<Int> {
  List.filled_by(spot_count, i => scope.section_with("spot {i}", visit<A>, (land, i)))
}

// A replay that makes a value afresh mustn't take much longer than making it does. `make` is given
// a number to put at the value's far end.
fn try_kind<A: Argument + Owned + Copy>(label: Str, make: fn(Int) -> A) {
  var rng = random.new(1)
  start = Clock.monotonic()
  _ = make(-1)
  limit = (Clock.monotonic() - start) * 3 + 50ms
  var run = reruns.record(edit rng, (edit s) => visits(edit s, make(-1))).run

  // After this, every other section has last run with another copy of the value.
  steps = List.filled_by(spot_count / 2, i => reruns.Step.redraw("spot {2 * i}"))
  run = run.replay(steps, edit rng, (edit s) => visits(edit s, make(-1))).run
  for (last, runs) in [(-1, 0), (-2, spot_count)] {
    verify_time("{label}, running {runs}", limit, () => {
      verify(run.replay([], edit rng, (edit s) => visits(edit s, make(last))).ran.size == runs)
    })
  }
}

fn numbers(last: Int) -> List<Int> { List.filled_by(300_000, i => i) + [last] }

type Cell { x: Int }
Cell is Equal

type Tile = water | land(F64, Set<Text>)

type Terrain { heights: Map<Cell, F64> }
Terrain is Equal
Terrain is Argument

data Layers { trees: Shared<Set<Int>>, rocks: Shared<Set<Int>>, rain: Shared<Map<Int, F64>> }

fn layers(last: Int) -> Layers {
  Layers {
    trees: Shared.of(Set.of(numbers(last))),
    rocks: Shared.of(Set.of(numbers(last).reversed())),
    rain: Shared.of(Map.of(numbers(last), n => (n, 0.5))),
  }
}

fn main() {
  (floats, wholes) = (heights(), whole_heights())
  redraw_one("floats that are kept", 200ms, (edit s) => spots(edit s, floats))
  redraw_one("floats made afresh", 200ms, (edit s) => spots(edit s, heights()))
  redraw_one("whole numbers that are kept", 200ms, (edit s) => spots(edit s, wholes))
  redraw_one("whole numbers made afresh", 200ms, (edit s) => spots(edit s, whole_heights()))
  redraw_one("whole numbers from a section", 200ms, surveyed_spots)
  for last in [1.0, -0.0] { change_last_height(last) }

  try_kind("texts", last => Shared.of(numbers(last).map(n => "{n}")))
  try_kind("a Deque", last => Shared.of(Deque.of(numbers(last))))
  try_kind("many small Sets", last => {
    Shared.of(numbers(last).map(n => if n == 0 { Tile.water } else { :land(0.5, Set.of(["{n}"])) }))
  })

  try_kind("private keys in a private record", last => {
    Shared.of(Terrain { heights: Map.of(numbers(last), x => (Cell { x }, 0.5)) })
  })

  try_kind("several in a record", layers)
  try_kind("several in another", last => Shared.of(layers(last)))
}
