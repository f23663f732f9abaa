// Gives one large value to 2,000 sections, and checks that a replay doesn't pay for it in each.
import random
import reruns { Scope }

const spot_count = 2000
const map_size = 1_000_000

fn heights(last: F64 = 0.0) -> Frozen<List<F64>> {
  Frozen.of(List.filled_by(map_size, i => if i == map_size - 1 { last } else { F64(i % 7) }))
}

fn whole_heights() -> Frozen<List<Int>> { Frozen.of(List.filled_by(map_size, i => i % 7)) }

fn spot<N: Number>(edit scope: Scope, site: (Frozen<List<N>>, Int)) -> F64 {
  F64(site.0.value[site.1]) + scope.float("bump", 0.0, 1.0)
}

fn spots<N: Number + reruns.Argument>(edit scope: Scope, map: Frozen<List<N>>) -> List<F64> {
  List.filled_by(spot_count, i => scope.section_with("spot {i}", spot<N>, (map, i)))
}

fn verify(holds: Bool) { require holds }

// Takes the best of several tries, since other scripts run beside this one.
fn verify_time<E>(label: Str, limit: Duration, work: fn() fails E) fails E {
  for _ in 0..5 {
    start = Clock.monotonic()
    work()
    took = Clock.monotonic() - start
    Console.print("{label}: {took}")
    if took < limit { return }
  }

  panic("that was too slow")
}

fn redraw_one<T: Owned>(
  label: Str,
  limit: Duration,
  procedure: fn(edit Scope) -> T fails reruns.Problem,
) {
  var rng = random.new(1)
  recording = reruns.record(edit rng, procedure)
  verify_time(label, limit, () => {
    verify(recording.run.replay([:redraw("spot 7")], edit rng, procedure).ran == ["spot 7"])
  })
}

fn change_last_height(last: F64) {
  var rng = random.new(1)
  first = reruns.record(edit rng, (edit s) => spots(edit s, heights()))
  var twin = copy rng
  verify_time("another last height", 200ms, () => {
    changed = first.run.replay([], edit rng, (edit s) => spots(edit s, heights(last)))
    verify(changed.ran.size == spot_count and changed.result == first.result)
  })

  verify(rng.next() == twin.next())
}

fn main() {
  (floats, wholes) = (heights(), whole_heights())
  redraw_one("floats that are kept", 200ms, (edit s) => spots(edit s, floats))
  redraw_one("floats made afresh", 200ms, (edit s) => spots(edit s, heights()))
  redraw_one("whole numbers that are kept", 200ms, (edit s) => spots(edit s, wholes))
  redraw_one("whole numbers made afresh", 200ms, (edit s) => spots(edit s, whole_heights()))
  for last in [1.0, -0.0] { change_last_height(last) }
}
