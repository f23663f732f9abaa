// Edits runs whose procedures make a Shared afresh, keeps only the latest, and watches the memory.
import random
import reruns { Problem, Run, Scope, Shared }
import runtime

import /test/common { verify }

type Heights = Shared<List<F64>>

fn megabytes_resident() -> Int {
  (runtime.read(:resident) else panic("a native program knows its size")) / 1_000_000
}

fn survey(edit scope: Scope) -> Int { scope.int("period", 2, 9) }

fn heights_of(edit scope: Scope) -> Heights {
  period = scope.section("survey", survey)
  Shared.of(List.filled_by(1_000_000, i => F64(i % period)))
}

fn spot(edit scope: Scope, site: (Heights, Int)) -> F64 {
  site.0.value()[site.1] + scope.float("bump", 0.0, 1.0)
}

fn region(edit scope: Scope, site: (Heights, Int)) -> List<F64> {
  List.filled_by(4, i => scope.section_with("spot {i}", spot, site))
}

fn spots(edit scope: Scope, count: Size) -> List<F64> {
  heights = heights_of(edit scope)
  List.filled_by(count, i => {
    scope.section_with("spot {i}", spot, (heights, scope.int("place {i}", 0, 999_999)))
  })
}

fn regions(edit scope: Scope) -> List<F64> {
  heights = heights_of(edit scope)
  List.filled_by(500, i => {
    scope.section_with("region {i}", region, (heights, scope.int("place {i}", 0, 999_999))).sum()
  })
}

fn stays_small(
  label: Str,
  times: Int,
  procedure: fn(edit Scope) -> List<F64> fails Problem,
  next: fn(Run, Size, edit random.Rng) -> Run fails Problem,
) {
  var rng = random.new(1), peak = 0
  var run = reruns.record(edit rng, procedure).run
  for i in 0..times {
    run = next(run, i, edit rng)
    peak = max(peak, megabytes_resident())
    verify(peak < 100)
  }

  Console.print("{label}: {peak} MB")
}

fn main() {
  stays_small(
    "edits",
    500,
    (edit s) => spots(edit s, 2000),
    (run, i, edit rng) => {
      edited = run.replay([:redraw("place {i}")], edit rng, (edit s) => spots(edit s, 2000))
      verify(edited.ran.all(name => name == "spot {i}"))
      edited.run
    },
  )

  stays_small(
    "moves",
    1000,
    (edit s) => spots(edit s, 2000),
    (run, _, edit rng) => {
      run.move(:redraw_one, edit rng, (edit s) => spots(edit s, 2000)).run
    },
  )

  stays_small(
    "added spots",
    500,
    (edit s) => spots(edit s, 2000),
    (run, i, edit rng) => {
      edited = run.replay([], edit rng, (edit s) => spots(edit s, 2001 + i))
      verify(edited.ran == ["spot {2000 + i}"])
      edited.run
    },
  )

  stays_small("regions", 500, regions, (run, i, edit rng) => {
    run.replay([:redraw("place {i}")], edit rng, regions).run
  })
}
