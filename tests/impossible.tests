// What a move does if some choices or observations have a log probability of minus infinity.
import random { Rng }
import reruns { Problem, Run, Scope, Step }

import /test/common { run_with }

fn rolls(edit scope: Scope) -> Int {
  n = scope.int("n", 1, 4)
  for roll in [2, 3, 9] { scope.observe_int("roll {roll}", roll, 1, n) }
  n
}

test "a move accepts fewer impossible observations, and refuses more" {
  run = run_with([:set("n", :int(2))], rolls)
  var rng = random.new(1), counts = Map<Int, Int>()
  for _ in 0..4000 {
    move = run.move(:redraw("n"), edit rng, rolls)
    counts.increment(if move.is_accepted { move.result } else { 0 })
  }

  expect counts.keys().sorted() == [0, 2, 3, 4] and counts.all((_, count) => 900 < count < 1100)
}

// Each log probability is finite, but their total isn't.
fn remote(edit scope: Scope) -> Int {
  n = scope.int("n", 1, 2)
  for i in 0..4 {
    scope.observe_normal("y {i}", 1e154, 0.0, 1.0 + 0.01 * F64(n))
  }

  n
}

test "a total that only overflows makes nothing impossible" (seed: Int) {
  var rng = random.new(seed)
  run = run_with([:set("n", :int(2))], remote)
  expect run.totals().observations == -F64.infinity()
  expect run.move(:redraw("n"), edit rng, remote).result == 2
}

// The wait's distribution supplies no log probability.
fn waited(edit scope: Scope, wait: F64) -> Int {
  scope.observe_custom_float("wait", wait, x => x >= 0.0, (edit rng) => rng.float())
  scope.int("die", 1, 6)
}

test "an observed value that isn't allowed needs no log probability for a move" (seed: Int) {
  var rng = random.new(seed)
  negative = run_with([], (edit s) => waited(edit s, -1.0))
  expect negative.totals().observations == -F64.infinity()
  expect negative.move(:redraw("die"), edit rng, (edit s) => waited(edit s, -1.0)).is_accepted

  positive = run_with([], (edit s) => waited(edit s, 1.0))
  expect positive.totals().observations is none
  expect positive.move(:redraw("die"), edit rng, (edit s) => waited(edit s, 1.0)) fails Problem {
    name: "wait",
    reason: :unknown_log_probability,
  }
}

// A choice gets minus infinity by having this value, under a normal whose deviation is 1.
const far = 1e200

// A part's name is its position, so the two sides of a fork may use one name for different things.
type Part =
  // Observes a 3, on a die with this many faces.
  | roll(Int)
  | choice(F64)
  | group(List<Part>)
  | section(List<Part>)

fn random_parts(edit rng: Rng, depth: Int) -> List<Part> {
  List.filled_by(rng.below(4), _ => match rng.below(if depth == 0 { 3 } else { 5 }) {
    0 | 1 => Part.roll(rng.between(1, 5))
    2 => :choice([1.0, far][rng.below(2)])
    3 => :group(random_parts(edit rng, depth - 1))
    else => :section(random_parts(edit rng, depth - 1))
  })
}

// A pardon puts a log probability of 0 in place of each minus infinity.
fn perform(edit scope: Scope, task: (List<Part>, Bool)) fails Problem {
  (parts, is_pardoned) = task
  for i, part in parts {
    name = "{i}"
    match part {
      :roll(faces) if faces < 3 and is_pardoned => scope.observe_int(name, 3, 3, 3)
      :roll(faces) => scope.observe_int(name, 3, 1, faces)
      :choice(deviation) if deviation == 1.0 and is_pardoned =>
        _ = scope.custom_float(name, _ => true, (edit _) => 0.0, _ => 0.0)
      :choice(deviation) => _ = scope.normal(name, 0.0, deviation)
      :group(inner) => scope.group(name, (edit s) => perform(edit s, (inner, is_pardoned)))
      :section(inner) => scope.section_with(name, perform, (inner, is_pardoned))
    }
  }
}

data Fork { left: List<Part>, right: List<Part>, is_pardoned: Bool = false }

fn Fork.perform(self, edit scope: Scope) {
  perform(edit scope, (if scope.chance("is left", 0.5) { @left } else { @right }, @is_pardoned))
}

// The run on the left, with each of its other choices far out.
fn Fork.start(self) -> Run {
  steps = run_with([:set("is left", :bool(true))], (edit s) => @perform(edit s))
    .choices()
    .map(c => Step.set(c.name, if c.value is :float(_) { :float(far) } else { c.value }))
  run_with(steps, (edit s) => @perform(edit s))
}

fn Fork.accepts(self, seed: Int) -> Bool {
  var rng = random.new(seed)
  @start().move(:vary("is left"), edit rng, (edit s) => @perform(edit s)).is_accepted
}

fn impossible_count(run: Run, parts: [Part], prefix: Str = "") -> Int {
  var count = 0
  for i, part in parts {
    if part is :group(inner) | :section(inner) {
      count += impossible_count(run, inner, "{prefix}{i}/")
    } else {
      totals = run.totals_of("{prefix}{i}") else panic("it should be in the run")
      count += Int([totals.choices, totals.observations].has(-F64.infinity()))
    }
  }

  count
}

test "a move goes by the number of minus infinities, and in a tie takes each as 0" (seed: Int) {
  var rng = random.new(seed)
  for _ in 0..50 {
    common = random_parts(edit rng, 2)
    fork = Fork {
      left: common + random_parts(edit rng, 2),
      right: common + random_parts(edit rng, 2),
    }

    proposed = fork.start().replay([:vary("is left")], edit rng, (edit s) => fork.perform(edit s))
    before = impossible_count(fork.start(), fork.left)
    after = impossible_count(proposed.run, fork.right)
    luck = rng.below(1_000_000)
    expect fork.accepts(luck)
      == if after == before {
        Fork { ..fork, is_pardoned: true }.accepts(luck)
      } else {
        after < before
      }
  }
}
