import bytes { Bytes }
import json
import random
import reruns { Problem, Replay, Run, Scope, Step }

import /test/common { run_with }
import ./helpers { problem_with }

data Farm is Bytes { crop: Text, acres: Int }

fn farm(edit scope: Scope, is_wet: Bool) -> Farm {
  Farm { crop: if is_wet { "rice" } else { "wheat" }, acres: scope.int("acres", 1, 1_000_000) }
}

fn valley(edit scope: Scope, is_wet: Bool) -> List<Farm> {
  List.filled_by(2, i => scope.section_with("farm {i}", farm, is_wet))
}

fn peak(edit scope: Scope) -> F64 { scope.float("height", 0.0, 9000.0) }

fn land(edit scope: Scope) -> (List<Farm>, F64) {
  is_wet = scope.int("rain", 0, 100) > 50
  (scope.section_with("valley", valley, is_wet), scope.section("peak", peak))
}

fn edited_dry_land(steps: [Step]) -> Replay<(List<Farm>, F64)> {
  var rng = random.new(2)
  run_with([:set("rain", :int(10))], land).replay(steps, edit rng, land)
}

test "a section runs again only if its arguments or its choices change" {
  expect edited_dry_land([]).ran == []
  expect edited_dry_land([:set("rain", :int(20))]).ran == []
  expect edited_dry_land([:redraw("peak")]).ran == ["peak"]
  expect edited_dry_land([:redraw("valley/farm 1")]).ran == ["valley", "valley/farm 1"]

  wet = edited_dry_land([:set("rain", :int(90))])
  expect wet.ran == ["valley", "valley/farm 0", "valley/farm 1"]
  expect wet.result.0 == edited_dry_land([]).result.0.map(dry => Farm { ..dry, crop: "rice" })
}

test "locking runs nothing again, and the locks hold" {
  var rng = random.new(3)
  locked = edited_dry_land([:lock("valley")])
  expect locked.ran == [] and locked.undo.size == 2
  expect locked.run.replay([:redraw("valley")], edit rng, land).ran == []
  expect problem_with(locked.run, [], (edit s) => s.section("peak", peak))
    == Problem { name: "valley/farm 0/acres", reason: :locked_not_reached }
}

test "a set that names nothing in a section isn't skipped with it" {
  name = each("peak/typo", "peak/typo/x", "valley/farm 0")
  expect problem_with(run_with([], land), [:set(name, :int(1))], land)
    == Problem { name, reason: :set_not_reached }
}

fn hill(edit scope: Scope) -> F64 { scope.float("height", 0.0, 9000.0) / 10.0 }

test "another function under the same name isn't given the first one's result" {
  var rng = random.new(1)
  first = reruns.record(edit rng, (edit s) => s.section("x", peak))
  expect first.run.replay([], edit rng, (edit s) => s.section("x", hill)).result
    == first.result / 10.0
  expect first.run.replay([], edit rng, (edit s) => s.section_with("x", farm, true)).result.crop
    == "rice"
}

data Lossy { kept: Int, lost: Int = 0 }
Lossy is Bytes { skip lost }

fn lossy(edit scope: Scope) -> Lossy { Lossy { kept: 1, lost: scope.int("n", 1, 9) } }

test "a section whose result can't be remembered runs every time" {
  var rng = random.new(1)
  first = reruns.record(edit rng, (edit s) => s.section("x", lossy))
  again = first.run.replay([], edit rng, (edit s) => s.section("x", lossy))
  expect again.result == first.result and again.ran == ["x"]
}

fn gauge(edit scope: Scope) -> F64 {
  if scope.chance("is broken", 0.5) { F64.nan() } else { 1.0 }
}

fn station(edit scope: Scope) -> F64 { scope.section("gauge", gauge) }

test "a section runs every time if its result is a NaN" (is_broken: Bool) {
  var rng = random.new(1), twin = random.new(1)
  run = run_with([:set("gauge/is broken", :bool(is_broken))], station)
  again = run.replay([], edit rng, station)
  if is_broken {
    expect again.ran == ["gauge"] and again.result.is_nan()
  } else {
    expect again.ran == [] and again.result == 1.0
  }

  expect rng.next() == twin.next()
}

type Trail = end | leg(Box<Trail>)
Trail is Bytes

fn trail(edit _: Scope, legs: Int) -> Trail {
  var walked = Trail.end
  for _ in 0..legs { walked = :leg(Box.of(walked)) }
  walked
}

test "a section whose result is too deep for bytes runs every time" {
  var rng = random.new(1)
  (legs, runs) = each((100, 0), (1000, 1))
  first = reruns.record(edit rng, (edit s) => s.section_with("x", trail, legs))
  again = first.run.replay([], edit rng, (edit s) => s.section_with("x", trail, legs))
  expect again.result == first.result and again.ran.size == runs
}

// Its bytes lose the sign of a zero, which `==` doesn't notice.
data Tilt { angle: F64 = 0.0 }
Tilt is Bytes { skip angle }

fn tilt(edit _: Scope) -> Tilt { Tilt { angle: -0.0 } }
fn signs(edit _: Scope) -> Map<Text, F64> { Map.of_pairs([("ore", -0.0), ("fish", 0.0)]) }

fn described(edit scope: Scope) -> Text {
  inverses = scope.section("signs", signs).map((name, x) => "{name} {1.0 / x}")
  "{inverses.join(" ")} {1.0 / scope.section("tilt", tilt).angle}"
}

test "a section gives exactly the same result whether it runs or is skipped" {
  var rng = random.new(1)
  first = reruns.record(edit rng, described)
  again = first.run.replay([], edit rng, described)
  expect first.result.starts_with("ore -Infinity fish Infinity ")
  expect again.result == first.result and again.ran == []
}

fn well(edit scope: Scope) -> Int {
  depth = scope.int("depth", 1, 100)
  if depth < 90 { fail scope.rejection("it's dry") }
  depth
}

fn dig(edit scope: Scope) -> Int {
  var tries = 0
  loop {
    tries += 1
    return scope.section("try {tries}", well) catch Problem { reason: :rejected(_), .. } {
      continue
    }
  }
}

test "a rejection can be caught, and the tries that failed are replayed too" (seed: Int) {
  var rng = random.new(seed)
  first = reruns.record(edit rng, dig)
  var twin = copy rng
  expect first.run.replay([], edit rng, dig).result == first.result
  expect rng.next() == twin.next()
  expect problem_with(
    first.run,
    [:set("try 1/depth", :int(5))],
    (edit s) => s.section("try 1", well),
  ) == Problem { name: "try 1", reason: :rejected("it's dry") }
}

fn nest(edit scope: Scope, parts: Int) -> Int {
  if parts == 1 { scope.int("n", 1, 6) } else { scope.section_with("s", nest, parts - 1) }
}

test "the deepest run can be edited, locked and undone" {
  var rng = random.new(1)
  run = run_with([], (edit s) => nest(edit s, 1000))
  edited = run.replay([:redraw(""), :lock("")], edit rng, (edit s) => nest(edit s, 1000))
  expect edited.ran.size == 999
  expect edited.run.replay(edited.undo, edit rng, (edit s) => nest(edit s, 1000)).run.choices()
    == run.choices()
}

fn first_good(edit _: Scope, stock: Map<Text, Int>) -> Text { stock.keys()[0] }

fn market(edit scope: Scope) -> Text {
  goods: List<Text> = if scope.chance("is_port", 0.5) { ["fish", "ore"] } else { ["ore", "fish"] }
  scope.section_with("export", first_good, Map.of(goods, good => (good, 1)))
}

test "a section runs again if its Map's order changes" {
  var rng = random.new(1)
  inland = run_with([], market).replay([:set("is_port", :bool(false))], edit rng, market)
  coastal = inland.run.replay([:set("is_port", :bool(true))], edit rng, market)
  expect inland.result == "ore" and coastal.result == "fish" and coastal.ran == ["export"]
  expect coastal.run.replay([], edit rng, market).ran == []
}

fn inverse(edit _: Scope, x: F64) -> F64 { 1.0 / x }

fn inverted(edit scope: Scope) -> F64 {
  scope.section_with("inverse", inverse, scope.float("x", -1.0, 1.0))
}

test "a section runs again if its zero changes sign, as it does once the run is saved" {
  var rng = random.new(1)
  plus = run_with([], inverted).replay([:set("x", :float(0.0))], edit rng, inverted)
  minus = plus.run.replay([:set("x", :float(-0.0))], edit rng, inverted)
  expect plus.result == F64.infinity() and minus.result == -F64.infinity()
  expect json.decode<Run>(json.encode(minus.run)).replay([], edit rng, inverted).result
    == minus.result
}

fn is_missing(edit _: Scope, x: F64) -> Bool { x.is_nan() }

test "a section is skipped even if its argument is a NaN" {
  var rng = random.new(1)
  run = run_with([], (edit s) => s.section_with("x", is_missing, 0.0 / 0.0))
  expect run.replay([], edit rng, (edit s) => s.section_with("x", is_missing, 0.0 / 0.0)).ran == []
}

fn ratio(edit _: Scope, above: F64, below: F64 = 1.0) -> F64 { above / below }

test "a function with stored arguments is refused, since they can't be compared exactly" {
  refusal = Problem { name: "x", reason: :stored_arguments }
  expect "{refusal}".ends_with("write `section_with(name, f, x)`")
  run = run_with([], (edit s) => s.section_with("x", ratio, 1.0))
  expect problem_with(run, [], (edit s) => s.section("x", inverse(_, 0.0))) == refusal
  expect problem_with(run, [], (edit s) => s.section_with("x", ratio(_, _, 0.0), 1.0)) == refusal
  expect problem_with(run, [], (edit s) => s.section("x", inverse(_, 0.0)) catch _ { 0.0 })
    == refusal
}
