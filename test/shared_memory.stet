// Edits runs of random procedures that keep making one large Shared afresh. However it's passed
// around and whatever an edit changes, the run mustn't grow by copies of its contents or its keys.
import random { Rng }
import reruns { Problem, Scope, Shared }
import runtime
import tasks

import ./common { verify }

// A Map's keys are kept apart from the rest of a Shared, so each kind could pile up by itself.
type Kind = list | map | nested
type Land = list(List<Text>) | map(Map<Text, F64>) | nested(Shared<Set<Text>>)

const land_size = 4_000_000

fn land_of(kind: Kind) -> Shared<Land> {
  names = List.filled_by(land_size / 1000, i => "{i}".pad_start(1000))
  Shared.of(match kind {
    :list => Land.list(names)
    :map => :map(Map.of(names, name => (name, 0.5)))
    :nested => :nested(Shared.of(Set.of(names)))
  })
}

// The ways in which a spot is given the land, each with a number that an edit can change.
type Parcel =
  | tagged(Shared<Land>, Int)
  | repeated(List<Shared<Land>>)
  | keyed(Map<Int, Shared<Land>>)
  | second(Shared<Set<Int>>, Frozen<Shared<Land>>)

fn spot(edit scope: Scope, _parcel: Parcel) { scope.section("camp", camp) }
fn camp(edit scope: Scope) { _ = scope.int("huts", 1, 9) }

fn spots(edit scope: Scope, site: (Shared<Land>, List<Text>)) {
  (land, names) = site
  for name in names {
    n = scope.int("{name}'s number", 1, 9)
    parcel: Parcel = match scope.int("{name}'s way", 0, 3) {
      0 => :tagged(land, n)
      1 => :repeated(List.filled(n, land))
      2 => :keyed(Map.of_pairs([(n, land)]))
      else => :second(Shared.of(Set.of([n])), Frozen.of(land))
    }

    scope.section_with(name, spot, parcel)
  }
}

// It makes the land for itself, so a replay that skips it never meets its copy.
fn island(edit scope: Scope, site: (Kind, List<Text>)) {
  spots(edit scope, (land_of(site.0), copy site.1))
}

type Shape = group | section | island
data Region { name: Text, shape: Shape, spots: List<Text> }

fn world(edit scope: Scope, kind: Kind, regions: [Region]) fails Problem {
  land = land_of(kind)
  for Region { name, shape, spots: names } in regions {
    match shape {
      :group => scope.group(name, (edit inner) => spots(edit inner, (land, names)))
      :section => scope.section_with(name, spots, (land, names))
      :island => scope.section_with(name, island, (kind, names))
    }
  }
}

// A new region or spot often comes first, before the replay has met any that the run had.
fn revise(edit rng: Rng, edit regions: List<Region>, name: Text, shapes: [Shape]) {
  at = if rng.chance(0.7) { 0 } else { rng.between(0, regions.size) }
  if rng.chance(0.5) and edit regions.get(at) is some(region) {
    region.spots.insert(rng.below(2), name)
  } else {
    regions.insert(at, Region { name, shape: shapes[rng.below(shapes.size)], spots: [name] })
  }
}

fn bytes_in_use() -> Int {
  // The runtime's figure is from a sample, which may be 10 ms old.
  _ = tasks.sleep(30ms)
  runtime.read(:memory) else panic("a native program knows its size")
}

fn copies_gained(edit rng: Rng, kind: Kind, shapes: [Shape]) -> Int {
  var regions = List<Region>()
  revise(edit rng, edit regions, "first", shapes)
  var run = reruns.record(edit rng, (edit s) => world(edit s, kind, regions)).run
  start = bytes_in_use()
  for i in 0..100 {
    if rng.chance(0.6) {
      revise(edit rng, edit regions, "{i}", shapes)
      run = run.replay([], edit rng, (edit s) => world(edit s, kind, regions)).run
    } else {
      run = run.move(:redraw_one, edit rng, (edit s) => world(edit s, kind, regions)).run
    }
  }

  gained = (bytes_in_use() - start) / land_size

  // This use of the run keeps it alive while it's measured.
  verify(not run.choices().is_empty())
  gained
}

fn main() {
  var rng = random.new(1), most = 0
  for kind in Kind.all {
    for shapes in Shape.all.map(shape => [shape].list()) + [Shape.all.list()] {
      gained = copies_gained(edit rng, kind, shapes)
      Console.print("{kind} in {shapes}: {gained} more copies")
      most = max(most, gained)
    }
  }

  verify(most <= 2)
}
