// A section that's given a Shared runs just when it would if it were given the value itself.
import random { Rng }
import reruns { Argument, Scope, Shared }
import time

import /test/common { empty_run }

fn look<A: Owned>(edit _: Scope, _argument: A) -> Int { 0 }

fn runs_again<A: Argument + Owned + Copy>(before: A, after: A) -> Bool {
  var rng = random.new(1)
  first = reruns.record(edit rng, (edit s) => s.section_with("x", look<A>, before))
  first.run.replay([], edit rng, (edit s) => s.section_with("x", look<A>, after)).ran == ["x"]
}

// The rest of an argument that holds a Shared is compared as its contents are.
fn beside_shared<A: Owned>(take value: A) -> (Shared<Int>, A) { (Shared.of(0), value) }

fn are_told_apart<A: Argument + Owned + Copy>(a: A, b: A) -> Bool {
  runs_again(Shared.of(a), Shared.of(b))
    and not runs_again(Shared.of(a), Shared.of(a))
    and runs_again(beside_shared(a), beside_shared(b))
    and not runs_again(beside_shared(a), beside_shared(a))
}

// The package can't read a Cell, so it can only be an argument as a key.
type Cell { x: Int }
Cell is Equal

type Terrain { sea_level: F64, heights: Map<Cell, F64> }
Terrain is Equal
Terrain is Argument

type Price = Decimal(2)
type Height = distinct F64
type Atlas { pages: List<Int> }
type Page = index of Atlas.pages

test "every kind of number counts in full" {
  expect are_told_apart(0.0, -0.0) and are_told_apart(F32(0.0), F32(-0.0))
  expect are_told_apart(0.0 / 0.0, 1.0) and are_told_apart(Height(0.0), Height(-0.0))
  expect are_told_apart(0, Int.min_value()) and are_told_apart(u64(0), u64(1) << 63)
  expect are_told_apart(i128(0), i128(1) << each(0, 63, 64, 126))
  expect are_told_apart(i8(1), -1) and are_told_apart(i16(1), 257) and are_told_apart(i32(1), -1)
  expect are_told_apart(u8(1), 129) and are_told_apart(u16(1), 257) and are_told_apart(u32(0), 1)
  expect are_told_apart(true, false) and are_told_apart('é', 'è')
  expect are_told_apart(1us, 2us) and are_told_apart(Moment.epoch(), Moment.epoch() + 1us)
  expect are_told_apart(Price.units(1), Price.units(2)) and are_told_apart(Page(0), Page(1))
  expect are_told_apart(time.Date.of(2027, 1, 8), time.Date.of(2027, 1, 9))
}

// Code that's generic in a key needs no more of it than a Set does.
fn keys_are_told_apart<K: Key + Owned + Copy>(a: K, b: K) -> Bool {
  runs_again(Set.of([a, b]), Set.of([b, a])) and are_told_apart(Set.of([a, b]), Set.of([b, a]))
}

expect keys_are_told_apart(Cell { x: 1 }, Cell { x: 2 })

type Tagged<T: Owned> { tag: T, cells: Set<Cell> }
Tagged<T: Argument> is Argument

expect are_told_apart(
  Tagged { tag: 0, cells: Set.of([Cell { x: 1 }]) },
  Tagged { tag: 0, cells: Set.of([Cell { x: 2 }]) },
)

type Bag { items: List<Int> }
Bag is Argument

Bag is Equal {
  fn equals(self, other: Bag) -> Bool { @items.sorted() == other.items.sorted() }
}

expect are_told_apart(Bag { items: [1, 2] }, Bag { items: [2, 1] })
expect Shared.of(0.0) == Shared.of(-0.0) and Shared.of(0.0) != Shared.of(1.0)

type Thing =
  | nothing
  | zero(F64)
  | texts(Text, Text)
  | maybe(Int?, Int?)
  | cells(Set<Cell>, Set<Cell>)
  | terrain(Terrain)
  | lists(List<Thing>, List<Thing>)
  | deques(Deque<Thing>, Deque<Thing>)
  | pair(Box<[Thing; 2]>)
  | map(Map<Int, Thing>)
  | frozen(Frozen<Thing>)
  | shared(Shared<Thing>)

// Things have few possible parts, so that many differ only in where a part is.
fn random_thing(edit rng: Rng, depth: Int) -> Thing {
  cut = rng.below(3)
  zero = [0.0, -0.0][rng.below(2)]
  var cells = [Cell { x: 0 }, Cell { x: 1 }]
  rng.shuffle(edit cells)
  parts = List.filled_by(if depth == 0 { 0 } else { 2 }, _ => {
    if rng.chance(0.6) { Thing.nothing } else { random_thing(edit rng, depth - 1) }
  })

  match rng.below(if depth == 0 { 5 } else { 11 }) {
    0 => :zero(zero)
    1 => :texts("ab"[..cut], "ab"[cut..])
    2 => if cut == 0 { :maybe(0, none) } else { :maybe(none, 0) }
    3 => :cells(Set.of(cells[..cut]), Set.of(cells[cut..]))
    4 => :terrain(Terrain { sea_level: 0.0, heights: Map.of(cells[..cut], cell => (cell, zero)) })
    5 => :lists(copy parts[..cut], copy parts[cut..])
    6 => :deques(Deque.of(parts[..cut]), Deque.of(parts[cut..]))
    7 => :pair(Box.of([parts[0], parts[1]]))
    8 => :map(Map.of(cells, cell => (cell.x, parts[cell.x])))
    9 => :frozen(Frozen.of(parts[0]))
    else => :shared(Shared.of(parts[0]))
  }
}

test "a shared value is told from another just when a plain one is" (seed: Int) {
  var rng = random.new(seed)
  things = List.filled_by(25, _ => random_thing(edit rng, rng.below(3)))
  for a in things {
    for b in things {
      expect runs_again(Shared.of(a), Shared.of(b)) == runs_again(a, b)
      expect runs_again(beside_shared(a), beside_shared(b)) == runs_again(a, b)
    }
  }
}

fn held_by(holder: Int, thing: Thing) -> Thing {
  match holder {
    0 => :lists([:nothing], [:nothing, thing])
    1 => :deques(Deque.of([thing]), Deque())
    2 => :pair(Box.of([:nothing, thing]))
    3 => :map(Map.of_pairs([(1, thing)]))
    4 => :frozen(Frozen.of(thing))
    else => :shared(Shared.of(thing))
  }
}

test "a key or a sign counts at any depth, inside a Shared or around one" {
  (a, b): (Thing, Thing) = each(
    (:zero(0.0), :zero(-0.0)),
    (:cells(Set(), Set.of([Cell { x: 0 }])), :cells(Set(), Set.of([Cell { x: 1 }]))),
  )

  (outer, inner) = (each(0..6), each(0..6))
  (before, after) = (held_by(outer, held_by(inner, a)), held_by(outer, held_by(inner, b)))
  expect are_told_apart(before, after)
  expect runs_again(before, after) and not runs_again(before, held_by(outer, held_by(inner, a)))
}

fn glance<A: Owned>(edit _: Scope, _argument: A) -> Int { 1 }

test "another function isn't skipped for having the same Shared" {
  var rng = random.new(1)
  first = reruns.record(edit rng, (edit s) => s.section_with("x", look<Shared<Int>>, Shared.of(0)))
  expect first.run.replay(
    [],
    edit rng,
    (edit s) => s.section_with("x", glance<Shared<Int>>, Shared.of(0)),
  ).result == 1
}

type Trees = Shared<Set<Int>>

fn grove(edit scope: Scope, trees: (Trees, Trees)) -> Text {
  _ = scope.int("age", 1, 9)
  "{trees.0.value()} {trees.1.value()}"
}

// Each grove is given two of the sets.
fn forest(edit scope: Scope, sets: [Set<Int>], picks: [(Int, Int)]) -> List<Text> {
  shared = sets.map(set => Shared.of(set))
  List.filled_by(picks.size, i => {
    trees = (shared[picks[i].0], shared[picks[i].1])
    scope.group("{i}", (edit inner) => inner.section_with("grove", grove, trees))
  })
}

test "sections that share sets of one size run just when theirs change" (seed: Int) {
  var rng = random.new(seed)
  var sets = List.filled(3, Set.of([0, 1])), picks = List<(Int, Int)>(), before = List<Text>()
  var run = empty_run()
  for _ in 0..30 {
    redrawn = rng.below(8)
    steps: List<reruns.Step> = if redrawn < picks.size { [:redraw("{redrawn}")] } else { [] }
    pick = (rng.below(3), rng.below(3))
    if edit picks.get(rng.below(6)) is some(old_pick) { old_pick = pick } else { picks.push(pick) }
    if rng.chance(0.5) { sets[rng.below(3)] = Set.of(rng.sample([0, 1, 2], 2)) }

    replay = run.replay(steps, edit rng, (edit s) => forest(edit s, sets, picks))
    expected = picks.map(((a, b)) => "{sets[a]} {sets[b]}")
    var dependent = List<Text>()
    for i, text in expected {
      if i == redrawn or before.get(i) != text { dependent.push("{i}/grove") }
    }

    expect replay.result == expected and replay.ran == dependent
    run = replay.run
    before = expected
  }
}

fn only_tree(edit _: Scope, trees: Trees) -> Int { trees.value().keys()[0] }

fn groves(edit scope: Scope, trees: [Int]) -> List<Int> {
  List.filled_by(trees.size, i => {
    scope.section_with("grove {i}", only_tree, Shared.of(Set.of([trees[i]])))
  })
}

test "over 100 sets that differ only in their keys are still compared exactly" {
  var rng = random.new(1)
  trees = List<Int>.filled_by(150, i => i)
  run = reruns.record(edit rng, (edit s) => groves(edit s, trees)).run

  same = run.replay([], edit rng, (edit s) => groves(edit s, trees))
  expect same.ran == [] and same.result.sum() == 11_175

  last_changed = run.replay([], edit rng, (edit s) => groves(edit s, trees[..149].list() + [0]))
  expect last_changed.ran == ["grove 149"] and last_changed.result.sum() == 11_026

  reversed = run.replay([], edit rng, (edit s) => groves(edit s, trees.reversed()))
  expect reversed.ran.size == 150 and reversed.result == trees.reversed()
  expect reversed.run.replay([], edit rng, (edit s) => groves(edit s, trees.reversed())).ran == []
}
