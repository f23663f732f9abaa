import time

fn are_told_apart<A: Argument>(a: A, b: A) -> Bool {
  are_same(a, a) and are_same(b, b) and not are_same(a, b) and not are_same(b, a)
}

type Shape = empty | leaf(F64) | pair(Int, F64) | branch(List<Shape>)
type Height = distinct F64
type Price = Decimal(2)
data Site { name: Text, height: F64 }

test "the sign of a zero counts, wherever it is" {
  expect are_told_apart(0.0, -0.0) and are_told_apart(F32(0.0), F32(-0.0))
  expect are_told_apart(Height(0.0), Height(-0.0))
  expect are_told_apart((1, 0.0), (1, -0.0)) and are_told_apart(some(0.0), some(-0.0))
  expect are_told_apart([1.0, 0.0], [1.0, -0.0])
  expect are_told_apart([1.0, 0.0].list(), [1.0, -0.0].list())
  expect are_told_apart(Deque.of([1.0, 0.0]), Deque.of([1.0, -0.0]))
  expect are_told_apart(Site { name: "a", height: 0.0 }, Site { name: "a", height: -0.0 })
  expect are_told_apart(Shape.branch([:pair(1, 0.0)]), :branch([:pair(1, -0.0)]))
  expect are_told_apart(Map.of_pairs([(1, 0.0)]), Map.of_pairs([(1, -0.0)]))
  expect are_told_apart(Frozen.of(Box.of(0.0)), Frozen.of(Box.of(-0.0)))
}

test "the order of a Map or a Set counts, wherever it is" {
  maps = (Map.of_pairs([(1, true), (2, true)]), Map.of_pairs([(2, true), (1, true)]))
  sets = (Set.of([1, 2]), Set.of([2, 1]))
  expect are_told_apart(maps.0, maps.1) and are_told_apart(sets.0, sets.1)
  expect are_told_apart(Frozen.of((1, maps.0)), Frozen.of((1, maps.1)))
  expect are_told_apart(Map.of_pairs([(1, [sets.0])]), Map.of_pairs([(1, [sets.1])]))
}

test "what `==` tells apart is still told apart" {
  expect are_told_apart((0.0, Price.units(1)), (0.0, Price.units(2)))
  expect are_told_apart((0.0, 1s), (0.0, 2s))
  expect are_told_apart((0.0, time.Date.of(2027, 1, 8)), (0.0, time.Date.of(2027, 1, 9)))
  expect are_told_apart(Shape.empty, :leaf(0.0)) and are_told_apart(some(0.0), none)
  expect are_told_apart(Shape.branch([:empty]), :branch([:empty, :empty]))
  expect are_told_apart(Deque.of([0.0]), Deque.of([0.0, 0.0]))
  expect are_told_apart(Set.of([1]), Set.of([1, 2]))
  expect are_told_apart(Map.of_pairs([(1, 1)]), Map.of_pairs([(1, 1), (2, 1)]))
  expect are_told_apart(Map.of_pairs([(1, 1)]), Map.of_pairs([(1, 2)]))
}

expect are_told_apart(0.0 / 0.0, 1.0)

type Bag { items: List<Int> }

Bag is Argument

Bag is Equal {
  fn equals(self, other: Bag) -> Bool { @items.sorted() == other.items.sorted() }
}

test "a type's own `==` isn't trusted" {
  expect are_told_apart(Frozen.of(Bag { items: [1, 2] }), Frozen.of(Bag { items: [2, 1] }))
}
