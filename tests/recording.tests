import random
import reruns { Choice, Problem, Scope }

fn two_dice(edit scope: Scope) -> Int {
  scope.int("first", 1, 6) + scope.group("cup", (edit cup) => cup.int("second", 1, 6))
}

test "choices are drawn from the caller's numbers, and recorded under nested names" (seed: Int) {
  var rng = random.new(seed), twin = random.new(seed)
  rolled = reruns.record(edit rng, two_dice)
  first = twin.between(1, 6)
  second = twin.between(1, 6)
  expect rolled.result == first + second
  expect rng.next() == twin.next()
  expect rolled.run.choices() == [
    Choice { name: "first", value: :int(first) },
    Choice { name: "cup/second", value: :int(second) },
  ]

  expect rolled.run.get("cup/second")?.value == :int(second)
  expect rolled.run.get(each("", "cup", "second", "cup/", "/first", "first/second")) is none
}

test "a name is one part, and is used once in its scope" {
  var rng = random.new(1)
  bad = each("", "a/b")
  expect reruns.record(edit rng, (edit s) => s.int(bad, 1, 6)) fails Problem {
    reason: :bad_name,
    ..,
  }

  expect reruns.record(edit rng, (edit s) => s.group(bad, two_dice)) fails Problem {
    reason: :bad_name,
    ..,
  }

  expect reruns.record(edit rng, (edit s) => two_dice(edit s) + s.int("cup", 1, 6)) fails Problem {
    name: "cup",
    reason: :duplicate_name,
  }

  expect reruns.record(edit rng, (edit s) => two_dice(edit s) + s.group("again", two_dice)) succeeds
}

test "a problem fails the run even if the procedure catches it, and uses no random numbers" {
  var rng = random.new(1), twin = random.new(1)
  expect reruns.record(edit rng, (edit s) => {
    two_dice(edit s) + (s.group("cup 2", (edit cup) => cup.int("die", 6, 1)) catch _ { 0 })
  }) fails Problem { name: "cup 2/die", reason: :nothing_allowed }

  expect rng.next() == twin.next()
}

fn only_six(edit scope: Scope) -> Int {
  die = scope.int("die", 1, 6)
  if die != 6 { fail scope.rejection("{die}") }
  die
}

fn try_for_six(edit rng: random.Rng) -> Text {
  _ = reruns.record(edit rng, only_six) catch Problem { reason: :rejected(die), .. } { return die }
  "success"
}

test "a rejected recording is rejected again, until the caller takes a random number" {
  var rng = random.new(1), tries = List<Text>()
  for _ in 0..3 { expect try_for_six(edit rng) == "5" }

  for _ in 0..9 {
    tries.push(try_for_six(edit rng))
    _ = rng.next()
  }

  expect tries.join(" ") == "5 4 4 3 5 1 1 3 success"
}

data Unlucky {}

fn unlucky(edit scope: Scope) -> Int {
  if scope.int("die", 1, 6) > 0 { fail Unlucky {} }
  0
}

test "a procedure's own failure passes through, and if it's caught its choices are kept" {
  var rng = random.new(1)
  expect reruns.record(edit rng, (edit s) => s.group("try", unlucky)) fails Unlucky {}
  caught = reruns.record(edit rng, (edit s) => s.group("try", unlucky) catch Unlucky {} { 0 })
  expect caught.run.get("try/die") is not none
}

test "a draw has to be one that the choice allows" {
  var rng = random.new(1)
  expect reruns.record(
    edit rng,
    (edit s) => s.custom_int("even", n => n % 2 == 0, (edit _) => 3),
  ) fails Problem { name: "even", reason: :bad_draw }
}

test "any range of whole numbers can be drawn from" (seed: Int, a: Int, b: Int) {
  var rng = random.new(seed)
  (low, high) =
    each((min(a, b), max(a, b)), (Int.min_value(), Int.max_value()), (0, Int.max_value()))
  expect low <= reruns.record(edit rng, (edit s) => s.int("n", low, high)).result <= high
}

fn nest(edit scope: Scope, parts: Int) -> Int {
  if parts == 1 {
    scope.int("n", 1, 6)
  } else {
    scope.group("g", (edit inner) => nest(edit inner, parts - 1))
  }
}

test "a name can have 1,000 parts, and an endless recursion fails" {
  var rng = random.new(1)
  expect reruns.record(edit rng, (edit s) => nest(edit s, 1000)).run.get("g/".repeat(999) + "n")
    is not none
  expect reruns.record(edit rng, (edit s) => nest(edit s, each(1001, 0))) fails Problem {
    reason: :too_deep,
    ..,
  }
}

expect "{Problem { name: "a/b", reason: :duplicate_name }}" == `"a/b" is used twice`
expect "{Choice { name: "a/b", value: :text("oak"), is_locked: true }}" == "a/b = oak (locked)"
expect "{Choice { name: "x", value: :float(0.5) }}" == "x = 0.5"

test "a repeated name is reported before anything else that's wrong with its choice" {
  var rng = random.new(1)
  expect reruns.record(
    edit rng,
    (edit s) => s.int("x", 1, 6) + s.int("x", 6, 1),
  ) fails reruns.Problem { name: "x", reason: :duplicate_name }
}
