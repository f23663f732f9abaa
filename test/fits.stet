// Fits models whose answers are known. Each chain begins from a recording, as a user's does, and is
// tried with several seeds.
import random { Rng }
import reruns { Move, Problem, Proposal, Scope }

import ./common { Chain, verify, verify_near }

// Checks the average of `measure` over the moves that count. `propose` is given a move's number.
fn check<T: Owned>(
  label: Str,
  wanted: F64,
  tolerance: F64,
  procedure: fn(edit Scope) -> T fails Problem,
  propose: fn(Int, edit Rng) -> Proposal,
  measure: fn(Move<T>) -> F64,
) {
  for seed in 1..=5 {
    var rng = random.new(seed), sum = 0.0
    recording = reruns.record(edit rng, procedure)
    var chain = Chain { run: recording.run, rng, warm_up: 50_000, length: 400_000 }
    _ = chain.walk(procedure, propose, link => if link.counts { sum += measure(link.move) })
    verify_near("{label}, seed {seed}", sum / F64(chain.length), wanted, tolerance)
  }
}

// Three readings of 5, each rounded to a whole number.
fn rounded(edit scope: Scope) -> F64 {
  var sum = 0.0
  for i in 0..3 {
    m = scope.normal("m {i}", 0.0, 10.0)
    scope.observe_float("y {i}", 5.0, m - 0.5, m + 0.5)
    sum += m
  }

  sum / 3.0
}

fn fit_rounded_readings(mixes_redraws: Bool) {
  check(
    "rounded readings",
    4.996,
    0.02,
    rounded,
    (i, edit rng) => {
      if mixes_redraws and i % 2 == 1 { :redraw("") } else { :nudge("m {rng.below(3)}", 1.0) }
    },
    move => {
      totals = move.run.totals()
      verify(totals.choices?.is_finite() == true and totals.observations?.is_finite() == true)
      move.result
    },
  )
}

fn readings(edit scope: Scope, mean: F64) {
  for i, y in [4.0, 5.0, 6.0] { scope.observe_normal("y {i}", y, mean, 1.0) }
}

fn gap(edit scope: Scope) { scope.observe_normal("y", F64.nan(), 0.0, 1.0) }

fn with_gap(edit scope: Scope, is_in_section: Bool) -> F64 {
  mean = scope.normal("mean", 0.0, 10.0)
  scope.section_with("readings", readings, mean)
  if is_in_section {
    scope.section("gap", gap)
  } else {
    scope.observe_normal("gap", F64.nan(), mean, 1.0)
  }

  mean
}

fn fit_around_a_gap(is_in_section: Bool) {
  check(
    "a NaN among the readings",
    4.983,
    0.02,
    (edit s) => with_gap(edit s, is_in_section),
    (_, edit _) => :nudge("mean", 1.0),
    move => {
      verify(move.run.totals().observations == -F64.infinity() and not move.ran.has("gap"))
      move.result
    },
  )
}

// No run is possible, but 3 and 4 come closest.
fn too_few_faces(edit scope: Scope) -> Int {
  n = scope.int("n", 1, 4)
  for roll in [2, 3, 9] { scope.observe_int("roll {roll}", roll, 1, n) }
  n
}

fn fit_the_impossible() {
  check(
    "3 faces",
    0.64,
    0.01,
    too_few_faces,
    (_, edit _) => :redraw("n"),
    move => {
      verify(move.result >= 3)
      F64(Int(move.result == 3))
    },
  )
}

type Coin = chance | int | one_of | weighted | custom

fn toss(edit scope: Scope, name: Str, coin: Coin) -> Bool {
  match coin {
    :chance => scope.chance(name, 0.5)
    :int => scope.int(name, 0, 1) == 1
    :one_of => scope.one_of(name, ["heads", "tails"]) == "heads"
    :weighted => scope.weighted(name, [("heads", 2.0), ("tails", 2.0)]) == "heads"
    :custom =>
      scope.custom_int(name, n => n is 0 | 1, (edit rng) => rng.below(2), _ => F64(0.5).ln()) == 1
  }
}

fn coins(edit scope: Scope, coin: Coin) -> Bool {
  do_match = toss(edit scope, "a", coin) == toss(edit scope, "b", coin)
  _ = scope.int("die", 1, 6)
  do_match
}

fn vary_in_turn(coin: Coin) {
  var counted = 0, accepted = 0
  check(
    "{coin} coins match",
    0.5,
    0.01,
    (edit s) => coins(edit s, coin),
    (i, edit _) => :vary(["a", "b", "die"][i % 3]),
    move => {
      verify(move.changed.size == Int(move.is_accepted))
      counted += 1
      accepted += Int(move.is_accepted)
      F64(Int(move.result))
    },
  )

  verify(F64(accepted) >= 0.89 * F64(counted))
}

// A custom float that has just these values, each equally likely.
fn one_of_floats(edit scope: Scope, values: [F64]) -> F64 {
  scope.custom_float(
    "x",
    x => values.has(x),
    (edit rng) => rng.choice(values),
    _ => -F64(values.size).ln(),
  )
}

// If it's on, "x" is a float that's within `reach` of 0.
fn check_switch(
  label: Str,
  proposals: [Proposal],
  reach: F64,
  if_off: fn(edit Scope) -> F64 fails Problem,
) {
  check(
    label,
    0.5,
    0.01,
    (edit s) => {
      is_on = s.chance("on", 0.5)
      _ = if is_on { s.float("x", 0.0 - reach, reach) } else { if_off(edit s) }
      is_on
    },
    (i, edit _) => proposals[i % proposals.size],
    move => F64(Int(move.result)),
  )
}

fn switch_floats() {
  in_turn = [Proposal.redraw("on"), :redraw("")]
  check_switch("a range or 0", in_turn, 0.5, (edit s) => one_of_floats(edit s, [0.0]))
  check_switch("a range or two values", in_turn, 0.5, (edit s) => one_of_floats(edit s, [
    0.0, 0.25,
  ]))
  check_switch("0 or 0", [:redraw("on")], 0.0, (edit s) => one_of_floats(edit s, [0.0]))
  check_switch("two ranges", [:redraw("on")], 0.5, (edit s) => {
    s.custom_float("x", x => x.abs() <= 0.5, (edit rng) => rng.float() - 0.5, _ => 0.0)
  })
}

fn main() {
  for mixes_redraws in [false, true] { fit_rounded_readings(mixes_redraws) }
  for is_in_section in [false, true] { fit_around_a_gap(is_in_section) }
  fit_the_impossible()
  for coin in Coin.all { vary_in_turn(coin) }
  switch_floats()
}
