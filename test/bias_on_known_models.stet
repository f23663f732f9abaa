// Runs long chains of moves on models whose answers are known, which takes an optimized build.
import json
import random
import reruns { Problem, Proposal, Run, Scope, Step }

import ./common { Chain, average, run_with, verify, verify_fit, verify_near }

// Makes the proposals in turn, and returns the results that count. An accepted move has to be
// undone by its undo, and a refused one has to change nothing.
fn sample(
  edit run: Run,
  proposals: [Proposal],
  procedure: readonly fn(edit Scope) -> F64 fails Problem,
) -> List<F64> {
  var chain = Chain { run, rng: random.new(2), warm_up: 1000, length: 400_000 }
  results = chain.walk(
    procedure,
    (i, edit _) => proposals[i % proposals.size],
    link => {
      move = link.move
      if move.is_accepted {
        var rng = random.new(2)
        verify(
          move.run.replay(move.undo, edit rng, procedure).run.choices() == link.before.choices()
        )
      } else {
        verify(move.added == [] and move.dropped == [] and move.changed == [])
      }
    },
  )

  run = chain.run
  results
}

// `shares` has the share of the moves that should give 1, then 2, and so on.
fn check_shares(
  label: Str,
  steps: [Step],
  proposals: [Proposal],
  shares: [F64],
  procedure: readonly fn(edit Scope) -> Int fails Problem,
) {
  var run = run_with(steps, procedure)
  results = sample(edit run, proposals, (edit s) => F64(procedure(edit s)))
  for i, share in shares {
    found = average(results.map(n => F64(Int(n == F64(i + 1)))))
    verify_near("{label}, {i + 1}", found, share, 0.01)
  }
}

fn deviation(xs: [F64]) -> F64 { (average(xs.map(x => x * x)) - average(xs).powi(2)).sqrt() }

fn survey(edit scope: Scope, values: [F64; 3]) -> F64 {
  mean = scope.normal("mean", 0.0, 10.0)
  scope.section_with("data", measurements, (mean, values))
  _ = scope.section("other", die)
  mean
}

fn measurements(edit scope: Scope, given: (F64, [F64; 3])) {
  (mean, values) = given
  for i, value in values { scope.observe_normal("y {i}", value, mean, 1.0) }
}

fn die(edit scope: Scope) -> Int { scope.int("die", 1, 6) }

fn fit_a_mean() {
  var run = run_with([:set("mean", :float(5.0))], (edit s) => survey(edit s, [4.0, 5.0, 6.0]))
  var loaded = json.decode_strict<Run>(json.encode(run))
  nudged = sample(edit run, [:nudge("mean", 1.0)], (edit s) => survey(edit s, [4.0, 5.0, 6.0]))
  redrawn = sample(edit loaded, [:redraw("mean")], (edit s) => survey(edit s, [4.0, 5.0, 6.0]))
  for means in [nudged, redrawn] {
    verify_near("mean", average(means), 4.983, 0.02)
    verify_near("its deviation", deviation(means), 0.576, 0.02)
  }

  later = sample(edit run, [:nudge("mean", 1.0)], (edit s) => survey(edit s, [14.0, 15.0, 16.0]))
  verify_near("mean of new data", average(later), 14.950, 0.02)
}

fn n_and_k(edit scope: Scope) -> Int {
  n = scope.int("n", 1, 3)
  _ = scope.int("k", 1, n)
  n
}

fn n_given_k(edit scope: Scope) -> Int {
  n = scope.int("n", 1, 3)
  scope.observe_int("k", 2, 1, n)
  n
}

const third = 1.0 / 3.0

fn vary_a_range() {
  check_shares("free k", [], [:redraw_one], [third; 3], n_and_k)
  lock: List<Step> = [:set("n", :int(3)), :set("k", :int(2)), :lock("k")]
  for proposal in [Proposal.redraw_one, :redraw("")] {
    check_shares("locked k", lock, [proposal], [0.0, 0.6, 0.4], n_and_k)
  }

  check_shares("observed k", [:set("n", :int(1))], [:redraw_one], [0.0, 0.6, 0.4], n_given_k)
}

fn village(edit scope: Scope) -> Int {
  houses = scope.int("houses", 1, 5)
  for i in 0..houses { _ = scope.int("house {i}", 1, 100) }
  houses
}

fn world(edit scope: Scope) -> Int { scope.section("village", village) }

fn add_and_drop() {
  lock: List<Step> = [
    :set("village/houses", :int(3)),
    :set("village/house 2", :int(7)),
    :lock("village/house 2"),
  ]
  for proposal in [Proposal.redraw_one, :redraw("village")] {
    check_shares("houses", [], [proposal], [0.2; 5], world)
    check_shares("locked house", lock, [proposal], [0.0, 0.0, third, third, third], world)
  }
}

fn waiting(edit scope: Scope) -> F64 {
  _ = die(edit scope)
  scope.custom_float("wait", x => x >= 0.0, (edit rng) => -(1.0 - rng.float()).ln(), x => -x)
}

fn nudge_a_wait() {
  var run = run_with([:set("wait", :float(2.0))], waiting)
  waits = sample(edit run, [:nudge("wait", 1.0)], waiting)
  verify_near("wait", average(waits), 1.0, 0.02)
  verify(waits.all(wait => wait >= 0.0))
}

// When "n" changes, each float may be kept or drawn again, with or without a way back.
fn sliding(edit scope: Scope) -> Int {
  n = scope.int("n", 1, 3)
  for name in ["a", "b"] { _ = scope.section_with(name, span, F64(n)) }
  scope.observe_chance("seen", true, F64(n) / 6.0)
  n
}

fn span(edit scope: Scope, low: F64) -> F64 { scope.float("x", low, 3.0 * low) }

// "x" has one possible value if "n" is 1, and a range otherwise.
fn spike_or_slab(edit scope: Scope) -> Int {
  n = scope.int("n", 1, 2)
  _ = scope.normal("x", 0.0, F64(n - 1))
  n
}

// Observations come and go with "n", and "x" is a choice, an observation or a group.
fn shifting(edit scope: Scope) -> Int {
  n = scope.int("n", 1, 3)
  match n {
    1 => {
      _ = scope.int("x", 1, 9)
      scope.observe_int("z", 1, 1, 2)
    }
    2 => scope.observe_int("x", 1, 1, 4)
    else => scope.group("x", (edit x) => x.observe_int("y", 1, 1, 12))
  }

  n
}

fn rain(edit scope: Scope, probability: F64) -> Int {
  is_raining = scope.chance("rain", probability)
  scope.observe_chance("wet", true, if is_raining { 0.9 } else { 0.3 })
  if is_raining { 1 } else { 2 }
}

fn numeral(text: Str) -> Int { text.to_int() else panic("it's a number") }

// "k" may be kept or drawn again, with or without a way back.
fn uneven_text(edit scope: Scope) -> Int {
  n = numeral(scope.weighted("x", [("1", 5.0), ("2", 1.0), ("3", 3.0), ("1", 1.0)]))
  _ = scope.int("k", 1, n)
  n
}

// Gives 1, or else 2 or 3 with the probability `rare` each.
fn uneven_int(edit scope: Scope, rare: F64) -> Int {
  scope.custom_int(
    "x",
    n => 1 <= n <= 3,
    (edit rng) => if rng.chance(2.0 * rare) { rng.between(2, 3) } else { 1 },
    n => if n == 1 { (1.0 - 2.0 * rare).ln() } else { rare.ln() },
  )
}

// A float that's usually exactly 0.
fn often_zero(edit scope: Scope) -> Int {
  amount = scope.custom_float(
    "x",
    x => 0.0 <= x <= 1.0,
    (edit rng) => if rng.chance(0.8) { 0.0 } else { rng.float() },
    x => if x == 0.0 { F64(0.8).ln() } else { F64(0.2).ln() },
  )
  if amount == 0.0 { 1 } else { 2 }
}

fn vary_choices() {
  var chain = Chain { run: run_with([], die), rng: random.new(2), length: 400_000 }, accepted = 0
  _ = chain.walk(
    die,
    (_, edit _) => :vary("die"),
    link => {
      verify(link.move.changed.size == Int(link.move.is_accepted))
      accepted += Int(link.move.is_accepted)
    },
  )

  verify_near("accepted varies", F64(accepted) / F64(chain.length), 15.0 / 16.0, 0.01)
  check_shares("varied die", [], [:vary("die")], [1.0 / 6.0; 6], die)
  check_shares("rain", [], [:vary("rain")], [0.75, 0.25], (edit s) => rain(edit s, 0.5))
  check_shares("rare rain", [], [:vary("rain")], [0.25, 0.75], (edit s) => rain(edit s, 0.1))
  check_shares("one of", [], [:vary("x")], [0.6, 0.2, 0.2], (edit s) => {
    numeral(s.one_of("x", ["1", "2", "1", "3", "1"]))
  })

  check_shares("weighted", [], [:vary("s/x"), :redraw("s/k")], [0.6, 0.1, 0.3], (edit s) => {
    s.section("s", uneven_text)
  })

  check_shares("custom", [], [:vary("x")], [0.8, 0.1, 0.1], (edit s) => uneven_int(edit s, 0.1))
  check_shares("often zero", [], [:vary("x")], [0.8, 0.2], often_zero)

  // From 1, over a third of the moves give up after their 1,000 draws.
  check_shares("giving up", [], [:vary("x")], [0.5, 0.25, 0.25], (edit s) => {
    n = uneven_int(edit s, 0.0005)
    s.observe_chance("seen", true, if n == 1 { 0.001 } else { 0.999 })
    n
  })
}

// A custom float that has just these values, each equally likely.
fn one_of_floats(edit scope: Scope, values: [F64]) -> F64 {
  scope.custom_float(
    "x",
    x => values.has(x),
    (edit rng) => rng.choice(values),
    _ => -F64(values.size).ln(),
  )
}

// If it's on, "x" is a float that's within `reach` of 0.
fn check_switch(
  label: Str,
  proposals: [Proposal],
  reach: F64,
  if_off: fn(edit Scope) -> F64 fails Problem,
) {
  verify_fit(
    label,
    0.5,
    0.01,
    (edit s) => {
      is_on = s.chance("on", 0.5)
      _ = if is_on { s.float("x", 0.0 - reach, reach) } else { if_off(edit s) }
      is_on
    },
    (i, edit _) => proposals[i % proposals.size],
    move => F64(Int(move.result)),
  )
}

fn switch_floats() {
  in_turn = [Proposal.redraw("on"), :redraw("")]
  check_switch("a range or 0", in_turn, 0.5, (edit s) => one_of_floats(edit s, [0.0]))
  check_switch("a range or two values", in_turn, 0.5, (edit s) => one_of_floats(edit s, [
    0.0, 0.25,
  ]))
  check_switch("0 or 0", [:redraw("on")], 0.0, (edit s) => one_of_floats(edit s, [0.0]))
  check_switch("two ranges", [:redraw("on")], 0.5, (edit s) => {
    s.custom_float("x", x => x.abs() <= 0.5, (edit rng) => rng.float() - 0.5, _ => 0.0)
  })
}

fn main() {
  fit_a_mean()
  vary_a_range()
  add_and_drop()
  nudge_a_wait()
  vary_choices()
  switch_floats()
  check_shares("shifting names", [], [:redraw_one], [0.6, 0.3, 0.1], shifting)
  check_shares("sliding ranges", [], [:redraw_one], [third / 2.0, third, 0.5], sliding)
  check_shares(
    "spike or slab",
    [],
    [:redraw(""), :redraw("n"), :redraw("x"), :redraw("n")],
    [0.5, 0.5],
    spike_or_slab,
  )
}
