// Fits models whose chains begin at a run with a log probability of minus infinity. A chain has to
// find the runs that have the fewest of those, and then show no bias among them.
import reruns { Scope }

import ./common { verify, verify_fit }

// Three readings of 5, each rounded to a whole number.
fn rounded(edit scope: Scope) -> F64 {
  var sum = 0.0
  for i in 0..3 {
    m = scope.normal("m {i}", 0.0, 10.0)
    scope.observe_float("y {i}", 5.0, m - 0.5, m + 0.5)
    sum += m
  }

  sum / 3.0
}

fn fit_rounded_readings(mixes_redraws: Bool) {
  verify_fit(
    "rounded readings",
    4.996,
    0.02,
    rounded,
    (i, edit rng) => {
      if mixes_redraws and i % 2 == 1 { :redraw("") } else { :nudge("m {rng.below(3)}", 1.0) }
    },
    move => {
      totals = move.run.totals()
      verify(totals.choices?.is_finite() == true and totals.observations?.is_finite() == true)
      move.result
    },
  )
}

fn readings(edit scope: Scope, mean: F64) {
  for i, y in [4.0, 5.0, 6.0] { scope.observe_normal("y {i}", y, mean, 1.0) }
}

fn gap(edit scope: Scope) { scope.observe_normal("y", F64.nan(), 0.0, 1.0) }

fn with_gap(edit scope: Scope, is_in_section: Bool) -> F64 {
  mean = scope.normal("mean", 0.0, 10.0)
  scope.section_with("readings", readings, mean)
  if is_in_section {
    scope.section("gap", gap)
  } else {
    scope.observe_normal("gap", F64.nan(), mean, 1.0)
  }

  mean
}

fn fit_around_a_gap(is_in_section: Bool) {
  verify_fit(
    "a NaN among the readings",
    4.983,
    0.02,
    (edit s) => with_gap(edit s, is_in_section),
    (_, edit _) => :nudge("mean", 1.0),
    move => {
      verify(move.run.totals().observations == -F64.infinity() and not move.ran.has("gap"))
      move.result
    },
  )
}

// No run is possible, but 3 and 4 come closest.
fn too_few_faces(edit scope: Scope) -> Int {
  n = scope.int("n", 1, 4)
  for roll in [2, 3, 9] { scope.observe_int("roll {roll}", roll, 1, n) }
  n
}

fn fit_the_impossible() {
  verify_fit(
    "3 faces",
    0.64,
    0.01,
    too_few_faces,
    (_, edit _) => :redraw("n"),
    move => {
      verify(move.result >= 3)
      F64(Int(move.result == 3))
    },
  )
}

fn main() {
  for mixes_redraws in [false, true] { fit_rounded_readings(mixes_redraws) }
  for is_in_section in [false, true] { fit_around_a_gap(is_in_section) }
  fit_the_impossible()
}
