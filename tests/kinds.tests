// Every kind of choice, written as data so that both the package and the model can make one.
import math { pi }
import random { Rng }
import reruns { Problem, Scope, Value }

pub type Kind = int | float | normal | chance | one_of | weighted | even

pub type Distribution =
  | int(Int, Int)
  | float(F64, F64)
  | normal(F64, F64)
  | chance(F64)
  | one_of(List<Text>)
  | weighted(List<(Text, F64)>)
  // A custom one: the even numbers from -2 times this to 2 times this.
  | even(Int)

const trees: List<Text> = ["ash", "elm", "fir", "oak"]

// Both ends of a range move with `level`, and are at or next to values that edits set.
pub fn distribution(kind: Kind, level: Int) -> Distribution {
  require 0 <= level <= 6

  match kind {
    :int => :int(level % 4 - 2, level % 4 - 2 + level % 3 * 2)
    :float => :float(F64(level % 3 - 2), F64(level / 2))
    :normal => :normal(F64(level % 2), F64(level % 3))
    :chance => :chance([0.5, 0.0, 0.3, 1.0, 0.9, 0.5, 0.1][level])
    :one_of => :one_of(trees[level % 3..level % 3 + 1 + level % 2].reversed())
    :weighted => :weighted(List.filled_by(4, i => (trees[i], F64((level + i) % 3))))
    :even => :even(level / 2)
  }
}

// Each of these would allow common values, if its parameters weren't tested.
pub fn senseless(kind: Kind) -> Distribution {
  match kind {
    :int => :int(1, -1)
    :float => :float(-F64.infinity(), 3.0)
    :normal => :normal(0.0, F64.infinity())
    :chance => :chance(1.5)
    :one_of => :one_of([])
    :weighted => :weighted([("ash", 2.0), ("elm", 2.0), ("fir", -1.0)])
    :even => :even(-1)
  }
}

pub fn choose(edit scope: Scope, name: Str, from: Distribution) -> Value fails Problem {
  match from {
    :int(low, high) => :int(scope.int(name, low, high))
    :float(low, high) => :float(scope.float(name, low, high))
    :normal(mean, deviation) => :float(scope.normal(name, mean, deviation))
    :chance(probability) => :bool(scope.chance(name, probability))
    :one_of(options) => :text(scope.one_of(name, options))
    :weighted(options) => :text(scope.weighted(name, options))
    :even(half) => :int(
      scope.custom_int(
        name,
        n => n % 2 == 0 and -2 * half <= n <= 2 * half,
        (edit rng) => if half < 0 { none } else { 2 * rng.between(-half, half) },
        _ => -F64(2 * half + 1).ln(),
      )
    )
  }
}

pub fn observe(edit scope: Scope, name: Str, from: Distribution, value: Value) fails Problem {
  match (from, value) {
    (:int(low, high), :int(n)) => scope.observe_int(name, n, low, high)
    (:float(low, high), :float(x)) => scope.observe_float(name, x, low, high)
    (:normal(mean, deviation), :float(x)) => scope.observe_normal(name, x, mean, deviation)
    (:chance(probability), :bool(b)) => scope.observe_chance(name, b, probability)
    (:one_of(options), :text(text)) => scope.observe_one_of(name, text, options)
    (:weighted(options), :text(text)) => scope.observe_weighted(name, text, options)
    (:even(half), :int(seen)) => scope.observe_custom_int(
      name,
      seen,
      n => n % 2 == 0 and -2 * half <= n <= 2 * half,
      (edit rng) => if half < 0 { none } else { 2 * rng.between(-half, half) },
      _ => -F64(2 * half + 1).ln(),
    )
    else => panic("the value is of another kind")
  }
}

// The rest is the model's own account of the distributions, from README.md.

pub fn Distribution.makes_sense(self) -> Bool {
  match self {
    :int(low, high) => low <= high
    :float(low, high) => -F64.infinity() < low <= high < F64.infinity()
    :normal(mean, deviation) => mean.is_finite() and 0.0 <= deviation < F64.infinity()
    :chance(probability) => 0.0 <= probability <= 1.0
    :one_of(options) => options.size > 0
    :weighted(options) => options.all(option => option.1 >= 0.0)
    :even(half) => half >= 0
  }
}

pub fn Distribution.allows(self, value: Value) -> Bool {
  @makes_sense() and match (self, value) {
    (:int(low, high), :int(n)) => low <= n <= high
    (:float(low, high), :float(x)) => low <= x <= high
    (:normal(mean, deviation), :float(x)) => if deviation == 0.0 {
      x == mean
    } else {
      x.is_finite()
    }
    (:chance(probability), :bool(b)) => if b { probability > 0.0 } else { probability < 1.0 }
    (:one_of(options), :text(text)) => options.has(text)
    (:weighted(options), :text(text)) => options.any(option => option.0 == text and option.1 > 0.0)
    (:even(half), :int(n)) => n % 2 == 0 and n.abs() <= 2 * half
    else => false
  }
}

pub fn Distribution.log_probability(self, value: Value) -> F64 {
  if not @allows(value) { return -F64.infinity() }

  probability = match (self, value) {
    (:int(low, high), _) => 1.0 / F64(high - low + 1)
    (:float(low, high), _) if low < high => 1.0 / (high - low)
    (:normal(mean, deviation), :float(x)) if deviation > 0.0 =>
      (-((x - mean) / deviation).powi(2) / 2.0).exp() / (deviation * (2.0 * pi).sqrt())
    (:chance(of_true), :bool(b)) => if b { of_true } else { 1.0 - of_true }
    (:one_of(options), :text(text)) =>
      F64(options.count(option => option == text)) / F64(options.size)
    (:weighted(options), :text(text)) => options.sum(option => if option.0 == text {
      option.1
    } else {
      0.0
    }) / options.sum(option => option.1)
    (:even(half), _) => 1.0 / F64(2 * half + 1)
    else => 1.0
  }

  probability.ln()
}

pub fn Distribution.draw(self, edit rng: Rng) -> Value {
  match self {
    :int(low, high) => :int(rng.between(low, high))
    :float(low, high) => {
      share = rng.float()
      :float(low * (1.0 - share) + high * share)
    }
    :normal(mean, deviation) => :float(mean + deviation * rng.normal())
    :chance(probability) => :bool(rng.float() < probability)
    :one_of(options) => :text(options[rng.below(options.size)])
    :weighted(options) => {
      at = rng.weighted(options.map(option => option.1)) else panic("some option has weight")
      :text(options[at].0)
    }
    :even(half) => :int(2 * rng.between(-half, half))
  }
}

// Returns none if there's no other value. No NaN is allowed here, so `!=` tells values apart.
pub fn Distribution.draw_other(self, edit rng: Rng, unwanted: Value) -> Value? {
  match (self, unwanted) {
    (:int(low, high), _) => {
      all = List.filled_by(high - low + 1, i => Value.int(low + i))
      rng.choice(all.filter(value => value != unwanted))
    }
    (:chance(_), :bool(b)) => if @allows(:bool(not b)) { :bool(not b) } else { none }
    (:one_of(options), :text(text)) =>
      :text(try rng.choice(options.filter(option => option != text)))
    (:weighted(options), :text(text)) => {
      others = options.filter(option => option.0 != text)
      :text(others[try rng.weighted(others.map(option => option.1))].0)
    }
    else => {
      for _ in 0..1000 {
        value = @draw(edit rng)
        if value != unwanted { return value }
      }

      none
    }
  }
}

// A value for an edit to set. It's usually of the same kind as `like`.
pub fn random_value(edit rng: Rng, like: Value?) -> Value {
  any_kind = [Value.int(0), :float(0.0), :bool(true), :text("")][rng.below(4)]
  match if rng.chance(0.9) { like else any_kind } else { any_kind } {
    :int(_) => :int(rng.between(-3, 3))
    :float(_) => :float([0.0, -0.0, 0.0, -0.0, 1.0, -1.0, -2.0, 2.5, 0.0 / 0.0][rng.below(9)])
    :bool(_) => :bool(rng.chance(0.5))
    :text(_) => :text(trees[rng.below(4)])
  }
}

// Tests compare values by this, since `==` ignores the sign of a zero.
pub fn spelled(value: Value) -> Text {
  match value {
    :int(n) => "int {n}"
    :float(x) => "float {x.bits().hex(16)}"
    :bool(b) => "bool {b}"
    :text(text) => "text {text}"
  }
}

// How far a value moves a program's mood.
pub fn sway(value: Value) -> Int {
  match value {
    :int(n) => n.floor_mod(4)
    :float(x) => Int(x.bits() >> 63) + x.abs().to_int_clamped(0, 2)
    :bool(b) => if b { 1 } else { 0 }
    :text(text) => trees.find(text) else 0
  }
}
