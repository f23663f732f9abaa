// Which values each kind of choice allows, whether the value is kept, locked or set.
import random
import reruns { Problem, Run, Scope, Step, Value }

import ./helpers { problem_with }

const nan = 0.0 / 0.0

type Procedure = fn(edit Scope) -> Value fails Problem

fn int(edit s: Scope, low: Int, high: Int) -> Value { :int(s.int("x", low, high)) }
fn float(edit s: Scope, low: F64, high: F64) -> Value { :float(s.float("x", low, high)) }
fn normal(edit s: Scope, mean: F64, spread: F64) -> Value { :float(s.normal("x", mean, spread)) }
fn chance(edit s: Scope, probability: F64) -> Value { :bool(s.chance("x", probability)) }
fn one_of(edit s: Scope, first: Str, second: Str) -> Value { :text(s.one_of("x", [first, second])) }

fn weighted(edit s: Scope, oak: F64, elm: F64) -> Value {
  :text(s.weighted("x", [("oak", oak), ("elm", elm)]))
}

// A loaded run whose only choice is "x". It can have any value, since no procedure had to allow it.
fn loaded_x(value: Value, is_locked: Bool) -> Run {
  choices: List<reruns.Choice> = [reruns.Choice { name: "x", value, is_locked }]
  Run.from_stand_in(choices) else panic("one choice makes a run")
}

fn expect_allowed(value: Value, take procedure: Procedure) {
  var rng = random.new(1), twin = random.new(1)
  for is_locked in [false, true] {
    expect loaded_x(value, is_locked).replay([], edit rng, procedure).result == value
  }

  expect loaded_x(:text("other"), false).replay([:set("x", value)], edit rng, procedure).result
    == value
  expect rng.next() == twin.next()
}

fn expect_not_forced(value: Value, take procedure: Procedure) {
  expect problem_with(loaded_x(value, true), [], procedure)
    == Problem { name: "x", reason: :locked_not_allowed }
  expect problem_with(loaded_x(value, false), [:set("x", value)], procedure)
    == Problem { name: "x", reason: :set_not_allowed }
}

// An earlier value gives way to the one that a new run would draw.
fn expect_replaced(value: Value, take procedure: Procedure) {
  var rng = random.new(1), twin = random.new(1)
  drawn = loaded_x(value, false).replay([], edit rng, procedure).result
  expect drawn != value and drawn == reruns.record(edit twin, procedure).result
  expect_not_forced(value, procedure)
}

fn expect_nothing_allowed(value: Value, take procedure: Procedure) {
  expect problem_with(loaded_x(value, false), [], procedure)
    == Problem { name: "x", reason: :nothing_allowed }
  expect_not_forced(value, procedure)
}

test "a range of whole numbers allows both of its ends, and nothing beyond them" {
  (low, high) = each((3, 7), (-7, -3), (0, 0), (Int.min_value() + 1, Int.max_value() - 1))
  expect_allowed(:int(each(low, high)), int(_, low, high))
  expect_replaced(:int(each(low - 1, high + 1, Int.min_value())), int(_, low, high))
}

test "a range of floats allows both of its ends, and nothing beyond them" {
  sign = each(1.0, -1.0)
  (low, high) = (min(sign * 1.0, sign * 2.0), max(sign * 1.0, sign * 2.0))
  expect_allowed(:float(each(low, high)), float(_, low, high))

  // The first two are the nearest floats outside the range.
  outside = each(1.0 - F64.epsilon() / 2.0, 2.0 + F64.epsilon() * 2.0, F64.infinity(), nan)
  expect_replaced(:float(sign * outside), float(_, low, high))
}

test "a normal distribution allows any finite number, unless it has no spread" {
  expect_allowed(:float(each(-F64.max_value(), F64.max_value())), normal(_, 0.0, 5e-324))
  expect_replaced(:float(each(nan, F64.infinity(), -F64.infinity())), normal(_, 0.0, 1.0))
  expect_allowed(:float(2.0), normal(_, 2.0, 0.0))
  expect_replaced(:float(each(1.0, 3.0)), normal(_, 2.0, 0.0))
}

test "an outcome is allowed just if it has some chance" {
  expect_allowed(:bool(true), chance(_, each(5e-324, 1.0)))
  expect_allowed(:bool(false), chance(_, each(0.0, 1.0 - F64.epsilon())))
  expect_replaced(:bool(true), chance(_, each(0.0, -0.0)))
  expect_replaced(:bool(false), chance(_, 1.0))
}

test "an option is allowed just if it's listed, with some weight" {
  expect_allowed(:text(each("oak", "elm")), one_of(_, "oak", "elm"))
  expect_allowed(:text("oak"), weighted(_, 5e-324, each(0.0, 1.0)))
  expect_replaced(:text("oak"), weighted(_, 0.0, 1.0))
  expect_replaced(
    :text(each("", "oa", "Oak")),
    each(one_of(_, "oak", "elm"), weighted(_, 1.0, 1.0)),
  )
}

test "a value of another kind is never allowed" {
  expect_replaced(each(Value.float(1.0), :bool(true), :text("1")), int(_, 0, 1))
  expect_replaced(each(Value.int(1), :text("1")), each(float(_, 0.0, 1.0), normal(_, 1.0, 1.0)))
  expect_replaced(each(Value.int(1), :text("true")), chance(_, 0.5))
  expect_replaced(each(Value.int(1), :bool(true)), one_of(_, "1", "true"))
}

test "an earlier number isn't kept once its parameters make no sense" {
  expect_nothing_allowed(:int(each(0, 1)), int(_, 1, 0))
  expect_nothing_allowed(
    :float(0.5),
    each(
      float(_, 1.0, 0.0),
      float(_, -F64.infinity(), 1.0),
      float(_, 0.0, F64.infinity()),
      float(_, nan, 1.0),
      float(_, 0.0, nan),
      normal(_, 0.5, -1.0),
      normal(_, 0.5, nan),
      normal(_, 0.5, F64.infinity()),
      normal(_, nan, 1.0),
      normal(_, F64.infinity(), 1.0),
    ),
  )
}

test "an earlier outcome isn't kept once its probability makes no sense" {
  probability = each(-5e-324, 1.0 + F64.epsilon(), F64.infinity(), nan)
  expect_nothing_allowed(:bool(each(true, false)), chance(_, probability))
}

test "an earlier option isn't kept once any weight makes no sense" {
  expect_nothing_allowed(
    :text("oak"),
    each(
      weighted(_, 2.0, -1.0),
      weighted(_, 1.0, nan),
      weighted(_, 1.0, F64.infinity()),
      weighted(_, F64.max_value(), F64.max_value()),
      weighted(_, 0.0, 0.0),
    ),
  )
}
