// A run reports its first problem, whatever the procedure does after catching it.
import random
import reruns { Problem, Scope }

import /test/common { empty_run }
import ./helpers { known_street, problem_with, street }

type Sequel =
  | nothing
  | bad_name
  | duplicate_name
  | empty_range
  | bad_draw
  | stored_arguments
  | rejection
  | good_group
  | good_section
  | bad_group
  | bad_section

fn die(edit scope: Scope, sides: Int) -> Int { scope.int("die", 1, sides) }

fn carry_on(edit scope: Scope, sequel: Sequel) -> Int {
  match sequel {
    :nothing => 0
    :bad_name => scope.int("", 1, 6)
    :duplicate_name => die(edit scope, 6) + die(edit scope, 6)
    :empty_range => die(edit scope, 0)
    :bad_draw => scope.custom_int("even", n => n % 2 == 0, (edit _) => 3)
    :stored_arguments => scope.section("later", die(_, 6))
    :rejection => fail scope.rejection("no street")
    :good_group => scope.group("later", (edit inner) => die(edit inner, 6))
    :good_section => scope.section_with("later", die, 6)
    :bad_group => scope.group("later", (edit inner) => die(edit inner, 0))
    :bad_section => scope.section_with("later", die, 0)
  }
}

fn careless_street(edit scope: Scope, sequel: Sequel, catches_both: Bool) -> Int {
  _ = street(edit scope) catch _ {}
  carry_on(edit scope, sequel) catch problem {
    if catches_both { 0 } else { fail problem }
  }
}

test "a lock's failure is the one reported, even if it's caught and another follows" {
  var rng = random.new(1)
  run = known_street().replay([:lock("house 2")], edit rng, street).run
  (sequel, catches_both) = (each(Sequel.all), each(true, false))
  expect problem_with(
    run,
    [:set("limit", :int(799))],
    (edit s) => careless_street(edit s, sequel, catches_both),
  ) == Problem { name: "house 2/floors", reason: :locked_not_allowed }
}

fn careless_die(edit scope: Scope, sequel: Sequel) -> Int {
  _ = scope.int("first", 1, 0) catch _ {}
  carry_on(edit scope, sequel) catch _ { 0 }
}

test "a problem that's caught inside a group or a section still fails the run" {
  sequel = each(Sequel.all)
  first = Problem { name: "x/first", reason: :nothing_allowed }
  empty = empty_run()
  expect problem_with(empty, [], (edit s) => s.group("x", (edit x) => careless_die(edit x, sequel)))
    == first
  expect problem_with(empty, [], (edit s) => s.section_with("x", careless_die, sequel)) == first
}

data Gone {}

test "a problem that was caught is reported in place of the procedure's own failure" {
  var rng = random.new(1)
  expect reruns.record(edit rng, (edit s) => {
    if careless_die(edit s, :nothing) == 0 { fail Gone {} }
    0
  }) fails Problem { name: "first", reason: :nothing_allowed }
}

fn sink(edit scope: Scope, depth: Int, times: Int) {
  if depth < 1000 {
    scope.group("g", (edit inner) => sink(edit inner, depth + 1, times))
  } else {
    for i in 0..times {
      _ = scope.int("{i}", 1, 6) catch _ {}
    }
  }
}

test "a run's groups still run until it has gone too deep 1,000 times" {
  var rng = random.new(1), has_run = false
  times = each(1, 999, 1000)
  _ = reruns.record(edit rng, (edit s) => {
    sink(edit s, 0, times)
    s.group("later", (edit _) => { has_run = true })
  }) catch problem {
    expect problem == Problem { name: "g/".repeat(1000) + "0", reason: :too_deep }
    expect has_run == (times < 1000)
    return
  }

  panic("the recording should have failed")
}
