#!/bin/sh
# A user has to be able to prove the rules on locked, set and varied choices for their own procedures.
set -eu
. test/new_user.inc

readme_example 5 > src/main.stet
passes stet prove

# The same goes for a procedure that makes every call on a Scope, and for any edit and any name.
cat > src/main.stet <<'END'
import bytes { Bytes }
import random { Rng }
import local/reruns { Run, Scope, Step }

data Peak is Bytes { height: F64 }

fn peak(edit scope: Scope) -> Peak {
  Peak { height: scope.normal("height", 1.0, 2.0) + scope.float("snow", 0.0, 1.0) }
}

fn pass(edit scope: Scope, is_high: Bool) -> Text {
  if is_high { scope.weighted("path", [("ice", 1.0)]) } else { scope.one_of("path", ["road"]) }
}

fn ridge(edit scope: Scope) -> (Text, Peak) {
  is_high = scope.chance("is high", 0.5)
  scope.observe_normal("wind", 3.0, 1.0, 2.0)
  (scope.section_with("pass", pass, is_high), scope.section("peak", peak))
}

fn mountains(edit scope: Scope) -> F64 {
  _ = scope.custom_int("huts", n => n > 0, (edit _) => 3) catch _ {}
  var total = scope.custom_float("base", x => x >= 0.0, (edit rng) => rng.float())
  for i in 0..scope.int("ridges", 1, 9) {
    total += scope.group("ridge {i}", ridge).1.height
  }

  total
}

fn edited(run: Run, steps: [Step], edit rng: Rng) -> Run {
  claim if succeeds and not steps.any(step => step is :unlock(_)) {
    every name: Text {
      if run.get(name)?.is_locked == true { identical(result.get(name), run.get(name)) }
    }
  }

  run.replay(steps, edit rng, mountains).run
}

fn moved(run: Run, proposal: reruns.Proposal, edit rng: Rng) -> Run {
  claim every name: Text {
    if succeeds and run.get(name)?.is_locked == true { identical(result.get(name), run.get(name)) }
  }

  run.move(proposal, edit rng, mountains).run
}

fn with_value(run: Run, name: Str, value: reruns.Value, edit rng: Rng) -> Run {
  claim if succeeds { identical(result.get(name)?.value, some(value)) }

  run.replay([:set(name, value)], edit rng, mountains).run
}

fn varied(run: Run, name: Str, edit rng: Rng) -> Run {
  claim if succeeds and run.get(name) is some(was) and result.get(name) is some(now) {
    now.value != was.value
  }

  run.replay([:vary(name)], edit rng, mountains).run
}

fn main() {
  var rng = random.new(1)
  run = edited(reruns.record(edit rng, mountains).run, [:lock("base")], edit rng)
  _ = with_value(run, "ridges", :int(3), edit rng)
  _ = varied(run, "ridges", edit rng)
  _ = moved(run, :redraw_one, edit rng)
}
END
passes stet prove

# And for one that swaps its Scope with a second run's.
cat > src/main.stet <<'END'
import random { Rng }
import local/reruns { Run, Scope }

fn swapper(edit scope: Scope) -> Text {
  var rng = random.new(2)
  _ = reruns.record(edit rng, (edit other) => swap(edit scope, edit other)) catch _ {}
  "{scope.int("x", 1, 9)}"
}

fn replayed(run: Run, edit rng: Rng) -> Run {
  claim if succeeds and run.get("x")?.is_locked == true { identical(result.get("x"), run.get("x")) }

  run.replay([], edit rng, swapper).run
}

fn main() {
  var rng = random.new(1)
  _ = replayed(reruns.record(edit rng, swapper).run, edit rng)
}
END
passes stet prove
