#!/bin/sh
# A replay that keeps a choice doesn't call its `draw`. So one that hands the procedure anything but
# its result would make that replay differ, and has to be refused when the caller compiles.
set -eu
mkdir -p tmp
trap 'rm -f tmp/draws.stet' EXIT

# Checks a program, given a kind of choice, a line for its draw, and what the draw returns.
check() {
  cat > tmp/draws.stet <<END
import random
import reruns { Scope }

port Notes {
  add(x: F64)
  total() readonly -> F64
}

type Notebook { sum: F64 = 0.0 }

Notebook is Notes {
  fn add(edit self, x: F64) { @sum += x }
  fn total(self) -> F64 { @sum }
}

fn point(edit scope: Scope) -> Text {
  var y = 0.0, spare = random.new(0)
  x = scope.$1("x", _ => true, (edit rng) => {
    $2
    $3
  })

  "{x} {y} {spare.next()} {Notes.total()}"
}

fn main() {
  var rng = random.new(1)
  with Notes = Notebook {} { _ = reruns.record(edit rng, point) }
}
END
  stet check tmp/draws.stet 2>&1
}

refuses() {
  error=$1
  shift
  if printed=$(check "$@") || ! echo "$printed" | grep -q "error: $error"; then
    printf 'expected %s to refuse `%s`:\n%s\n' "$1" "$2" "$printed"
    exit 1
  fi
}

refuses capture-edited custom_float 'y = rng.float()' 'y * rng.float()'

# No draw can leave anything behind, but it can read, print and change its own variables.
try_kind() {
  refuses capture-edited "$1" 'y += 1.0' "$2"
  refuses capture-edited "$1" 'spare = copy rng' "$2"
  refuses effect-not-allowed "$1" 'Notes.add(rng.float())' "$2"
  check "$1" 'var own = copy spare; Console.print("{own.next()} {y} {Notes.total()}")' "$2"
}

try_kind custom_int 'rng.below(6)'
try_kind custom_float 'rng.float()'
