#!/bin/sh
# A section's argument that can't be compared exactly has to be refused when the caller compiles.
set -eu
mkdir -p tmp
trap 'rm -f tmp/misuse.stet' EXIT

# Checks a program that passes a section a Site, given the lines that declare one.
check() {
  cat > tmp/misuse.stet <<END
import random
import reruns { Scope }

$1

fn village(edit _: Scope, _site: Site) -> Int { 0 }

fn main() {
  var rng = random.new(1)
  _ = reruns.record(edit rng, (edit scope) => scope.section_with("x", village, Site {}))
}
END
  stet check tmp/misuse.stet 2>&1
}

refuses() {
  if printed=$(check "$2") || ! echo "$printed" | grep -q "error: $1"; then
    printf 'expected "%s" for:\n%s\n%s\n' "$1" "$2" "$printed"
    exit 1
  fi
}

site='type Site { height: F64 = 0.0 }'

check "$site
Site is reruns.Argument"

refuses "unmet-trait" "$site"

refuses "refused: A section's argument can't skip a field" "$site
Site is reruns.Argument { skip height }"

refuses "not-public" "$site
Site is reruns.Argument { fn is_same(self, _other: Site) -> Bool { true } }"

refuses "unmet-trait" 'fn one(_: Int) -> Int { 1 }
data Site { height_at: fn(Int) -> Int = one }'

refuses "refused: A section's argument can't skip a field" '
type Tagged<T: Owned> { tag: T? = none, scale: F64 = 1.0, height: Int = 0 }
Tagged<T: reruns.Argument> is reruns.Argument { skip height }
type Site = Tagged<Int>'

# No field can be skipped, whether the record is generic, what else it has, or what holds it. What
# else it has decides whether the package compares it by `==` or part by part.
for rest in Int F64; do
  plain="type Part { rest: $rest, height: F64 = 0.0 }
Part is reruns.Argument { skip height }"
  generic="type Tagged<T: Owned> { rest: T, height: F64 = 0.0 }
Tagged<T: reruns.Argument> is reruns.Argument { skip height }
type Part = Tagged<$rest>"

  for part in "$plain" "$generic"; do
    for holder in Part 'List<Part>' '[Part; 2]' 'Deque<Part>' 'Map<Int, Part>' '(Int, Part)' \
      'Frozen<Part>' 'Box<Part>'; do
      refuses "refused: A section's argument can't skip a field" "$part
data Site { held: $holder? = none }"
    done

    # A Shared is refused where it's made, since that's where it's read.
    refuses "refused: A section's argument can't skip a field" "$part
data Site { held: reruns.Shared<List<Part>> = reruns.Shared.of(List<Part>()) }"
  done
done
