// Runs a procedure, and records the choices that it makes.
import random { Rng }

import ./choices { Value }
import ./names
import ./problems { Problem, Reason }
import ./tree { Entry, Node, Pick }

// What a procedure makes its choices through. It's unique, since a copy's choices would be lost.
pub unique type Scope { path: Text, depth: Int, made: Map<Text, Entry> = Map(), progress: Progress }

// The state of the whole run, which a scope hands to an inner one and then takes back.
data Progress {
  rng: Rng,
  // The first problem is kept, so that a procedure can't hide it with a `catch`.
  problem: Problem? = none,
}

pub data Performance<T> { result: T, root: Node, rng: Rng }

// Runs a procedure on a copy of `rng`.
pub fn perform<T: Owned, E>(
  rng: Rng,
  procedure: fn(edit Scope) -> T fails Problem | E,
) -> Performance<T> fails Problem | E {
  var scope = Scope { path: "", depth: 0, progress: Progress { rng } }
  result = procedure(edit scope) catch failure {
    if scope.progress.problem is some(problem) { fail problem }
    fail failure
  }

  if scope.progress.problem is some(problem) { fail problem }
  Performance { result, root: Node { entries: scope.made }, rng: scope.progress.rng }
}

// Runs `body` with its choices nested under `name`.
pub fn Scope.group<T: Owned, E>(
  edit self,
  name: Str,
  body: fn(edit Scope) -> T fails Problem | E,
) -> T fails Problem | E {
  var inner = @open(name)
  result = body(edit inner) catch failure {
    // The caller may catch this and go on, so the choices that led to it are part of the run.
    @close(name, inner)
    fail failure
  }

  @close(name, inner)
  result
}

// Chooses a whole number by a distribution of your own. `allows` says which numbers it can give.
// `draw` returns one of those, or none if there aren't any.
pub fn Scope.custom_int(
  edit self,
  name: Str,
  allows: pure fn(Int) -> Bool,
  draw: fn(edit Rng) -> Int?,
) -> Int fails Problem {
  chosen =
    @choose(name, value => value is :int(n) and allows(n), (edit rng) => :int(try draw(edit rng)))
  :int(n) = chosen else panic("only a whole number was allowed")
  n
}

// Every choice is made here.
fn Scope.choose(
  edit self,
  name: Str,
  allows: pure fn(Value) -> Bool,
  draw: fn(edit Rng) -> Value?,
) -> Value fails Problem {
  @check_name(name)
  value = draw(edit @progress.rng) else fail @note_problem(name, :nothing_allowed)
  if not allows(value) { fail @note_problem(name, :bad_draw) }
  @made[name] = :pick(Pick { value, is_locked: false })
  value
}

fn Scope.open(edit self, name: Str) -> Scope fails Problem {
  @check_name(name)
  Scope { path: names.join(@path, name), depth: @depth + 1, progress: @progress }
}

fn Scope.close(edit self, name: Str, take inner: Scope) {
  @progress = inner.progress
  @made[name] = :inner(Frozen.of(Node { entries: inner.made }))
}

fn Scope.check_name(edit self, name: Str) fails Problem {
  if not names.is_part(name) { fail @note_problem(name, :bad_name) }
  if @made.has(name) { fail @note_problem(name, :duplicate_name) }
  if @depth >= names.max_parts { fail @note_problem(name, :too_deep) }
}

fn Scope.note_problem(edit self, name: Str, take reason: Reason) -> Problem {
  problem = Problem { name: names.join(@path, name), reason }
  if @progress.problem is none { @progress.problem = problem }
  problem
}

// Chooses a whole number from `low` to `high`, including both, each equally likely.
pub fn Scope.int(edit self, name: Str, low: Int, high: Int) -> Int fails Problem {
  @custom_int(name, n => low <= n <= high, (edit rng) => draw_int(edit rng, low, high))
}

fn draw_int(edit rng: Rng, low: Int, high: Int) -> Int? {
  if low > high { return none }
  if i128(high) - i128(low) < Int.max_value() { return rng.between(low, high) }

  // The range is too wide for `between`. It holds at least half of all Ints, so this soon ends.
  loop {
    n = Int.wrap(rng.next())
    if low <= n <= high { return n }
  }
}
