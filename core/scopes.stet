// Runs a procedure by a plan, and records the choices that it makes.
part distributions, observations, sections, variations

import bytes { Anywhere, Bytes }
import random { Rng }

import ./arguments { Argument }
import ./choices { Value }
import ./edits { Step, Wish }
import ./fingerprints { Fingerprint }
import ./labels { Labeler }
import ./memos { Call, Memo }
import ./names
import ./plans { Plan }
import ./probes { Probe }
import ./problems { Problem, Reason }
import ./scores { Score, Weights }
import ./tree { Entry, Node, Pick }

// What a procedure makes its choices through. It's unique, since a copy's choices would be lost.
pub unique type Scope {
  // It covers the earlier run, the edit, the random numbers that the run began with, and the path.
  origin: Fingerprint,
  path: Text,
  depth: Int,
  plan: Frozen<Plan>,
  made: Map<Text, Entry> = Map(),
  progress: Progress,
  probe: Probe,
}
  // No method changes a plan. But a procedure can swap its Scope for a second run's, so the rules
  // on locked, set and varied choices rest on `Plan.finish`, which trusts nothing in a Scope.
  claim every method { identical(@plan, old @plan) }

  // Nothing that a procedure does after a problem can hide it, or put another in its place.
  claim every method {
    if old @progress.problem is not none { identical(@progress.problem, old @progress.problem) }
  }

// How far the run has got. An inner scope carries on from it, and hands it back when it closes.
data Progress {
  // These three are the whole run's.
  rng: Rng,
  labeler: Labeler,
  too_deep_count: Int = 0,
  // The first problem in the scope is kept, so that a procedure can't hide it with a `catch`.
  problem: Problem? = none,
  // The full names of the sections that have run inside the scope.
  ran: List<Text> = [],
}

fn Progress.for_inner(edit self) -> Progress {
  Progress {
    rng: @rng,
    labeler: replace(edit @labeler, Labeler.absent()),
    too_deep_count: @too_deep_count,
  }
}

fn Progress.take_back(edit self, take inner: Progress) {
  @rng = inner.rng
  @labeler = take inner.labeler
  @too_deep_count = inner.too_deep_count
  if @problem is none { @problem = inner.problem }
  @ran.append(inner.ran)
}

// After going too deep this many times, a run opens no more scopes. It's bound to fail anyway, and
// a recursion that catches its branches' failures could have 2^1000 left to try. Stopping at the
// first would hang a procedure that tries again until a section succeeds.
const most_too_deep = 1000

pub data Performance<T> { result: T, root: Frozen<Node>, ran: List<Text>, rng: Rng, probe: Probe }

// Runs a procedure on a copy of `rng`, with an edit laid over an earlier run.
pub fn perform<T: Owned, E>(
  earlier: Frozen<Node>,
  steps: [Step],
  rng: Rng,
  procedure: fn(edit Scope) -> T fails Problem | E,
  take probe: Probe = Probe(),
) -> Performance<T> fails Problem | E {
  // A locked choice never changes or disappears, unless the edit unlocks it.
  claim if succeeds {
    every parts: [Str] {
      if earlier.at(parts)?.is_locked == true and not plans.is_unlocked(steps, parts) {
        identical(result.root.at(parts), earlier.at(parts))
      }
    }
  }

  // A choice that's set has that value.
  claim if succeeds {
    every parts: [Str] {
      if plans.value_set(steps, parts) is some(value) {
        identical(result.root.at(parts)?.value, some(value))
      }
    }
  }

  // A choice that's varied never comes back with the value that it had.
  claim if succeeds {
    every parts: [Str] {
      if plans.is_varied(steps, parts)
          and earlier.at(parts) is some(was)
          and result.root.at(parts) is some(now) {
        was.value.differs_from(now.value)
      }
    }
  }

  plan = Frozen.of(Plan(earlier, steps))
  origin = origin_of(earlier, steps, rng)
  var scope = Scope {
    origin,
    path: "",
    depth: 0,
    plan,
    progress: Progress { rng, labeler: Labeler(earlier) },
    probe,
  }

  result = procedure(edit scope) catch failure {
    scope.check_ending(origin)
    fail failure
  }

  scope.check_ending(origin)
  root = Frozen.of(plan.finish(scope.made))
  Performance { result, root, ran: scope.progress.ran, rng: scope.progress.rng, probe: scope.probe }
}

fn origin_of(earlier: Node, steps: [Step], rng: Rng) -> Fingerprint {
  var origin = earlier.fingerprint
  for step in steps {
    named = origin.with_text(step.name())
    origin = match step {
      :set(_, value) => named.with_number(0).with_value(value)
      :lock(_) => named.with_number(1)
      :unlock(_) => named.with_number(2)
      :redraw(_) => named.with_number(3)
      :vary(_) => named.with_number(4)
    }
  }

  var ahead = copy rng
  origin.with_number(ahead.next())
}

// Fails if this isn't the scope that a run began with, or if it has had a problem.
fn Scope.check_ending(self, origin: Fingerprint) fails Problem {
  if @origin != origin { fail Problem { name: "", reason: :swapped_scope } }
  if @progress.problem is some(problem) { fail problem }
}

// Runs `body` with its choices nested under `name`. A replay that reaches a group always runs it.
pub fn Scope.group<T: Owned, E>(
  edit self,
  name: Str,
  body: fn(edit Scope) -> T fails Problem | E,
) -> T fails Problem | E {
  var inner = @open(name)
  inner.made.reserve(@likely_size(inner))
  result = body(edit inner) catch failure {
    // The caller may catch this and go on, so the choices that led to it are part of the run.
    @close(name, inner)
    fail failure
  }

  @close(name, inner)
  result
}

// Returns a failure that names this scope, as in `fail scope.rejection("no room for a well")`. It's
// for a section, which can only fail with a Problem. Unlike other problems, it can be caught.
pub fn Scope.rejection(self, why: Str) -> Problem {
  Problem { name: @path, reason: :rejected(why) }
}

// Every choice is made here. `score_of` returns none for a value that isn't allowed, and `vary`
// draws any value but the one that it's given.
inline fn Scope.choose(
  edit self,
  name: Str,
  score_of: pure fn(Value) -> Score?,
  draw: readonly fn(edit Rng) -> Value?,
  vary: fn(edit Rng, Value) -> Variation fails Reason,
) -> Value fails Problem {
  spec asked = old @plan.wish(name)
  spec is_usable = (old self).can_use(name)

  // What the procedure gets is allowed, and is what's recorded.
  claim if succeeds {
    @made.get(name) is some(:pick(pick, score))
      and identical(score_of(result), some(score))
      and identical(pick.value, result)
      and pick.is_locked == (asked?.is_locked else @plan.locks_added)
  }

  claim every other: Text {
    (succeeds and other == name and not (old @made).has(name))
      or identical(@made.get(other), (old @made).get(other))
  }

  claim if is_usable and asked is some(wish) and wish.want is :keep(value) | :set(value) {
    if score_of(value) is some(:invalid) {
      fails Problem { reason: :bad_log_probability, .. }
    } else if score_of(value) is not none {
      succeeds and identical(result, value) and identical(@progress, old @progress)
    } else if wish.want is :set(_) {
      fails Problem { reason: :set_not_allowed, .. }
    } else if wish.is_locked {
      fails Problem { reason: :locked_not_allowed, .. }
    } else {
      true
    }
  }

  claim if fails Problem { name: blamed, reason } {
    blamed == names.join(@path, name)
      and @progress.problem is some(first)
      and (old @progress.problem is not none or (first.name == blamed and first.reason == reason))
  }

  // Storing the choice finds out whether its name is taken, which saves looking it up twice.
  @check_part(name)
  @probe.try_rival(name, rival => score_of(rival) is not none)

  wish = @plan.wish_near(name, @made.size) else Wish { want: :redraw, is_locked: @plan.locks_added }
  if wish.value() is some(value) {
    if score_of(value) is some(score) {
      if store(edit @made, name, Pick { value, is_locked: wish.is_locked }, score) is some(reason) {
        fail @note_bad_choice(name, reason)
      }

      return value
    }

    if wish.if_not_allowed() is some(reason) { fail @note_bad_choice(name, reason) }
  }

  value = if wish.want is :vary(unwanted) {
    other = vary(edit @progress.rng, unwanted) catch reason { fail @note_bad_choice(name, reason) }
    @probe.add_correction(other.log_correction)
    other.value
  } else {
    draw(edit @progress.rng) else fail @note_bad_choice(name, :nothing_allowed)
  }

  score = score_of(value) else fail @note_bad_choice(name, :bad_draw)
  if store(edit @made, name, Pick { value, is_locked: wish.is_locked }, score) is some(reason) {
    fail @note_bad_choice(name, reason)
  }

  value
}

// Returns the reason if it can't.
inline fn store(edit made: Map<Text, Entry>, name: Str, take pick: Pick, score: Score) -> Reason? {
  if score is :invalid { return :bad_log_probability }

  first = try made.put(name, :pick(pick, score))
  made[name] = first
  :duplicate_name
}

// A name that's taken comes before any other problem with a choice.
fn Scope.note_bad_choice(edit self, name: Str, take reason: Reason) -> Problem {
  @note_problem(name, if @made.has(name) { :duplicate_name } else { reason })
}

fn Scope.open(edit self, name: Str) -> Scope fails Problem {
  claim if succeeds {
    identical(result.plan, @plan.inner(name)) and result.made.is_empty()
  }

  @check_name(name)
  if @progress.too_deep_count >= most_too_deep { fail @note_problem(name, :too_deep) }
  Scope {
    origin: @origin.with_text(name),
    path: names.join(@path, name),
    depth: @depth + 1,
    plan: @plan.inner(name),
    progress: @progress.for_inner(),
    probe: @probe.for_inner(name),
  }
}

// A scope tends to have as many entries as it had before, or else as the one just before it has.
fn Scope.likely_size(self, inner: Scope) -> Size {
  if inner.plan.earlier.version > 0 { return inner.plan.earlier.entries.size }
  if not @made.is_empty() and @made.value_at(@made.size - 1) is :inner(node) {
    node.entries.size
  } else {
    0
  }
}

fn Scope.close(edit self, name: Str, take inner: Scope, take memo: Memo? = none) {
  claim @made.get(name) is some(:inner(node)) and identical(node.entries, inner.made)
  claim every other: Text {
    other == name or identical(@made.get(other), (old @made).get(other))
  }

  claim if old @progress.problem is none {
    if inner.origin == @origin.with_text(name) {
      identical(@progress.problem, inner.progress.problem)
    } else {
      @progress.problem is some(Problem { reason: :swapped_scope, .. })
    }
  }

  if inner.origin != @origin.with_text(name) { _ = @note_problem(name, :swapped_scope) }
  @progress.take_back(inner.progress)
  @probe.take_back(inner.probe)
  @made[name] = :inner(Frozen.of(inner.plan.earlier.replaced_by(inner.made, memo)))
}

spec fn Scope.can_use(self, name: Str) -> Bool {
  name.size > 0 and not name.has('/') and not @made.has(name) and @depth < 1000
}

// The value that's kept or set for a choice, if its name can be used.
spec fn Scope.wanted(self, name: Str) -> Value? {
  if @can_use(name) and @plan.wish(name)?.want is some(:keep(value) | :set(value)) {
    value
  } else {
    none
  }
}

// Whether a choice's name can be used, and no lock, set or vary rules out any of its values.
spec fn Scope.may_draw(self, name: Str) -> Bool {
  @can_use(name)
    and @plan.wish(name) is not some(
      Wish { want: :set(_) | :vary(_), .. } | Wish { want: :keep(_), is_locked: true, .. }
    )
}

// The value that a choice is varied from, if its name can be used.
spec fn Scope.unwanted(self, name: Str) -> Value? {
  if @can_use(name) and @plan.wish(name)?.want is some(:vary(value)) { value } else { none }
}

// Whether a choice is recorded with this value, and no lock, set or vary rules that out.
spec fn Scope.gave(self, name: Str, value: Value) -> Bool {
  @made.get(name) is some(:pick(pick, _))
    and identical(pick.value, value)
    and match @plan.wish(name) {
      some(Wish { want: :set(held), .. } | Wish { want: :keep(held), is_locked: true, .. }) =>
        identical(held, value)
      some(Wish { want: :vary(unwanted), .. }) => unwanted.differs_from(value)
      else => true
    }
}

fn Scope.check_name(edit self, name: Str) fails Problem {
  claim succeeds == (old self).can_use(name)

  @check_part(name)
  if @made.has(name) { fail @note_problem(name, :duplicate_name) }
}

fn Scope.check_part(edit self, name: Str) fails Problem {
  if not names.is_part(name) { fail @note_problem(name, :bad_name) }
  if @depth >= names.max_parts {
    @progress.too_deep_count += 1
    fail @note_problem(name, :too_deep)
  }
}

fn Scope.note_problem(edit self, name: Str, take reason: Reason) -> Problem {
  problem = Problem { name: names.join(@path, name), reason }
  if @progress.problem is none { @progress.problem = problem }
  problem
}
