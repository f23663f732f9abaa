// An earlier run with an edit laid over it, which tells a replay what to do with each choice.
import ./choices { Value }
import ./edits { Distance, Step, Wish }
import ./names
import ./problems { Problem, Reason }
import ./tree { Entry, Node, Pick }

// The plan for one scope. `wishes` and `inner_plans` have only what the edit touched.
pub type Plan {
  pub readonly earlier: Frozen<Node>,
  wishes: Map<Text, Wish> = Map(),
  inner_plans: Map<Text, Frozen<Plan>> = Map(),
  // Whether a choice that the edit adds to this scope, or to a new one inside it, is locked.
  pub readonly locks_added: Bool = false,
}
  claim every name, inner in @inner_plans {
    match @earlier.entries.get(name) {
      some(:inner(node)) => identical(inner.earlier, node)
      else => inner.earlier.entries.size == 0 and inner.earlier.version == 0
    }
  }

pub fn Plan.new(earlier: Frozen<Node>, steps: [Step]) -> Plan fails Problem {
  claim if succeeds {
    every parts: [Str] { says(steps, parts, earlier.at(parts), result.wish_at(parts)) }
  }

  var plan = Plan { earlier }
  prove every parts: [Str] { is_kept(earlier.at(parts), plan.wish_at(parts)) } by {
    untouched_plan_keeps(plan, parts)
  }

  var follows_change = false
  for at, step in steps {
    invariant every other: [Str] {
      says(steps[..at], other, earlier.at(other), plan.wish_at(other))
    }

    parts = names.split(step.name())
    refusal = check_name(parts) else plan.apply(parts, step, follows_change)
    if refusal is some(reason) { fail Problem { name: step.name(), reason } }
    if step is :set(_, _) | :redraw(_) | :vary(_) { follows_change = true }
  }

  plan
}

fn check_name(parts: [Str]) -> Reason? {
  if not parts.all(names.is_part) { return :bad_name }
  if parts.size > names.max_parts { :too_deep } else { none }
}

// Returns none for a choice that neither the earlier run nor the edit has.
pub fn Plan.wish(self, name: Str) -> Wish? {
  claim if not @wishes.has(name) and @earlier.entries.get(name) is some(:pick(pick, _)) {
    identical(result, some(Wish { want: :keep(pick.value), is_locked: pick.is_locked }))
  }

  if @wishes.get(name) is some(wish) { wish } else { Wish.to_keep(try @earlier.pick(name)) }
}

// The same, but quicker if the choice is at `position` among the earlier run's entries.
pub inline fn Plan.wish_near(self, name: Str, position: Size) -> Wish? {
  claim identical(result, @wish(name))

  if not @wishes.is_empty() { return @wish(name) }

  entries = @earlier.entries
  if entries.is_empty() { return none }
  if position < entries.size
      and entries.key_at(position) == name
      and entries.value_at(position) is :pick(pick, _) {
    return Wish.to_keep(pick)
  }

  @wish(name)
}

pub fn Plan.inner(self, name: Str) -> Frozen<Plan> {
  claim identical(result, @plan_for(name))

  @inner_plans.get(name)
    else Frozen.of(Plan { earlier: @earlier.inner_or_empty(name), locks_added: @locks_added })
}

// Applies a step to what `parts` names within this scope. Returns the reason if it can't.
// allow(may-not-terminate): each call goes one part deeper, and a name has at most `max_parts`.
fn Plan.apply(edit self, parts: [Str], step: Step, follows_change: Bool) -> Reason? {
  claim identical(@earlier, old @earlier)

  // A step touches nothing but what it names.
  claim every other: [Str] {
    is_within(other, parts) or identical(@wish_at(other), (old self).wish_at(other))
  }

  claim if step is not :unlock(_) {
    every other: [Str] { keeps_lock(old self, self, other) }
  }

  claim if result is none and step is :set(_, value) {
    @wish_at(parts) is some(wish) and identical(wish.want, :set(value))
  }

  claim if result is none and step is :vary(_) { is_left_out(@earlier.at(parts), @wish_at(parts)) }

  claim if step is :lock(_) | :unlock(_) | :vary(_) {
    every other: [Str] { keeps_vary(old self, self, other) }
  }

  [name, ..] = parts else {
    if step is :set(_, _) { return :bad_name }
    if step is :vary(_) { return :not_a_choice }
    @apply_to_all(step, follows_change, 1)
    return none
  }

  if parts.size == 1 and @wish(name) is some(wish) {
    @wishes[name] = wish.after(step, earlier: @earlier.pick(name)?.value) else return :locked
    return none
  }

  if step is :set(_, value) {
    if parts.size == 1 {
      @wishes[name] = Wish { want: :set(value), is_locked: @locks_added }
      return none
    }
  } else if not @inner_plans.has(name) and @earlier.inner(name) is none {
    return :unknown_name
  }

  @edit_inner(name, (edit inner) => inner.apply(parts[1..], step, follows_change))
}

// Applies a wide step, which names something at `distance` from this scope's own choices.
// allow(may-not-terminate): each call goes one part deeper, and a name has at most `max_parts`.
fn Plan.apply_to_all(edit self, step: Step, follows_change: Bool, distance: Distance) {
  claim identical(@earlier, old @earlier)
  claim if step is not :unlock(_) {
    every other: [Str] { keeps_lock(old self, self, other) }
  }

  claim if step is :lock(_) | :unlock(_) {
    every other: [Str] { keeps_vary(old self, self, other) }
  }

  if step is :lock(_) and follows_change { @locks_added = true }
  if step is :unlock(_) { @locks_added = false }
  prove every other: [Str] { identical(@wish_at(other), (old self).wish_at(other)) } by {
    if other.size > 1 and not @inner_plans.has(other[0]) {
      untouched_plan_keeps(@plan_for(other[0]), other[1..])
      untouched_plan_keeps((old self).plan_for(other[0]), other[1..])
    }
  }

  for name in @choice_names() {
    if @wish(name)?.after(step, distance) is some(wish) { @wishes[name] = wish }
  }

  for name in @inner_names() {
    invariant if step is not :unlock(_) {
      every other: [Str] { keeps_lock(old self, self, other) }
    }

    invariant if step is :lock(_) | :unlock(_) {
      every other: [Str] { keeps_vary(old self, self, other) }
    }

    spec before = self
    @edit_inner(
      name,
      (edit inner) => inner.apply_to_all(step, follows_change, edits.farther(distance)),
    )
    prove if step is not :unlock(_) {
      every other: [Str] { keeps_lock(before, self, other) }
    }

    prove if step is :lock(_) | :unlock(_) {
      every other: [Str] { keeps_vary(before, self, other) }
    }
  }
}

fn Plan.edit_inner<T: Owned>(edit self, name: Str, change: nonblocking fn(edit Plan) -> T) -> T {
  if not @inner_plans.has(name) { @inner_plans[name] = @inner(name) }
  @inner_plans[name].edit_value(change)
}

// The choices of this scope that have a wish, with those of the earlier run first.
fn Plan.choice_names(self) -> List<Text> {
  claim every name: Text {
    if @wishes.has(name) or @earlier.pick(name) is not none { result.has(name) }
  }

  @earlier.entries.filter_map((name, entry) => if entry is :pick(_, _) { name } else { none })
    + @wishes.keys().filter(name => @earlier.pick(name) is none)
}

fn Plan.inner_names(self) -> List<Text> {
  claim every name: Text {
    if @inner_plans.has(name) or @earlier.inner(name) is not none { result.has(name) }
  }

  @earlier.entries.filter_map((name, entry) => if entry is :inner(_) { name } else { none })
    + @inner_plans.keys().filter(name => @earlier.inner(name) is none)
}

fn Plan.is_untouched(self) -> Bool { @wishes.is_empty() and @inner_plans.is_empty() }

fn Plan.is_met_by_sharing(self, made: Node) -> Bool {
  @is_untouched() and made.is_shared_with(@earlier)
}

// Whether the edit may give a new value to a choice in this scope or below it.
pub fn Plan.changes_values(self) -> Bool {
  claim if not result {
    every parts: [Str] { @wants_earlier_value(parts) }
  }

  if @wishes.any(
    (name, wish) => not (@earlier.pick(name) is some(pick) and wish.is_for(pick.value))
  ) {
    return true
  }

  for _, inner in @inner_plans {
    invariant every done, plan in @inner_plans {
      _rest.has(done) or every parts: [Str] { plan.wants_earlier_value(parts) }
    }

    if inner.changes_values() { return true }
  }

  prove every parts: [Str] { @wants_earlier_value(parts) } by {
    if parts.size > 1 {
      if not @inner_plans.has(parts[0]) { untouched_plan_keeps(@inner(parts[0]), parts[1..]) }
      prove @inner(parts[0]).wants_earlier_value(parts[1..])
    }
  }

  false
}

// The node for a section that's skipped, which is the earlier one with the edit's locks.
pub fn Plan.carried_over(self) -> Frozen<Node> {
  claim every parts: [Str] { @is_carried(result, parts) }

  if @is_untouched() {
    // An untouched plan asks for each choice's earlier value and lock.
    prove every parts: [Str] { @is_carried(@earlier, parts) } by {
      // That follows one part of the name at a time.
      untouched_plan_keeps(self, parts)
    }

    return @earlier
  }

  var entries = @earlier.entries
  for name, edit entry in entries {
    invariant every other: Text {
      if _rest.has(other) {
        identical(entries.get(other), @earlier.entries.get(other))
      } else {
        @is_entry_carried(other, entries.get(other))
      }
    }

    match edit entry {
      :pick(pick, _) => if @wishes.get(name) is some(wish) { pick.is_locked = wish.is_locked }
      :observation(_) => {}
      :inner(node) => if @inner_plans.get(name) is some(inner) {
        node = inner.carried_over()
      } else {
        prove every parts: [Str] { @inner(name).is_carried(node, parts) } by {
          untouched_plan_keeps(@inner(name), parts)
        }
      }
    }
  }

  Frozen.of(@earlier.replaced_by(entries, @earlier.memo))
}

// Returns the root of the new run, given the entries that the procedure made. Two scopes can have
// one origin, so this doesn't assume that they were made by this plan.
pub fn Plan.finish(self, take made: Map<Text, Entry>) -> Node fails Problem {
  claim if succeeds {
    every parts: [Str] { @is_honored(result, parts) }
  }

  var root = @earlier.replaced_by(made)
  root.share_with(@earlier)
  @check_reached(root, "")
  prove every parts: [Str] { @is_honored(root, parts) } by {
    checked_is_honored(self, root, parts, 0)
  }

  root
}

// Fails if a choice that has to be reached isn't in `made`, the node that a replay made for this
// scope, or if one that's locked, set or varied is there with the wrong value or lock. `path` is
// the scope's full name, and its last `unreached` parts weren't reached.
// allow(may-not-terminate): each call goes one part deeper, and a name has at most `max_parts`.
fn Plan.check_reached(self, made: Node, path: Str, unreached: Distance = 0) fails Problem {
  claim if succeeds {
    every parts: [Str] { not @misses(made, parts, unreached) }
  }

  own = @choice_names()
  for at, name in own {
    invariant every done in own[..at] { not @lacks(made, done, unreached) }

    if @wish(name) is some(wish)
        and wish.binds()
        and wish.refusal(made.pick(name), unreached) is some(reason) {
      fail Problem { name: names.join(path, name), reason }
    }
  }

  inner = @inner_names()
  for at, name in inner {
    invariant every done in inner[..at] { @is_met_inside(made, done, unreached) }

    plan = @inner(name)
    match made.inner(name) {
      some(node) => if not plan.is_met_by_sharing(node) {
        plan.check_reached(node, names.join(path, name))
      }
      none => plan.check_reached(Node {}, names.join(path, name), edits.farther(unreached))
    }
  }

  // An inner scope that the loop didn't visit has an empty plan.
  prove every name: Text { @is_met_inside(made, name, unreached) } by {
    if not inner.has(name) {
      node = made.inner_or_empty(name)
      below = unreached_inside(made, name, unreached)
      prove every parts: [Str] { not @inner(name).misses(node, parts, below) } by {
        empty_plan_misses_nothing(@inner(name), node, parts, below)
      }
    }
  }
}

// What an edit has to ask of the choice that `parts` names, given what the earlier run has for it.
pub spec fn says(steps: [Step], parts: [Str], earlier: Pick?, wish: Wish?) -> Bool {
  (is_named(steps, parts) or is_kept(earlier, wish))
    and (is_unlocked(steps, parts) or is_still_locked(earlier, wish))
    and (value_set(steps, parts) is none or is_set_to(wish, value_set(steps, parts)))
    and (not is_varied(steps, parts) or is_left_out(earlier, wish))
}

spec fn is_left_out(earlier: Pick?, wish: Wish?) -> Bool {
  earlier is none
    or (wish?.want is some(:vary(unwanted)) and identical(some(unwanted), earlier?.value))
}

spec fn is_set_to(wish: Wish?, value: Value?) -> Bool {
  wish is some(w) and w.want is :set(v) and identical(some(v), value)
}

spec fn is_kept(earlier: Pick?, wish: Wish?) -> Bool {
  match earlier {
    some(pick) => identical(wish, some(Wish { want: :keep(pick.value), is_locked: pick.is_locked }))
    none => wish is none
  }
}

spec fn is_still_locked(earlier: Pick?, wish: Wish?) -> Bool {
  earlier is not some(Pick { is_locked: true, .. })
    or (wish is some(kept) and kept.is_locked and identical(kept.value(), earlier?.value))
}

// Whether a step names this choice, or a scope that it's in.
spec fn covers(step: Step, parts: [Str]) -> Bool { is_within(parts, names.split(step.name())) }

spec fn is_named(steps: [Step], parts: [Str]) -> Bool {
  any step in steps { covers(step, parts) }
}

pub spec fn is_unlocked(steps: [Step], parts: [Str]) -> Bool {
  any step in steps { step is :unlock(_) and covers(step, parts) }
}

// The value that's set for this choice, if that's done by the last step which covers it.
pub spec fn value_set(steps: [Step], parts: [Str]) -> Value? {
  last = steps.last() else return none
  if not covers(last, parts) { return value_set(steps[..steps.size - 1], parts) }
  if last is :set(name, value) and parts == names.split(name) { value } else { none }
}

// Whether a step varies this choice, and no later one sets or redraws it.
pub spec fn is_varied(steps: [Step], parts: [Str]) -> Bool {
  last = steps.last() else return false
  if last is :set(_, _) | :redraw(_) and covers(last, parts) { return false }
  (last is :vary(name) and parts == names.split(name)) or is_varied(steps[..steps.size - 1], parts)
}

pub spec fn Plan.wants_earlier_value(self, parts: [Str]) -> Bool {
  @wish_at(parts) is none
    or (@earlier.at(parts) is some(pick) and identical(@wish_at(parts)?.value(), some(pick.value)))
}

// Whether `made` has just what the earlier run has here, with the edit's lock.
pub spec fn Plan.is_carried(self, made: Node, parts: [Str]) -> Bool {
  match @earlier.at(parts) {
    some(was) => made.at(parts) is some(now)
      and identical(now.value, was.value)
      and @wish_at(parts)?.is_locked == now.is_locked
    none => made.at(parts) is none
  }
}

spec fn Plan.is_entry_carried(self, name: Str, entry: Entry?) -> Bool {
  match @earlier.entries.get(name) {
    some(:pick(was, _)) => entry is some(:pick(now, _))
      and identical(now.value, was.value)
      and @wish(name)?.is_locked == now.is_locked
    some(:inner(_)) => entry is some(:inner(node))
      and every parts: [Str] { @inner(name).is_carried(node, parts) }
    some(:observation(_)) | none => identical(entry, @earlier.entries.get(name))
  }
}

proof fn untouched_plan_keeps(plan: Plan, parts: [Str]) {
  require plan.wishes.is_empty() and plan.inner_plans.is_empty()
  claim is_kept(plan.earlier.at(parts), plan.wish_at(parts))

  if parts.size > 1 { untouched_plan_keeps(plan.inner(parts[0]), parts[1..]) }
}

// The plan for an inner scope. `wish_at` calls this and not `inner`, since a project that installs
// the package doesn't assume that `inner` returns.
spec fn Plan.plan_for(self, name: Str) -> Frozen<Plan> {
  earlier = if @earlier.entries.get(name) is some(:inner(node)) { node } else { Frozen.of(Node {}) }
  @inner_plans.get(name) else Frozen.of(Plan { earlier, locks_added: @locks_added })
}

pub spec fn Plan.wish_at(self, parts: [Str]) -> Wish? {
  if parts.size == 0 { return none }
  if parts.size == 1 { @wish(parts[0]) } else { @plan_for(parts[0]).wish_at(parts[1..]) }
}

// If the choice that `parts` names was locked, it still is, at the same value.
spec fn keeps_lock(before: Plan, after: Plan, parts: [Str]) -> Bool {
  before.wish_at(parts) is not some(Wish { is_locked: true, .. })
    or (after.wish_at(parts) is some(wish)
      and wish.is_locked
      and identical(wish.value(), before.wish_at(parts)?.value()))
}

// If the choice that `parts` names was to be varied, it still is.
spec fn keeps_vary(before: Plan, after: Plan, parts: [Str]) -> Bool {
  earlier = before.earlier.at(parts)
  not is_left_out(earlier, before.wish_at(parts)) or is_left_out(earlier, after.wish_at(parts))
}

spec fn is_within(parts: [Str], outer: [Str]) -> Bool {
  // A user's proof needs this, to show that a step covers the choice that it names.
  claim if parts == outer { result }

  outer.size == 0 or (parts.size > 0 and parts[0] == outer[0] and is_within(parts[1..], outer[1..]))
}

// Whether `parts` names a choice that is locked, set or varied, and that `made` wrongly lacks or
// has otherwise. This doesn't look inside a node that the replay took over untouched.
spec fn Plan.misses(self, made: Node, parts: [Str], unreached: Int) -> Bool {
  if parts.size == 0 or (@is_untouched() and made.is_shared_with(@earlier)) { return false }
  if parts.size > 1 {
    below = unreached_inside(made, parts[0], unreached)
    return @inner(parts[0]).misses(made.inner_or_empty(parts[0]), parts[1..], below)
  }

  @lacks(made, parts[0], unreached)
}

spec fn Plan.lacks(self, made: Node, name: Text, unreached: Int) -> Bool {
  is_binding(@wish(name)) and match made.entries.get(name) {
    some(:pick(pick, _)) => not grants(pick, @wish(name))
    else => not is_loose(@wish(name), unreached)
  }
}

// Whether a choice may be dropped: it's only varied, or a wide redraw freed it and its locks all
// name scopes that were reached.
spec fn is_loose(asked: Wish?, unreached: Int) -> Bool {
  if asked is some(Wish { want: :vary(_), is_locked: false, .. }) { return true }
  asked is some(Wish { want: :redraw | :vary(_), is_freed: true, lock_distance, .. })
    and lock_distance > unreached
}

spec fn unreached_inside(made: Node, name: Str, unreached: Int) -> Int {
  if made.entries.get(name) is some(:inner(_)) { 0 } else { unreached + 1 }
}

spec fn Plan.is_met_inside(self, made: Node, name: Text, unreached: Int) -> Bool {
  below = unreached_inside(made, name, unreached)
  every parts: [Str] {
    not @inner(name).misses(made.inner_or_empty(name), parts, below)
  }
}

proof fn empty_plan_misses_nothing(plan: Plan, made: Node, parts: [Str], unreached: Int) {
  require plan.earlier.entries.is_empty() and plan.wishes.is_empty() and plan.inner_plans.is_empty()
  claim not plan.misses(made, parts, unreached)

  if parts.size > 1 {
    below = unreached_inside(made, parts[0], unreached)
    empty_plan_misses_nothing(
      plan.inner(parts[0]),
      made.inner_or_empty(parts[0]),
      parts[1..],
      below,
    )
  }
}

// If the choice that `parts` names is locked, set or varied, `made` has it, with the value and lock
// that the edit asks for. Only one that `is_loose` can be missing.
pub spec fn Plan.is_honored(self, made: Node, parts: [Str]) -> Bool {
  not is_binding(@wish_at(parts))
    or (made.at(parts) is some(pick) and grants(pick, @wish_at(parts)))
    or (made.at(parts) is none and is_loose(@wish_at(parts), 0))
}

spec fn is_binding(wish: Wish?) -> Bool {
  wish is some(Wish { is_locked: true, .. } | Wish { want: :set(_) | :vary(_), .. })
}

spec fn grants(pick: Pick, asked: Wish?) -> Bool {
  asked is some(wish) and pick.is_locked == wish.is_locked and match wish.want {
    :keep(value) | :set(value) => identical(value, pick.value)
    :redraw => true
    :vary(unwanted) => unwanted.differs_from(pick.value)
  }
}

proof fn checked_is_honored(plan: Plan, made: Node, parts: [Str], unreached: Int) {
  require if made.is_shared_with(plan.earlier) {
    identical(made, plan.earlier.value)
  } else {
    made.shares_truly(plan.earlier, parts)
  }

  require unreached >= 0, not plan.misses(made, parts, unreached)
  claim plan.is_honored(made, parts)

  if plan.is_untouched() and made.is_shared_with(plan.earlier) {
    untouched_plan_keeps(plan, parts)
  } else if parts.size > 1 {
    tree.shares_trivially(made.inner_or_empty(parts[0]), plan.inner(parts[0]).earlier, parts[1..])
    below = unreached_inside(made, parts[0], unreached)
    checked_is_honored(plan.inner(parts[0]), made.inner_or_empty(parts[0]), parts[1..], below)
  }
}
