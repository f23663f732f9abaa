// How a run is kept: a tree with a node for each scope. Nodes are frozen, so that runs can share
// the parts that an edit left alone.
import ./choices { Choice, Value }
import ./fingerprints { Fingerprint }
import ./memos { Memo }
import ./names
import ./scores { Score, Totals }

// A choice without its name, which is its place in the tree.
pub data Pick { value: Value, is_locked: Bool }

pub type Entry = pick(Pick, Score) | observation(Score) | inner(Frozen<Node>)

pub data Node {
  // These are in the order that the procedure reached them.
  entries: Map<Text, Entry> = Map(),
  // Only a section has one.
  memo: Memo? = none,
  // One more than that of the node that this one replaced. A scope that doesn't exist has 0.
  version: Int = 0,
  // It covers the entries, and the node that this one replaced. In a loaded run, only the root has
  // one.
  fingerprint: Fingerprint = Fingerprint {},
  // These cover the entries and all that's below them.
  totals: Totals = scores.unknown,
  // A loaded run's choices aren't counted.
  unlocked_count: Size = 0,
  // Whether a section below this node was given a Shared that has keys. A search for those
  // (labels.stet) can pass over the other nodes.
  has_keys_below: Bool = false,
}

// Returns a node to stand in this one's place in the next run.
pub fn Node.replaced_by(self, take entries: Map<Text, Entry>, take memo: Memo? = none) -> Node {
  version = @version.checked_add(1) else panic("no run is replayed 2^63 times")
  var fingerprint = @fingerprint.with_number(u64(entries.size))

  // Adjusting the earlier totals would make their rounding depend on the edits that led here.
  var totals = scores.zero
  var unlocked_count: Size = 0
  var has_keys_below = false
  for name, entry in entries {
    fingerprint = with_entry(fingerprint, name, entry)
    entry.add_to(edit totals)
    unlocked_count =
      Size.of(unlocked_count + entry.unlocked_count()) else panic("a run fits in memory")
    if entry is :inner(node) and node.has_keys() { has_keys_below = true }
  }

  Node { entries, memo, version, fingerprint, totals, unlocked_count, has_keys_below }
}

fn Node.has_keys(self) -> Bool { @has_keys_below or @memo?.has_keys() == true }

fn Entry.add_to(self, edit totals: Totals) {
  match self {
    :pick(_, score) => totals.choices = scores.sum(totals.choices, score.log())
    :observation(score) => totals.observations = scores.sum(totals.observations, score.log())
    :inner(node) => totals = totals.plus(node.totals)
  }
}

pub fn Entry.totals(self) -> Totals {
  var totals = if self is :pick(_, :not_saved) { scores.unknown } else { scores.zero }
  @add_to(edit totals)
  totals
}

fn Entry.unlocked_count(self) -> Size {
  match self {
    :pick(pick, _) => if pick.is_locked { 0 } else { 1 }
    :observation(_) => 0
    :inner(node) => node.unlocked_count
  }
}

fn with_entry(fingerprint: Fingerprint, name: Str, entry: Entry) -> Fingerprint {
  match entry {
    :pick(pick, _) => with_pick(fingerprint, name, pick)
    :observation(score) => fingerprint.with_text(name).with_number(score.log()?.bits() else 1)
    :inner(node) => fingerprint.with_text(name).with_number(node.fingerprint.bits)
  }
}

fn with_pick(fingerprint: Fingerprint, name: Str, pick: Pick) -> Fingerprint {
  unlocked = fingerprint.with_text(name).with_value(pick.value)
  if pick.is_locked { unlocked.with_number(1) } else { unlocked }
}

// Whether a replay took this node over untouched, given the one in its place in the earlier run.
pub fn Node.is_shared_with(self, earlier: Node) -> Bool {
  @version > 0 and @version == earlier.version
}

// Makes `is_shared_with` right for each node below this one, even one that another run made. Any
// that has the version of the earlier node in its place becomes that node.
pub fn Node.share_with(edit self, earlier: Node) {
  claim @version == old @version
  claim every parts: [Str] { @shares_truly(earlier, parts) }

  for name, edit entry in @entries {
    invariant every other: Text {
      _rest.has(other) or is_truly_shared(@entries.get(other), earlier.entries.get(other))
    }

    :inner(node) = edit entry else continue
    some(:inner(before)) = earlier.entries.get(name) else continue
    if node.is_shared_with(before) {
      node = before
    } else {
      // allow(may-not-terminate): each call goes one part deeper, and a name has at most `max_parts`.
      node.edit_value((edit inner) => inner.share_with(before))
    }
  }
}

// Whether each node on the way to a choice is the earlier one, if `is_shared_with` says so.
pub spec fn Node.shares_truly(self, earlier: Node, parts: [Str]) -> Bool {
  if parts.size < 2 { return true }
  match (@entries.get(parts[0]), earlier.entries.get(parts[0])) {
    (some(:inner(node)), some(:inner(before))) => if node.is_shared_with(before) {
      identical(node, before)
    } else {
      node.shares_truly(before, parts[1..])
    }
    else => true
  }
}

spec fn is_truly_shared(entry: Entry?, earlier: Entry?) -> Bool {
  (some(:inner(node)), some(:inner(before))) = (entry, earlier) else return true
  if node.is_shared_with(before) { return identical(node, before) }
  every parts: [Str] { node.shares_truly(before, parts) }
}

pub proof fn shares_trivially(node: Node, earlier: Node, parts: [Str]) {
  claim if identical(node, earlier) or node.entries.size == 0 or earlier.entries.size == 0 {
    node.shares_truly(earlier, parts)
  }

  if parts.size > 1 and node.entries.get(parts[0]) is some(:inner(inner)) {
    shares_trivially(inner, inner, parts[1..])
  }
}

pub fn Pick.named(self, take name: Text) -> Choice {
  Choice { name, value: @value, is_locked: @is_locked }
}

pub fn Pick.is_same(self, other: Pick) -> Bool {
  @value.is_same(other.value) and @is_locked == other.is_locked
}

pub fn Node.pick(self, name: Str) -> Pick? {
  if @entries.get(name) is some(:pick(pick, _)) { pick } else { none }
}

pub fn Node.inner(self, name: Str) -> Frozen<Node>? {
  if @entries.get(name) is some(:inner(node)) { node } else { none }
}

pub fn Node.inner_or_empty(self, name: Str) -> Frozen<Node> { @inner(name) else Frozen.of(Node {}) }

pub fn Node.pick_at(self, parts: [Str]) -> Pick? {
  claim identical(result, @at(parts))

  first = try parts.first()
  if parts.size == 1 { @pick(first) } else { (try @inner(first)).pick_at(parts[1..]) }
}

pub fn Node.totals_at(self, parts: [Str]) -> Totals? {
  first = parts.first() else return @totals
  if parts.size == 1 {
    @entries.get(first)?.totals()
  } else {
    (try @inner(first)).totals_at(parts[1..])
  }
}

// Returns the full name of the first choice or observation whose log probability is unknown.
pub fn Node.first_unknown(self, path: Str) -> Text? {
  if @totals.are_known() { return none }

  for part, entry in @entries {
    if entry.totals().are_known() { continue }
    name = names.join(path, part)
    return if entry is :inner(node) { node.first_unknown(name) } else { name }
  }

  none
}

// Returns the full name of the unlocked choice that has `position` others before it.
pub fn Node.unlocked_name(self, position: Size, path: Str) -> Text {
  var left: Size = position
  for part, entry in @entries {
    count = entry.unlocked_count()
    if left < count {
      name = names.join(path, part)
      return if entry is :inner(node) { node.unlocked_name(left, name) } else { name }
    }

    left -= count
  }

  panic("the position is below the node's count")
}

// The choice whose full name has these parts.
pub spec fn Node.at(self, parts: [Str]) -> Pick? {
  if parts.size == 0 { return none }
  match @entries.get(parts[0]) {
    some(:pick(pick, _)) if parts.size == 1 => pick
    some(:inner(node)) if parts.size > 1 => node.at(parts[1..])
    else => none
  }
}

// Builds the tree that has these choices. Returns none if a name is malformed or is used twice.
pub fn Node.of(choices: [Choice]) -> Node? {
  var root = Node { version: 1 }
  for choice in choices {
    parts = names.split(choice.name)
    if parts.size > names.max_parts or not parts.all(names.is_part) { return none }
    pick = Pick { value: choice.value, is_locked: choice.is_locked }
    if not root.insert(parts, pick) { return none }
    root.fingerprint = with_pick(root.fingerprint, choice.name, pick)
  }

  root
}

// Returns false if the name is taken.
fn Node.insert(edit self, parts: [Str], pick: Pick) -> Bool {
  [name, ..] = parts else return false
  if parts.size == 1 { return @entries.put(name, :pick(pick, :not_saved)) is none }

  edit entry = @entries.get_or_insert_by(name, () => :inner(Frozen.of(Node { version: 1 })))
  :inner(node) = edit entry else return false

  // allow(may-not-terminate): each call goes one part deeper, and a name has at most `max_parts`.
  node.edit_value((edit inner) => inner.insert(parts[1..], pick))
}

// Adds every choice in this node or below it to `found`. `path` is the node's full name.
pub fn Node.list_choices(self, path: Str, edit found: List<Choice>) {
  for name, entry in @entries {
    match entry {
      :pick(pick, _) => found.push(pick.named(names.join(path, name)))
      :observation(_) => {}
      :inner(node) => node.list_choices(names.join(path, name), edit found)
    }
  }
}
