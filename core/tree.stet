// How a run is kept: a tree with a node for each scope. Nodes are frozen, so that runs can share
// the parts that an edit left alone.
import ./choices { Choice, Value }
import ./memos { Memo }
import ./names

// A choice without its name, which is its place in the tree.
pub data Pick { value: Value, is_locked: Bool }

pub type Entry = pick(Pick) | inner(Frozen<Node>)

pub data Node {
  // These are in the order that the procedure reached them.
  entries: Map<Text, Entry> = Map(),
  // Only a section has one.
  memo: Memo? = none,
  // One more than that of the node that this one replaced. A scope that doesn't exist has 0.
  version: Int = 0,
}

// Returns a node to stand in this one's place in the next run.
pub fn Node.replaced_by(self, take entries: Map<Text, Entry>, take memo: Memo? = none) -> Node {
  version = @version.checked_add(1) else panic("no run is replayed 2^63 times")
  Node { entries, memo, version }
}

// Whether a replay took this node over untouched, given the one in its place in the earlier run.
pub fn Node.is_shared_with(self, earlier: Node) -> Bool {
  @version > 0 and @version == earlier.version
}

pub fn Pick.named(self, take name: Text) -> Choice {
  Choice { name, value: @value, is_locked: @is_locked }
}

pub fn Pick.is_same(self, other: Pick) -> Bool {
  @value.is_same(other.value) and @is_locked == other.is_locked
}

pub fn Node.pick(self, name: Str) -> Pick? {
  if @entries.get(name) is some(:pick(pick)) { pick } else { none }
}

pub fn Node.inner(self, name: Str) -> Frozen<Node>? {
  if @entries.get(name) is some(:inner(node)) { node } else { none }
}

pub fn Node.inner_or_empty(self, name: Str) -> Frozen<Node> { @inner(name) else Frozen.of(Node {}) }

pub fn Node.pick_at(self, parts: [Str]) -> Pick? {
  claim identical(result, @at(parts))

  first = try parts.first()
  if parts.size == 1 { @pick(first) } else { (try @inner(first)).pick_at(parts[1..]) }
}

// The choice whose full name has these parts.
pub spec fn Node.at(self, parts: [Str]) -> Pick? {
  if parts.size == 0 { return none }
  match @entries.get(parts[0]) {
    some(:pick(pick)) if parts.size == 1 => pick
    some(:inner(node)) if parts.size > 1 => node.at(parts[1..])
    else => none
  }
}

// Builds the tree that has these choices. Returns none if a name is malformed or is used twice.
pub fn Node.of(choices: [Choice]) -> Node? {
  var root = Node { version: 1 }
  for choice in choices {
    parts = names.split(choice.name)
    if parts.size > names.max_parts or not parts.all(names.is_part) { return none }
    if not root.insert(parts, Pick { value: choice.value, is_locked: choice.is_locked }) {
      return none
    }
  }

  root
}

// Returns false if the name is taken.
fn Node.insert(edit self, parts: [Str], pick: Pick) -> Bool {
  [name, ..] = parts else return false
  if parts.size == 1 { return @entries.put(name, :pick(pick)) is none }

  edit entry = @entries.get_or_insert_by(name, () => :inner(Frozen.of(Node { version: 1 })))
  :inner(node) = edit entry else return false

  // allow(may-not-terminate): each call goes one part deeper, and a name has at most `max_parts`.
  node.edit_value((edit inner) => inner.insert(parts[1..], pick))
}

// Adds every choice in this node or below it to `found`. `path` is the node's full name.
pub fn Node.list_choices(self, path: Str, edit found: List<Choice>) {
  for name, entry in @entries {
    match entry {
      :pick(pick) => found.push(pick.named(names.join(path, name)))
      :inner(node) => node.list_choices(names.join(path, name), edit found)
    }
  }
}
