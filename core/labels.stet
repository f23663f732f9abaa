// Picks which copy of a Shared's summary a section's call holds. That saves time and memory, and
// never changes whether the section is skipped.
//
// `==` on a summary's keys is instant if both are copies of one summary, and otherwise reads them.
// So a call holds the earlier run's summary in place of a new one that's equal to it, and a label
// tells apart those that aren't. A replay then reads the keys once, and not for each section, and
// edits don't pile up copies of them.
import ./arguments { Summary }
import ./memos { Label, Labeled, Memo }
import ./tree { Node }

// There's one for each replay.
pub type Labeler {
  // A new label is made of these two.
  version: Int = 0,
  count: Int = 0,
  // Both Maps go by a summary's hash.
  substitutions: Map<[u8; 32], List<Substitution>> = Map(),
  held: Map<[u8; 32], Held> = Map(),
  // The earlier run, until `held` is filled from it. Most replays never need that.
  unread: Frozen<Node>? = none,
}

// What the replay has worked out about one summary, for the next section that's given an equal one.
data Substitution {
  given: Frozen<Summary>,
  // What a call holds in its place. That's the earlier run's summary that was last found to be
  // equal, or until there is one, `given` under a new label.
  substitute: Labeled,
  // The earlier run's summaries that it's been compared with, and each of them if it was equal.
  compared: Map<Label, Labeled?> = Map(),
}

// The earlier run's summaries that have keys and one hash, and how often they've been searched.
data Held { all: List<Labeled> = [], searches: Int = 0 }

// Sets of one size all have one hash. If each section has its own, looking through all of their
// substitutions would take longer than comparing again.
const most_recalled = 100

// Nor can each of them be compared with each that the earlier run has.
const most_searches = 100

pub fn Labeler.new(earlier: Frozen<Node>) -> Labeler {
  Labeler { version: earlier.version, unread: earlier }
}

// Takes the place of one that an inner scope has.
pub fn Labeler.absent() -> Labeler { Labeler {} }

// Returns what a call should hold for the summaries in its argument. `earlier` is the section's
// memo in the earlier run.
pub inline fn Labeler.label_all(
  edit self,
  summaries: [Frozen<Summary>],
  earlier: Memo?,
) -> List<Labeled> {
  var all = List<Labeled>()
  for at, given in summaries { all.push(@substitute_for(given, earlier?.shared().get(at))) }
  all
}

// `previous` is the summary that was in this one's place when the section was last called.
fn Labeler.substitute_for(edit self, given: Frozen<Summary>, previous: Labeled?) -> Labeled {
  edit same_hash = @substitutions.get_or_insert(given.hash, [])
  start = max(same_hash.size - most_recalled, 0)
  if edit same_hash[start..].last_where(other => other.given.keys == given.keys) is some(known) {
    _ = known.adopt_if_equal(previous)
    return known.substitute
  }

  @count += 1
  var added = Substitution {
    given,
    substitute: Labeled { label: (@version, @count), summary: given },
  }

  if not added.adopt_if_equal(previous) and @find_held(given) is some(equal) {
    added.substitute = equal
  }

  substitute = added.substitute
  @substitutions[given.hash].push(added)
  substitute
}

// Makes `previous` the substitute if it's equal, and returns whether it is.
fn Substitution.adopt_if_equal(edit self, previous: Labeled?) -> Bool {
  other = previous else return false
  equal = @compared.get_or_insert_by(other.label, () => {
    if other.summary == @given { other } else { none }
  })

  @substitute = equal else return false
  true
}

// Looks for an equal summary in any section of the earlier run. One without keys is too small to be
// worth that.
fn Labeler.find_held(edit self, given: Frozen<Summary>) -> Labeled? {
  if given.keys.is_empty() { return none }

  if @unread.take() is some(root) {
    var found = Map<Label, Labeled>()
    list_keyed(root, edit found)
    for _, labeled in found {
      @held.get_or_insert(labeled.summary.hash, Held {}).all.push(labeled)
    }
  }

  edit held = @held.get(given.hash) else return none
  if held.searches == most_searches { return none }
  held.searches += 1
  held.all.first_where(labeled => labeled.summary == given)
}

// Adds the summary of each Shared that has keys, and that this section or one below it was given.
fn list_keyed(node: Node, edit found: Map<Label, Labeled>) {
  if node.memo is some(memo) {
    for labeled in memo.shared() {
      if labeled.has_keys() { found[labeled.label] = labeled }
    }
  }

  if not node.has_keys_below { return }

  for _, entry in node.entries {
    if entry is :inner(inner) { list_keyed(inner, edit found) }
  }
}
