// Lets a replay compare the keys of a Shared with the earlier run's once, and not for each section.
//
// `==` on a summary's keys is instant if both are copies of one summary, and otherwise reads them.
// So a section's call holds the earlier run's summary in place of a new one that's equal to it, and
// a label tells apart those that aren't. That also keeps edits from piling up copies of the keys.
import ./arguments { Summary }
import ./tree { Node }

// The version of the run that first had a summary, and its number in that run.
pub type Label = (Int, Int)

// The label comes first, so that `==` stops there if it differs.
pub data Labeled { label: Label, summary: Frozen<Summary> }

pub fn Labeled.has_keys(self) -> Bool { not @summary.keys.is_empty() }

pub type Labeler {
  version: Int = 0,
  count: Int = 0,
  // The summaries that one replay has met, by their hashes.
  met: Map<[u8; 32], List<Meeting>> = Map(),
  // The earlier run, until `held` is filled from it. Most replays never need that.
  unread: Frozen<Node>? = none,
  held: Map<[u8; 32], Held> = Map(),
}

// The earlier run's summaries that have keys, and one hash.
data Held { all: List<Labeled> = [], searches: Int = 0 }

data Meeting {
  given: Frozen<Summary>,
  labeled: Labeled,
  // The earlier summaries that it's been compared with, and each of them if it was equal.
  compared: Map<Label, Labeled?> = Map(),
}

// Sets of one size all have one hash. If each section has its own, looking through all of them
// would take longer than comparing again.
const most_recalled = 100

// Nor can each of them be compared with each that the earlier run has.
const most_searches = 100

pub fn Labeler.new(earlier: Frozen<Node>) -> Labeler {
  Labeler { version: earlier.version, unread: earlier }
}

// Takes the place of one that an inner scope has.
pub fn Labeler.absent() -> Labeler { Labeler {} }

// `earlier` is the summary that was in this one's place when the section was last called.
pub fn Labeler.label(edit self, given: Frozen<Summary>, earlier: Labeled?) -> Labeled {
  edit met = @met.get_or_insert(given.hash, [])
  start = max(met.size - most_recalled, 0)
  if edit met[start..].last_where(meeting => meeting.given == given) is some(meeting) {
    return meeting.label(earlier)
  }

  @count += 1
  label = (@version, @count)
  var meeting = Meeting { given, labeled: Labeled { label, summary: given } }
  if meeting.label(earlier).label == label and @find_held(given) is some(equal) {
    meeting.labeled = equal
  }

  labeled = meeting.labeled
  @met[given.hash].push(meeting)
  labeled
}

// Looks for an equal summary in any section of the earlier run. One without keys is too small to be
// worth that.
fn Labeler.find_held(edit self, given: Frozen<Summary>) -> Labeled? {
  if given.keys.is_empty() { return none }

  if @unread.take() is some(root) {
    var found = Map<Label, Labeled>()
    root.list_keyed(edit found)
    for _, labeled in found {
      @held.get_or_insert(labeled.summary.hash, Held {}).all.push(labeled)
    }
  }

  edit held = @held.get(given.hash) else return none
  if held.searches == most_searches { return none }
  held.searches += 1
  held.all.first_where(labeled => labeled.summary == given)
}

fn Meeting.label(edit self, earlier: Labeled?) -> Labeled {
  if earlier is some(other) {
    equal = @compared.get_or_insert_by(other.label, () => {
      if other.summary == @given { other } else { none }
    })

    if equal is some(labeled) { @labeled = labeled }
  }

  @labeled
}
