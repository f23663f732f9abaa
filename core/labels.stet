// Lets a replay compare the keys of a Shared with the earlier run's once, and not for each section.
//
// `==` on a summary's keys is instant if both are copies of one summary, and otherwise reads them.
// So a section's call holds the earlier run's summary in place of a new one that's equal to it, and
// a label tells apart those that aren't.
import ./summaries { Summary }

// The version of the run that first had a summary, and its number in that run.
type Label = (Int, Int)

// The label comes first, so that `==` stops there if it differs.
pub data Labeled { label: Label, summary: Frozen<Summary> }

// The summaries that one replay has met, by their hashes.
pub type Labeler { version: Int, count: Int = 0, met: Map<[u8; 32], List<Meeting>> = Map() }

data Meeting {
  given: Frozen<Summary>,
  labeled: Labeled,
  // The earlier summaries that it's been compared with, and each of them if it was equal.
  compared: Map<Label, Labeled?> = Map(),
}

// Sets of one size all have one hash. If each section has its own, looking through all of them
// would take longer than comparing again.
const most_recalled = 100

pub fn Labeler.new(version: Int) -> Labeler { Labeler { version } }

// `earlier` is the summary that was in this one's place when the section was last called.
pub fn Labeler.label(edit self, given: Frozen<Summary>, earlier: Labeled?) -> Labeled {
  edit met = @met.get_or_insert(given.hash, [])
  start = max(met.size - most_recalled, 0)
  if edit met[start..].last_where(meeting => meeting.given == given) is some(meeting) {
    return meeting.label(earlier)
  }

  @count += 1
  var meeting = Meeting { given, labeled: Labeled { label: (@version, @count), summary: given } }
  labeled = meeting.label(earlier)
  met.push(meeting)
  labeled
}

fn Meeting.label(edit self, earlier: Labeled?) -> Labeled {
  if earlier is some(other) {
    equal = @compared.get_or_insert_by(other.label, () => {
      if other.summary == @given { other } else { none }
    })

    if equal is some(labeled) { @labeled = labeled }
  }

  @labeled
}
