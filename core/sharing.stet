// Lets many sections have one large argument.
import sha256 { Sha256 }

import ./arguments { Argument, Found, Summarized }
import ./summaries { Summary }

// A value that can't change. It's read once, when it's made, and after that it costs next to
// nothing to copy, or to compare as a section's argument.
pub type Shared<T: Owned> { frozen: Frozen<T>, summary: Frozen<Summary> }

pub fn Shared.of<T: Argument + Owned>(take value: T) -> Shared<T> {
  summary = Frozen.of(arguments.summary_of(value))
  Shared { frozen: Frozen.of(value), summary }
}

pub fn Shared.value(self) -> read T { @frozen.value }

Shared<T: Equal> is Equal {
  fn equals(self, other: Self) -> Bool { @frozen == other.frozen }
}

pub Shared<T> is Summarized

pub Shared<T: Argument> is Argument {
  fn is_same(self, other: Self) -> Bool { @summary == other.summary }

  fn add_to(self, edit hash: Sha256) { hash.add(@summary.hash) }

  fn search_parts(all: [read Self], edit found: Found) {
    if edit found is :summaries(listed) {
      for shared in all { listed.push(shared.summary) }
    } else if found is :keys(_) {
      var values = List<read T>()
      for shared in all { values.push(shared.value()) }
      arguments.search<T>(values, edit found)
    }
  }
}
