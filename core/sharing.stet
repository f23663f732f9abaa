// Lets many sections have one large argument.
import sha256 { Sha256 }

import ./arguments { Argument }
import ./summaries { Hidden, Summary }

// A value that can't change, and whose copies cost next to nothing.
pub type Shared<T: Owned> { frozen: Frozen<T>, summary: Frozen<Summary> }

pub fn Shared.of<T: Argument + Owned>(take value: T) -> Shared<T> {
  var hash = Sha256(), keys = List<Hidden>()
  value.add_to(edit hash)
  arguments.search<T>([value], edit keys)
  Shared { frozen: Frozen.of(value), summary: Frozen.of(Summary { hash: hash.digest(), keys }) }
}

pub fn Shared.value(self) -> read T { @frozen.value }

Shared<T: Equal> is Equal {
  fn equals(self, other: Self) -> Bool { @frozen == other.frozen }
}

pub Shared<T: Argument> is Argument {
  fn is_same(self, other: Self) -> Bool { @summary == other.summary }
  fn add_to(self, edit hash: Sha256) { hash.add(@summary.hash) }

  fn find_keys(all: [read Self], edit found: List<Hidden>) {
    var values = List<read T>()
    for shared in all { values.push(shared.value()) }
    arguments.search<T>(values, edit found)
  }
}
