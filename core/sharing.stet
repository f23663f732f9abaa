// Lets many sections have one large argument, by comparing a summary in place of its contents.
part of arguments

// A value that can't change. It's read once, when it's made, and after that it costs next to
// nothing to copy, or to compare as a section's argument.
pub type Shared<T: Owned> { frozen: Frozen<T>, summary: Frozen<Summary> }

pub fn Shared.of<T: Argument + Owned>(take value: T) -> Shared<T> {
  summary = Frozen.of(summarize(value, :all_keys))
  Shared { frozen: Frozen.of(value), summary }
}

pub fn Shared.value(self) -> read T { @frozen.value }

Shared<T: Equal> is Equal {
  fn equals(self, other: Self) -> Bool { @frozen == other.frozen }
}

pub Shared<T: Argument> is Argument {
  fn is_same(self, other: Self) -> Bool { @summary == other.summary }

  fn add_to(self, edit hash: Sha256) { hash.add(@summary.hash) }

  fn search_parts(all: [read Self], aim: Aim, edit found: Found) {
    match aim {
      :all_keys => {
        var values = List<read T>()
        for shared in all { values.push(shared.value()) }
        search<T>(values, aim, edit found)
      }
      :outer_keys => {}
      :summaries => {
        for shared in all { found.summaries.push(shared.summary) }
      }
    }
  }
}

// Stands for a value, so that two can be compared without reading them. A key of a Map or a Set may
// be of a type that this package can compare but can't read, so it can't be hashed. `keys` has
// those, in a list for each part of the value, and `hash` covers the rest.
pub data Summary { hash: [u8; 32], keys: List<Hidden> }

// Stands for all of a value but the keys inside its Shareds, and so takes no time to read those.
pub fn outer_summary_of<A: Argument>(value: A) -> Summary { summarize(value, :outer_keys) }

pub fn summaries_in<A: Argument>(value: A) -> List<Frozen<Summary>> {
  // Every section's call asks this, and most can be answered from the type.
  if not A.facts.leads_to<Summarized>() { return [] }

  var found = Found {}
  search<A>([value], :summaries, edit found)
  found.summaries
}

fn summarize<A: Argument>(value: A, which_keys: Aim) -> Summary {
  var hash = Sha256(), found = Found {}
  value.add_to(edit hash)
  search<A>([value], which_keys, edit found)
  Summary { hash: hash.digest(), keys: found.keys }
}

fn add_int(edit hash: Sha256, n: Int) { hash.add(u64.wrap(n).le_bytes()) }

// What a search of a value's parts looks for.
type Aim =
  // The keys of every Map and Set.
  | all_keys
  // The same, but only outside any Shared.
  | outer_keys
  // The summary of every Shared that isn't inside another.
  | summaries

data Found { keys: List<Hidden> = [], summaries: List<Frozen<Summary>> = [] }

// This passes over values whose type can't hold what it's looking for.
fn search<A: Argument>(values: [read A], aim: Aim, edit found: Found) {
  may_find = match aim {
    :all_keys | :outer_keys => A.facts.leads_to<Keyed>()
    :summaries => A.facts.leads_to<Summarized>()
  }

  if may_find and not values.is_empty() { A.search_parts(values, aim, edit found) }
}

trait Keyed {}
trait Summarized {}

Set<K> is Keyed
Map<K, V> is Keyed
Shared<T> is Summarized
