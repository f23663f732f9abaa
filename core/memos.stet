// What a section remembers, so that a replay can skip it. The sections of one run return different
// types, so a memo has to hold its call and its result in forms that don't mention the type.
import bytes { Anywhere, Bytes }

import ./arguments { Argument, Hidden, Summary }

// Stands for a function and its argument. Two are equal just when no section could tell them apart.
// A plain argument is compared part by part (arguments.stet), and one that holds a Shared by its
// summaries (sharing.stet).
pub type Call { shared: List<Labeled>, hidden: Hidden }

pub type Memo { call: Call, result: Frozen<List<u8>> }

// The summary of a Shared, as a call holds it. The label comes first, so that `==` stops there if
// it differs. A new call gets the same label as the last one if its summary is equal (labels.stet).
pub data Labeled { label: Label, summary: Frozen<Summary> }

// The version of the run that first had a summary, and its number in that run.
pub type Label = (Int, Int)

pub fn Labeled.has_keys(self) -> Bool { not @summary.keys.is_empty() }

// Whether a function has arguments stored in it, as `village(_, climate)` does. Those can only be
// compared by `==`, which isn't exact, so it mustn't be made into a Call.
pub fn has_stored_arguments<F: Shown>(function: F) -> Bool {
  // Stet prints each stored argument as `…`, and has no other way to ask about them.
  "{function}".contains("…")
}

// `shared` stands for the Shareds in the argument, in order.
pub fn Call.of<F: Owned + Equal, A: Argument + Owned>(
  take function: F,
  take argument: A,
  take shared: List<Labeled>,
) -> Call {
  if shared.is_empty() {
    return Call { shared, hidden: Hidden.of((function, Exactly { argument })) }
  }

  // A run never holds a Shared, or it would gain a copy whenever one that's made afresh is passed.
  Call { shared, hidden: Hidden.of((function, arguments.outer_summary_of(argument))) }
}

type Exactly<A: Argument + Owned> { argument: A }

Exactly<A> is Equal {
  fn equals(self, other: Self) -> Bool { arguments.are_same(@argument, other.argument) }
}

// Returns none if the result wouldn't read back as an equal value, as when its type skips a field.
// The section then runs on every replay, which is slower but right.
//
// Otherwise this replaces `result` with what reads back. `==` can miss a loss, such as the sign of
// a zero in a skipped field, and a section has to give the same whether it runs or is skipped.
pub fn Memo.of<T: Bytes<Anywhere> + Owned + Equal>(take call: Call, edit result: T) -> Memo? {
  var encoded = List<u8>()
  bytes.encode_deep_to(result, edit encoded) catch TooDeep {} { return none }
  read_back = try bytes.try_decode<T>(encoded)
  if read_back != result { return none }
  result = read_back
  Memo { call, result: Frozen.of(encoded) }
}

// The summaries of the Shareds that the section was given.
pub fn Memo.shared(self) -> [Labeled] { @call.shared }

pub fn Memo.has_keys(self) -> Bool { @call.shared.any(labeled => labeled.has_keys()) }

pub fn Memo.is_for(self, call: Call) -> Bool { call == @call }

// `T` has to be what the call's function returns.
pub fn Memo.recall<T: Bytes<Anywhere> + Owned>(self) -> T {
  bytes.try_decode<T>(@result) else panic("a memo's result read back when it was made")
}
