// What a section remembers, so that a replay can skip it. The sections of one run return different
// types, so a memo has to hold its call and its result in forms that don't mention the type.
import bytes { Anywhere, Bytes }

// Stands for a stored function and its arguments. Two are equal just when those are.
pub type Call { wrapper: fn(()) }

pub type Memo { call: Call, result: Frozen<List<u8>> }

pub fn Call.of<F: Owned + Copy + Equal>(take function: F) -> Call {
  Call { wrapper: hold(_, Frozen.of(function)) }
}

// This is never called. Storing it with an argument is what hides that argument's type.
fn hold<F: Owned>(_: (), _function: Frozen<F>) {}

// Returns none if the result wouldn't read back as it is, as when its type skips a field. The
// section then runs on every replay, which is slower but right.
pub fn Memo.of<T: Bytes<Anywhere> + Owned + Equal>(take call: Call, result: T) -> Memo? {
  var encoded = List<u8>()
  bytes.encode_deep_to(result, edit encoded) catch TooDeep {} { return none }
  if (try bytes.try_decode<T>(encoded)) != result { return none }
  Memo { call, result: Frozen.of(encoded) }
}

// Returns the remembered result, if it came from the same call.
pub fn Memo.recall<T: Bytes<Anywhere> + Owned>(self, call: Call) -> T? {
  if call != @call { return none }
  bytes.try_decode<T>(@result) else panic("a memo's result read back when it was made")
}
