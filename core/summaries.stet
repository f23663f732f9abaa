// Stands for the contents of a Shared, so that two can be compared without reading their values.
import sha256 { Sha256 }

// A key of a Map or a Set may be of a type that this package can compare but can't read, so it
// can't be hashed. `keys` has those, in a list for each part of the value, and `hash` covers the
// rest.
pub data Summary { hash: [u8; 32], keys: List<Hidden> }

// A value whose type is hidden. All that can be done with it is `==`.
pub type Hidden { wrapper: fn(()) }

pub fn Hidden.of<T: Owned + Equal>(take value: T) -> Hidden {
  Hidden { wrapper: hold(_, Frozen.of(value)) }
}

// This is never called. Storing it with an argument is what hides that argument's type.
fn hold<T: Owned>(_: (), _held: Frozen<T>) {}

pub fn add_int(edit hash: Sha256, n: Int) { hash.add(u64.wrap(n).le_bytes()) }
