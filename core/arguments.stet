// Compares the arguments of two calls of a section. `==` won't do, since it ignores things that a
// section can see, such as the order of a Map and the sign of a zero.
part sharing

import sha256 { Sha256 }
import type_parts { Array, Refused }

// A type whose values can be compared in everything that a section could see of them.
pub trait Argument: Equal reads {
  else "A section's argument is compared part by part. A record of yours that has private fields needs the lines `is Equal` and `is reruns.Argument \{ may read }`."

  // Working this out for a type stops the build if its line skips a field.
  internal const is_whole: Bool = true

  internal is_same(self, other: Self) -> Bool uses nothing

  // The other two members are for making a `Summary` (sharing.stet).

  // Adds all that `is_same` compares, apart from the keys of Maps and Sets. Sizes and cases come
  // first, so that no value's bytes begin with another's. The default is there so that a user who
  // writes `is_same` is told that it's private, and isn't asked for this too.
  internal add_to(self, edit _hash: Sha256) uses nothing { panic("each `is_same` has an `add_to`") }

  // Goes on with a `search`. It takes many values at once, so that a million small Sets make one
  // list of keys.
  internal search_parts(_values: [read Self], _aim: Aim, edit _found: Found) uses nothing {}
}

pub fn are_same<A: Argument>(a: A, b: A) -> Bool {
  // `==` is better where it's exact, since it doesn't look inside a Frozen that both share.
  if has_exact_equals<A>() { a == b } else { a.is_same(b) }
}

// `==` is exact unless it meets a blurred type, or one that may have its own test for it. If this
// were written in `are_same`, Stet wouldn't build the other branch, which refuses a skipped field.
fn has_exact_equals<A: Argument>() -> Bool {
  not A.facts.leads_to<Blurred>() and not A.facts.leads_to<Equal>()
}

// The types that have equal values which can be told apart.
trait Blurred {}

F32 is Blurred
F64 is Blurred
Set<K> is Blurred
Map<K, V> is Blurred

// A value whose type is hidden. All that can be done with it is `==`.
pub type Hidden { wrapper: fn(()) }

pub fn Hidden.of<T: Owned + Equal>(take value: T) -> Hidden {
  Hidden { wrapper: hold(_, Frozen.of(value)) }
}

// This is never called. Storing it with an argument is what hides that argument's type.
fn hold<T: Owned>(_: (), _held: Frozen<T>) {}

// The rest of this file makes each kind of type an Argument.

F32 is Argument {
  fn is_same(self, other: F32) -> Bool { @bits() == other.bits() }
  fn add_to(self, edit hash: Sha256) { hash.add(@bits().le_bytes()) }
}

F64 is Argument {
  fn is_same(self, other: F64) -> Bool { @bits() == other.bits() }
  fn add_to(self, edit hash: Sha256) { hash.add(@bits().le_bytes()) }
}

Text is Argument {
  fn is_same(self, other: Text) -> Bool { self == other }

  fn add_to(self, edit hash: Sha256) {
    add_int(edit hash, @size)
    hash.add(self)
  }
}

i128 is Argument {
  fn is_same(self, other: i128) -> Bool { self == other }

  fn add_to(self, edit hash: Sha256) {
    add_int(edit hash, Int.wrap(self))
    add_int(edit hash, Int.wrap(self >> 64))
  }
}

// The types that have no parts, and a different Int for each of their values.
trait Simple: Equal { code(self) -> Int uses nothing }

Bool is Simple {
  fn code(self) -> Int {
    if self { 1 } else { 0 }
  }
}

Char is Simple {
  fn code(self) -> Int { Int(self) }
}

Int is Simple {
  fn code(self) -> Int { self }
}

i8 is Simple {
  fn code(self) -> Int { self }
}

i16 is Simple {
  fn code(self) -> Int { self }
}

i32 is Simple {
  fn code(self) -> Int { self }
}

u8 is Simple {
  fn code(self) -> Int { self }
}

u16 is Simple {
  fn code(self) -> Int { self }
}

u32 is Simple {
  fn code(self) -> Int { self }
}

u64 is Simple {
  fn code(self) -> Int { Int.wrap(self) }
}

Duration is Simple {
  fn code(self) -> Int { @micros() }
}

Moment is Simple {
  fn code(self) -> Int { @micros() }
}

every Simple is Argument {
  fn is_same(self, other: Self) -> Bool { self == other }
  fn add_to(self, edit hash: Sha256) { add_int(edit hash, @code()) }
}

every Decimal is Argument {
  fn is_same(self, other: Self) -> Bool { self == other }
  fn add_to(self, edit hash: Sha256) { add_int(edit hash, @units) }
}

every Index is Argument {
  fn is_same(self, other: Self) -> Bool { self == other }
  fn add_to(self, edit hash: Sha256) { add_int(edit hash, Int(self)) }
}

List<T: Argument> is Argument {
  fn is_same(self, other: Self) -> Bool { have_same_items(self, other) }
  fn add_to(self, edit hash: Sha256) { add_items(self, edit hash) }

  fn search_parts(lists: [read Self], aim: Aim, edit found: Found) {
    var items = List<read T>()
    for list in lists {
      for item in list { items.push(item) }
    }

    search<T>(items, aim, edit found)
  }
}

Array<T: Argument, n> is Argument {
  fn is_same(self, other: Self) -> Bool { have_same_items(self, other) }
  fn add_to(self, edit hash: Sha256) { add_items(self, edit hash) }

  fn search_parts(arrays: [read Self], aim: Aim, edit found: Found) {
    var items = List<read T>()
    for array in arrays {
      for item in array { items.push(item) }
    }

    search<T>(items, aim, edit found)
  }
}

fn have_same_items<T: Argument>(a: [T], b: [T]) -> Bool {
  a.size == b.size and every i in 0..a.size { are_same(a[i], b[i]) }
}

fn add_items<T: Argument>(items: [T], edit hash: Sha256) {
  add_int(edit hash, items.size)
  for item in items { item.add_to(edit hash) }
}

Deque<T: Argument> is Argument {
  fn is_same(self, other: Self) -> Bool {
    @size == other.size and every i in 0..@size { are_same(self[i], other[i]) }
  }

  fn add_to(self, edit hash: Sha256) {
    add_int(edit hash, @size)
    for item in self { item.add_to(edit hash) }
  }

  fn search_parts(deques: [read Self], aim: Aim, edit found: Found) {
    var items = List<read T>()
    for deque in deques {
      for item in deque { items.push(item) }
    }

    search<T>(items, aim, edit found)
  }
}

// A key can't hold a float, a Map or a Set, so `==` is exact for it.
Set<K: Owned + Copy> is Argument {
  fn is_same(self, other: Self) -> Bool {
    @size == other.size and every i in 0..@size { @key_at(i) == other.key_at(i) }
  }

  fn add_to(self, edit hash: Sha256) { add_int(edit hash, @size) }

  fn search_parts(sets: [read Self], aim: Aim, edit found: Found) {
    if aim is :all_keys | :outer_keys {
      found.keys.push(Hidden.of(sets.flat_map(set => set.keys())))
    }
  }
}

Map<K: Owned + Copy, V: Argument> is Argument {
  fn is_same(self, other: Self) -> Bool {
    @size == other.size and every i in 0..@size {
      @key_at(i) == other.key_at(i) and are_same(@value_at(i), other.value_at(i))
    }
  }

  fn add_to(self, edit hash: Sha256) {
    add_int(edit hash, @size)
    for _, value in self { value.add_to(edit hash) }
  }

  fn search_parts(maps: [read Self], aim: Aim, edit found: Found) {
    if aim is :all_keys | :outer_keys {
      found.keys.push(Hidden.of(maps.flat_map(map => map.keys())))
    }

    var values = List<read V>()
    for map in maps {
      for _, value in map { values.push(value) }
    }

    search<V>(values, aim, edit found)
  }
}

every record of Argument is Argument {
  is_whole = refuse_skips(Self.facts.skipped)

  fn is_same(self, other: Self) -> Bool {
    // A generic type's constants are only worked out where they're named.
    _ = Self.is_whole

    for part in Self {
      if not are_same(self[part], other[part]) { return false }
    }

    true
  }

  fn add_to(self, edit hash: Sha256) {
    _ = Self.is_whole
    for part in Self { self[part].add_to(edit hash) }
  }

  fn search_parts(records: [read Self], aim: Aim, edit found: Found) {
    for part<F> in Self {
      var fields = List<read F>()
      for each_record in records { fields.push(each_record[part]) }
      search<F>(fields, aim, edit found)
    }
  }
}

// A section could still read a field that its type's line skips.
fn refuse_skips(skipped: [Str]) -> Bool fails Refused {
  if not skipped.is_empty() {
    fail Refused { message: "A section's argument can't skip a field." }
  }

  true
}

every wrapper of Argument is Argument {
  fn is_same(self, other: Self) -> Bool {
    for part in Self {
      if not are_same(self[part], other[part]) { return false }
    }

    true
  }

  fn add_to(self, edit hash: Sha256) {
    for part in Self { self[part].add_to(edit hash) }
  }

  fn search_parts(wrappers: [read Self], aim: Aim, edit found: Found) {
    for part<F> in Self {
      var insides = List<read F>()
      for wrapper in wrappers { insides.push(wrapper[part]) }
      search<F>(insides, aim, edit found)
    }
  }
}

every variant of Argument is Argument {
  fn is_same(self, other: Self) -> Bool {
    match self {
      for case(ours) => {
        case(theirs) = other else return false
        for part in case {
          if not are_same(ours[part], theirs[part]) { return false }
        }

        true
      }
    }
  }

  fn add_to(self, edit hash: Sha256) {
    match self {
      for case(ours) => {
        add_int(edit hash, case.index)
        for part in case { ours[part].add_to(edit hash) }
      }
    }
  }

  fn search_parts(variants: [read Self], aim: Aim, edit found: Found) {
    for case in Self {
      for part<F> in case {
        var values = List<read F>()
        for variant in variants {
          case(held) = variant else continue
          values.push(held[part])
        }

        search<F>(values, aim, edit found)
      }
    }
  }
}
