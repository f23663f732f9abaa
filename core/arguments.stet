// Compares the arguments of two calls of a section. `==` won't do, since it ignores things that a
// section can see, such as the order of a Map and the sign of a zero.
import type_parts { Array, Refused }

// A type whose values can be compared in everything that a section could see of them.
pub trait Argument: Equal reads {
  else "A section's argument is compared part by part. A record of yours that has private fields needs the lines `is Equal` and `is reruns.Argument \{ may read }`."

  // Working this out for a type stops the build if its line skips a field.
  internal const is_whole: Bool = true

  internal is_same(self, other: Self) -> Bool uses nothing
}

pub fn are_same<A: Argument>(a: A, b: A) -> Bool {
  // `==` is better where it's exact, since it doesn't look inside a Frozen that both share.
  if has_exact_equals<A>() { a == b } else { a.is_same(b) }
}

// `==` is exact unless it meets a blurred type, or one that may have its own test for it. If this
// were written in `are_same`, Stet wouldn't build the other branch, which refuses a skipped field.
fn has_exact_equals<A: Argument>() -> Bool {
  not A.facts.leads_to<Blurred>() and not A.facts.leads_to<Equal>()
}

// The types that have equal values which can be told apart.
trait Blurred {}

F32 is Blurred
F64 is Blurred
Set<K> is Blurred
Map<K, V> is Blurred

F32 is Argument {
  fn is_same(self, other: F32) -> Bool { @bits() == other.bits() }
}

F64 is Argument {
  fn is_same(self, other: F64) -> Bool { @bits() == other.bits() }
}

// The types that have no parts, and whose equal values can't be told apart.
trait Simple: Equal {}

Bool is Simple
Char is Simple
Text is Simple
Int is Simple
i8 is Simple
i16 is Simple
i32 is Simple
i128 is Simple
u8 is Simple
u16 is Simple
u32 is Simple
u64 is Simple
Duration is Simple
Moment is Simple

every Simple is Argument {
  fn is_same(self, other: Self) -> Bool { self == other }
}

every Decimal is Argument {
  fn is_same(self, other: Self) -> Bool { self == other }
}

every Index is Argument {
  fn is_same(self, other: Self) -> Bool { self == other }
}

List<T: Argument> is Argument {
  fn is_same(self, other: Self) -> Bool { have_same_items(self, other) }
}

Array<T: Argument, n> is Argument {
  fn is_same(self, other: Self) -> Bool { have_same_items(self, other) }
}

fn have_same_items<T: Argument>(a: [T], b: [T]) -> Bool {
  a.size == b.size and every i in 0..a.size { are_same(a[i], b[i]) }
}

Deque<T: Argument> is Argument {
  fn is_same(self, other: Self) -> Bool {
    @size == other.size and every i in 0..@size { are_same(self[i], other[i]) }
  }
}

// A key can't hold a float, a Map or a Set, so `==` is exact for it.
Set<K> is Argument {
  fn is_same(self, other: Self) -> Bool {
    @size == other.size and every i in 0..@size { @key_at(i) == other.key_at(i) }
  }
}

Map<K, V: Argument> is Argument {
  fn is_same(self, other: Self) -> Bool {
    @size == other.size and every i in 0..@size {
      @key_at(i) == other.key_at(i) and are_same(@value_at(i), other.value_at(i))
    }
  }
}

every record of Argument is Argument {
  is_whole = refuse_skips(Self.facts.skipped)

  fn is_same(self, other: Self) -> Bool {
    // A generic type's constants are only worked out where they're named.
    _ = Self.is_whole

    for part in Self {
      if not are_same(self[part], other[part]) { return false }
    }

    true
  }
}

// A section could still read a field that its type's line skips.
fn refuse_skips(skipped: [Str]) -> Bool fails Refused {
  if not skipped.is_empty() {
    fail Refused { message: "A section's argument can't skip a field." }
  }

  true
}

every wrapper of Argument is Argument {
  fn is_same(self, other: Self) -> Bool {
    for part in Self {
      if not are_same(self[part], other[part]) { return false }
    }

    true
  }
}

every variant of Argument is Argument {
  fn is_same(self, other: Self) -> Bool {
    match self {
      for case(ours) => {
        case(theirs) = other else return false
        for part in case {
          if not are_same(ours[part], theirs[part]) { return false }
        }

        true
      }
    }
  }
}
