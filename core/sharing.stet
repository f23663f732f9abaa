// Lets many sections have one large argument.
import ./arguments { Argument }

// A value that can't change, and whose copies cost next to nothing.
pub type Shared<T: Owned> { frozen: Frozen<T> }

pub fn Shared.of<T: Argument + Owned>(take value: T) -> Shared<T> {
  Shared { frozen: Frozen.of(value) }
}

pub fn Shared.value(self) -> read T { @frozen.value }

Shared<T: Equal> is Equal {
  fn equals(self, other: Self) -> Bool { @frozen == other.frozen }
}

pub Shared<T: Argument> is Argument {
  fn is_same(self, other: Self) -> Bool { arguments.are_same(@frozen, other.frozen) }
}
