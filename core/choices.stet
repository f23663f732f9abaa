// What a choice is, as callers see it.
import bytes { Bytes }
import json { Json }

pub type Value = int(Int) | float(F64) | bool(Bool) | text(Text)

Value is Json, Bytes

Value is Shown {
  fn text(self) -> Text {
    match self {
      :int(n) => "{n}"
      :float(x) => "{x}"
      :bool(b) => "{b}"
      :text(text) => text
    }
  }
}

// Unlike `==`, this tells 0.0 from -0.0, as a procedure can.
pub fn Value.is_same(self, other: Value) -> Bool {
  claim if result { identical(self, other) }
  claim if identical(self, other) and self == other { result }

  if self is :float(x) and other is :float(y) { x.bits() == y.bits() } else { self == other }
}

// Whether two values are too alike for one to be a variation of the other. The two zeros are, or a
// normal with no deviation could pass from one to the other.
pub fn Value.is_like(self, other: Value) -> Bool {
  claim result or @differs_from(other)

  self == other or (self is :float(x) and other is :float(y) and x.is_nan() and y.is_nan())
}

// `!=` alone is true of a NaN and itself, and `identical` alone tells the two zeros apart.
pub spec fn Value.differs_from(self, other: Value) -> Bool {
  self != other and not identical(self, other)
}

// One choice of a run, under its full name.
pub data Choice { name: Text, value: Value, is_locked: Bool = false }

Choice is Json, Bytes

Choice is Shown {
  fn text(self) -> Text {
    "{@name} = {@value}{if @is_locked { " (locked)" } else { "" }}"
  }
}
