// What a choice is, as callers see it.
import bytes { Bytes }
import json { Json }

pub type Value = int(Int) | float(F64) | bool(Bool) | text(Text)

Value is Json, Bytes

Value is Shown {
  fn text(self) -> Text {
    match self {
      :int(n) => "{n}"
      :float(x) => "{x}"
      :bool(b) => "{b}"
      :text(text) => text
    }
  }
}

// Unlike `==`, this tells 0.0 from -0.0, as a procedure can.
pub fn Value.is_same(self, other: Value) -> Bool {
  claim if result { identical(self, other) }
  claim if identical(self, other) and self == other { result }

  if self is :float(x) and other is :float(y) { x.bits() == y.bits() } else { self == other }
}

// One choice of a run, under its full name.
pub data Choice { name: Text, value: Value, is_locked: Bool = false }

Choice is Json, Bytes

Choice is Shown {
  fn text(self) -> Text {
    "{@name} = {@value}{if @is_locked { " (locked)" } else { "" }}"
  }
}
