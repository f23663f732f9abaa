// What a choice is, as callers see it.

pub type Value = int(Int) | float(F64) | bool(Bool) | text(Text)

Value is Shown {
  fn text(self) -> Text {
    match self {
      :int(n) => "{n}"
      :float(x) => "{x}"
      :bool(b) => "{b}"
      :text(text) => text
    }
  }
}

// One choice of a run, under its full name.
pub data Choice { name: Text, value: Value, is_locked: Bool = false }
