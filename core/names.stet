// A choice's full name is the names of the scopes around it and then its own, with a slash between
// them, as in "north/village 2/size". The empty name stands for the whole run.

// How many parts a full name can have. Each part takes room on the stack, and an edit can make a
// recursive procedure endless, which should fail that edit and not crash the program.
pub const max_parts = 1000

pub fn is_part(name: Str) -> Bool { not name.is_empty() and not name.has('/') }

pub fn join(scope: Str, part: Str) -> Text {
  if scope.is_empty() { part } else { "{scope}/{part}" }
}

pub fn split(name: Str) -> List<Str> {
  if name.is_empty() { [] } else { name.split('/').list() }
}

// Whether `outer` is this name, or that of a scope around it.
pub fn is_within(name: Str, outer: Str) -> Bool {
  outer.is_empty()
    or (name.strip_prefix(outer) is some(rest) and (rest.is_empty() or rest.starts_with("/")))
}
