// What an edit is, and what it asks of a single choice.
import bytes { Bytes }
import json { Json }

import ./choices { Value }
import ./problems { Reason }
import ./tree { Pick }

// An edit is a list of steps, which apply in order. Each has the full name of a choice. All but
// `set` and `vary` may name a group or a section instead, or "" for the whole run. Such a step is
// wide, and applies to each choice inside what it names.
pub type Step =
  // The choice has to be reached with this value. It needn't be in the run yet.
  | set(Text, Value)
  // From now on the choice has to be reached with the value that it has, or that this edit gives
  // it. A wide lock that follows any set, vary or redraw also locks the choices that the edit adds,
  // and lets it drop those that a wide redraw has freed.
  | lock(Text)
  | unlock(Text)
  // Draws the choice again. In a group or a section, this passes over the locked ones.
  | redraw(Text)
  // Draws the choice again, leaving out the value that it has in the run that's being edited.
  | vary(Text)

Step is Json, Bytes

// `vary` holds the value to leave out.
pub type Want = keep(Value) | set(Value) | redraw | vary(Value)

// What a replay is asked to do with one choice.
pub data Wish {
  want: Want,
  is_locked: Bool = false,
  // The distance to the nearest thing that one of its locks named. A lock from an earlier edit
  // has 0.
  lock_distance: Distance = 0,
  // Whether a wide redraw has freed it from its old value.
  is_freed: Bool = false,
}

// How far up from a choice something is: 0 for the choice itself, 1 for its scope, and so on.
pub type Distance = Int

pub fn farther(distance: Distance) -> Distance {
  distance.checked_add(1) else panic("a name has at most `max_parts` parts")
}

// The wish for a choice that no step has touched.
pub fn Wish.to_keep(pick: Pick) -> Wish {
  Wish { want: :keep(pick.value), is_locked: pick.is_locked }
}

pub fn Step.name(self) -> Str {
  match self {
    :set(name, _) | :lock(name) | :unlock(name) | :redraw(name) | :vary(name) => name
  }
}

pub fn Wish.value(self) -> Value? {
  match @want {
    :keep(value) | :set(value) => value
    :redraw | :vary(_) => none
  }
}

pub fn Wish.is_for(self, value: Value) -> Bool {
  @value() is some(wanted) and wanted.is_same(value)
}

// Returns the wish as a step leaves it, or none if a lock is in the way. `distance` is to what the
// step names. Only a vary needs `earlier`, the choice's value in the earlier run.
pub fn Wish.after(self, step: Step, distance: Distance = 0, earlier: Value? = none) -> Wish? {
  // Nothing but an unlock takes a lock off, or changes the value under it.
  claim if @is_locked and step is not :unlock(_) and result is some(next) {
    next.is_locked and identical(next.value(), @value())
  }

  claim if not @is_locked or step is :lock(_) | :unlock(_) { result is not none }
  claim if result is some(next) {
    match step {
      :set(_, value) => identical(next.want, :set(value)) and next.is_locked == @is_locked
      :lock(_) => identical(next.want, @want) and next.is_locked
      :unlock(_) => identical(next.want, @want) and not next.is_locked
      :redraw(_) => next.want is :redraw and not next.is_locked
      :vary(_) => not next.is_locked and match earlier {
        some(value) => identical(next.want, :vary(value))
        none => next.want is :redraw
      }
    }
  }

  match step {
    :lock(_) => {
      lock_distance = if @is_locked { min(@lock_distance, distance) } else { distance }
      Wish { ..self, is_locked: true, lock_distance }
    }
    :unlock(_) => Wish { ..self, is_locked: false }
    :redraw(_) | :vary(_) => if @is_locked {
      none
    } else {
      want: Want = if step is :vary(_) and earlier is some(value) { :vary(value) } else { :redraw }
      Wish { want, is_freed: @is_freed or distance > 0 }
    }
    :set(_, value) => if @is_locked and not @is_for(value) {
      none
    } else {
      Wish { ..self, want: :set(value) }
    }
  }
}

// Why the edit fails if the wished-for value isn't allowed. With none, another is drawn.
pub fn Wish.if_not_allowed(self) -> Reason? {
  if @want is :set(_) { :set_not_allowed } else if @is_locked { :locked_not_allowed } else { none }
}

// Why the edit fails if the choice isn't reached. With none, it's dropped. `unreached` is how many
// of the scopes around it aren't reached either.
pub fn Wish.if_not_reached(self, unreached: Distance) -> Reason? {
  // A freed choice's locks only ask that what they named is reached.
  if @want is :redraw | :vary(_) and @is_freed and @lock_distance > unreached { return none }
  if @want is :set(_) { :set_not_reached } else if @is_locked { :locked_not_reached } else { none }
}

pub fn Wish.binds(self) -> Bool { @is_locked or @want is :set(_) | :vary(_) }

// Why the edit fails, given what a replay made of a choice that's locked, set or varied.
pub fn Wish.refusal(self, made: Pick?, unreached: Distance) -> Reason? {
  pick = made else return @if_not_reached(unreached)

  // A scope follows its own plan, so only another run's could have made anything else.
  is_granted = pick.is_locked == @is_locked and match @want {
    :keep(value) | :set(value) => value.is_same(pick.value)
    :redraw => true
    :vary(unwanted) => not unwanted.is_like(pick.value)
  }

  if is_granted { none } else { :swapped_scope }
}
