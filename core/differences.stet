// Compares a run with the one that it was replayed from, and works out the edit that leads back.
import ./choices { Choice, Value }
import ./edits { Step, Wish }
import ./names
import ./tree { Node, Pick }

// A choice that's in both runs, with different values.
pub data Change { name: Text, before: Value, after: Value }

pub data Difference {
  added: List<Choice> = [],
  dropped: List<Choice> = [],
  changed: List<Change> = [],
  undo: List<Step> = [],
}

// If it took two replays to get from `before` to `after`, `via` is what the first one made.
pub fn between(before: Node, after: Node, via: Frozen<Node>? = none) -> Difference {
  var difference = Difference {}
  difference.add_scope("", before, after, via)
  difference
}

// allow(may-not-terminate): each call goes one part deeper, and a name has at most `max_parts`.
fn Difference.add_scope(edit self, path: Str, before: Node, after: Node, via: Frozen<Node>?) {
  // A scope that one replay drops and the next adds again may have its old version by chance.
  if after.is_shared_with(before) and via?.is_shared_with(before) != false { return }

  for name, entry in after.entries {
    match entry {
      :pick(pick, _) => @add_choice(path, name, before.pick(name), pick)
      :observation(_) => {}
      :inner(node) => @add_scope(
        names.join(path, name),
        before.inner_or_empty(name),
        node,
        via?.inner_or_empty(name),
      )
    }
  }

  for name, entry in before.entries {
    match entry {
      :pick(pick, _) => if after.pick(name) is none { @add_choice(path, name, pick, none) }
      :observation(_) => {}
      :inner(node) => if after.inner(name) is none {
        @add_scope(names.join(path, name), node, Node {}, none)
      }
    }
  }
}

fn Difference.add_choice(edit self, path: Str, part: Str, before: Pick?, after: Pick?) {
  if before is some(was) and after is some(now) and was.is_same(now) { return }

  name = names.join(path, part)
  match (before, after) {
    (none, some(now)) => @added.push(now.named(name))
    (some(was), none) => @dropped.push(was.named(name))
    (some(was), some(now)) if not was.value.is_same(now.value) =>
      @changed.push(Change { name, before: was.value, after: now.value })
    else => {}
  }

  @undo.append(steps_back(name, before, after))
}

// The steps that put one choice back. One that was added needs no step of its own to drop it,
// since the procedure stops reaching it once the others are back. But it mustn't be locked.
fn steps_back(name: Str, before: Pick?, after: Pick?) -> List<Step> {
  spec start = if after is some(now) { Wish.to_keep(now) } else { Wish { want: :redraw } }

  claim every step in result { step.name() == name }
  claim wish_after(start, result) is some(wish) and match before {
    some(was) => identical(wish.value(), some(was.value)) and wish.is_locked == was.is_locked
    none => every unreached: Int { wish.if_not_reached(unreached) is none }
  }

  was_locked = before?.is_locked else false
  is_locked = after?.is_locked else false
  var steps = List<Step>()
  if before is some(was) and not (after is some(now) and now.value.is_same(was.value)) {
    if is_locked { steps.push(:unlock(name)) }
    steps.push(:set(name, was.value))
    if was_locked { steps.push(:lock(name)) }
  } else if was_locked != is_locked {
    steps.push(if was_locked { :lock(name) } else { :unlock(name) })
  }

  steps
}

spec fn wish_after(start: Wish, steps: [Step]) -> Wish? {
  last = steps.last() else return start
  (try wish_after(start, steps[..steps.size - 1])).after(last)
}
