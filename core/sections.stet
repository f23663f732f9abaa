// Sections, which a replay may skip. `result_if_skipped` has every condition for that.
part of scopes

// Like `group`, but a replay skips it, and returns its earlier result, if it's given the same
// function and no choice inside it is to change.
//
// `body` is a function's name. It can't be a closure, or a call such as `village(_, climate)`, so
// it can't depend on anything that the replay doesn't compare. To pass it something, use
// `section_with`.
pub fn Scope.section<T: Bytes<Anywhere> + Owned + Equal>(
  edit self,
  name: Str,
  take body: fn(edit Scope) -> T fails Problem,
) -> T fails Problem {
  @run_section(name, body, (), (edit inner) => body(edit inner))
}

// A section whose function takes an argument, as in `section_with("north", village, climate)`. It's
// skipped only if the argument is exactly the same too. For several, pass a tuple or a record.
pub fn Scope.section_with<A: Argument + Owned + Copy, T: Bytes<Anywhere> + Owned + Equal>(
  edit self,
  name: Str,
  take body: fn(edit Scope, A) -> T fails Problem,
  take argument: A,
) -> T fails Problem {
  @run_section(name, body, argument, (edit inner) => body(edit inner, argument))
}

fn Scope.run_section<F: Owned + Copy + Equal + Shown, A: Argument + Owned, T: Bytes<Anywhere> + Owned + Equal>(
  edit self,
  name: Str,
  take function: F,
  take argument: A,
  body: fn(edit Scope) -> T fails Problem,
) -> T fails Problem {
  var inner = @open(name)
  call = inner.call_of(function, argument) else fail @note_problem(name, :stored_arguments)
  if inner.result_if_skipped<T>(call) is some(result) {
    @made[name] = :inner(inner.plan.carried_over())

    // Nothing ran, so only the labeler has anything new.
    @progress.labeler = take inner.progress.labeler
    return result
  }

  @progress.ran.push(inner.path)
  inner.made.reserve(@likely_size(inner))
  var result = body(edit inner) catch problem {
    @close(name, inner)
    fail problem
  }

  @close(name, inner, Memo.of(call, edit result))
  result
}

// The next two are called on the section's own scope, which has just been opened. If they were
// inline, each level of a recursion would take more stack, and Wasm has little.

// Returns none if the function has stored arguments.
fn Scope.call_of<F: Owned + Equal + Shown, A: Argument + Owned>(
  edit self,
  take function: F,
  take argument: A,
) -> Call? {
  if memos.has_stored_arguments(function) { return none }

  shared = @progress.labeler.label_all(arguments.summaries_in(argument), @plan.earlier.memo)
  Call.of(function, argument, shared)
}

// Returns the section's earlier result, or none if it has to run.
fn Scope.result_if_skipped<T: Bytes<Anywhere> + Owned>(self, call: Call) -> T? {
  // A move has a question about a choice inside it, which only running it can answer.
  if @probe.has_rivals() { return none }

  // The edit may give a choice inside it a new value. Locking and unlocking don't count.
  if @plan.changes_values() { return none }

  // It has no memo if it's new, if the run was just loaded, or if last time it failed or returned
  // something that doesn't read back from bytes.
  memo = try @plan.earlier.memo

  // It's given another function, or an argument that it could tell from the last one.
  if not memo.is_for(call) { return none }

  some(memo.recall<T>())
}
