# Notes

## Open questions
- **May `section(name, village(_, climate))` stop working?** We say yes. Stet compares a stored function's arguments only by `==`, so that form could be skipped wrongly, against rule 6. It now fails the run with `:stored_arguments`, and callers have to write `section_with(name, village, climate)`. The other way is to accept it and never skip it, which breaks no caller, but slows them without a word.
- **Is a locked choice "impossible" when the procedure no longer reaches it?** We say yes, and fail the edit, since otherwise a locked village could vanish unnoticed. Unlock it in the same edit to let it go.
- **Does a dropped choice get its old value back if a later edit reaches it again?** We say no: it has left the run, and is drawn afresh. Undoing the edit that dropped it does bring it back.
- **In what form are the random numbers passed in?** As a `random.Rng`. The package has no randomness of its own.

## Rules that must always hold
1. Replaying a run that I haven't edited gives me the same result, and uses no new random numbers.
2. A choice that I didn't touch keeps its value whenever it's reached and still allowed.
3. A choice that I locked never changes or disappears. If it becomes impossible, the edit fails and names it.
4. A choice that I set gets that value, or the edit fails and names it. No choice ever has a value that my procedure doesn't allow.
5. I'm told exactly which choices were added and dropped, and the undo gives me back the run that I had.
6. Only the sections that depend on my edit run again, and skipping the others never changes the result.
7. An edit that fails costs me nothing: my run and my random numbers are as they were.

## Other rules
- Setting a locked choice to another value, or redrawing it by its own name, fails unless an earlier step unlocks it.
- Locking a group or a section locks the choices that it has then. One that appears later isn't locked.
- A lock after a set or a redraw in the same edit locks the new value.
- A step that names nothing fails the edit, so that a typo isn't ignored.
- A redraw may give the same value again.
- A value of another kind isn't allowed, so a float choice can't be set to `:int(3)`.
- A choice whose distribution changes keeps its value, however unlikely that has become, as long as it's possible.
- Parameters that allow no value, such as an empty range or a negative weight, fail the run and name the choice.
- A procedure can catch its own failures and rejections, and the choices that led to them stay in the run. Catching any other problem doesn't save the run.
- The procedure itself always runs, and so does each section around one whose choice is edited. Locking and unlocking run no section.
- A section that failed, or whose result doesn't read back from bytes as an equal value (it holds a NaN, say), isn't skipped. Any other returns its result as it reads back, even when it runs.
- A replay may be given another procedure, or other data. Choices are matched by name, and the undo then needs the earlier procedure.
- An undo is an ordinary edit, so it fails if a lock that was added since is in its way.
- A saved run has only its choices and locks, so the first replay after loading runs every section, and its steps can't name a group or a section that has no choices.
- A full name has at most 1,000 parts. The spec gives no such limit, but each part takes stack, and an edit that makes a recursion endless should fail and not crash.
