# Notes

## Open questions
- **Is a locked choice "impossible" when the procedure no longer reaches it?** We say yes, and fail the edit, since otherwise a locked village could vanish unnoticed. Unlock it in the same edit to let it go.
- **Does a dropped choice get its old value back if a later edit reaches it again?** We say no: it has left the run, and is drawn afresh. Undoing the edit that dropped it does bring it back.
- **In what form are the random numbers passed in?** As a `random.Rng`. The package has no randomness of its own.

## Rules that must always hold
1. Replaying a run that I haven't edited gives me the same result, and uses no new random numbers.
2. A choice that I didn't touch keeps its value whenever it's reached and still allowed.
3. A choice that I locked never changes or disappears. If it becomes impossible, the edit fails and names it.
4. A choice that I set gets that value, or the edit fails and names it. No choice ever has a value that my procedure doesn't allow.
5. I'm told exactly which choices were added and dropped, and the undo gives me back the run that I had.
6. Only the sections that depend on my edit run again, and skipping the others never changes the result.
7. An edit that fails costs me nothing: my run and my random numbers are as they were.
