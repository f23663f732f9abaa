# Notes

## Rules that must always hold
1. Replaying a run that I haven't edited gives me the same result, and uses no new random numbers.
2. A choice that I didn't touch keeps its value whenever it's reached and still allowed.
3. A choice that I locked never changes or disappears. If it becomes impossible, the edit fails and names it.
4. A choice that I set gets that value, or the edit fails and names it. No choice ever has a value that my procedure doesn't allow.
5. I'm told exactly which choices were added and dropped, and the undo gives me back the run that I had.
6. Only the sections that depend on my edit run again, and skipping the others never changes the result.
7. An edit that fails costs me nothing: my run and my random numbers are as they were.
8. I can install the package into a new project, as README.md says, and nothing is reported as unproved.
9. What README.md calls proved is proved, for the procedures that it says.
10. Redrawing a group or a section and then locking it gives me the same run in one edit as in two.
11. Sharing a value never changes a result.
12. No procedure can lose my lock without the edit failing.
13. A run's log probabilities are exactly the same whichever edits led to it, and whichever sections were skipped.
14. Moves have no bias, whether I make them in a fixed order or a random one: in the long run, each run that they can reach turns up in proportion to its probability, given my observations and locked choices.
15. No move changes or loses a locked choice.
16. A choice that I vary never comes back with the value that it had, unless a later step of mine sets or redraws it.
17. Editing a run again and again never piles up copies of a shared value. That has one limit: among `Shared`s that differ only in their keys, a replay looks for an older copy of at most 100, and may keep another copy of the keys of any more. It never keeps the rest of their contents.

## Other rules
- A section that's given a function with arguments stored in it, as in `section(name, village(_, climate))`, fails the run with `:stored_arguments`. The message says to write `section_with(name, village, climate)`.
- A locked choice that the procedure no longer reaches fails the edit, unless that edit unlocks it, or freed it before locking it, as README.md says.
- If several wide locks hold a freed choice, each group or section that they name has to be reached.
- A choice that's redrawn only by its own name, and then held by a wide lock, has to be reached.
- A dropped choice that a later edit reaches again is drawn afresh. Undoing the edit that dropped it brings back its old value and lock.
- The caller passes in the random numbers, as a `random.Rng`. The package has no randomness of its own.
- Setting a locked choice to another value, or redrawing it by its own name, fails unless an earlier step unlocks it.
- A wide lock that locks the choices which its edit adds also locks one that a later step adds by setting it.
- A lock after a set or a redraw in the same edit locks the new value.
- A lock, an unlock or a redraw that names nothing in the run or in an earlier step fails the edit, so that a typo isn't ignored. That includes a choice that the edit is about to add.
- If an edit turns a group into a choice of the same name, or the reverse, a step with that name means the choice, once the run or an earlier step has it. So unlock such a group before setting the choice.
- A redraw may give the same value again.
- To a vary, 0.0 and -0.0 are one value, and so are all NaNs.
- Varying a choice that isn't in the run, but that an earlier step sets, has no value to leave out, so it's a redraw.
- A varied choice whose parameters allow no value, or whose custom `draw` returns none or a value that isn't allowed, fails as a redrawn one does.
- A value of another kind isn't allowed, so a float choice can't be set to `:int(3)`.
- A choice whose distribution changes keeps its value, however unlikely that has become, as long as it's possible.
- Parameters that allow no value, such as an empty range or a negative weight, fail the run and name the choice.
- A normal choice whose draw overflows is drawn again.
- A procedure can catch its own failures and rejections, and the choices that led to them stay in the run. Catching any other problem doesn't save the run.
- `:swapped_scope` names the group or section that ended with another `Scope`, or `""` for the procedure. It's reported in place of any failure of that body, but an earlier problem in a scope around it comes first. A `Scope` that's swapped back in time is no problem. A swap that goes unnoticed can hide a problem that was caught.
- The procedure itself always runs, and so does each section around one whose choice is edited. Locking and unlocking run no section.
- A section that failed, or whose result doesn't read back from bytes as an equal value (it holds a NaN, say, or nests over 256 levels deep), isn't skipped. Any other returns its result as it reads back, even when it runs.
- A replay pays for a `Shared`'s keys in each section, and not just once, in three odd cases: it has two `Shared`s that differ at most in a late key, it goes back and forth among over 100 that differ only in their keys, or the value is a tree that has a Map or a Set in each node and its children in separate fields.
- A `Shared` that holds another has its own copy of the inner one's keys.
- A replay that passes a section a new `Shared` with keys looks through the run's other such sections for an equal one, so as not to keep those keys twice. That takes time by their number, even if they're skipped.
- A replay may be given another procedure, or other data. Choices are matched by name, and the undo then needs the earlier procedure.
- An undo is an ordinary edit, so it fails if a lock that was added since is in its way.
- A saved run has only its choices and locks, so the first replay after loading runs every section, and its steps can't name a group or a section that has no choices.
- A full name has at most 1,000 parts. The spec gives no such limit, but each part takes stack, and an edit that makes a recursion endless should fail and not crash.
- Once a run has gone too deep 1,000 times, its later groups and sections fail with `:too_deep` without running. The run still reports its first problem. So a loop that tries sections until one succeeds, catching every failure, never ends after that. One that catches only rejections does.
- A log probability or a total that's too far below zero for a float is minus infinity, and doesn't fail the run. A total that includes minus infinity is minus infinity, unless it's unknown.
- A total that's minus infinity only because its sum overflowed doesn't make a run impossible to a move.
- An observed value that a custom distribution doesn't allow has minus infinity, even if the distribution supplies no log probability.
- Setting an observation fails with `:set_not_reached`, as for any name that no choice has.
- A move looks for its proposal's name in the unedited replay. An unknown log probability there, even an observation's, fails it before anything else is looked at, and the first one is named.
- A move tells an impossible proposal by the `Problem`'s reason, so it also refuses if the procedure passes on such a problem from a second run.
- A move refuses a proposal that gives an observation senseless parameters, as it does for a choice.
- If a locked or an observed float has an exact value in one run and is in a range in the other, a move counts it by its log probability, as it does any other.
- A custom float that supplies a log probability has its `allows` asked about the floats next to its value too, whether it's chosen or observed.
- A nudge that overflows is out of range.
- A move that varies a float refuses if its first draw repeats the value, unless the proposal has fewer minus infinities. A density doesn't say how likely a repeat is, so accepting a later draw would break rule 14.
- The one vary in 16 that a move refuses is never one that leads to fewer minus infinities.
- An accepted move's `ran` has the sections that ran in the unedited replay, and then any others that ran for the proposal.
