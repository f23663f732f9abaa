# Notes

## Rules that must always hold

### Edits
1. Replaying a run that I haven't edited gives me the same result, and uses no new random numbers.
2. A choice that I didn't touch keeps its value whenever it's reached and still allowed.
3. A choice that I locked never changes or disappears, in an edit or a move, whatever my procedure does. If an edit makes it impossible, the edit fails and names it.
4. A choice that I set gets that value, or the edit fails and names it. No choice ever has a value that my procedure doesn't allow.
5. A choice that I vary never comes back with the value that it had, unless a later step of mine sets or redraws it.
6. Redrawing a group or a section and then locking it gives me the same run in one edit as in two.
7. I'm told exactly which choices were added and dropped, and the undo gives me back the run that I had.
8. An edit that fails costs me nothing: my run and my random numbers are as they were.

### Sections and shared values
9. Only the sections that depend on my edit run again. Neither skipping the others nor sharing a value ever changes a result.
10. Editing a run again and again never piles up copies of a shared value. That has one limit: among `Shared`s that differ only in their keys, a replay looks for an older copy of at most 100, and may keep another copy of the keys of any more. It never keeps the rest of their contents.

### Probabilities and moves
11. A run's log probabilities are exactly the same whichever edits led to it, and whichever sections were skipped.
12. Moves have no bias, whether I make them in a fixed order or a random one: in the long run, each run that they can reach turns up in proportion to its probability, given my observations and locked choices.

### Proofs
13. I can install the package into a new project, as README.md says, and nothing is reported as unproved.
14. What README.md calls proved is proved, for the procedures that it says.

## Other rules

### Choices
- A choice whose distribution changes keeps its value, however unlikely that has become, as long as it's possible.
- A value of another kind isn't allowed, so a float choice can't be set to `:int(3)`.
- Parameters that allow no value, such as an empty range or a negative weight, fail the run and name the choice. So does a custom `draw` that returns none, or a value that isn't allowed. That goes for a varied choice too.
- A normal choice whose draw overflows is drawn again.
- A dropped choice that a later edit reaches again is drawn afresh.

### Steps
- A lock, an unlock or a redraw that names nothing in the run or in an earlier step fails the edit, so that a typo isn't ignored. That includes a choice that the edit is about to add.
- Setting a name that no choice has, such as an observation's, fails with `:set_not_reached`.
- If an edit turns a group into a choice of the same name, or the reverse, a step with that name means the choice, once the run or an earlier step has it. So unlock such a group before setting the choice.
- To a vary, 0.0 and -0.0 are one value, and so are all NaNs.
- Varying a choice that isn't in the run, but that an earlier step sets, has no value to leave out, so it's a redraw.

### Locks
- Setting a locked choice to another value, or redrawing it by its own name, fails unless an earlier step unlocks it. A lock that comes after such a step locks the new value.
- The added choices that a wide lock covers include one that a later step adds by setting it. A choice that wide locks hold can only be dropped if each group or section that they name is reached, and a wide redraw freed it. A redraw by its own name doesn't free it.

### Undoing, saving and changing the procedure
- An undo brings back a dropped choice's old value and lock. It's an ordinary edit, so it fails if a lock that was added since is in its way.
- A replay may be given another procedure, or other data. Choices are matched by name, and the undo then needs the earlier procedure.
- A saved run has only its choices and locks, so the first replay after loading runs every section, and its steps can't name a group or a section that has no choices.

### Failures
- A procedure can catch its own failures and rejections, and the choices that led to them stay in the run. Catching any other problem doesn't save the run, which reports the first one, however often it goes too deep afterward.
- `:swapped_scope` names the group or section that ended with another `Scope`, or `""` for the procedure. It's reported in place of any failure of that body, but an earlier problem in a scope around it comes first.
- A `Scope` that's swapped back in time is no problem. A swap that goes unnoticed can hide a problem that was caught.

### Which sections run
- The procedure itself always runs, and so does each section around one whose choice is edited. Locking and unlocking run no section.
- A section isn't skipped if it failed, or if its result doesn't read back from bytes as an equal value, as when it holds a NaN or nests over 256 levels deep.

### What sharing costs
- A replay pays for a `Shared`'s keys in each section, and not just once, in three odd cases: it has two `Shared`s that differ at most in a late key, it goes back and forth among over 100 that differ only in their keys, or the value is a tree that has a Map or a Set in each node and its children in separate fields.
- A replay that passes a section a new `Shared` with keys looks through the run's other such sections for an equal one, so as not to keep those keys twice. That takes time by their number, even if they're skipped.
- A `Shared` that holds another has its own copy of the inner one's keys.

### Minus infinity
- A log probability or a total that's too far below zero for a float is minus infinity, and doesn't fail the run. A move doesn't count a total that's minus infinity only because its sum overflowed.
- A total that includes minus infinity is minus infinity, unless it's unknown.
- An observed value that a custom distribution doesn't allow has minus infinity, even if the distribution supplies no log probability.

### Moves
- A move looks for its proposal's name in the unedited replay. An unknown log probability there, even an observation's, fails it before anything else is looked at, and the first one is named.
- A move goes by a `Problem`'s reason to tell whether its proposal is ruled out. So it also refuses if an observation's parameters make no sense, or if the procedure passes on such a problem from a second run.
- A nudge that overflows is out of range.
- A move that varies a float refuses if its first draw repeats the value, since a density doesn't say how likely that is. Neither that nor the refusal of one vary in 16 applies to a proposal that has fewer minus infinities.
- An accepted move's `ran` has the sections that ran in the unedited replay, and then any others that ran for the proposal.

### Exact floats
- If a locked or an observed float has an exact value in one run and is in a range in the other, a move counts it by its log probability in each.
- A custom float that supplies a log probability has its `allows` asked about the floats next to its value too, whether it's chosen or observed.
