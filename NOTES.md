# Notes

## Open questions
- **Is it enough to refuse a swap only if the two `Scope`s began differently?** If the second run replays the same run, with the same steps and the same random numbers, its `Scope` of the same name is an equal value, and a swap doesn't fail. It can't lose a lock or a set value, but it can hide a problem that was caught. Telling those apart takes a port such as Random, which every user would have to grant, and then a section couldn't start a second run.
- **Is it all right that generic code has to say more of a key?** To be an argument, a `Set<K>` or a `Map<K, V>` now needs `K: Key + Owned + Copy`, since a `Shared` copies its keys. Every real key meets that, but a generic record's line for `Argument`, or a function that passes a `Frozen<Set<K>>`, may have to add those words. We found no way to share keys without it.
- **Should a step be able to name a choice that its own edit is about to add?** In `[:set("village/houses", :int(4)), :lock("village"), :unlock("village/house 3")]`, the last step fails with `:unknown_name`, by the rule against typos below. It takes a second edit, or an earlier step that sets that house.
- **Does a choice that's redrawn only by its own name, and then held by a wide lock, have to be reached?** We say yes, since only a wide redraw is said to free one.

## Rules that must always hold
1. Replaying a run that I haven't edited gives me the same result, and uses no new random numbers.
2. A choice that I didn't touch keeps its value whenever it's reached and still allowed.
3. A choice that I locked never changes or disappears. If it becomes impossible, the edit fails and names it.
4. A choice that I set gets that value, or the edit fails and names it. No choice ever has a value that my procedure doesn't allow.
5. I'm told exactly which choices were added and dropped, and the undo gives me back the run that I had.
6. Only the sections that depend on my edit run again, and skipping the others never changes the result.
7. An edit that fails costs me nothing: my run and my random numbers are as they were.
8. I can install the package into a new project, as README.md says, and nothing is reported as unproved.
9. What README.md calls proved is proved, for the procedures that it says.
10. Redrawing a group or a section and then locking it gives me the same run in one edit as in two.
11. Sharing a value never changes a result.
12. No procedure can lose my lock without the edit failing.

## Other rules
- A section that's given a function with arguments stored in it, as in `section(name, village(_, climate))`, fails the run with `:stored_arguments`. The message says to write `section_with(name, village, climate)`.
- A locked choice that the procedure no longer reaches fails the edit, unless that edit unlocks it, or freed it before locking it, as README.md says.
- If several wide locks hold a freed choice, each group or section that they name has to be reached.
- A dropped choice that a later edit reaches again is drawn afresh. Undoing the edit that dropped it brings back its old value and lock.
- The caller passes in the random numbers, as a `random.Rng`. The package has no randomness of its own.
- Setting a locked choice to another value, or redrawing it by its own name, fails unless an earlier step unlocks it.
- A wide lock that locks the choices which its edit adds also locks one that a later step adds by setting it.
- A lock after a set or a redraw in the same edit locks the new value.
- A lock, an unlock or a redraw that names nothing in the run or in an earlier step fails the edit, so that a typo isn't ignored.
- If an edit turns a group into a choice of the same name, or the reverse, a step with that name means the choice, once the run or an earlier step has it. So unlock such a group before setting the choice.
- A redraw may give the same value again.
- A value of another kind isn't allowed, so a float choice can't be set to `:int(3)`.
- A choice whose distribution changes keeps its value, however unlikely that has become, as long as it's possible.
- Parameters that allow no value, such as an empty range or a negative weight, fail the run and name the choice.
- A normal choice whose draw overflows is drawn again.
- A procedure can catch its own failures and rejections, and the choices that led to them stay in the run. Catching any other problem doesn't save the run.
- `:swapped_scope` names the group or section that ended with another `Scope`, or `""` for the procedure. It's reported in place of any failure of that body, but an earlier problem in a scope around it comes first. A `Scope` that's swapped back in time is no problem.
- The procedure itself always runs, and so does each section around one whose choice is edited. Locking and unlocking run no section.
- A section that failed, or whose result doesn't read back from bytes as an equal value (it holds a NaN, say, or nests over 256 levels deep), isn't skipped. Any other returns its result as it reads back, even when it runs.
- A replay pays for a `Shared`'s keys in each section, and not just once, in three odd cases: it has two `Shared`s that differ at most in a late key, it goes back and forth among over 100 that differ only in their keys, or the value is a tree that has a Map or a Set in each node and its children in separate fields.
- A replay may be given another procedure, or other data. Choices are matched by name, and the undo then needs the earlier procedure.
- An undo is an ordinary edit, so it fails if a lock that was added since is in its way.
- A saved run has only its choices and locks, so the first replay after loading runs every section, and its steps can't name a group or a section that has no choices.
- A full name has at most 1,000 parts. The spec gives no such limit, but each part takes stack, and an edit that makes a recursion endless should fail and not crash.
