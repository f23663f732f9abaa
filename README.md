# reruns

A Stet package that records a generator's random choices under stable names, so that one can be changed, locked or redrawn while the rest are kept and only the sections that depend on it run again. It also tells how likely a run is, and fits one to observed data.

Add it to your project with `stet add PATH/TO/THIS/FOLDER local/reruns`. Then write a procedure that makes its choices through a `Scope`:

```stet
import random
import local/reruns { Scope }

fn village(edit scope: Scope, most_houses: Int) -> Text {
  trade = scope.one_of("trade", ["fishing", "farming", "mining"])
  "{scope.int("houses", 1, most_houses)} houses, {trade}"
}

fn world(edit scope: Scope) -> List<Text> {
  most_houses = scope.int("most houses", 10, 50)
  List.filled_by(3, i => scope.section_with("village {i}", village, most_houses))
}

fn main() {
  var rng = random.new(7)
  first = reruns.record(edit rng, world)
  Console.print(first.result.join("; "))

  // Only village 1 runs again, and the others keep their choices.
  edited = first.run.replay([:redraw("village 1"), :lock("village 0")], edit rng, world)
  Console.print(edited.result.join("; "))

  undone = edited.run.replay(edited.undo, edit rng, world)
  Console.print("{undone.result == first.result}")  // true

  // Village 2 takes up any trade but the one that it had.
  Console.print(first.run.replay([:vary("village 2/trade")], edit rng, world).result[2])

  _ = edited.run.replay([:set("most houses", :int(10))], edit rng, world) catch problem {
    // "village 0/houses" is locked at a value that is no longer allowed
    Console.print("{problem}")
  }
}
```

demo/main.stet is a longer example.

## Making choices

| Call on a `Scope` | What it chooses |
|-|-|
| `int(name, low, high)`, `float(name, low, high)` | A number in a range, including both ends |
| `normal(name, mean, deviation)` | Any finite number, or just the mean if the deviation is 0 |
| `chance(name, probability)` | True or false. An outcome with no chance isn't allowed |
| `one_of(name, ["a", "b"])`, `weighted(name, [("a", 1.0), ("b", 3.0)])` | A text. It's kept by its spelling, so the options can move. One with no weight isn't allowed |
| `custom_int(name, allows, draw)`, `custom_float(name, allows, draw)` | A number from a distribution of your own |

`one_of` and `weighted` read all of their options each time, even to keep a value, since options with the same spelling add up in its log probability. So their time grows with the length of the list.

A custom exponential waiting time, for example, is `scope.custom_float("wait", x => x >= 0.0, (edit rng) => -(1.0 - rng.float()).ln())`. A replay that keeps a choice doesn't call its `draw`, so one that changes anything outside itself but `rng` doesn't compile.

Three calls nest names. A choice's full name joins them with slashes, as in `village 1/houses`. Each part is used once in its scope, isn't empty and has no slash. A name of over 1,000 parts fails the run with `:too_deep`, even if that's caught. Once that has happened 1,000 times, later groups and sections fail without running, so a loop that retries them should catch only rejections.

- `group(name, (edit inner) => …)` takes a closure, and runs whenever it's reached.
- `section(name, peak)` takes a function's name, and `section_with(name, village, most_houses)` also takes its argument. A replay skips it if the function and argument are the same and no choice inside it is to change.
  - It has no hidden inputs. It can't be a closure or use a port, and a call such as `village(_, most_houses)` fails the run with `:stored_arguments`.
  - Its result has to be something that Stet can write as bytes. Give a record of yours the line `is Bytes`. You get it as it reads back, so each `Frozen` in it becomes a separate copy.
  - For several arguments, pass a tuple or a record. The argument is copied, and a replay reads it for each section, so wrap a large one in `Shared.of`, as below.
  - Arguments are compared exactly, so the order of a Map or a Set counts, and so does the sign of a zero. One that can't be, such as a function or another package's record with private fields, doesn't compile. If a record of yours has private fields, give it the lines `is Equal` and `is reruns.Argument { may read }`, with no `skip`. Code that's generic in the key of a Map or a Set has to say `K: Key + Owned + Copy`.
  - It can only fail with a `Problem`. To give up, write `fail scope.rejection("why")`.

A procedure may start a second run. But if it, or any group or section in it, ends with a `Scope` other than the one that it was given, the run fails with `:swapped_scope`, whatever it catches. Scopes are told apart by a 64-bit hash of the earlier run, the steps, the random numbers and the scope's name. So a swap goes unnoticed between two that are alike in all of those, though it still can't lose a lock.

## Sharing a large value

To give many sections one large value, wrap it in `Shared.of`, and read it by `value()`. It can hold anything that can be an argument. Make it inside the procedure or outside, and pass it alone or in a tuple or a record.

```stet
import random
import local/reruns { Scope, Shared }

fn spot(edit scope: Scope, site: (Shared<List<F64>>, Int)) -> F64 {
  (heights, at) = site
  heights.value()[at] + scope.float("bump", 0.0, 1.0)
}

fn world(edit scope: Scope) -> List<F64> {
  period = scope.int("period", 2, 9)
  heights = Shared.of(List.filled_by(1_000_000, i => F64(i % period)))
  List.filled_by(2000, i => scope.section_with("spot {i}", spot, (heights, i)))
}

fn main() {
  var rng = random.new(7)
  first = reruns.record(edit rng, world)
  Console.print(first.run.replay([:redraw("spot 7")], edit rng, world).ran.join(", "))  // spot 7
}
```

Equal contents skip a section, even if they're made afresh, and any difference that counts in a plain argument runs it. **Contents are compared by their SHA-256 hash,** so two values with the same hash would be taken as equal. Only the keys of Maps and Sets aren't hashed: a `Shared` keeps a second copy of those, which a replay compares exactly, once.

**The rest of an argument that holds a `Shared` is compared in the same way,** by its hash and its keys. That reads all of it for each section, even inside a `Frozen`, so share each of its large parts.

`Shared.of` reads the whole value, so call it once for each value, and pass copies of what it returns. A run keeps only the hash and the keys, so editing it doesn't pile up copies of a value that's made afresh. The replay above takes 15 ms, or 1 ms if the `Shared` is made outside the procedure and kept.

## Editing

`run.replay(steps, edit rng, procedure)` applies a list of steps in order, and runs the procedure again.

| Step | What it does |
|-|-|
| `:set(name, value)` | Gives a choice a value: `:int(3)`, `:float(0.5)`, `:bool(true)` or `:text("oak")`. It may be a choice that this edit brings about |
| `:vary(name)` | Draws a choice again, leaving out the value that it has in `run` |
| `:redraw(name)` | Draws a choice again, which may give the same value |
| `:lock(name)`, `:unlock(name)` | A locked choice has to be reached with its value in every later replay |

The last three can also name a group or a section, or `""` for the whole run. Such a step is *wide*.

- A wide redraw passes over the locked choices, and frees the rest from their old values.
- A wide lock that comes after any set, vary or redraw in its edit also locks the choices that this edit adds inside it, at any depth. A later unlock takes that off what it names. No lock covers a choice that a later edit adds.
- A freed choice that only wide locks hold is dropped if it isn't reached again. But the edit fails if the locked group or section itself isn't reached.

So `[:redraw("village"), :lock("village")]` gives a new village, all locked. Every other locked choice has to be reached, so lowering the number of houses and locking the village, with no redraw, takes two edits.

When you vary a choice, its other allowed values keep their proportions. If a village farms, with a weight of 8 against 1 for fishing and 3 for mining, varying its trade gives fishing a quarter of the time, and otherwise mining.

- `int`, `chance`, `one_of` and `weighted` find another value however unlikely it is. A float or a custom distribution is drawn up to 1,000 times, and then counts as having no other.
- With no other value, the edit fails with `:no_other_value`. Naming a group, a section or the whole run fails with `:not_a_choice`.
- In all else it's a redraw of that choice by its own name. A later set or redraw of the choice, wide or not, replaces it.

A replay returns the new `result` and `run`, the choices `added`, `dropped` and `changed`, the sections that `ran`, and the steps that `undo` it. Or it fails with a `Problem`, which has the `name` at fault and a `reason` (core/problems.stet lists them). The old run is never changed.

`run.get(name)` and `run.choices()` read a run. Runs and steps can be saved, as with `json.encode(run)` and `json.decode_strict<reruns.Run>(text)`. That refuses a misspelled `"is_locked"`, which `json.decode` would ignore. NOTES.md has the finer rules.

In a run of a million choices in 10,000 sections, recording took 0.1 s, redrawing one section 0.2 ms, and redrawing everything 0.8 s.

## How likely a run is

Each choice has a log probability: the natural log of its probability, or of its density for a float, under its current parameters. A float with one possible value has 0, options with the same spelling add up, and locks make no difference.

A custom distribution supplies its own as a last argument, such as `x => -x` for the waiting time above. It has to match the `draw`, or moves will be biased, and one that's NaN or infinite for an allowed value fails the run. Without it the log probability is unknown, as is any total that includes it.

A custom float's value is *exact* if it allows neither of the two floats next to that value, counting the two zeros as one. What you supply is then the log of its probability, and a move treats it as it does a built-in float with one possible value. Any other value is in a range, and you supply the log of its density. **Moves can be biased if a value inside a range has a chance of its own,** as with rainfall that's often exactly 0. Write that as a chance and a float: `if scope.chance("is dry", 0.5) { 0.0 } else { scope.float("rain", 0.0, 9.0) }`.

A procedure can also *observe* a known value. Put `observe_` before any call that makes a choice, and the value after the name, as in `scope.observe_int("roll", 4, 1, 6)`.

- Names and parameters fail as a choice's do. A value that isn't allowed doesn't fail: its log probability is minus infinity.
- It uses none of your random numbers. A custom `draw` is only called if the value isn't allowed, to see whether any is.
- An observation isn't a choice, so it isn't listed, saved, added or dropped, and no step can name it.

`run.totals()` gives the whole run's two totals, `choices` and `observations`. Each is none if it's unknown, as a loaded run's are until it's replayed. `run.totals_of(name)` gives those of a choice, an observation, a group or a section, or none if the run has no such name.

## Fitting a model

`run.move(proposal, edit rng, procedure)` takes one Metropolis-Hastings step. Over many moves, in a fixed order or a random one, each run that they can reach turns up in proportion to its probability, given your observations and locked choices.

```stet
import random
import local/reruns { Scope }

fn model(edit scope: Scope) -> F64 {
  mean = scope.normal("mean", 0.0, 10.0)
  for i, y in [4.0, 5.0, 6.0] { scope.observe_normal("y {i}", y, mean, 1.0) }
  mean
}

fn main() {
  var rng = random.new(7)
  var run = reruns.record(edit rng, model).run
  var means = List<F64>()
  for i in 0..101_000 {
    move = run.move(:nudge("mean", 1.0), edit rng, model)
    run = move.run

    // The first moves depend on where the chain began. After those, a refused one counts too.
    if i >= 1000 { means.push(move.result) }
  }

  Console.print((means.sum() / F64(means.size)).to_fixed(1))  // 5.0
}
```

| Proposal | What it tries |
|-|-|
| `:redraw(name)` | Draws a choice, a group, a section or the whole run again, as that step does |
| `:vary(name)` | Draws any other value for a choice, as that step does |
| `:nudge(name, deviation)` | Adds a normal amount to a float choice |
| `:redraw_one` | Draws one unlocked choice again, which it picks evenly |

A vary never proposes the value that a choice already has, and allows for that in deciding whether to accept. It also refuses one in 16 of the proposals that those odds would accept, so that choices which are varied in a fixed order don't stay in step:

```stet
import random
import local/reruns { Scope }

fn weather(edit scope: Scope) -> Bool {
  is_raining = scope.chance("rain", 0.5)
  scope.observe_chance("wet", true, if is_raining { 0.9 } else { 0.3 })
  is_raining
}

fn main() {
  var rng = random.new(7), rainy = 0
  var run = reruns.record(edit rng, weather).run
  for _ in 0..100_000 {
    move = run.move(:vary("rain"), edit rng, weather)
    run = move.run
    if move.result { rainy += 1 }
  }

  Console.print((F64(rainy) / 100_000.0).to_fixed(2))  // 0.75
}
```

A move begins with an unedited replay, so it works after a load or with new data, and it runs the procedure up to three times. It returns what a replay does, measured against the run that you passed, and `is_accepted`. If it refuses, you get the unedited replay, and your random numbers have moved on.

- It refuses if there's nothing to pick or no other value to vary to, or if a lock, a rejection, parameters that allow no value or a nudge out of range makes the proposal impossible.
- Apart from those, it counts the choices and observations whose log probability is minus infinity. It accepts a proposal that has fewer of them than the current run, and refuses one that has more. With equally many, it decides as usual, taking each as 0.
- It fails, naming the choice, on an unknown log probability anywhere in the run, a locked or unknown name, a vary of anything but a choice, or a nudge of anything but a float or by a deviation that isn't positive and finite. Any other failure fails it too, as does a failed unedited replay. Your random numbers are then as they were.

**A chain may never find a possible run,** so check that both of `run.totals()` are finite before you count its moves. An observation that no run allows, such as a NaN, keeps its total at minus infinity, and the chain fits the rest.

**Moves on single choices can't reach every run of some models.** If two coins are observed to match, neither can change alone. A move also refuses a proposal that it couldn't take back: with "k" from 1 to "n", it never lowers "n" below "k", since raising "n" again would keep the new "k". Nor does it carry an unlocked float between having an exact value and being in a range. So mix in redraws of a group or a section that holds such choices together, or of the whole run.

Among a million choices in 10,000 sections, 1,000 moves that picked their own took 0.1 s.

## What's proved, and what's tested

Proved of the run that a successful replay makes, for the procedures under "Which procedures the proofs cover":

- A choice that was locked is still there, locked and with the same value, unless the edit unlocks it or a scope around it.
- A choice that the edit sets has that value, if no later step names it or a scope around it.
- A choice that the edit varies doesn't come back with the value that it had, if no later set or redraw names it or a scope around it.

All three are checked at the end of every replay, by a check that's proved to miss nothing, even if the procedure swaps `Scope`s. It's also proved that a move never changes or loses a locked choice.

These proofs are about the recorded choices, and not the `result`. They also leave out the package's outer layer: passing on your run and steps, splitting names at their slashes, and returning and listing the new run are only tested.

Proved of the parts that a replay is made of:

- An edit asks to keep a choice unless a step names it or a scope around it. Only an unlock can take a lock off or free its value.
- When the procedure asks for a choice by a valid name, and its kept or set value is allowed, it gets that value, and no random number is used. If a locked or set value isn't allowed, the request fails with that choice's name. A value that's handed out is allowed, and is the one that's recorded. That goes for `custom_int` and `custom_float` too, with any functions of yours that have no effects, unless the log probability that you supply is NaN or infinite.
- `int`, `float`, `normal`, `chance`, `one_of` and `weighted` allow just the values that the table above says, and none if their parameters make no sense.
- `int`, `normal`, `chance` and `one_of` don't fail if the name is valid, the parameters make sense, and the choice isn't locked, set or varied. For `float` and `weighted`, that's only tested.
- A varied `int`, `chance` or `one_of` whose name is valid succeeds just if it allows another value. For the other kinds, finding one is only tested.
- Observing uses no random number, and makes or changes no choice. `observe_int`, `observe_float`, `observe_normal`, `observe_chance` and `observe_one_of` fail just if the name or the parameters are bad.
- Once a scope has had a problem, no later call on it replaces that one, even a group or a section. That the problem gets out of a group or a section, and fails the run, is only tested.
- The check for a swap records `:swapped_scope` if a group's or a section's `Scope` has the wrong hash, unless there's an earlier problem. That each group and section ends with this check is only tested.
- The check of whether an edit changes a value in a section misses no change. A skipped section's choices are copied with all of their earlier values, and with the edit's locks.
- The steps that undo one choice ask for its earlier value and lock, and no lock is in their way.
- A recording, a replay or a move that fails leaves your random numbers as they were.

The rest is only tested:

- For a whole run: that an unedited replay gives the same result with no random numbers, that an untouched choice keeps its value, that a failed edit names the right choice, and that a valid edit is accepted.
- That a lock, an unlock or a redraw takes effect on each choice that it names, which added choices a wide lock covers, and that redrawing and locking is the same in one edit as in two.
- The lists of what was added, dropped and changed, and the whole undo.
- Which sections run, that their arguments are compared exactly, shared or not, and that skipping one never changes the result.
- That edits don't pile up copies of a shared value (test/shared_memory.stet, and at full size slow/shared_memory_at_full_size.stet).
- That an endless recursion fails, even if it catches its branches' failures (test/endless_recursion.stet).
- That a swap of `Scope`s fails the run.
- Saving and loading, and how likely each value is.
- Log probabilities and totals, and that they're exactly the same whichever edits led to a run.
- When a move accepts, refuses or fails, that an accepted vary changes its choice, and that moves have no bias.
- That a seed gives the same edits and moves as it did before `:vary` was added (tests/seeds.tests).

Swaps are tried on random pairs of replays (tests/swapping.tests). Bias is looked for in long chains whose answers are known (test/bias_on_known_models.stet and test/bias_from_impossible_runs.stet), in random fixed orders of moves (test/bias_in_fixed_orders.stet), and in moves on random procedures (tests/balance.tests). A move's refusals and failures have examples (tests/moving.tests), and moves from impossible runs are tried on random procedures (tests/impossible.tests). Which custom floats are exact is tried on random sets of them (tests/exact.tests). How often a varied choice takes each value is counted in test/vary_frequencies.stet. The other rules, apart from how often each value is drawn, are tested against a plain model that skips nothing (tests/model.tests). Its random procedures make every kind of choice and observation, catch problems, and pass arguments that `==` can't tell apart. Between edits, they're rewritten and their runs are saved and loaded.

### Which procedures the proofs cover

The rules on locked, set and varied choices are proved for any procedure, so long as **it and its groups return an `Int`,** and fail with nothing but a `Problem` or an `Int`. Those are the sample types at which Stet proves generic code. The package never looks at such a result, but Stet doesn't carry a proof over to other types.

The rules on a scope's first problem, and on your random numbers after a failure, are proved for any body or procedure at those same types.

Stet vouches only for the code that it has seen, so **none of this is proved of your own program until you ask for it,** as below.

`stet prove reruns.stet --list-claims` lists all of these proofs, each with its limits. Without the file's name, it lists the proofs for the demo's procedure instead.

### Proving them for your own procedure

Claim the rule that you rely on, on a function of yours that calls `replay` or `move`. `stet prove` then proves it for your types and your code. The procedure needs no claims of its own.

```stet
import random { Rng }
import local/reruns { Run, Scope }

fn village(edit scope: Scope, most_houses: Int) -> Text {
  "{scope.int("houses", 1, most_houses)} houses"
}

fn world(edit scope: Scope) -> List<Text> {
  most_houses = scope.int("most houses", 10, 50)
  List.filled_by(3, i => scope.section_with("village {i}", village, most_houses))
}

fn resized(run: Run, most: Int, edit rng: Rng) -> Run {
  claim if succeeds { result.get("most houses")?.value == :int(most) }
  claim every name: Text {
    if succeeds and run.get(name)?.is_locked == true { identical(result.get(name), run.get(name)) }
  }

  run.replay([:set("most houses", :int(most))], edit rng, world).run
}

fn main() {
  var rng = random.new(7)
  _ = resized(reruns.record(edit rng, world).run, 20, edit rng)
}
```

The scripts in test/ install the package into a new project, run the first four examples there, and prove this one.
