# reruns

This Stet package lets you edit what a random generator made. It records the generator's choices under stable names, so that you can change, lock or redraw one of them and keep the rest. Only the parts of the generator that depend on your edit run again.

A designer can use it to replace one village in a world that's otherwise right. A statistician can use it to vary one choice in a model, to see how likely a run is, and to fit the model to observed data.

## Recording and editing a run

Add the package to your project with `stet add PATH/TO/THIS/FOLDER local/reruns`.

Then write a *procedure*, which is a function that makes its random choices through a `Scope`. `reruns.record` calls it, and returns its result and a *run*, which holds the choices. `run.replay` calls it again with an *edit*, which is a list of steps. You pass in the random numbers each time, since the package has no randomness of its own.

```stet
import random
import local/reruns { Scope }

fn village(edit scope: Scope, most_houses: Int) -> Text {
  trade = scope.one_of("trade", ["fishing", "farming", "mining"])
  "{scope.int("houses", 1, most_houses)} houses, {trade}"
}

fn world(edit scope: Scope) -> List<Text> {
  most_houses = scope.int("most houses", 10, 50)
  List.filled_by(3, i => scope.section_with("village {i}", village, most_houses))
}

fn main() {
  var rng = random.new(7)
  first = reruns.record(edit rng, world)
  Console.print(first.result.join("; "))

  // Only village 1 runs again, and the others keep their choices.
  edited = first.run.replay([:redraw("village 1"), :lock("village 0")], edit rng, world)
  Console.print(edited.result.join("; "))

  // Each replay comes with the steps that undo it.
  undone = edited.run.replay(edited.undo, edit rng, world)
  Console.print("{undone.result == first.result}")

  // Village 2 takes up any trade but the one that it had.
  Console.print(first.run.replay([:vary("village 2/trade")], edit rng, world).result[2])

  // This edit fails, because village 0 is locked with more houses than that.
  _ = edited.run.replay([:set("most houses", :int(10))], edit rng, world) catch problem {
    Console.print("{problem}")
  }
}
```

That program prints:

```text
32 houses, fishing; 38 houses, mining; 3 houses, mining
32 houses, fishing; 16 houses, fishing; 3 houses, mining
true
3 houses, fishing
"village 0/houses" is locked at a value that is no longer allowed
```

There's a longer example in demo/main.stet.

### The steps of an edit

The steps apply in order. A choice that none of them touches keeps its value, as long as the procedure reaches it and still allows that value. So a replay with no steps gives the same result, and uses no random numbers.

| Step | What it does |
|-|-|
| `:set(name, value)` | It gives a choice a value, such as `:int(3)`, `:float(0.5)`, `:bool(true)` or `:text("oak")`. That may be a choice that this edit brings about. |
| `:vary(name)` | It draws a choice again, leaving out the value that it has in the run. |
| `:redraw(name)` | It draws a choice again, which may give the same value. |
| `:lock(name)` | From now on, a replay fails unless it reaches the choice with its value. |
| `:unlock(name)` | It takes the lock off. |

A redraw, a lock or an unlock can also name a group or a section, such as `"village 1"`, or `""` for the whole run. Such a step is *wide*. A wide redraw passes over the locked choices, and `[:redraw("village 1"), :lock("village 1")]` gives a new village that's all locked.

A replay returns the new `result` and `run`. It also lists the choices that were `added`, `dropped` and `changed`, the sections that `ran`, and the steps that `undo` it. The old run never changes.

To read a run, call `run.get(name)` or `run.choices()`. You can save runs and steps, as with `json.encode(run)`. Load them with `json.decode_strict<reruns.Run>(text)`, since `json.decode` would ignore a misspelled `"is_locked"`.

### Making choices

| Call on a `Scope` | What it chooses |
|-|-|
| `int(name, low, high)`, `float(name, low, high)` | They choose a number in a range, including both ends. |
| `normal(name, mean, deviation)` | It chooses any finite number, or just the mean if the deviation is 0. |
| `chance(name, probability)` | It chooses true or false. An outcome with no chance isn't allowed. |
| `one_of(name, ["a", "b"])`, `weighted(name, [("a", 1.0), ("b", 3.0)])` | They choose a text, which is kept by its spelling, so the options can move. One with no weight isn't allowed. |
| `custom_int(name, allows, draw)`, `custom_float(name, allows, draw)` | They choose a number from a distribution of your own. |

For example, an exponential waiting time is `scope.custom_float("wait", x => x >= 0.0, (edit rng) => -(1.0 - rng.float()).ln())`.

Groups and sections nest names. A choice's full name joins the parts with slashes, as in `village 1/houses`. Each part is used once in its scope, isn't empty and has no slash.

- `group(name, (edit inner) => …)` takes a closure, and runs whenever it's reached.
- `section(name, peak)` takes a function's name, and `section_with(name, village, most_houses)` also takes an argument for it. For several arguments, pass a tuple or a record. A replay skips a section if its function and argument are the same as before, and no choice inside it is to change.

### When something fails

A recording or an edit that can't be carried out fails with a `Problem`. That has the `name` at fault and a `reason`, and core/problems.stet lists the reasons. A procedure can also give up by itself, with `fail scope.rejection("why")`.

A failure leaves your random numbers as they were, so **retrying a rejected recording repeats the rejection.** To get another try, first take a number yourself, with `_ = rng.next()`. Or catch the rejection inside the procedure, and try again in a section with a new name.

## Sharing a large value

A section's argument is copied, and a replay reads it for each section. To give many sections one large value, wrap it in `Shared.of`, and read it by `value()`. You can make it inside the procedure or outside, and pass it alone or in a tuple or a record.

```stet
import random
import local/reruns { Scope, Shared }

fn spot(edit scope: Scope, site: (Shared<List<F64>>, Int)) -> F64 {
  (heights, at) = site
  heights.value()[at] + scope.float("bump", 0.0, 1.0)
}

fn world(edit scope: Scope) -> List<F64> {
  period = scope.int("period", 2, 9)
  heights = Shared.of(List.filled_by(1_000_000, i => F64(i % period)))
  List.filled_by(2000, i => scope.section_with("spot {i}", spot, (heights, i)))
}

fn main() {
  var rng = random.new(7)
  first = reruns.record(edit rng, world)
  Console.print(first.run.replay([:redraw("spot 7")], edit rng, world).ran.join(", "))  // spot 7
}
```

Equal contents skip a section, even if they're made afresh. `Shared.of` reads the whole value, so call it once for each value, and pass copies of what it returns. The replay above takes 15 ms, or 1 ms if the `Shared` is made outside the procedure and kept.

## Fitting a model

A procedure can *observe* a known value. Put `observe_` before any call that makes a choice, and put the value after the name, as in `scope.observe_int("roll", 4, 1, 6)`.

Each choice and observation has a *log probability*, which is the natural log of its probability under its current parameters, or of its density for a float. `run.totals()` adds these up into two totals, `choices` and `observations`. `run.totals_of(name)` does the same for one choice, observation, group or section.

`run.move(proposal, edit rng, procedure)` takes one Metropolis-Hastings step: it proposes an edit, and accepts or refuses it. Over many moves, in a fixed order or a random one, each run that they can reach turns up in proportion to its probability, given your observations and locked choices.

```stet
import random
import local/reruns { Scope }

fn model(edit scope: Scope) -> F64 {
  mean = scope.normal("mean", 0.0, 10.0)
  for i, y in [4.0, 5.0, 6.0] { scope.observe_normal("y {i}", y, mean, 1.0) }
  mean
}

fn main() {
  var rng = random.new(7)
  var run = reruns.record(edit rng, model).run
  var means = List<F64>()
  for i in 0..101_000 {
    move = run.move(:nudge("mean", 1.0), edit rng, model)
    run = move.run

    // The first moves depend on where the chain began. After those, a refused one counts too.
    if i >= 1000 { means.push(move.result) }
  }

  Console.print((means.sum() / F64(means.size)).to_fixed(1))  // 5.0
}
```

| Proposal | What it tries |
|-|-|
| `:redraw(name)` | It draws a choice, a group, a section or the whole run again, as that step does. |
| `:vary(name)` | It draws any other value for a choice, as that step does. |
| `:nudge(name, deviation)` | It adds a normal amount to a float choice. |
| `:redraw_one` | It picks one unlocked choice evenly, and draws it again. |

A move returns `is_accepted`, and all that a replay does, measured against the run that you passed. If it refuses, you get an unedited replay, and your random numbers have moved on.

A vary suits a choice that has few values, since it never proposes the one that the choice already has:

```stet
import random
import local/reruns { Scope }

fn weather(edit scope: Scope) -> Bool {
  is_raining = scope.chance("rain", 0.5)
  scope.observe_chance("wet", true, if is_raining { 0.9 } else { 0.3 })
  is_raining
}

fn main() {
  var rng = random.new(7), rainy = 0
  var run = reruns.record(edit rng, weather).run
  for _ in 0..100_000 {
    move = run.move(:vary("rain"), edit rng, weather)
    run = move.run
    if move.result { rainy += 1 }
  }

  Console.print((F64(rainy) / 100_000.0).to_fixed(2))  // 0.75
}
```

Three things can give you a wrong fit:

- **A chain may never find a possible run,** so check that both of `run.totals()` are finite before you count its moves. An observation that no run allows, such as a NaN, keeps its total at minus infinity, and the chain fits the rest.
- **Moves on single choices can't reach every run of some models.** If two coins are observed to match, neither can change alone. So mix in redraws of a group or a section that holds such choices together, or of the whole run.
- **Moves can be biased if a value inside a custom float's range has a chance of its own,** as with rainfall that's often exactly 0. Write that as a chance and a float: `if scope.chance("is dry", 0.5) { 0.0 } else { scope.float("rain", 0.0, 9.0) }`.

## What's proved, and what's only tested

Every replay ends with a check of these three rules. That check is proved to miss nothing, even if the procedure swaps `Scope`s, so they hold whenever a replay succeeds:

- A choice that was locked is still there, locked and with the same value, unless the edit unlocks it or a scope around it. No move changes or loses one either.
- A choice that the edit sets has that value, if no later step names it or a scope around it.
- A choice that the edit varies doesn't come back with the value that it had, if no later set or redraw names it or a scope around it.

It's also proved that a recording, a replay or a move that fails leaves your random numbers as they were.

These rules are proved of a single call on a `Scope`, with a valid name:

- A choice gets its kept or set value if that's allowed, and then uses no random number. If a locked or set value isn't allowed, the call fails with that choice's name. A value that's handed out is allowed, and is the one that's recorded. For a custom distribution, that needs functions with no effects, and a log probability that's finite or unknown.
- The built-in choices allow just the values that the table above says, and none if their parameters make no sense.
- `int`, `normal`, `chance` and `one_of` succeed if their parameters make sense and the choice isn't locked, set or varied. A varied `int`, `chance` or `one_of` succeeds just if it allows another value.
- Observing uses no random number, and makes or changes no choice. With `int`, `float`, `normal`, `chance` and `one_of`, it succeeds just if the parameters make sense.
- No call replaces a scope's first problem.

Smaller proofs cover how an edit is planned, how a section's choices are carried over and how one choice is undone. `stet prove core --list-claims` lists the proofs, apart from those on your random numbers after a failure, which are in reruns.stet. **They have three limits:**

- They're about the recorded choices, and not the `result`. Passing on your run and steps, splitting names at their slashes, and returning and listing the new run are only tested.
- Those that involve a procedure or a group cover one that returns an `Int`, and fails with nothing but a `Problem` or an `Int`. The package never looks at such a result, but Stet proves generic code only at sample types.
- None of this is proved of your own program until you [ask for it](#proving-the-rules-for-your-own-procedure).

**Everything else is only tested,** by examples, by comparing random procedures and edits with a plain model, and by long chains of moves whose answers are known. That includes these rules:

- Over a whole run, an unedited replay gives the same result with no random numbers, and an untouched choice keeps its value.
- A valid edit is accepted, and a failed one names the right choice. Each lock, unlock and redraw takes effect on all that it covers.
- The lists of what was added, dropped and changed are right, and the undo gives back the old run.
- The right sections run, their arguments are compared exactly, and skipping one never changes the result. Edits don't pile up copies of a shared value.
- A problem that's caught, a swap of `Scope`s and an endless recursion each fail the run.
- Saved runs and edits load as they were.
- Values come up as often as they should. Log probabilities and totals are right, and don't depend on which edits led to a run.
- Moves accept, refuse and fail when they should, and have no bias.

## Fine print

NOTES.md has the rules that are finer still.

### Wide locks

A wide lock that comes after any set, vary or redraw in its edit also locks the choices that this edit adds inside it, at any depth. A later unlock takes that off what it names. No lock covers a choice that a later edit adds.

A wide redraw *frees* the unlocked choices from their old values. A freed choice that only wide locks hold is dropped if it isn't reached again, but the edit fails if a locked group or section itself isn't reached. Every other locked choice has to be reached, so lowering the number of houses and locking the village, with no redraw, takes two edits.

### Varying

When you vary a choice, its other allowed values keep their proportions. If a village farms, with a weight of 8 against 1 for fishing and 3 for mining, varying its trade gives fishing a quarter of the time, and otherwise mining.

`int`, `chance`, `one_of` and `weighted` find another value however unlikely it is. A float or a custom distribution is drawn up to 1,000 times, and then counts as having no other. With no other value, the edit fails with `:no_other_value`. Naming a group, a section or the whole run fails with `:not_a_choice`.

In all else, a vary is a redraw of that choice by its own name. A later set or redraw of the choice replaces it, wide or not.

### What a section can take and return

- A section has no hidden inputs. It can't be a closure or use a port. A call such as `village(_, most_houses)` fails the run with `:stored_arguments`, whose message says to use `section_with`.
- It can only fail with a `Problem`, such as a rejection.
- Its result has to be something that Stet can write as bytes, so give a record of yours the line `is Bytes`. You get the result as it reads back, even when the section runs, so each `Frozen` in it becomes a separate copy.
- Arguments are compared exactly, so the order of a Map or a Set counts, and so does the sign of a zero. One that can't be compared, such as a function or another package's record with private fields, doesn't compile.
- If an argument is a record of yours that has private fields, give it the lines `is Equal` and `is reruns.Argument { may read }`, with no `skip`. Code that's generic in the key of a Map or a Set has to say `K: Key + Owned + Copy`.

A `Shared` can hold anything that can be an argument, and any difference that counts in a plain argument counts in it too. **Its contents are compared by their SHA-256 hash,** so two values with the same hash would be taken as equal. Only the keys of Maps and Sets aren't hashed. A `Shared` keeps a second copy of those, which a replay compares exactly, once. A run keeps only the hash and the keys, so editing it doesn't pile up copies of a value that's made afresh.

The rest of an argument that holds a `Shared` is compared in the same way. That reads all of it for each section, even inside a `Frozen`, so share each of its large parts.

### Log probabilities and observations

A float with one possible value has a log probability of 0. Options with the same spelling add up, and locks make no difference.

A total is none if it's unknown, as a loaded run's are until it's replayed. `totals_of` returns none if the run has no such name.

An observation's name and parameters fail as a choice's do. A value that isn't allowed doesn't fail, but has a log probability of minus infinity. An observation isn't a choice, so it isn't listed, saved, added or dropped, and no step can name it.

### Custom distributions

A replay that keeps a choice doesn't call its `draw`, so one that changes anything outside itself but `rng` doesn't compile. An observation only calls `draw` if its value isn't allowed, to see whether any is, and that uses none of your random numbers.

You can supply the log probability as a last argument, such as `x => -x` for the waiting time above. It has to match the `draw`, or moves will be biased. If it's NaN or infinite for an allowed value, the run fails. Without it, the log probability is unknown, as is any total that includes it.

A custom float's value is *exact* if it allows neither of the two floats next to that value, counting the two zeros as one. You then supply the log of its probability, and a move treats it as it does a built-in float with one possible value. Any other value is *in a range*, and you supply the log of its density.

### How a move decides

A move begins with an unedited replay, so it works after a load or with new data. It runs the procedure up to three times.

- It refuses if there's nothing to pick or no other value to vary to. It also refuses a proposal that's ruled out by a lock, a rejection, parameters that allow no value or a nudge out of range.
- Otherwise it counts the choices and observations whose log probability is minus infinity. It accepts a proposal that has fewer of them than the current run, and refuses one that has more.
- With equally many, it takes each as 0, and goes by the odds. The odds of a vary allow for the value that it leaves out. A move also refuses one in 16 of the varies that the odds would accept, so that choices which are varied in a fixed order don't stay in step.
- When it goes by the odds, it refuses a proposal that it couldn't take back. With "k" from 1 to "n", it never lowers "n" below "k", since raising "n" again would keep the new "k". Nor does it carry an unlocked float between having an exact value and being in a range. A wide redraw can do both.

A move fails, and names the choice, if a log probability is unknown anywhere in the run. It also fails on a locked or unknown name, a vary of anything but a choice, a nudge of anything but a float, or a deviation that isn't positive and finite. Any other failure of the proposal fails it too, as does any failure of the unedited replay.

### Second runs

A procedure may start a second run. But if it, or any group or section in it, ends with a `Scope` other than the one that it was given, the run fails with `:swapped_scope`, whatever it catches. Scopes are told apart by a 64-bit hash of the earlier run, the steps, the random numbers and the scope's name. So a swap goes unnoticed between two that are alike in all of those, though it still can't lose a lock.

### Limits

- A name of over 1,000 parts fails the run with `:too_deep`, even if that's caught, so an edit that makes a recursion endless fails. Once that has happened 1,000 times in a run, later groups and sections fail in the same way without running. So a loop that retries them should catch only rejections, or it will never end.
- As Wasm, a deep recursion runs out of stack and crashes before that limit. That took from about 750 to 900 nested sections.
- The very smallest weights are drawn unevenly. Two options that each weigh 5e-324 come up in shares of 0.25 and 0.75.

### Speed

These times are for a million choices in 10,000 sections. Nesting makes edits quicker, since a replay has to look at each section beside one that runs.

| Job | As 100 sections of 100 | As 10,000 side by side |
|-|-|-|
| Redrawing one section | 0.2 ms | 10 ms |
| Making 1,000 moves that pick their own choice | 0.1 s | 8 s |

Recording the nested run took 0.1 s, and redrawing all of it took 0.8 s.

`one_of` and `weighted` read all of their options each time, even to keep a value, so their time grows with the length of the list.

A tree of floats whose branches are shared is read as if they weren't. An unedited replay took 0.5 s when a section's argument was a quadtree of 14 levels, each of which held one `Frozen` four times.

### Proving the rules for your own procedure

Claim the rule that you rely on, on a function of yours that calls `replay` or `move`. `stet prove` then proves it for your types and your code. The procedure needs no claims of its own.

```stet
import random { Rng }
import local/reruns { Run, Scope }

fn village(edit scope: Scope, most_houses: Int) -> Text {
  "{scope.int("houses", 1, most_houses)} houses"
}

fn world(edit scope: Scope) -> List<Text> {
  most_houses = scope.int("most houses", 10, 50)
  List.filled_by(3, i => scope.section_with("village {i}", village, most_houses))
}

fn resized(run: Run, most: Int, edit rng: Rng) -> Run {
  claim if succeeds { result.get("most houses")?.value == :int(most) }
  claim every name: Text {
    if succeeds and run.get(name)?.is_locked == true { identical(result.get(name), run.get(name)) }
  }

  run.replay([:set("most houses", :int(most))], edit rng, world).run
}

fn main() {
  var rng = random.new(7)
  _ = resized(reruns.record(edit rng, world).run, 20, edit rng)
}
```
