# Reviews

## 2027-01-08, at e30d636

I installed the package in a new project, and called it from built programs. Each share below is over 400,000 moves from a recording, for each of `random.new(1)`, `(2)` and `(3)`.

These were right:

- Varies mixed with sets, locks and wide redraws, and their undos. Varies at the ends of `Int`, between the two zeros, with the weights 1e308 and 5e-324, and with odd names and texts.
- Chains on a model with shifting ranges, added choices, repeated options and a rejection, against weighted recordings.
- Saving infinities, NaNs, -0.0 and a million choices, as JSON and as bytes.
- Section arguments that barely differ, plain and inside `Shared`, `Frozen`, `Box` and Maps.
- Sections nested to the limit, a result of two million items, and edits of a million steps. No edit took over 2 s.

### Bugs, worst first

**1. Varying choices in turn gives a biased answer.**

```stet
fn coins(edit scope: Scope) -> Bool {
  a = scope.chance("a", 0.5)
  b = scope.chance("b", 0.5)
  _ = scope.int("die", 1, 6)
  a == b
}
```

- Input: moves that propose `:vary("a")`, `:vary("b")` and `:vary("die")`, over and over in that order.
- Right: the coins match in a share of 0.5. The chain reaches all 24 runs, which are equally likely, so by rule 14 they turn up equally often.
- Seen: **0.667, 0.333 and 0.667.** Twelve runs turn up about 22,000 times each, and twelve about 11,000. Coins made by `int(name, 0, 1)` give the same shares.
- Redraws in that order give 0.50, and so do these varies in a random order. README.md says nothing about the order. The ticket's case 6 has a vary of a fair die always accepted, so if that goes for a coin too, the owner has to say which rule gives way.

**2. Moves are biased if a custom float has only one possible value.**

```stet
fn spike(edit scope: Scope) -> Bool {
  on = scope.chance("on", 0.5)
  _ = if on {
    scope.float("x", -0.5, 0.5)
  } else {
    scope.custom_float("x", x => x == 0.0, (edit _) => 0.0, _ => 0.0)
  }

  on
}
```

- Input: moves that propose `:redraw("on")` and `:redraw("")` in turn, the mix that README.md advises. The log probability of 0 is what README.md gives a float with one possible value.
- Right: "on" has a share of 0.5, by rule 14, as nothing is observed. README.md also says that a move doesn't carry a float between one possible value and a range.
- Seen: **0.626, 0.624 and 0.622,** with no warning. A random mix of `:redraw_one` and `:redraw("")` gives 0.59. With `float("x", 0.0, 0.0)` in place of the custom float, both give 0.50.

**3. An edit that makes a recursion endless hangs and fills memory, if the procedure catches its branches' failures.**

```stet
fn bush(edit scope: Scope, p: F64) -> Int fails Problem {
  if not scope.chance("forks", p) { return 1 }
  l = scope.section_with("l", bush, p) catch _ { 0 }
  r = scope.section_with("r", bush, p) catch _ { 0 }
  l + r
}

fn forest(edit scope: Scope) -> Int fails Problem { bush(edit scope, scope.float("p", 0.0, 1.0)) }
```

- Input: from a run of `forest` with "p" at 0.3, the edit `[:set("p", :float(1.0))]`.
- Right: it fails with `:too_deep`. NOTES.md says that such an edit "should fail and not crash", and that catching that problem doesn't save the run.
- Seen: no answer after 10 s, when I stopped it at **over 7 GB.** If the procedure catches only rejections, the edit fails with `:too_deep` in 4 ms.

**4. `weighted` draws unevenly among the very smallest weights.**

- Input: "a" and "b", each with the weight `F64(-745).exp()`, which is 5e-324, as when weights come from log likelihoods.
- Right: half each, which is also what the run's log probability says.
- Seen: "a" has **0.25,** in recordings and in chains of redraws. With `F64(-740).exp()` it's within 0.01, so few users will meet this.

### Gaps for the owner to decide

- **Should a nudge work on a custom float that's often exactly 0?** Take rainfall that's 0 half the time and otherwise exponential, with the log probability `x => F64(0.5).ln() - x`. Redraws or varies leave it at 0 in a share of 0.50, but redraws and nudges of 0.5 in turn give 0.41. It has no true density. Yet NOTES.md provides for it in a vary, and README.md doesn't rule it out.
- **Should an exact match be weighed against a density?** NOTES.md says so. Let "on" have a chance of 0.5, and observe 0 from a normal with mean 0, whose deviation is 0.01 if it's on and 0 if not. "on" gets a share of 0.975, so the fit all but rules out the case that predicts the value exactly.
- **Should a rejected recording leave the random numbers as they were?** README.md says so. But a loop that tries `record` again with the same `rng` then gets the same rejection every time. One of mine did.
- **Should README.md's timings say that the sections are nested?** They're for 100 sections of 100. With 10,000 side by side, redrawing one took 16 ms and not 0.2 ms, and 1,000 moves took 10 s and not 0.1 s.
- **May a swap hide a problem?** NOTES.md says that it can. A procedure caught the failure of `int("bad", 2, 1)`, swapped `Scope`s with a second recording from the same seed, and succeeded. That's unlikely to happen by accident.

## 2027-01-08, at c4cd2c2

A second review, of what the first one left out. I installed the package in a new project, and called it from built programs, and from tests run as JavaScript and Wasm. I didn't try the findings above again, and the code hasn't changed since.

These were right:

- Sections whose functions differ only in their module, their type arguments, or which parameter gets the argument.
- Twenty kinds of argument, plain, in a `Shared` and in two of them. They included refined, distinct and recursive types, and records with their own `==` or a stand-in.
- Chains of 600,000 mixed moves on six models, each within 0.003 of weighted recordings. The models had a name that changes kind, choices that swap order, sliding float ranges, caught rejections, a deviation that may be 0, and a custom count of floats.
- Four chains at once from one run, and the deepest run inside a task and as JavaScript.
- Saved runs cut short at every byte, or with clashing names, a repeated field or a number out of range. All were refused.

### Bugs, worst first

**1. A run grows by a whole copy of a `Shared` with each edit, if the procedure makes it.**

This is README.md's example of sharing, with each spot's place chosen at random:

```stet
fn world(edit scope: Scope) -> List<F64> {
  period = scope.int("period", 2, 9)
  heights = Shared.of(List.filled_by(1_000_000, i => F64(i % period)))
  List.filled_by(2000, i => {
    scope.section_with("spot {i}", spot, (heights, scope.int("place {i}", 0, 999_999)))
  })
}
```

- Input: record it, and then `run = run.replay([:redraw("place {i}")], edit rng, world).run` for i from 0 to 499, keeping nothing but the latest run.
- Right: memory stays near the 8 MB of one map. The map's contents never change, and README.md says that it can be made "inside the procedure or outside". Redrawing "spot {i}" instead peaks at 17 MB, and the same edits with the map made outside peak at 13 MB.
- Seen: **773 MB after 100 edits, and 3.8 GB after 500.** At that rate, moving each spot once takes 15 GB. 1,000 `:redraw_one` moves took 3.7 GB, and adding 500 spots, one in each replay, took 3.8 GB. Terrain that depends on a choice can't be made outside.

**2. A chain of nudges that begins at an impossible run wanders off, and gives a wild fit.**

```stet
// Three readings of 5, each rounded to a whole number.
fn rounded(edit scope: Scope) -> F64 {
  var sum = 0.0
  for i in 0..3 {
    m = scope.normal("m {i}", 0.0, 10.0)
    scope.observe_float("y {i}", 5.0, m - 0.5, m + 0.5)
    sum += m
  }

  sum / 3.0
}
```

- Input: from a recording, 400,000 moves that propose `:nudge("m {rng.below(3)}", 1.0)`, after 1,000 that aren't counted, for each of the seeds 1 to 10.
- Right: an average of 5.0, by rule 14, since nudges can reach every run. All ten chains give that if they begin with each "m" at 5.2.
- Seen: **-132.7, 47.3, 138.4, 165.0, -324.8** and so on, with no failure. Each chain spent all of its time in impossible runs. Ten times as many moves made it worse: -212.0, 186.0, 264.6, -136.6, -496.1.
- README.md's advice helps only in part. With `:redraw("")` as every other move, the averages were from 3.5 to 5.0.
- The ticket on fitting has a move always accept while a total is minus infinity, so the owner has to say which rule gives way. README.md states that rule, but doesn't say to find a possible run before counting.

**3. As Wasm, an edit that makes a recursion endless crashes.**

```stet
fn river(edit scope: Scope, p: F64) -> Int fails Problem {
  if scope.chance("goes on", p) { 1 + scope.section_with("next", river, p) } else { 1 }
}

fn land(edit scope: Scope) -> Int fails Problem { river(edit scope, scope.float("p", 0.0, 1.0)) }
```

- Input: under `stet test --wasm`, from a run of `land`, the edit `[:set("p", :float(1.0))]`.
- Right: it fails with `:too_deep`, as it does natively and as JavaScript. NOTES.md says that such an edit "should fail and not crash".
- Seen: it runs out of stack (`it stopped: Depth`). So does recording 900 nested sections, which is within the limit, though 800 work. README.md doesn't say which targets the package is for.

### Gaps for the owner to decide

- **Should one observation that's never possible spoil a fit silently?** Add a missing reading, as a NaN, to the 4, 5 and 6 of README.md's fitted model. Every move is then accepted, and three seeds give the means -12.5, 3.0 and -30.5 in place of 5.0. That follows from README.md's rules, and only `totals()` shows it.
- **Should a tree whose branches are shared be read as if they weren't?** Take a uniform quadtree of floats, in which each level is one `Frozen` held four times. With 16 levels it has 17 nodes, and recording with it as a section's argument is instant, but an unedited replay with the very same tree takes 17 s. `Shared.of` takes 9 s for 14 levels. README.md only says that the value is read.
