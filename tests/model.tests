// Compares the package with a plain model of the spec, on random procedures and random edits. The
// model keeps a flat Map of full names, always runs everything, and calls nothing of the package's.
import bytes
import json
import random { Rng }
import reruns { Choice, Problem, Reason, Replay, Run, Step, Totals, Value }

import /test/common { run_with }
import ./kinds { Distribution, random_value, spelled, sway }
import ./programs { Op, State, perform, random_ops, random_proposal, revised }

data Held { value: Value, is_locked: Bool }

// What an edit asks of a choice. With no value, it's to be drawn.
data Asked {
  value: Value?,
  // What each of its locks named. One from an earlier edit counts as naming the choice.
  locks: List<Text> = [],
  is_set: Bool = false,
  // Whether a wide redraw has freed it from its old value.
  is_freed: Bool = false,
  is_varied: Bool = false,
}

fn Asked.is_locked(self) -> Bool { not @locks.is_empty() }

fn Asked.is_for(self, value: Value) -> Bool { @value.map(spelled) == spelled(value) }

data SectionCall { ops: List<Op>, mood: Int, gave_up: Bool = false }

data Model {
  rng: Rng,
  asked: Map<Text, Asked> = Map(),
  // The wide steps that lock or unlock the choices which the edit adds, in order.
  covers: List<(Text, Bool)> = [],
  // The groups and sections of the earlier run.
  known_scopes: Set<Text> = Set(),
  held_before: Map<Text, Held> = Map(),
  held: Map<Text, Held> = Map(),
  // The log probabilities of the choices, and of the observations.
  chosen: Map<Text, F64> = Map(),
  observed: Map<Text, F64> = Map(),
  scopes: Set<Text> = Set(),
  sections: Map<Text, SectionCall> = Map(),
}

data Refused { problems: List<Problem> }

fn refused(name: Str, reason: Reason) -> Refused {
  Refused { problems: [Problem { name, reason }] }
}

fn is_inside(name: Str, scope: Str) -> Bool { scope == "" or name.starts_with("{scope}/") }

fn Model.ask(edit self, step: Step, follows_change: Bool) {
  match step {
    :set(name, value) => {
      asked = @asked_of(name)
      if @asked.has(name) and asked.is_locked() and not asked.is_for(value) {
        fail refused(name, :locked)
      }

      @asked[name] = Asked { ..asked, value, is_set: true }
    }
    :lock(name) => {
      if follows_change and not @asked.has(name) { @covers.push((name, true)) }
      for each_name in named(@asked, @known_scopes, name) { @asked[each_name].locks.push(name) }
    }
    :unlock(name) => {
      if not @asked.has(name) { @covers.push((name, false)) }
      for each_name in named(@asked, @known_scopes, name) { @asked[each_name].locks.clear() }
    }
    :redraw(name) => {
      if @asked.get(name)?.is_locked() == true { fail refused(name, :locked) }
      for each_name in named(@asked, @known_scopes, name) {
        edit asked = @asked[each_name]
        if not asked.is_locked() {
          asked = Asked { value: none, is_freed: asked.is_freed or each_name != name }
        }
      }
    }
    :vary(name) => {
      @ask(:redraw(name), follows_change)
      if not @asked.has(name) { fail refused(name, :not_a_choice) }
      @asked[name].is_varied = true
    }
  }
}

// A choice that the edit adds is locked if the last of the `covers` around it is a lock.
fn Model.asked_of(self, name: Str) -> Asked {
  is_covered = @covers.last_where(cover => is_inside(name, cover.0))?.1 == true
  @asked.get(name) else Asked { value: none, locks: if is_covered { [name] } else { [] } }
}

fn Model.has_to_reach(self, name: Str, asked: Asked) -> Bool {
  if asked.is_set { return true }
  if not asked.is_freed { return asked.is_locked() }
  asked.locks.any(lock => lock == name or (lock != "" and not @scopes.has(lock)))
}

fn named(asked: Map<Text, Asked>, scopes: Set<Text>, name: Str) -> List<Text> {
  if asked.has(name) { return [name] }
  inside = asked.keys().filter(other => is_inside(other, name))
  if inside.is_empty() and name != "" and not scopes.has(name) { fail refused(name, :unknown_name) }
  inside
}

fn Model.choose(edit self, name: Str, from: Distribution) -> Value {
  asked = @asked_of(name)
  value = match asked.value {
    some(kept) if from.allows(kept) => kept
    some(_) if asked.is_set => fail refused(name, :set_not_allowed)
    some(_) if asked.is_locked() => fail refused(name, :locked_not_allowed)
    _ if not from.makes_sense() => fail refused(name, :nothing_allowed)
    _ if asked.is_varied and @held_before.has(name) =>
      from.draw_other(edit @rng, @held_before[name].value) else fail refused(name, :no_other_value)
    else => from.draw(edit @rng)
  }

  @held[name] = Held { value, is_locked: asked.is_locked() }
  @chosen[name] = from.log_probability(value)
  value
}

// Returns none if the program gives up.
fn Model.run(edit self, prefix: Str, ops: [Op], first_mood: Int) -> State? {
  var mood = first_mood, seen = List<Text>()
  for op in ops {
    (next, more): State = match op {
      :choose(name, question) => {
        value = @choose(prefix + name, question.distribution(mood))
        ((mood + sway(value)) % 4, [spelled(value)])
      }
      :observe(name, question, value) => {
        from = question.distribution(mood)
        if not from.makes_sense() { fail refused(prefix + name, :nothing_allowed) }
        @observed[prefix + name] = from.log_probability(value)
        (mood, [])
      }
      :if_odd(odd, even) => try @run(prefix, if mood % 2 == 1 { odd } else { even }, mood)
      :group(name, inner) | :section(name, inner) => {
        path = prefix + name
        @scopes.add(path)
        if op is :section(_, _) { @sections[path] = SectionCall { ops: inner, mood } }
        state = @run("{path}/", inner, mood)
        if edit @sections.get(path) is some(call) { call.gave_up = state is none }
        state else (0, [])
      }
      :give_up => if mood == 3 { return none } else { (mood, []) }
      // Only a rejection can be caught. The first other problem ends the run.
      :careless(inner) => @run(prefix, inner, mood) else (0, [])
    }

    mood = next
    seen.append(more)
  }

  (mood, seen)
}

fn Model.replay(self, steps: [Step], ops: [Op]) -> (Model, State) {
  var next = Model { rng: @rng, known_scopes: @scopes, held_before: @held }
  for name, held in @held {
    next.asked[name] = Asked { value: held.value, locks: if held.is_locked { [name] } else { [] } }
  }

  for at, step in steps {
    next.ask(step, steps[..at].any(earlier => earlier is :set(_, _) | :redraw(_) | :vary(_)))
  }

  result = next.run("", ops, 0) else (0, [])
  problems = next.asked.filter_map((name, asked) => {
    if next.held.has(name) or not next.has_to_reach(name, asked) { return none }
    Problem { name, reason: if asked.is_set { :set_not_reached } else { :locked_not_reached } }
  })

  if not problems.is_empty() { fail Refused { problems } }
  (next, result)
}

fn Model.choices(self) -> List<Choice> {
  @held.map((name, held) => Choice { name, value: held.value, is_locked: held.is_locked })
}

// A section has to run if it's called differently, gave up last time, or has a choice that's to
// change, unless it's inside one that doesn't have to.
fn Model.dependent_sections(self, before: Model) -> List<Text> {
  idle = @sections.keys().filter(path => {
    before.sections.get(path) == SectionCall { ..@sections[path], gave_up: false }
      and @asked.all((name, asked) => {
        not is_inside(name, path)
          or (before.held.get(name) is some(held) and asked.is_for(held.value))
      })
  })

  @sections.keys().filter(path => not idle.any(other => other == path or is_inside(path, other)))
}

fn random_step(edit rng: Rng, known: [Text], held: Map<Text, Held>) -> Step {
  name = rng.choice(known) else "0"
  wider = if rng.chance(0.15) { "" } else { name[..] }
  match rng.below(10) {
    0..=2 => :set(name, random_value(edit rng, held.get(name)?.value))
    3 => :lock(wider)
    4 => :unlock(wider)
    5 | 6 => :vary(wider)
    else => :redraw(wider)
  }
}

// Steps on a choice and the scopes around it, so that they overlap more than random ones do.
fn overlapping_steps(edit rng: Rng, known: [Text], held: Map<Text, Held>) -> List<Step> {
  parts = (rng.choice(known) else "0").split('/').map(part => Text(part))
  List.filled_by(Size(rng.between(2, 5)), at => {
    name = parts[..rng.between(0, parts.size)].join("/")
    match rng.below(if at == 0 { 3 } else { 9 }) {
      0 | 1 => :redraw(name)
      2 => random_step(edit rng, known, held)
      3 => :unlock(name)
      4 => :vary(parts.join("/"))
      else => :lock(name)
    }
  })
}

fn peek(take rng: Rng) -> u64 { rng.next() }

fn listed(choices: [Choice]) -> List<(Text, Text, Bool)> {
  choices.map(choice => (choice.name, spelled(choice.value), choice.is_locked))
}

// A run and its model, as a series of edits leaves them.
data Trial {
  run: Run,
  model: Model,
  ops: List<Op>,
  result: State,
  // The steps and the procedure that would undo the last edit.
  undo: (List<Step>, List<Op>),
  is_just_loaded: Bool = false,
  // The kinds of thing that have happened.
  events: Set<Text> = Set(),
}

// Records with both. Returns none if the recording rightly fails.
fn Trial.start(take rng: Rng, ops: List<Op>) -> Trial? {
  (model, result) = Model { rng }.replay([], ops) catch refusal {
    _ = reruns.record(edit rng, (edit s) => perform(edit s, ops)) catch problem {
      expect refusal.problems == [problem]
      return none
    }

    panic("the recording should have failed")
  }

  first = reruns.record(edit rng, (edit s) => perform(edit s, ops))
  expect first.result == result
    and listed(first.run.choices()) == listed(model.choices())
    and peek(rng) == peek(model.rng)
  Trial { run: first.run, model, ops, result, undo: ([], ops) }
}

// Replays both with one edit, and compares them.
fn Trial.replay(edit self, steps: [Step], ops: List<Op>) {
  var rng = copy @model.rng
  (next, result) = @model.replay(steps, ops) catch refusal {
    _ = @run.replay(steps, edit rng, (edit s) => perform(edit s, ops)) catch problem {
      expect refusal.problems.has(problem) and peek(rng) == peek(@model.rng)
      @events.add("{problem.reason}")
      return
    }

    panic("the edit should have been refused")
  }

  replay = @run.replay(steps, edit rng, (edit s) => perform(edit s, ops))
  expect replay.result == result
    and listed(replay.run.choices()) == listed(next.choices())
    and peek(rng) == peek(next.rng)
  expect replay.ran == next.dependent_sections(@model)
  expect_differences(replay, @model, next)
  expect_totals(replay.run, next, ops)

  again = replay.run.replay([], edit rng, (edit s) => perform(edit s, ops))
  expect again.result == result and again.undo == [] and peek(rng) == peek(next.rng)

  undone = replay.run.replay(replay.undo, edit rng, (edit s) => perform(edit s, @ops))
  expect listed(undone.run.choices()) == listed(@model.choices()) and peek(rng) == peek(next.rng)
  expect undone.result == @result

  if 0 < replay.ran.size < next.sections.size { @events.add("some sections skipped") }
  if replay.added.any(choice => choice.is_locked and not next.asked.has(choice.name)) {
    @events.add("added choice locked")
  }

  if replay.dropped.any(choice => next.asked[choice.name].is_locked()) {
    @events.add("freed choice dropped")
  }

  if replay.changed.any(change => next.asked[change.name].is_varied) {
    @events.add("choice varied")
  }

  if not replay.undo.is_empty() {
    if ops != @ops { @events.add("procedure changed") }
    if @is_just_loaded { @events.add("loaded run edited") }
  }

  self = Trial {
    run: replay.run,
    model: next,
    ops,
    result,
    undo: (replay.undo, @ops),
    events: @events,
  }
}

fn expect_differences(replay: Replay<State>, before: Model, after: Model) {
  expect listed(replay.added)
    == listed(after.choices().filter(choice => not before.held.has(choice.name)))
  expect listed(replay.dropped).sorted()
    == listed(before.choices().filter(choice => not after.held.has(choice.name))).sorted()
  expect replay.changed.map(change => (change.name, spelled(change.before), spelled(change.after)))
    == after.held.filter_map((name, held) => {
      (was, now) = (spelled((try before.held.get(name)).value), spelled(held.value))
      if was == now { none } else { (name, was, now) }
    })
}

// A run's totals are close to the model's, and exactly those of a first run with the same values.
fn expect_totals(run: Run, model: Model, ops: [Op]) {
  first = run_with(
    model.held.map((name, held) => Step.set(name, held.value)),
    (edit s) => perform(edit s, ops),
  )
  for name in model.scopes.keys() + model.chosen.keys() + model.observed.keys() + [""] {
    totals = run.totals_of(name) else panic("it should be in the run")
    expect totals.choices is some(choices) and is_close(choices, total_in(model.chosen, name))
    expect totals.observations is some(seen) and is_close(seen, total_in(model.observed, name))
    expect first.totals_of(name).map(bits_of) == bits_of(totals)
  }
}

fn total_in(logs: Map<Text, F64>, scope: Str) -> F64 {
  logs.map((name, log) => if name == scope or is_inside(name, scope) { log } else { 0.0 }).sum()
}

fn is_close(a: F64, b: F64) -> Bool { a == b or (a - b).abs() < 1e-9 }
fn bits_of(totals: Totals) -> (u64?, u64?) { (totals.choices?.bits(), totals.observations?.bits()) }

// A saved run has only its choices, so it forgets what sections returned, and any empty scopes.
fn Trial.save_and_load(edit self, as_json: Bool) {
  (run, undo) = if as_json {
    (json.try_decode<Run>(json.encode(@run)), json.try_decode<List<Step>>(json.encode(@undo.0)))
  } else {
    (bytes.try_decode<Run>(bytes.encode(@run)), bytes.try_decode<List<Step>>(bytes.encode(@undo.0)))
  }

  @run = run else panic("the run should load")
  @undo.0 = undo else panic("the undo should load")
  @model = Model { rng: @model.rng, held: @model.held }
  @is_just_loaded = true
  expect listed(@run.choices()) == listed(@model.choices())
}

// Makes a series of edits to a random procedure's run, and returns what happened.
fn try_edits(edit dice: Rng) -> Set<Text> {
  var trial = Trial.start(random.new(dice.next()), random_ops(edit dice, 4)) else return Set()

  // Edits mostly name what's in the run, and sometimes what was in an earlier one.
  var ever_known = Set<Text>()
  for _ in 0..25 {
    if dice.chance(0.15) { trial.save_and_load(dice.chance(0.5)) }
    current = trial.model.held.keys() + trial.model.scopes.keys()
    ever_known.extend(current)
    known = if dice.chance(0.2) { ever_known.keys() } else { current }
    steps = List.filled_by(Size(dice.between(1, 3)), _ => {
      random_step(edit dice, known, trial.model.held)
    })

    match dice.below(10) {
      0 => trial.replay(trial.undo.0, trial.undo.1)
      1 => trial.replay([], revised(edit dice, trial.ops))
      2 => trial.replay(steps, revised(edit dice, trial.ops))
      else => trial.replay(steps, trial.ops)
    }

    // These are tried on a copy, since their locks would hold back the edits that follow.
    if dice.chance(0.3) {
      var aside = copy trial
      aside.replay(overlapping_steps(edit dice, known, trial.model.held), trial.ops)
      trial.events = aside.events
    }
  }

  trial.events
}

test "the package agrees with the model over a series of edits" (seed: Int) {
  var dice = random.new(seed)
  for _ in 0..6 { _ = try_edits(edit dice) }
}

test "the random edits reach every outcome" {
  var dice = random.new(1), events = Set<Text>()
  for _ in 0..50 { events.add_all(try_edits(edit dice)) }
  expect events.keys().sorted() == [
    "added choice locked",
    "choice varied",
    "freed choice dropped",
    "loaded run edited",
    "locked",
    "locked_not_allowed",
    "locked_not_reached",
    "no_other_value",
    "not_a_choice",
    "nothing_allowed",
    "procedure changed",
    "set_not_allowed",
    "set_not_reached",
    "some sections skipped",
    "unknown_name",
  ]
}

// The model of a run that has just these choices, and its result.
fn modeled(choices: [Choice], ops: [Op]) -> (Model, State) {
  held = Map.of(
    choices,
    choice => (choice.name, Held { value: choice.value, is_locked: choice.is_locked }),
  )
  (model, result) = Model { rng: random.new(0), held }.replay([], ops)
  expect listed(model.choices()) == listed(choices)
  (model, result)
}

fn Model.impossible_count(self) -> Int {
  (@chosen.values() + @observed.values()).count(log => log == -F64.infinity())
}

// Makes a random move, and checks all but whether it should have accepted.
fn Trial.move(edit self, edit dice: Rng, ops: List<Op>) {
  var rng = copy @model.rng
  (unedited, _) = @model.replay([], ops) catch refusal {
    _ = @run.move(:redraw_one, edit rng, (edit s) => perform(edit s, ops)) catch problem {
      expect refusal.problems.has(problem) and peek(rng) == peek(@model.rng)
      return
    }

    panic("the move should have failed")
  }

  proposal = random_proposal(edit dice, unedited.choices().filter(choice => not choice.is_locked))
  reruns.Move { is_accepted, result, run, added, dropped, changed, undo, ran } =
    @run.move(proposal, edit rng, (edit s) => perform(edit s, ops))
  (next, expected) = modeled(run.choices(), ops)
  expect result == expected and peek(rng) != peek(unedited.rng)
  expect is_accepted or listed(run.choices()) == listed(unedited.choices())
  expect next.impossible_count() <= unedited.impossible_count()
  expect listed(run.choices().filter(choice => choice.is_locked)).sorted()
    == listed(@model.choices().filter(choice => choice.is_locked)).sorted()
  expect_differences(Replay { result, run, added, dropped, changed, undo, ran }, @model, next)
  expect_totals(run, next, ops)

  undone = run.replay(undo, edit rng, (edit s) => perform(edit s, @ops))
  expect listed(undone.run.choices()) == listed(@model.choices())
  self = Trial { run, model: Model { ..next, rng }, ops, result, undo: (undo, @ops) }
}

test "a move gives a run of the model's, with the same locks, and says what changed" (seed: Int) {
  var dice = random.new(seed)
  for _ in 0..4 {
    var trial = Trial.start(random.new(dice.next()), random_ops(edit dice, 4)) else continue
    for _ in 0..25 {
      if dice.chance(0.1) and dice.choice(trial.model.held.keys()) is some(name) {
        trial.replay([:lock(name)], trial.ops)
      }

      if dice.chance(0.15) { trial.save_and_load(dice.chance(0.5)) }
      ops = if dice.chance(0.2) { revised(edit dice, trial.ops) } else { trial.ops }
      trial.move(edit dice, ops)
    }
  }
}
