// Compares the package with a plain model of the spec, on random procedures and random edits. The
// model keeps a flat Map of full names, always runs everything, and calls nothing of the package's.
import random { Rng }
import reruns { Choice, Problem, Reason, Run, Step, Value }

import ./kinds { Distribution, random_value, spelled, sway }
import ./programs { Op, State, perform, random_ops }

data Held { value: Value, is_locked: Bool }

// What an edit asks of a choice. With no value, it's to be drawn.
data Asked { value: Value?, is_locked: Bool = false, is_set: Bool = false }

fn Asked.is_for(self, value: Value) -> Bool { @value.map(spelled) == spelled(value) }

data SectionCall { ops: List<Op>, mood: Int, gave_up: Bool = false }

data Model {
  rng: Rng,
  asked: Map<Text, Asked> = Map(),
  held: Map<Text, Held> = Map(),
  scopes: Set<Text> = Set(),
  sections: Map<Text, SectionCall> = Map(),
}

data Refused { problems: List<Problem> }

fn refused(name: Str, reason: Reason) -> Refused {
  Refused { problems: [Problem { name, reason }] }
}

fn is_inside(name: Str, scope: Str) -> Bool { scope == "" or name.starts_with("{scope}/") }

fn ask(edit asked: Map<Text, Asked>, scopes: Set<Text>, step: Step) {
  match step {
    :set(name, value) => {
      is_locked = asked.get(name)?.is_locked else false
      if is_locked and not asked[name].is_for(value) { fail refused(name, :locked) }
      asked[name] = Asked { value, is_locked, is_set: true }
    }
    :lock(name) => for each_name in named(asked, scopes, name) { asked[each_name].is_locked = true }
    :unlock(name) => for each_name in named(asked, scopes, name) {
      asked[each_name].is_locked = false
    }
    :redraw(name) => {
      if asked.get(name)?.is_locked == true { fail refused(name, :locked) }
      for each_name in named(asked, scopes, name) {
        if not asked[each_name].is_locked { asked[each_name] = Asked { value: none } }
      }
    }
  }
}

fn named(asked: Map<Text, Asked>, scopes: Set<Text>, name: Str) -> List<Text> {
  if asked.has(name) { return [name] }
  inside = asked.keys().filter(other => is_inside(other, name))
  if inside.is_empty() and name != "" and not scopes.has(name) { fail refused(name, :unknown_name) }
  inside
}

fn Model.choose(edit self, name: Str, from: Distribution) -> Value {
  asked = @asked.get(name) else Asked { value: none }
  value = match asked.value {
    some(kept) if from.allows(kept) => kept
    some(_) if asked.is_set => fail refused(name, :set_not_allowed)
    some(_) if asked.is_locked => fail refused(name, :locked_not_allowed)
    _ if not from.makes_sense() => fail refused(name, :nothing_allowed)
    else => from.draw(edit @rng)
  }

  @held[name] = Held { value, is_locked: asked.is_locked }
  value
}

// Returns none if the program gives up.
fn Model.run(edit self, prefix: Str, ops: [Op], first_mood: Int) -> State? {
  var mood = first_mood, seen = List<Text>()
  for op in ops {
    (next, more): State = match op {
      :choose(name, question) => {
        value = @choose(prefix + name, question.distribution(mood))
        ((mood + sway(value)) % 4, [spelled(value)])
      }
      :if_odd(odd, even) => try @run(prefix, if mood % 2 == 1 { odd } else { even }, mood)
      :group(name, inner) | :section(name, inner) => {
        path = prefix + name
        @scopes.add(path)
        if op is :section(_, _) { @sections[path] = SectionCall { ops: inner, mood } }
        state = @run("{path}/", inner, mood)
        if edit @sections.get(path) is some(call) { call.gave_up = state is none }
        state else (0, [])
      }
      :give_up => if mood == 3 { return none } else { (mood, []) }
      // Only a rejection can be caught. The first other problem ends the run.
      :careless(inner) => @run(prefix, inner, mood) else (0, [])
    }

    mood = next
    seen.append(more)
  }

  (mood, seen)
}

fn Model.replay(self, steps: [Step], ops: [Op]) -> (Model, State) {
  var next = Model { rng: @rng }
  for name, held in @held {
    next.asked[name] = Asked { value: held.value, is_locked: held.is_locked }
  }

  for step in steps { ask(edit next.asked, @scopes, step) }
  result = next.run("", ops, 0) else (0, [])
  problems = next.asked.filter_map((name, asked) => {
    if next.held.has(name) or not (asked.is_set or asked.is_locked) { return none }
    Problem { name, reason: if asked.is_set { :set_not_reached } else { :locked_not_reached } }
  })

  if not problems.is_empty() { fail Refused { problems } }
  (next, result)
}

fn Model.choices(self) -> List<Choice> {
  @held.map((name, held) => Choice { name, value: held.value, is_locked: held.is_locked })
}

// A section has to run if it's called differently, gave up last time, or has a choice that's to
// change, unless it's inside one that doesn't have to.
fn Model.dependent_sections(self, before: Model) -> List<Text> {
  idle = @sections.keys().filter(path => {
    before.sections.get(path) == SectionCall { ..@sections[path], gave_up: false }
      and @asked.all((name, asked) => {
        not is_inside(name, path)
          or (before.held.get(name) is some(held) and asked.is_for(held.value))
      })
  })

  @sections.keys().filter(path => not idle.any(other => other == path or is_inside(path, other)))
}

fn random_step(edit rng: Rng, known: [Text], held: Map<Text, Held>) -> Step {
  name = rng.choice(known) else "0"
  wider = if rng.chance(0.15) { "" } else { name[..] }
  match rng.below(8) {
    0..=2 => :set(name, random_value(edit rng, held.get(name)?.value))
    3 => :lock(wider)
    4 => :unlock(wider)
    else => :redraw(wider)
  }
}

fn peek(take rng: Rng) -> u64 { rng.next() }

fn listed(choices: [Choice]) -> List<(Text, Text, Bool)> {
  choices.map(choice => (choice.name, spelled(choice.value), choice.is_locked))
}

// Replays both with one edit, and compares them. Returns none if the edit is rightly refused.
fn compare(run: Run, model: Model, steps: [Step], ops: [Op]) -> (Run, Model)? {
  var rng = copy model.rng
  (next, result) = model.replay(steps, ops) catch refusal {
    _ = run.replay(steps, edit rng, (edit s) => perform(edit s, ops)) catch problem {
      expect refusal.problems.has(problem) and peek(rng) == peek(model.rng)
      return none
    }

    panic("the edit should have been refused")
  }

  replay = run.replay(steps, edit rng, (edit s) => perform(edit s, ops))
  expect replay.result == result
    and listed(replay.run.choices()) == listed(next.choices())
    and peek(rng) == peek(next.rng)
  expect replay.ran == next.dependent_sections(model)
  expect listed(replay.added)
    == listed(next.choices().filter(choice => not model.held.has(choice.name)))
  expect listed(replay.dropped).sorted()
    == listed(model.choices().filter(choice => not next.held.has(choice.name))).sorted()
  changed =
    replay.changed.map(change => (change.name, spelled(change.before), spelled(change.after)))
  expect changed == next.held.filter_map((name, now) => {
    (before, after) = (spelled((try model.held.get(name)).value), spelled(now.value))
    if before == after { none } else { (name, before, after) }
  })

  again = replay.run.replay([], edit rng, (edit s) => perform(edit s, ops))
  expect again.result == result and again.undo == [] and peek(rng) == peek(next.rng)

  undone = replay.run.replay(replay.undo, edit rng, (edit s) => perform(edit s, ops))
  expect listed(undone.run.choices()) == listed(model.choices()) and peek(rng) == peek(next.rng)
  expect undone.result == model.replay([], ops).1
  (replay.run, next)
}

test "the package agrees with the model over a series of edits" (seed: Int) {
  var dice = random.stream(seed, 0), rng = random.stream(seed, 1)
  for _ in 0..5 {
    ops = random_ops(edit dice, 4)
    var model = Model { rng }.replay([], ops).0 catch refusal {
      _ = reruns.record(edit rng, (edit s) => perform(edit s, ops)) catch problem {
        expect refusal.problems == [problem]
        continue
      }

      panic("the recording should have failed")
    }

    var run = reruns.record(edit rng, (edit s) => perform(edit s, ops)).run
    expect listed(run.choices()) == listed(model.choices()) and peek(rng) == peek(model.rng)

    // Edits mostly name what's in the run, and sometimes what was in an earlier one.
    var ever_known = Set<Text>()
    for _ in 0..20 {
      current = model.held.keys() + model.scopes.keys()
      ever_known.extend(current)
      known = if dice.chance(0.2) { ever_known.keys() } else { current }
      steps =
        List.filled_by(Size(dice.between(1, 3)), _ => random_step(edit dice, known, model.held))
      (run, model) = compare(run, model, steps, ops) else continue
    }
  }
}
