import bytes
import codec
import json
import random
import reruns { Run, Scope, Step }

import ./helpers { known_street, street }
import ./programs { perform, random_ops }

test "a saved run keeps its form" {
  saved = `[{"name":"a/n","value":{"int":3},"is_locked":true},`
    + `{"name":"a/x","value":{"float":0.5},"is_locked":false},`
    + `{"name":"b","value":{"bool":true},"is_locked":false},`
    + `{"name":"c","value":{"text":"oak"},"is_locked":false}]`

  run = json.decode<Run>(saved)
  expect run.get("a/n") == reruns.Choice { name: "a/n", value: :int(3), is_locked: true }
  expect json.encode(run) == saved
}

test "a strict load refuses a misspelled lock" {
  saved = `[{"name":"n","value":{"int":3},"is_locked":true}]`
  expect json.decode_strict<Run>(saved).get("n")?.is_locked == true
  expect json.decode_strict<Run>(saved.replace("is_locked", "locked")) fails _
}

fn every_value(edit scope: Scope) -> Text {
  numbers = scope.group("a", (edit a) => "{a.int("n", 1, 6)} {a.float("x", 0.0, 1.0)}")
  "{numbers} {scope.chance("b", 0.5)} {scope.one_of("c", ["oak"])}"
}

test "a run and an edit that were saved earlier still load and replay" {
  run_bytes =
    try codec.from_base64("pAPfMLlWlJFDYS9uAcG36wNDYS94AMFB++IAAAAAAADgP0FiAMGpXQFBYwDB2PNDb2Fr")
  steps_bytes = try codec.from_base64("ZMEzSUFhwiTBQ2EvbsG36wTBUdRAwU+XQWI=")
  steps_json = `[{"unlock":"a"},{"set":["a/n",{"int":4}]},{"redraw":""},{"lock":"b"}]`
  run = try bytes.try_decode<Run>(run_bytes)
  steps = json.decode<List<Step>>(steps_json)
  expect steps == [:unlock("a"), :set("a/n", :int(4)), :redraw(""), :lock("b")]
  expect bytes.try_decode<List<Step>>(steps_bytes) == steps

  var rng = random.new(1)
  expect run.get("a/n")?.is_locked == true
  expect run.replay(steps[..2], edit rng, every_value).result == "4 0.5 true oak"
}

test "a vary is saved like any step" {
  steps: List<Step> = [:vary("a/n")]
  expect json.encode(steps) == `[{"vary":"a/n"}]`
  expect json.decode_strict<List<Step>>(json.encode(steps)) == steps
  expect bytes.try_decode<List<Step>>(bytes.encode(steps)) == steps
}

test "any list of choices is refused, or loads with just those" (spellings: List<List<u8>>) {
  saved = spellings.map(spelling => reruns.Choice {
    name: spelling.first_items(3).map(n => ["a", "b", "c", "é", " "][n % 5]).join("/"),
    value: :int(spelling.size),
  })

  is_valid = saved.all(choice => {
    choice.name != "" and saved.count(other => "{other.name}/".starts_with("{choice.name}/")) == 1
  })

  loaded = json.try_decode<Run>(json.encode(saved))
  expect (loaded is not none) == is_valid
  if loaded is some(run) {
    expect run.choices().size == saved.size and saved.all(choice => run.get(choice.name) == choice)
  }
}

test "a loaded run replays to the same result with no random numbers" (seed: Int) {
  var rng = random.new(seed)
  ops = random_ops(edit rng, 4, brittle_share: 0.0)
  recorded = reruns.record(edit rng, (edit s) => perform(edit s, ops)).run
  first = recorded.replay([:lock("")], edit rng, (edit s) => perform(edit s, ops))
  loaded = each(
    json.try_decode<Run>(json.encode(first.run)),
    bytes.try_decode<Run>(bytes.encode(first.run)),
  ) else panic("it should load")

  var twin = copy rng
  again = loaded.replay([], edit rng, (edit s) => perform(edit s, ops))
  expect again.result == first.result and again.run.choices() == first.run.choices()
  expect again.undo == [] and rng.next() == twin.next()
}

fn any_float(edit scope: Scope) -> u64 { scope.normal("x", 0.0, 1.0).bits() }

test "a float is saved exactly" (generated: F64) {
  x = each(generated, -0.0, 0.1 + 0.2, 5e-324)
  if not x.is_finite() { return }

  var rng = random.new(1)
  run = reruns.record(edit rng, any_float).run
    .replay([:set("x", :float(x))], edit rng, any_float).run
  expect json.decode<Run>(json.encode(run)).replay([], edit rng, any_float).result == x.bits()
}

test "a saved undo works on a loaded run" {
  var rng = random.new(1)
  edited = known_street().replay([:set("houses", :int(1))], edit rng, street)
  undo = json.decode<List<Step>>(json.encode(edited.undo))
  undone = json.decode<Run>(json.encode(edited.run)).replay(undo, edit rng, street)
  expect undone.result == [100, 500, 800] and undone.added.size == 2
}

test "a saved run whose names are malformed or clash is refused" {
  second = each("", "c/", "c//d", "a", "a/b", "a/b/c", "c/".repeat(1000) + "c")
  saved = `[{"name":"a/b","value":{"int":1}},{"name":"NAME","value":{"int":1}}]`
  expect json.try_decode<Run>(saved) is not none
  expect json.try_decode<Run>(saved.replace("NAME", second)) is none
}

test "a saved name can have 1,000 parts" {
  saved = [reruns.Choice { name: "c/".repeat(999) + "c", value: :int(1) }].list()
  expect json.decode<Run>(json.encode(saved)).choices() == saved
}
