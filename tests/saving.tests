import bytes
import json
import random
import reruns { Run, Scope, Step }

import ./helpers { known_street, street }
import ./programs { perform, random_ops }

test "a saved run keeps its form" {
  saved = `[{"name":"a/n","value":{"int":3},"is_locked":true},`
    + `{"name":"a/x","value":{"float":0.5},"is_locked":false},`
    + `{"name":"b","value":{"bool":true},"is_locked":false},`
    + `{"name":"c","value":{"text":"oak"},"is_locked":false}]`

  run = json.decode<Run>(saved)
  expect run.get("a/n") == reruns.Choice { name: "a/n", value: :int(3), is_locked: true }
  expect json.encode(run) == saved
}

test "a loaded run replays to the same result with no random numbers" (seed: Int) {
  var rng = random.new(seed)
  ops = random_ops(edit rng, 4, brittle_share: 0.0)
  recorded = reruns.record(edit rng, (edit s) => perform(edit s, ops)).run
  first = recorded.replay([:lock("")], edit rng, (edit s) => perform(edit s, ops))
  loaded = each(
    json.try_decode<Run>(json.encode(first.run)),
    bytes.try_decode<Run>(bytes.encode(first.run)),
  ) else panic("it should load")

  var twin = copy rng
  again = loaded.replay([], edit rng, (edit s) => perform(edit s, ops))
  expect again.result == first.result and again.run.choices() == first.run.choices()
  expect again.undo == [] and rng.next() == twin.next()
}

fn any_float(edit scope: Scope) -> u64 { scope.normal("x", 0.0, 1.0).bits() }

test "a float is saved exactly" (generated: F64) {
  x = each(generated, -0.0, 0.1 + 0.2, 5e-324)
  if not x.is_finite() { return }

  var rng = random.new(1)
  run = reruns.record(edit rng, any_float).run
    .replay([:set("x", :float(x))], edit rng, any_float).run
  expect json.decode<Run>(json.encode(run)).replay([], edit rng, any_float).result == x.bits()
}

test "a saved undo works on a loaded run" {
  var rng = random.new(1)
  edited = known_street().replay([:set("houses", :int(1))], edit rng, street)
  undo = json.decode<List<Step>>(json.encode(edited.undo))
  undone = json.decode<Run>(json.encode(edited.run)).replay(undo, edit rng, street)
  expect undone.result == [100, 500, 800] and undone.added.size == 2
}

test "a saved run whose names are malformed or clash is refused" {
  second = each("", "c/", "c//d", "a", "a/b", "a/b/c", "c/".repeat(1000) + "c")
  saved = `[{"name":"a/b","value":{"int":1}},{"name":"NAME","value":{"int":1}}]`
  expect json.try_decode<Run>(saved) is not none
  expect json.try_decode<Run>(saved.replace("NAME", second)) is none
}
