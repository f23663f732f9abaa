// A designer likes a generated world except for one village, and edits it.
import bytes { Bytes }
import random
import reruns { Replay, Scope, Step }

data Village is Bytes { name: Text, trade: Text, houses: List<Int> }
data World { climate: Text, villages: List<Village> }

// How often each climate leads to fishing, farming and mining.
fn trades(climate: Str) -> List<(Text, F64)> {
  match climate {
    "desert" => [("fishing", 0.0), ("farming", 1.0), ("mining", 4.0)]
    else => [("fishing", 3.0), ("farming", 3.0), ("mining", 1.0)]
  }
}

fn village(edit scope: Scope, climate: Str) -> Village {
  name = scope.group("name", (edit parts) => {
    parts.one_of("start", ["Ash", "Birch", "Crow", "Elder", "Fox", "Heron", "Mill", "Thorn"])
      + parts.one_of("end", ["by", "combe", "ford", "ham", "stead", "wick"])
  })

  trade = scope.weighted("trade", trades(climate))
  houses = List.filled_by(scope.int("size", 2, 6), i => scope.int("house {i}", 1, 3))
  Village { name, trade, houses }
}

fn land(edit scope: Scope) -> Text { scope.one_of("climate", ["coast", "forest", "desert"]) }

fn world(edit scope: Scope) -> World {
  climate = scope.section("land", land)
  count = scope.int("villages", 3, 4)
  villages = List.filled_by(count, i => scope.section_with("village {i}", village, climate))
  World { climate, villages }
}

fn print_world(shown: World) {
  for i, place in shown.villages {
    skyline = place.houses.map(floors => ["▂", "▅", "█"][floors - 1]).join(" ")
    Console.print("  {i}  {place.name.pad_end(12)}{place.trade.pad_end(9)}{skyline}")
  }
}

fn print_names(label: Str, listed: [Text]) {
  if not listed.is_empty() { Console.print("  {label}: {listed.join(", ")}") }
}

fn print_replay(title: Str, replay: Replay<World>) {
  Console.print("\n{title}")
  print_world(replay.result)
  print_names("ran again", replay.ran)
  print_names("added", replay.added.map(choice => choice.name))
  print_names("dropped", replay.dropped.map(choice => choice.name))
}

fn main() {
  var rng = random.new(2)
  first = reruns.record(edit rng, world)
  Console.print("A world with a {first.result.climate} climate")
  print_world(first.result)

  redrawn = first.run.replay([:redraw("village 1")], edit rng, world)
  print_replay("Redraw village 1", redrawn)

  undone = redrawn.run.replay(redrawn.undo, edit rng, world)
  print_replay("Undo that", undone)

  fishing: List<Step> = [:set("village 0/trade", :text("fishing")), :lock("village 0")]
  locked = undone.run.replay(fishing, edit rng, world)
  print_replay("Make village 0 fish, and lock it", locked)

  Console.print("\nTurn the world into a desert")
  _ = locked.run.replay([:set("land/climate", :text("desert"))], edit rng, world) catch problem {
    Console.print("  refused: {problem}")
  }
}
