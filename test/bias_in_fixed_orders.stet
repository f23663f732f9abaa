// Makes moves in a fixed order, over and over, on small random models. Moves that are each fair can
// still fall into step with one another, so this checks the share of every run.
import random { Rng }
import reruns { Proposal, Scope }

import ./common { Chain, verify, verify_fit }

// Some fair dice, and how likely an observation is for each way that they can fall.
data Model { faces: List<Size>, likelihoods: List<F64> }

// Most runs are equally likely, since that's when a move has the least reason to refuse.
fn random_model(edit rng: Rng) -> Model {
  faces: List<Size> = List.filled_by(rng.between(2, 4), _ => if rng.chance(0.7) { 2 } else { 3 })
  uneven_share = [0.0, 0.1, 0.5][rng.below(3)]
  var run_count = 1
  for count in faces { run_count *= count }
  Model {
    faces,
    likelihoods: List.filled_by(run_count, _ => if rng.chance(uneven_share) { 0.25 } else { 0.5 }),
  }
}

fn die(edit scope: Scope, faces: Size) -> Int { scope.int("face", 0, faces - 1) }
fn two_faced_die(edit scope: Scope) -> Int { die(edit scope, 2) }

// Returns the run's place in `likelihoods`.
fn Model.perform(self, edit scope: Scope) -> Int {
  var place = 0
  for i, count in @faces {
    face = if count == 2 {
      scope.section("{i}", two_faced_die)
    } else {
      scope.section_with("{i}", die, count)
    }

    place = place * count + face
  }

  scope.observe_chance("seen", true, @likelihoods[place])
  place
}

// Each choice is named at least once, so every run can be reached.
fn random_order(edit rng: Rng, choice_count: Size) -> List<Proposal> {
  var named = List.filled_by(choice_count, i => i)
  for _ in 0..rng.below(3) { named.push(rng.below(choice_count)) }
  rng.shuffle(edit named)
  named.map(i => if rng.chance(0.85) { Proposal.vary("{i}/face") } else { :redraw("{i}") })
}

// How far the share of any run is from its probability.
fn worst_error(edit rng: Rng, model: Model, order: [Proposal]) -> F64 {
  run = reruns.record(edit rng, (edit s) => model.perform(edit s)).run
  var chain = Chain { run, rng, length: 100_000 }
  places =
    chain.walk((edit s) => model.perform(edit s), (i, edit _) => order[i % order.size], _ => {})
  rng = chain.rng

  var errors = model.likelihoods.map(likelihood => -likelihood / model.likelihoods.sum())
  for place in places { errors[place] += 1.0 / F64(places.size) }
  errors.map(error => error.abs()).max() else panic("a model has runs")
}

type Coin = chance | int | one_of | weighted | custom

fn toss(edit scope: Scope, name: Str, coin: Coin) -> Bool {
  match coin {
    :chance => scope.chance(name, 0.5)
    :int => scope.int(name, 0, 1) == 1
    :one_of => scope.one_of(name, ["heads", "tails"]) == "heads"
    :weighted => scope.weighted(name, [("heads", 2.0), ("tails", 2.0)]) == "heads"
    :custom =>
      scope.custom_int(name, n => n is 0 | 1, (edit rng) => rng.below(2), _ => F64(0.5).ln()) == 1
  }
}

fn coins(edit scope: Scope, coin: Coin) -> Bool {
  do_match = toss(edit scope, "a", coin) == toss(edit scope, "b", coin)
  _ = scope.int("die", 1, 6)
  do_match
}

fn vary_in_turn(coin: Coin) {
  var counted = 0, accepted = 0
  verify_fit(
    "{coin} coins match",
    0.5,
    0.01,
    (edit s) => coins(edit s, coin),
    (i, edit _) => :vary(["a", "b", "die"][i % 3]),
    move => {
      verify(move.changed.size == Int(move.is_accepted))
      counted += 1
      accepted += Int(move.is_accepted)
      F64(Int(move.result))
    },
  )

  verify(F64(accepted) >= 0.89 * F64(counted))
}

fn main() {
  for kind in Coin.all { vary_in_turn(kind) }

  var rng = random.new(1), biased = 0
  for _ in 0..80 {
    model = random_model(edit rng)
    order = random_order(edit rng, model.faces.size)
    error = worst_error(edit rng, model, order)
    if error > 0.01 {
      Console.print("{model} is out by {error.to_fixed(3)} for {order}")
      biased += 1
    }
  }

  verify(biased == 0)
}
