// Looks for bias in moves on random procedures, without using the formula that they do. If a run is
// drawn in proportion to its probability, each move from it is as likely as the opposite one. So
// any measure of a run has to go up as often as it goes down.
import random { Rng }
import reruns { Proposal, Run, Step }

import /test/common { empty_run }
import ./programs { Op, perform, random_ops, random_proposal }

// Returns a run in proportion to its probability, or none. No density here is above 1.
fn fair_run(edit rng: Rng, ops: [Op], locks: [Step]) -> Run? {
  run = empty_run().replay(locks, edit rng, (edit s) => perform(edit s, ops)).run catch _ {
    return none
  }

  locked = run.choices()
    .filter_map(choice => if choice.is_locked { run.totals_of(choice.name)?.choices } else { none })
  if rng.chance((locked.sum() + try run.totals().observations).exp()) { run } else { none }
}

fn measures(run: Run) -> [F64; 3] {
  totals = run.totals()
  (some(choices), some(observations)) =
    (totals.choices, totals.observations) else panic("they should be known")
  [F64(run.choices().size), choices, observations]
}

data Tally { ups: Int = 0, downs: Int = 0 }

test "moves go each way equally often" {
  set_time_limit(120s)
  var rng = random.new(1), tallies = Map<(Int, Int), Tally>()
  for _ in 0..40_000 {
    // The locks and the proposal come from another run, since they mustn't depend on the fair one.
    ops = random_ops(edit rng, 2, brittle_share: 0.0)
    sample = reruns.record(edit rng, (edit s) => perform(edit s, ops)).run.choices()
    locks = rng.sample(sample, rng.below(2))
      .flat_map(choice => [Step.set(choice.name, choice.value), :lock(choice.name)].list())
    for _ in 0..10 {
      proposal = random_proposal(edit rng, sample)
      run = fair_run(edit rng, ops, locks) else continue
      move = run.move(proposal, edit rng, (edit s) => perform(edit s, ops)) catch problem {
        expect problem.reason is :locked | :unknown_name | :not_a_float
          or (problem.reason is :not_a_choice and proposal is :vary(name) and run.get(name) is none)
        continue
      }

      kind = match proposal {
        :redraw(_) => 0
        :nudge(_, _) => 1
        :redraw_one => 2
        :vary(_) => 3
      }

      (before, after) = (measures(run), measures(move.run))
      for i in 0..before.size {
        edit tally = tallies.get_or_insert((kind, i), Tally {})
        if after[i] > before[i] { tally.ups += 1 }
        if after[i] < before[i] { tally.downs += 1 }
      }
    }
  }

  // A fair coin strays this far less than once in 30 million tries.
  for _, tally in tallies {
    expect F64((tally.ups - tally.downs).abs()) <= 6.0 * F64(tally.ups + tally.downs).sqrt()
  }

  expect [0, 1, 2, 3].all(kind => tallies[(kind, 1)].ups > 1000)
}
