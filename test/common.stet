// What the scripts in this folder and in slow/ have in common. The tests in tests/ use it too.
import random { Rng }
import reruns { Move, Problem, Proposal, Run, Scope, Step }

// A script can't use `expect`.
pub fn verify(holds: Bool) { require holds }

pub fn empty_run() -> Run {
  var rng = random.new(1)
  reruns.record(edit rng, (edit _) => 0).run
}

// A first run of a procedure, with the values that these steps set.
pub fn run_with<T: Owned>(steps: [Step], procedure: fn(edit Scope) -> T fails Problem) -> Run {
  var rng = random.new(1)
  empty_run().replay(steps, edit rng, procedure).run
}

// A chain of moves. The first `warm_up` depend on where it began, and the next `length` count.
pub data Chain { run: Run, rng: Rng, warm_up: Size = 0, length: Size }

// One move of a chain, and the run that it was made from.
pub data Link<T> { before: Run, move: Move<T>, counts: Bool }

// Makes the moves, shows each to `inspect`, and returns the results of those that count. `propose`
// is given a move's number. The chain is left at its last run.
pub fn Chain.walk<T: Owned>(
  edit self,
  procedure: fn(edit Scope) -> T fails Problem,
  propose: fn(Int, edit Rng) -> Proposal,
  inspect: fn(Link<T>) fails Problem,
) -> List<T> {
  var results = List<T>()
  for i in 0..@warm_up + @length {
    proposal = propose(i, edit @rng)
    move = @run.move(proposal, edit @rng, procedure)
    link = Link { before: @run, move, counts: i >= @warm_up }
    inspect(link)
    @run = link.move.run
    if link.counts { results.push(link.move.result) }
  }

  results
}

pub fn average(xs: [F64]) -> F64 { xs.sum() / F64(xs.size) }

// What should never happen gets no tolerance.
pub fn verify_near(label: Str, found: F64, wanted: F64, tolerance: F64) {
  Console.print("{label}: {found.to_fixed(3)}, for {wanted.to_fixed(3)}")
  verify((found - wanted).abs() <= if wanted == 0.0 { 0.0 } else { tolerance })
}

// Checks the average of `measure` over the moves that count. The chain begins from a recording, as
// a user's does, and is tried with several seeds.
pub fn verify_fit<T: Owned>(
  label: Str,
  wanted: F64,
  tolerance: F64,
  procedure: fn(edit Scope) -> T fails Problem,
  propose: fn(Int, edit Rng) -> Proposal,
  measure: fn(Move<T>) -> F64,
) {
  for seed in 1..=5 {
    var rng = random.new(seed), sum = 0.0
    recording = reruns.record(edit rng, procedure)
    var chain = Chain { run: recording.run, rng, warm_up: 50_000, length: 400_000 }
    _ = chain.walk(procedure, propose, link => if link.counts { sum += measure(link.move) })
    verify_near("{label}, seed {seed}", sum / F64(chain.length), wanted, tolerance)
  }
}
