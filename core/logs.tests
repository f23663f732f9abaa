import random

fn agrees(x: F64) -> Bool {
  ln(x).bits() == x.ln().bits() or (ln(x) - x.ln()).abs() <= 1e-15 * max(x.ln().abs(), 1.0)
}

expect ln(1.0).bits() == 0

test "it agrees with the usual log" (x: F64, seed: Int) {
  expect agrees(x)

  var rng = random.new(seed)
  for _ in 0..1000 {
    expect agrees(F64.from_bits(rng.next())) and agrees(2.0 * rng.float())
  }
}

test "it agrees at each step, halfway between them, and just beside those" {
  for half_steps in 0..=2 * steps {
    for scale in [0.5, 1.0, F64.smallest_normal(), F64.max_value()] {
      x = (1.0 + F64(half_steps) / F64(2 * steps)) * scale
      expect agrees(x) and agrees(x.nextafter(0.0)) and agrees(x.nextafter(F64.infinity()))
    }
  }
}
