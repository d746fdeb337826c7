import random

// Units are mostly tied to their neighbors, which makes chains and circles of every kind.
fn random_choice(seed: u32, units: Size) -> Choice {
  var rng = random.new(seed), choice = Choice.among(units)
  for _ in 0..rng.below(4 * units) {
    unit = rng.below(units)
    other = if rng.below(8) == 0 { rng.below(units) } else { (unit + 1) % units }
    weight = u32(1 + rng.below(3))
    match rng.below(30) {
      0 => choice.forbid(unit)
      1 | 2 => choice.keep_together([unit, other])
      3..=8 => choice.penalize_parting([unit, other], weight)
      9..=12 => choice.reward_all([unit, other], weight)
      else => choice.drag(unit, other)
    }
  }

  choice
}

test "shortening the chains never changes what's chosen" (seed: u32) {
  choice = random_choice(seed, each(4, 16, 60))
  expect choice.best() == choice.source_side()
}
