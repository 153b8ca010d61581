import random

test "cuts are even unless something is in the way" {
  expect cuts(4, []) == [0.25, 0.5, 0.75]
  expect cuts(4, [0.01, 0.375]) == [0.25, 0.5, 0.75]
  expect cuts(2, [0.5]) == [1.0 / 3.0, 2.0 / 3.0]
}

test "cuts keep clear of another side's cells, and leave no part too long" (seed: u16) {
  var rng = random.new(seed)
  (count, others, shift) = (2 + rng.below(20), 2 + rng.below(20), F64(rng.below(3)) * rng.float())
  obstacles = List.filled_by(others, i => (F64(i) + shift) / F64(others))
  found = cuts(count, obstacles)
  gap = 1.0 / F64(max(count, others))
  for cut in found {
    expect obstacles.all(obstacle => (cut - obstacle).abs() > 0.12 * gap)
  }

  all = [0.0] + found + [1.0]
  for i in 1..all.size {
    expect 0.25 < (all[i] - all[i - 1]) * F64(count) < 1.0 + 1e-12
  }
}
