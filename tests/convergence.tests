// Runs the tuner against a stand-in for a search, to see that the rate settles near its target.

import penalties { Constraint, Tuner, Weight }
import random

// The stand-in satisfies its constraint more often as the weight grows, and half of the time when
// the weight is `fair_weight`. Every report is a dead end. Returns the percentage that satisfied
// it.
fn settled_percent(constraint: Constraint, fair_weight: Weight, round_size: Int) -> Int {
  var tuner = Tuner<Int>.new([constraint]), rng = random.new(1), satisfied = 0
  settling_rounds = 1000
  measured_rounds = 4000
  for round in 0..settling_rounds + measured_rounds {
    for _ in 0..round_size {
      weight = tuner.penalties[0].weight
      is_satisfied = rng.below(weight + fair_weight) < weight
      _ = tuner.report(0, 0, [if is_satisfied { 0 } else { 1 }], is_dead_end: true)
      if is_satisfied and round >= settling_rounds { satisfied += 1 }
    }

    _ = tuner.end_round()
  }

  satisfied * 100 / (measured_rounds * round_size)
}

test "the rate settles near its target, from any starting weight and with rounds of any size" {
  constraint = Constraint { start_weight: each(1, 1_000_000_000), target_percent: each(10, 50, 90) }
  percent = settled_percent(constraint, each(1000, 1_000_000), round_size: each(1, 20))
  expect (percent - constraint.target_percent).abs() <= 3
}

test "small weights overshoot a low target, by as much as README.md says" {
  constraint = Constraint { target_percent: 20 }
  expect settled_percent(constraint, fair_weight: 10, round_size: 1) == 34
  expect settled_percent(constraint, fair_weight: 1000, round_size: 1) == 21
}
