// Runs the tuner against a stand-in for a search, to see that the rate settles near its target.

import penalties { Constraint, Tuner, Weight }
import random

// The stand-in satisfies its constraint more often as the weight grows, and half of the time when
// the weight is `fair_weight`. Every report is a dead end, unless `dead_end_every` spaces them out.
// Returns the percentage that satisfied it.
fn settled_percent(
  constraint: Constraint,
  fair_weight: Weight,
  round_size: Int,
  dead_end_every: Int = 1,
) -> Int {
  var tuner = Tuner<Int>.new([constraint]), rng = random.new(1), satisfied = 0
  settling_rounds = 1000
  measured_rounds = 4000
  for round in 0..settling_rounds + measured_rounds {
    for count in 1..=round_size {
      weight = tuner.penalties[0].weight
      is_satisfied = rng.below(weight + fair_weight) < weight
      is_dead_end = count % dead_end_every == 0
      _ = tuner.report(0, 0, [if is_satisfied { 0 } else { 1 }], is_dead_end)
      if is_satisfied and round >= settling_rounds { satisfied += 1 }
    }

    _ = tuner.end_round()
  }

  satisfied * 100 / (measured_rounds * round_size)
}

test "the rate settles near its target, from any starting weight and with rounds of any size" {
  constraint = Constraint { start_weight: each(1, 1_000_000_000), target_percent: each(10, 50, 90) }
  percent = settled_percent(constraint, each(1000, 1_000_000), round_size: each(1, 20))
  expect (percent - constraint.target_percent).abs() <= 3
}

test "small weights overshoot a low target, by as much as README.md says" {
  constraint = Constraint { target_percent: 20 }
  expect settled_percent(constraint, fair_weight: 10, round_size: 1) == 34
  expect settled_percent(constraint, fair_weight: 1000, round_size: 1) == 21
}

test "the rate settles near its target with one dead end among many reports" {
  (target_percent, percent) = each((20, 22), (50, 49))
  constraint = Constraint { target_percent }
  expect settled_percent(constraint, 1000, round_size: 20, dead_end_every: 20) == percent
}

test "a large step overshoots a low target, by as much as README.md says" {
  constraint = Constraint { target_percent: 20, step_percent: 1000 }
  expect settled_percent(constraint, fair_weight: 1000, round_size: 1) == 33
}

test "twenty dead ends in each round bring the rate back near its target" {
  (step_percent, fair_weight, dead_end_every) = each((40, 10, 1), (1000, 1000, 1), (40, 1000, 20))
  constraint = Constraint { target_percent: 20, step_percent: u32(step_percent) }
  percent = settled_percent(constraint, fair_weight, 20 * dead_end_every, dead_end_every)
  expect (percent - 20).abs() <= 3
}

// The same stand-in with ten constraints, which it seldom satisfies all at once.
test "rates settle above their target while fading is held, by as much as README.md says" {
  (patience, percent) = each((5, 74), (Int.max_value(), 49))
  var tuner = Tuner<Int>.new(List.filled(10, Constraint {}), patience), rng = random.new(1)
  for _ in 0..5000 {
    violations = tuner.penalties.map(penalty => {
      if rng.below(penalty.weight + 1000) < penalty.weight { 0 } else { 1 }
    })

    _ = tuner.report(0, 0, violations, is_dead_end: true)
    _ = tuner.end_round()
  }

  expect tuner.tallies(0).overall.percent() == percent
}
