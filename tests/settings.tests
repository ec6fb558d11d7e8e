// Checks the settings against README.md, as a user sees them.

import penalties { Constraint, StepPercent, TargetPercent, Tuner, Weight }
import sim
import tasks

test "the defaults are the documented ones" {
  expect Constraint {} == Constraint {
    start_weight: 100,
    min_weight: 1,
    max_weight: 1_000_000_000,
    target_percent: 50,
    step_percent: 40,
  }

  expect Tuner<Int>.new([]).patience == 5
}

// Whether a search can start with these settings. Any that are out of range panic.
fn accepts(
  low: Int,
  start: Int,
  high: Int,
  target: Int = 50,
  step: Int = 40,
  patience: Int = 5,
) -> Bool {
  sim.allow_panics(1)
  first_weight = tasks.isolated(() => {
    constraint = Constraint {
      start_weight: Weight(start),
      min_weight: Weight(low),
      max_weight: Weight(high),
      target_percent: TargetPercent(target),
      step_percent: StepPercent(step),
    }

    Tuner<Int>.new([constraint], patience).penalties[0].weight
  }) catch _ {
    return false
  }

  expect first_weight == start
  true
}

fn any_weight() -> Int { each(-1, 0, 1, 2, 100_000, 2_000_000_000, Int.max_value()) }

test "weights are accepted just when they're positive, with the start within the bounds" {
  (low, start, high) = (any_weight(), any_weight(), any_weight())
  expect accepts(low, start, high) == (1 <= low <= start <= high)
}

test "a target is accepted just when it's from 1 to 100" {
  target = each(-1..=101)
  expect accepts(1, 1, 1, target: target) == (1 <= target <= 100)
}

test "a step is accepted just when it's positive and fits in 32 bits" {
  expect accepts(1, 1, 1, step: each(1, 100, 1001, 4_294_967_295))
  expect not accepts(1, 1, 1, step: each(-1, 0, 4_294_967_296))
}

test "a patience is accepted just when it's positive" {
  patience = each(Int.min_value(), -1, 0, 1, 2, Int.max_value())
  expect accepts(1, 1, 1, patience: patience) == (patience >= 1)
}
