// Checks that weights stop fading while a search finds nothing valid, as a user sees it. There are
// two constraints, A and B, and most dead ends break just A.

import penalties { Change, Constraint, Tuner }
import ./helpers { default_tuner, play_stuck_round, weights }

test "from the fifth dry round in a row, weights only rise, until a report is valid" {
  var tuner = default_tuner(2)
  for expected in [[120, 83], [144, 69], [173, 57], [208, 47]] {
    _ = play_stuck_round(edit tuner, [1, 0])
    expect weights(tuner) == expected
  }

  expect play_stuck_round(edit tuner, [1, 0]) == [Change { constraint: 0, before: 208, after: 250 }]
  expect play_stuck_round(edit tuner, [1, 0]) == [Change { constraint: 0, before: 250, after: 300 }]
  expect weights(tuner) == [300, 47] and tuner.dry_rounds == 6

  _ = tuner.report("valid", 0, [0, 0], is_dead_end: false)
  _ = play_stuck_round(edit tuner, [1, 0])
  expect weights(tuner) == [360, 39] and tuner.dry_rounds == 0

  _ = play_stuck_round(edit tuner, [1, 0])
  expect weights(tuner) == [432, 32] and tuner.dry_rounds == 1
}

test "a round with no reports, or only a refused one, leaves the count alone" {
  var tuner = default_tuner(2)
  for _ in 0..3 { _ = play_stuck_round(edit tuner, [1, 0]) }
  expect tuner.end_round().is_empty()
  expect tuner.report("refused", 0, [0], is_dead_end: true) fails :wrong_count(2, 1)
  expect tuner.end_round().is_empty()
  expect weights(tuner) == [173, 57] and tuner.dry_rounds == 3

  for expected in [[208, 47], [250, 47]] {
    _ = play_stuck_round(edit tuner, [1, 0])
    expect weights(tuner) == expected
  }
}

test "with a patience of 1, weights fade only in a round that had a valid report" {
  var tuner = Tuner<Text>.new([Constraint {}, Constraint {}], patience: 1)
  _ = tuner.report("cheap", 10, [0, 0], is_dead_end: true)
  _ = tuner.end_round()
  expect weights(tuner) == [83, 83] and tuner.patience == 1

  _ = play_stuck_round(edit tuner, [1, 0])
  expect weights(tuner) == [100, 83]

  _ = tuner.report("step", 0, [1, 0], is_dead_end: false)
  expect tuner.end_round().is_empty() and tuner.dry_rounds == 2

  _ = tuner.report("dear", 20, [0, 0], is_dead_end: true)
  _ = tuner.end_round()
  expect weights(tuner) == [83, 69] and tuner.dry_rounds == 0 and tuner.best?.cost == 10
}

test "a problem with no valid candidate stops fading for good, unless the patience is very large" {
  (patience, last_weight) = each((5, 47), (Int.max_value(), 1))
  var tuner = Tuner<Text>.new([Constraint {}, Constraint {}], patience)
  for _ in 0..1000 { _ = play_stuck_round(edit tuner, [1, 0]) }
  expect weights(tuner) == [1_000_000_000, last_weight] and tuner.dry_rounds == 1000
}

test "any valid report puts the count back to 0, when its round ends" {
  var tuner = default_tuner(2)
  _ = tuner.report("best", 1, [0, 0], is_dead_end: true)
  _ = tuner.end_round()
  for _ in 0..2 { _ = play_stuck_round(edit tuner, [1, 0]) }

  _ = tuner.report("broken", 0, [0, 1], is_dead_end: false)
  _ = tuner.report("valid", each(0, 2), [0, 0], is_dead_end: each(false, true))
  expect tuner.dry_rounds == 2
  _ = play_stuck_round(edit tuner, [1, 0])
  expect tuner.dry_rounds == 0
}

test "a round is dry even if each constraint was satisfied by one report or another" {
  var tuner = default_tuner(2)
  _ = tuner.report("breaks B", 0, [0, 1], is_dead_end: false)
  _ = play_stuck_round(edit tuner, [1, 0])
  expect tuner.dry_rounds == 1
}

test "with no constraints, no round is dry" {
  var tuner = Tuner<Text>.new([], patience: 1)
  _ = tuner.report("valid", 0, [], is_dead_end: true)
  for _ in 0..2 {
    expect tuner.end_round().is_empty() and tuner.dry_rounds == 0
  }
}

test "a refused report counts for nothing, as a user sees by comparing tuners" {
  var tuner = default_tuner(2)
  _ = play_stuck_round(edit tuner, [1, 0])
  before = tuner
  expect tuner.report("refused", 0, each([0, -1], [1, Int.max_value()]), true) fails _
  expect tuner == before
  expect tuner.end_round().is_empty() and tuner.dry_rounds == 1
}

test "a weight at its maximum freezes a search, and a new one with smaller weights goes on" {
  var tuner = default_tuner(2)
  for _ in 0..89 { expect not play_stuck_round(edit tuner, [1, 0]).is_empty() }
  expect weights(tuner) == [1_000_000_000, 47]
  expect play_stuck_round(edit tuner, [1, 0]).is_empty()

  tuner =
    Tuner.new(weights(tuner).map(weight => Constraint { start_weight: max(weight / 1000, 1) }))
  expect weights(tuner) == [1_000_000, 1]
  _ = play_stuck_round(edit tuner, [1, 0])
  expect weights(tuner) == [1_200_000, 1]
}
