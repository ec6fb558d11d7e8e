// Adds constraints during a search, as a user does.

import penalties { Best, Constraint, Refusal, Tallies, Tally, Tuner }
import ./helpers { a, b, c, default_tuner, play_round_at_position, play_stuck_round, weights }

const nothing_counted = Tallies { round: Tally {}, dead_ends: Tally {}, overall: Tally {} }

test "the position can break a constraint that's added" {
  var tuner = default_tuner(2)
  expect tuner.set_position(50, [(a, 2)]) == 250
  expect tuner.add_constraint(Constraint { start_weight: 30 }, violation: 4) == c
  expect tuner.position_score() == 370 and tuner.broken_constraints() == [a, c]
  expect tuner.tallies(c) == nothing_counted
  expect tuner.try_move(50, [(c, 0)]) == 250
  expect tuner.score(50, [2, 0, 4]) == 370
  expect tuner.score(50, [2, 0]) fails :wrong_count(3, 2)
}

test "a constraint can be added between rounds, with no position" {
  var tuner = default_tuner(2)
  _ = play_stuck_round(edit tuner, [1, 0])
  expect tuner.add_constraint(Constraint {}) == c
  expect weights(tuner) == [120, 83, 100] and tuner.dry_rounds == 1
  expect tuner.tallies(c) == nothing_counted
  expect tuner.position_cost() fails :no_position

  _ = play_stuck_round(edit tuner, [0, 1, 1])
  expect weights(tuner) == [100, 100, 120] and tuner.dry_rounds == 2
  expect tuner.tallies(a).overall == Tally { satisfied: 1, total: 2 }
  expect tuner.tallies(c).overall == Tally { satisfied: 0, total: 1 }
}

test "a constraint that's added in mid-round is judged by its own tallies" {
  var tuner = default_tuner(2)
  for _ in 0..3 { _ = tuner.report("stuck", 0, [1, 0], is_dead_end: true) }
  _ = tuner.add_constraint(Constraint {})
  _ = tuner.report("stuck", 0, [0, 0, 1], is_dead_end: true)
  expect tuner.tallies(a).dead_ends == Tally { satisfied: 1, total: 4 }
  expect tuner.tallies(b).dead_ends == Tally { satisfied: 4, total: 4 }
  expect tuner.tallies(c).dead_ends == Tally { satisfied: 0, total: 1 }

  _ = tuner.end_round()
  expect weights(tuner) == [110, 83, 120]
}

test "constraints that join one round at different times each have their own tallies" {
  var tuner = default_tuner(1)
  _ = tuner.report("first", 0, [1], is_dead_end: true)
  _ = tuner.add_constraint(Constraint {})
  _ = tuner.report("second", 0, [1, 1], is_dead_end: true)
  _ = tuner.add_constraint(Constraint {})
  _ = tuner.report("third", 0, [1, 0, 0], is_dead_end: false)
  expect tuner.tallies(a).round == Tally { satisfied: 0, total: 3 }
  expect tuner.tallies(b).round == Tally { satisfied: 1, total: 2 }
  expect tuner.tallies(c).round == Tally { satisfied: 1, total: 1 }

  _ = tuner.end_round()
  expect weights(tuner) == [120, 120, 100] and tuner.dry_rounds == 1
}

test "a weight stays if all of the round's dead ends came before it was added" {
  (is_dead_end, expected) = each((true, [120, 83, 100]), (false, [100, 83, 83]))
  var tuner = default_tuner(2)
  _ = tuner.report("before", 0, [1, 0], is_dead_end)
  _ = tuner.add_constraint(Constraint {})
  _ = tuner.report("after", 0, [1, 0, 0], is_dead_end: false)
  _ = tuner.end_round()
  expect weights(tuner) == expected
}

test "it stays for that round only, and even in a search that started with no constraints" {
  var tuner = default_tuner(0)
  _ = tuner.report("before", 0, [], is_dead_end: true)
  _ = tuner.add_constraint(Constraint {})
  _ = tuner.report("after", 0, [0], is_dead_end: false)
  expect tuner.end_round().is_empty()

  _ = tuner.report("next round", 0, [0], is_dead_end: false)
  _ = tuner.end_round()
  expect weights(tuner) == [83]
}

test "fading is still held after an addition" {
  var tuner = default_tuner(2)
  for _ in 0..6 { _ = play_stuck_round(edit tuner, [1, 0]) }
  expect weights(tuner) == [300, 47]

  _ = tuner.add_constraint(Constraint {})
  _ = play_stuck_round(edit tuner, [1, 0, 0])
  expect weights(tuner) == [360, 47, 100] and tuner.dry_rounds == 7
}

test "a violation is refused as a move's would be, and that changes nothing" {
  var tuner = default_tuner(2)
  for violation in [1, -1] {
    expect tuner.add_constraint(Constraint {}, violation) fails :no_position
  }

  expect tuner == default_tuner(2)

  _ = tuner.set_position(50, [(a, 2)])
  before = tuner
  expect tuner.add_constraint(Constraint {}, -1) fails :negative_violation(c)
  expect tuner.add_constraint(Constraint {}, 100_000_000_000_000_000) fails :score_too_large
  expect tuner == before and tuner.penalties.size == 2 and tuner.position_score() == 250
  expect tuner.add_constraint(Constraint {}, 1) == c and tuner.position_score() == 350
}

test "an addition is refused only if the score doesn't fit in an Int" {
  largest = Int.max_value()
  var tuner = default_tuner(2)
  _ = tuner.set_position(-largest, [])
  _ = tuner.add_constraint(Constraint { start_weight: 2 }, largest)
  expect tuner.position_score() == largest
  expect tuner.add_constraint(Constraint { start_weight: 1 }, 1) fails :score_too_large

  heaviest = Constraint { start_weight: largest, max_weight: largest }
  expect tuner.add_constraint(heaviest, largest) fails :score_too_large
}

test "if a round has made the score too large, only a violation of 0 can be added" {
  var tuner = default_tuner(2)
  _ = tuner.set_position(Int.max_value() - 100, [(a, 1)])
  _ = play_stuck_round(edit tuner, [1, 0])
  expect tuner.add_constraint(Constraint {}, Int.min_value()) fails :negative_violation(c)
  expect tuner.add_constraint(Constraint {}, 1) fails :score_too_large
  expect tuner.add_constraint(Constraint {}) == c
  expect tuner.position_score() fails :score_too_large
  expect tuner.make_move(0, [(c, 1)]) == 220
}

test "an addition forgets the best, which may break the new constraint" {
  var tuner = default_tuner(2)
  _ = tuner.report("unchecked", 10, [0, 0], is_dead_end: false)
  expect tuner.add_constraint(Constraint {}, 1) fails :no_position
  expect tuner.best?.candidate == "unchecked"

  _ = tuner.add_constraint(Constraint {})
  expect tuner.best is none and tuner.round_so_far is :had_valid

  expect not tuner.report("unchecked", 10, [0, 0, 1], is_dead_end: false).is_new_best
  expect tuner.report("dearer", 20, [0, 0, 0], is_dead_end: false).is_new_best
  expect tuner.best == Best<Text> { candidate: "dearer", cost: 20 }
}

test "keeping the best across an addition counts nothing, so fading is still held" {
  var tuner = default_tuner(2)
  _ = tuner.report("7", 10, [0, 0], is_dead_end: true)
  _ = tuner.end_round()
  for _ in 0..6 { _ = play_stuck_round(edit tuner, [1, 0]) }
  expect weights(tuner) == [250, 39] and tuner.dry_rounds == 6

  _ = tuner.add_constraint(Constraint {}, is_satisfied_by_best: true)
  expect tuner.tallies(c) == nothing_counted
  expect tuner.tallies(a).overall == Tally { satisfied: 1, total: 7 }

  _ = play_stuck_round(edit tuner, [1, 0, 0])
  expect weights(tuner) == [300, 39, 100] and tuner.dry_rounds == 7
  expect tuner.best == Best<Text> { candidate: "7", cost: 10 }
}

test "only a cheaper candidate replaces a best that was kept, and a forgotten one stays so" {
  var tuner = default_tuner(2)
  _ = tuner.report("1", 10, [0, 0], is_dead_end: false)
  _ = tuner.add_constraint(Constraint {}, is_satisfied_by_best: true)
  expect not tuner.report("2", 1000, [0, 0, 0], is_dead_end: false).is_new_best
  expect not tuner.report("3", 10, [0, 0, 0], is_dead_end: false).is_new_best
  expect tuner.report("4", 9, [0, 0, 0], is_dead_end: false).is_new_best

  _ = tuner.add_constraint(Constraint {})
  expect tuner.best is none
  _ = tuner.add_constraint(Constraint {}, is_satisfied_by_best: true)
  expect tuner.best is none
  expect tuner.report("5", 1000, [0, 0, 0, 0, 0], is_dead_end: false).is_new_best
}

test "the best can satisfy a new constraint that the position breaks" {
  var tuner = default_tuner(2)
  _ = tuner.report("1", 10, [0, 0], is_dead_end: false)
  best = Best<Text> { candidate: "1", cost: 10 }
  for is_satisfied_by_best in [false, true] {
    expect tuner.add_constraint(Constraint {}, 1, is_satisfied_by_best) fails :no_position
    expect tuner.best == best
  }

  _ = tuner.set_position(50, [(a, 2)])
  expect tuner.add_constraint(Constraint {}, 1, is_satisfied_by_best: true) == c
  expect tuner.position_score() == 350 and tuner.best == best
}

test "an addition that's refused keeps the best, whether or not it's vouched for" {
  is_satisfied_by_best = each(false, true)
  (violation, refusal) =
    each((-1, Refusal.negative_violation(c)), (100_000_000_000_000_000, Refusal.score_too_large))

  var tuner = default_tuner(2)
  _ = tuner.report("1", 10, [0, 0], is_dead_end: false)
  _ = tuner.set_position(50, [(a, 2)])
  expect tuner.add_constraint(Constraint {}, violation, is_satisfied_by_best) fails refusal
  expect tuner.penalties.size == 2 and tuner.position_score() == 250
  expect tuner.best == Best<Text> { candidate: "1", cost: 10 }
}

test "the caller's word is taken even if the best was reported from the position" {
  var tuner = default_tuner(2)
  _ = tuner.set_position(10, [])
  _ = tuner.report_position("1", is_dead_end: true)
  _ = tuner.add_constraint(Constraint {}, 1, is_satisfied_by_best: true)
  expect tuner.best == Best<Text> { candidate: "1", cost: 10 } and tuner.position_score() == 110

  _ = tuner.report_position("1", is_dead_end: true)
  _ = tuner.end_round()
  expect weights(tuner) == [83, 83, 120] and tuner.position_score() == 130
  expect tuner.dry_rounds == 0
}

test "adding constraints before the first report is the same as starting with them" {
  constraints = List.filled_by(each(2, 63, 300), i => Constraint { start_weight: i + 1 })
  given = each(0, 1, 2)
  var tuner = Tuner<Text>.new(constraints[..given], patience: 3)
  for constraint in constraints[given..] {
    _ = tuner.end_round()
    _ = tuner.add_constraint(constraint)
  }

  expect tuner == Tuner<Text>.new(constraints, patience: 3)
}

test "100,000 constraints can be added one at a time" {
  var tuner = default_tuner(0)
  _ = tuner.set_position(0, [])
  for i in 0..100_000 {
    expect tuner.add_constraint(Constraint {}, Int(i % 1000 == 0)) == i
  }

  expect tuner.broken_constraints() == List.filled_by(100, i => i * 1000)
  expect tuner.position_score() == 10_000

  play_round_at_position(edit tuner)
  expect weights(tuner) == List.filled_by(100_000, i => if i % 1000 == 0 { 120 } else { 83 })
  expect tuner.position_score() == 12_000
}
