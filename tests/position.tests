// Follows a search move by move, as a user does.

import penalties { Best, Constraint, Outcome, Pair, Refusal, Tally, Tuner }
import ./helpers { a, b, c, default_tuner, play_round_at_position, weights }

test "a new search has no position to read, report or move from" {
  var tuner = default_tuner(3)
  expect tuner.position_cost() fails :no_position
  expect tuner.position_score() fails :no_position
  expect tuner.violation(each(a, 3)) fails :no_position
  expect tuner.broken_count() fails :no_position
  expect tuner.broken_constraints() fails :no_position
  expect tuner.report_position("nowhere", is_dead_end: true) fails :no_position
  for constraint in [a, 3] {
    expect tuner.try_move(0, [(constraint, 1)]) fails :no_position
    expect tuner.make_move(0, [(constraint, 1)]) fails :no_position
  }

  expect tuner == default_tuner(3)
}

test "a position can be read back, and replaces any earlier one" {
  var tuner = default_tuner(3)
  expect tuner.set_position(50, [(c, 1), (a, 2), (b, 0)]) == 350
  expect tuner.position_cost() == 50 and tuner.position_score() == 350
  expect [a, b, c].map(i => tuner.violation(i)) == [2, 0, 1]
  expect tuner.broken_count() == 2 and tuner.broken_constraints() == [a, c]
  for missing in [-1, 3] {
    expect tuner.violation(missing) fails :no_such_constraint(missing)
  }

  expect tuner.set_position(-7, []) == -7
  expect tuner.broken_count() == 0 and tuner.broken_constraints().is_empty()
}

test "a move is tried or made from the position, and counts nothing" {
  var tuner = default_tuner(3)
  expect tuner.set_position(50, [(c, 1), (a, 2), (b, 0)]) == 350
  expect tuner.broken_constraints() == [a, c]
  expect tuner.try_move(70, [(a, 0), (b, 3)]) == 470 and tuner.position_score() == 350

  expect tuner.make_move(70, [(a, 0), (b, 3)]) == 470
  expect tuner.broken_count() == 2 and tuner.broken_constraints() == [b, c]
  expect tuner.violation(c) == 1
  expect tuner.make_move(-5, []) == 395
  expect tuner.set_position(9, [(a, 1)]) == 109 and tuner.broken_constraints() == [a]

  tallies = tuner.tallies(each(a, b, c))
  expect [tallies.round, tallies.dead_ends, tallies.overall] == [Tally {}; 3]
  expect tuner.best is none
}

test "tuners at the same position are equal, however they got there" {
  var direct = default_tuner(3), roundabout = default_tuner(3)
  _ = direct.set_position(5, [(a, 1), (c, 2)])
  _ = roundabout.set_position(9, [(c, 7), (b, 1)])
  expect roundabout != direct
  _ = roundabout.make_move(5, [(c, 2), (b, 0), (a, 1)])
  expect roundabout == direct
}

// Each list of pairs is refused for its first fault.
fn any_faulty_list() -> (List<Pair>, Refusal) {
  each(
    ([(b, 1), (3, 1)], :no_such_constraint(3)),
    ([(-1, -1)], :no_such_constraint(-1)),
    ([(a, 0), (b, 1), (a, 0)], :named_twice(a)),
    ([(b, 1), (b, -1)], :named_twice(b)),
    ([(b, 9_000_000_000_000_000_000), (c, -1), (7, 1)], :negative_violation(c)),
    ([(a, 0), (b, 9_000_000_000_000_000_000)], :score_too_large),
  )
}

test "a faulty list is refused, and changes nothing" {
  (pairs, refusal) = any_faulty_list()
  var tuner = default_tuner(3)
  expect tuner.set_position(0, pairs) fails refusal
  expect tuner == default_tuner(3)

  _ = tuner.set_position(50, [(a, 2)])
  before = tuner
  expect tuner.set_position(0, pairs) fails refusal
  expect tuner.try_move(0, pairs) fails refusal
  expect tuner.make_move(0, pairs) fails refusal
  expect tuner.position_score() == 250 and tuner.broken_constraints() == [a] and tuner == before
}

test "a position is refused only if its score doesn't fit in an Int" {
  (lowest, largest) = (Int.min_value(), Int.max_value())
  var tuner = Tuner<Text>.new(List.filled(3, Constraint { start_weight: 1 }))
  expect tuner.set_position(lowest, [(a, largest), (b, largest), (c, 1)]) == largest
  expect tuner.set_position(lowest, [(a, largest), (b, largest), (c, 2)]) fails :score_too_large
}

test "a move can leave the largest position that any weights can give" {
  (lowest, largest) = (Int.min_value(), Int.max_value())
  steep = Constraint { start_weight: 1, max_weight: largest, step_percent: u32.max_value() }
  var tuner = Tuner<Text>.new(List.filled(3, steep))
  _ = tuner.set_position(lowest, [(a, largest), (b, largest), (c, 1)])
  for _ in 0..3 {
    _ = tuner.report("elsewhere", lowest, [1, 1, 1], is_dead_end: true)
    _ = tuner.end_round()
  }

  expect weights(tuner) == [largest; 3]
  expect tuner.try_move(each(lowest, largest), []) fails :score_too_large
  expect tuner.try_move(largest, [(c, largest), (a, largest)]) fails :score_too_large
  expect tuner.make_move(lowest, [(c, 2), (a, 0), (b, 0)]) == largest - 1
}

test "full lists leave the position alone, and its score follows the weights" {
  var tuner = default_tuner(3)
  _ = tuner.set_position(50, [(a, 2)])
  expect tuner.score(1, [0, 1, 1]) == 201
  _ = tuner.report("elsewhere", 1, [0, 1, 1], is_dead_end: true)
  expect tuner.position_score() == 250

  _ = tuner.end_round()
  expect weights(tuner) == [83, 120, 120] and tuner.position_score() == 216
}

test "the position lasts across rounds, and moves use the new weights" {
  var tuner = default_tuner(3)
  _ = tuner.set_position(50, [(a, 2), (c, 1)])
  expect tuner.report_position("stuck", is_dead_end: true)
    == Outcome { score: 350, is_new_best: false }
  _ = tuner.end_round()
  expect weights(tuner) == [120, 83, 120] and tuner.position_score() == 410
  expect tuner.try_move(70, [(a, 0), (b, 3)]) == 439
}

test "reports of the position mix with full lists, even within a round" {
  var tuner = default_tuner(3)
  _ = tuner.set_position(40, [(a, 1)])
  _ = tuner.report_position("broken", is_dead_end: false)
  expect tuner.make_move(30, [(a, 0)]) == 30 and tuner.best is none

  _ = tuner.make_move(60, [])
  expect tuner.report_position("p", is_dead_end: true) == Outcome { score: 60, is_new_best: true }
  _ = tuner.report("elsewhere", 10, [0, 2, 0], is_dead_end: true)
  expect tuner.position_score() == 60
  expect not tuner.report_position("q", is_dead_end: false).is_new_best
  expect tuner.best == Best<Text> { candidate: "p", cost: 60 }

  for (constraint, in_round, at_dead_ends) in [(a, 3, 2), (b, 3, 1), (c, 4, 2)] {
    expect tuner.tallies(constraint).round == Tally { satisfied: in_round, total: 4 }
    expect tuner.tallies(constraint).dead_ends == Tally { satisfied: at_dead_ends, total: 2 }
  }

  _ = tuner.end_round()
  expect weights(tuner) == [83, 100, 83]
}

test "a position stays when a round makes its score too large, and can be moved from" {
  huge = 90_000_000_000_000_000
  var tuner = default_tuner(3)
  expect tuner.set_position(0, [(a, huge)]) == 100 * huge
  expect tuner.try_move(0, [(b, huge)]) fails :score_too_large
  expect tuner.try_move(0, [(b, huge), (a, 0)]) == 100 * huge
  play_round_at_position(edit tuner)
  expect weights(tuner) == [120, 83, 83]

  before = tuner
  expect tuner.position_score() fails :score_too_large
  expect tuner.report_position("stuck", is_dead_end: true) fails :score_too_large
  expect tuner == before and tuner.violation(a) == huge and tuner.position_cost() == 0
  expect tuner.broken_count() == 1 and tuner.broken_constraints() == [a]
  expect tuner.make_move(0, [(a, 1)]) == 120
  expect tuner.tallies(each(a, b, c)).overall.total == 1
}

test "only a report of a valid position ends the dry rounds, and a move to one doesn't" {
  var tuner = default_tuner(3)
  _ = tuner.set_position(0, [(a, 1)])
  for _ in 0..6 { play_round_at_position(edit tuner) }

  expect weights(tuner) == [300, 47, 47] and tuner.dry_rounds == 6
  expect tuner.position_score() == 300

  _ = tuner.make_move(7, [(a, 0)])
  before = tuner
  expect tuner.end_round().is_empty() and tuner == before and tuner.dry_rounds == 6

  _ = tuner.report_position("valid", is_dead_end: true)
  _ = tuner.end_round()
  expect weights(tuner) == [250, 39, 39] and tuner.dry_rounds == 0 and tuner.best?.cost == 7
}

test "with no constraints, a position is just a cost" {
  var tuner = default_tuner(0)
  expect tuner.set_position(4, []) == 4 and tuner.make_move(3, []) == 3
  expect tuner.report_position("only", is_dead_end: true) == Outcome { score: 3, is_new_best: true }
  expect tuner.try_move(0, [(0, 0)]) fails :no_such_constraint(0)
}
