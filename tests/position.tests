// Follows a search move by move, as a user does.

import penalties { Constraint, Pair, Refusal, Tuner }

const a = 0
const b = 1
const c = 2

fn three_constraints() -> Tuner<Text> { Tuner.new(List.filled(3, Constraint {})) }

fn weights(tuner: Tuner<Text>) -> List<Int> { tuner.penalties.map(each => Int(each.weight)) }

test "a new search has no position to read" {
  tuner = three_constraints()
  expect tuner.position_cost() fails :no_position
  expect tuner.position_score() fails :no_position
  expect tuner.violation(each(a, 3)) fails :no_position
  expect tuner.broken_count() fails :no_position
  expect tuner.broken_constraints() fails :no_position
}

test "a position can be read back, and replaces any earlier one" {
  var tuner = three_constraints()
  expect tuner.set_position(50, [(c, 1), (a, 2), (b, 0)]) == 350
  expect tuner.position_cost() == 50 and tuner.position_score() == 350
  expect [a, b, c].map(i => tuner.violation(i)) == [2, 0, 1]
  expect tuner.broken_count() == 2 and tuner.broken_constraints() == [a, c]
  for missing in [-1, 3] {
    expect tuner.violation(missing) fails :no_such_constraint(missing)
  }

  expect tuner.set_position(-7, []) == -7
  expect tuner.broken_count() == 0 and tuner.broken_constraints().is_empty()
}

// Each list of pairs is refused for its first fault.
fn any_faulty_list() -> (List<Pair>, Refusal) {
  each(
    ([(b, 1), (3, 1)], :no_such_constraint(3)),
    ([(-1, -1)], :no_such_constraint(-1)),
    ([(a, 0), (b, 1), (a, 0)], :named_twice(a)),
    ([(b, 1), (b, -1)], :named_twice(b)),
    ([(b, 9_000_000_000_000_000_000), (c, -1), (7, 1)], :negative_violation(c)),
    ([(a, 0), (b, 9_000_000_000_000_000_000)], :score_too_large),
  )
}

test "a faulty list is refused, and changes nothing" {
  (pairs, refusal) = any_faulty_list()
  var tuner = three_constraints()
  expect tuner.set_position(0, pairs) fails refusal
  expect tuner == three_constraints()

  _ = tuner.set_position(50, [(a, 2)])
  before = tuner
  expect tuner.set_position(0, pairs) fails refusal
  expect tuner.position_score() == 250 and tuner.broken_constraints() == [a] and tuner == before
}

test "a position is refused only if its score doesn't fit in an Int" {
  (lowest, largest) = (Int.min_value(), Int.max_value())
  var tuner = Tuner<Text>.new(List.filled(3, Constraint { start_weight: 1 }))
  expect tuner.set_position(lowest, [(a, largest), (b, largest), (c, 1)]) == largest
  expect tuner.set_position(lowest, [(a, largest), (b, largest), (c, 2)]) fails :score_too_large
}

test "full lists leave the position alone, and its score follows the weights" {
  var tuner = three_constraints()
  _ = tuner.set_position(50, [(a, 2)])
  expect tuner.score(1, [0, 1, 1]) == 201
  _ = tuner.report("elsewhere", 1, [0, 1, 1], is_dead_end: true)
  expect tuner.position_score() == 250

  _ = tuner.end_round()
  expect weights(tuner) == [83, 120, 120] and tuner.position_score() == 216
}
