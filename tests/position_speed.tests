// Each of these would run out of time if a call about the position went through every constraint,
// or did more than its list of pairs calls for.

import penalties { Constraint, Tally, Tuner }

const count = 500_000

fn large_search() -> Tuner<Int> { Tuner.new(List.filled(count, Constraint {})) }

test "a million moves among half a million constraints are each tried, made and reported" {
  var tuner = large_search()
  _ = tuner.set_position(0, List.filled_by(10, constraint => (constraint, 1)))
  for k in 0..1_000_000 {
    pairs = [(k % count, 0), ((k + 10) % count, 1)]
    expect tuner.try_move(0, pairs) == 1000 and tuner.make_move(0, pairs) == 1000
    expect tuner.report_position(k, is_dead_end: false).score == 1000
  }

  for constraint in 0..count {
    expect tuner.tallies(constraint).round == Tally { satisfied: 999_980, total: 1_000_000 }
  }

  _ = tuner.end_round()
  expect tuner.penalties.all(each => each.weight == 83) and tuner.position_score() == 830
}

test "a move doesn't go by how many constraints are broken, nor a read by how many once were" {
  var tuner = large_search()
  expect tuner.set_position(0, List.filled_by(count, i => (count - 1 - i, 1))) == 100 * count
  for k in 0..count {
    expect tuner.try_move(0, [(k, 2)]) == 100 * (count - k + 1)
    expect tuner.make_move(0, [(k, 0)]) == 100 * (count - k - 1)
  }

  for k in 1..count {
    expect tuner.set_position(k, [(k, 1), (0, 1)]) == k + 200
    expect tuner.broken_constraints() == [0, k] and tuner.position_score() == k + 200
  }
}

test "an addition seldom goes through the constraints, even if all are broken or came late" {
  var tuner = Tuner<Int>.new([])
  _ = tuner.set_position(0, [])
  for k in 0..count {
    expect tuner.add_constraint(Constraint {}, 1) == k
    expect tuner.report_position(k, is_dead_end: true).score == 100
    _ = tuner.make_move(0, [(k, 0)])
  }

  for k in 0..count {
    expect tuner.tallies(k).overall == Tally { satisfied: count - k - 1, total: count - k }
  }

  for _ in 0..count { _ = tuner.add_constraint(Constraint {}, 1) }
  expect tuner.broken_constraints() == List.filled_by(count, k => count + k)
}

test "a large candidate at the position is copied only when it's a new best" {
  var tuner = Tuner<List<Int>>.new([Constraint {}])
  layout = List.filled(2_000_000, 7)
  for step in 0..100_000 {
    _ = tuner.set_position(5, [(0, step % 2)])
    expect tuner.report_position(layout, is_dead_end: true).is_new_best == (step == 0)
  }

  expect tuner.best?.candidate == layout
}
