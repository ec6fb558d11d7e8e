// Checks that weights stop fading while a search finds nothing valid, as a user sees it. There are
// two constraints, A and B.

import penalties { Change, Constraint, Tuner }

fn weights(tuner: Tuner<Text>) -> List<Int> { tuner.penalties.map(each => Int(each.weight)) }

// Ends a round with a dead end that breaks A and satisfies B.
fn end_stuck(edit tuner: Tuner<Text>) -> List<Change> {
  _ = tuner.report("stuck", 0, [1, 0], is_dead_end: true)
  tuner.end_round()
}

test "from the fifth dry round in a row, weights only rise, until a report is valid" {
  var tuner = Tuner<Text>.new([Constraint {}, Constraint {}])
  for expected in [[120, 83], [144, 69], [173, 57], [208, 47]] {
    _ = end_stuck(edit tuner)
    expect weights(tuner) == expected
  }

  expect end_stuck(edit tuner) == [Change { constraint: 0, before: 208, after: 250 }]
  expect end_stuck(edit tuner) == [Change { constraint: 0, before: 250, after: 300 }]
  expect weights(tuner) == [300, 47]

  _ = tuner.report("valid", 0, [0, 0], is_dead_end: false)
  _ = end_stuck(edit tuner)
  expect weights(tuner) == [360, 39]

  _ = end_stuck(edit tuner)
  expect weights(tuner) == [432, 32]
}
