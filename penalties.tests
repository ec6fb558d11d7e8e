import ./tests/helpers { default_tuner, play_stuck_round }

fn tuner_with(weights: [Weight]) -> Tuner<Text> {
  Tuner.new(weights.map(weight => Constraint { start_weight: weight, max_weight: Int.max_value() }))
}

test "a score is the cost plus each violation times its weight" {
  expect tuner_with([10, 7, 3]).score(100, [2, 0, 5]) == 135
  expect tuner_with([10]).score(-100, [2]) == -80
}

test "a candidate that breaks nothing scores its cost" {
  cost = each(Int.min_value(), -1, 0, 42, Int.max_value())
  expect tuner_with([1, Int.max_value()]).score(cost, [0, 0]) == cost
  expect tuner_with([]).score(cost, []) == cost
}

test "violations have to match the constraints, and can't be negative" {
  tuner = tuner_with([10, 7])
  expect tuner.score(0, [0]) fails :wrong_count(2, 1)
  expect tuner.score(0, [0, 0, 0]) fails :wrong_count(2, 3)
  expect tuner.score(0, [3, -1]) fails :negative_violation(1)
}

test "a refusal names the first problem" {
  var tuner = tuner_with([10, 7, 3])
  largest = Int.max_value()
  (violations, problem) = each(
    ([-1, 0, 0], Problem.negative_violation(0)),
    ([4, Int.min_value(), 0], Problem.negative_violation(1)),
    ([0, -1, -2], Problem.negative_violation(1)),
    ([-1, largest, 0], Problem.negative_violation(0)),
    ([largest, -1, 0], Problem.score_too_large),
  )

  expect tuner.score(0, violations) fails problem
  expect tuner.report("refused", 0, violations, is_dead_end: true) fails problem
}

test "a wrong count is named before any other problem" {
  var tuner = tuner_with([10, 7, 3])
  given = each(0, 2, 4, 1000)
  violations = List.filled(given, -1)
  expect tuner.score(0, violations) fails :wrong_count(3, given)
  expect tuner.report("refused", 0, violations, is_dead_end: true) fails :wrong_count(3, given)
}

test "a score is refused only if it doesn't fit in an Int" {
  largest = Int.max_value()
  expect tuner_with([1]).score(largest - 1, [1]) == largest
  expect tuner_with([1]).score(largest, [1]) fails :score_too_large
  expect tuner_with([2]).score(-largest, [largest]) == largest
  expect tuner_with([largest, largest, largest]).score(0, [largest; 3]) fails :score_too_large
}

test "a problem says what's wrong" {
  expect "{Problem.wrong_count(1, 3)}" == "expected 1 violation, but was given 3"
  expect "{Problem.negative_violation(2)}" == "the violation of constraint 2 is negative"
  expect "{Problem.score_too_large}"
    == "the score is too large for an Int, so try a lower max_weight"
  expect "{Refusal.no_such_constraint(-1)}" == "constraint -1 doesn't exist"
  expect "{Refusal.no_position}" == "there's no position, so call set_position first"
  expect "{Refusal.named_twice(4)}" == "constraint 4 is named twice"
  expect "{Refusal.negative_violation(2)}" == "the violation of constraint 2 is negative"
  expect "{Refusal.score_too_large}"
    == "the score is too large for an Int, so try a lower max_weight"
}

test "only a cheaper valid candidate becomes the best" {
  var tuner = tuner_with([10, 10])
  expect tuner.report("broken", 5, [0, 1], is_dead_end: false)
    == Outcome { score: 15, is_new_best: false }
  expect tuner.best is none

  expect tuner.report("first", 50, [0, 0], is_dead_end: false)
    == Outcome { score: 50, is_new_best: true }
  expect not tuner.report("dearer", 51, [0, 0], is_dead_end: false).is_new_best
  expect not tuner.report("tied", 50, [0, 0], is_dead_end: false).is_new_best
  expect not tuner.report("broken, with a lower score", 5, [1, 0], is_dead_end: false).is_new_best
  expect tuner.best == Best<Text> { candidate: "first", cost: 50 }

  expect tuner.report("cheaper", 49, [0, 0], is_dead_end: false).is_new_best
  expect tuner.best == Best<Text> { candidate: "cheaper", cost: 49 }
}

test "the first valid candidate is kept, however much it costs" {
  var tuner = tuner_with([10])
  expect tuner.report("dear", Int.max_value(), [0], is_dead_end: false).is_new_best
}

test "the best is unaffected when the search goes on to edit its candidate" {
  var tuner = Tuner<List<Int>>.new([Constraint {}]), route: List<Int> = [1, 2, 3]
  _ = tuner.report(route, 9, [0], is_dead_end: false)
  route.reverse()
  _ = tuner.report(route, 8, [1], is_dead_end: false)
  expect tuner.best?.candidate == [1, 2, 3]
}

test "a report that's refused changes nothing" {
  var tuner = tuner_with([10, 10])
  before = tuner
  expect tuner.report("short", 1, [0], is_dead_end: false) fails :wrong_count(2, 1)
  expect tuner.report("cancels out", 1, [1, -1], is_dead_end: false) fails :negative_violation(1)
  expect tuner.report("huge", 1, [0, Int.max_value()], is_dead_end: false) fails :score_too_large
  expect tuner == before
}

test "each constraint's satisfaction is counted, and apart from that at dead ends" {
  var tuner = tuner_with([10, 10])
  _ = tuner.report("a", 0, [0, 4], is_dead_end: false)
  _ = tuner.report("b", 0, [0, 0], is_dead_end: false)
  _ = tuner.report("c", 0, [0, 9], is_dead_end: true)
  _ = tuner.score(0, [1, 1])  // This isn't a report, so it isn't counted.

  expect [0, 1].map(i => tuner.tallies(i).round.percent()) == [100, 33]
  expect tuner.tallies(1).overall == Tally { satisfied: 1, total: 3 }
  expect tuner.tallies(1).dead_ends == Tally { satisfied: 0, total: 1 }
}

test "a constraint that doesn't exist has no tallies" {
  constraint = each(Int.min_value(), -1, 2, Int.max_value())
  expect tuner_with([10, 10]).tallies(constraint) fails :no_such_constraint(constraint)
}

// Plays a round with one constraint, and returns its new weight. Each letter is a report: s if the
// constraint is satisfied and b if it's broken, or S and B at a dead end.
fn weight_after(constraint: Constraint, round: Str) -> Int {
  var tuner = Tuner<Text>.new([constraint])
  for letter in round.bytes {
    violation = if letter is 'b' | 'B' { 1 } else { 0 }
    _ = tuner.report("", -1, [violation], is_dead_end: letter is 'S' | 'B')
  }

  _ = tuner.end_round()
  tuner.penalties[0].weight
}

test "a constraint that persists at dead ends gains weight" {
  expect weight_after(Constraint {}, "B") == 120
  expect weight_after(Constraint {}, "BBBS") == 110
  expect weight_after(Constraint {}, "sssssssssB") == 120
  expect weight_after(Constraint { target_percent: 100, step_percent: 900 }, "B") == 1000
}

test "any other fades while it's satisfied more often than its target" {
  expect weight_after(Constraint {}, "S") == 83
  expect weight_after(Constraint {}, "s") == 83
  expect weight_after(Constraint {}, "sssb") == 90
  expect weight_after(Constraint {}, "SSSB") == 90
  expect weight_after(Constraint {}, each("bbbS", "Sb")) == 83
  expect weight_after(Constraint {}, each("bbbbSSSB", "SSSBssss")) == 90
  expect weight_after(Constraint { target_percent: 90 }, "S") == 96
}

test "a weight fades if the dead end satisfies it, whatever the steps before broke" {
  var tuner = Tuner<Text>.new([Constraint { start_weight: 10_000 }])
  for _ in 0..3 { _ = tuner.report("step", 0, [1], is_dead_end: false) }
  _ = tuner.report("result", 0, [0], is_dead_end: true)
  expect tuner.end_round() == [Change { constraint: 0, before: 10_000, after: 8333 }]
  expect tuner.penalties[0].weight == 8333
}

test "ordinary reports make a weight fade only in a round with no dead end" {
  var tuner = default_tuner(1)
  for _ in 0..8 { _ = tuner.report("step", 0, [0], is_dead_end: false) }
  for violation in [0, 1] {
    _ = tuner.report("result", 0, [violation], is_dead_end: true)
  }

  expect tuner.end_round().is_empty() and tuner.penalties[0].weight == 100

  for violation in [0, 0, 0, 1] { _ = tuner.report("step", 0, [violation], is_dead_end: false) }
  expect tuner.end_round() == [Change { constraint: 0, before: 100, after: 90 }]
}

test "otherwise a weight stays as it is" {
  expect weight_after(Constraint {}, each("", "sb", "SB", "bbb", "sssSB")) == 100
  expect weight_after(Constraint { target_percent: 100 }, "sS") == 100
}

test "even a small weight moves" {
  expect weight_after(Constraint { start_weight: 1, step_percent: 1 }, "B") == 2
  expect weight_after(Constraint { start_weight: 2, step_percent: 1 }, "S") == 1
}

test "a large weight or a large step moves in the same proportion" {
  heavy = Constraint { start_weight: 6_000_000_000_000_000_001, max_weight: Int.max_value() }
  expect weight_after(heavy, "B") == 7_200_000_000_000_000_002
  expect weight_after(heavy, "S") == 5_000_000_000_000_000_000

  steep = Constraint {
    start_weight: 100_000_000,
    max_weight: Int.max_value(),
    step_percent: 4_000_000_000,
  }

  expect weight_after(steep, "B") == 2_000_000_100_000_000
  expect weight_after(steep, "S") == 4
}

test "a long round moves a weight as far as a short one with the same rate" {
  expect weight_after(Constraint {}, "BBBS".repeat(25_000)) == 110
  expect weight_after(Constraint {}, "sssb".repeat(25_000)) == 90
}

test "a weight stops at its bounds" {
  narrow = Constraint { min_weight: 95, max_weight: 105 }
  expect weight_after(narrow, "B") == 105 and weight_after(narrow, "S") == 95
  expect weight_after(Constraint { start_weight: 1 }, "S") == 1

  largest = Int.max_value()
  huge = Constraint { start_weight: largest, max_weight: largest, step_percent: u32.max_value() }
  expect weight_after(huge, "B") == largest
}

test "a fixed weight is never among the changes" {
  fixed = Constraint { start_weight: 30, min_weight: 30, max_weight: 30 }
  var tuner = Tuner<Text>.new([fixed, Constraint {}])
  expect tuner.report("stuck", 0, [1, 1], is_dead_end: true).score == 130
  expect tuner.end_round() == [Change { constraint: 1, before: 100, after: 120 }]

  _ = tuner.report("valid", 0, [0, 0], is_dead_end: true)
  expect tuner.end_round() == [Change { constraint: 1, before: 120, after: 100 }]
  expect tuner.penalties[0].weight == 30
}

test "a default weight can outgrow a large violation, so that reports are refused" {
  var tuner = default_tuner(1)
  for _ in 0..88 { _ = play_stuck_round(edit tuner, [10_000_000_000]) }

  expect tuner.penalties[0].weight == 937_508_024
  expect tuner.report("stuck", 0, [10_000_000_000], is_dead_end: true) fails :score_too_large
  expect tuner.end_round().is_empty() and tuner.dry_rounds == 88
}

test "a lower maximum keeps a large violation's score in range" {
  var tuner = Tuner<Text>.new([Constraint { max_weight: 100_000_000 }]), last_score = 0
  for _ in 0..100 {
    last_score = tuner.report("stuck", 0, [10_000_000_000], is_dead_end: true).score
    _ = tuner.end_round()
  }

  expect tuner.penalties[0].weight == 100_000_000 and last_score == 1_000_000_000_000_000_000
}

test "ending a round returns the weights that moved, and later scores use them" {
  var tuner = tuner_with([100, 1, 60])
  expect tuner.report("stuck", 7, [2, 0, 0], is_dead_end: true).score == 207
  expect tuner.end_round() == [
    Change { constraint: 0, before: 100, after: 120 },
    Change { constraint: 2, before: 60, after: 50 },
  ]

  expect tuner.score(7, [2, 0, 0]) == 247
}

// A call that took time in proportion to the square of this number would run out of time.
test "a search can have half a million constraints" {
  count = 500_000
  var tuner = default_tuner(count)
  violations = List.filled_by(count, i => i % 2)
  expect tuner.report("stuck", 7, violations, is_dead_end: true).score == 7 + 100 * count / 2
  expect tuner.end_round() == List.filled_by(count, constraint => {
    Change { constraint, before: 100, after: if constraint % 2 == 1 { 120 } else { 83 } }
  })

  expect tuner.score(7, violations) == 7 + 120 * count / 2
}

// Copying the candidate at each report would move 1.6 TB, and run out of time.
test "a large candidate is copied only when it's a new best" {
  var tuner = Tuner<List<Int>>.new([Constraint {}])
  layout = List.filled(2_000_000, 7)
  for round in 0..100_000 {
    expect tuner.report(layout, 5, [round % 2], is_dead_end: true).is_new_best == (round == 0)
    _ = tuner.end_round()
  }

  expect tuner.best?.candidate == layout
}

test "a round's dead ends don't count against the next" {
  var tuner = tuner_with([100])
  _ = play_stuck_round(edit tuner, [1])
  expect tuner.end_round().is_empty()

  _ = tuner.report("free", 0, [0], is_dead_end: false)
  expect tuner.end_round() == [Change { constraint: 0, before: 120, after: 100 }]
  expect tuner.tallies(0).overall == Tally { satisfied: 1, total: 2 }
}
