// Uses the package in ways that would stop compiling if its types changed carelessly.

import penalties { Constraint, Penalty, Problem, Tuner }

test "a tuner and its penalties can be compared, and be the keys of a set" {
  var tuner = Tuner<Int>.new([Constraint {}])
  before = tuner
  _ = tuner.report(0, 0, [1], is_dead_end: true)
  _ = tuner.end_round()
  expect tuner != before and tuner.penalties != before.penalties
  expect Set.of([before, tuner, before]).size == 2
  expect Set<Penalty>.of(tuner.penalties + tuner.penalties).size == 1
}

test "a match on three cases covers every problem" {
  _ = Tuner<Int>.new([]).score(0, [1]) catch problem {
    expect match problem {
      Problem.wrong_count(_, _) => true
      :negative_violation(_) | :score_too_large => false
    }
  }
}
