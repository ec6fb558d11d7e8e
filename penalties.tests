fn tuner_with(weights: [Weight]) -> Tuner {
  Tuner.new(weights.map(weight => Constraint { start_weight: weight, max_weight: Int.max_value() }))
}

test "a score is the cost plus each violation times its weight" {
  expect tuner_with([10, 7, 3]).score(100, [2, 0, 5]) == 135
  expect tuner_with([10]).score(-100, [2]) == -80
}

test "a candidate that breaks nothing scores its cost" {
  cost = each(Int.min_value(), -1, 0, 42, Int.max_value())
  expect tuner_with([1, Int.max_value()]).score(cost, [0, 0]) == cost
  expect tuner_with([]).score(cost, []) == cost
}

test "violations have to match the constraints, and can't be negative" {
  tuner = tuner_with([10, 7])
  expect tuner.score(0, [0]) fails :wrong_count(2, 1)
  expect tuner.score(0, [0, 0, 0]) fails :wrong_count(2, 3)
  expect tuner.score(0, [3, -1]) fails :negative_violation(1)
}

test "a score is refused only if it doesn't fit in an Int" {
  largest = Int.max_value()
  expect tuner_with([1]).score(largest - 1, [1]) == largest
  expect tuner_with([1]).score(largest, [1]) fails :score_too_large
  expect tuner_with([2]).score(-largest, [largest]) == largest
  expect tuner_with([largest, largest, largest]).score(0, [largest; 3]) fails :score_too_large
}

test "a problem says what's wrong" {
  expect "{Problem.wrong_count(1, 3)}" == "expected 1 violation, but was given 3"
  expect "{Problem.negative_violation(2)}" == "the violation of constraint 2 is negative"
  expect "{Problem.score_too_large}"
    == "the score is too large for an Int, so try a lower max_weight"
}
