// Tunes the penalty on each broken constraint during your own search.

pub module

must only panic explicitly

import ./penalty

pub type Constraint = penalty.Constraint
pub type Penalty = penalty.Penalty
pub type Weight = penalty.Weight

// Why a candidate couldn't be scored. A constraint is named by its position.
pub type Problem =
  | wrong_count(expected: Int, given: Int)
  | negative_violation(constraint: Int)
  | score_too_large

Problem is Shown {
  fn text(self) -> Text {
    match self {
      :wrong_count(expected, given) =>
        "expected {expected.with_noun("violation", "violations")}, but was given {given}"
      :negative_violation(constraint) => "the violation of constraint {constraint} is negative"
      :score_too_large => "the score is too large for an Int, so try a lower max_weight"
    }
  }
}

// Holds the weights for one search.
pub type Tuner {
  // There is one for each constraint, in the order that they were given to `new`.
  pub readonly penalties: List<Penalty>,
}

pub fn Tuner.new(constraints: [Constraint]) -> Tuner {
  claim result.penalties.size == constraints.size
  claim every i, constraint in constraints {
    result.penalties[i].constraint == constraint
      and result.penalties[i].weight == constraint.start_weight
  }

  Tuner { penalties: constraints.map(constraint => Penalty.new(constraint)) }
}

// Returns the cost plus each violation times its weight. Lower is better. There has to be one
// violation for each constraint, which is 0 if it's satisfied, and otherwise how far it's broken.
pub fn Tuner.score(self, cost: Int, violations: [Int]) -> Int fails Problem {
  claim succeeds == @can_score(cost, violations)
  claim if succeeds { result == cost + total_penalty(@penalties, violations) }

  // A candidate that breaks nothing scores exactly its cost, and no violation is free.
  claim if violations.size == @penalties.size and breaks_nothing(violations) {
    succeeds and result == cost
  }

  claim if succeeds and not breaks_nothing(violations) { result > cost }

  if violations.size != @penalties.size { fail :wrong_count(@penalties.size, violations.size) }

  // This is an i128 since a negative cost can make room for a penalty that an Int wouldn't hold.
  var score = i128(cost)
  for i, violation in violations {
    // A negative one isn't taken as 0, since it could be an equality that's broken from below.
    if violation < 0 { fail :negative_violation(i) }
    score += i128(@penalties[i].weight) * violation
    if score > Int.max_value() { fail :score_too_large }
  }

  Int(score)
}

// The claims above are written in terms of these definitions, which are never compiled.

pub spec fn breaks_nothing(violations: [Int]) -> Bool {
  every violation in violations { violation == 0 }
}

pub spec fn Tuner.can_score(self, cost: Int, violations: [Int]) -> Bool {
  violations.size == @penalties.size
    and (every violation in violations { violation >= 0 })
    and cost + total_penalty(@penalties, violations) <= Int.max_value()
}

pub spec fn total_penalty(penalties: [Penalty], violations: [Int]) -> Int {
  range_list(0, min(penalties.size, violations.size)).sum(i => penalties[i].weight * violations[i])
}
