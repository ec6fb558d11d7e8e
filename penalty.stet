// The weight of one constraint.

import ./tally { Tally }

// The price of one unit of violation, in the same units as a candidate's cost.
pub type Weight = Int where it >= 1

// The settings for one constraint.
pub data Constraint {
  start_weight: Weight = 100,
  min_weight: Weight = 1,
  max_weight: Weight = 1_000_000_000,
} where min_weight <= start_weight <= max_weight

// A constraint, its present weight, and how often it has been satisfied.
pub type Penalty {
  pub readonly constraint: Constraint,
  pub readonly weight: Weight,
  // All of this round's reports, including its dead ends.
  pub readonly round: Tally = Tally {},
  // Just this round's dead ends.
  pub readonly dead_ends: Tally = Tally {},
  // Every report since the search began.
  pub readonly overall: Tally = Tally {},
}
  claim 1 <= @constraint.min_weight <= @weight <= @constraint.max_weight
  // A constraint that a dead end broke wasn't satisfied throughout the round.
  claim @dead_ends.total - @dead_ends.satisfied <= @round.total - @round.satisfied

internal fn Penalty.new(constraint: Constraint) -> Penalty {
  Penalty { constraint, weight: constraint.start_weight }
}

internal fn Penalty.record(edit self, is_satisfied: Bool, is_dead_end: Bool) {
  claim @has_recorded(old self, is_satisfied, is_dead_end)

  @round.add(is_satisfied)
  @overall.add(is_satisfied)
  if is_dead_end { @dead_ends.add(is_satisfied) }
}

// The claims are written in terms of these definitions, which are never compiled.

// Whether this is `before` with one more report counted, and nothing else changed.
pub spec fn Penalty.has_recorded(
  self,
  before: Penalty,
  is_satisfied: Bool,
  is_dead_end: Bool,
) -> Bool {
  @constraint == before.constraint
    and @weight == before.weight
    and @round.is_one_more_than(before.round, is_satisfied)
    and @overall.is_one_more_than(before.overall, is_satisfied)
    and if is_dead_end {
      @dead_ends.is_one_more_than(before.dead_ends, is_satisfied)
    } else {
      @dead_ends == before.dead_ends
    }
}
