// The weight of one constraint.

// The price of one unit of violation, in the same units as a candidate's cost.
pub type Weight = Int where it >= 1

// The settings for one constraint.
pub data Constraint {
  start_weight: Weight = 100,
  min_weight: Weight = 1,
  max_weight: Weight = 1_000_000_000,
} where min_weight <= start_weight <= max_weight

// A constraint and its present weight.
pub type Penalty { pub readonly constraint: Constraint, pub readonly weight: Weight }
  claim 1 <= @constraint.min_weight <= @weight <= @constraint.max_weight

internal fn Penalty.new(constraint: Constraint) -> Penalty {
  Penalty { constraint, weight: constraint.start_weight }
}
