// Counts how often a constraint is satisfied.

// Of `total` candidates, `satisfied` met the constraint.
pub data Tally { satisfied: Int = 0, total: Int = 0 } where 0 <= satisfied <= total

internal fn Tally.add(edit self, is_satisfied: Bool) {
  claim @is_one_more_than(old self, is_satisfied)

  @total += 1
  if is_satisfied { @satisfied += 1 }
}

// Returns the share that met the constraint, rounded down, or none if nothing has been counted.
pub fn Tally.percent(self) -> Int? {
  if @total == 0 { none } else { Int(i128(@satisfied) * 100 / @total) }
}

pub spec fn Tally.is_one_more_than(self, before: Tally, is_satisfied: Bool) -> Bool {
  @total == before.total + 1 and @satisfied == before.satisfied + if is_satisfied { 1 } else { 0 }
}

test Tally.percent {
  Tally {}                         => none
  Tally { satisfied: 0, total: 3 } => 0
  Tally { satisfied: 2, total: 3 } => 66
  Tally { satisfied: Int.max_value(), total: Int.max_value() } => 100
}
