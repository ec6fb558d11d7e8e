// Counts how often a constraint is satisfied.

pub type Percent = Int where 0 <= it <= 100

// Of `total` candidates, `satisfied` met the constraint.
pub data Tally { satisfied: Int = 0, total: Int = 0 } where 0 <= satisfied <= total

internal fn Tally.add(edit self, is_satisfied: Bool) {
  claim @is_one_more_than(old self, is_satisfied)

  @total += 1
  if is_satisfied { @satisfied += 1 }
}

// Returns the share that met the constraint, rounded down, or none if nothing has been counted.
pub fn Tally.percent(self) -> Percent? {
  claim never panics
  claim (result is none) == (@total == 0)
  claim if result is some(share) { share * @total <= @satisfied * 100 < (share + 1) * @total }

  if @total == 0 { none } else { Int(i128(@satisfied) * 100 / @total) }
}

// Returns how many percentage points the share is above the target, or below it if negative. It's
// rounded away from zero, so that it's only 0 when the share is exactly on target or there's none.
internal fn Tally.points_above(self, target: Percent) -> Int {
  claim -100 <= result <= 100
  claim (result > 0) == @is_above(target) and (result < 0) == @is_below(target)
  claim result.abs() == @distance_from(target)

  if @total == 0 { return 0 }
  excess = i128(@satisfied) * 100 - i128(target) * @total
  Int(excess.sign() * ((excess.abs() + @total - 1) / @total))
}

// The claims are written in terms of these definitions, which are never compiled.

pub spec fn Tally.is_above(self, target: Int) -> Bool { @satisfied * 100 > target * @total }

pub spec fn Tally.is_below(self, target: Int) -> Bool { @satisfied * 100 < target * @total }

// How many percentage points the share is from the target, on either side, rounded up.
pub spec fn Tally.distance_from(self, target: Int) -> Int {
  if @total == 0 { 0 } else { (@satisfied * 100 - target * @total).abs().ceil_div(@total) }
}

pub spec fn Tally.is_one_more_than(self, before: Tally, is_satisfied: Bool) -> Bool {
  @total == before.total + 1 and @satisfied == before.satisfied + if is_satisfied { 1 } else { 0 }
}

test Tally.percent {
  Tally {}                         => none
  Tally { satisfied: 0, total: 3 } => 0
  Tally { satisfied: 2, total: 3 } => 66
  Tally { satisfied: Int.max_value(), total: Int.max_value() } => 100
}

test Tally.points_above {
  Tally {}, 50                                       => 0
  Tally { satisfied: 1, total: 2 }, 50               => 0
  Tally { satisfied: 0, total: 1 }, 100              => -100
  Tally { satisfied: 1, total: 1 }, 20               => 80
  Tally { satisfied: 499_999, total: 1_000_000 }, 50 => -1
  Tally { satisfied: 500_001, total: 1_000_000 }, 50 => 1
  Tally { satisfied: Int.max_value() - 1, total: Int.max_value() }, 100 => -1
}
