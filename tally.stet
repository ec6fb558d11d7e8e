// Counts how often a constraint is satisfied.

pub type Percent = Int where 0 <= it <= 100

// Of `total` candidates, `satisfied` met the constraint.
pub data Tally { satisfied: Int = 0, total: Int = 0 } where 0 <= satisfied <= total

// How often one constraint has been satisfied.
pub data Tallies {
  // All of this round's reports, including its dead ends.
  round: Tally,
  // Just this round's dead ends.
  dead_ends: Tally,
  // Every report since the constraint joined the search.
  overall: Tally,
}

// Counts reports, over the same three spans. A search counts all of its reports once, and each
// constraint counts just those that broke it, so a report needn't visit the ones that it satisfies.
internal type Counts {
  internal readonly round: Int = 0,
  internal readonly dead_ends: Int = 0,
  internal readonly overall: Int = 0,
}
  claim 0 <= @dead_ends <= @round <= @overall

Counts is Equal

internal fn Counts.new() -> Counts { Counts {} }

internal fn Counts.add(edit self, is_dead_end: Bool) {
  @overall += 1
  @round += 1
  if is_dead_end { @dead_ends += 1 }
}

internal fn Counts.start_round(edit self) { (@round, @dead_ends) = (0, 0) }

// Returns the reports that were made after some earlier ones.
internal fn Counts.since(self, earlier: Counts) -> Counts {
  // For shipping, these aren't `proved require`s.
  require earlier.dead_ends <= @dead_ends
  require @dead_ends - earlier.dead_ends <= @round - earlier.round <= @overall - earlier.overall

  Counts {
    round: @round - earlier.round,
    dead_ends: @dead_ends - earlier.dead_ends,
    overall: @overall - earlier.overall,
  }
}

// Returns the tallies of a constraint that some of these reports broke.
internal fn Counts.tallies(self, breaks: Counts) -> Tallies {
  proved require @includes(breaks)

  Tallies {
    round: Tally { satisfied: @round - breaks.round, total: @round },
    dead_ends: Tally { satisfied: @dead_ends - breaks.dead_ends, total: @dead_ends },
    overall: Tally { satisfied: @overall - breaks.overall, total: @overall },
  }
}

// Returns the share that met the constraint, rounded down, or none if nothing has been counted.
pub fn Tally.percent(self) -> Percent? {
  claim never panics
  claim (result is none) == (@total == 0)
  claim if result is some(share) { share * @total <= @satisfied * 100 < (share + 1) * @total }

  if @total == 0 { none } else { Int(i128(@satisfied) * 100 / @total) }
}

// Returns how many percentage points the share is above the target, or below it if negative. It's
// rounded away from zero, so that it's only 0 when the share is exactly on target or there's none.
internal fn Tally.points_above(self, target: Percent) -> Int {
  claim -100 <= result <= 100
  claim (result > 0) == @is_above(target) and (result < 0) == @is_below(target)
  claim result.abs() == @distance_from(target)

  if @total == 0 { return 0 }
  excess = i128(@satisfied) * 100 - i128(target) * @total
  Int(excess.sign() * ((excess.abs() + @total - 1) / @total))
}

// The claims are written in terms of these definitions, which are never compiled.

pub spec fn Tally.is_above(self, target: Int) -> Bool { @satisfied * 100 > target * @total }

pub spec fn Tally.is_below(self, target: Int) -> Bool { @satisfied * 100 < target * @total }

// How many percentage points the share is from the target, on either side, rounded up.
pub spec fn Tally.distance_from(self, target: Int) -> Int {
  if @total == 0 { 0 } else { (@satisfied * 100 - target * @total).abs().ceil_div(@total) }
}

pub spec fn Tally.is_one_more_than(self, before: Tally, is_satisfied: Bool) -> Bool {
  @total == before.total + 1 and @satisfied == before.satisfied + if is_satisfied { 1 } else { 0 }
}

// Whether these are `before` with one more report counted.
pub spec fn Tallies.has_recorded(
  self,
  before: Tallies,
  is_satisfied: Bool,
  is_dead_end: Bool,
) -> Bool {
  @round.is_one_more_than(before.round, is_satisfied)
    and @overall.is_one_more_than(before.overall, is_satisfied)
    and if is_dead_end {
      @dead_ends.is_one_more_than(before.dead_ends, is_satisfied)
    } else {
      @dead_ends == before.dead_ends
    }
}

pub spec fn Tallies.starts_round_after(self, before: Tallies) -> Bool {
  @overall == before.overall and @round.total == 0 and @dead_ends.total == 0
}

// The reports whose rate decides whether the weight fades, and how far.
internal spec fn Tallies.judged_for_fading(self) -> Tally {
  if @dead_ends.total == 0 { @round } else { @dead_ends }
}

internal spec fn Counts.is_one_more_than(self, before: Counts, is_dead_end: Bool) -> Bool {
  @overall == before.overall + 1
    and @round == before.round + 1
    and @dead_ends == before.dead_ends + if is_dead_end { 1 } else { 0 }
}

internal spec fn Counts.follows(self, earlier: Counts) -> Bool {
  0 <= @dead_ends - earlier.dead_ends <= @round - earlier.round <= @overall - earlier.overall
}

internal spec fn Counts.includes(self, part: Counts) -> Bool {
  part.round <= @round and part.dead_ends <= @dead_ends and part.overall <= @overall
}

test Tally.percent {
  Tally {}                         => none
  Tally { satisfied: 0, total: 3 } => 0
  Tally { satisfied: 2, total: 3 } => 66
  Tally { satisfied: Int.max_value(), total: Int.max_value() } => 100
}

test Tally.points_above {
  Tally {}, 50                                       => 0
  Tally { satisfied: 1, total: 2 }, 50               => 0
  Tally { satisfied: 0, total: 1 }, 100              => -100
  Tally { satisfied: 1, total: 1 }, 20               => 80
  Tally { satisfied: 499_999, total: 1_000_000 }, 50 => -1
  Tally { satisfied: 500_001, total: 1_000_000 }, 50 => 1
  Tally { satisfied: Int.max_value() - 1, total: Int.max_value() }, 100 => -1
}
