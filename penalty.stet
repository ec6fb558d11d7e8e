// The weight of one constraint, and the rule that adapts it.

import ./tally { Counts, Percent, Tallies }

// The price of one unit of violation, in the same units as a candidate's cost.
pub type Weight = Int where it >= 1

// 0 is left out, since a constraint that never has to be satisfied would never gain weight.
pub type TargetPercent = Int where 1 <= it <= 100
pub type StepPercent = u32 where it >= 1

// The settings for one constraint.
pub data Constraint {
  start_weight: Weight = 100,
  min_weight: Weight = 1,
  max_weight: Weight = 1_000_000_000,
  // How often the constraint should be satisfied. At 100, its weight never fades.
  target_percent: TargetPercent = 50,
  // How fast the weight moves. A round multiplies or divides it by 1 + step * distance, where the
  // distance is from the target. So a step of 40% and a distance of 50% make that 1.2.
  step_percent: StepPercent = 40,
} where min_weight <= start_weight <= max_weight

// A constraint, and its present weight.
pub type Penalty {
  pub readonly constraint: Constraint,
  pub readonly weight: Weight,
  // The reports that broke it. `Tuner.tallies` works out how often it was satisfied.
  internal readonly breaks: Counts = Counts.new(),
}
  claim 1 <= @constraint.min_weight <= @weight <= @constraint.max_weight

// Without this line, the field that callers can't read would stop them from using `==`.
Penalty is Equal

internal fn Penalty.new(constraint: Constraint) -> Penalty {
  Penalty { constraint, weight: constraint.start_weight }
}

internal fn Penalty.record_break(edit self, is_dead_end: Bool) { @breaks.add(is_dead_end) }

internal fn Penalty.start_round(edit self) { @breaks.start_round() }

// Moves the weight by a round's tallies. `may_fade` is false once the patience has run out.
internal fn Penalty.adapt(edit self, tallies: Tallies, may_fade: Bool) {
  claim if may_fade {
    @has_adapted(old self, tallies)
  } else {
    @has_adapted_without_fading(old self, tallies)
  }

  claim @constraint == old @constraint and @is_within_a_step_of(old @weight)
  claim may_fade or @weight >= old @weight
  claim tallies.dead_ends.satisfied < tallies.dead_ends.total or @weight <= old @weight
  claim @breaks == old @breaks

  @weight = @next_weight(tallies, may_fade)
}

// The move is in proportion to the distance from the target, so that rises and falls cancel out at
// about the target rate even when each round has just one report. It's rounded away from the
// present weight, or a small weight would never move.
fn Penalty.next_weight(self, tallies: Tallies, may_fade: Bool) -> Weight {
  shortfall = -tallies.dead_ends.points_above(@constraint.target_percent)
  if shortfall > 0 {
    raised = (@weight * @factor(shortfall) + factor_of_one - 1) / factor_of_one
    return Int(min(raised, i128(@constraint.max_weight)))
  }

  // The steps on the way to a dead end say more about where the search began than about the weight.
  rate = if tallies.dead_ends.total > 0 { tallies.dead_ends } else { tallies.round }
  surplus = rate.points_above(@constraint.target_percent)
  if may_fade and surplus > 0 {
    faded = @weight * factor_of_one / @factor(surplus)
    return Int(max(faded, i128(@constraint.min_weight)))
  }

  @weight
}

// A factor is a percentage of a percentage, so it counts ten-thousandths.
const factor_of_one: i128 = 100 * 100

fn Penalty.factor(self, distance: Percent) -> i128 {
  factor_of_one + i128(@constraint.step_percent) * distance
}

// The claims are written in terms of these definitions, which are never compiled.

pub spec fn Penalty.persists_at_dead_ends(self, tallies: Tallies) -> Bool {
  tallies.dead_ends.is_below(@constraint.target_percent)
}

// The weight that README.md's three rules give when the round ends, if fading isn't held. It shares
// no arithmetic with `next_weight`, so that one slip can't change both.
pub spec fn Penalty.weight_by_the_rules(self, tallies: Tallies) -> Int {
  target = @constraint.target_percent
  step = @constraint.step_percent
  judged = tallies.judged_for_fading()
  if @persists_at_dead_ends(tallies) {
    raised = (@weight * (10_000 + step * tallies.dead_ends.distance_from(target))).ceil_div(10_000)
    min(raised, @constraint.max_weight)
  } else if judged.is_above(target) {
    faded = (@weight * 10_000).floor_div(10_000 + step * judged.distance_from(target))
    max(faded, @constraint.min_weight)
  } else {
    @weight
  }
}

// Whether this is `before` after a round with these tallies, with its weight moved the right way
// and by the right amount.
pub spec fn Penalty.has_adapted(self, before: Penalty, tallies: Tallies) -> Bool {
  opaque  // For shipping.

  limits = before.constraint
  moved_rightly = if before.persists_at_dead_ends(tallies) {
    @weight >= min(before.weight + 1, limits.max_weight)
  } else if tallies.judged_for_fading().is_above(limits.target_percent) {
    @weight <= max(before.weight - 1, limits.min_weight)
  } else {
    @weight == before.weight
  }

  moved_rightly and @weight == before.weight_by_the_rules(tallies) and @constraint == limits
}

// The same while fading is held, when a weight rises as usual and otherwise stays as it is.
pub spec fn Penalty.has_adapted_without_fading(self, before: Penalty, tallies: Tallies) -> Bool {
  opaque  // For shipping.

  @weight == max(before.weight, before.weight_by_the_rules(tallies))
    and @constraint == before.constraint
}

pub spec fn Penalty.is_within_a_step_of(self, other: Int) -> Bool {
  opaque  // For shipping.

  (@weight - 1) * 100 < other * (100 + @constraint.step_percent)
    and other * 100 < (@weight + 1) * (100 + @constraint.step_percent)
}

// The limits on a weight's move in one round, whichever rule moved it.
internal spec fn Penalty.has_moved_within_limits(self, before: Penalty, may_fade: Bool) -> Bool {
  @constraint == before.constraint
    and @is_within_a_step_of(before.weight)
    and (may_fade or @weight >= before.weight)
    and (before.breaks.round > 0 or @weight <= before.weight)
}

// Whether this is `before`, with one more break counted if the report broke it.
internal spec fn Penalty.has_counted(
  self,
  before: Penalty,
  is_broken: Bool,
  is_dead_end: Bool,
) -> Bool {
  @constraint == before.constraint
    and @weight == before.weight
    and if is_broken {
      @breaks.is_one_more_than(before.breaks, is_dead_end)
    } else {
      @breaks == before.breaks
    }
}
