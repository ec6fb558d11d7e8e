// The end of a round, when the weights move.

part of penalties

// Adapts the weights to this round's reports, starts a new round, and returns the weights that
// moved. A constraint gains weight if the dead ends satisfied it less often than its target, and
// loses weight if they satisfied it more often. In a round with no dead end, it loses weight if the
// round as a whole satisfied it more often than its target. No weight fades once the dry rounds in
// a row, including this one, have reached the patience. If the round had dead ends, and all came
// before a constraint was added, its weight stays.
//
// Scores from before a change can't be compared with later ones, so score any that you kept again.
pub fn Tuner.end_round(edit self) -> List<Change> {
  claim never panics
  claim every i, after in @penalties {
    if (old self).missed_the_dead_ends(i) {
      after.weight == (old @penalties[i]).weight
    } else if @dry_rounds < @patience {
      after.has_adapted(old @penalties[i], (old self).tallies(i))
    } else {
      after.has_adapted_without_fading(old @penalties[i], (old self).tallies(i))
    }
  }

  claim every i in 0..@penalties.size { @tallies(i).starts_round_after((old self).tallies(i)) }
  claim @round_so_far is :empty and not @has_dead_end()
  claim if old @round_so_far == :dry { @dry_rounds == old @dry_rounds + 1 }
  claim if old @round_so_far == :had_valid { @dry_rounds == 0 }
  claim if old @round_so_far == :empty { @dry_rounds == old @dry_rounds }

  // A constraint that was satisfied throughout the round never gains weight.
  claim every i, before in old @penalties {
    if (old self).tallies(i).round.satisfied == (old self).tallies(i).round.total {
      @penalties[i].weight <= before.weight
    }
  }

  // No round makes a weight lurch: the larger of the old and the new is within one step of the
  // smaller, give or take 1 for rounding.
  claim every i, before in old @penalties { @penalties[i].is_within_a_step_of(before.weight) }

  // Each change that's returned is real, they're in order, and none is left out.
  claim every change in result { change.is_between(old @penalties, @penalties) }
  claim every i in 1..result.size { result[i - 1].constraint < result[i].constraint }
  claim every i, before in old @penalties {
    @penalties[i].weight == before.weight or any change in result { change.constraint == i }
  }

  match @round_so_far {
    :empty => {}
    :dry => @dry_rounds += 1
    :had_valid => @dry_rounds = 0
  }

  changes = adapt_weights(edit @penalties, @roster, @reports, may_fade: @dry_rounds < @patience)
  @surcharge = surcharge_of_position(@penalties, @position)

  @round_so_far = :empty
  @reports.start_round()
  @roster.start_round()
  changes
}

// Moves each weight by its constraint's tallies, and clears its breaks for the next round.
fn adapt_weights(
  edit penalties: [Penalty],
  roster: Roster,
  reports: Counts,
  may_fade: Bool,
) -> List<Change> {
  proved require roster.size() == penalties.size and roster.is_kept_for(reports)
  proved require every i, each in penalties { roster.has_seen(i, reports, each.breaks) }

  claim are_adapted(penalties, old penalties, roster, reports, may_fade, penalties.size)
  claim lists_changes(result, old penalties, penalties, penalties.size)

  var changes = List<Change>()
  for constraint, edit each in penalties {
    // The constraints so far have been adapted, and the rest are untouched.
    invariant are_adapted(penalties, old penalties, roster, reports, may_fade, constraint)
    invariant lists_changes(changes, old penalties, penalties, constraint)  // For shipping.

    tallies = roster.seen_by(constraint, reports).tallies(each.breaks)
    each.start_round()

    // A round with a dead end goes by its dead ends, so a constraint that was added after all of
    // them has nothing to go by.
    judged = if reports.dead_ends > 0 { tallies.dead_ends } else { tallies.round }
    if judged.total == 0 { continue }

    before = each.weight
    each.adapt(tallies, may_fade)
    if each.weight != before {
      changes.push(Change { constraint, before, after: each.weight })
    }
  }

  changes
}

// The claims above are written in terms of these definitions, which are never compiled.

internal spec fn Tuner.has_dead_end(self) -> Bool { @reports.dead_ends > 0 }

// Whether this round has had dead ends, and all came before the constraint was added.
pub spec fn Tuner.missed_the_dead_ends(self, constraint: Int) -> Bool {
  @has_dead_end() and ((@tallies(constraint).dead_ends.total == 0) catch _ { false })
}

// Whether the first `count` constraints have been through the end of a round, and the rest are
// untouched.
spec fn are_adapted(
  after: [Penalty],
  before: [Penalty],
  roster: Roster,
  reports: Counts,
  may_fade: Bool,
  count: Int,
) -> Bool {
  0 <= count <= after.size
    and after.size == before.size
    and (every i in count..after.size { after[i] == before[i] })
    and (every i in 0..count {
      after[i].breaks.round == 0
        and after[i].breaks.overall == before[i].breaks.overall
        and after[i].has_moved_within_limits(before[i], may_fade)
    })
    and every i in 0..count {
      tallies = roster.seen_by(i, reports).tallies(before[i].breaks)
      if reports.dead_ends > 0 and tallies.dead_ends.total == 0 {
        after[i].weight == before[i].weight
      } else if may_fade {
        after[i].has_adapted(before[i], tallies)
      } else {
        after[i].has_adapted_without_fading(before[i], tallies)
      }
    }
}

// Whether these are just the weights that moved among the first `count`, in order.
spec fn lists_changes(changes: [Change], before: [Penalty], after: [Penalty], count: Int) -> Bool {
  count <= min(before.size, after.size)
    and (every change in changes {
      change.constraint < count and change.is_between(before, after)
    })
    and (every i in 1..changes.size { changes[i - 1].constraint < changes[i].constraint })
    and every i in 0..count {
      after[i].weight == before[i].weight or any change in changes { change.constraint == i }
    }
}

spec fn Change.is_between(self, before: [Penalty], after: [Penalty]) -> Bool {
  0 <= @constraint < min(before.size, after.size)
    and @before == before[@constraint].weight
    and @after == after[@constraint].weight
    and @before != @after
}
