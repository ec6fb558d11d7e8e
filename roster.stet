// When each constraint joined the search, so that its tallies can leave out the earlier reports.
//
// A field of Penalty would be simpler, but it made full lists a quarter slower in a large search,
// even one that added nothing.

import ./tally { Counts }

internal type Roster {
  // How many constraints joined before the first report. They have the lowest numbers.
  internal readonly on_time: Int,
  // For each of the others, the reports that it missed.
  internal readonly missed: List<Counts> = [],
}
  claim @on_time >= 0

Roster is Equal

internal fn Roster.new(constraint_count: Size) -> Roster { Roster { on_time: constraint_count } }

// Adds a constraint, which has missed all of the search's reports so far.
internal fn Roster.add(edit self, reports: Counts) {
  if reports.overall == 0 { @on_time += 1 } else { @missed.push(reports) }
}

internal fn Roster.start_round(edit self) {
  claim @on_time == old @on_time and @missed.size == old @missed.size
  claim every i, each in @missed { each.round == 0 and each.overall == (old @missed[i]).overall }

  for edit each in @missed { each.start_round() }
}

// Returns those of the search's reports that were made since a constraint joined it.
internal fn Roster.seen_by(self, constraint: Int, reports: Counts) -> Counts {
  proved require constraint < @size() and @is_kept_for(reports)

  if constraint < @on_time { reports } else { reports.since(@missed[constraint - @on_time]) }
}

// The claims are written in terms of these definitions, which are never compiled.

internal spec fn Roster.size(self) -> Int { @on_time + @missed.size }

internal spec fn Roster.is_kept_for(self, reports: Counts) -> Bool {
  every each in @missed { each.overall > 0 and reports.follows(each) }
}

// Whether a constraint's breaks can all be among the reports since it joined. For shipping, this
// doesn't call `seen_by`.
internal spec fn Roster.has_seen(self, constraint: Int, reports: Counts, breaks: Counts) -> Bool {
  missed = @missed.get(constraint - @on_time) else return reports.includes(breaks)
  breaks.round <= reports.round - missed.round
    and breaks.dead_ends <= reports.dead_ends - missed.dead_ends
    and breaks.overall <= reports.overall - missed.overall
}
