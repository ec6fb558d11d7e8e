// Laws that tie the position and its moves to full lists.

part of proved

// Whatever came before, the position scores what its full list does, or both are refused.
pub proof fn position_scores_as_its_full_list(tuner: Tuner<Int>, cost: Int, violations: [Int]) {
  require tuner.is_at(cost, violations)

  claim (some(tuner.position_score()) catch _ { none })
    == (some(tuner.score(cost, violations)) catch _ { none })
}

// So does a move. Its full list is described here without any order, and in any way that the caller
// may have built it.
pub proof fn move_scores_as_its_full_list(
  tuner: Tuner<Int>,
  cost: Int,
  pairs: [Pair],
  violations: [Int],
) {
  require tuner.has_position() and violations.size == tuner.penalties.size
  require every pair in pairs { pair.1 >= 0 and violations.get(pair.0) == pair.1 }
  require pairs.all_distinct(pair => pair.0)
  require every i, violation in violations {
    violation == tuner.full_list()[i] or any pair in pairs { pair.0 == i }
  }

  claim (some(tuner.try_move(cost, pairs)) catch _ { none })
    == (some(tuner.score(cost, violations)) catch _ { none })

  pairs_replace_violations(tuner.full_list(), pairs)
  prove with_pairs(tuner.full_list(), pairs) == violations
}

// Reporting the position can't be told from reporting its full list, either by the answer or by
// anything that's left in the tuner. So the other laws hold however the reports are made.
pub fn play_twin_reports(edit tuner: Tuner<Int>, edit twin: Tuner<Int>, visit: Visit) -> Bool {
  proved require identical(tuner, twin) and tuner.is_at(visit.cost, visit.violations)

  claim result and identical(tuner, twin)

  by_position = some(tuner.report_position(visit.candidate, visit.is_dead_end)) catch _ { none }
  by_list = visit.report_to(edit twin)
  by_position == by_list
}

// The position is valid by one way of reading it just when it is by the others.
pub fn read_validity(tuner: Tuner<Int>) -> Bool {
  proved require tuner.has_position()

  claim succeeds and result == breaks_nothing(tuner.full_list())
  claim succeeds and result == tuner.broken_constraints().is_empty()
  claim succeeds and result == every i in 0..tuner.penalties.size { tuner.violation(i) == 0 }

  tuner.broken_count() == 0
}
