// What the tests share.

import penalties { Change, Constraint, Tuner }

// The numbers of a search's first three constraints.
pub const a = 0
pub const b = 1
pub const c = 2

pub fn default_tuner(constraint_count: Size) -> Tuner<Text> {
  Tuner.new(List.filled(constraint_count, Constraint {}))
}

pub fn weights(tuner: Tuner<Text>) -> List<Int> { tuner.penalties.map(each => Int(each.weight)) }

// Reports a dead end that costs nothing, and ends the round.
pub fn play_stuck_round(edit tuner: Tuner<Text>, violations: [Int]) -> List<Change> {
  _ = tuner.report("stuck", 0, violations, is_dead_end: true)
  tuner.end_round()
}

// Reports the position as a dead end, and ends the round.
pub fn play_round_at_position(edit tuner: Tuner<Text>) {
  _ = tuner.report_position("stuck", is_dead_end: true)
  _ = tuner.end_round()
}
