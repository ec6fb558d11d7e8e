// Laws about how many reports can be made.

part of proved

// No report panics, whatever is in it, until there have been more than an Int can count.
pub fn play_visit(edit tuner: Tuner<Int>, visit: Visit) {
  proved require tuner.report_count() < Int.max_value()

  claim never panics

  _ = visit.report_to(edit tuner)
}

// Nor does a report of the position.
pub fn play_position(edit tuner: Tuner<Int>, candidate: Int, is_dead_end: Bool) {
  proved require tuner.report_count() < Int.max_value()

  claim never panics

  _ = tuner.report_position(candidate, is_dead_end) catch _ { return }
}
