// Laws about which settings can start a search.

part of proved

// The ranges in README.md. They're written out in plain Ints, so that a change to the types of the
// settings can't change them too.
spec fn is_in_range(low: Int, start: Int, high: Int, target: Int, step: Int) -> Bool {
  1 <= low <= start <= high and 1 <= target <= 100 and 1 <= step <= 4_294_967_295
}

// Any settings that are in range can start a search.
pub fn start_search(
  low: Int,
  start: Int,
  high: Int,
  target: Int,
  step: Int,
  patience: Int,
) -> Tuner<Int> {
  proved require is_in_range(low, start, high, target, step) and patience >= 1

  claim never panics
  claim result.penalties.size == 1 and result.penalties[0].weight == start
  claim result.patience == patience

  constraint = Constraint {
    start_weight: start,
    min_weight: low,
    max_weight: high,
    target_percent: target,
    step_percent: u32(step),
  }

  Tuner.new([constraint], patience)
}

// No other settings can be built.
pub proof fn settings_are_in_range(settings: Constraint, tuner: Tuner<Int>) {
  claim tuner.patience >= 1
  claim is_in_range(
    settings.min_weight, settings.start_weight, settings.max_weight, settings.target_percent,
    settings.step_percent,
  )
}
