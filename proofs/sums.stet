// Lemmas about how a score follows from its parts.

part of penalties

proof fn total_is_bounded(penalties: [Penalty], violations: [Int]) {
  require is_full_list(penalties, violations)
  decreases violations.size

  claim 0 <= violations.sum() <= total_penalty(penalties, violations)
  claim total_penalty(penalties, violations) <= max_int * violations.sum()

  if violations.size > 0 {
    last = violations.size - 1
    total_is_bounded(penalties[..last], violations[..last])
    prove violations[last]
      <= penalties[last].weight * violations[last]
      <= max_int * violations[last]
    prove total_penalty(penalties, violations)
      == total_penalty(penalties[..last], violations[..last])
        + penalties[last].weight * violations[last]
  }
}

proof fn one_violation_changes(penalties: [Penalty], violations: [Int], at: Int, violation: Int) {
  require 0 <= at < violations.size and violations.size == penalties.size

  claim total_penalty(penalties, violations.with_item_at(at, violation))
    == total_penalty(penalties, violations)
      - penalties[at].weight * violations[at]
      + penalties[at].weight * violation

  changed = violations.with_item_at(at, violation)

  // For shipping.
  sum_differs_at(
    range_list(0, violations.size),
    at,
    i => penalties[i].weight * changed[i],
    i => penalties[i].weight * violations[i],
  )
}

internal proof fn same_weights_same_total(a: [Penalty], b: [Penalty], violations: [Int]) {
  require violations.size <= min(a.size, b.size)
  require every i in 0..violations.size { a[i].weight == b[i].weight }

  claim total_penalty(a, violations) == total_penalty(b, violations)
}

proof fn addition_adds_up(penalties: [Penalty], violations: [Int], added: Penalty, violation: Int) {
  require violations.size == penalties.size

  claim total_penalty(penalties + [added], violations + [violation])
    == total_penalty(penalties, violations) + added.weight * violation

  same_weights_same_total(penalties + [added], penalties, violations)
}

proof fn move_adds_up(penalties: [Penalty], violations: [Int], pairs: [Pair]) {
  require is_full_list(penalties, violations) and are_sound(pairs, penalties.size)
  decreases pairs.size

  claim is_full_list(penalties, with_pairs(violations, pairs))
  claim total_penalty(penalties, with_pairs(violations, pairs))
    == total_penalty(penalties, violations)
      - removed_by_pairs(penalties, violations, pairs)
      + added_by_pairs(penalties, pairs)

  if pairs.last() is some(last) {
    rest = pairs[..pairs.size - 1]
    move_adds_up(penalties, violations, rest)
    pairs_replace_violations(violations, rest)
    one_violation_changes(penalties, with_pairs(violations, rest), last.0, last.1)
  }
}

proof fn removed_is_part_of_total(penalties: [Penalty], violations: [Int], pairs: [Pair]) {
  require is_full_list(penalties, violations) and are_sound(pairs, penalties.size)
  decreases pairs.size

  claim 0 <= removed_by_pairs(penalties, violations, pairs) <= total_penalty(penalties, violations)

  if pairs.last() is some(last) {
    rest = pairs[..pairs.size - 1]
    mended = violations.with_item_at(last.0, 0)
    removed_is_part_of_total(penalties, mended, rest)
    one_violation_changes(penalties, violations, last.0, 0)
  }
}

proof fn position_adds_up(penalties: [Penalty], pairs: [Pair]) {
  require are_sound(pairs, penalties.size)

  spec full_list = with_pairs(all_satisfied(penalties.size), pairs)
  claim is_full_list(penalties, full_list)
  claim total_penalty(penalties, full_list) == added_by_pairs(penalties, pairs)

  move_adds_up(penalties, all_satisfied(penalties.size), pairs)
}
