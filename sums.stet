// The sums behind the position's score. A *surcharge* is what some violations add to a cost, which
// is each one times its weight. A `Penalty` is one constraint's record, and not a sum.

part of penalties

// Adds each pair's violation times its weight to a score. No term is negative, so once the sum is
// too large, so is the finished one.
fn score_with_pairs(penalties: [Penalty], start: i128, pairs: [Pair]) -> Int fails Refusal {
  proved require are_sound(pairs, penalties.size) and start >= min_int

  spec total = start + added_by_pairs(penalties, pairs)
  claim if total <= max_int { succeeds and result == total } else { fails :score_too_large }

  prove added_by_pairs(penalties, pairs) >= 0  // For shipping.
  var score = Int.of(start) else fail :score_too_large
  for at, (constraint, violation) in pairs {
    invariant score == start + added_by_pairs(penalties, pairs[..at])

    // For shipping.
    prove added_by_pairs(penalties, pairs[..at + 1]) <= added_by_pairs(penalties, pairs)
    score =
      Int.of(i128(penalties[constraint].weight) * violation + score) else fail :score_too_large
  }

  score
}

// Adds a new constraint's violation to the position's surcharge, if the score has room for it.
fn surcharge_with_addition(surcharge: i128, cost: Int, weight: Weight, violation: Int) -> i128
    fails Refusal {
  proved require surcharge >= 0 and violation >= 0

  // No cost makes room for a surcharge that's too large for a u64.
  before = u64.of(surcharge) else fail :score_too_large
  after = i128(weight) * violation + before
  _ = Int.of(after + cost) else fail :score_too_large
  after
}

// Returns what's left of a full list's surcharge without the constraints that the pairs name.
fn surcharge_without_pairs(
  penalties: [Penalty],
  violations: [Int],
  total: i128,
  pairs: [Pair],
) -> i128 {
  proved require is_full_list(penalties, violations) and are_sound(pairs, penalties.size)
  proved require total == total_penalty(penalties, violations)

  claim result == total - removed_by_pairs(penalties, violations, pairs) and 0 <= result <= total

  proof removed_is_part_of_total(penalties, violations, pairs)
  var kept = total
  for at, (constraint, _) in pairs {
    // What comes off is part of the total, so this can't go below 0.
    invariant kept == total - removed_by_pairs(penalties, violations, pairs[..at])
    invariant kept >= 0  // For shipping.

    proof removed_is_part_of_total(penalties, violations, pairs[..at + 1])  // For shipping.
    kept -= i128(penalties[constraint].weight) * violations[constraint]
  }

  kept
}

// Works out the position's surcharge afresh, for when the weights have changed.
fn surcharge_of_position(penalties: [Penalty], position: Position) -> i128 {
  proved require position.violations.size == penalties.size
  proved require position.violations.sum() <= max_u64

  claim result == total_penalty(penalties, position.violations)

  var total = i128(0)
  for i, violation in position.violations {
    invariant total == total_penalty(penalties, position.violations[..i])
    invariant 0 <= total <= max_int * position.violations[..i].sum()

    prove position.violations[..i].sum() + violation <= max_u64
    prove penalties[i].weight * violation <= max_int * violation
    if violation > 0 { total += i128(penalties[i].weight) * violation }
  }

  total
}

// The claims are written in terms of these definitions, which are never compiled.

// A full list's surcharge. It has this name because users' claims call it so.
pub spec fn total_penalty(penalties: [Penalty], violations: [Int]) -> Int {
  range_list(0, min(penalties.size, violations.size)).sum(i => penalties[i].weight * violations[i])
}

// What the pairs' violations add to a score.
spec fn added_by_pairs(penalties: [Penalty], pairs: [Pair]) -> Int {
  pairs.sum(pair => if 0 <= pair.0 < penalties.size {
    penalties[pair.0].weight * pair.1
  } else {
    0
  })
}

// What the violations that the pairs replace had added to the full list's score.
spec fn removed_by_pairs(penalties: [Penalty], violations: [Int], pairs: [Pair]) -> Int {
  pairs.sum(pair => if 0 <= pair.0 < min(penalties.size, violations.size) {
    penalties[pair.0].weight * violations[pair.0]
  } else {
    0
  })
}

spec fn is_full_list(penalties: [Penalty], violations: [Int]) -> Bool {
  violations.size == penalties.size and every violation in violations { violation >= 0 }
}
