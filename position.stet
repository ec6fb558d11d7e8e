// The cost and violations of the candidate that a search is at.

import ./index_set { IndexSet, is_increasing, same_members_same_set }

// A constraint and its violation.
pub type Pair = (Int, Int)

// Its lists cover every constraint even before it's set, so that setting it needn't fill them.
internal type Position {
  // This is none until the position is set.
  internal readonly cost: Int? = none,
  // There is one for each constraint.
  internal readonly violations: List<Int>,
  internal readonly broken_count: Int = 0,
  broken: IndexSet,
}
  claim @broken.limit == @violations.size
    and every i, violation in @violations { violation >= 0 and @broken.has(i) == (violation > 0) }
  claim @broken_count == @violations.count(violation => violation > 0)

Position is Equal

internal fn Position.new(constraint_count: Size) -> Position {
  Position { violations: List.filled(constraint_count, 0), broken: IndexSet.new(constraint_count) }
}

internal fn Position.add_constraint(edit self, violation: Int) {
  proved require violation >= 0

  claim @violations == old @violations + [violation] and @cost == old @cost

  @violations.push(0)
  @broken.grow()
  @set_violation(@violations.size - 1, violation)
}

// Returns the constraints that are broken, in increasing order.
internal fn Position.broken_constraints(self) -> List<Int> {
  claim lists_broken(result, @violations)

  @broken.list()
}

internal fn Position.mend_all(edit self) {
  claim @violations == all_satisfied(old @violations.size)

  broken = @broken_constraints()
  for at, constraint in broken {
    invariant every i, violation in @violations { violation == 0 or broken[at..].has(i) }

    @set_violation(constraint, 0)
  }
}

internal fn Position.move(edit self, cost: Int, pairs: [Pair]) {
  proved require are_sound(pairs, @violations.size)

  claim @cost == cost and @violations == with_pairs(old @violations, pairs)

  @cost = cost
  for (constraint, violation) in pairs { @set_violation(constraint, violation) }
}

fn Position.set_violation(edit self, constraint: Int, violation: Int) {
  proved require 0 <= constraint < @violations.size and violation >= 0

  claim @violations == (old @violations).with_item_at(constraint, violation) and @cost == old @cost

  is_broken = violation > 0
  if is_broken != (@violations[constraint] > 0) {
    @broken.set(constraint, is_broken)
    @broken_count += if is_broken { 1 } else { -1 }
  }

  @violations[constraint] = violation
}

// The claims are written in terms of these definitions, which are never compiled.

internal spec fn all_satisfied(constraint_count: Int) -> [Int] {
  range_list(0, constraint_count).map(_ => 0)
}

// Whether each pair names a different constraint that exists, and has no negative violation.
internal spec fn are_sound(pairs: [Pair], constraint_count: Int) -> Bool {
  (every pair in pairs { 0 <= pair.0 < constraint_count and pair.1 >= 0 })
    and every i in 0..pairs.size {
      every j in 0..i { pairs[j].0 != pairs[i].0 }
    }
}

// The full list in which each pair's constraint has the pair's violation, and the rest keep theirs.
internal spec fn with_pairs(violations: [Int], pairs: [Pair]) -> [Int] {
  claim result.size == violations.size

  last = pairs.last() else return violations
  before = with_pairs(violations, pairs[..pairs.size - 1])
  if 0 <= last.0 < before.size { before.with_item_at(last.0, last.1) } else { before }
}

// This says the same without going through the pairs in order, so their order can't matter.
internal proof fn pairs_replace_violations(violations: [Int], pairs: [Pair]) {
  require are_sound(pairs, violations.size)
  decreases pairs.size

  claim every pair in pairs { with_pairs(violations, pairs)[pair.0] == pair.1 }
  claim every i, violation in violations {
    with_pairs(violations, pairs)[i] == violation or any pair in pairs { pair.0 == i }
  }

  if pairs.size > 0 {
    pairs_replace_violations(violations, pairs[..pairs.size - 1])
  }
}

// Whether these are just the constraints that the full list breaks, in increasing order.
internal spec fn lists_broken(constraints: [Int], violations: [Int]) -> Bool {
  is_increasing(constraints)
    and (every constraint in constraints {
      0 <= constraint < violations.size and violations[constraint] > 0
    })
    and every constraint, violation in violations { violation == 0 or constraints.has(constraint) }
}

// A position keeps no trace of the moves and additions that led to it.
internal proof fn same_violations_same_position(a: Position, b: Position) {
  require a.cost == b.cost and a.violations == b.violations

  claim identical(a, b)

  same_members_same_set(a.broken, b.broken)
}
