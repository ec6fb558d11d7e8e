// The calls that follow a search move by move, without going through all of its constraints.

part of penalties

// Starts from a candidate, in place of any earlier position, and returns its score. The constraints
// that the pairs don't name are satisfied. This counts nothing.
pub fn Tuner.set_position(edit self, cost: Int, pairs: [Pair]) -> Int fails Refusal {
  spec full_list = with_pairs(all_satisfied(old @penalties.size), pairs)

  claim never panics
  claim succeeds == (old self).accepts(cost, pairs, full_list)
  claim if fails refusal { (old self).is_first_refusal(refusal, cost, pairs, full_list) }
  claim if fails { identical(self, old self) }
  claim if succeeds {
    result == cost + total_penalty(@penalties, full_list) and @is_at(cost, full_list)
  }

  @check_pairs(pairs)
  proof position_adds_up(@penalties, pairs)
  score = score_with_pairs(@penalties, cost, pairs)
  @position.mend_all()
  @surcharge = 0
  @move_position(cost, pairs, score)
  score
}

// Returns the score that the position would have after a move, and changes nothing. A move gives
// the new cost and the new violations. The constraints that its pairs don't name keep theirs.
pub fn Tuner.try_move(self, cost: Int, pairs: [Pair]) -> Int fails Refusal {
  spec full_list = with_pairs(@full_list(), pairs)

  claim never panics
  claim succeeds == (@has_position() and @accepts(cost, pairs, full_list))
  claim if fails refusal { @is_first_refusal_of_move(refusal, cost, pairs) }
  claim if succeeds { result == cost + total_penalty(@penalties, full_list) }

  @check_position()
  @check_pairs(pairs)
  proof total_is_bounded(@penalties, @full_list())
  proof move_adds_up(@penalties, @full_list(), pairs)

  // The old violations all come off first, so that only the finished position can be too large.
  kept = surcharge_without_pairs(@penalties, @position.violations, @surcharge, pairs)
  score_with_pairs(@penalties, kept + cost, pairs)
}

// Makes a move, and returns the position's new score. This counts nothing.
pub fn Tuner.make_move(edit self, cost: Int, pairs: [Pair]) -> Int fails Refusal {
  spec full_list = with_pairs((old self).full_list(), pairs)

  claim never panics
  claim succeeds == ((old self).has_position() and (old self).accepts(cost, pairs, full_list))
  claim if fails refusal { (old self).is_first_refusal_of_move(refusal, cost, pairs) }
  claim if fails { identical(self, old self) }
  claim if succeeds {
    result == cost + total_penalty(@penalties, full_list) and @is_at(cost, full_list)
  }

  score = @try_move(cost, pairs)
  @move_position(cost, pairs, score)
  score
}

// Makes a move that has already been checked and scored.
fn Tuner.move_position(edit self, cost: Int, pairs: [Pair], score: Int) {
  spec full_list = with_pairs((old self).full_list(), pairs)

  proved require are_sound(pairs, @penalties.size) and is_full_list(@penalties, full_list)
  proved require score == cost + total_penalty(@penalties, full_list)

  proof total_is_bounded(@penalties, full_list)
  @position.move(cost, pairs)
  @surcharge = i128(score) - cost
}

// Does just what `report` would with the position's cost and its full list.
pub fn Tuner.report_position(edit self, candidate: Candidate, is_dead_end: Bool) -> Outcome
    fails Refusal {
  spec full_list = (old self).full_list()
  spec own_cost = old @position.cost else 0
  spec is_better = breaks_nothing(full_list)
    and if old @best is some(best) { own_cost < best.cost } else { true }

  claim succeeds == ((old self).has_position() and (old self).can_score(own_cost, full_list))
  claim if fails refusal {
    if (old self).has_position() { refusal is :score_too_large } else { refusal is :no_position }
  }

  claim if fails { identical(self, old self) }
  claim if succeeds {
    result.score == own_cost + total_penalty(old @penalties, full_list)
      and result.is_new_best == is_better
  }

  claim if succeeds and is_better {
    @best is some(best) and identical(best.candidate, candidate) and best.cost == own_cost
  } else {
    identical(@best, old @best)
  }

  claim if succeeds { @reports.is_one_more_than(old @reports, is_dead_end) }
  claim if succeeds {
    every i, violation in full_list {
      @tallies(i).has_recorded((old self).tallies(i), violation == 0, is_dead_end)
    }
  }

  claim if succeeds {
    if breaks_nothing(full_list) or old @round_so_far == :had_valid {
      @round_so_far is :had_valid
    } else {
      @round_so_far is :dry
    }
  }

  // Scoring comes first, so that a report that's refused changes nothing.
  score = @position_score()
  broken = @position.broken_constraints()
  is_new_best = @count_report(candidate, @position_cost(), broken.is_empty(), is_dead_end)
  count_broken(edit @penalties, broken, is_dead_end)
  proof same_weights_same_total(@penalties, old @penalties, full_list)  // For shipping.
  Outcome { score, is_new_best }
}

pub fn Tuner.position_cost(self) -> Int fails Refusal {
  claim never panics
  claim if @has_position() { succeeds and @is_at(result, @full_list()) } else { fails :no_position }

  @position.cost else fail :no_position
}

// Returns the position's score at the present weights. The end of a round can make it too large.
pub fn Tuner.position_score(self) -> Int fails Refusal {
  claim never panics
  claim if not @has_position() {
    fails :no_position
  } else if @can_score(@position_cost(), @full_list()) {
    succeeds and result == @position_cost() + total_penalty(@penalties, @full_list())
  } else {
    fails :score_too_large
  }

  proof total_is_bounded(@penalties, @full_list())
  Int.of(@surcharge + @position_cost()) else fail :score_too_large
}

// Returns how far the position breaks a constraint.
pub fn Tuner.violation(self, constraint: Int) -> Int fails Refusal {
  claim never panics
  claim succeeds == (@has_position() and 0 <= constraint < @penalties.size)
  claim if succeeds { result == @full_list()[constraint] }
  claim if fails refusal {
    if @has_position() {
      refusal == :no_such_constraint(constraint)
    } else {
      refusal is :no_position
    }
  }

  @check_position()
  @position.violations.get(constraint) else fail :no_such_constraint(constraint)
}

// Returns how many constraints the position breaks.
pub fn Tuner.broken_count(self) -> Int fails Refusal {
  claim never panics
  claim if @has_position() {
    succeeds and result == @full_list().count(violation => violation > 0)
  } else {
    fails :no_position
  }

  @check_position()
  @position.broken_count
}

// Returns the constraints that the position breaks, in increasing order.
pub fn Tuner.broken_constraints(self) -> List<Int> fails Refusal {
  claim never panics
  claim terminates
  claim if @has_position() {
    succeeds and lists_broken(result, @full_list())
  } else {
    fails :no_position
  }

  @check_position()
  @position.broken_constraints()
}

fn Tuner.check_position(self) fails Refusal {
  if @position.cost is none { fail :no_position }
}

fn Tuner.check_pairs(self, pairs: [Pair]) fails Refusal {
  claim succeeds == are_sound(pairs, @penalties.size)
  claim if fails refusal { @is_first_fault(refusal, pairs) }

  var named = Set<Int>()
  named.reserve(pairs.size)
  for at, (constraint, violation) in pairs {
    invariant are_sound(pairs[..at], @penalties.size)
    invariant every i in 0..at { named.has(pairs[i].0) }
    invariant every other in named {
      any i in 0..at { pairs[i].0 == other }
    }

    if not 0 <= constraint < @penalties.size { fail :no_such_constraint(constraint) }
    if not named.add(constraint) { fail :named_twice(constraint) }
    if violation < 0 { fail :negative_violation(constraint) }
  }
}

// Counts a break of each constraint that's listed.
fn count_broken(edit penalties: [Penalty], broken: [Int], is_dead_end: Bool) {
  proved require is_increasing(broken)
    and every constraint in broken { 0 <= constraint < penalties.size }

  claim every i, each in penalties {
    each.has_counted(old penalties[i], broken.has(i), is_dead_end)
  }

  for at, constraint in broken {
    invariant every i, each in penalties {
      each.has_counted(old penalties[i], broken[..at].has(i), is_dead_end)
    }

    prove not broken[..at].has(constraint)  // So no break is counted twice.
    penalties[constraint].record_break(is_dead_end)
  }
}

// The claims above are written in terms of these definitions, which are never compiled.

pub spec fn Tuner.has_position(self) -> Bool { @position.cost is not none }

// The position's violations, one for each constraint.
pub spec fn Tuner.full_list(self) -> [Int] { @position.violations }

pub spec fn Tuner.is_at(self, cost: Int, full_list: [Int]) -> Bool {
  @position.cost is some(present) and present == cost and @position.violations == full_list
}

// Whether a list of pairs is accepted, where `full_list` is the position that it would lead to.
spec fn Tuner.accepts(self, cost: Int, pairs: [Pair], full_list: [Int]) -> Bool {
  are_sound(pairs, @penalties.size) and @can_score(cost, full_list)
}

spec fn Tuner.is_first_refusal(
  self,
  refusal: Refusal,
  cost: Int,
  pairs: [Pair],
  full_list: [Int],
) -> Bool {
  if are_sound(pairs, @penalties.size) {
    refusal is :score_too_large and cost + total_penalty(@penalties, full_list) > max_int
  } else {
    @is_first_fault(refusal, pairs)
  }
}

spec fn Tuner.is_first_refusal_of_move(self, refusal: Refusal, cost: Int, pairs: [Pair]) -> Bool {
  if @has_position() {
    @is_first_refusal(refusal, cost, pairs, with_pairs(@full_list(), pairs))
  } else {
    refusal is :no_position
  }
}

// Whether the refusal is for the first faulty pair, and for the first of that pair's faults.
spec fn Tuner.is_first_fault(self, refusal: Refusal, pairs: [Pair]) -> Bool {
  any at in 0..pairs.size {
    are_sound(pairs[..at], @penalties.size)
      and if not 0 <= pairs[at].0 < @penalties.size {
        refusal is :no_such_constraint(named) and named == pairs[at].0
      } else if any earlier in 0..at { pairs[earlier].0 == pairs[at].0 } {
        refusal is :named_twice(named) and named == pairs[at].0
      } else {
        pairs[at].1 < 0 and refusal is :negative_violation(named) and named == pairs[at].0
      }
  }
}
