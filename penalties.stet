// Tunes the penalty on each broken constraint during your own search.

pub module

// Every user's release checks this line again. AGENTS.md says what that asks of the code, and
// explains each line that's marked "For shipping".
must only panic explicitly

part moves, rounds, sums, proofs/for_laws, proofs/sums

import ./index_set { is_increasing }
import ./penalty
import ./position {
  Position, all_satisfied, are_sound, lists_broken, pairs_replace_violations,
  same_violations_same_position, with_pairs,
}
import ./roster { Roster }
import ./tally { Counts }

pub type Constraint = penalty.Constraint
pub type Pair = position.Pair
pub type Penalty = penalty.Penalty
pub type Percent = tally.Percent
pub type StepPercent = penalty.StepPercent
pub type Tallies = tally.Tallies
pub type Tally = tally.Tally
pub type TargetPercent = penalty.TargetPercent
pub type Weight = penalty.Weight

// How many dry rounds in a row it takes to stop the weights from fading.
pub type Patience = Int where it >= 1

// What a round's reports come to. It's dry if it had some, and none of them was valid.
pub type RoundKind = empty | dry | had_valid

// Why a full list couldn't be scored. A constraint is named by its index.
pub type Problem =
  | wrong_count(expected: Int, given: Int)
  | negative_violation(constraint: Int)
  | score_too_large

Problem is Shown {
  fn text(self) -> Text {
    match self {
      :wrong_count(expected, given) =>
        "expected {expected.with_noun("violation", "violations")}, but was given {given}"
      :negative_violation(constraint) => "the violation of constraint {constraint} is negative"
      :score_too_large => "the score is too large for an Int, so try a lower max_weight"
    }
  }
}

// Why an addition, or a call about the position or the tallies, was refused. These aren't more
// cases of Problem, since callers may have a `match` that covers all of those.
pub type Refusal =
  | no_position
  | no_such_constraint(constraint: Int)
  | named_twice(constraint: Int)
  | negative_violation(constraint: Int)
  | score_too_large

Refusal is Shown {
  fn text(self) -> Text {
    match self {
      :no_position => "there's no position, so call set_position first"
      :no_such_constraint(constraint) => "constraint {constraint} doesn't exist"
      :named_twice(constraint) => "constraint {constraint} is named twice"
      :negative_violation(constraint) => "{Problem.negative_violation(constraint)}"
      :score_too_large => "{Problem.score_too_large}"
    }
  }
}

// A candidate that broke no constraint, and its cost.
pub data Best<Candidate: Owned + Copy> { candidate: Candidate, cost: Int }

// What the tuner made of a candidate that was reported.
pub data Outcome { score: Int, is_new_best: Bool }

// A weight that moved when a round ended. The constraint is named by its index.
pub data Change { constraint: Int, before: Weight, after: Weight }

// For shipping, claims name these constants and don't call the functions.
const min_int = Int.min_value()
const max_int = Int.max_value()
const max_u64 = u64.max_value()

// Holds the weights for one search, and the best that it has found. Candidate is your own type for
// a solution, which the tuner never looks inside.
pub type Tuner<Candidate: Owned + Copy> {
  // There is one for each constraint, in the order that they were given to `new` or added.
  pub readonly penalties: List<Penalty>,
  // The cheapest valid candidate that has been reported, or the earliest of those that tie. Adding
  // a constraint forgets it, unless it's said to satisfy that one too.
  pub readonly best: Best<Candidate>? = none,
  pub readonly patience: Patience,
  // How many dry rounds in a row have ended. A round with no reports leaves this alone.
  pub readonly dry_rounds: Int = 0,
  pub readonly round_so_far: RoundKind = :empty,
  reports: Counts = Counts.new(),
  roster: Roster,
  position: Position,
  // What the position's violations add to its cost. It's kept so that a move only has to adjust it.
  surcharge: i128 = 0,
}
  claim @position.violations.size == @penalties.size
  claim @has_position() or breaks_nothing(@position.violations)
  claim @surcharge == total_penalty(@penalties, @position.violations)
  // The score fitted in an Int at the last move, so no weights can make it overflow an i128.
  claim @position.violations.sum() <= max_u64
  claim every pub method except [set_position, make_move, add_constraint] {
    identical(@position, old @position)
  }
  claim @roster.size() == @penalties.size
    and @roster.is_kept_for(@reports)
    and every i, each in @penalties { @roster.has_seen(i, @reports, each.breaks) }
  // Each dry round took a report that broke a constraint, so the count can't overflow.
  claim @dry_rounds >= 0 and if @round_so_far is :dry { not @penalties.is_empty() }
  claim @dry_rounds + (if @round_so_far is :dry { 1 } else { 0 }) <= @reports.overall
  claim every pub method except [report, report_position, add_constraint] {
    identical(@best, old @best)
  }
  claim every pub method except [report, report_position, end_round] {
    @reports == old @reports and @round_so_far == old @round_so_far
  }
  claim every pub method except [report, report_position, end_round, add_constraint] {
    identical(@penalties, old @penalties) and identical(@roster, old @roster)
  }
  claim every pub method except [add_constraint] { @penalties.size == old @penalties.size }
  // The settings stay as they were given, and weights change only when a round ends.
  claim every pub method { @patience == old @patience }
  claim every pub method {
    @penalties.size >= old @penalties.size
      and every i, before in old @penalties { @penalties[i].constraint == before.constraint }
  }
  claim every pub method except [end_round] {
    @penalties.size >= old @penalties.size
      and every i, before in old @penalties { @penalties[i].weight == before.weight }
  }
  claim every pub method except [end_round] { @dry_rounds == old @dry_rounds }
  // A search that has run out of patience never finds it cheaper to break a constraint.
  claim every pub method {
    @penalties.size >= old @penalties.size
      and if @dry_rounds >= @patience {
        every i, before in old @penalties { @penalties[i].weight >= before.weight }
      }
  }

// Without this line, the private fields would stop callers from comparing tuners with `==`.
Tuner is Equal

pub fn Tuner.new(constraints: [Constraint], patience: Patience = 5) -> Tuner<Candidate> {
  claim never panics
  claim result.best is none and result.penalties.size == constraints.size
  claim not result.has_position() and result.reports.overall == 0
  claim result.patience == patience and result.dry_rounds == 0 and result.round_so_far is :empty
  claim every i, constraint in constraints {
    result.penalties[i].constraint == constraint
      and result.penalties[i].weight == constraint.start_weight
  }

  claim every i in 0..constraints.size {
    result.tallies(i).round.total == 0
      and result.tallies(i).dead_ends.total == 0
      and result.tallies(i).overall.total == 0
  }

  Tuner {
    penalties: constraints.map(constraint => Penalty.new(constraint)),
    patience,
    roster: Roster.new(constraints.size),
    position: Position.new(constraints.size),
  }
}

// Adds a constraint, even in mid-round, and returns its number. `violation` is how far the position
// breaks it, and needs no position if it's 0. Its tallies count only later reports.
//
// This forgets the best, which may break the new constraint. To keep it, pass
// `is_satisfied_by_best: true`. That's taken on trust, counts nothing and changes nothing else.
pub fn Tuner.add_constraint(
  edit self,
  constraint: Constraint,
  violation: Int = 0,
  is_satisfied_by_best: Bool = false,
) -> Int fails Refusal {
  spec score = (old @position.cost else 0)
    + total_penalty(old @penalties, (old self).full_list())
    + constraint.start_weight * violation

  claim never panics
  claim if violation == 0 {
    succeeds
  } else if not (old self).has_position() {
    fails :no_position
  } else if violation < 0 {
    fails refusal and refusal == :negative_violation(old @penalties.size)
  } else if score > max_int {
    fails :score_too_large
  } else {
    succeeds
  }

  claim if fails { identical(self, old self) }
  claim if succeeds {
    result == old @penalties.size
      and @penalties.size == result + 1
      and @penalties[result].constraint == constraint
      and @penalties[result].weight == constraint.start_weight
      and @tallies(result) == Tallies { round: Tally {}, dead_ends: Tally {}, overall: Tally {} }
  }

  claim every i in 0..old @penalties.size { @tallies(i) == (old self).tallies(i) }
  claim if succeeds {
    if is_satisfied_by_best { identical(@best, old @best) } else { @best is none }
  }

  claim if succeeds {
    @position.cost == old @position.cost and @full_list() == (old self).full_list() + [violation]
  }

  proof total_is_bounded(@penalties, @full_list())
  number = @penalties.size
  if violation != 0 {
    cost = @position_cost()
    if violation < 0 { fail :negative_violation(number) }
    @surcharge = surcharge_with_addition(@surcharge, cost, constraint.start_weight, violation)
  }

  // For shipping.
  proof addition_adds_up(@penalties, @full_list(), Penalty.new(constraint), violation)
  @penalties.push(Penalty.new(constraint))
  @roster.add(@reports)
  prove @roster.seen_by(number, @reports).overall == 0  // For shipping.

  // For shipping.
  prove every i in 0..number {
    @roster.seen_by(i, @reports) == (old @roster).seen_by(i, @reports)
  }

  @position.add_constraint(violation)
  if not is_satisfied_by_best { @best = none }
  number
}

// Returns the cost plus each violation times its weight. Lower is better. There has to be one
// violation for each constraint, which is 0 if it's satisfied, and otherwise how far it's broken.
// This records nothing, so use it to compare moves that the search may not make.
pub fn Tuner.score(self, cost: Int, violations: [Int]) -> Int fails Problem {
  claim never panics
  claim succeeds == @can_score(cost, violations)
  claim if fails problem { @is_first_problem(problem, cost, violations) }
  claim if succeeds { result == cost + total_penalty(@penalties, violations) }

  // A candidate that breaks nothing scores exactly its cost, and no violation is free.
  claim if violations.size == @penalties.size and breaks_nothing(violations) {
    succeeds and result == cost
  }

  claim if succeeds and not breaks_nothing(violations) { result > cost }

  if violations.size != @penalties.size { fail :wrong_count(@penalties.size, violations.size) }

  // This is an i128 since a negative cost can make room for more than an Int would hold.
  var score = i128(cost)
  for i, violation in violations {
    invariant score == cost + total_penalty(@penalties, violations[..i])  // For shipping.
    invariant every k in 0..i { violations[k] >= 0 }                      // For shipping.

    // A negative one isn't taken as 0, since it could be an equality that's broken from below.
    if violation < 0 { fail :negative_violation(i) }
    score += i128(@penalties[i].weight) * violation
    prove score == cost + total_penalty(@penalties, violations[..i + 1])  // For shipping.

    // For shipping.
    prove if score > max_int { @is_first_problem(:score_too_large, cost, violations) }
    if score > max_int { fail :score_too_large }
  }

  Int(score)
}

// Scores a candidate that the search has visited, counts the constraints that it satisfies, and
// copies it if it's the best so far. It's a dead end if the search can't improve on it, such as at
// a local minimum or at the end of a run.
pub fn Tuner.report(
  edit self,
  candidate: Candidate,
  cost: Int,
  violations: [Int],
  is_dead_end: Bool,
) -> Outcome fails Problem {
  spec is_better = breaks_nothing(violations)
    and if old @best is some(best) { cost < best.cost } else { true }

  claim succeeds == (old self).can_score(cost, violations)
  claim if fails problem { (old self).is_first_problem(problem, cost, violations) }
  claim if fails { identical(self, old self) }
  claim if succeeds {
    result.score == cost + total_penalty(old @penalties, violations)
      and result.is_new_best == is_better
  }

  claim if succeeds and is_better {
    @best is some(best) and identical(best.candidate, candidate) and best.cost == cost
  } else {
    identical(@best, old @best)
  }

  claim if succeeds { @reports.is_one_more_than(old @reports, is_dead_end) }
  claim if succeeds {
    every i, violation in violations {
      @tallies(i).has_recorded((old self).tallies(i), violation == 0, is_dead_end)
    }
  }

  claim if succeeds {
    if breaks_nothing(violations) or old @round_so_far == :had_valid {
      @round_so_far is :had_valid
    } else {
      @round_so_far is :dry
    }
  }

  // Scoring comes first, so that a report that's refused changes nothing.
  score = @score(cost, violations)
  is_valid = violations.all(violation => violation == 0)
  is_new_best = @count_report(candidate, cost, is_valid, is_dead_end)
  count_violations(edit @penalties, violations, is_dead_end)
  proof same_weights_same_total(@penalties, old @penalties, @position.violations)  // For shipping.
  Outcome { score, is_new_best }
}

// Counts a break of each constraint that the full list breaks.
fn count_violations(edit penalties: [Penalty], violations: [Int], is_dead_end: Bool) {
  proved require violations.size == penalties.size

  claim every i, each in penalties {
    each.has_counted(old penalties[i], violations[i] > 0, is_dead_end)
  }

  for i, violation in violations {
    if violation > 0 { penalties[i].record_break(is_dead_end) }
  }
}

// Does the part of a report that isn't about any one constraint, and returns whether the candidate
// is the new best.
fn Tuner.count_report(
  edit self,
  candidate: Candidate,
  cost: Int,
  is_valid: Bool,
  is_dead_end: Bool,
) -> Bool {
  proved require is_valid or not @penalties.is_empty()

  @reports.add(is_dead_end)
  @round_so_far = if is_valid or @round_so_far is :had_valid { :had_valid } else { :dry }

  is_new_best = is_valid and @is_cheaper_than_best(cost)
  if is_new_best { @best = Best { candidate, cost } }
  is_new_best
}

fn Tuner.is_cheaper_than_best(self, cost: Int) -> Bool {
  best = @best else return true
  cost < best.cost
}

// Returns how often a constraint has been satisfied, up to the latest report.
pub fn Tuner.tallies(self, constraint: Int) -> Tallies fails Refusal {
  claim never panics
  claim succeeds == (0 <= constraint < @penalties.size)
  claim if fails refusal { refusal == :no_such_constraint(constraint) }
  claim if succeeds {
    result.dead_ends.total <= result.round.total <= result.overall.total
  }

  // A constraint that a dead end broke wasn't satisfied throughout the round.
  claim if succeeds {
    result.dead_ends.total - result.dead_ends.satisfied
      <= result.round.total - result.round.satisfied
  }

  named = @penalties.get(constraint) else fail :no_such_constraint(constraint)
  @roster.seen_by(constraint, @reports).tallies(named.breaks)
}

// The claims above are written in terms of these definitions, which are never compiled.

pub spec fn breaks_nothing(violations: [Int]) -> Bool {
  every violation in violations { violation == 0 }
}

pub spec fn Tuner.report_count(self) -> Int { @reports.overall }

pub spec fn Tuner.can_score(self, cost: Int, violations: [Int]) -> Bool {
  violations.size == @penalties.size
    and (every violation in violations { violation >= 0 })
    and cost + total_penalty(@penalties, violations) <= max_int
}

// Whether the candidate really has this problem, and no earlier one. The count is checked first,
// and then each violation in order.
pub spec fn Tuner.is_first_problem(self, problem: Problem, cost: Int, violations: [Int]) -> Bool {
  match problem {
    :wrong_count(expected, given) =>
      expected == @penalties.size and given == violations.size and given != expected
    :negative_violation(at) => violations.size == @penalties.size
      and 0 <= at < violations.size
      and violations[at] < 0
      and (every i in 0..at { violations[i] >= 0 })
      and cost + total_penalty(@penalties, violations[..at]) <= max_int
    :score_too_large => violations.size == @penalties.size and any last in 0..violations.size {
      (every i in 0..=last { violations[i] >= 0 })
        and cost + total_penalty(@penalties, violations[..last + 1]) > max_int
    }
  }
}
