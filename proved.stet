// Laws about the settings, the position, a whole round and a whole search. They speak of what the
// caller gave, and not of the tuner's own counts. This file is only here for its proofs, and users
// can't import it.

import ./penalties {
  Best, Constraint, Pair, Patience, Penalty, Tallies, Tuner, breaks_nothing,
  same_weights_same_penalty, total_penalty, unreported_tuners_are_identical,
}
import ./position { pairs_replace_violations, with_pairs }

pub data Visit { candidate: Int, cost: Int, violations: List<Int>, is_dead_end: Bool }
pub data Addition { constraint: Constraint, violation: Int, is_satisfied_by_best: Bool }
pub type Step = visit(Visit) | end_round

// The ranges in README.md. They're written out in plain Ints, so that a change to the types of the
// settings can't change them too.
spec fn is_in_range(low: Int, start: Int, high: Int, target: Int, step: Int) -> Bool {
  1 <= low <= start <= high and 1 <= target <= 100 and 1 <= step <= 4_294_967_295
}

// Any settings that are in range can start a search.
pub fn start_search(
  low: Int,
  start: Int,
  high: Int,
  target: Int,
  step: Int,
  patience: Int,
) -> Tuner<Int> {
  proved require is_in_range(low, start, high, target, step) and patience >= 1

  claim never panics
  claim result.penalties.size == 1 and result.penalties[0].weight == start
  claim result.patience == patience

  constraint = Constraint {
    start_weight: start,
    min_weight: low,
    max_weight: high,
    target_percent: target,
    step_percent: u32(step),
  }

  Tuner.new([constraint], patience)
}

// No other settings can be built.
pub proof fn settings_are_in_range(settings: Constraint, tuner: Tuner<Int>) {
  claim tuner.patience >= 1
  claim is_in_range(
    settings.min_weight, settings.start_weight, settings.max_weight, settings.target_percent,
    settings.step_percent,
  )
}

// The calls that can change a tuner before its first report.
pub type Setup =
  | add(Addition)
  | set_position(cost: Int, pairs: List<Pair>)
  | make_move(cost: Int, pairs: List<Pair>)
  | end_round

// Adding constraints before the first report is the same as starting with them. Once a twin that
// did start with them is at the same position, or neither has one, nothing can tell the two apart.
pub fn play_late_start(
  first: [Constraint],
  patience: Patience,
  steps: [Setup],
  twin_position: (Int, List<Pair>)?,
) -> (Tuner<Int>, Tuner<Int>) {
  claim if succeeds and result.0.is_placed_like(result.1) { identical(result.0, result.1) }

  var tuner = Tuner<Int>.new(first, patience), constraints = copy first
  for step in steps {
    invariant tuner.is_unreported(constraints, patience)

    match step {
      :add(added) => {
        _ = tuner.add_constraint(
          added.constraint, added.violation, added.is_satisfied_by_best,
        ) catch _ {
          continue
        }

        constraints.push(added.constraint)
      }
      :set_position(cost, pairs) => _ = tuner.set_position(cost, pairs) catch _ { continue }
      :make_move(cost, pairs) => _ = tuner.make_move(cost, pairs) catch _ { continue }
      :end_round => _ = tuner.end_round()
    }
  }

  var twin = Tuner<Int>.new(constraints, patience)
  if twin_position is some((cost, pairs)) { _ = twin.set_position(cost, pairs) }

  prove if tuner.is_placed_like(twin) { identical(tuner, twin) } by {
    unreported_tuners_are_identical(tuner, twin, constraints, patience)
  }

  (tuner, twin)
}

// No report panics, whatever is in it, until there have been more than an Int can count.
pub fn play_visit(edit tuner: Tuner<Int>, visit: Visit) {
  proved require tuner.report_count() < Int.max_value()

  claim never panics

  _ = tuner.report(visit.candidate, visit.cost, visit.violations, visit.is_dead_end) catch _ {
    return
  }
}

// Nor does a report of the position.
pub fn play_position(edit tuner: Tuner<Int>, candidate: Int, is_dead_end: Bool) {
  proved require tuner.report_count() < Int.max_value()

  claim never panics

  _ = tuner.report_position(candidate, is_dead_end) catch _ { return }
}

// Whatever came before, the position scores what its full list does, or both are refused.
pub proof fn position_scores_as_its_full_list(tuner: Tuner<Int>, cost: Int, violations: [Int]) {
  require tuner.is_at(cost, violations)

  claim (some(tuner.position_score()) catch _ { none })
    == (some(tuner.score(cost, violations)) catch _ { none })
}

// So does a move. Its full list is described here without any order, and in any way that the caller
// may have built it.
pub proof fn move_scores_as_its_full_list(
  tuner: Tuner<Int>,
  cost: Int,
  pairs: [Pair],
  violations: [Int],
) {
  require tuner.has_position() and violations.size == tuner.penalties.size
  require every pair in pairs { pair.1 >= 0 and violations.get(pair.0) == pair.1 }
  require pairs.all_distinct(pair => pair.0)
  require every i, violation in violations {
    violation == tuner.full_list()[i] or any pair in pairs { pair.0 == i }
  }

  claim (some(tuner.try_move(cost, pairs)) catch _ { none })
    == (some(tuner.score(cost, violations)) catch _ { none })

  pairs_replace_violations(tuner.full_list(), pairs)
  prove with_pairs(tuner.full_list(), pairs) == violations
}

// Reporting the position can't be told from reporting its full list, either by the answer or by
// anything that's left in the tuner. So the laws below hold however the reports are made.
pub fn play_twin_reports(edit tuner: Tuner<Int>, edit twin: Tuner<Int>, visit: Visit) -> Bool {
  proved require identical(tuner, twin) and tuner.is_at(visit.cost, visit.violations)

  claim result and identical(tuner, twin)

  by_position = some(tuner.report_position(visit.candidate, visit.is_dead_end)) catch _ { none }
  by_list = some(
    twin.report(visit.candidate, visit.cost, visit.violations, visit.is_dead_end)
  ) catch _ {
    none
  }

  by_position == by_list
}

// The position is valid by one way of reading it just when it is by the others.
pub fn read_validity(tuner: Tuner<Int>) -> Bool {
  proved require tuner.has_position()

  claim succeeds and result == breaks_nothing(tuner.full_list())
  claim succeeds and result == tuner.broken_constraints().is_empty()
  claim succeeds and result == every i in 0..tuner.penalties.size { tuner.violation(i) == 0 }

  tuner.broken_count() == 0
}

// A constraint that's satisfied throughout a round never gains weight, whatever came before. It
// starts with nothing counted, which is how `new`, `end_round` and `add_constraint` leave it.
pub fn play_round(edit tuner: Tuner<Int>, visits: [Visit], watched: Size) {
  require watched < tuner.penalties.size
  require (tuner.tallies(watched).round.total == 0) catch _ { false }
  require every visit in visits { visit.violations.get(watched) == 0 }

  claim watched < tuner.penalties.size
    and tuner.penalties[watched].weight <= (old tuner).penalties[watched].weight

  // If the round had a valid candidate, the weight falls, unless its settings forbid that or all of
  // the round's dead ends came before it was added.
  spec before = (old tuner).penalties[watched]
  spec was_late = (old tuner).missed_the_dead_ends(watched)
  claim if (any visit in visits { visit.is_valid((old tuner).penalties.size) })
      and (not was_late or any visit in visits { visit.is_counted_dead_end(old tuner) })
      and before.constraint.target_percent < 100
      and before.weight > before.constraint.min_weight {
    tuner.penalties[watched].weight < before.weight
  }

  spec start = tuner
  for at, visit in visits {
    invariant tuner.tallies(watched).round.satisfied == tuner.tallies(watched).round.total
    invariant tuner.penalties[watched].constraint == before.constraint
    invariant tuner.penalties[watched].weight == before.weight
    invariant (tuner.tallies(watched).round.total > 0 and tuner.round_so_far is :had_valid)
      or every i in 0..at { not visits[i].is_valid(tuner.penalties.size) }

    invariant not tuner.missed_the_dead_ends(watched)
      or (was_late and every i in 0..at { not visits[i].is_counted_dead_end(start) })

    _ = tuner.report(visit.candidate, visit.cost, visit.violations, visit.is_dead_end) catch _ {
      continue
    }
  }

  _ = tuner.end_round()
}

pub type RoundStep = visit(Visit) | add(Addition)

// In a round with a dead end, the other reports affect the weights only by whether one of them was
// valid. So a twin that's told of just the dead ends and the additions, and of one valid candidate
// if the round had any, ends the round with the same weights.
pub fn play_twin_rounds(edit tuner: Tuner<Int>, edit twin: Tuner<Int>, steps: [RoundStep]) {
  proved require identical(tuner, twin)

  claim tuner.penalties.size == round_after(old tuner, steps).penalties.size
  claim tuner.penalties.size == twin.penalties.size and tuner.round_so_far is :empty
  claim if round_after(old tuner, steps).has_counted_dead_end {
    every i, each in tuner.penalties { each.weight == twin.penalties[i].weight }
  }

  spec start = tuner
  var had_valid = false
  for at, step in steps {
    // The twin misses only the reports that aren't dead ends.
    invariant agree_on_dead_ends(tuner, twin)
    invariant round_after(start, steps[..at]).describes(tuner)
    invariant (tuner.round_so_far is :had_valid) == (had_valid or twin.round_so_far is :had_valid)
    invariant if round_after(start, steps[..at]).has_counted_dead_end {
      has_had_dead_end(tuner) and has_had_dead_end(twin)
    }

    // The claim's condition holds just when the tuner has counted one of these steps as a dead end.
    invariant round_after(start, steps[..at]).has_counted_dead_end
      == (tuner.dead_end_count() > start.dead_end_count())
    invariant tuner.dead_end_count() >= start.dead_end_count()

    spec so_far = round_after(start, steps[..at])
    match step {
      :add(added) => add_to_twins(edit tuner, edit twin, added)
      :visit(visit) => {
        prove if visit.violations.size == so_far.penalties.size {
          total_penalty(so_far.penalties, visit.violations)
            == total_penalty(tuner.penalties, visit.violations)
        } by {
          same_weights_same_penalty(so_far.penalties, tuner.penalties, visit.violations)
        }

        report_to_twins(edit tuner, edit twin, visit)
        if visit.violations.size == tuner.penalties.size
            and visit.violations.all(violation => violation == 0) {
          had_valid = true
        }
      }
    }
  }

  if had_valid {
    _ = twin.report(0, 0, List.filled(twin.penalties.size, 0), false) catch _ {}
  }

  end_twin_rounds(edit tuner, edit twin)
}

fn end_twin_rounds(edit tuner: Tuner<Int>, edit twin: Tuner<Int>) {
  proved require agree_on_dead_ends(tuner, twin)
  proved require tuner.patience == twin.patience and tuner.dry_rounds == twin.dry_rounds

  claim tuner.penalties.size == twin.penalties.size
  claim if (old tuner).has_dead_end()
      and (old twin).has_dead_end()
      and (old tuner).round_so_far == (old twin).round_so_far {
    every i, each in tuner.penalties { each.weight == twin.penalties[i].weight }
  }

  _ = tuner.end_round()
  _ = twin.end_round()
  prove every i, each in tuner.penalties {
    if (old tuner).has_dead_end()
        and (old twin).has_dead_end()
        and tuner.dry_rounds == twin.dry_rounds {
      each.weight == twin.penalties[i].weight
    }
  } by {
    same_dead_ends_same_weight(
      (old tuner).penalties[i],
      (old tuner).tallies(i),
      each,
      (old twin).penalties[i],
      (old twin).tallies(i),
      twin.penalties[i],
    )
  }
}

proof fn same_dead_ends_same_weight(
  a: Penalty,
  of_a: Tallies,
  next_a: Penalty,
  b: Penalty,
  of_b: Tallies,
  next_b: Penalty,
) {
  spec are_alike = a.constraint == b.constraint
    and a.weight == b.weight
    and of_a.dead_ends == of_b.dead_ends
    and of_a.dead_ends.total > 0

  claim if are_alike and next_a.has_adapted(a, of_a) and next_b.has_adapted(b, of_b) {
    next_a.weight == next_b.weight
  }

  claim if are_alike
      and next_a.has_adapted_without_fading(a, of_a)
      and next_b.has_adapted_without_fading(b, of_b) {
    next_a.weight == next_b.weight
  }
}

fn add_to_twins(edit tuner: Tuner<Int>, edit twin: Tuner<Int>, added: Addition) {
  proved require agree_on_dead_ends(tuner, twin)

  claim agree_on_dead_ends(tuner, twin)

  _ = twin.add_constraint(added.constraint, added.violation, added.is_satisfied_by_best) catch _ {}
  _ = tuner.add_constraint(added.constraint, added.violation, added.is_satisfied_by_best) catch _ {}
}

fn report_to_twins(edit tuner: Tuner<Int>, edit twin: Tuner<Int>, visit: Visit) {
  proved require agree_on_dead_ends(tuner, twin)

  claim agree_on_dead_ends(tuner, twin)

  prove tuner.can_score(visit.cost, visit.violations)
    == twin.can_score(visit.cost, visit.violations)
  if visit.is_dead_end {
    _ = twin.report(visit.candidate, visit.cost, visit.violations, true) catch _ {}
  }

  _ = tuner.report(visit.candidate, visit.cost, visit.violations, visit.is_dead_end) catch _ {}
}

// Once the dry rounds in a row reach the patience, no weight falls until a valid candidate is
// reported, however the search goes on.
pub fn play_dry_spell(edit tuner: Tuner<Int>, steps: [Step]) {
  proved require tuner.dry_rounds >= tuner.patience and tuner.round_so_far is not :had_valid
  proved require every step in steps {
    not (step is :visit(visit) and visit.is_valid(tuner.penalties.size))
  }

  claim tuner.dry_rounds >= tuner.patience and tuner.round_so_far is not :had_valid
  claim tuner.penalties.size == (old tuner).penalties.size
    and every i, after in tuner.penalties { after.weight >= (old tuner).penalties[i].weight }

  for step in steps {
    match step {
      :visit(visit) => {
        _ = tuner.report(visit.candidate, visit.cost, visit.violations, visit.is_dead_end) catch _ {
          continue
        }
      }
      :end_round => _ = tuner.end_round()
    }
  }
}

// In a search that adds nothing, the best is a valid candidate that was reported, and no valid one
// was cheaper.
pub fn play_search(constraints: [Constraint], steps: [Step]) -> Tuner<Int> {
  claim knows_best_of(result, steps, constraints.size)

  var tuner = Tuner<Int>.new(constraints)
  play_steps(edit tuner, steps)
  tuner
}

// In any other, that's true of the reports since the last addition, whatever came before it. So the
// best never breaks a constraint that was added, unless it was said not to. A best that was vouched
// for stays until a cheaper valid candidate is reported.
pub fn play_after_addition(edit tuner: Tuner<Int>, added: Addition, steps: [Step]) {
  spec count = (old tuner).penalties.size + 1

  claim if succeeds {
    if added.is_satisfied_by_best and (old tuner).best is some(kept) {
      knows_best_after(kept, tuner, steps, count)
    } else {
      knows_best_of(tuner, steps, count)
    }
  }

  _ = tuner.add_constraint(added.constraint, added.violation, added.is_satisfied_by_best)
  play_steps(edit tuner, steps)
}

// Vouching for the best changes nothing else, so a twin that's told so differs only by its best.
pub fn play_twin_additions(
  edit tuner: Tuner<Int>,
  edit twin: Tuner<Int>,
  added: Constraint,
  violation: Int,
) -> Bool {
  proved require identical(tuner, twin)

  claim result and tuner.is_same_apart_from_best(twin) and identical(twin.best, (old twin).best)

  plain = some(tuner.add_constraint(added, violation)) catch _ { none }
  vouched = some(twin.add_constraint(added, violation, is_satisfied_by_best: true)) catch _ { none }
  plain == vouched
}

fn play_steps(edit tuner: Tuner<Int>, steps: [Step]) {
  claim if (old tuner).best is some(kept) {
    knows_best_after(kept, tuner, steps, (old tuner).penalties.size)
  } else {
    knows_best_of(tuner, steps, (old tuner).penalties.size)
  }

  for at, step in steps {
    invariant if (old tuner).best is some(kept) {
      knows_best_after(kept, tuner, steps[..at], tuner.penalties.size)
    } else {
      knows_best_of(tuner, steps[..at], tuner.penalties.size)
    }

    match step {
      :visit(visit) => {
        _ = tuner.report(visit.candidate, visit.cost, visit.violations, visit.is_dead_end) catch _ {
          continue
        }
      }
      :end_round => _ = tuner.end_round()
    }
  }
}

spec fn Visit.is_valid(self, constraint_count: Int) -> Bool {
  @violations.size == constraint_count and breaks_nothing(@violations)
}

spec fn Visit.is_counted_dead_end(self, tuner: Tuner<Int>) -> Bool {
  @is_dead_end and tuner.can_score(@cost, @violations)
}

// Whether two tuners have the same constraints, weights, position and tallies of dead ends.
spec fn agree_on_dead_ends(tuner: Tuner<Int>, twin: Tuner<Int>) -> Bool {
  tuner.penalties.size == twin.penalties.size
    and tuner.is_placed_like(twin)
    and (every i, each in tuner.penalties {
      each.constraint == twin.penalties[i].constraint and each.weight == twin.penalties[i].weight
    })
    and every i in 0..tuner.penalties.size {
      (tuner.tallies(i).dead_ends == twin.tallies(i).dead_ends) catch _ { false }
    }
}

spec fn has_had_dead_end(tuner: Tuner<Int>) -> Bool {
  tuner.has_dead_end() and tuner.round_so_far is not :empty
}

spec fn cost_of(tuner: Tuner<Int>) -> Int {
  tuner.position_cost() catch _ { 0 }
}

// What some steps come to by README.md's rules for refusing them, without making any call: the
// constraints, the position's violations, and whether a dead end was counted.
spec data Round { penalties: List<Penalty>, violations: List<Int>, has_counted_dead_end: Bool }

spec fn round_after(start: Tuner<Int>, steps: [RoundStep]) -> Round {
  last = steps.last() else return Round {
    penalties: start.penalties,
    violations: start.full_list(),
    has_counted_dead_end: false,
  }

  round_after(start, steps[..steps.size - 1]).after(last, start)
}

spec fn Round.after(self, step: RoundStep, start: Tuner<Int>) -> Round {
  match step {
    :visit(visit) => {
      is_counted = visit.violations.size == @penalties.size
        and (every violation in visit.violations { violation >= 0 })
        and visit.cost + total_penalty(@penalties, visit.violations) <= Int.max_value()
      Round {
        ..self,
        has_counted_dead_end: @has_counted_dead_end or (visit.is_dead_end and is_counted),
      }
    }
    :add(added) => {
      score = cost_of(start)
        + total_penalty(@penalties, @violations)
        + added.constraint.start_weight * added.violation
      if added.violation == 0
          or (start.has_position() and added.violation > 0 and score <= Int.max_value()) {
        Round {
          ..self,
          penalties: @penalties + [Penalty.new(added.constraint)],
          violations: @violations + [added.violation],
        }
      } else {
        self
      }
    }
  }
}

spec fn Round.describes(self, tuner: Tuner<Int>) -> Bool {
  @violations == tuner.full_list()
    and @penalties.size == tuner.penalties.size
    and every i, each in @penalties { each.weight == tuner.penalties[i].weight }
}

spec fn knows_best_of(tuner: Tuner<Int>, steps: [Step], constraint_count: Int) -> Bool {
  if tuner.best is some(best) {
    (any step in steps {
      step is :visit(visit)
        and visit.is_valid(constraint_count)
        and visit.candidate == best.candidate
        and visit.cost == best.cost
    })
      and every step in steps {
        if step is :visit(visit) and visit.is_valid(constraint_count) { best.cost <= visit.cost }
      }
  } else {
    every step in steps {
      not (step is :visit(visit) and visit.is_valid(constraint_count))
    }
  }
}

spec fn knows_best_after(
  kept: Best<Int>,
  tuner: Tuner<Int>,
  steps: [Step],
  constraint_count: Int,
) -> Bool {
  best = tuner.best else return false
  if best == kept {
    every step in steps {
      if step is :visit(visit) and visit.is_valid(constraint_count) { kept.cost <= visit.cost }
    }
  } else {
    best.cost < kept.cost and knows_best_of(tuner, steps, constraint_count)
  }
}
