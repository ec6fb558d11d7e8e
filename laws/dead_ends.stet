// The law that a round's dead ends decide its weights.

part of proved

pub type RoundStep = visit(Visit) | add(Addition)

// In a round with a dead end, the other reports affect the weights only by whether one of them was
// valid. So a twin that's told of just the dead ends and the additions, and of one valid candidate
// if the round had any, ends the round with the same weights.
pub fn play_twin_rounds(edit tuner: Tuner<Int>, edit twin: Tuner<Int>, steps: [RoundStep]) {
  proved require identical(tuner, twin)

  claim tuner.penalties.size == round_after(old tuner, steps).penalties.size
  claim tuner.penalties.size == twin.penalties.size and tuner.round_so_far is :empty
  claim if round_after(old tuner, steps).has_counted_dead_end {
    every i, each in tuner.penalties { each.weight == twin.penalties[i].weight }
  }

  spec start = tuner
  var had_valid = false
  for at, step in steps {
    // The twin misses only the reports that aren't dead ends.
    invariant agree_on_dead_ends(tuner, twin)
    invariant round_after(start, steps[..at]).describes(tuner)
    invariant (tuner.round_so_far is :had_valid) == (had_valid or twin.round_so_far is :had_valid)
    invariant if round_after(start, steps[..at]).has_counted_dead_end {
      tuner.has_dead_end()
        and twin.has_dead_end()
        and tuner.round_so_far is not :empty
        and twin.round_so_far is not :empty
    }

    // The claim's condition holds just when the tuner has counted one of these steps as a dead end.
    invariant round_after(start, steps[..at]).has_counted_dead_end
      == (tuner.dead_end_count() > start.dead_end_count())
    invariant tuner.dead_end_count() >= start.dead_end_count()

    spec so_far = round_after(start, steps[..at])
    match step {
      :add(added) => add_to_twins(edit tuner, edit twin, added)
      :visit(visit) => {
        prove if visit.violations.size == so_far.penalties.size {
          total_penalty(so_far.penalties, visit.violations)
            == total_penalty(tuner.penalties, visit.violations)
        } by {
          same_weights_same_total(so_far.penalties, tuner.penalties, visit.violations)
        }

        report_to_twins(edit tuner, edit twin, visit)
        if visit.violations.size == tuner.penalties.size
            and visit.violations.all(violation => violation == 0) {
          had_valid = true
        }
      }
    }
  }

  if had_valid {
    _ = twin.report(0, 0, List.filled(twin.penalties.size, 0), false) catch _ {}
  }

  end_twin_rounds(edit tuner, edit twin)
}

// What some steps come to by README.md's rules for refusing them, without making any call: the
// constraints, the position's violations, and whether a dead end was counted.
spec data Round { penalties: List<Penalty>, violations: List<Int>, has_counted_dead_end: Bool }

spec fn round_after(start: Tuner<Int>, steps: [RoundStep]) -> Round {
  last = steps.last() else return Round {
    penalties: start.penalties,
    violations: start.full_list(),
    has_counted_dead_end: false,
  }

  round_after(start, steps[..steps.size - 1]).after(last, start)
}

spec fn Round.after(self, step: RoundStep, start: Tuner<Int>) -> Round {
  match step {
    :visit(visit) => {
      is_counted = visit.violations.size == @penalties.size
        and (every violation in visit.violations { violation >= 0 })
        and visit.cost + total_penalty(@penalties, visit.violations) <= Int.max_value()
      Round {
        ..self,
        has_counted_dead_end: @has_counted_dead_end or (visit.is_dead_end and is_counted),
      }
    }
    :add(added) => {
      score = (start.position_cost() catch _ { 0 })
        + total_penalty(@penalties, @violations)
        + added.constraint.start_weight * added.violation
      if added.violation == 0
          or (start.has_position() and added.violation > 0 and score <= Int.max_value()) {
        Round {
          ..self,
          penalties: @penalties + [Penalty.new(added.constraint)],
          violations: @violations + [added.violation],
        }
      } else {
        self
      }
    }
  }
}

spec fn Round.describes(self, tuner: Tuner<Int>) -> Bool {
  @violations == tuner.full_list()
    and @penalties.size == tuner.penalties.size
    and every i, each in @penalties { each.weight == tuner.penalties[i].weight }
}

// Whether two tuners have the same constraints, weights, position and tallies of dead ends.
spec fn agree_on_dead_ends(tuner: Tuner<Int>, twin: Tuner<Int>) -> Bool {
  tuner.penalties.size == twin.penalties.size
    and tuner.is_placed_like(twin)
    and (every i, each in tuner.penalties {
      each.constraint == twin.penalties[i].constraint and each.weight == twin.penalties[i].weight
    })
    and every i in 0..tuner.penalties.size {
      (tuner.tallies(i).dead_ends == twin.tallies(i).dead_ends) catch _ { false }
    }
}

fn add_to_twins(edit tuner: Tuner<Int>, edit twin: Tuner<Int>, added: Addition) {
  proved require agree_on_dead_ends(tuner, twin)

  claim agree_on_dead_ends(tuner, twin)

  _ = twin.add_constraint(added.constraint, added.violation, added.is_satisfied_by_best) catch _ {}
  _ = tuner.add_constraint(added.constraint, added.violation, added.is_satisfied_by_best) catch _ {}
}

fn report_to_twins(edit tuner: Tuner<Int>, edit twin: Tuner<Int>, visit: Visit) {
  proved require agree_on_dead_ends(tuner, twin)

  claim agree_on_dead_ends(tuner, twin)

  prove tuner.can_score(visit.cost, visit.violations)
    == twin.can_score(visit.cost, visit.violations)
  if visit.is_dead_end { _ = visit.report_to(edit twin) }
  _ = visit.report_to(edit tuner)
}

fn end_twin_rounds(edit tuner: Tuner<Int>, edit twin: Tuner<Int>) {
  proved require agree_on_dead_ends(tuner, twin)
  proved require tuner.patience == twin.patience and tuner.dry_rounds == twin.dry_rounds

  claim tuner.penalties.size == twin.penalties.size
  claim if (old tuner).has_dead_end()
      and (old twin).has_dead_end()
      and (old tuner).round_so_far == (old twin).round_so_far {
    every i, each in tuner.penalties { each.weight == twin.penalties[i].weight }
  }

  _ = tuner.end_round()
  _ = twin.end_round()
  prove every i, each in tuner.penalties {
    if (old tuner).has_dead_end()
        and (old twin).has_dead_end()
        and tuner.dry_rounds == twin.dry_rounds {
      each.weight == twin.penalties[i].weight
    }
  } by {
    same_dead_ends_same_weight(
      (old tuner).penalties[i],
      (old tuner).tallies(i),
      each,
      (old twin).penalties[i],
      (old twin).tallies(i),
      twin.penalties[i],
    )
  }
}

proof fn same_dead_ends_same_weight(
  a: Penalty,
  of_a: Tallies,
  next_a: Penalty,
  b: Penalty,
  of_b: Tallies,
  next_b: Penalty,
) {
  spec are_alike = a.constraint == b.constraint
    and a.weight == b.weight
    and of_a.dead_ends == of_b.dead_ends
    and of_a.dead_ends.total > 0

  claim if are_alike and next_a.has_adapted(a, of_a) and next_b.has_adapted(b, of_b) {
    next_a.weight == next_b.weight
  }

  claim if are_alike
      and next_a.has_adapted_without_fading(a, of_a)
      and next_b.has_adapted_without_fading(b, of_b) {
    next_a.weight == next_b.weight
  }
}
