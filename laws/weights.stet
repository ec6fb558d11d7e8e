// Laws about when a weight can't rise, and when it can't fall.

part of proved

// A constraint that's satisfied throughout a round never gains weight, whatever came before. It
// starts with nothing counted, which is how `new`, `end_round` and `add_constraint` leave it.
pub fn play_round(edit tuner: Tuner<Int>, visits: [Visit], watched: Size) {
  require watched < tuner.penalties.size
  require (tuner.tallies(watched).round.total == 0) catch _ { false }
  require every visit in visits { visit.violations.get(watched) == 0 }

  claim watched < tuner.penalties.size
    and tuner.penalties[watched].weight <= (old tuner).penalties[watched].weight

  // If the round had a valid candidate, the weight falls, unless its settings forbid that or all of
  // the round's dead ends came before it was added.
  spec before = (old tuner).penalties[watched]
  spec was_late = (old tuner).missed_the_dead_ends(watched)
  claim if (any visit in visits { visit.is_valid((old tuner).penalties.size) })
      and (not was_late or any visit in visits { visit.is_counted_dead_end(old tuner) })
      and before.constraint.target_percent < 100
      and before.weight > before.constraint.min_weight {
    tuner.penalties[watched].weight < before.weight
  }

  spec start = tuner
  for at, visit in visits {
    invariant tuner.tallies(watched).round.satisfied == tuner.tallies(watched).round.total
    invariant tuner.penalties[watched].constraint == before.constraint
    invariant tuner.penalties[watched].weight == before.weight
    invariant (tuner.tallies(watched).round.total > 0 and tuner.round_so_far is :had_valid)
      or every i in 0..at { not visits[i].is_valid(tuner.penalties.size) }

    invariant not tuner.missed_the_dead_ends(watched)
      or (was_late and every i in 0..at { not visits[i].is_counted_dead_end(start) })

    _ = visit.report_to(edit tuner)
  }

  _ = tuner.end_round()
}

spec fn Visit.is_counted_dead_end(self, tuner: Tuner<Int>) -> Bool {
  @is_dead_end and tuner.can_score(@cost, @violations)
}

// Once the dry rounds in a row reach the patience, no weight falls until a valid candidate is
// reported, however the search goes on.
pub fn play_dry_spell(edit tuner: Tuner<Int>, steps: [Step]) {
  proved require tuner.dry_rounds >= tuner.patience and tuner.round_so_far is not :had_valid
  proved require every step in steps {
    not (step is :visit(visit) and visit.is_valid(tuner.penalties.size))
  }

  claim tuner.dry_rounds >= tuner.patience and tuner.round_so_far is not :had_valid
  claim tuner.penalties.size == (old tuner).penalties.size
    and every i, after in tuner.penalties { after.weight >= (old tuner).penalties[i].weight }

  for step in steps {
    invariant tuner.dry_rounds >= tuner.patience and tuner.round_so_far is not :had_valid

    step.play(edit tuner)
  }
}
