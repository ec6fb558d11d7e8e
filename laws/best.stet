// Laws about the best over a whole search.

part of proved

// In a search that adds nothing, the best is a valid candidate that was reported, and no valid one
// was cheaper.
pub fn play_search(constraints: [Constraint], steps: [Step]) -> Tuner<Int> {
  claim is_cheapest_reported(result.best, steps, constraints.size)

  var tuner = Tuner<Int>.new(constraints)
  play_steps(edit tuner, steps)
  tuner
}

// In any other, that's true of the reports since the last addition, whatever came before it. So the
// best never breaks a constraint that was added, unless it was said not to. A best that was vouched
// for stays until a cheaper valid candidate is reported.
pub fn play_after_addition(edit tuner: Tuner<Int>, added: Addition, steps: [Step]) {
  spec kept = if added.is_satisfied_by_best { (old tuner).best } else { none }

  claim if succeeds {
    is_best_after(tuner.best, kept, steps, (old tuner).penalties.size + 1)
  }

  _ = tuner.add_constraint(added.constraint, added.violation, added.is_satisfied_by_best)
  play_steps(edit tuner, steps)
}

fn play_steps(edit tuner: Tuner<Int>, steps: [Step]) {
  claim is_best_after(tuner.best, (old tuner).best, steps, (old tuner).penalties.size)

  for at, step in steps {
    invariant is_best_after(tuner.best, (old tuner).best, steps[..at], tuner.penalties.size)

    step.play(edit tuner)
  }
}

// Whether `found` is the right best after these steps, for a search that had `earlier` before them.
spec fn is_best_after(
  found: Best<Int>?,
  earlier: Best<Int>?,
  steps: [Step],
  constraint_count: Int,
) -> Bool {
  kept = earlier else return is_cheapest_reported(found, steps, constraint_count)
  best = found else return false
  if best == kept {
    every step in steps {
      if step is :visit(visit) and visit.is_valid(constraint_count) { kept.cost <= visit.cost }
    }
  } else {
    best.cost < kept.cost and is_cheapest_reported(found, steps, constraint_count)
  }
}

// Whether `found` is a cheapest valid visit among these steps, or none if there's no such visit.
spec fn is_cheapest_reported(found: Best<Int>?, steps: [Step], constraint_count: Int) -> Bool {
  if found is some(best) {
    (any step in steps {
      step is :visit(visit)
        and visit.is_valid(constraint_count)
        and visit.candidate == best.candidate
        and visit.cost == best.cost
    })
      and every step in steps {
        if step is :visit(visit) and visit.is_valid(constraint_count) { best.cost <= visit.cost }
      }
  } else {
    every step in steps {
      not (step is :visit(visit) and visit.is_valid(constraint_count))
    }
  }
}
