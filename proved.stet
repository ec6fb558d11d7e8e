// Laws about a whole round and a whole search. They speak of what the caller reported, and not of
// the tuner's own counts. This file is only here for its proofs, and users can't import it.

import ./penalties { Constraint, Tuner, breaks_nothing }

pub data Visit { candidate: Int, cost: Int, violations: List<Int>, is_dead_end: Bool }
pub type Step = visit(Visit) | end_round

// A constraint that's satisfied throughout a round never gains weight, whatever came before. The
// round starts with nothing counted, which is how both `new` and `end_round` leave a tuner.
pub fn play_round(edit tuner: Tuner<Int>, visits: [Visit], watched: Size) {
  require watched < tuner.penalties.size and tuner.penalties[watched].round.total == 0
  require every visit in visits { visit.violations.get(watched) == 0 }

  claim watched < tuner.penalties.size
    and tuner.penalties[watched].weight <= (old tuner).penalties[watched].weight

  for visit in visits {
    invariant tuner.penalties[watched].round.satisfied == tuner.penalties[watched].round.total

    _ = tuner.report(visit.candidate, visit.cost, visit.violations, visit.is_dead_end) catch _ {
      continue
    }
  }

  _ = tuner.end_round()
}

// After any search, the best is a valid candidate that was reported, and no valid one was cheaper.
pub fn play_search(constraints: [Constraint], steps: [Step]) -> Tuner<Int> {
  claim knows_best_of(result, steps, constraints.size)

  var tuner = Tuner<Int>.new(constraints)
  for step in steps {
    match step {
      :visit(visit) => {
        _ = tuner.report(visit.candidate, visit.cost, visit.violations, visit.is_dead_end) catch _ {
          continue
        }
      }
      :end_round => _ = tuner.end_round()
    }
  }

  tuner
}

spec fn Visit.is_valid(self, constraint_count: Int) -> Bool {
  @violations.size == constraint_count and breaks_nothing(@violations)
}

spec fn knows_best_of(tuner: Tuner<Int>, steps: [Step], constraint_count: Int) -> Bool {
  if tuner.best is some(best) {
    (any step in steps {
      step is :visit(visit)
        and visit.is_valid(constraint_count)
        and visit.candidate == best.candidate
        and visit.cost == best.cost
    })
      and every step in steps {
        if step is :visit(visit) and visit.is_valid(constraint_count) { best.cost <= visit.cost }
      }
  } else {
    every step in steps {
      not (step is :visit(visit) and visit.is_valid(constraint_count))
    }
  }
}
