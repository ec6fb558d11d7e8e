// Laws that span several calls. This module is only here for its proofs, and users can't import it.
//
// Each part in laws/ has one subject, with the definitions that it needs. This file has the steps
// that they share. A law that needs a tuner's private fields, such as its counts of reports, reads
// them through proofs/for_laws.stet.

part laws/settings, laws/reports, laws/position, laws/weights
part laws/dead_ends, laws/additions, laws/best

import ./penalties {
  Best, Constraint, Outcome, Pair, Patience, Penalty, Tallies, Tuner, breaks_nothing,
  same_weights_same_total, total_penalty, unreported_tuners_are_identical,
}
import ./position { pairs_replace_violations, with_pairs }

// The arguments of one report.
pub data Visit { candidate: Int, cost: Int, violations: List<Int>, is_dead_end: Bool }

// Returns none if the report is refused.
fn Visit.report_to(self, edit tuner: Tuner<Int>) -> Outcome? {
  some(tuner.report(@candidate, @cost, @violations, @is_dead_end)) catch _ { none }
}

spec fn Visit.is_valid(self, constraint_count: Int) -> Bool {
  @violations.size == constraint_count and breaks_nothing(@violations)
}

// The arguments of one addition.
pub data Addition { constraint: Constraint, violation: Int, is_satisfied_by_best: Bool }

// A step of a search that adds no constraint.
pub type Step = visit(Visit) | end_round

fn Step.play(self, edit tuner: Tuner<Int>) {
  match self {
    :visit(visit) => _ = visit.report_to(edit tuner)
    :end_round => _ = tuner.end_round()
  }
}
