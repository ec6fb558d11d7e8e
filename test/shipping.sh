#!/bin/sh
# Releases and proves some small programs that use the package.
. test/support/user.sh

for call in 'report(0, 0, [1], true)' 'report_position(0, true)' 'set_position(0, [])' \
  'try_move(0, [])' 'make_move(0, [])' 'add_constraint(Constraint {})'; do
  new_project <<END
import local/penalties { Constraint, Tuner }

fn main() {
  var tuner = Tuner<Int>.new([Constraint {}])
  _ = tuner.$call
}
END
  must_pass "a program that only calls $call" release
done

# Takes the type of the candidates, a candidate, and how that's printed.
release_every_call() {
  new_project <<END
import local/penalties { Constraint, Tuner }

fn main() {
  var tuner = Tuner<$1>.new([Constraint {}])
  _ = tuner.report($2, tuner.score(5, [0]), [0], is_dead_end: false)
  _ = tuner.set_position(0, [(0, 1)])
  added = tuner.add_constraint(Constraint {}, violation: 2)
  _ = tuner.report_position($2, is_dead_end: true)
  _ = tuner.end_round()
  Console.print("{tuner.position_cost()} {tuner.position_score()} {tuner.violation(added)}")
  Console.print("{tuner.broken_count()} {tuner.broken_constraints()}")
  Console.print("{tuner.tallies(0).overall.percent() else -1} {tuner.try_move(7, [(0, 0)])}")
  _ = tuner.make_move(7, [(0, 0), (added, 0)])
  _ = tuner.report_position($2, is_dead_end: true)
  if tuner.best is some(best) { Console.print("{best.candidate} {best.cost}") }
}
END
  for time in first second; do
    rm -rf "$project/out"
    must_pass "every call for $1, the $time time" release
    must_print "every call for $1" "$(printf '0 360 2\n2 [0, 1]\n50 247\n%s 7' "$3")"
  done
}

release_every_call Int 4 4
release_every_call Text '"plan"' plan
release_every_call 'List<Int>' '[4, 2]' '[4, 2]'

for command in prove 'prove --thorough'; do
  new_project <<END
must terminate

import local/penalties { Constraint, Tuner }

fn main() {
  var tuner = Tuner<Int>.new([Constraint {}])
  _ = tuner.set_position(0, []) catch _ { return }
}
END
  must_pass "a program that has to terminate" $command
done

finish
