#!/bin/sh
# Releases one short search that makes every call, and checks what it prints. The programs that are
# generated from calls.txt are only built, so this is the one that's written by hand.
. test/support/programs.sh

# Takes the type of the candidates, and how its `candidate` is printed.
release_search() {
  new_project "the search for $1" <<END
$(write_declarations nothing "$1")

fn main() {
  var tuner = Tuner<$1>.new([Constraint {}])
  _ = tuner.report(candidate, tuner.score(5, [0]), [0], is_dead_end: false)
  _ = tuner.set_position(0, [(0, 1)])
  added = tuner.add_constraint(Constraint {}, violation: 2)
  _ = tuner.report_position(candidate, is_dead_end: true)
  _ = tuner.end_round()
  Console.print("{tuner.position_cost()} {tuner.position_score()} {tuner.violation(added)}")
  Console.print("{tuner.broken_count()} {tuner.broken_constraints()}")
  Console.print("{tuner.tallies(0).overall.percent() else -1} {tuner.try_move(7, [(0, 0)])}")
  _ = tuner.make_move(7, [(0, 0), (added, 0)])
  _ = tuner.report_position(candidate, is_dead_end: true)
  if tuner.best is some(best) { Console.print("{best.candidate} {best.cost}") }
}
END

  # The second release uses what the first one cached.
  for time in first second; do
    rm -rf "$project/out"
    must_pass release
    must_print "$(printf '0 360 2\n2 [0, 1]\n50 247\n%s 7' "$2")"
  done
}

release_search Int 4
release_search Text plan
release_search 'List<Int>' '[4, 2]'
finish
