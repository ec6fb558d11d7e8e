#!/bin/sh
# Ships a program for each call alone. slow/every_program.sh tries many more.
. test/support/programs.sh

for call in $all_calls; do
  new_program nothing Plan int_limits "$call"
  must_prove_and_release
done

# These are released with no proof before them.
for call in report report_position set_position try_move make_move add_constraint; do
  new_program nothing Int "$call"
  must_pass release
done

finish
