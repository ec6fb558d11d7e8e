#!/bin/sh
# Ships programs whose promises rest on the package's claims. slow/every_program.sh tries many more.
. test/support/programs.sh

new_program terminate Int int_limits $all_calls
must_prove_and_release

new_program claims Int int_limits new
must_prove_and_release

for command in prove 'prove --thorough'; do
  new_program terminate Int set_position
  must_pass $command
done

finish
