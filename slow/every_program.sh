#!/bin/sh
# Ships a program for each promise, with each call alone, and with all of them for each type of
# candidate. Run it from the package's top after changing a claim. It takes about ten minutes.
. test/support/programs.sh

for promise in nothing claims terminate 'only panic explicitly' 'not panic'; do
  for call in $all_calls; do
    new_program "$promise" Text int_limits "$call"
    must_prove_and_release
  done

  for type in Int Text 'List<Int>' Plan; do
    new_program "$promise" "$type" int_limits $all_calls
    empty_cache
    must_prove_and_release
  done
done

finish
