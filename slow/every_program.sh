#!/bin/sh
# Ships a program for each promise, with each call alone, and with all of them for each type of
# candidate. Run it from the package's top after changing a claim. It takes about ten minutes.
. test/support/programs.sh

for promise in nothing claims terminate 'only panic explicitly' 'not panic'; do
  cached=by_add
  for call in $all_calls; do ship "$promise" Text "$call"; done

  cached=nothing
  for type in Int Text 'List<Int>' Plan; do ship "$promise" "$type" $all_calls; done
done

finish
