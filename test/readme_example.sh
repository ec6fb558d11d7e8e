#!/bin/sh
# Releases each of README.md's examples, and checks that it prints what README.md says.
. test/support/user.sh

# Takes the number of a block of Stet, and what it has to print.
release_example() {
  awk -v n="$1" '/^```/ { inside = $0 == "```stet" && ++seen == n; next } inside' README.md |
    new_project "example $1"
  must_pass release
  must_print "$2"
  grep -qF "It prints \`$2\`" README.md || fail "README.md doesn't say what example $1 prints"
  tried_count=$1
}

release_example 1 "7 crates cost 3500"
release_example 2 "slots [2, 0, 1, 0, 1] cost 600"
release_example 3 "constraint 2 takes the score from 250 to 280"
release_example 4 "plan 2 after 1 restart"
[ "$(grep -c '^```stet' README.md)" -eq "$tried_count" ] || fail "an example isn't tried here"
finish
