#!/bin/sh
# Ships a program for each call alone. slow/every_program.sh tries many more.
. test/support/programs.sh

for call in $all_calls; do ship nothing Plan "$call"; done
finish
