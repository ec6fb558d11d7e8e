#!/bin/sh
# Ships programs whose promises rest on the package's claims. slow/every_program.sh tries many more.
. test/support/programs.sh

ship terminate Int $all_calls
ship claims Int new
finish
