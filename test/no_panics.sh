#!/bin/sh
# Ships a program that makes every call under `must not panic`, in the way that README.md gives.
. test/support/programs.sh

new_program 'not panic' Int int_limits $all_calls
must_prove_and_release
finish
