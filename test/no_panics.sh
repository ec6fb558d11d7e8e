#!/bin/sh
# Ships a program that makes every call under `must not panic`, in the way that README.md gives.
. test/support/programs.sh

ship 'not panic' Int $all_calls
finish
