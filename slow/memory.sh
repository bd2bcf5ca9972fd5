#!/bin/sh
# Measures peak memory with gigabytes of --memory, where test/memory.sh can't wait. Run it by hand
# in an empty folder, with the built program in $PROGRAM. It takes about five minutes.
. "$(dirname "$0")/../test/helpers.sh"

# README.md also allows this many megabytes that the allocator keeps.
kept=64

draw_named costly_knot_of_size_16
for megabytes in 1960 2048; do
  expect_solved_within $megabytes Undecided $((megabytes + overhead + kept))
done
