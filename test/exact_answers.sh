#!/bin/sh
# Tests that the whole answer stays just as it is, for a loop that takes each path through the
# solver. A faster way to search mustn't change a single step.
. "$(dirname "$0")/helpers.sh"

# Takes the checksum of the answer with the default memory.
expect_answer() {
  run "$PROGRAM" solve --brief puzzle
  expect_checksum "$1"
}

draw_named barely_packed_knot
expect_answer '1906960285 4532'

draw_named four_slack_trefoils
expect_answer '2181295952 1502'

draw_named doubled_ruling_chain
expect_answer '3168344714 1247'

draw_named far_kink_loop
expect_answer '3797803924 9620'

draw_named walked_knot
expect_answer '3437728568 1153402'

draw_named spilling_loop
expect_answer '977501608 3495'

# This puzzle bogs the search down several times.
draw_scrambled 1000 10
expect_answer '52829442 674374'

# Only the last resort's walks untangle this loop.
draw_named drowning_loop
run "$PROGRAM" hint --memory 64M puzzle
expect_end 0 'Hint: the strand in column 39 can be made a kink in 9,446 moves\.$'
expect_checksum '484706642 16757'
