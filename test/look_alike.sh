#!/bin/sh
# Tests that a knot whose diagrams look alike soon gets a verdict. It takes under a second.
. "$(dirname "$0")/helpers.sh"

draw_named look_alike_knot
run timeout 15 "$PROGRAM" hint --memory 64M puzzle
expect_end 4 'Undecided.* 424,739 diagrams'
