#!/bin/sh
# Tests the number and the advice that "Undecided" gives for a loop with very many diagrams.
. "$(dirname "$0")/helpers.sh"

# Takes the size, the number of diagrams and the advice.
expect_undecided() {
  expect_code 4
  expect_only "Undecided: the search ran out of room at $1 by $1, after $2 diagrams. $3"
}

may_settle='More --memory may settle it.'
may_find_kink="That's too many to count, but more --memory may still find a kink."

# A count that doesn't fit leaves the number that the search stops at, with 30 bytes for each.
draw_named four_trefoils
run "$PROGRAM" hint --memory 100 puzzle
expect_undecided 14 3 "$may_settle"
run "$PROGRAM" solve --brief --memory 128M puzzle
expect_undecided 14 4,473,924 "$may_settle"

draw_named costly_knot_of_size_16
run "$PROGRAM" hint --memory 16M puzzle
expect_undecided 16 559,240 "$may_settle"

# A count that passes the most that any search can see leaves that number.
draw_named uncountable_knot
for memory in 64M 1G; do
  run "$PROGRAM" hint --memory $memory puzzle
  expect_undecided 27 4,294,967,295 "$may_find_kink"
done

# Here the advice is borne out.
draw_named uncountable_until_kink
run "$PROGRAM" hint --memory 16M puzzle
expect_undecided 24 4,294,967,295 "$may_find_kink"
run "$PROGRAM" hint --memory 64M puzzle
expect_knotted 23 94,628,253

# This memory would hold that many, so more wouldn't help.
draw_named five_trefoils
run "$PROGRAM" hint --memory 8000T puzzle
expect_undecided 17 4,294,967,295 'No search can see more.'
