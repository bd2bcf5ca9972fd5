#!/bin/sh
# Tests the exact counts of knots that have many millions of diagrams.
. "$(dirname "$0")/helpers.sh"

# This memory would hold all of the diagrams if each were packed.
draw_named four_trefoils
run "$PROGRAM" solve --brief --memory 8G puzzle
expect_knotted 14 119,357,062

# From here on it wouldn't, but counting them fits.
run "$PROGRAM" hint < puzzle
expect_knotted 14 119,357,062

draw_named knot_of_size_21
run "$PROGRAM" solve --brief --memory 64M < puzzle
expect_knotted 21 90,313,142

draw_named knot_of_size_18
run "$PROGRAM" hint --memory 256M puzzle
expect_knotted 18 29,867,576

draw_named fits_other_way_knot
run "$PROGRAM" hint puzzle
expect_knotted 22 2,856,233,916
