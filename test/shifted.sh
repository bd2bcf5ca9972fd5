#!/bin/sh
# Tests that the built program, $PROGRAM, untangles a hard loop however it happens to be drawn.
set -eu
. "$(dirname "$0")/drawing.sh"

# The search drowns in this loop, and a random walk either soon finds a kink or gets lost.
corners='45,1 37,7 35,6 30,28 29,26 27,25 38,3 24,33 26,5 28,24 25,34 33,35 6,37 9,30 18,11 7,32
  39,50 41,8 5,22 34,13 32,41 3,44 8,15 13,16 31,27 40,38 46,39 47,51 12,23 1,49 14,17 36,4 22,42
  4,40 15,36 16,14 17,43 42,2 11,29 50,20 49,0 48,10 51,19 0,48 21,18 20,12 19,21 23,9 10,31 2,45
  43,46 44,47'

# Takes --memory, and what to call the drawing.
check() {
  if ! "$PROGRAM" solve --brief --memory "$1" puzzle > out; then
    echo "$2, with --memory $1: $(tail -n 1 out)"
    exit 1
  fi
}

draw $corners
check 1G 'the loop of size 52'

# Takes how far to shift the rows and the columns, and how to turn the drawing: by the sum of 1 to
# mirror it, 2 to turn it upside down, and 4 to flip it about its diagonal.
redraw() {
  draw $(printf '%s\n' $corners | awk -F, -v down="$1" -v right="$2" -v turn="$3" '
    { for (end = 1; end <= 2; end++) {
        row = (NR - 1 + down) % 52
        column = ($end + right) % 52
        if (turn % 2) column = 51 - column
        if (int(turn / 2) % 2) row = 51 - row
        if (turn >= 4) ends[column, end] = row; else ends[row, end] = column
    } }
    END { for (row = 0; row < 52; row++) print ends[row, 1] "," ends[row, 2] }')
}

# Less memory than the default allows fewer walks, and the search before them is over sooner.
for distance in $(seq 1 51); do
  redraw "$distance" 0 0
  check 64M "its rows shifted by $distance"
  redraw 0 "$distance" 0
  check 64M "its columns shifted by $distance"
done

seed=1
for turn in $(seq 0 159); do
  seed=$((seed * 16807 % 2147483647))
  drawing="$((seed % 52)) $((seed / 52 % 52)) $((turn % 8))"
  redraw $drawing
  check 64M "redraw $drawing"
done
