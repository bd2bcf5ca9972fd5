#!/bin/sh
# Tests that a hard loop is untangled however it happens to be drawn.
. "$(dirname "$0")/helpers.sh"

# Takes how far to shift the rows and the columns, and how to turn the drawing: by the sum of 1 to
# mirror it, 2 to turn it upside down, and 4 to flip it about its diagonal.
redraw() {
  draw $(printf '%s\n' $drowning_loop | awk -F, -v down="$1" -v right="$2" -v turn="$3" '
    { for (end = 1; end <= 2; end++) {
        row = (NR - 1 + down) % 52
        column = ($end + right) % 52
        if (turn % 2) column = 51 - column
        if (int(turn / 2) % 2) row = 51 - row
        if (turn >= 4) ends[column, end] = row; else ends[row, end] = column
    } }
    END { for (row = 0; row < 52; row++) print ends[row, 1] "," ends[row, 2] }')
  loop="drowning_loop after 'redraw $*'"
}

# Takes --memory.
expect_untangled() {
  run "$PROGRAM" solve --brief --memory "$1" puzzle
  expect_end 0 Untangled
}

draw_named drowning_loop
expect_untangled 1G

# Less memory than the default allows fewer walks, and the search before them is over sooner.
for distance in $(seq 1 51); do
  redraw "$distance" 0 0
  expect_untangled 64M
  redraw 0 "$distance" 0
  expect_untangled 64M
done

for turn in $(seq 0 159); do
  next_seed
  redraw $((seed % 52)) $((seed / 52 % 52)) $((turn % 8))
  expect_untangled 64M
done
