#!/bin/sh
# Tests that a long chain of identical knots soon gets a verdict.
. "$(dirname "$0")/helpers.sh"

for count in 100 40; do
  draw_chain 5 2 $count
  run within 45 "$PROGRAM" solve --brief --memory 1G puzzle
  expect_end 4 Undecided
done

# With this memory, a chain of any kind and length takes under a second.
for knot in '5 2' '5 3' '7 2' '7 3' '7 4' '7 5' '8 3' '8 5' '9 2' '9 7'; do
  for least in 10 56; do
    next_seed
    draw_chain $knot $((least + seed % 46))
    run within 4 "$PROGRAM" solve --brief --memory 64M puzzle
    expect_end 4 Undecided
  done
done
