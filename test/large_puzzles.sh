#!/bin/sh
# Tests that large puzzles are made and solved.
. "$(dirname "$0")/helpers.sh"

for size in 50 100 200 500; do
  draw_scrambled $size 130
  run "$PROGRAM" solve --brief puzzle
  expect_end 0 Untangled
done

run "$PROGRAM" scramble --size 5000 --seed 1
expect_code 0
expect_checksum '13942526 216646458'
