#!/bin/sh
# Tests that a count doesn't run out of room with memory to spare. It draws dead ends, and measures
# what it takes to count each when there's plenty. With four times that, or 16M if that's more, the
# answer has to be the same, and the memory has to be kept to.
. "$(dirname "$0")/helpers.sh"
needs_gnu_time

large=0
for seed in $(seq 1 45); do
  for kind in '26 1' '18 2' '15 3' '16 4'; do
    draw_random $kind "$seed"
    draw_dead_end
    measure env STET_CORES=1 "$PROGRAM" hint --memory 128M puzzle
    has_line Knotted || continue
    cp out with_plenty

    memory=$((kilobytes > 4096 ? 4 * kilobytes : 16384))
    measure env STET_CORES=4 "$PROGRAM" hint --memory "${memory}K" puzzle
    expect_same_as with_plenty
    expect_peak $((memory + overhead * 1024))
    if has_line "$knot_of_millions"; then large=$((large + 1)); fi
  done
done

[ $large -ge 10 ] || fail "10 knots with a million diagrams, and not $large"
