#!/bin/sh
# Tests that the built program, $PROGRAM, doesn't run out of room with memory to spare. It draws
# dead ends, and measures what it takes to count each when there's plenty. With four times
# that, or 16M if that's more, the answer has to be the same, and the memory has to be kept to.
set -eu
. "$(dirname "$0")/drawing.sh"

if ! env time -f %M -o peak true 2> /dev/null; then
  echo "this needs GNU time" > "$SKIP_FILE"
  exit 0
fi

# Takes the number of cores and --memory. Leaves the verdict in out, and sets `kilobytes`.
measure() {
  STET_CORES=$1 env time -f %M -o peak "$PROGRAM" hint --memory "$2" dead_end > out || true
  kilobytes=$(tail -n 1 peak)
}

allowance=16
large=0
for seed in $(seq 1 45); do
  for kind in '26 1' '18 2' '15 3' '16 4'; do
    draw $(corners $kind "$seed")
    find_dead_end
    measure 1 128M
    expected=$(grep '^Knotted' out) || continue
    memory=$((kilobytes > 4096 ? 4 * kilobytes : 16384))
    measure 4 "${memory}K"
    if [ "$(cat out)" != "$expected" ] || [ "$kilobytes" -gt $((memory + allowance * 1024)) ]; then
      echo "loop $kind $seed, --memory ${memory}K: expected $expected"
      echo "It took $kilobytes KB, and said $(cat out)"
      exit 1
    fi

    if grep -q ',[0-9]*,[0-9]* diagrams' out; then large=$((large + 1)); fi
  done
done

if [ "$large" -lt 10 ]; then
  echo "only $large knots had a million diagrams"
  exit 1
fi
