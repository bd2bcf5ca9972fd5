#!/bin/sh
# Tests that more --memory doesn't hold up the built program, $PROGRAM, on a knot that's quick to
# count. It limits the time of one core, so 20 s here is about 5 s on four.
set -eu
. "$(dirname "$0")/drawing.sh"
export STET_CORES=1

# Takes the most seconds and --memory, and prints the verdict on the file dead_end if it's in time.
verdict() {
  (ulimit -t "$1" && "$PROGRAM" hint --memory "$2" dead_end) || true
}

# Takes what to call the knot, the verdict that's expected, and --memory.
check() {
  if [ "$(verdict 20 "$3")" != "$2" ]; then
    echo "$1, with --memory $3: expected within 20 s: $2"
    exit 1
  fi
}

# The way round that looks better at first takes a hundred times as long here.
draw 12,4 21,5 22,19 9,11 7,20 19,0 6,21 14,10 4,13 17,12 0,14 20,8 2,7 3,9 5,2 11,1 8,15 10,3 \
  13,16 15,17 18,6 16,22 1,18
mv puzzle dead_end
for memory in 128M 16G; do
  check 'the knot of size 23' 'Knotted: the search reached a dead end at 23 by 23, where shifts and swaps lead to 2,268,984,672 diagrams, and no kink.' $memory
done

# Takes what to call the loop in the file puzzle. If it has a million diagrams that little memory
# counts quickly, it's tried with room to pack half of them, which makes the longest search that
# can't finish, and with far more.
compare() {
  find_dead_end
  expected=$(verdict 20 128M | grep '^Knotted.*,[0-9]*,[0-9]* diagrams') || return 0
  diagrams=$(echo "$expected" | sed 's/.* lead to //; s/ .*//; s/,//g')
  for memory in $((23 * diagrams + 134217728)) 8000T; do check "$1" "$expected" $memory; done
  compared=$((compared + 1))
}

# Rulings can't show that this one has no kink.
compared=0
draw 3,22 0,12 10,15 2,5 16,20 4,9 13,17 8,19 1,9 6,21 3,14 11,16 2,10 4,18 0,17 7,20 6,15 8,22 \
  13,18 5,12 11,19 7,21 1,14
compare 'the knot with no ruling'

for seed in $(seq 1 25); do
  for kind in '25 1' '20 2'; do
    draw $(corners $kind "$seed")
    compare "loop $kind $seed"
  done
done

if [ "$compared" -lt 5 ]; then
  echo "only $compared knots were counted quickly"
  exit 1
fi
