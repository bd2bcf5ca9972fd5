#!/bin/sh
# Tests that the built program, $PROGRAM, soon gives a verdict on a long chain of identical knots.
# It limits the processor's time, which a busy machine doesn't change much.
set -eu

# Takes a torus knot's size and step, and draws so many of them in a row. A trefoil is 5 and 2.
chain() {
  awk -v size="$1" -v step="$2" -v count="$3" 'BEGIN {
    for (first = 0; first < size * count; first += size) for (row = 0; row < size; row++) {
      a = first + row
      b = first + (row + step) % size
      if (row == 0 && first > 0) a--
      if (b == first + size - 1 && b < size * count - 1) b++
      printf "%*s+%*s+\n", (a < b ? a : b), "", (a < b ? b - a : a - b) - 1, ""
    } }' > puzzle
}

# Takes --memory, the most seconds, and then what `chain` does.
check() {
  chain "$3" "$4" "$5"
  (ulimit -t "$2" && "$PROGRAM" solve --brief --memory "$1" puzzle > out) || true
  if ! grep -q '^Undecided' out; then
    echo "chain $3 $4 $5, with --memory $1: no verdict in $2 s"
    exit 1
  fi
}

check 1G 45 5 2 100
check 1G 45 5 2 40

# With this memory, a chain of any kind and length takes under a second.
seed=1
for knot in '5 2' '5 3' '7 2' '7 3' '7 4' '7 5' '8 3' '8 5' '9 2' '9 7'; do
  for least in 10 56; do
    seed=$((seed * 16807 % 2147483647))
    check 64M 4 $knot $((least + seed % 46))
  done
done
