#!/bin/sh
# Tests that the built program, $PROGRAM, gives the same answer on any number of cores. A small
# --memory matters too, since it decides which ways of searching give up.
set -eu
. "$(dirname "$0")/drawing.sh"

if [ "$(getconf _NPROCESSORS_ONLN)" -lt 2 ]; then
  echo "this machine has only one core" > "$SKIP_FILE"
  exit 0
fi

# Takes --memory, and the verdict that's expected.
check() {
  for cores in 1 3 64; do
    code=0
    STET_CORES=$cores "$PROGRAM" solve --brief --memory "$1" puzzle > "out$cores" || code=$?
    echo "exit code $code" >> "out$cores"
    if ! grep -q "^$2" "out$cores" || ! cmp -s out1 "out$cores"; then
      echo "--memory $1 on $cores cores: expected '$2', and the same steps as on one core"
      tail -n 2 out1 "out$cores"
      exit 1
    fi
  done
}

# The survey counts four trefoils, and lists their symmetric families side by side.
draw 8,11 9,12 4,7 5,8 0,3 1,4 2,0 3,1 6,2 7,5 10,6 11,9 14,10 15,13 16,14 12,15 13,16
check 1G 'Knotted.* 8,538,622 diagrams'
check 64M 'Knotted.* 8,538,622 diagrams'
check 16M Undecided

# The survey has to give up in the less memory, and only just fits in the more.
draw 35,25 18,13 2,31 12,22 30,6 31,23 10,29 15,24 20,1 11,7 3,28 17,2 13,4 25,8 27,20 22,17 \
  4,30 26,33 21,19 23,21 29,11 1,3 32,14 7,32 16,9 0,12 33,27 34,0 9,15 6,10 28,5 5,16 8,34 \
  24,35 14,26 19,18
check 8M Undecided
check 32M Knotted

# One symmetric family here is too large for its job's share, and is listed again alone.
draw 26,10 16,12 0,23 22,26 10,25 20,18 6,2 5,13 12,24 8,19 25,21 9,5 4,8 19,7 2,0 15,11 14,22 \
  21,6 17,1 7,3 18,14 13,17 1,16 11,9 24,20 23,4 3,15
check 16M 'Knotted.* 9,587,324 diagrams'

# The flood spills three times.
draw 10,17 14,25 32,16 19,1 0,22 18,27 8,19 15,31 4,10 23,37 33,2 1,24 7,13 35,8 20,34 22,18 \
  16,28 29,21 34,26 37,14 28,11 13,5 31,30 36,32 5,4 3,33 6,36 25,0 27,7 2,38 30,3 21,23 12,20 \
  38,9 17,6 9,12 11,35 26,29 24,15
check 1G Undecided
check 16M Undecided

# The survey and the flood both meet a kink.
draw 21,15 12,5 4,12 1,29 18,22 11,14 6,26 34,20 0,27 22,2 9,23 26,4 30,0 32,24 2,10 28,19 8,11 \
  14,34 7,8 35,1 16,3 17,9 33,17 15,16 29,18 19,25 31,21 25,30 24,13 5,28 27,35 3,33 10,31 13,6 \
  23,7 20,32
check 256M Undecided

# The count is paused, and finished the other way round.
draw 12,4 21,5 22,19 9,11 7,20 19,0 6,21 14,10 4,13 17,12 0,14 20,8 2,7 3,9 5,2 11,1 8,15 10,3 \
  13,16 15,17 18,6 16,22 1,18
check 1G 'Knotted.* 2,268,984,672 diagrams'

"$PROGRAM" scramble --size 200 --seed 130 > puzzle
check 1G Untangled
