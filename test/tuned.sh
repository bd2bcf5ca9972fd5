#!/bin/sh
# Runs the built program, $PROGRAM, on loops of each kind that it was tuned for, with the default
# memory. The checksums are of the answers that the program gave before it was tuned. Three
# differ from those in their last line, where the count has since been taken further.
set -eu
. "$(dirname "$0")/drawing.sh"

compare() {
  "$PROGRAM" solve --brief puzzle > out || true
  if [ "$(cksum < out)" != "$1" ]; then
    echo "expected the checksum $1, but the output ends: $(tail -1 out)"
    exit 1
  fi
}

# Takes a checksum, and then the columns of each row's X and O.
check() {
  checksum=$1
  shift
  draw "$@"
  compare "$checksum"
}

# Knotted, with 32,175,660 diagrams, which only just fit.
check '1906960285 4532' \
  11,3 36,25 14,8 34,9 4,12 26,22 7,1 6,5 30,28 37,0 21,26 38,16 35,10 3,33 23,7 \
  33,23 15,14 13,37 16,19 32,38 2,32 29,24 1,17 10,11 5,18 24,34 0,2 28,35 20,29 8,6 \
  27,36 31,30 25,20 22,31 18,13 12,21 9,4 17,15 19,27

# Four trefoils, with 8,538,622 diagrams, some of them symmetric.
check '2181295952 1502' \
  8,11 9,12 4,7 5,8 0,3 1,4 2,0 3,1 6,2 7,5 10,6 11,9 14,10 15,13 16,14 \
  12,15 13,16

# A chain with 196,058,150 diagrams, in which only a doubled front has a ruling.
check '3168344714 1247' \
  5,10 6,11 4,0 2,5 3,1 0,2 1,4 7,3 8,6 9,7 10,8 14,9 15,12 16,13 17,14 \
  11,15 12,16 13,17

# Out of room, though a kink is within reach.
check '3797803924 9620' \
  21,15 12,5 4,12 1,29 18,22 11,14 6,26 34,20 0,27 22,2 9,23 26,4 30,0 32,24 2,10 \
  28,19 8,11 14,34 7,8 35,1 16,3 17,9 33,17 15,16 29,18 19,25 31,21 25,30 24,13 5,28 \
  27,35 3,33 10,31 13,6 23,7 20,32

# Knotted, with 292,765,743, after a random walk has found a kink that the short search did not.
check '3437728568 1153402' \
  17,21 8,28 4,8 33,23 34,4 16,0 21,25 11,34 18,2 30,33 6,18 36,31 7,14 15,3 1,27 \
  32,30 12,19 14,6 31,5 20,15 9,20 28,35 2,17 22,26 13,29 3,24 5,11 0,38 29,32 27,36 \
  37,1 19,16 24,13 25,10 35,22 38,9 26,7 23,37 10,12

# More than any search can see, after the flood has spilled three times.
check '977501608 3495' \
  10,17 14,25 32,16 19,1 0,22 18,27 8,19 15,31 4,10 23,37 33,2 1,24 7,13 35,8 20,34 \
  22,18 16,28 29,21 34,26 37,14 28,11 13,5 31,30 36,32 5,4 3,33 6,36 25,0 27,7 2,38 \
  30,3 21,23 12,20 38,9 17,6 9,12 11,35 26,29 24,15

# This puzzle bogs the search down several times.
"$PROGRAM" scramble --size 1000 --seed 10 > puzzle
compare '52829442 674374'
