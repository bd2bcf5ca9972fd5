#!/bin/sh
# Runs the built program, $PROGRAM, on large puzzles and on millions of diagrams.
set -eu
. "$(dirname "$0")/drawing.sh"

for size in 50 100 200 500; do
  "$PROGRAM" scramble --size "$size" --seed 130 > puzzle
  "$PROGRAM" solve --brief puzzle > out
  tail -1 out | grep -q '^Untangled'
done

# The largest puzzle is the one that it was before there was a limit.
[ "$("$PROGRAM" scramble --size 5000 --seed 1 | cksum)" = '13942526 216646458' ]

# Four trefoils in a row can't be counted in 128M, which holds 4,473,924 diagrams of 30 bytes.
cat > trefoils <<'END'
X..O..........
.X...O........
O.X...........
.O.X..........
....X.O.......
.....X..O.....
..O...X.......
.......X.O....
........X..O..
....O....X....
..........X.O.
...........X.O
.......O....X.
..........O..X
END
code=0
"$PROGRAM" solve --brief --memory 128M trefoils > out || code=$?
[ "$code" = 4 ]
grep -q '^Undecided.* 4,473,924 diagrams' out

code=0
"$PROGRAM" solve --brief --memory 8G trefoils > out || code=$?
[ "$code" = 3 ]
grep -q '^Knotted.* 119,357,062 diagrams' out

# Takes the exit code and the one line that are expected, and then the arguments.
check() {
  expected="$2 (exit code $1)"
  shift 2
  code=0
  "$PROGRAM" "$@" > out || code=$?
  if [ "$(cat out) (exit code $code)" != "$expected" ]; then
    echo "$*: expected $expected, but got $(tail -n 1 out) (exit code $code)"
    exit 1
  fi
}

# Takes the size and the number of diagrams.
knotted() {
  echo "Knotted: the search reached a dead end at $1 by $1, where shifts and swaps lead to $2" \
    'diagrams, and no kink.'
}

# Takes the size.
uncountable() {
  echo "Undecided: the search ran out of room at $1 by $1, after 4,294,967,295 diagrams." \
    "That's too many to count, but more --memory may still find a kink."
}

# These knots' diagrams wouldn't fit if each were packed, but counting them does.
check 3 "$(knotted 14 119,357,062)" hint < trefoils
check 4 'Undecided: the search ran out of room at 14 by 14, after 3 diagrams. More --memory may settle it.' \
  hint --memory 100 trefoils

draw 3,9 6,2 5,20 19,3 7,14 10,17 8,15 14,16 13,7 0,11 15,10 18,6 20,13 9,12 11,4 16,8 1,5 2,19 \
  17,0 4,18 12,1
check 3 "$(knotted 21 90,313,142)" solve --brief --memory 64M < puzzle

draw 1,12 13,4 7,9 8,0 9,2 12,5 14,1 15,6 17,14 11,3 16,7 0,15 2,10 6,11 10,17 4,8 5,13 3,16
check 3 "$(knotted 18 29,867,576)" hint --memory 256M puzzle

# This count takes 175 MB one way round, and doesn't fit the way that looks better at first.
draw 14,28 13,19 1,18 4,25 23,6 30,22 24,11 17,27 10,15 19,30 27,0 21,5 8,21 25,17 2,12 28,2 \
  0,29 20,16 3,9 16,4 22,8 11,3 7,20 26,7 5,24 6,14 12,1 15,13 29,10 18,26 9,23
check 3 "$(knotted 22 2,856,233,916)" hint puzzle

# Five trefoils have more than any search can see, and this memory would hold that many.
draw 12,15 13,16 8,11 9,12 4,7 5,8 0,3 1,4 0,2 1,3 2,6 5,7 6,10 9,11 10,14 13,15 14,18 \
  17,19 18,20 16,19 17,20
code=0
"$PROGRAM" hint --memory 8000T puzzle > out || code=$?
[ "$code" = 4 ]
grep -q '^Undecided.* 4,294,967,295 diagrams' out
if grep 'ore --memory' out; then exit 1; fi

# It takes little memory to count past that many here.
draw 20,0 11,32 29,18 1,25 9,23 28,5 15,33 0,16 17,30 8,1 2,26 30,11 12,21 13,2 21,28 31,14 \
  24,22 6,15 26,9 19,29 16,24 3,19 33,13 4,7 32,8 27,10 7,3 18,6 25,12 5,20 23,17 22,27 14,4 \
  10,31
for memory in 64M 1G; do
  check 4 "$(uncountable 27)" hint --memory $memory puzzle
done

# Here more memory does find a kink.
draw 8,19 24,30 24,31 7,35 4,18 5,36 7,20 3,18 29,31 10,33 6,34 2,19 1,14 9,15 10,35 21,27 23,29 \
  0,27 12,36 2,22 15,23 9,20 11,28 28,32 11,26 6,21 12,32 5,22 4,13 17,26 13,25 1,17 8,25 0,30 \
  16,34 14,33 3,16
check 4 "$(uncountable 24)" hint --memory 16M puzzle
check 3 "$(knotted 23 94,628,253)" hint --memory 64M puzzle

# A count that doesn't fit leaves the number that the search stops at.
draw 8,5 15,13 10,14 11,0 9,15 3,1 4,2 7,3 1,6 13,4 2,7 5,10 0,9 12,8 14,11 6,12
check 4 'Undecided: the search ran out of room at 16 by 16, after 559,240 diagrams. More --memory may settle it.' \
  hint --memory 16M puzzle

# Every column of this knot has the same length, so its diagrams look alike from close up. It takes
# under a second.
draw 28,39 24,45 21,30 6,18 3,40 25,46 31,65 11,50 27,71 12,17 2,29 14,37 22,34 8,19 13,68 9,73 \
  16,69 0,66 51,63 10,48 15,70 1,35 20,56 41,72 57,62 47,74 7,59 4,67 53,64 38,58 43,54 39,60 \
  36,45 21,33 18,55 40,61 5,46 26,65 11,42 27,32 17,44 29,52 37,49 23,34 8,28 13,24 9,30 6,16 \
  3,66 25,63 10,31 15,50 35,71 12,56 2,72 14,62 22,74 7,19 4,68 53,73 58,69 0,54 51,60 36,48 \
  33,70 1,55 20,61 5,41 26,57 42,47 32,59 44,67 52,64 38,49 23,43
code=0
timeout 15 "$PROGRAM" hint --memory 64M puzzle > out || code=$?
[ "$code" = 4 ]
grep -q '^Undecided.* 424,739 diagrams' out
