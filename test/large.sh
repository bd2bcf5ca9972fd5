#!/bin/sh
# Runs the built program, $PROGRAM, on large puzzles and on millions of diagrams.
set -eu
. "$(dirname "$0")/drawing.sh"

for size in 50 100 200 500; do
  "$PROGRAM" scramble --size "$size" --seed 130 > puzzle
  "$PROGRAM" solve --brief puzzle > out
  tail -1 out | grep -q '^Untangled'
done

# Four trefoils in a row have far more diagrams than fit. Each counts as 30 bytes.
cat > trefoils <<'END'
X..O..........
.X...O........
O.X...........
.O.X..........
....X.O.......
.....X..O.....
..O...X.......
.......X.O....
........X..O..
....O....X....
..........X.O.
...........X.O
.......O....X.
..........O..X
END
code=0
"$PROGRAM" solve --brief --memory 128M trefoils > out || code=$?
[ "$code" = 4 ]
grep -q '^Undecided.* 4,473,924 diagrams' out

code=0
"$PROGRAM" solve --brief --memory 8G trefoils > out || code=$?
[ "$code" = 3 ]
grep -q '^Knotted.* 119,357,062 diagrams' out

# Five have more than any search can see, so there's no use in asking for more memory.
draw 12,15 13,16 8,11 9,12 4,7 5,8 0,3 1,4 0,2 1,3 2,6 5,7 6,10 9,11 10,14 13,15 14,18 \
  17,19 18,20 16,19 17,20
code=0
"$PROGRAM" hint --memory 8000T puzzle > out || code=$?
[ "$code" = 4 ]
grep -q '^Undecided.* 4,294,967,295 diagrams' out
if grep 'More --memory' out; then exit 1; fi
