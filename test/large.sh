#!/bin/sh
# Runs the built program, $PROGRAM, on large puzzles and on millions of diagrams.
set -eu

for size in 50 100 200 500; do
  "$PROGRAM" scramble --size "$size" --seed 130 > puzzle
  "$PROGRAM" solve --brief puzzle > out
  tail -1 out | grep -q '^Untangled'
done

# Four trefoils in a row have far more diagrams than fit. Each counts as 30 bytes.
cat > trefoils <<'END'
X..O..........
.X...O........
O.X...........
.O.X..........
....X.O.......
.....X..O.....
..O...X.......
.......X.O....
........X..O..
....O....X....
..........X.O.
...........X.O
.......O....X.
..........O..X
END
code=0
"$PROGRAM" solve --brief --memory 128M trefoils > out || code=$?
[ "$code" = 4 ]
grep -q '^Undecided.* 4,473,924 diagrams' out

code=0
"$PROGRAM" solve --brief --memory 8G trefoils > out || code=$?
[ "$code" = 3 ]
grep -q '^Knotted.* 119,357,062 diagrams' out
