# Untangle the Grid Loop

`untangle` makes and solves puzzles about a loop of yarn on a grid. Every row and column has two
corners, and vertical strands pass over horizontal ones. The aim is to get down to a plain 2 by 2
loop, with three moves:

- **Shift** the last row or column around to the other side.
- **Swap** two neighboring rows or columns, unless their strands' ends alternate.
- **Remove a kink,** which is a strand one cell long. That makes the grid smaller.

## Running it

    stet build -o untangle
    ./untangle scramble --size 8 --seed 3 > puzzle.txt
    ./untangle hint puzzle.txt

```
   1 2 3 4 5 6 7 8
 1 · · ┌───┐ · · · ←
 2 · · │ · │ ┌───┐
 3 · ┌─│───│─│─┐ │
 4 ┌─│─│───┘ │ │ │
 5 │ │ │ ┌───│─┘ │
 6 │ │ └─│───┘ · │
 7 │ └───│───────┘
 8 └─────┘ · · · ·

Hint: the strand in row 1 can be made a kink in 1 move.
```

`./untangle solve puzzle.txt` prints every step, with hints and a picture of the loop before each
move. `--brief` leaves out the pictures.

To enter your own loop, mark its corners with `+`, `*`, `X` or `O`, and fill the rest with spaces or
dots. You can draw the strands with `-` and `|`, and `#` starts a comment. Any picture that the
program prints can be read back too. This one is a trefoil knot:

    printf '%s\n' +--+. '|+-|+' '+|+||' '.+|+|' ..+-+ | ./untangle solve --brief

| Exit code | Meaning |
|-|-|
| 0 | The loop untangles. |
| 2 | The drawing or the command line is wrong. |
| 3 | The loop is knotted: every diagram within reach was seen, and none has a kink. |
| 4 | Undecided: the search ran out of room. Raise `--memory`, which is 1G by default. |

## Size and speed

The search packs each diagram as two permutations, and keeps one copy for all of its shifts. With its
share of the hash table and the queue, a diagram takes 30 bytes up to size 16, and 46 up to size 24.
So a gigabyte holds 35 million small ones, and fills in under a minute.

A scrambled puzzle of size 100 is solved in 0.05 s, and one of size 1,000 in about 25 s. Showing that
a loop is knotted can take far more: three trefoils in a row have 38,692 diagrams, and four have 119
million, which took 3 GB and ten minutes with `--memory 8G`.

## What's proved

- Every row and column of every diagram holds exactly two corners, whatever moves are made.
- Two lines are only ever swapped if one strand can slide past the other, which is when they don't
  each run past a corner of the other.
- The solver only answers "knotted" after a search in which no diagram was turned away for lack of
  room. The table never says that it already has a key that it doesn't.

## Checked on every run

- Each move is checked before it's made, and an untangling is replayed from the start before it's
  printed.
- A scrambled puzzle's own answer is replayed to a plain loop before the puzzle is printed.

## Only tested

- That the moves change the right corners and keep the knot, against a plain version and the knot's
  determinant.
- That packing tells diagrams apart, and that the search visits every one within reach, against a
  plain search. That a finished search means a knot is Dynnikov's theorem, which is taken on trust.
- That `solve` finds an answer to each scrambled puzzle. With too little memory it says "Undecided".
- Reading drawings, and the pictures, hints and wording that are printed.
- The bytes that a diagram takes. The whole program's memory was measured by hand.
