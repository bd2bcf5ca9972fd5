# Untangle the Grid Loop

`untangle` makes and solves puzzles about a loop of yarn on a grid. Every row and column has two
corners, and vertical strands pass over horizontal ones. The aim is to get down to a plain 2 by 2
loop, with three moves:

- **Shift** the last row or column around to the other side.
- **Swap** two neighboring rows or columns, unless their strands' ends alternate.
- **Remove a kink,** which is a strand one cell long. That makes the grid smaller.

## Running it

    stet build -o untangle
    ./untangle scramble --size 8 --seed 3 > puzzle.txt
    ./untangle hint puzzle.txt

```
   1 2 3 4 5 6 7 8
 1 · · ┌───┐ · · · ←
 2 · · │ · │ ┌───┐
 3 · ┌─│───│─│─┐ │
 4 ┌─│─│───┘ │ │ │
 5 │ │ │ ┌───│─┘ │
 6 │ │ └─│───┘ · │
 7 │ └───│───────┘
 8 └─────┘ · · · ·

Hint: the strand in row 1 can be made a kink in 1 move.
```

`./untangle solve puzzle.txt` prints every step, with hints and a picture of the loop before each
move. `--brief` leaves out the pictures.

To enter your own loop, mark its corners with `+`, `*`, `X` or `O`, and fill the rest with spaces or
dots. You can draw the strands with `-` and `|`, and `#` starts a comment. Any picture that the
program prints can be read back too. This one is a trefoil knot:

    printf '%s\n' +--+. '|+-|+' '+|+||' '.+|+|' ..+-+ | ./untangle solve --brief

| Exit code | Meaning |
|-|-|
| 0 | The loop untangles. |
| 2 | The drawing or the command line is wrong. |
| 3 | The loop is knotted: every diagram within reach was seen, and none has a kink. |
| 4 | Undecided: the search ran out of room. Raise `--memory`, which is 1G by default. |

## Size and speed

`--memory` buys a number of diagrams, at what each takes when it's packed as two permutations: 30
bytes up to size 16, and 46 up to size 24. So a gigabyte allows 35 million small ones. The program
seldom needs that memory, because it has faster ways to the same answer:

| For | It uses | Which |
|-|-|-|
| A large puzzle | src/descent.stet | goes straight downhill where the search would |
| Any other way to a kink | src/quick_search.stet | stores each order of the rows or columns once, and a diagram as a pair of them |
| Counting a knot's diagrams | src/survey.stet | keeps those that differ only by swaps of columns as one, and counts them without a list |
| A knot with too many | src/rulings.stet | shows from knot theory that there's no kink to find |
| Any other search that will overflow | src/flood.stet | goes through the diagrams without storing them |

The last three work up to size 32, and the survey and the flood use every core. If none applies or
fits, src/search.stet packs the diagrams one by one.

These times are for `solve --brief` with the default memory, on four cores:

| Loop | Time | Peak memory |
|-|-|-|
| Scrambled, size 200 | 0.01 s | 3 MB |
| Scrambled, size 1,000 | 0.04 to 0.13 s | 9 to 25 MB |
| Random corners, sizes 30 to 40 | 0.1 s on average, and at most about 1 s in 260 loops | at most about 140 MB |
| Chains of small knots, sizes 13 to 16 | up to 0.35 s | up to 55 MB |

Four trefoils in a row can have 119,357,062 diagrams. That takes `--memory 8G` to decide, though it
uses only 175 MB, for 1.4 s.

## What's proved

- Every row and column holds exactly two corners in each diagram that's read, printed or moved.
- In the steps that are printed, two lines are only ever swapped if one strand can slide past the
  other, which is when they don't each run past a corner of the other.
- The solver only answers "knotted" after a search in which no diagram was turned away for lack of
  room, or a survey that ran until no family was waiting and gave up on none. A search's table
  never says that it already has a key that it doesn't.

## Checked on every run

- Each move is checked before it's made, and an untangling is replayed from the start before it's
  printed.
- A scrambled puzzle's own answer is replayed to a plain loop before the puzzle is printed.

## Only tested

- That the moves change the right corners and keep the knot, against a plain version and the knot's
  determinant.
- That packing tells diagrams apart, and that the search visits every one within reach, against a
  plain search. That a finished search means a knot is Dynnikov's theorem, which is taken on trust.
- That the faster ways give that search's answers. They have their own forms of a diagram and of a
  swap. So "knotted" rests on tests that they tell diagrams apart, miss no swap and see every kink.
- That rulings and floods only say "Undecided" where the search would. Rulings rest on the theorems
  that src/rulings.stet names. Neither ever decides that a loop is knotted.
- That `solve` finds an answer to each scrambled puzzle. With too little memory it says "Undecided".
- Reading drawings, and the pictures, hints and wording that are printed.
- The bytes that a diagram takes. The whole program's memory was measured by hand.
