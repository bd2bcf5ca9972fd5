# Untangle the Grid Loop

`untangle` is a command for people who like puzzles. It makes a tangled loop of yarn, shows you how
to untangle one, or lets you try it yourself. It can also tell you that a loop is really a knot.

The loop is drawn on a square grid, with two corners in every row and every column. A *strand* joins
the two corners of a row or a column, and vertical strands always pass over horizontal ones. The aim
is to get down to a plain 2 by 2 loop, with three moves:

- **Shift** the last row or column around to the other side.
- **Swap** two neighboring rows or columns, unless their strands' ends alternate, which would pass
  one strand through the other.
- **Remove a kink,** which is a strand one cell long. That makes the grid smaller.

## Making a puzzle

Build the program with `stet build -o untangle`, and ask it for a scrambled loop:

```
$ ./untangle scramble --size 4 --seed 1 > puzzle.txt
$ cat puzzle.txt
# untangle scramble --size 4 --seed 1
   1 2 3 4
 1 · ┌───┐
 2 ┌─│─┐ │
 3 └─│─│─┘
 4 · └─┘ ·
```

Every scrambled puzzle can be untangled. Its size is 12 unless you choose another, and the same size
and seed always give the same puzzle.

You can also draw a loop of your own. Mark its corners with `+`, `*`, `X` or `O`, and fill the rest
with spaces or dots. You can draw the strands with `-` and `|`, and `#` starts a comment. Any
picture that the program prints can be read back too.

## Solving a puzzle

`solve` prints every step, with hints and a picture of the loop before each move. `--brief` leaves
out the pictures. The answer isn't always the shortest one.

```
$ ./untangle solve --brief puzzle.txt
Step 1. Remove the kink in column 1, joining rows 2 and 3: its strand is one cell long.
Step 2. Remove the kink in column 2, joining rows 2 and 3: its strand is one cell long.
Untangled: it's a plain loop after 2 moves.
```

`hint` only points at the strand to work on next:

```
$ ./untangle hint puzzle.txt
   1 2 3 4
 1 · ┌───┐
 2 ┌─│─┐ │
 3 └─│─│─┘
 4 · └─┘ ·
   ↑

Hint: there's a kink in column 1.
```

Both read standard input if you name no file. This drawing is a trefoil knot, so it won't untangle:

```
$ printf '%s\n' +--+. '|+-|+' '+|+||' '.+|+|' ..+-+ | ./untangle solve --brief
Knotted: the search reached a dead end at 5 by 5, where shifts and swaps lead to 1 diagram, and no kink.
```

A *diagram* is one way for the loop to lie on the grid, and drawings that differ only by shifts
count as the same one. When no kink is in view, the solver searches the diagrams that swaps lead to.
It ends with one of three verdicts, which the exit code also gives.

| Exit code | Meaning |
|-|-|
| 0 | Untangled: the steps end in a plain loop. |
| 2 | The drawing or the command line is wrong. |
| 3 | Knotted: every diagram that shifts and swaps lead to was seen, and none has a kink. |
| 4 | Undecided: the search ran out of room. More `--memory` may help. |
| 5 | You stopped playing before the loop was untangled. |

## Playing a puzzle

`./untangle play FILE` prints the picture, and then answers the commands that you type, one per
line. It takes `--memory` as `solve` does, and `--brief` leaves out every picture but `show`'s. In
this game, what was typed is marked with `>`:

```
$ ./untangle play --brief puzzle.txt
> show
   1 2 3 4
 1 · ┌───┐
 2 ┌─│─┐ │
 3 └─│─│─┘
 4 · └─┘ ·

> swap rows 1 2
Refused: those strands would pass through each other.
> shift rows
Step 1. Shift the last row around to the top: the grid wraps around.
> undo
Undone: step 1.
> hint
Hint: there's a kink in column 1.
> remove column 1
Step 1. Remove the kink in column 1, joining rows 2 and 3: its strand is one cell long.
> remove r 3
Step 2. Remove the kink in row 3, joining columns 1 and 2: its strand is one cell long.
Untangled: it's a plain loop after 2 moves.
The solver takes 2 moves.
```

| Command | What it does |
|-|-|
| `swap rows 3 4` | Swaps two neighboring rows. |
| `slide row 2 6` | Takes row 2 out and puts it back as row 6, and the rows between close up. |
| `shift rows 2` | Brings the last two rows around, or just one if there's no number. |
| `remove row 3` | Removes that row's kink. |
| `undo` | Takes back the last move that stands, or the whole of a slide. |
| `hint`, `step` | Points at the strand to work on next, or makes the solver's next move. |
| `moves` | Prints the moves that stand, as commands that you can replay later. |
| `show`, `help`, `quit` | Prints the picture, lists the commands, or stops. |

Each move takes columns too. `row`, `rows` and `r` mean the same, as do `column`, `columns` and `c`,
and `#` starts a comment.

A slide goes either way, and is one swap for each place: that's how it's counted, and how `moves`
lists it. If any of those swaps would pass a strand through another, the whole slide is refused.

`hint` and `step` follow `solve`'s answer for the drawing where you first ask, for as long as you
make its moves. After any other move or an undo, they start again from the drawing that you then
have. If the loop is knotted or undecided, they print just the verdict, and you can play on.

## Limits

**Size.** `scramble` makes sizes from 2 to 5000, and refuses any other at once. A drawing that you
enter can be any size from 2 up.

**How far a search goes.** `--memory` is 1G by default, and counts in powers of 1,024.

- The search for a kink sees as many diagrams as `--memory` holds when each is packed as two
  permutations. That takes 30 bytes up to size 16, and 46 up to size 24, so a gigabyte allows 35
  million small ones.
- Up to size 32, the program can also count a knot's diagrams without storing each one, which can
  take it to billions. If the count fits in `--memory`, the verdict is "Knotted", with the exact
  number. It keeps a margin for its tables to grow, but from 16M up, it finishes any count that
  takes a quarter of the memory or less.
- No more than 4,294,967,295 diagrams are ever seen or counted. Past that, the verdict is
  "Undecided", with that number. More memory can still find a kink in such a loop, until `--memory`
  holds that many packed diagrams, which takes 120G or more. Only then does the verdict say that no
  search can see more.
- A loop that untangles can still be "Undecided", even with plenty of memory, because the last
  things that the solver tries are random walks. A shift may help, since it sends them another way:
  in `play`, type `shift rows`, and then `hint`.

**Memory on top of `--memory`.** The option limits the search, and not the whole program.

- Allow 16 MB for the program's code and scratch space on four cores, and about 2 MB for each
  further core.
- The allocator may keep up to about 64 MB that a search has freed. It's told the limit, and gives
  that back as the program nears it.
- The puzzle and its answer come on top too. An answer takes about 15 MB for each million moves, and
  a random loop of size 1,000 can have ten million.
- `scramble` keeps every move that it makes, to check its puzzle. That takes about 30 MB at size
  1,000, and 570 MB at size 5000.

**Time.** There's no limit on how long a verdict takes, and even a small knot can take minutes.

- A count that takes under a second with little memory takes a few seconds at most with more.
- More memory can make a knot's steps slower to find, because the searches for the kinks on the way
  look longer for shorter steps. At 16G, that added from 3 to 20 s to about one in a hundred quick
  knots.
- Each time that `hint` or `step` starts again from a new drawing in `play`, it takes the time and
  memory that `solve` would. So may the comparison after "Untangled".

## Timings

These are for `solve --brief` with the default memory, on four cores:

| Loop | Time | Peak memory |
|-|-|-|
| Scrambled, size 200 | 0.01 s | 3 MB |
| Scrambled, size 1,000 | 0.04 to 0.13 s | 9 to 25 MB |
| Random corners, sizes 30 to 40 | mostly under 0.1 s, 0.7 s on average, and at most 24 s in 260 loops | at most about 740 MB |
| Four trefoils in a row, with 119,357,062 diagrams | 2 s | 175 MB |
| A chain of small knots, size 16, with 196 million diagrams | 3 s | 220 MB |
| A chain of up to 101 trefoils, which is "Undecided" from five on | 8 s for 100, and at most about 20 s | up to 1 GB |

A symmetric knot is slower, since some of its diagrams have to be listed one by one. One of size 32,
with 1.5 billion diagrams, takes half a minute, and one of size 24 takes three minutes. Another
knot, of size 16, takes a minute to be "Undecided".

`scramble` takes 8 s at size 5000. `play --brief` takes under a second and at most about 30 MB for
100,000 moves, steps or undos on a scrambled puzzle of size 1,000, where each place of a slide
counts as a move.

## How the solver works

You don't need this section to use the program, but the later ones use its names.

src/solver.stet removes one kink after another. To uncover the next, it can always use the *packed
search* in src/search.stet, which stores the diagrams one by one. If that drowns, it takes the
random walks in src/wander.stet. But it seldom needs all of `--memory`, because five faster ways
either give the packed search's answer or decline:

| Name | File | What it does |
|-|-|-|
| The descent | src/descent.stet | In a large puzzle, it keeps making the swap that shortens the strands most, where the search would. |
| The quick search | src/quick_search.stet | It stores each order of the rows or columns once, and a diagram as a pair of them. |
| The survey | src/survey.stet | It counts a knot's diagrams by *families*, each of which holds all those that differ only by swaps of columns. |
| Rulings | src/rulings.stet | They show from knot theory that a knot with too many diagrams has no kink to find. |
| The flood | src/flood.stet | It shows that a search will run out of room, by going through the diagrams without storing them. |

The last three work up to size 32, and the survey and the flood use every core. At those sizes, the
survey comes before any search that fills `--memory`.

## What's proved

A proof covers every input, where a test only covers those that it tries. src/reach.stet says what
the moves are, and what it is for a loop to be stuck. It doesn't use the code that makes the moves,
and is the place to check that the claims mean what they should.

These are proved of the loop and its moves:

- Every row and column holds exactly two corners in each diagram that's read, made or moved. That
  it's the one in your drawing, and that a picture shows it, is only tested.
- Two lines may swap only if one strand can slide past the other, which is when their ends don't
  alternate. A shift, a swap and a kink's removal each move just the corners that they should.
- `scramble` never starts on a puzzle above size 5000.

These are proved of the solver:

- Its steps are legal, and if it answers "Untangled", they end in a plain loop.
- If it answers "Knotted", no moves at all make the loop where its steps end any smaller. This holds
  for any size and any `--memory`, and whichever search gave the answer. So it never rests on a
  search that ran out of room, skipped a diagram, missed a kink or took one diagram for another.
  Other steps from the start may end in a smaller grid.
- Two diagrams are only stored as one if shifts and legal swaps turn one into the other.
- The packed search keeps its diagrams within `--memory`, but for 4 bytes and some scratch space:
  64 KB, or one diagram if that's larger. This leaves out what the allocator adds. The memory of the
  faster searches, and of the whole program, is only tested.
- The quick search's shortcuts and the flood apply the swap rule rightly to the strands that they're
  given. That those are the right strands is only tested, but neither can decide by itself that a
  loop is knotted.

A solver that always answered "Undecided" would meet these claims, so that it decides is only
tested.

These are proved of `play`:

- The moves that stand are legal, and lead from the puzzle to the drawing that you have, whatever
  was undone. A game only ends in "Untangled" if that drawing is a plain loop.
- A refused command changes nothing.
- The check on a move passes every legal one and no other, and gives the move that was named.
- The check on a slide passes it just when its two places differ and are in the grid, and the line's
  strand can pass each one on the way. Each of its swaps is then legal in its turn.
- After a slide, the line is in the place that was named, the other lines are in the same order as
  before, and there's one more move for each place.
- An undo takes back just the last move, or the whole of the last slide, and brings back exactly the
  drawing before it.

The last four are proved of the code that checks, slides and undoes. That each command you type is
read rightly and reaches that code is only tested, for slides and undos as for single moves. So are
which refusal you get, and that what `moves` prints is read back as the same moves.

## What's checked on every run

The proofs rely on these checks, so a fault here would stop the program or slow it down, and not
give a wrong answer.

- Each move is checked before it's made, which is why the steps are legal whatever the verdict. An
  untangling is also replayed from the start before it's printed.
- A scrambled puzzle's own answer is replayed to a plain loop before the puzzle is printed.
- In a grid of up to size 32, the quick search passes over swaps that it takes to be needless. If it
  then finds no kink, it searches again without doing so, and has to get the same count.
- When the survey has to work out a member of a new family, it checks that member. If that failed,
  it would leave the loop to the searches.

## What's taken on trust

- A loop that no moves make smaller is truly knotted. That is Dynnikov's theorem ("Arc-presentations
  of links: monotonic simplification", 2006), which says that these moves untangle any unknotted
  loop without ever making the grid larger.
- Rulings rest on the theorems that src/rulings.stet names. They only ever say "Undecided".

## What's only tested

- The moves keep the knot. The tests compare the knot's determinant before and after them.
- The number of diagrams in a verdict is right, with none counted twice, and so is the point at
  which a search runs out of room.
- The faster ways give the packed search's answers, and it gives a plain search's.
  checks/at_scale.stet compares the survey and the quick search with it at each size from 7 to 32,
  and on four knots of sizes 20 to 32 that have over a million diagrams each.
- A count that takes a quarter of the memory is finished. test/quarter.sh measures that on drawn
  knots. The counts that are too large to list have nothing else to be compared with.
- Rulings and the flood only say "Undecided" where the search would.
- `solve` finds an answer to each scrambled puzzle, though with too little memory it says
  "Undecided". test/shifted.sh also tries one much harder loop, in hundreds of drawings.
- Drawings are read rightly, and the pictures, hints, wording and exit codes are true to the answer.
- `play` carries out each command, and its hints and steps follow `solve`'s answer.
  src/session.tests compares it with a plain list of pictures, and test/play_large.sh measures its
  time and memory.
- The whole program stays within `--memory` and the overhead above. test/memory.sh measures it on
  the worst loops that were found, and slow/memory.sh does so with 2G. The faster ways only estimate
  what they take.
- Verdicts come in good time. test/chains.sh times chains of identical knots, and
  test/more_memory.sh times quick counts with far more memory than they need.
- The answer is the same on any number of cores, which test/cores.sh tries.

`stet prove --thorough` proves the claims, and `stet test --thorough --scripts` runs all the tests
but slow/'s in a few minutes. Without `--thorough`, the scripts get a build that isn't optimized,
and take several minutes. The scripts share test/helpers.sh, and their loops are in test/loops.sh.
