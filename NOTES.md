# Notes

## Rules that must always hold
1. Every row and every column holds exactly two corners.
2. No move passes a strand through another, whether the solver makes it or I type it in `play`.
   Every legal move that I type is accepted.
3. The steps that I'm shown are legal. I'm told "Untangled" only if those steps, or my own moves in
   `play`, really end in a plain loop.
4. A generated puzzle always untangles to a plain loop.
5. My loop is called knotted only if no diagram was skipped, or mistaken for another. So a search
   that runs out of room never says that it is.
6. Millions of diagrams fit in the memory that I allow, and the program stays within it, plus my
   puzzle, its answer and README.md's overhead. That overhead mustn't grow.
7. The same drawing and `--memory` give the same answer on any number of cores.
8. One undo takes back one move or one whole slide, and brings back exactly the drawing before it.
9. A refused command changes nothing. So a slide that a strand blocks never goes part of the way, or
   around the edge.
10. After a slide, the line is in the place that I named, and all the other lines are in the same
    order as before.
11. What `moves` prints, played on the same FILE, leads to the same drawing.

## Other rules

### Drawings and puzzles
- Two lines may swap when their strands end on the same line, since neither passes through the
  other.
- A drawing of several loops is refused, and isn't pulled apart.
- In a drawing, lines and columns of text with no corners are just spacing, digits are ignored, and
  X and O mean the same. A tab is refused, and so is a `-` where two strands cross.
- A puzzle's first line is a comment with the command that makes it again.
- `scramble` tries to leave no kink in view, but can't in the smallest grids, and may not in large
  ones.

### Solving
- A knotted or undecided loop is still simplified as far as the search got, and those steps are
  shown. The verdict's size and count are those of where the steps end.
- `hint` solves the whole puzzle first. Unless there's a move to make toward a plain loop, it prints
  just the verdict. It exits as `solve` does.
- When `--memory` runs out, "Undecided" gives the number of packed diagrams that it holds, and not
  how far an unfinished count got. A count that meets a kink gives no steps to it.
- The random walks that come before "Undecided" take about a second, and there are fewer of them
  with less than 1G. They're only shown if they go all the way to a plain loop.
- If output can't be written, the exit code is 101, or 141 if its reader has closed the pipe.

### Playing
- `play` answers each command before it waits for the next, and exits with 2 if its commands can't
  be read.
- Commands are in lower case, and white space is ASCII's. A line with a word too many, or one that
  isn't UTF-8, isn't a command. A number can have any number of digits.
- A refusal is the first of these that applies: not a command, a line that isn't in the grid, a
  shift that's out of range, lines that aren't neighbors, a slide to where the line already is,
  strands that would pass through each other, a strand that's too long, and nothing to undo.
- The last line and the first aren't neighbors in `play`, and a strand's length is the one in the
  picture, so both take a shift first.
- A length is written as a count is, as in "1,200 cells". The numbers of lines and steps have no
  commas.
- A slide's swaps begin where the line started. When what `moves` prints is replayed, they're undone
  one at a time. A slide of one place is worded as that swap.
- `hint` and `step` keep to an answer while I make its moves, even if it's knotted or undecided. Any
  other move drops it, even one that leads to the same drawing, but a refused command doesn't. A
  slide keeps it only if all of its swaps are the answer's next moves, in order.
- Only `hint`, `step` and the comparison after "Untangled" search, and asking again at the drawing
  that was last solved needs no new search. Apart from those searches, 100,000 moves, steps or undos
  at size 1,000 have to take seconds, and under 100 MB, with `--brief`.
