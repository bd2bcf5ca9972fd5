# Notes

## Open questions
- May a knot's steps change, so that more memory never slows it? Where a walk finds a kink, a search
  with an eighth of `--memory` still looks for a shorter way, and at 16G that can take 20 s. The
  ticket asks for a verdict in a few seconds, but also for the exact same output, and that search
  decides the steps. I kept the output.

## Rules that must always hold
1. Every row and every column holds exactly two corners.
2. No move passes a strand through another.
3. The steps that I'm shown are legal, and if I'm told that they end in a plain loop, they do.
4. A generated puzzle always untangles to a plain loop.
5. A search that runs out of room never says that my loop is knotted.
6. My loop is called knotted only if no diagram was skipped, or mistaken for another.
7. Millions of diagrams fit in the memory that I allow, and the program stays within it, plus
   README.md's overhead.
8. The same drawing and `--memory` give the same answer on any number of cores.
9. Nothing that I type in `play` passes a strand through another, so I'm told "Untangled" only if my
   moves really did it. Every legal move is accepted.
10. Undo brings back exactly the drawing before that move or slide, and a refused command changes
    nothing.
11. What `moves` prints, played on the same FILE, leads to the same drawing.
12. After a slide, the line is in the place that I named, and all the other lines are in the same
    order as before.
13. One undo takes back one whole slide, and nothing more.
14. A slide that a strand blocks is refused whole. It never goes part of the way, or around the edge.

## Other rules
- Two lines may swap when their strands end on the same line, since neither passes through the other.
- A drawing of several loops is refused, and isn't pulled apart.
- A loop is called knotted once every diagram that shifts and swaps can reach has been covered, and
  none has a kink. That rests on Dynnikov's theorem ("Arc-presentations of links: monotonic
  simplification", 2006), that these moves untangle any unknotted loop without ever making the grid
  larger.
- A drawing can be any size from 2 up. `scramble` makes size 12 unless it's told otherwise, and
  refuses a size above 5000 at once, with exit code 2.
- A puzzle's first line is a comment with the command that makes it again.
- `scramble` tries to leave no kink in view, but can't in the smallest grids, and may not in large ones.
- In a drawing, lines and columns of text with no corners are just spacing, digits are ignored, and X
  and O mean the same. A tab is refused, and so is a `-` where two strands cross.
- An answer needn't be the shortest.
- A knotted or undecided loop is still simplified as far as the search got, and those steps are shown.
  The verdict's size and count are those of where the steps end. Removing a knot's kinks in another
  order can end in a smaller grid.
- `hint` solves the whole puzzle first. Unless there's a move to make toward a plain loop, it prints
  just the verdict. It exits as `solve` does.
- `--memory` counts in powers of 1,024, and limits the search, not the whole program. The puzzle, its
  answer and the overhead that README.md gives come on top. That overhead, with what the allocator
  keeps, is accepted and mustn't grow.
- `--memory` limits the bytes that are used, and not the diagrams that may be counted. Up to size 32,
  a dead end whose diagrams can all be counted within it is "Knotted", with the exact count. A margin
  is kept for tables to grow, but from 16M up, a count that takes a quarter or less is finished.
- A dead end that's counted in under a second with little memory takes a few seconds at most with
  more.
- The search for a kink, and any search above size 32, stops at the number of diagrams that
  `--memory` would hold if each were packed. "Undecided" gives that number, and not how far a count
  got. A count that meets a kink gives no steps to it.
- Before it says "Undecided", the solver tries more random walks, for about a second, and fewer with
  less than 1G. They're only shown if they go all the way to a plain loop.
- No more than 2^32 - 1 diagrams are ever seen or counted. Past that, at any `--memory`, "Undecided"
  gives that number. It only adds "No search can see more" if `--memory` would hold that many packed
  diagrams of the verdict's size. Otherwise it says that more may still find a kink.
- If output can't be written, the exit code is 101, or 141 if its reader has closed the pipe.
- `play` answers each command before it waits for the next. Commands are in lower case, and white
  space is ASCII's. A line with a word too many, or one that isn't UTF-8, isn't a command.
- A refusal is the first of these that applies: not a command, a line that isn't in the grid, a shift
  that's out of range, lines that aren't neighbors, a slide to where the line already is, strands that
  would pass through each other, a strand that's too long, and nothing to undo. A number can have any
  number of digits.
- A slide is one swap for each place, beginning where the line started. Each counts as a move, and
  `moves` lists each, so they're undone one at a time when that list is replayed. A slide of one
  place is worded as that swap.
- The last line and the first aren't neighbors in `play`, and a strand's length is the one in the
  picture, so both take a shift first. A length is written as a count is, as in "1,200 cells". The
  numbers of lines and steps have no commas.
- `hint` and `step` follow the answer that `solve` gives for the picture where I first ask. They keep
  to it while I make its moves, even if it's knotted or undecided. An undo drops it, and so does any
  other move, even one that leads to the same drawing. A refused command doesn't. A slide keeps it
  only if all of its swaps are the answer's next moves, in order. `step` makes just one move.
- In `play`, only `hint`, `step` and the comparison after "Untangled" search. With `--brief`, 100,000
  moves, steps or undos at size 1,000 take seconds, and under 100 MB, apart from those searches.
  Each place of a slide counts as one of those moves. Asking again at the drawing that was last
  solved needs no new search.
- `play` exits with 2 if its commands can't be read.
