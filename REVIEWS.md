# Reviews

## 2027-01-09, at 6506de5

I found no wrong answer and no panic, and one input that takes minutes where seconds would do. Times
are for `stet build`'s program on four cores.

### Bug: a long chain of identical knots takes over four minutes

This draws 100 trefoils in a row, at size 500:

```sh
awk -v k=100 'function row(a, b) { printf "%*s+%*s+\n", a, "", b - a - 1, "" }
  BEGIN { for (i = 0; i < 5 * k; i += 5) {
    row(i ? i - 1 : 0, i + 2); row(i + 1, i + 3); row(i + 2, i + 5 < 5 * k ? i + 5 : i + 4)
    row(i, i + 3); row(i + 1, i + 4) } }' > chain
tmp/main solve --brief chain
```

- **What's right:** a verdict in seconds. Four chains of about the same size, with small knots of
  mixed kinds or mixed handedness, each got "Undecided" after 1.1 to 1.3 million diagrams, in 1 to
  2 s and under 170 MB. So did a random loop of size 500, after a million. This chain with `k=50`
  takes under 4 s.
- **What it did:** it took 247 s in one run and 263 s in another, and 1 GB, to say "Undecided: the
  search ran out of room at 401 by 401, after 1,139,853 diagrams." `k=40` took 117 s, and I stopped
  60, 80, 90, 99 and 101 after two minutes or more. With `--memory 128M`, `k=100` takes 32 s.

### For the owner to decide

README.md or NOTES.md names both of these, so I don't count them as bugs. To draw each, run
`. test/drawing.sh` and then its `draw` line, which writes the file `puzzle`.

1. **"No search can see more" can put a user off a loop that more memory decides.** `hint` says it
   of this loop with `--memory` 4M or 16M. With 64M or the default, it says "Knotted" in 2 s. Of 407
   random loops of sizes 30 to 43 that got those words at 4M, 11 ended in a smaller grid at 64M, and
   only this one was decided.

       draw 8,19 24,30 24,31 7,35 4,18 5,36 7,20 3,18 29,31 10,33 6,34 2,19 1,14 9,15 10,35 21,27 \
         23,29 0,27 12,36 2,22 15,23 9,20 11,28 28,32 11,26 6,21 12,32 5,22 4,13 17,26 13,25 1,17 \
         8,25 0,30 16,34 14,33 3,16

2. **A small symmetric knot can take four minutes, where README.md's example takes half of one.**
   `hint` is silent for 237 s on this one of size 24, mostly on one core, and then says "Knotted",
   with 1,377,515,800 diagrams. I stopped five other drawings of it after 100 s, so I can't show
   that seconds would do. Four more symmetric knots took 78 to 120 s, mostly on a busy machine.

       draw 1,23 0,8 13,16 9,15 6,20 3,14 5,11 10,12 6,21 16,22 2,7 5,19 11,13 12,20 1,4 3,21 8,18 \
         2,15 17,23 0,22 9,18 4,10 14,19 7,17

### What I tried

- `play`, against a model of my own: 4,300 games and 250,000 commands, with 7,600 accepted slides of
  several places, mixed with refusals, undos, hints, steps, `moves` and `show`. All agreed.
- `solve` on 7,600 random and symmetric loops up to size 40, with `--memory` from 0 to 16M. Every
  step replayed legally, and 2,400 "Knotted" counts matched a plain search of my own.
- 9,400 scrambled puzzles of sizes 2 to 5000, which all untangled. At size 1,000 the worst of 60 took
  1.6 s and 60 MB on a busy machine, against README.md's 0.13 s and 25 MB.
- Memory on 4,000 loops, with and without `STET_MEMORY`, which stayed within README.md's overhead.
  Most of 1,600 were run again on fewer cores, and gave the same output.
- Torus knots, lattices, chains of knots, chains of puzzles, and random loops up to size 2000.
- 1,500 stretched drawings, their pictures read back, and 1,400 with one crossing turned over.
- Odd numbers and text in commands and options, a drawing cut short or given twice, a link, a file
  emptied during play, the program's output as its input, and closed or full streams.

## 2027-01-09, a second look, at 32e4417

I found no wrong answer and no panic, and one loop that takes more memory than README.md allows. The
code hasn't changed since the review above, so its bug stands. Times are for `stet build`'s program
on four cores. Each `draw` line needs `. test/drawing.sh` first, and writes the file `puzzle`.

### Bug: a knot of size 16 goes up to 155 MB over `--memory`, where 80 MB is allowed

```sh
draw 8,5 15,13 10,14 11,0 9,15 3,1 4,2 7,3 1,6 13,4 2,7 5,10 0,9 12,8 14,11 6,12
env time -f '%M KB' tmp/main hint --memory 2G puzzle
```

This is where a random loop of size 35 ends up. The default memory leaves it "Undecided" and advises
more, so 2G is what a user would try next. A run takes two to three minutes.

- **What's right:** a peak of at most about 2,128 MB. README.md allows 16 MB on top of `--memory`,
  and about 64 MB that the allocator keeps. NOTES.md says that this overhead "mustn't grow".
- **What it did:** three runs each peaked at about 2,150 MB, which is 102 MB over, and at 2,146 MB
  on one core. `--memory 1960M` peaked at 2,115 MB, which is 155 MB over. 1980M was 144 MB over,
  2020M was 120 MB over, and 2100M was 70 MB over.
- **Where it didn't:** every amount that I tried from 128M to 1945M, and from 2200M to 8G, was within
  the allowance. So were 1980M and 2G with `STET_MEMORY` set 16M higher.

### For the owner to decide

README.md or NOTES.md allows each of these, so I don't count them as bugs.

1. **A loop that does untangle can stay "Undecided" at 16G, though one shift gets it solved at
   once.** `hint` says "More --memory may settle it" of this one at 1G, 4G and 16G, where it takes
   36 s. After `shift rows` in `play`, the default memory untangles it, in 0.2 s. That hint is "can
   be made a kink in 15,219 moves", though another shift has a whole answer of 1,288. Of 25 shifted
   drawings, 21 were solved. I came to it from long, well mixed braids of three strands that cancel
   out. No puzzle of `scramble`'s did this.

       draw 45,1 37,7 35,6 30,28 29,26 27,25 38,3 24,33 26,5 28,24 25,34 33,35 6,37 9,30 18,11 \
         7,32 39,50 41,8 5,22 34,13 32,41 3,44 8,15 13,16 31,27 40,38 46,39 47,51 12,23 1,49 14,17 \
         36,4 22,42 4,40 15,36 16,14 17,43 42,2 11,29 50,20 49,0 48,10 51,19 0,48 21,18 20,12 \
         19,21 23,9 10,31 2,45 43,46 44,47

2. **"No search can see more" misleads at the default memory too,** and not just at the 4M and 16M
   of the review above. `hint` says it of this loop in 0.4 s. With `--memory 16G` it says "Knotted"
   in 20 s, and the default says so of its mirror image in 0.4 s.

       draw 8,21 13,3 23,28 24,5 4,23 5,1 0,7 20,2 22,26 14,25 21,0 27,24 12,16 15,22 26,20 18,13 \
         17,12 19,9 3,14 16,4 11,18 6,17 1,15 25,8 28,19 7,27 2,10 9,11 10,6

3. **A small knot can be slow, and more memory can make it slower.** The bug's knot takes 60 to 80 s
   and 940 MB to be "Undecided" at the default memory, where the worst random loop in README.md's
   table takes 24 s and 740 MB. At 8G it's "Knotted" in 166 s, and I can't show that seconds would
   do. This one gets the same verdict and count in 0.9 s at 128M, 7 s at 1G, and 30 s at 16G:

       draw 12,4 21,5 22,19 9,11 7,20 19,0 6,21 14,10 4,13 17,12 0,14 20,8 2,7 3,9 5,2 11,1 8,15 \
         10,3 13,16 15,17 18,6 16,22 1,18

### What I tried

- About 1,900 loops that untangle but don't come from `scramble`, up to size 1,800: ribbons, doubled
  ribbons, braids that cancel, and chains of one puzzle. None was called knotted. For about 60 of
  them, I replayed the steps and checked each hint's strand and count. Also puzzles with a trefoil
  tied in, or with a few illegal swaps.
- Counts that are too large to list: 210 dead ends, each also flipped, mirrored and upside down after
  random swaps. The counts agreed wherever the steps ended at the same size.
- The exact byte of `--memory` at which each of 53 knots becomes "Knotted". Both sides of it gave the
  same output on 1, 2, 4 and 16 cores, and more memory never lost the verdict.
- Large amounts of memory: 140 dead ends at 8G, a few at 16G, and small loops at up to 2^63 - 1.
- Over 40,000 scrambles of sizes 20 to 900, which all untangled, and negative and extreme seeds,
  whose first lines made the same puzzles again.
- Torus knots of sizes 33,001 and 66,001, `play` on a terminal with an arrow key and Ctrl-D, a
  command of 300 MB, `/dev/stdin` and a folder as FILE, UTF-16, and lines that end in CR alone.
