# Reviews

## 2027-01-09, at 6506de5

I found no wrong answer and no panic, and one input that takes minutes where seconds would do. Times
are for `stet build`'s program on four cores.

### Bug: a long chain of identical knots takes over four minutes

This draws 100 trefoils in a row, at size 500:

```sh
awk -v k=100 'function row(a, b) { printf "%*s+%*s+\n", a, "", b - a - 1, "" }
  BEGIN { for (i = 0; i < 5 * k; i += 5) {
    row(i ? i - 1 : 0, i + 2); row(i + 1, i + 3); row(i + 2, i + 5 < 5 * k ? i + 5 : i + 4)
    row(i, i + 3); row(i + 1, i + 4) } }' > chain
tmp/main solve --brief chain
```

- **What's right:** a verdict in seconds. Four chains of about the same size, with small knots of
  mixed kinds or mixed handedness, each got "Undecided" after 1.1 to 1.3 million diagrams, in 1 to
  2 s and under 170 MB. So did a random loop of size 500, after a million. This chain with `k=50`
  takes under 4 s.
- **What it did:** it took 247 s in one run and 263 s in another, and 1 GB, to say "Undecided: the
  search ran out of room at 401 by 401, after 1,139,853 diagrams." `k=40` took 117 s, and I stopped
  60, 80, 90, 99 and 101 after two minutes or more. With `--memory 128M`, `k=100` takes 32 s.

### For the owner to decide

README.md or NOTES.md names both of these, so I don't count them as bugs. To draw each, run
`. test/drawing.sh` and then its `draw` line, which writes the file `puzzle`.

1. **"No search can see more" can put a user off a loop that more memory decides.** `hint` says it
   of this loop with `--memory` 4M or 16M. With 64M or the default, it says "Knotted" in 2 s. Of 407
   random loops of sizes 30 to 43 that got those words at 4M, 11 ended in a smaller grid at 64M, and
   only this one was decided.

       draw 8,19 24,30 24,31 7,35 4,18 5,36 7,20 3,18 29,31 10,33 6,34 2,19 1,14 9,15 10,35 21,27 \
         23,29 0,27 12,36 2,22 15,23 9,20 11,28 28,32 11,26 6,21 12,32 5,22 4,13 17,26 13,25 1,17 \
         8,25 0,30 16,34 14,33 3,16

2. **A small symmetric knot can take four minutes, where README.md's example takes half of one.**
   `hint` is silent for 237 s on this one of size 24, mostly on one core, and then says "Knotted",
   with 1,377,515,800 diagrams. I stopped five other drawings of it after 100 s, so I can't show
   that seconds would do. Four more symmetric knots took 78 to 120 s, mostly on a busy machine.

       draw 1,23 0,8 13,16 9,15 6,20 3,14 5,11 10,12 6,21 16,22 2,7 5,19 11,13 12,20 1,4 3,21 8,18 \
         2,15 17,23 0,22 9,18 4,10 14,19 7,17

### What I tried

- `play`, against a model of my own: 4,300 games and 250,000 commands, with 7,600 accepted slides of
  several places, mixed with refusals, undos, hints, steps, `moves` and `show`. All agreed.
- `solve` on 7,600 random and symmetric loops up to size 40, with `--memory` from 0 to 16M. Every
  step replayed legally, and 2,400 "Knotted" counts matched a plain search of my own.
- 9,400 scrambled puzzles of sizes 2 to 5000, which all untangled. At size 1,000 the worst of 60 took
  1.6 s and 60 MB on a busy machine, against README.md's 0.13 s and 25 MB.
- Memory on 4,000 loops, with and without `STET_MEMORY`, which stayed within README.md's overhead.
  Most of 1,600 were run again on fewer cores, and gave the same output.
- Torus knots, lattices, chains of knots, chains of puzzles, and random loops up to size 2000.
- 1,500 stretched drawings, their pictures read back, and 1,400 with one crossing turned over.
- Odd numbers and text in commands and options, a drawing cut short or given twice, a link, a file
  emptied during play, the program's output as its input, and closed or full streams.
