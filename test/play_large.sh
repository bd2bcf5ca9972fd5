#!/bin/sh
# Plays 100,000 commands at size 1,000. Each game has to take under 100 MB. It takes about a second,
# and the time limit leaves room for a busy machine.
. "$(dirname "$0")/helpers.sh"
needs_gnu_time

# Takes a count, and the lines to repeat that often.
repeat() {
  count=$1
  shift
  yes "$(printf '%s\n' "$@")" | head -n $((count * $#))
}

# Plays the file commands. Takes what `expect_end` does.
play() {
  measure timeout 60 "$PROGRAM" play --brief puzzle < commands
  expect_end "$1" "$2"
  expect_peak 96999
}

# Only a picture's lines begin with a space.
picture_shown() { grep '^ ' out; }

expect_picture() { picture_shown | cmp -s - "$1" || fail "the picture in the file $1"; }

# Expects that the moves which the last game listed lead to the picture that it showed. Takes the
# last line.
expect_replay() {
  picture_shown > reached
  { grep '^[a-z]' out; echo show; } > commands
  play 5 "$1"
  expect_picture reached
}

draw_scrambled 1000 1
sed 1d puzzle > picture

# Moves, and then undoing them all.
{ repeat 50000 'shift rows 7' 'shift columns 999'; repeat 100000 undo; echo show; } > commands
play 5 'Stopped at 1000 by 1000 after 0 moves.'
expect_line 'Undone: step 100000\.'
expect_picture picture

# Steps alone are solve's steps.
repeat 100000 step > commands
"$PROGRAM" solve --brief puzzle | grep -v '^Hint' > solved
answer=$(grep -c '^Step' solved)
play 0 'The solver takes'
sed '$d' out | cmp -s - solved || fail "solve's steps"

# All but the last step, and then back to the start, again and again.
for _ in $(seq $((100000 / answer + 1))); do
  repeat $((answer - 1)) step
  repeat $((answer - 1)) undo
done > commands
echo show >> commands
play 5 'Stopped at 1000 by 1000 after 0 moves.'
expect_picture picture

# A step that's undone at once mustn't cost a search each time.
repeat 50000 step undo > commands
play 5 'Stopped at 1000 by 1000 after 0 moves.'

# What moves prints leads to the same drawing.
{ repeat 1000 step; repeat 49500 'shift r' 'shift c 3'; echo moves; echo show; } > commands
play 5 'Stopped at .* after 100,000 moves.'
expect_replay 'Stopped at .* after 100,000 moves.'

# A knot's verdict is only worked out once. This is a trefoil with a long tail of kinks.
draw 0,3 1,4 0,2 1,3 2,5 $(seq 5 998 | awk '{ print $1 "," $1 + 1 }') 4,999
repeat 100000 step > commands
play 5 'Stopped at 1000 by 1000 after 0 moves.'
[ "$(grep -c '^Knotted' out)" = 100000 ] || fail 'a verdict for each step'

# Each place of a slide is a move. In a staircase, any row can pass any other.
draw $(seq 0 998 | awk '{ print $1 "," $1 + 1 }') 999,0
echo show > commands
play 5 'Stopped at 1000 by 1000 after 0 moves.'
picture_shown > picture
{ repeat 50 'slide r 1 1000' 'slide r 1000 1'; repeat 100 undo; echo show; } > commands
play 5 'Stopped at 1000 by 1000 after 0 moves.'
expect_line 'Steps 98902 to 99900\. Slide row 1000 to row 1\.$'
expect_line 'Undone: steps 98902 to 99900\.$'
expect_picture picture

# Many short slides, and what moves prints for them.
{ repeat 25000 'slide r 1 3' 'slide r 500 498'; echo moves; echo show; } > commands
play 5 'Stopped at 1000 by 1000 after 100,000 moves.'
expect_replay 'Stopped at 1000 by 1000 after 100,000 moves.'
