#!/bin/sh
# Plays 100,000 commands at size 1,000 on the built program, $PROGRAM. Each game has to take under
# 100 MB. It takes about a second, and the time limit leaves room for a busy machine.
set -eu
. "$(dirname "$0")/drawing.sh"

if ! env time -f %M -o peak true 2> /dev/null; then
  echo "this needs GNU time" > "$SKIP_FILE"
  exit 0
fi

# Takes a count, and the lines to repeat that often.
repeat() {
  count=$1
  shift
  yes "$(printf '%s\n' "$@")" | head -n $((count * $#))
}

# Plays the file commands. Takes the exit code and the start of the last line that are expected.
check() {
  code=0
  env time -f %M -o peak timeout 60 "$PROGRAM" play --brief puzzle < commands > out || code=$?
  kilobytes=$(tail -n 1 peak)
  if [ "$code" != "$1" ] || ! tail -n 1 out | grep -q "^$2" || [ "$kilobytes" -ge 97000 ]; then
    echo "expected '$2' and code $1, but got $code in $kilobytes KB: $(tail -n 1 out)"
    exit 1
  fi
}

"$PROGRAM" scramble --size 1000 --seed 1 > puzzle
sed 1d puzzle > picture
picture_shown() { grep '^ ' out | cmp - "$1"; }

# Moves, and then undoing them all.
{ repeat 50000 'shift rows 7' 'shift columns 999'; repeat 100000 undo; echo show; } > commands
check 5 'Stopped at 1000 by 1000 after 0 moves.'
grep -q '^Undone: step 100000\.' out
picture_shown picture

# Steps alone are solve's steps.
repeat 100000 step > commands
"$PROGRAM" solve --brief puzzle | grep -v '^Hint' > solved
answer=$(grep -c '^Step' solved)
check 0 'The solver takes'
sed '$d' out | cmp - solved

# All but the last step, and then back to the start, again and again.
for _ in $(seq $((100000 / answer + 1))); do
  repeat $((answer - 1)) step
  repeat $((answer - 1)) undo
done > commands
echo show >> commands
check 5 'Stopped at 1000 by 1000 after 0 moves.'
picture_shown picture

# A step that's undone at once mustn't cost a search each time.
repeat 50000 step undo > commands
check 5 'Stopped at 1000 by 1000 after 0 moves.'

# What moves prints leads to the same drawing.
{ repeat 1000 step; repeat 49500 'shift r' 'shift c 3'; echo moves; echo show; } > commands
check 5 'Stopped at .* after 100,000 moves.'
grep '^ ' out > reached
{ grep '^[a-z]' out; echo show; } > commands
check 5 'Stopped at .* after 100,000 moves.'
picture_shown reached

# A knot's verdict is only worked out once. This is a trefoil with a long tail of kinks.
draw 0,3 1,4 0,2 1,3 2,5 $(seq 5 998 | awk '{ print $1 "," $1 + 1 }') 4,999
repeat 100000 step > commands
check 5 'Stopped at 1000 by 1000 after 0 moves.'
[ "$(grep -c '^Knotted' out)" = 100000 ]

# Each place of a slide is a move. In a staircase, any row can pass any other.
draw $(seq 0 998 | awk '{ print $1 "," $1 + 1 }') 999,0
echo show > commands
check 5 'Stopped at 1000 by 1000 after 0 moves.'
grep '^ ' out > picture
{ repeat 50 'slide r 1 1000' 'slide r 1000 1'; repeat 100 undo; echo show; } > commands
check 5 'Stopped at 1000 by 1000 after 0 moves.'
grep -q '^Steps 98902 to 99900\. Slide row 1000 to row 1\.$' out
grep -q '^Undone: steps 98902 to 99900\.$' out
picture_shown picture

# Many short slides, and what moves prints for them.
{ repeat 25000 'slide r 1 3' 'slide r 500 498'; echo moves; echo show; } > commands
check 5 'Stopped at 1000 by 1000 after 100,000 moves.'
grep '^ ' out > reached
{ grep '^[a-z]' out; echo show; } > commands
check 5 'Stopped at 1000 by 1000 after 100,000 moves.'
picture_shown reached
