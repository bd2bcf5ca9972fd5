#!/bin/sh
# Measures the peak memory of the built program, $PROGRAM, against --memory. The loops are those
# that came nearest to the limit, or furthest past it, among many thousands.
set -eu
. "$(dirname "$0")/drawing.sh"

if ! env time -f %M -o peak true 2> /dev/null; then
  echo "this needs GNU time" > "$SKIP_FILE"
  exit 0
fi

# What may come on top, in megabytes, on up to four cores: the program itself, scratch space, and
# a few freed pages that the allocator keeps.
allowance=16
export STET_CORES=4

# Takes --memory in megabytes, the verdict that's expected, and optionally a lower limit to meet.
check() {
  limit=${3:-$(($1 + allowance))}
  env time -f %M -o peak "$PROGRAM" solve --brief --memory "$1M" puzzle > out || true
  kilobytes=$(tail -n 1 peak)
  if ! grep -q "^$2" out || [ "$kilobytes" -gt $((limit * 1024)) ]; then
    echo "--memory $1M: expected '$2' within $limit MB, but it took $kilobytes KB: $(tail -n 1 out)"
    exit 1
  fi
}

# The survey gives up, then the quick search does, and the packed search fills all that it may.
draw 35,25 18,13 2,31 12,22 30,6 31,23 10,29 15,24 20,1 11,7 3,28 17,2 13,4 25,8 27,20 22,17 \
  4,30 26,33 21,19 23,21 29,11 1,3 32,14 7,32 16,9 0,12 33,27 34,0 9,15 6,10 28,5 5,16 8,34 \
  24,35 14,26 19,18
for megabytes in 1 4 16 24; do check $megabytes Undecided; done
check 32 Knotted

# The same at size 13, where a packed diagram is smallest.
draw 23,22 13,7 11,10 9,16 5,27 12,20 16,18 3,9 7,4 8,26 25,3 6,17 2,5 18,19 15,25 22,0 26,21 \
  17,14 10,2 21,11 1,13 20,8 19,23 27,24 0,1 14,12 24,15 4,6
for megabytes in 4 16 24; do check $megabytes Undecided; done

# The survey would take 20 MB here if it didn't give up.
draw 44,42 20,21 35,3 21,24 26,45 34,41 22,30 42,15 5,18 4,19 28,10 9,32 16,38 8,13 43,23 \
  37,31 29,14 39,9 7,26 10,11 40,35 33,37 0,2 12,28 24,12 11,34 45,17 17,5 3,16 13,29 2,7 25,44 \
  30,27 1,8 41,6 23,25 14,36 19,43 31,20 15,22 6,39 18,40 36,0 32,4 27,1 38,33
check 1 Undecided 10

# Loops that are simplified many times, with the flood and the quick search side by side.
draw 40,7 50,5 15,49 25,47 46,11 18,33 10,48 49,12 17,38 43,24 28,9 19,30 6,17 9,40 44,34 4,41 \
  34,4 27,25 33,36 14,26 42,15 7,20 21,23 39,3 13,16 47,35 20,8 45,43 23,6 41,42 11,45 16,0 \
  24,18 35,51 5,32 30,28 0,46 26,19 32,22 48,37 3,1 1,10 22,2 37,21 12,39 8,31 29,13 36,27 38,14 \
  51,50 2,44 31,29
for megabytes in 4 8 16; do check $megabytes Undecided; done

draw 0,27 31,43 23,7 29,41 10,29 19,38 1,25 16,18 14,34 15,42 12,22 33,9 36,24 30,20 9,13 8,10 \
  38,1 6,8 11,21 2,0 24,33 43,19 4,31 17,4 41,40 39,37 26,14 5,3 32,28 3,16 27,35 22,32 40,36 \
  42,30 25,23 21,6 20,17 34,39 35,12 28,26 37,11 13,15 7,5 18,2
for megabytes in 16 48; do check $megabytes Undecided; done

# A knot that's too large for the survey and the flood, so that every diagram is stored.
draw $(awk 'BEGIN { for (i = 0; i < 101; i++) print i ^ 3 % 101 "," (i + 37) ^ 3 % 101 }')
for megabytes in 16 256; do check $megabytes Undecided; done

# The quick search fills the memory here, and then the packed search fills it again. Whatever the
# first one freed mustn't be kept on top, since there's more of that the more --memory there is.
draw 8,11 7,39 10,16 4,28 15,27 33,36 24,32 1,35 13,29 0,12 18,21 9,17 20,26 14,38 25,37 3,6 \
  2,34 5,11 23,39 10,22 28,31 19,27 30,36 8,24 7,35 13,16 4,12 15,21 9,33 20,32 1,38 29,37 0,6 \
  18,34 5,17 23,26 14,22 25,31 3,19 2,30
check 160 Undecided
(export STET_MEMORY=$((160 + allowance))M && check 160 Undecided)

# That goes for every command that searches, and for any amount.
seed=1
for command in solve hint play; do
  seed=$((seed * 16807 % 2147483647))
  megabytes=$((40 + seed % 120))
  echo hint | env time -f %M -o peak "$PROGRAM" $command --memory "${megabytes}M" puzzle > out || true
  kilobytes=$(tail -n 1 peak)
  if ! grep -q '^Undecided' out || [ "$kilobytes" -gt $(((megabytes + allowance) * 1024)) ]; then
    echo "$command --memory ${megabytes}M took $kilobytes KB: $(tail -n 1 out)"
    exit 1
  fi
done

# In so little memory, a far larger one is left to the packed search. One diagram has thousands of
# neighbors, and each is 13 KB.
draw $(awk 'BEGIN { for (i = 0; i < 4001; i++) print i ^ 3 % 4001 "," (i + 37) ^ 3 % 4001 }')
check 0.1 Undecided $allowance

# The survey counts 119 million diagrams of four trefoils.
draw 0,3 1,5 2,0 3,1 4,6 5,8 6,2 7,9 8,11 9,4 10,12 11,13 12,7 13,10
for megabytes in 1024 8192; do check $megabytes 'Knotted.* 119,357,062 diagrams' 224; done

# It would take 770 MB to count this knot, so the survey gives up both ways round.
draw 16,25 1,10 6,18 29,21 23,20 0,19 4,17 18,24 20,11 14,5 10,27 24,28 19,14 32,1 26,30 31,12 \
  15,0 28,29 27,13 13,26 22,3 8,15 9,31 11,2 5,22 25,8 21,16 30,9 17,6 12,4 7,32 3,23 2,7
for megabytes in 16 128; do check $megabytes Undecided; done

# Listing this one's symmetric families takes most of the memory.
draw 11,5 9,30 4,8 0,7 18,1 21,2 14,20 23,19 3,29 1,22 28,0 24,31 10,25 13,26 6,12 15,11 27,21 \
  25,14 20,24 16,23 2,17 5,18 30,4 7,3 19,13 17,6 12,16 8,15 26,9 29,10 22,28 31,27
check 16 'Knotted.* 4,709,986 diagrams'
(export STET_MEMORY=$((16 + allowance))M && check 16 'Knotted.* 4,709,986 diagrams')

# A large puzzle, with an answer of a hundred thousand moves.
"$PROGRAM" scramble --size 1000 --seed 10 > puzzle
for megabytes in 1 16; do check $megabytes Untangled; done

# Its picture alone is 9 MB.
env time -f %M -o peak "$PROGRAM" hint --memory 1M puzzle > out
if [ "$(tail -n 1 peak)" -gt $(((1 + allowance) * 1024)) ]; then
  echo "hint --memory 1M took $(tail -n 1 peak) KB"
  exit 1
fi

# A long game outgrows the limit that the allocator is given, and can still search.
draw 0,3 1,5 2,0 3,1 4,6 5,8 6,2 7,9 8,11 9,4 10,12 11,13 12,7 13,10
(yes 'shift rows' | head -n 3000000 && echo hint) | "$PROGRAM" play --brief --memory 4M puzzle \
  | tail -n 2 > out
grep -q '^Undecided' out
grep -q '^Stopped' out
