#!/bin/sh
# Measures the peak memory of the built program, $PROGRAM, with gigabytes of --memory, where
# test/memory.sh can't wait. Run it by hand in an empty folder. It takes about five minutes.
set -eu
. "$(dirname "$0")/../test/drawing.sh"

# What README.md allows on top, in megabytes, on four cores.
allowance=80
export STET_CORES=4

# The quick search fills the memory, and then the packed search and the survey each fill it again.
draw 8,5 15,13 10,14 11,0 9,15 3,1 4,2 7,3 1,6 13,4 2,7 5,10 0,9 12,8 14,11 6,12
for megabytes in 1960 2048; do
  env time -f %M -o peak "$PROGRAM" solve --brief --memory "${megabytes}M" puzzle > out || true
  kilobytes=$(tail -n 1 peak)
  if ! grep -q '^Undecided' out || [ "$kilobytes" -gt $(((megabytes + allowance) * 1024)) ]; then
    echo "--memory ${megabytes}M took $kilobytes KB: $(tail -n 1 out)"
    exit 1
  fi
done
