#!/bin/sh
# Tests the output and exit codes of the built program, $PROGRAM. It runs in an empty folder.
set -eu

# Runs the program, and checks its exit code and that it printed some text.
check() {
  expected_code=$1
  expected_text=$2
  shift 2
  code=0
  "$PROGRAM" "$@" > out 2>&1 || code=$?
  if [ "$code" != "$expected_code" ] || ! grep -qF -- "$expected_text" out; then
    echo "$*: expected code $expected_code and '$expected_text', but got $code: $(tail -3 out)"
    exit 1
  fi
}

printf '++.\n+.+\n.++\n' > twist
printf 'X..O.\n.X..O\nO.X..\n.O.X.\n..O.X\n' > trefoil
check 0 'Untangled' solve twist
check 3 'Knotted' solve < trefoil
check 4 'Undecided' solve --memory 0 trefoil
check 2 'no such file or folder' solve missing
check 0 'usage' --help
check 2 '--size: has to be at most 5000' scramble --size 5001 --seed 1
