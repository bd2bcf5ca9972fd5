#!/bin/sh
# Tests that the built program reads real files and streams, and exits with the right codes.
. "$(dirname "$0")/helpers.sh"

printf '++.\n+.+\n.++\n' > twist
printf 'X..O.\n.X..O\nO.X..\n.O.X.\n..O.X\n' > trefoil

run "$PROGRAM" solve twist
expect_end 0 Untangled

run "$PROGRAM" solve < trefoil
expect_end 3 Knotted

run "$PROGRAM" solve --memory 0 trefoil
expect_end 4 Undecided

run "$PROGRAM" --help
expect_code 0
expect_line usage

run "$PROGRAM" solve missing
expect_code 2
expect_error 'no such file or folder'

run "$PROGRAM" scramble --size 5001 --seed 1
expect_code 2
expect_error '--size: has to be at most 5000'
