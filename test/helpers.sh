# Every script starts by reading this. A script runs in an empty folder, with the built program in
# $PROGRAM. It draws a loop, runs a command, and then says what it expects of that run.
set -eu
. "$(dirname "$0")/../test/drawing.sh"
. "$(dirname "$0")/../test/loops.sh"

# Sets `seed` to the next of a fixed series of random numbers.
next_seed() { seed=$((${seed:-1} * 16807 % 2147483647)); }

# Takes the reason that the script can't run on this machine.
skip() {
  echo "$1" > "$SKIP_FILE"
  exit 0
}

# Takes what was expected, and tells of the last run.
fail() {
  echo "Expected $1."
  echo "The last run was on ${loop:-no drawing}, and exited with $code: $last_run"
  tail -n 3 out errors | cut -c 1-200
  exit 1
}

# --- Running a command

# Takes a command. Leaves what it prints in the files out and errors, and sets `code`.
run() {
  last_run=$*
  code=0
  "$@" > out 2> errors || code=$?
}

# Takes the most seconds, and a command. It limits the processor's time, which a busy machine
# doesn't change much.
within() (
  ulimit -t "$1" && shift && exec "$@"
)

# --- What it printed

# Takes a pattern, and says whether a line of the output starts with it.
has_line() { grep -q "^$1" out; }

expect_line() { has_line "$1" || fail "a line that starts with '$1'"; }

expect_code() { [ "$code" = "$1" ] || fail "exit code $1"; }

# Takes an exit code, and a pattern that the last line starts with.
expect_end() {
  expect_code "$1"
  tail -n 1 out | grep -q "^$2" || fail "a last line that starts with '$2'"
}

expect_error() { grep -qF -- "$1" errors || fail "the error '$1'"; }

# Takes the one line that's expected.
expect_only() { [ "$(cat out)" = "$1" ] || fail "just '$1'"; }

# Takes a file.
expect_same_as() { cmp -s out "$1" || fail "the same output as in the file $1"; }

# Takes what cksum prints for the output that's expected.
expect_checksum() { [ "$(cksum < out)" = "$1" ] || fail "output with the checksum $1"; }

# A pattern for the verdict on a knot that has a million diagrams or more.
knot_of_millions='Knotted.*,[0-9]*,[0-9]* diagrams'

# Takes the size and the number of diagrams.
expect_knotted() {
  expect_code 3
  expect_only "Knotted: the search reached a dead end at $1 by $1, where shifts and swaps lead to $2 diagrams, and no kink."
}

# --- Peak memory

# A script that calls `measure` calls this first.
needs_gnu_time() { env time -f %M -o peak true 2> /dev/null || skip 'this needs GNU time'; }

# Does what `run` does, and sets `kilobytes` to the command's peak memory.
measure() {
  run env time -f %M -o peak "$@"
  kilobytes=$(tail -n 1 peak)
}

# Takes a limit in kilobytes.
expect_peak() { [ "$kilobytes" -le "$1" ] || fail "at most $1 KB, and not $kilobytes KB"; }

# What may come on top of --memory, in megabytes, on up to four cores: the program itself, scratch
# space, and a few freed pages that the allocator keeps.
overhead=16

# Solves the file puzzle on four cores. Takes --memory in megabytes, the verdict that's expected,
# and the most megabytes that it may take, if that isn't --memory and the overhead.
expect_solved_within() {
  measure env STET_CORES=4 "$PROGRAM" solve --brief --memory "$1M" puzzle
  expect_line "$2"
  expect_peak $((${3:-$(($1 + overhead))} * 1024))
}
