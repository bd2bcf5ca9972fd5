// What `scramble` prints, and the sizes that it refuses.
import server/scenarios { CommandResult, run_command }
import /src/main { refusal, with_tool }

test "a size and a seed always give the same puzzle" with scenarios {
  stdout = """
    # untangle scramble --size 6 --seed 2
       1 2 3 4 5 6
     1 ┌─────┐ · ·
     2 │ ┌───│─┐ ·
     3 │ │ ┌─│─│─┐
     4 │ └─│─┘ │ │
     5 └───┘ · │ │
     6 · · · · └─┘

    """
  with_tool(() => {
    expect run_command("scramble --size 6 --seed 2") == CommandResult { stdout }
  })
}

test "a puzzle of size 10 has wider cells" with scenarios {
  stdout = """
    # untangle scramble --size 10 --seed 7
         1  2  3  4  5  6  7  8  9 10
      1  ·  ·  ┌──────────────┐  ·  ·
      2  ·  ·  │  ┌────────┐  │  ·  ·
      3  ·  ·  │  │  ·  ┌──│──│──┐  ·
      4  ┌─────┘  │  ·  │  │  │  │  ·
      5  │  ·  ·  │  ·  │  │  └──│──┐
      6  └────────┘  ·  │  │  ·  │  │
      7  ·  ·  ·  ·  ┌──│──│─────│──┘
      8  ·  ┌────────│──│──┘  ·  │  ·
      9  ·  │  ·  ·  └──│────────┘  ·
     10  ·  └───────────┘  ·  ·  ·  ·

    """
  with_tool(() => {
    expect run_command("scramble --size 10 --seed 7") == CommandResult { stdout }
  })
}

test "a scrambled puzzle can be solved, and made again from its first line" with scenarios {
  with_tool(() => {
    puzzle = run_command("scramble")
    expect puzzle.exit_code == 0 and puzzle.stdout.lines().size == 14
    expect run_command(puzzle.stdout.lines()[0].trim_prefix("# untangle ")) == puzzle
    expect run_command("scramble") != puzzle

    solved = run_command("solve", input: puzzle.stdout)
    expect solved.exit_code == 0 and solved.stdout.contains("Untangled")
  })
}

test "a size below 2 is refused" with scenarios {
  with_tool(() => {
    expect run_command("scramble --size 1") == refusal("--size: has to be at least 2 (see --help)")
  })
}

type TooLarge = Int where it > 5000

test "a size above 5000 is refused" (drawn: TooLarge) with scenarios {
  with_tool(() => {
    for option in ["--size 5001 --seed 1", "-n 9223372036854775807", "--size {drawn}"] {
      expect run_command("scramble {option}")
        == refusal("--size: has to be at most 5000 (see --help)")
    }
  })
}

test "a size that's too long for an Int is refused, and the help gives the limit" with scenarios {
  with_tool(() => {
    expect run_command("scramble -n 9223372036854775808")
      == refusal("--size is out of range: it can be from 2 to 5000 (see --help)")
    expect run_command(each("--help", "scramble --help")).stdout.contains("5000")
  })
}
