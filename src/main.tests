// These tests run the real main on a simulated machine.
import server/scenarios { CommandResult, becomes_true, run_command, start_command, write_file }

const trefoil = "X..O.\n.X..O\nO.X..\n.O.X.\n..O.X\n"
const twist = "++.\n+.+\n.++\n"

fn with_tool(scene: fn()) {
  scenarios.run(main, autostart: false, files: [("trefoil", trefoil), ("twist", twist)], scene)
}

fn refusal(message: Str) -> CommandResult {
  CommandResult { exit_code: 2, stderr: "untangle: {message}\n" }
}

test "an untangling is shown step by step" with scenarios {
  expected = """
    Step 1. Remove the kink in column 1, joining rows 1 and 2: its strand is one cell long.
       1 2 3
     1 ┌─┐ ·
     2 └─│─┐
     3 · └─┘
       ↑

       1 2
     1 ┌─┐
     2 └─┘

    Untangled: it's a plain loop after 1 move.

    """
  with_tool(() => {
    expect run_command("solve twist") == CommandResult { stdout: expected }
    expect run_command("solve", input: twist) == CommandResult { stdout: expected }
  })
}

test "a hint points at a strand, or else gives the verdict" with scenarios {
  stdout = """
       1 2 3
     1 ┌─┐ ·
     2 └─│─┐
     3 · └─┘
       ↑

    Hint: there's a kink in column 1.

    """
  with_tool(() => {
    expect run_command("hint twist") == CommandResult { stdout }
    expect run_command("hint trefoil") == run_command("solve --brief trefoil")
    expect run_command("hint -m 0 trefoil") == run_command("solve --brief -m 0 trefoil")
    expect run_command("hint", input: "++\n++")
      == CommandResult { stdout: "Untangled: it's a plain loop after 0 moves.\n" }
  })
}

test "a scrambled puzzle can be solved, and made again from its first line" with scenarios {
  with_tool(() => {
    puzzle = run_command("scramble")
    expect puzzle.exit_code == 0 and puzzle.stdout.lines().size == 14
    expect run_command(puzzle.stdout.lines()[0].trim_prefix("# untangle ")) == puzzle
    expect run_command("scramble") != puzzle

    solved = run_command("solve", input: puzzle.stdout)
    expect solved.exit_code == 0 and solved.stdout.contains("Untangled")
  })
}

test "a knot exits with 3" with scenarios {
  stdout = "Knotted: the search reached a dead end at 5 by 5, where shifts and swaps lead to 1 diagram, and no kink.\n"
  with_tool(() => {
    expect run_command("solve --brief trefoil") == CommandResult { exit_code: 3, stdout }
  })
}

test "a search that runs out of room exits with 4, and doesn't speak of a knot" with scenarios {
  stdout = "Undecided: the search ran out of room at 5 by 5, after 0 diagrams. More --memory may settle it.\n"
  with_tool(() => {
    expect run_command("solve -b -m 10 trefoil") == CommandResult { exit_code: 4, stdout }
  })
}

test "bad input exits with 2" with scenarios {
  with_tool(() => {
    expect run_command("solve x") == refusal("\"x\": no such file or folder")
    expect run_command("solve", input: "++\n+")
      == refusal("line 2: a row needs 2 corners, and this has 1")
    expect run_command("solve --memory {each("lots", "-1")} twist")
      == refusal("--memory has to be a size, such as 64M or 8G")
    expect run_command("scramble --size 1") == refusal("--size: has to be at least 2 (see --help)")
    expect run_command("").exit_code == 2
  })
}

type TooLarge = Int where it > 5000

test "a size above 5000 is refused" (drawn: TooLarge) with scenarios {
  with_tool(() => {
    for option in ["--size 5001 --seed 1", "-n 9223372036854775807", "--size {drawn}"] {
      expect run_command("scramble {option}")
        == refusal("--size: has to be at most 5000 (see --help)")
    }
  })
}

test "a size that's too long for an Int is refused, and the help gives the limit" with scenarios {
  with_tool(() => {
    expect run_command("scramble -n 9223372036854775808")
      == refusal("--size is out of range: it can be from 2 to 5000 (see --help)")
    expect run_command(each("--help", "scramble --help")).stdout.contains("5000")
  })
}

test "a size and a seed always give the same puzzle" with scenarios {
  stdout = """
    # untangle scramble --size 6 --seed 2
       1 2 3 4 5 6
     1 ┌─────┐ · ·
     2 │ ┌───│─┐ ·
     3 │ │ ┌─│─│─┐
     4 │ └─│─┘ │ │
     5 └───┘ · │ │
     6 · · · · └─┘

    """
  with_tool(() => {
    expect run_command("scramble --size 6 --seed 2") == CommandResult { stdout }
  })
}

test "a reader that goes away ends the tool with 141" with scenarios {
  with_tool(() => {
    process = start_command("{each("solve", "play")} twist")
    process.close_output()
    expect process.wait_for_exit(1m) == 141
  })
}

fn scrambled(size: Int, seed: Int) -> Text {
  run_command("scramble --size {size} --seed {seed}").stdout
}

fn played(drawing: Str, options: Str, input: Str) -> CommandResult {
  write_file("p.txt", drawing)
  run_command("play p.txt {options}", input)
}

test "play goes on after each refusal, and stops at quit" with scenarios {
  input = """
    undo
    jump
    swap rows 3
    remove row -1
    swap rows 0 5
    remove column 18446744073709551617
    shift rows 8
    shift c 0
    swap rows 8 1
    swap columns 4 4
    swap rows 3 4
    remove row 2
    remove row 1

      swap   c 5 4  # they don't overlap\r
    remove r 1
    swap rows 7 8
    shift columns 6
    moves
    show
    quit
    undo

    """
  stdout = """
    Refused: there's nothing to undo.
    Refused: that's not a command. Try help.
    Refused: that's not a command. Try help.
    Refused: that's not a command. Try help.
    Refused: rows go from 1 to 8.
    Refused: columns go from 1 to 8.
    Refused: a shift is by 1 to 7.
    Refused: a shift is by 1 to 7.
    Refused: those rows aren't neighbors.
    Refused: those columns aren't neighbors.
    Refused: those strands would pass through each other.
    Refused: that strand is 2 cells long.
    Refused: that strand is 2 cells long.
    Step 1. Swap columns 4 and 5: their strands don't overlap.
    Step 2. Remove the kink in row 1, joining columns 3 and 4: its strand is one cell long.
    Refused: rows go from 1 to 7.
    Step 3. Shift the last 6 columns around to the left: the grid wraps around.
    swap columns 4 5
    remove row 1
    shift columns 6
       1 2 3 4 5 6 7
     1 · · · ┌───┐ ·
     2 ┌─────│─┐ │ ·
     3 │ ┌───│─│─│─┐
     4 │ │ ┌─│─┘ │ │
     5 │ └─│─┘ · │ │
     6 └───│─────┘ │
     7 · · └───────┘

    Stopped at 7 by 7 after 3 moves.

    """
  with_tool(() => {
    expect played(scrambled(8, 3), "--brief", input) == CommandResult { exit_code: 5, stdout }
  })
}

test "each command is answered before the next is typed" with scenarios {
  with_tool(() => {
    process = start_command("play twist")
    expect becomes_true(1s, () => process.stdout().ends_with(" 3 · └─┘\n\n"))
    process.type_text("x\n")
    expect becomes_true(1s, () => process.stdout().ends_with("Try help.\n"))
    process.type_text("shift r\n")
    expect becomes_true(1s, () => process.stdout().ends_with(" 3 └───┘\n\n"))
    process.type_text("remove r 1\n")
    expect process.wait_for_exit(1s) == 0
  })
}

test "the end of input stops a game, even partway through a line" with scenarios {
  with_tool(() => {
    expect played(trefoil, "-b", "")
      == CommandResult { exit_code: 5, stdout: "Stopped at 5 by 5 after 0 moves.\n" }
    expect played(trefoil, "-b", "shift c").stdout.ends_with("Stopped at 5 by 5 after 1 move.\n")
  })
}

test "help lists every command" with scenarios {
  with_tool(() => {
    lines = played(twist, "-b", "help").stdout.lines().map(line => copy line)
    for word in "swap slide shift remove undo hint step moves show help quit".words() {
      expect lines.any(line => line.starts_with("{word} "))
    }
  })
}

test "play needs a good FILE" with scenarios {
  with_tool(() => {
    missing = run_command("play", input: "++\n++\n")
    expect missing.exit_code == 2 and missing.stdout == ""
    expect run_command("play x") == refusal("\"x\": no such file or folder")
    expect played("++\n+", "", "") == refusal("line 2: a row needs 2 corners, and this has 1")
    expect played(twist, "-m lots", "") == refusal("--memory has to be a size, such as 64M or 8G")
  })
}

test "a hint is for the drawing where it's asked for, once an answer is dropped" with scenarios {
  input = """
    hint
    step
    step
    shift columns 1
    hint
    shift r
    undo
    hint

    """
  stdout = """
    Hint: the strand in column 19 can be made a kink in 1 move.
    Step 1. Swap rows 14 and 15: one strand fits inside the other.
    Step 2. Remove the kink in column 19, joining rows 13 and 14: its strand is one cell long.
    Step 3. Shift the last column around to the left: the grid wraps around.
    Hint: the strand in row 17 can be made a kink in 2 moves.
    Step 4. Shift the last row around to the top: the grid wraps around.
    Undone: step 4.
    Hint: the strand in row 13 can be made a kink in 2 moves.
    Stopped at 19 by 19 after 3 moves.

    """
  with_tool(() => {
    expect played(scrambled(20, 30), "--brief", input) == CommandResult { exit_code: 5, stdout }
  })
}

test "hint and step give a knot's verdict, and play goes on" with scenarios {
  input = """
    hint
    step
    swap rows 1 2
    shift columns 2
    hint
    moves
    """
  stdout = """
    Knotted: the search reached a dead end at 5 by 5, where shifts and swaps lead to 1 diagram, and no kink.
    Knotted: the search reached a dead end at 5 by 5, where shifts and swaps lead to 1 diagram, and no kink.
    Refused: those strands would pass through each other.
    Step 1. Shift the last 2 columns around to the left: the grid wraps around.
    Knotted: the search reached a dead end at 5 by 5, where shifts and swaps lead to 1 diagram, and no kink.
    shift columns 2
    Stopped at 5 by 5 after 1 move.

    """
  with_tool(() => {
    expect played("+--+.\n|+-|+\n+|+||\n.+|+|\n..+-+\n", "--brief", input)
      == CommandResult { exit_code: 5, stdout }
  })
}

test "a game has pictures, and ends at a plain loop" with scenarios {
  input = """
    hint
    remove column 1
    undo
    shift rows
    undo
    remove c 1
    remove r 3
    show

    """
  stdout = """
       1 2 3 4
     1 · ┌───┐
     2 ┌─│─┐ │
     3 └─│─│─┘
     4 · └─┘ ·

       1 2 3 4
     1 · ┌───┐
     2 ┌─│─┐ │
     3 └─│─│─┘
     4 · └─┘ ·
       ↑

    Hint: there's a kink in column 1.
    Step 1. Remove the kink in column 1, joining rows 2 and 3: its strand is one cell long.
       1 2 3
     1 ┌───┐
     2 │ ┌─┘
     3 └─┘ ·

    Undone: step 1.
       1 2 3 4
     1 · ┌───┐
     2 ┌─│─┐ │
     3 └─│─│─┘
     4 · └─┘ ·

    Step 1. Shift the last row around to the top: the grid wraps around.
       1 2 3 4
     1 · ┌─┐ ·
     2 · └─│─┐
     3 ┌───┘ │
     4 └─────┘

    Undone: step 1.
       1 2 3 4
     1 · ┌───┐
     2 ┌─│─┐ │
     3 └─│─│─┘
     4 · └─┘ ·

    Step 1. Remove the kink in column 1, joining rows 2 and 3: its strand is one cell long.
       1 2 3
     1 ┌───┐
     2 │ ┌─┘
     3 └─┘ ·

    Step 2. Remove the kink in row 3, joining columns 1 and 2: its strand is one cell long.
       1 2
     1 ┌─┐
     2 └─┘

    Untangled: it's a plain loop after 2 moves.
    The solver takes 2 moves.

    """
  with_tool(() => {
    expect played(scrambled(4, 1), "", input) == CommandResult { stdout }
  })
}

test "hints count down, undo goes back to the start, and steps finish a game" with scenarios {
  input = """
    hint
    swap columns 4 5
    hint
    step
    shift r 3
    swap r 6 7
    undo
    undo
    undo
    undo
    undo
    moves
    show
    shift rows 7
    step
    step
    step
    step
    step
    step
    step
    step
    step
    step
    step
    step

    """
  stdout = """
    Hint: the strand in row 1 can be made a kink in 1 move.
    Step 1. Swap columns 4 and 5: their strands don't overlap.
    Hint: there's a kink in row 1.
    Step 2. Remove the kink in row 1, joining columns 3 and 4: its strand is one cell long.
    Step 3. Shift the last 3 rows around to the top: the grid wraps around.
    Step 4. Swap rows 6 and 7: their strands don't overlap.
    Undone: step 4.
    Undone: step 3.
    Undone: step 2.
    Undone: step 1.
    Refused: there's nothing to undo.
       1 2 3 4 5 6 7 8
     1 · · ┌───┐ · · ·
     2 · · │ · │ ┌───┐
     3 · ┌─│───│─│─┐ │
     4 ┌─│─│───┘ │ │ │
     5 │ │ │ ┌───│─┘ │
     6 │ │ └─│───┘ · │
     7 │ └───│───────┘
     8 └─────┘ · · · ·

    Step 1. Shift the last 7 rows around to the top: the grid wraps around.
    Step 2. Swap columns 4 and 5: one strand fits inside the other.
    Step 3. Remove the kink in row 8, joining columns 3 and 4: its strand is one cell long.
    Step 4. Swap columns 2 and 3: one strand fits inside the other.
    Step 5. Remove the kink in row 3, joining columns 1 and 2: its strand is one cell long.
    Step 6. Remove the kink in column 5, joining rows 2 and 3: its strand is one cell long.
    Step 7. Remove the kink in row 1, joining columns 4 and 5: its strand is one cell long.
    Step 8. Remove the kink in column 4, joining rows 2 and 3: its strand is one cell long.
    Step 9. Remove the kink in column 1, joining rows 2 and 3: its strand is one cell long.
    Untangled: it's a plain loop after 9 moves.
    The solver takes 8 moves.

    """
  with_tool(() => {
    expect played(scrambled(8, 3), "--brief", input) == CommandResult { stdout }
  })
}

test "there's no comparison if the solver runs out of room" with scenarios {
  input = """
    step
    swap rows 2 3
    remove column 1
    swap columns 4 5
    remove row 3
    remove column 5
    remove column 5
    remove row 3
    remove column 1
    remove column 4
    remove column 1

    """
  stdout = """
    Undecided: the search ran out of room at 10 by 10, after 0 diagrams. More --memory may settle it.
    Step 1. Swap rows 2 and 3: their strands don't overlap.
    Step 2. Remove the kink in column 1, joining rows 3 and 4: its strand is one cell long.
    Step 3. Swap columns 4 and 5: one strand fits inside the other.
    Step 4. Remove the kink in row 3, joining columns 5 and 6: its strand is one cell long.
    Step 5. Remove the kink in column 5, joining rows 4 and 5: its strand is one cell long.
    Step 6. Remove the kink in column 5, joining rows 3 and 4: its strand is one cell long.
    Step 7. Remove the kink in row 3, joining columns 1 and 2: its strand is one cell long.
    Step 8. Remove the kink in column 1, joining rows 4 and 5: its strand is one cell long.
    Step 9. Remove the kink in column 4, joining rows 2 and 3: its strand is one cell long.
    Step 10. Remove the kink in column 1, joining rows 1 and 2: its strand is one cell long.
    Untangled: it's a plain loop after 10 moves.

    """
  with_tool(() => {
    expect played(scrambled(10, 0), "--brief --memory 0", input) == CommandResult { stdout }
  })
}

test "a plain loop is untangled at the start" with scenarios {
  input = """
    undo

    """
  stdout = """
       1 2
     1 ┌─┐
     2 └─┘

    Untangled: it's a plain loop after 0 moves.
    The solver takes 0 moves.

    """
  with_tool(() => {
    expect played("++\n++\n", "", input) == CommandResult { stdout }
  })
}

test "a slide prints one line and one picture, and so does its undo" with scenarios {
  input = """
    slide row 1 4
    undo
    quit

    """
  stdout = """
       1 2 3 4 5 6 7 8
     1 · · ┌───┐ · · ·
     2 · · │ · │ ┌───┐
     3 · ┌─│───│─│─┐ │
     4 ┌─│─│───┘ │ │ │
     5 │ │ │ ┌───│─┘ │
     6 │ │ └─│───┘ · │
     7 │ └───│───────┘
     8 └─────┘ · · · ·

    Steps 1 to 3. Slide row 1 to row 4.
       1 2 3 4 5 6 7 8
     1 · · · · · ┌───┐
     2 · ┌───────│─┐ │
     3 ┌─│─────┐ │ │ │
     4 │ │ ┌───┘ │ │ │
     5 │ │ │ ┌───│─┘ │
     6 │ │ └─│───┘ · │
     7 │ └───│───────┘
     8 └─────┘ · · · ·

    Undone: steps 1 to 3.
       1 2 3 4 5 6 7 8
     1 · · ┌───┐ · · ·
     2 · · │ · │ ┌───┐
     3 · ┌─│───│─│─┐ │
     4 ┌─│─│───┘ │ │ │
     5 │ │ │ ┌───│─┘ │
     6 │ │ └─│───┘ · │
     7 │ └───│───────┘
     8 └─────┘ · · · ·

    Stopped at 8 by 8 after 0 moves.

    """
  with_tool(() => {
    expect played(scrambled(8, 3), "", input) == CommandResult { exit_code: 5, stdout }
  })
}

test "a slide goes either way, and moves lists its swaps" with scenarios {
  input = """
    slide r 6 1
    show
    undo
    slide columns 01 4  # far
    moves
    show

    """
  stdout = """
    Steps 1 to 5. Slide row 6 to row 1.
       1 2 3 4 5 6
     1 · · · · ┌─┐
     2 ┌─────┐ │ │
     3 │ ┌───│─┘ │
     4 │ │ ┌─│───┘
     5 │ └─│─┘ · ·
     6 └───┘ · · ·

    Undone: steps 1 to 5.
    Steps 1 to 3. Slide column 1 to column 4.
    swap columns 1 2
    swap columns 2 3
    swap columns 3 4
       1 2 3 4 5 6
     1 · · ┌─┐ · ·
     2 ┌───│─│─┐ ·
     3 │ ┌─│─│─│─┐
     4 └─│─┘ │ │ │
     5 · └───┘ │ │
     6 · · · · └─┘

    Stopped at 6 by 6 after 3 moves.

    """
  with_tool(() => {
    expect played(scrambled(6, 2), "--brief", input) == CommandResult { exit_code: 5, stdout }
  })
}

test "a slide needs two different places in the grid" with scenarios {
  input = """
    slide row 0 3
    slide c 2 9
    slide column 9 9
    slide r 1 99999999999999999999999
    slide row 3 3
    slide c 8 8
    slide row 3
    slide row 1 2 3
    slide 1 3
    undo

    """
  stdout = """
    Refused: rows go from 1 to 8.
    Refused: columns go from 1 to 8.
    Refused: columns go from 1 to 8.
    Refused: rows go from 1 to 8.
    Refused: that row is already there.
    Refused: that column is already there.
    Refused: that's not a command. Try help.
    Refused: that's not a command. Try help.
    Refused: that's not a command. Try help.
    Refused: there's nothing to undo.
    Stopped at 8 by 8 after 0 moves.

    """
  with_tool(() => {
    expect played(scrambled(8, 3), "--brief", input) == CommandResult { exit_code: 5, stdout }
  })
}

test "a slide of one place is a swap, and typed swaps are undone one at a time" with scenarios {
  input = """
    slide column 5 4
    undo
    swap rows 1 2
    swap rows 2 3
    undo
    slide rows 2 4
    shift columns 2
    moves
    undo
    undo
    moves
    undo
    undo

    """
  stdout = """
    Step 1. Swap columns 4 and 5: their strands don't overlap.
    Undone: step 1.
    Step 1. Swap rows 1 and 2: their strands don't overlap.
    Step 2. Swap rows 2 and 3: one strand fits inside the other.
    Undone: step 2.
    Steps 2 to 3. Slide row 2 to row 4.
    Step 4. Shift the last 2 columns around to the left: the grid wraps around.
    swap rows 1 2
    swap rows 2 3
    swap rows 3 4
    shift columns 2
    Undone: step 4.
    Undone: steps 2 to 3.
    swap rows 1 2
    Undone: step 1.
    Refused: there's nothing to undo.
    Stopped at 8 by 8 after 0 moves.

    """
  with_tool(() => {
    expect played(scrambled(8, 3), "--brief", input) == CommandResult { exit_code: 5, stdout }
  })
}

test "hint and step keep to the answer after a slide that makes its next moves" with scenarios {
  input = """
    step
    step
    step
    step
    step
    step
    step
    step
    step
    step
    step
    step
    hint
    slide column 9 7
    hint
    slide row 4 4
    step

    """
  stdout = """
    Step 1. Swap rows 3 and 4: their strands don't overlap.
    Step 2. Remove the kink in column 14, joining rows 4 and 5: its strand is one cell long.
    Step 3. Swap columns 13 and 14: one strand fits inside the other.
    Step 4. Remove the kink in row 22, joining columns 14 and 15: its strand is one cell long.
    Step 5. Remove the kink in column 14, joining rows 6 and 7: its strand is one cell long.
    Step 6. Swap columns 12 and 13: one strand fits inside the other.
    Step 7. Remove the kink in row 5, joining columns 11 and 12: its strand is one cell long.
    Step 8. Swap rows 17 and 18: one strand fits inside the other.
    Step 9. Swap rows 19 and 20: one strand fits inside the other.
    Step 10. Remove the kink in column 12, joining rows 18 and 19: its strand is one cell long.
    Step 11. Shift the last column around to the left: the grid wraps around.
    Step 12. Swap columns 1 and 2: one strand fits inside the other.
    Hint: the strand in column 7 can be made a kink in 11 moves.
    Steps 13 to 14. Slide column 9 to column 7.
    Hint: the strand in column 8 can be made a kink in 9 moves.
    Refused: that row is already there.
    Step 15. Swap columns 12 and 13: one strand fits inside the other.
    Stopped at 25 by 25 after 15 moves.

    """
  with_tool(() => {
    expect played(scrambled(30, 14), "--brief", input) == CommandResult { exit_code: 5, stdout }
  })
}

test "each place of a slide counts as a move in the score" with scenarios {
  input = """
    slide column 2 4
    hint
    step
    step
    step
    step
    step
    step
    step
    step
    step
    step
    step
    step
    step
    step
    step
    step
    step
    step
    step
    step

    """
  stdout = """
    Steps 1 to 2. Slide column 2 to column 4.
    Hint: there's a kink in row 4.
    Step 3. Remove the kink in row 4, joining columns 3 and 4: its strand is one cell long.
    Step 4. Remove the kink in column 4, joining rows 3 and 4: its strand is one cell long.
    Step 5. Remove the kink in row 4, joining columns 3 and 4: its strand is one cell long.
    Step 6. Remove the kink in column 3, joining rows 1 and 2: its strand is one cell long.
    Step 7. Remove the kink in column 1, joining rows 1 and 2: its strand is one cell long.
    Untangled: it's a plain loop after 7 moves.
    The solver takes 6 moves.

    """
  with_tool(() => {
    expect played(scrambled(7, 2), "--brief", input) == CommandResult { stdout }
  })
}

// Row 1 can pass rows 2 to 4, but not row 5. Rows 3 and 4 can't pass each other.
test "a slide that a strand blocks is refused whole" with scenarios {
  input = """
    slide row 1 5
    slide row 1 8
    slide row 4 3
    moves
    undo
    show

    """
  with_tool(() => {
    puzzle = scrambled(8, 3)
    stdout = "Refused: those strands would pass through each other.\n".repeat(3)
      + "Refused: there's nothing to undo.\n"
      + "{puzzle.cut('\n').1 else ""}\nStopped at 8 by 8 after 0 moves.\n"
    expect played(puzzle, "--brief", input) == CommandResult { exit_code: 5, stdout }
  })
}

const six_trefoils = """
  X.O.................
  .X.O................
  ..X..O..............
  O..X................
  ....X.O.............
  .....X..O...........
  .O....X.............
  .......X.O..........
  ........X..O........
  ....O....X..........
  ..........X.O.......
  ...........X..O.....
  .......O....X.......
  .............X.O....
  ..............X..O..
  ..........O....X....
  ................X.O.
  .................X.O
  .............O....X.
  ................X..O

  """

const seven_trefoils = """
  X.O....................
  .X.O...................
  ..X..O.................
  O..X...................
  ....X.O................
  .....X..O..............
  .O....X................
  .......X.O.............
  ........X..O...........
  ....O....X.............
  ..........X.O..........
  ...........X..O........
  .......O....X..........
  .............X.O.......
  ..............X..O.....
  ..........O....X.......
  ................X.O....
  .................X..O..
  .............O....X....
  ...................X.O.
  ....................X.O
  ................O....X.
  ...................X..O

  """

fn too_many(size: Int, advice: Str) -> Text {
  "Undecided: the search ran out of room at {size} by {size}, after 4,294,967,295 diagrams. {advice}\n"
}

const may_still_find = "That's too many to count, but more --memory may still find a kink."

// A packed diagram of size 20 takes 46 bytes, so 197,568,495,570 hold all that a search can see.
test "solve and hint don't say to give up while more memory would search further" with scenarios {
  set_time_limit(120s)
  with_tool(() => {
    stdout = too_many(20, may_still_find)
    expect run_command("hint", input: six_trefoils) == CommandResult { exit_code: 4, stdout }
    expect run_command("solve --brief --memory 197568495569", input: six_trefoils)
      == CommandResult { exit_code: 4, stdout }
    expect run_command("solve --brief --memory 197568495570", input: six_trefoils)
      == CommandResult { exit_code: 4, stdout: too_many(20, "No search can see more.") }
  })
}

test "a player isn't told to give up while more memory would search further" with scenarios {
  stdout = too_many(23, may_still_find).repeat(2) + "Stopped at 23 by 23 after 0 moves.\n"
  with_tool(() => {
    expect played(seven_trefoils, "--brief --memory 16M", "hint\nstep\nquit\n")
      == CommandResult { exit_code: 5, stdout }
  })
}

test "a slide that a strand blocks leaves nothing to undo, and a shorter one is made"
    with scenarios {
  stdout = """
    Refused: those strands would pass through each other.
    Refused: there's nothing to undo.
    Steps 1 to 3. Slide row 1 to row 4.
    Stopped at 8 by 8 after 3 moves.

    """
  with_tool(() => {
    expect played(scrambled(8, 3), "--brief", "slide row 1 5\nundo\nslide row 1 4\nquit\n")
      == CommandResult { exit_code: 5, stdout }
  })
}
