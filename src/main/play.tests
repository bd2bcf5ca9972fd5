// How a game of `play` starts, answers its commands and ends.
import server/scenarios { CommandResult, becomes_true, run_command, start_command }
import /src/main { played, refusal, scrambled, trefoil, twist, with_tool }

test "play needs a good FILE" with scenarios {
  with_tool(() => {
    missing = run_command("play", input: "++\n++\n")
    expect missing.exit_code == 2 and missing.stdout == ""
    expect run_command("play x") == refusal("\"x\": no such file or folder")
    expect played("++\n+", "", "") == refusal("line 2: a row needs 2 corners, and this has 1")
    expect played(twist, "-m lots", "") == refusal("--memory has to be a size, such as 64M or 8G")
  })
}

test "a plain loop is untangled at the start" with scenarios {
  input = """
    undo

    """
  stdout = """
       1 2
     1 ┌─┐
     2 └─┘

    Untangled: it's a plain loop after 0 moves.
    The solver takes 0 moves.

    """
  with_tool(() => {
    expect played("++\n++\n", "", input) == CommandResult { stdout }
  })
}

test "a game has pictures, and ends at a plain loop" with scenarios {
  input = """
    hint
    remove column 1
    undo
    shift rows
    undo
    remove c 1
    remove r 3
    show

    """
  stdout = """
       1 2 3 4
     1 · ┌───┐
     2 ┌─│─┐ │
     3 └─│─│─┘
     4 · └─┘ ·

       1 2 3 4
     1 · ┌───┐
     2 ┌─│─┐ │
     3 └─│─│─┘
     4 · └─┘ ·
       ↑

    Hint: there's a kink in column 1.
    Step 1. Remove the kink in column 1, joining rows 2 and 3: its strand is one cell long.
       1 2 3
     1 ┌───┐
     2 │ ┌─┘
     3 └─┘ ·

    Undone: step 1.
       1 2 3 4
     1 · ┌───┐
     2 ┌─│─┐ │
     3 └─│─│─┘
     4 · └─┘ ·

    Step 1. Shift the last row around to the top: the grid wraps around.
       1 2 3 4
     1 · ┌─┐ ·
     2 · └─│─┐
     3 ┌───┘ │
     4 └─────┘

    Undone: step 1.
       1 2 3 4
     1 · ┌───┐
     2 ┌─│─┐ │
     3 └─│─│─┘
     4 · └─┘ ·

    Step 1. Remove the kink in column 1, joining rows 2 and 3: its strand is one cell long.
       1 2 3
     1 ┌───┐
     2 │ ┌─┘
     3 └─┘ ·

    Step 2. Remove the kink in row 3, joining columns 1 and 2: its strand is one cell long.
       1 2
     1 ┌─┐
     2 └─┘

    Untangled: it's a plain loop after 2 moves.
    The solver takes 2 moves.

    """
  with_tool(() => {
    expect played(scrambled(4, 1), "", input) == CommandResult { stdout }
  })
}

test "each command is answered before the next is typed" with scenarios {
  with_tool(() => {
    process = start_command("play twist")
    expect becomes_true(1s, () => process.stdout().ends_with(" 3 · └─┘\n\n"))
    process.type_text("x\n")
    expect becomes_true(1s, () => process.stdout().ends_with("Try help.\n"))
    process.type_text("shift r\n")
    expect becomes_true(1s, () => process.stdout().ends_with(" 3 └───┘\n\n"))
    process.type_text("remove r 1\n")
    expect process.wait_for_exit(1s) == 0
  })
}

test "play goes on after each refusal, and stops at quit" with scenarios {
  input = """
    undo
    jump
    swap rows 3
    remove row -1
    swap rows 0 5
    remove column 18446744073709551617
    shift rows 8
    shift c 0
    swap rows 8 1
    swap columns 4 4
    swap rows 3 4
    remove row 2
    remove row 1

      swap   c 5 4  # they don't overlap\r
    remove r 1
    swap rows 7 8
    shift columns 6
    moves
    show
    quit
    undo

    """
  stdout = """
    Refused: there's nothing to undo.
    Refused: that's not a command. Try help.
    Refused: that's not a command. Try help.
    Refused: that's not a command. Try help.
    Refused: rows go from 1 to 8.
    Refused: columns go from 1 to 8.
    Refused: a shift is by 1 to 7.
    Refused: a shift is by 1 to 7.
    Refused: those rows aren't neighbors.
    Refused: those columns aren't neighbors.
    Refused: those strands would pass through each other.
    Refused: that strand is 2 cells long.
    Refused: that strand is 2 cells long.
    Step 1. Swap columns 4 and 5: their strands don't overlap.
    Step 2. Remove the kink in row 1, joining columns 3 and 4: its strand is one cell long.
    Refused: rows go from 1 to 7.
    Step 3. Shift the last 6 columns around to the left: the grid wraps around.
    swap columns 4 5
    remove row 1
    shift columns 6
       1 2 3 4 5 6 7
     1 · · · ┌───┐ ·
     2 ┌─────│─┐ │ ·
     3 │ ┌───│─│─│─┐
     4 │ │ ┌─│─┘ │ │
     5 │ └─│─┘ · │ │
     6 └───│─────┘ │
     7 · · └───────┘

    Stopped at 7 by 7 after 3 moves.

    """
  with_tool(() => {
    expect played(scrambled(8, 3), "--brief", input) == CommandResult { exit_code: 5, stdout }
  })
}

test "the end of input stops a game, even partway through a line" with scenarios {
  with_tool(() => {
    expect played(trefoil, "-b", "")
      == CommandResult { exit_code: 5, stdout: "Stopped at 5 by 5 after 0 moves.\n" }
    expect played(trefoil, "-b", "shift c").stdout.ends_with("Stopped at 5 by 5 after 1 move.\n")
  })
}

test "help lists every command" with scenarios {
  with_tool(() => {
    lines = played(twist, "-b", "help").stdout.lines().map(line => copy line)
    for word in "swap slide shift remove undo hint step moves show help quit".words() {
      expect lines.any(line => line.starts_with("{word} "))
    }
  })
}

test "help has a line for each command, and commands are in lower case" with scenarios {
  stdout = """
    swap rows 3 4   swap two neighboring rows
    slide row 2 6   take row 2 out and put it back as row 6, by a swap for each place
    shift rows 2    bring the last 2 rows around, or just one if there's no number
    remove row 3    remove that row's kink
                    (each of those takes columns too, and r and c are short for them)
    undo            take back the last move, or the whole of a slide
    hint            point at the strand to work on next
    step            make the solver's next move
    moves           list the moves that stand, as commands
    show            print the picture
    help            print this list
    quit            stop
    Refused: that's not a command. Try help.
    Stopped at 3 by 3 after 0 moves.

    """
  with_tool(() => {
    expect played(twist, "--brief", "help\nQUIT\nquit\nshow\n")
      == CommandResult { exit_code: 5, stdout }
  })
}
