// Slides in `play`: first those that are made, and then those that are refused.
import server/scenarios { CommandResult }
import /src/main { played, scrambled, with_tool }

test "a slide prints one line and one picture, and so does its undo" with scenarios {
  input = """
    slide row 1 4
    undo
    quit

    """
  stdout = """
       1 2 3 4 5 6 7 8
     1 · · ┌───┐ · · ·
     2 · · │ · │ ┌───┐
     3 · ┌─│───│─│─┐ │
     4 ┌─│─│───┘ │ │ │
     5 │ │ │ ┌───│─┘ │
     6 │ │ └─│───┘ · │
     7 │ └───│───────┘
     8 └─────┘ · · · ·

    Steps 1 to 3. Slide row 1 to row 4.
       1 2 3 4 5 6 7 8
     1 · · · · · ┌───┐
     2 · ┌───────│─┐ │
     3 ┌─│─────┐ │ │ │
     4 │ │ ┌───┘ │ │ │
     5 │ │ │ ┌───│─┘ │
     6 │ │ └─│───┘ · │
     7 │ └───│───────┘
     8 └─────┘ · · · ·

    Undone: steps 1 to 3.
       1 2 3 4 5 6 7 8
     1 · · ┌───┐ · · ·
     2 · · │ · │ ┌───┐
     3 · ┌─│───│─│─┐ │
     4 ┌─│─│───┘ │ │ │
     5 │ │ │ ┌───│─┘ │
     6 │ │ └─│───┘ · │
     7 │ └───│───────┘
     8 └─────┘ · · · ·

    Stopped at 8 by 8 after 0 moves.

    """
  with_tool(() => {
    expect played(scrambled(8, 3), "", input) == CommandResult { exit_code: 5, stdout }
  })
}

test "a slide goes either way, and moves lists its swaps" with scenarios {
  input = """
    slide r 6 1
    show
    undo
    slide columns 01 4  # far
    moves
    show

    """
  stdout = """
    Steps 1 to 5. Slide row 6 to row 1.
       1 2 3 4 5 6
     1 · · · · ┌─┐
     2 ┌─────┐ │ │
     3 │ ┌───│─┘ │
     4 │ │ ┌─│───┘
     5 │ └─│─┘ · ·
     6 └───┘ · · ·

    Undone: steps 1 to 5.
    Steps 1 to 3. Slide column 1 to column 4.
    swap columns 1 2
    swap columns 2 3
    swap columns 3 4
       1 2 3 4 5 6
     1 · · ┌─┐ · ·
     2 ┌───│─│─┐ ·
     3 │ ┌─│─│─│─┐
     4 └─│─┘ │ │ │
     5 · └───┘ │ │
     6 · · · · └─┘

    Stopped at 6 by 6 after 3 moves.

    """
  with_tool(() => {
    expect played(scrambled(6, 2), "--brief", input) == CommandResult { exit_code: 5, stdout }
  })
}

test "a slide of one place is a swap, and typed swaps are undone one at a time" with scenarios {
  input = """
    slide column 5 4
    undo
    swap rows 1 2
    swap rows 2 3
    undo
    slide rows 2 4
    shift columns 2
    moves
    undo
    undo
    moves
    undo
    undo

    """
  stdout = """
    Step 1. Swap columns 4 and 5: their strands don't overlap.
    Undone: step 1.
    Step 1. Swap rows 1 and 2: their strands don't overlap.
    Step 2. Swap rows 2 and 3: one strand fits inside the other.
    Undone: step 2.
    Steps 2 to 3. Slide row 2 to row 4.
    Step 4. Shift the last 2 columns around to the left: the grid wraps around.
    swap rows 1 2
    swap rows 2 3
    swap rows 3 4
    shift columns 2
    Undone: step 4.
    Undone: steps 2 to 3.
    swap rows 1 2
    Undone: step 1.
    Refused: there's nothing to undo.
    Stopped at 8 by 8 after 0 moves.

    """
  with_tool(() => {
    expect played(scrambled(8, 3), "--brief", input) == CommandResult { exit_code: 5, stdout }
  })
}

test "each place of a slide counts as a move in the score" with scenarios {
  input = """
    slide column 2 4
    hint
    step
    step
    step
    step
    step
    step
    step
    step
    step
    step
    step
    step
    step
    step
    step
    step
    step
    step
    step
    step

    """
  stdout = """
    Steps 1 to 2. Slide column 2 to column 4.
    Hint: there's a kink in row 4.
    Step 3. Remove the kink in row 4, joining columns 3 and 4: its strand is one cell long.
    Step 4. Remove the kink in column 4, joining rows 3 and 4: its strand is one cell long.
    Step 5. Remove the kink in row 4, joining columns 3 and 4: its strand is one cell long.
    Step 6. Remove the kink in column 3, joining rows 1 and 2: its strand is one cell long.
    Step 7. Remove the kink in column 1, joining rows 1 and 2: its strand is one cell long.
    Untangled: it's a plain loop after 7 moves.
    The solver takes 6 moves.

    """
  with_tool(() => {
    expect played(scrambled(7, 2), "--brief", input) == CommandResult { stdout }
  })
}

test "hint and step keep to the answer after a slide that makes its next moves" with scenarios {
  input = """
    step
    step
    step
    step
    step
    step
    step
    step
    step
    step
    step
    step
    hint
    slide column 9 7
    hint
    slide row 4 4
    step

    """
  stdout = """
    Step 1. Swap rows 3 and 4: their strands don't overlap.
    Step 2. Remove the kink in column 14, joining rows 4 and 5: its strand is one cell long.
    Step 3. Swap columns 13 and 14: one strand fits inside the other.
    Step 4. Remove the kink in row 22, joining columns 14 and 15: its strand is one cell long.
    Step 5. Remove the kink in column 14, joining rows 6 and 7: its strand is one cell long.
    Step 6. Swap columns 12 and 13: one strand fits inside the other.
    Step 7. Remove the kink in row 5, joining columns 11 and 12: its strand is one cell long.
    Step 8. Swap rows 17 and 18: one strand fits inside the other.
    Step 9. Swap rows 19 and 20: one strand fits inside the other.
    Step 10. Remove the kink in column 12, joining rows 18 and 19: its strand is one cell long.
    Step 11. Shift the last column around to the left: the grid wraps around.
    Step 12. Swap columns 1 and 2: one strand fits inside the other.
    Hint: the strand in column 7 can be made a kink in 11 moves.
    Steps 13 to 14. Slide column 9 to column 7.
    Hint: the strand in column 8 can be made a kink in 9 moves.
    Refused: that row is already there.
    Step 15. Swap columns 12 and 13: one strand fits inside the other.
    Stopped at 25 by 25 after 15 moves.

    """
  with_tool(() => {
    expect played(scrambled(30, 14), "--brief", input) == CommandResult { exit_code: 5, stdout }
  })
}

test "a slide needs two different places in the grid" with scenarios {
  input = """
    slide row 0 3
    slide c 2 9
    slide column 9 9
    slide r 1 99999999999999999999999
    slide row 3 3
    slide c 8 8
    slide row 3
    slide row 1 2 3
    slide 1 3
    undo

    """
  stdout = """
    Refused: rows go from 1 to 8.
    Refused: columns go from 1 to 8.
    Refused: columns go from 1 to 8.
    Refused: rows go from 1 to 8.
    Refused: that row is already there.
    Refused: that column is already there.
    Refused: that's not a command. Try help.
    Refused: that's not a command. Try help.
    Refused: that's not a command. Try help.
    Refused: there's nothing to undo.
    Stopped at 8 by 8 after 0 moves.

    """
  with_tool(() => {
    expect played(scrambled(8, 3), "--brief", input) == CommandResult { exit_code: 5, stdout }
  })
}

// Row 1 can pass rows 2 to 4, but not row 5. Rows 3 and 4 can't pass each other.
test "a slide that a strand blocks is refused whole" with scenarios {
  input = """
    slide row 1 5
    slide row 1 8
    slide row 4 3
    moves
    undo
    show

    """
  with_tool(() => {
    puzzle = scrambled(8, 3)
    stdout = "Refused: those strands would pass through each other.\n".repeat(3)
      + "Refused: there's nothing to undo.\n"
      + "{puzzle.cut('\n').1 else ""}\nStopped at 8 by 8 after 0 moves.\n"
    expect played(puzzle, "--brief", input) == CommandResult { exit_code: 5, stdout }
  })
}

test "a slide that a strand blocks leaves nothing to undo, and a shorter one is made"
    with scenarios {
  stdout = """
    Refused: those strands would pass through each other.
    Refused: there's nothing to undo.
    Steps 1 to 3. Slide row 1 to row 4.
    Stopped at 8 by 8 after 3 moves.

    """
  with_tool(() => {
    expect played(scrambled(8, 3), "--brief", "slide row 1 5\nundo\nslide row 1 4\nquit\n")
      == CommandResult { exit_code: 5, stdout }
  })
}
