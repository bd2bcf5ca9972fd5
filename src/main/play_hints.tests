// The solver's part in `play`: `hint`, `step` and the comparison at the end.
import server/scenarios { CommandResult }
import /src/main { played, scrambled, with_tool }
import ./solve { may_still_find, too_many }

test "hints count down, undo goes back to the start, and steps finish a game" with scenarios {
  input = """
    hint
    swap columns 4 5
    hint
    step
    shift r 3
    swap r 6 7
    undo
    undo
    undo
    undo
    undo
    moves
    show
    shift rows 7
    step
    step
    step
    step
    step
    step
    step
    step
    step
    step
    step
    step

    """
  stdout = """
    Hint: the strand in row 1 can be made a kink in 1 move.
    Step 1. Swap columns 4 and 5: their strands don't overlap.
    Hint: there's a kink in row 1.
    Step 2. Remove the kink in row 1, joining columns 3 and 4: its strand is one cell long.
    Step 3. Shift the last 3 rows around to the top: the grid wraps around.
    Step 4. Swap rows 6 and 7: their strands don't overlap.
    Undone: step 4.
    Undone: step 3.
    Undone: step 2.
    Undone: step 1.
    Refused: there's nothing to undo.
       1 2 3 4 5 6 7 8
     1 · · ┌───┐ · · ·
     2 · · │ · │ ┌───┐
     3 · ┌─│───│─│─┐ │
     4 ┌─│─│───┘ │ │ │
     5 │ │ │ ┌───│─┘ │
     6 │ │ └─│───┘ · │
     7 │ └───│───────┘
     8 └─────┘ · · · ·

    Step 1. Shift the last 7 rows around to the top: the grid wraps around.
    Step 2. Swap columns 4 and 5: one strand fits inside the other.
    Step 3. Remove the kink in row 8, joining columns 3 and 4: its strand is one cell long.
    Step 4. Swap columns 2 and 3: one strand fits inside the other.
    Step 5. Remove the kink in row 3, joining columns 1 and 2: its strand is one cell long.
    Step 6. Remove the kink in column 5, joining rows 2 and 3: its strand is one cell long.
    Step 7. Remove the kink in row 1, joining columns 4 and 5: its strand is one cell long.
    Step 8. Remove the kink in column 4, joining rows 2 and 3: its strand is one cell long.
    Step 9. Remove the kink in column 1, joining rows 2 and 3: its strand is one cell long.
    Untangled: it's a plain loop after 9 moves.
    The solver takes 8 moves.

    """
  with_tool(() => {
    expect played(scrambled(8, 3), "--brief", input) == CommandResult { stdout }
  })
}

test "a hint is for the drawing where it's asked for, once an answer is dropped" with scenarios {
  input = """
    hint
    step
    step
    shift columns 1
    hint
    shift r
    undo
    hint

    """
  stdout = """
    Hint: the strand in column 19 can be made a kink in 1 move.
    Step 1. Swap rows 14 and 15: one strand fits inside the other.
    Step 2. Remove the kink in column 19, joining rows 13 and 14: its strand is one cell long.
    Step 3. Shift the last column around to the left: the grid wraps around.
    Hint: the strand in row 17 can be made a kink in 2 moves.
    Step 4. Shift the last row around to the top: the grid wraps around.
    Undone: step 4.
    Hint: the strand in row 13 can be made a kink in 2 moves.
    Stopped at 19 by 19 after 3 moves.

    """
  with_tool(() => {
    expect played(scrambled(20, 30), "--brief", input) == CommandResult { exit_code: 5, stdout }
  })
}

test "hint and step give a knot's verdict, and play goes on" with scenarios {
  input = """
    hint
    step
    swap rows 1 2
    shift columns 2
    hint
    moves
    """
  stdout = """
    Knotted: the search reached a dead end at 5 by 5, where shifts and swaps lead to 1 diagram, and no kink.
    Knotted: the search reached a dead end at 5 by 5, where shifts and swaps lead to 1 diagram, and no kink.
    Refused: those strands would pass through each other.
    Step 1. Shift the last 2 columns around to the left: the grid wraps around.
    Knotted: the search reached a dead end at 5 by 5, where shifts and swaps lead to 1 diagram, and no kink.
    shift columns 2
    Stopped at 5 by 5 after 1 move.

    """
  with_tool(() => {
    expect played("+--+.\n|+-|+\n+|+||\n.+|+|\n..+-+\n", "--brief", input)
      == CommandResult { exit_code: 5, stdout }
  })
}

test "there's no comparison if the solver runs out of room" with scenarios {
  input = """
    step
    swap rows 2 3
    remove column 1
    swap columns 4 5
    remove row 3
    remove column 5
    remove column 5
    remove row 3
    remove column 1
    remove column 4
    remove column 1

    """
  stdout = """
    Undecided: the search ran out of room at 10 by 10, after 0 diagrams. More --memory may settle it.
    Step 1. Swap rows 2 and 3: their strands don't overlap.
    Step 2. Remove the kink in column 1, joining rows 3 and 4: its strand is one cell long.
    Step 3. Swap columns 4 and 5: one strand fits inside the other.
    Step 4. Remove the kink in row 3, joining columns 5 and 6: its strand is one cell long.
    Step 5. Remove the kink in column 5, joining rows 4 and 5: its strand is one cell long.
    Step 6. Remove the kink in column 5, joining rows 3 and 4: its strand is one cell long.
    Step 7. Remove the kink in row 3, joining columns 1 and 2: its strand is one cell long.
    Step 8. Remove the kink in column 1, joining rows 4 and 5: its strand is one cell long.
    Step 9. Remove the kink in column 4, joining rows 2 and 3: its strand is one cell long.
    Step 10. Remove the kink in column 1, joining rows 1 and 2: its strand is one cell long.
    Untangled: it's a plain loop after 10 moves.

    """
  with_tool(() => {
    expect played(scrambled(10, 0), "--brief --memory 0", input) == CommandResult { stdout }
  })
}

const seven_trefoils = """
  X.O....................
  .X.O...................
  ..X..O.................
  O..X...................
  ....X.O................
  .....X..O..............
  .O....X................
  .......X.O.............
  ........X..O...........
  ....O....X.............
  ..........X.O..........
  ...........X..O........
  .......O....X..........
  .............X.O.......
  ..............X..O.....
  ..........O....X.......
  ................X.O....
  .................X..O..
  .............O....X....
  ...................X.O.
  ....................X.O
  ................O....X.
  ...................X..O

  """

test "a player isn't told to give up while more memory would search further" with scenarios {
  stdout = too_many(23, may_still_find).repeat(2) + "Stopped at 23 by 23 after 0 moves.\n"
  with_tool(() => {
    expect played(seven_trefoils, "--brief --memory 16M", "hint\nstep\nquit\n")
      == CommandResult { exit_code: 5, stdout }
  })
}
