// What `solve` and `hint` print for each verdict, and the input that they refuse.
import server/scenarios { CommandResult, run_command, write_file }
import /src/main { refusal, twist, with_tool }

test "an untangling is shown step by step" with scenarios {
  expected = """
    Step 1. Remove the kink in column 1, joining rows 1 and 2: its strand is one cell long.
       1 2 3
     1 ┌─┐ ·
     2 └─│─┐
     3 · └─┘
       ↑

       1 2
     1 ┌─┐
     2 └─┘

    Untangled: it's a plain loop after 1 move.

    """
  with_tool(() => {
    expect run_command("solve twist") == CommandResult { stdout: expected }
    expect run_command("solve", input: twist) == CommandResult { stdout: expected }
  })
}

test "each picture has arrows at the lines that move, whatever the move" with scenarios {
  input = """
    O.X....
    .O.X...
    ..O.X..
    ...O.X.
    .X....O
    X....O.
    ....O.X

    """
  stdout = """
    Hint: the strand in row 1 can be made a kink in 1 move.
    Step 1. Swap columns 1 and 2: one strand fits inside the other.
       1 2 3 4 5 6 7
     1 ┌───┐ · · · ·
     2 │ ┌─│─┐ · · ·
     3 │ │ └─│─┐ · ·
     4 │ │ · └─│─┐ ·
     5 │ └─────│─│─┐
     6 └───────│─┘ │
     7 · · · · └───┘
       ↑ ↑

    Step 2. Remove the kink in row 1, joining columns 2 and 3: its strand is one cell long.
       1 2 3 4 5 6 7
     1 · ┌─┐ · · · · ←
     2 ┌─│─│─┐ · · ·
     3 │ │ └─│─┐ · ·
     4 │ │ · └─│─┐ ·
     5 └─│─────│─│─┐
     6 · └─────│─┘ │
     7 · · · · └───┘

    Hint: the strand in row 4 can be made a kink in 1 move.
    Step 3. Shift the last column around to the left: the grid wraps around.
       1 2 3 4 5 6
     1 ┌───┐ · · ·
     2 │ ┌─│─┐ · ·
     3 │ │ └─│─┐ ·
     4 └─│───│─│─┐
     5 · └───│─┘ │
     6 · · · └───┘
                 ↑

    Step 4. Remove the kink in row 4, joining columns 1 and 2: its strand is one cell long.
       1 2 3 4 5 6
     1 · ┌───┐ · ·
     2 · │ ┌─│─┐ ·
     3 · │ │ └─│─┐
     4 ┌─┘ │ · │ │ ←
     5 │ · └───│─┘
     6 └───────┘ ·

    Step 5. Remove the kink in column 5, joining rows 3 and 4: its strand is one cell long.
       1 2 3 4 5
     1 ┌───┐ · ·
     2 │ ┌─│─┐ ·
     3 │ │ └─│─┐
     4 │ └───│─┘
     5 └─────┘ ·
               ↑

    Step 6. Remove the kink in column 2, joining rows 2 and 3: its strand is one cell long.
       1 2 3 4
     1 ┌───┐ ·
     2 │ ┌─│─┐
     3 │ └─┘ │
     4 └─────┘
         ↑

    Step 7. Remove the kink in column 2, joining rows 1 and 2: its strand is one cell long.
       1 2 3
     1 ┌─┐ ·
     2 │ └─┐
     3 └───┘
         ↑

       1 2
     1 ┌─┐
     2 └─┘

    Untangled: it's a plain loop after 7 moves.

    """
  with_tool(() => {
    expect run_command("solve", input) == CommandResult { stdout }
  })
}

test "a hint points at a strand, or else gives the verdict" with scenarios {
  stdout = """
       1 2 3
     1 ┌─┐ ·
     2 └─│─┐
     3 · └─┘
       ↑

    Hint: there's a kink in column 1.

    """
  with_tool(() => {
    expect run_command("hint twist") == CommandResult { stdout }
    expect run_command("hint trefoil") == run_command("solve --brief trefoil")
    expect run_command("hint -m 0 trefoil") == run_command("solve --brief -m 0 trefoil")
    expect run_command("hint", input: "++\n++")
      == CommandResult { stdout: "Untangled: it's a plain loop after 0 moves.\n" }
  })
}

test "a knot exits with 3" with scenarios {
  stdout = "Knotted: the search reached a dead end at 5 by 5, where shifts and swaps lead to 1 diagram, and no kink.\n"
  with_tool(() => {
    expect run_command("solve --brief trefoil") == CommandResult { exit_code: 3, stdout }
  })
}

test "a knot is simplified before its verdict, from a file with a byte-order mark and CR LF"
    with scenarios {
  drawing = """
    # A knot with slack. X marks nothing here.
    . . * o . . . . .
    . . . . o . . * .
    . o . . . . * . .
    . . o . . . . . *
    . * . . . o . . .
    * . . . . . o . .
    . . . * . . . o .
    o . . . * . . . .
    . . . . . * . . o

    """
  stdout = """
    Step 1. Remove the kink in row 1, joining columns 3 and 4: its strand is one cell long.
    Hint: the strand in column 4 can be made a kink in 2 moves.
    Step 2. Swap rows 7 and 8: their strands don't overlap.
    Step 3. Shift the last row around to the top: the grid wraps around.
    Step 4. Remove the kink in column 4, joining rows 1 and 2: its strand is one cell long.
    Knotted: the search reached a dead end at 7 by 7, where shifts and swaps lead to 8 diagrams, and no kink.

    """
  with_tool(() => {
    write_file("knot.txt", "\u{feff}" + drawing.replace("\n", "\r\n"))
    expect run_command("solve --brief knot.txt") == CommandResult { exit_code: 3, stdout }
  })
}

test "a search that runs out of room exits with 4, and doesn't speak of a knot" with scenarios {
  stdout = "Undecided: the search ran out of room at 5 by 5, after 0 diagrams. More --memory may settle it.\n"
  with_tool(() => {
    expect run_command("solve -b -m 10 trefoil") == CommandResult { exit_code: 4, stdout }
  })
}

test "a loop is simplified before the search runs out of room" with scenarios {
  input = """
    ..XO.....
    ....O..X.
    .O....X..
    ..O.....X
    .X...O...
    X.....O..
    ...X...O.
    O...X....
    .....X..O

    """
  stdout = """
    Step 1. Remove the kink in row 1, joining columns 3 and 4: its strand is one cell long.
    Undecided: the search ran out of room at 8 by 8, after 0 diagrams. More --memory may settle it.

    """
  with_tool(() => {
    expect run_command("solve --brief --memory 29", input) == CommandResult { exit_code: 4, stdout }
  })
}

const six_trefoils = """
  X.O.................
  .X.O................
  ..X..O..............
  O..X................
  ....X.O.............
  .....X..O...........
  .O....X.............
  .......X.O..........
  ........X..O........
  ....O....X..........
  ..........X.O.......
  ...........X..O.....
  .......O....X.......
  .............X.O....
  ..............X..O..
  ..........O....X....
  ................X.O.
  .................X.O
  .............O....X.
  ................X..O

  """

pub fn too_many(size: Int, advice: Str) -> Text {
  "Undecided: the search ran out of room at {size} by {size}, after 4,294,967,295 diagrams. {advice}\n"
}

pub const may_still_find = "That's too many to count, but more --memory may still find a kink."

// A packed diagram of size 20 takes 46 bytes, so 197,568,495,570 hold all that a search can see.
test "solve and hint don't say to give up while more memory would search further" with scenarios {
  set_time_limit(120s)
  with_tool(() => {
    stdout = too_many(20, may_still_find)
    expect run_command("hint", input: six_trefoils) == CommandResult { exit_code: 4, stdout }
    expect run_command("solve --brief --memory 197568495569", input: six_trefoils)
      == CommandResult { exit_code: 4, stdout }
    expect run_command("solve --brief --memory 197568495570", input: six_trefoils)
      == CommandResult { exit_code: 4, stdout: too_many(20, "No search can see more.") }
  })
}

test "a bad FILE, drawing or --memory exits with 2" with scenarios {
  with_tool(() => {
    expect run_command("solve x") == refusal("\"x\": no such file or folder")
    expect run_command("solve", input: "++\n+")
      == refusal("line 2: a row needs 2 corners, and this has 1")
    expect run_command("solve --memory {each("lots", "-1")} twist")
      == refusal("--memory has to be a size, such as 64M or 8G")
  })
}

test "a drawing of two loops, or with a horizontal strand on top, is refused" with scenarios {
  with_tool(() => {
    expect run_command("solve", input: "++\n++\n..++\n..++\n")
      == refusal("this is 2 loops, and a puzzle is one loop")
    expect run_command("hint", input: ".++\n+-+\n++\n")
      == refusal("line 2, character 2: the vertical strand has to pass over the horizontal one")
  })
}
