import ./samples {
  after_moves, drawn, made, plain_search, plenty, random_loop, read, reversed, trefoil, trefoils,
  two_way_knot,
}
import ./scrambler
import ./search

test "each move has words, and arrows at the lines that move" {
  expect instruction(trefoil(), :shift(:column, 1)) == "Shift the last column around to the left"
  expect instruction(trefoil(), :shift(:row, 2)) == "Shift the last 2 rows around to the top"
  expect instruction(trefoil(), :swap(:row, 2)) == "Swap rows 3 and 4"
  expect marks(trefoil(), :shift(:row, 2)).map(mark => mark.line) == [4, 3]
  expect marks(trefoil(), :swap(:row, 2)).map(mark => mark.line) == [2, 3]
}

test "a hint comes before each run of moves that uncovers a kink" {
  start = made([0, 1, 2, 3], [3, 0, 1, 2])
  moves: List<Move> = [
    :remove_kink(:column, 3),
    :shift(:row, 1),
    :swap(:column, 0),
    :remove_kink(:column, 1),
  ]
  var text = ""
  tell(start, Solution { moves, verdict: :plain }, false, piece => text.add(piece))
  expect text.lines() == [
    "Step 1. Remove the kink in column 4, joining rows 3 and 4: its strand is one cell long.",
    "Hint: the strand in column 1 can be made a kink in 2 moves.",
    "Step 2. Shift the last row around to the top: the grid wraps around.",
    "Step 3. Swap columns 1 and 2: their strands don't overlap.",
    "Step 4. Remove the kink in column 2, joining rows 1 and 2: its strand is one cell long.",
    "Untangled: it's a plain loop after 4 moves.",
  ]
}

// Reads an instruction as a person would.
fn move_in(sentence: Str) -> Move {
  words = sentence.replace(",", "").words().map(word => copy word)
  noun = words.first_where(word => word.starts_with("row") or word.starts_with("column")) else ""
  axis = Axis.from_name(noun.trim_suffix("s")) else panic("no row or column is named")
  line = (words.filter_map(word => word.to_int()).first() else 1) - 1
  match words[1] {
    "Shift" => :shift(axis, 1)
    "Swap" => :swap(axis, line)
    else => :remove_kink(axis, line)
  }
}

type Side = Int where 3 <= it <= 16

test "doing what each step says to its picture gives the next picture" (size: Side, seed: Int) {
  start = scrambler.scramble(size, seed).diagram
  var text = "", expected = drawn(start)
  tell(start, solver.solve(start, plenty), true, piece => text.add(piece))

  blocks = text.split_text("\n\n").list()
  for block in blocks[..blocks.size - 2] {
    (sentence, some(drawing)) =
      (block.cut_text("Step ").1 else "").cut('\n') else panic("not a step")
    var shown = read(drawing)
    expect drawn(shown) == expected
    move = move_in(sentence)
    expect shown.allows(move)
    shown.apply(move)
    expected = drawn(shown)
  }

  expect "{blocks[blocks.size - 2]}\n" == expected and expected == drawn(Diagram.plain())
}

fn first_hint(start: Diagram, solution: Solution) -> Text {
  var text = ""
  tell_first_hint(start, solution, piece => text.add(piece))
  text
}

test "a knot's verdict doesn't rule out a size that other moves reach" {
  start = two_way_knot()
  expect after_moves(start, solver.solve(reversed(start), plenty).moves).size() == 9

  verdict = first_hint(start, solver.solve(start, plenty))
  expect verdict.starts_with("Knotted") and verdict.contains("10 by 10")
  expect not verdict.contains("can't get smaller")
}

type LoopSide = Int where 5 <= it <= 20

// Each fact is worked out again from the loop where the steps end. Before adding words to a
// verdict, check here that they're true.
test "a verdict says only what's true of where the steps end" (size: LoopSide, seed: Int) {
  start = random_loop(size, seed)
  memory = each(0, 300, 10_000)
  solution = solver.solve(start, memory)
  end = after_moves(start, solution.moves)
  var text = ""
  tell(start, solution, false, piece => text.add(piece))

  place = "{end.size()} by {end.size()}"
  expected = match solution.verdict {
    :plain => {
      expect end.size() == 2
      "Untangled: it's a plain loop after {solution.moves.size.with_noun("move", "moves")}."
    }
    :knotted(_) => {
      (swaps_to_kink, count) = plain_search(end)
      expect swaps_to_kink is none
      "Knotted: the search reached a dead end at {place}, where shifts and swaps lead to {diagrams(count)}, and no kink."
    }
    :out_of_room(_) => {
      room = search.capacity(end.size(), memory)
      "Undecided: the search ran out of room at {place}, after {diagrams(room)}. More --memory may settle it."
    }
    :uncountable => "Undecided: the search ran out of room at {place}, after 4,294,967,295 diagrams. That's too many to count, but more --memory may still find a kink."
  }

  expect text.lines().last() == expected
  expect solution.verdict is :plain or first_hint(start, solution) == "{expected}\n"
}

type Power = Int where 0 <= it <= 62

test "more memory is advised just when it would buy more diagrams" (size: LoopSide, power: Power) {
  room = search.capacity(size, 1 << power)
  verdict = conclusion(Solution { moves: [], verdict: :out_of_room(room) }, size)
  expect verdict.contains("More --memory") == (search.capacity(size, Int.max_value()) > room)
}

// These knots have more diagrams than any count, so the verdict's number needn't be the search's.
test "a real verdict only says to give up when no memory would search further" {
  set_time_limit(120s)
  start = trefoils(each(6, 8, 10))
  most = search.capacity(start.size(), Int.max_value())
  enough = most * ((1 << 30) / search.capacity(start.size(), 1 << 30))
  memory = each(0, 100_000, 4 << 20, enough - 1, enough)
  line = verdict(start, solver.solve(start, memory))
  expect line.starts_with("Undecided") and line.contains("{start.size()} by {start.size()}")
  expect line.contains("No search can see more") == (memory >= enough)
  expect line.contains("ore --memory may") == (memory < enough)
}

// A picture grows as the square of the size, and a large one wouldn't fit in the memory allowed.
test "no more than a line of output is held at once" (size: LoopSide, seed: Int) {
  start = random_loop(size, seed)
  solution = solver.solve(start, 10_000)
  tell(start, solution, true, piece => { expect piece.count("\n") == 1 })
  tell_first_hint(start, solution, piece => { expect piece.count("\n") == 1 })
}
