import ./samples { made }

test "a goal is traced back through the swaps and shifts of its own axis" {
  moves: List<Move> = [
    :swap(:row, 3),
    :shift(:row, 1),
    :swap(:column, 0),
    :shift(:column, 2),
    :swap(:row, 0),
    :swap(:row, 3),
    :swap(:row, 1),
    :swap(:row, 1),
    :remove_kink(:row, 1),
    :remove_kink(:column, 0),
  ]
  expect next_goal(5, moves)?.hint() == "Hint: the strand in row 4 can be made a kink in 8 moves."
  expect next_goal(5, moves[1..])?.strand == Mark { axis: :row, line: 4 }
  expect next_goal(4, moves[9..])?.hint() == "Hint: there's a kink in column 1."
  expect next_goal(5, moves[..8]) is none
}

test "a swap's reason fits its strands" {
  sample = made([0, 1, 4, 2, 3, 5], [3, 2, 5, 4, 0, 1])
  expect reason(sample, :swap(:column, 0)) == "one strand fits inside the other"
  expect reason(sample, :swap(:column, each(1, 2))) == "their strands don't overlap"
}
