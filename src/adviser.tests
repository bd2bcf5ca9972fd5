import ./samples { made }

// Following this knot's yarn one way gets stuck at size 10, and the other way at size 9.
fn two_way_knot() -> Diagram {
  made(
    [1, 14, 13, 12, 11, 6, 10, 3, 7, 5, 8, 9, 0, 4, 2],
    [3, 9, 6, 10, 4, 12, 2, 0, 1, 11, 14, 5, 8, 13, 7],
  )
}

test "advice is for the picture, whichever way the yarn runs" {
  knot = two_way_knot()
  var adviser = Adviser.new(1 << 30)
  adviser.consult(each(knot, made(knot.o.values, knot.x.values)))
  expect adviser.advice() is :verdict(text) and text.contains("10 by 10")
}

test "a knot's verdict stands while its answer's moves are made" {
  var knot = two_way_knot(), adviser = Adviser.new(1 << 30)
  solution = solver.solve(knot, 1 << 30)
  expected = steps.verdict(knot, solution)
  for move in solution.moves {
    adviser.consult(knot)
    expect adviser.advice() == :verdict(expected)
    knot.apply(move)
    adviser.note(move)
  }

  expect adviser.answer?.made == solution.moves.size
  adviser.note(:shift(:row, 1))
  expect adviser.answer?.made is none
}
