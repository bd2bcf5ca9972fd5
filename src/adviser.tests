import ./samples { plenty, reversed, two_way_knot }

test "advice is for the picture, whichever way the yarn runs" {
  knot = two_way_knot()
  var adviser = Adviser.new(plenty)
  adviser.consult(each(knot, reversed(knot)))
  expect adviser.advice() is :verdict(text) and text.contains("10 by 10")
}

test "a knot's verdict stands while its answer's moves are made" {
  var knot = two_way_knot(), adviser = Adviser.new(plenty)
  solution = solver.solve(knot, plenty)
  expected = steps.verdict(knot, solution)
  for move in solution.moves {
    adviser.consult(knot)
    expect adviser.advice() == :verdict(expected)
    knot.apply(move)
    adviser.note(move)
  }

  expect adviser.answer?.made == solution.moves.size
  adviser.note(:shift(:row, 1))
  expect adviser.answer?.made is none
}
