import ./samples { drawn, random_loop, trefoil }

test "vertical strands pass over horizontal ones" {
  expect drawn(trefoil()).lines() == [
    "   1 2 3 4 5",
    " 1 ┌─────┐ ·",
    " 2 │ ┌───│─┐",
    " 3 └─│─┐ │ │",
    " 4 · └─│─┘ │",
    " 5 · · └───┘",
  ]
}

test "arrows point at the marked lines" {
  marks = [Mark { axis: :row, line: 0 }, Mark { axis: :column, line: 1 }]
  expect drawn(Diagram.plain(), marks) == "   1 2\n 1 ┌─┐ ←\n 2 └─┘\n     ↑\n"
}

test "cells widen to fit their numbers" {
  lines = drawn(random_loop(10, 1)).lines()
  expect lines[0] == "     1  2  3  4  5  6  7  8  9 10"
  expect lines.all(line => line.char_count() == 33)
}
