test "rows and columns tell of the same corners" {
  trefoil = Diagram.of([0, 1, 2, 3, 4], [2, 3, 4, 0, 1]) else panic("not a diagram")
  expect trefoil.ends(:column, 1) == (1, 3)
  expect trefoil.ends(:row, 3) == (3, 1)
  expect not trefoil.is_plain() and Diagram.plain().is_plain()
}

test "corners that don't make a diagram are refused" {
  expect Diagram.of([], []) is none
  expect Diagram.of([0], [0]) is none
  expect Diagram.of([0, 1], [1, 2, 0]) is none
  expect Diagram.of([0, 1, 2], [1, 0, 2]) is none
  expect Diagram.of([0, 0, 1], [1, 2, 0]) is none
  expect Diagram.of([0, 1, 2], [1, 3, 0]) is none
}

test "separate loops are counted" {
  expect Diagram.plain().loop_count() == 1
  expect Diagram.of([0, 1, 2, 3], [1, 2, 3, 0])?.loop_count() == 1
  expect Diagram.of([0, 1, 2, 3], [2, 3, 0, 1])?.loop_count() == 2
}
