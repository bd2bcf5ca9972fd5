import ./samples { trefoil }

test "each move has words, and arrows at the lines that move" {
  expect instruction(trefoil(), :shift(:column, 1)) == "Shift the last column around to the left"
  expect instruction(trefoil(), :shift(:row, 2)) == "Shift the last 2 rows around to the top"
  expect instruction(trefoil(), :swap(:row, 2)) == "Swap rows 3 and 4"
  expect marks(trefoil(), :shift(:row, 2)).map(mark => mark.line) == [4, 3]
  expect marks(trefoil(), :swap(:row, 2)).map(mark => mark.line) == [2, 3]
}
