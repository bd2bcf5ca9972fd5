fn made(values: [Int]) -> Permutation { Permutation.of(values) else panic("not a permutation") }

test "a list is a permutation just when it sorts to 0, 1, 2" {
  values = [each(-1..4), each(-1..4), each(-1..4)]
  expect (Permutation.of(values) is not none) == (values.sorted() == [0, 1, 2])
}

test "each change gives the expected values, and their inverse" {
  var start = made([2, 0, 3, 1])
  expect start.positions == [1, 3, 0, 2]
  expect start.rotated(1) == made([1, 2, 0, 3])
  expect start.without(0) == made([0, 2, 1])
  expect start.inserting(1, 2) == made([3, 2, 0, 4, 1])
  start.exchange(0, 3)
  expect start == made([1, 0, 3, 2])
}

test "taking out what was put in changes nothing" {
  start = made([2, 0, 3, 1])
  position = each(0..5)
  expect start.inserting(position, each(0..5)).without(position) == start
}
