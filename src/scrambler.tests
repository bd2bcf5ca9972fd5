import ./samples { determinant, has_kink, plenty }
import ./solver

type Side = Int where 2 <= it <= 30

test "a puzzle is one unknotted loop, which the solver untangles" (size: Side, seed: Int) {
  puzzle = scramble(size, seed).diagram
  expect puzzle.size() == size and puzzle.loop_count() == 1 and determinant(puzzle) == 1
  expect solver.solve(puzzle, plenty).verdict == :plain
}

test "most puzzles of the usual size show no kink, and no two are alike" {
  puzzles = List.filled_by(20, seed => scramble(12, seed).diagram)
  expect puzzles.count(has_kink) <= 4
  expect Set.of(puzzles.map(puzzle => puzzle.x.values + puzzle.o.values)).size == 20
}
