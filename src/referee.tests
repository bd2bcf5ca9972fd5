import ./commands
import ./samples { every_move, made, random_loop, trefoil }

test "the first refusal that applies is given" {
  axis = each(Axis.all)
  expect legal_turn(
    trefoil(),
    :swap(axis, each(0, 6, Size.largest()), each(1, 3, 5, 6)),
  ) fails :no_such_line(_, 5)
  expect legal_turn(trefoil(), :remove(axis, each(0, 6))) fails :no_such_line(_, 5)
  expect legal_turn(trefoil(), :shift(axis, each(0, 5))) fails :bad_distance(5)
  expect legal_turn(trefoil(), :swap(axis, 1, each(1, 3, 5))) fails :not_neighbors(_)
  expect legal_turn(trefoil(), :swap(axis, 2, each(1, 3))) fails :strands_cross
}

test "the first refusal that applies to a slide is given" {
  axis = each(Axis.all)
  outside = each(0, 6, Size.largest())
  expect legal_turn(trefoil(), :slide(axis, outside, each(outside, 1, 5))) fails :no_such_line(_, 5)
  expect legal_turn(trefoil(), :slide(axis, 1, outside)) fails :no_such_line(_, 5)
  expect legal_turn(trefoil(), :slide(axis, 2, 2)) fails :already_there(_)
  expect legal_turn(trefoil(), :slide(axis, 2, each(1, 3, 5))) fails :strands_cross
}

test "a strand's length is the one in the picture, even if a shift would make it a kink" {
  expect legal_turn(made([0, 1, 2, 3], [3, 0, 1, 2]), :remove(:column, 1)) fails :too_long(3)
}

test "a swap is the same in either order" {
  sample = made([0, 1, 4, 2, 3, 5], [3, 2, 5, 4, 0, 1])
  expect legal_turn(sample, :swap(:column, 3, each(2, 4))) is :move(:swap(:column, 1 | 2))
  expect legal_turn(sample, :swap(:column, 2, 3)) == legal_turn(sample, :swap(:column, 3, 2))
}

test "a length is written as a count, and a line's number isn't" {
  expect Refusal.too_long(1200).message() == "that strand is 1,200 cells long."
  expect Refusal.no_such_line(:column, 1200).message() == "columns go from 1 to 1200."
  expect Refusal.bad_distance(1201).message() == "a shift is by 1 to 1200."
}

fn typed(diagram: Diagram, line: Str) -> Move? {
  :attempt(attempt) = try commands.parse(line) else return none
  turn = legal_turn(diagram, attempt) catch _ { return none }
  if turn is :move(move) { move } else { panic("a move was taken for a slide") }
}

type Side = Int where 2 <= it <= 16

test "a move that's written out is accepted just when it's legal" (size: Side, seed: Int) {
  start = random_loop(size, seed)
  for move in every_move(size) {
    expect typed(start, commands.written(move)) == if start.allows(move) { move } else { none }
  }
}
