import ./samples { determinant, every_move, made, random_loop, trefoil }

test "rows and columns tell of the same corners" {
  expect trefoil().ends(:column, 1) == (1, 3)
  expect trefoil().ends(:row, 3) == (3, 1)
  expect not trefoil().is_plain() and Diagram.plain().is_plain()
}

test "corners that don't make a diagram are refused" {
  expect Diagram.of([], []) is none
  expect Diagram.of([0], [0]) is none
  expect Diagram.of([0, 1], [1, 2, 0]) is none
  expect Diagram.of([0, 1, 2], [1, 0, 2]) is none
  expect Diagram.of([0, 0, 1], [1, 2, 0]) is none
  expect Diagram.of([0, 1, 2], [1, 3, 0]) is none
}

test "separate loops are counted" {
  expect Diagram.plain().loop_count() == 1
  expect Diagram.of([0, 1, 2, 3], [1, 2, 3, 0])?.loop_count() == 1
  expect Diagram.of([0, 1, 2, 3], [2, 3, 0, 1])?.loop_count() == 2
}

type SmallSize = Int where 2 <= it <= 12

// Each corner as (line, place along that line), in order.
fn Diagram.corners(self, axis: Axis) -> List<(Int, Int)> {
  var corners = List<(Int, Int)>()
  for rows in [@x.values, @o.values] {
    for column, row in rows {
      corners.push(if axis is :column { (column, row) } else { (row, column) })
    }
  }

  corners.sorted()
}

// What a move does, worked out a corner at a time.
fn moved_corners(corners: [(Int, Int)], move: Move) -> List<(Int, Int)> {
  moved = match move {
    :shift(_, distance) =>
      corners.map(((at, place)) => ((at + distance) % (corners.size / 2), place))
    :swap(_, line) => corners.map(((at, place)) => {
      (if at == line { at + 1 } else if at == line + 1 { line } else { at }, place)
    })
    :remove_kink(_, line) => {
      low = corners[2 * line].1
      corners
        .filter(((at, _)) => at != line)
        .map(((at, place)) => (at - Int(at > line), place - Int(place > low)))
    }
  }

  moved.sorted()
}

test "each allowed move does what it says, and keeps the knot" (size: SmallSize, seed: Int) {
  start = random_loop(size, seed)
  knot = determinant(start)
  for move in every_move(size).filter(move => start.allows(move)) {
    axis = match move {
      :shift(a, _) | :swap(a, _) | :remove_kink(a, _) => a
    }

    var moved = copy start
    moved.apply(move)
    expect moved.corners(axis) == moved_corners(start.corners(axis), move)
    expect moved.loop_count() == 1 and determinant(moved) == knot
  }
}

test "removing a kink undoes adding it" {
  axis = each(Axis.all)
  line = each(0..=5)
  var bent = trefoil()
  bent.add_kink(axis, line, each(0..5), each(true, false))
  bent.apply(:remove_kink(axis, line))
  expect bent == trefoil()
}

test "a trefoil allows only shifts" {
  expect every_move(5).all(move => trefoil().allows(move) == (move is :shift(_, 1..=4)))
}

test "strands that are nested, apart or end on one line can swap" {
  sample = made([0, 1, 4, 2, 3, 5], [3, 2, 5, 4, 0, 1])
  expect sample.allows(:swap(:column, each(0, 1, 2)))
  expect not sample.allows(:swap(:column, each(3, 4, 5)))
}

test "a plain loop has no kink to remove" {
  expect not Diagram.plain().allows(:remove_kink(each(Axis.all), each(0, 1)))
}

test "an answer has to be legal and complete" {
  bent = made([0, 1, 2], [1, 2, 0])
  expect bent.is_untangled_by([:remove_kink(:column, 0)])
  expect not bent.is_untangled_by([])
  expect not bent.is_untangled_by([:remove_kink(:column, 2)])
  expect not bent.is_untangled_by([:remove_kink(:column, 0), :remove_kink(:column, 0)])
}
