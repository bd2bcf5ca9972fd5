// Lemmas about shifts and swaps.
part of reach

// A loop is stuck if it's in a set of diagrams that no move leaves, and in which none has a kink.
pub proof fn trapped_is_stuck(start: Diagram, is_inside: fn(Diagram) -> Bool) {
  require is_inside(start)
  require every from: Diagram {
    if is_inside(from) { not shows_kink(from) }
  }

  require every from: Diagram {
    every to: Diagram {
      if is_inside(from) and (is_shift(from, to) or is_swap(from, to)) { is_inside(to) }
    }
  }

  claim is_stuck(start)

  prove every path: List<Diagram> {
    if path.size > 0 and path[0] == start and is_path(path) { is_inside(path[path.size - 1]) }
  } by {
    prove every i in 0..path.size { is_inside(path[i]) }
  }
}

pub proof fn moves_subtract(
  from: [Int],
  a: [Int],
  b: [Int],
  right_a: Int,
  down_a: Int,
  right_b: Int,
  down_b: Int,
) {
  require is_moved(from, a, right_a, down_a), is_moved(from, b, right_b, down_b)
  claim is_moved(a, b, around(right_b - right_a, a.size), around(down_b - down_a, a.size))

  size = from.size
  prove every column in 0..size {
    a[column] == around(from[around(column - right_a, size)] + down_a, size)
  }

  prove every column in 0..size {
    b[around(column + around(right_b - right_a, size), size)]
      == around(from[around(column - right_a, size)] + down_b, size)
  }
}
