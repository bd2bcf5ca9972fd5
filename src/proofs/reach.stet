// Lemmas about shifts and swaps.
part of reach

// A loop is stuck if it's in a set of diagrams that no move leaves, and in which none has a kink.
pub proof fn trapped_is_stuck(start: Diagram, is_inside: fn(Diagram) -> Bool) {
  require is_inside(start)
  require every from: Diagram {
    if is_inside(from) { not shows_kink(from) }
  }

  require every from: Diagram {
    every to: Diagram {
      if is_inside(from) and (is_shift(from, to) or is_swap(from, to)) { is_inside(to) }
    }
  }

  claim is_stuck(start)

  prove every path: Path {
    if path.diagrams.size > 0 and path.diagrams[0] == start and is_path(path.diagrams) {
      is_inside(path.diagrams[path.diagrams.size - 1])
    }
  } by {
    prove every i in 0..path.diagrams.size { is_inside(path.diagrams[i]) }
  }
}

proof fn stuck_stays_stuck(from: Diagram, move: Move, to: Diagram) {
  require is_stuck(from), is_move(from, move, to)
  claim side(to) == side(from) and is_stuck(to)

  alone = Path { diagrams: [from] }
  prove is_path(alone.diagrams) and not shows_kink(from)
  prove if move is :remove_kink(axis, line) { not is_short(from, axis, line) }
  prove is_shift(from, to) or is_swap(from, to)
  prove every path: Path {
    if path.diagrams.size > 0 and path.diagrams[0] == to and is_path(path.diagrams) {
      not shows_kink(path.diagrams[path.diagrams.size - 1])
    }
  } by {
    longer = Path { diagrams: [from] + path.diagrams }
    prove is_path(longer.diagrams)
    prove not shows_kink(longer.diagrams[longer.diagrams.size - 1])
  }
}

pub proof fn moves_subtract(
  from: [Int],
  a: [Int],
  b: [Int],
  right_a: Int,
  down_a: Int,
  right_b: Int,
  down_b: Int,
) {
  require is_moved(from, a, right_a, down_a), is_moved(from, b, right_b, down_b)
  claim is_moved(a, b, around(right_b - right_a, a.size), around(down_b - down_a, a.size))

  size = from.size
  prove every column in 0..size {
    a[column] == around(from[around(column - right_a, size)] + down_a, size)
  }
}

pub proof fn moves_add(
  a: [Int],
  b: [Int],
  c: [Int],
  right: Int,
  down: Int,
  more_right: Int,
  more_down: Int,
) {
  require is_moved(a, b, right, down), is_moved(b, c, more_right, more_down)
  claim is_moved(a, c, around(right + more_right, a.size), around(down + more_down, a.size))
}

// A shift, as it looks from either axis: its lines move `along`, and their corners move `across`.
proof fn shift_on_axis(from: Diagram, to: Diagram, axis: Axis, along: Int, across: Int) {
  claim (is_moved(xs(from, axis), xs(to, axis), along, across)
      and is_moved(os(from, axis), os(to, axis), along, across))
    == if axis is :column {
      is_shift_by(from, to, along, across)
    } else {
      is_shift_by(from, to, across, along)
    }
}

pub proof fn shift_keeps_kinks(from: Diagram, to: Diagram) {
  require is_shift(from, to)
  claim shows_kink(to) == shows_kink(from)

  size = side(from)
  prove every right in 0..size {
    every down in 0..size {
      if is_shift_by(from, to, right, down) { shows_kink(to) == shows_kink(from) }
    }
  } by {
    shift_on_axis(from, to, :row, down, right)
    prove every line in 0..size {
      is_short(from, :column, line) == is_short(to, :column, around(line + right, size))
    }

    prove every line in 0..size {
      is_short(from, :row, line) == is_short(to, :row, around(line + down, size))
    }

    prove every line in 0..size {
      is_short(to, :column, line) == is_short(from, :column, around(line - right, size))
    }

    prove every line in 0..size {
      is_short(to, :row, line) == is_short(from, :row, around(line - down, size))
    }
  }
}

pub proof fn shift_keeps_alternation(a: Int, b: Int, c: Int, d: Int, distance: Int, size: Int) {
  require 0 <= a < size, 0 <= b < size, 0 <= c < size, 0 <= d < size, 0 <= distance < size
  claim alternate(a, b, c, d) == alternate(
    around(a + distance, size),
    around(b + distance, size),
    around(c + distance, size),
    around(d + distance, size),
  )
}

// Whether there's an allowed swap of `own` that makes a shift of `to`.
pub spec fn has_swap_like(own: Diagram, to: Diagram) -> Bool {
  any axis: Axis {
    any line in 0..side(own) {
      may_swap(own, axis, line) and every next: Diagram {
        if is_swap_of(own, next, axis, line) { is_shift(next, to) }
      }
    }
  }
}

// So a search only has to try the swaps of one of a diagram's shifts.
pub proof fn swaps_commute_with_shifts(own: Diagram, from: Diagram, to: Diagram) {
  require is_shift(own, from), is_swap(from, to)
  claim has_swap_like(own, to)

  size = side(own)
  prove every right in 0..size {
    every down in 0..size {
      every axis: Axis {
        every line in 0..size {
          if is_shift_by(own, from, right, down)
              and may_swap(from, axis, line)
              and is_swap_of(from, to, axis, line) {
            has_swap_like(own, to)
          }
        }
      }
    }
  } by {
    (along, across) = if axis is :column { (right, down) } else { (down, right) }
    shift_on_axis(own, from, axis, along, across)
    own_line = around(line - along, size)
    own_next = around(own_line + 1, size)
    (x, o) = (xs(own, axis), os(own, axis))
    prove around(own_line + along, size) == line
      and around(own_next + along, size) == around(line + 1, size)
    shift_keeps_alternation(x[own_line], o[own_line], x[own_next], o[own_next], across, size)
    prove may_swap(own, axis, own_line)
    prove every next: Diagram {
      if is_swap_of(own, next, axis, own_line) { is_shift_by(next, to, right, down) }
    } by {
      exchange_is_moved(x, xs(from, axis), xs(next, axis), xs(to, axis), own_line, along, across)
      exchange_is_moved(o, os(from, axis), os(next, axis), os(to, axis), own_line, along, across)
      shift_on_axis(next, to, axis, along, across)
    }
  }
}

proof fn exchange_is_moved(
  own: [Int],
  from: [Int],
  next: [Int],
  to: [Int],
  line: Int,
  along: Int,
  across: Int,
) {
  require is_moved(own, from, along, across), 0 <= line < own.size
  require next.size == own.size, to.size == own.size
  require every i in 0..own.size { next[i] == own[exchanged(i, line, own.size)] }
  require every i in 0..own.size {
    to[i] == from[exchanged(i, around(line + along, own.size), own.size)]
  }

  claim is_moved(next, to, along, across)
}

// A swap moves the corners of the lines across it.
pub proof fn swap_from_across(from: Diagram, to: Diagram, axis: Axis, line: Int) {
  require is_swap_of(from, to, axis, line)
  claim every other in 0..side(from) {
    xs(to, axis.across())[other] == exchanged(xs(from, axis.across())[other], line, side(from))
      and os(to, axis.across())[other]
        == exchanged(os(from, axis.across())[other], line, side(from))
  }

  size = side(from)

  prove every other in 0..size {
    os(to, axis)[exchanged(os(from, axis.across())[other], line, size)] == other
  }
}

// Only the four strands that end on the swapped lines can become kinks.
pub proof fn swap_makes_no_other_kink(from: Diagram, to: Diagram, axis: Axis, line: Int) {
  require is_swap_of(from, to, axis, line), not shows_kink(from)
  require every moved in [line, around(line + 1, side(from))] {
    not is_short(to, axis.across(), xs(to, axis)[moved])
      and not is_short(to, axis.across(), os(to, axis)[moved])
  }

  claim not shows_kink(to)

  size = side(from)
  swap_from_across(from, to, axis, line)
  prove every other in 0..size {
    not is_short(from, axis, other) and not is_short(from, axis.across(), other)
  }

  prove every other in 0..size {
    is_short(to, axis, other) == is_short(from, axis, exchanged(other, line, size))
  }

  prove every other in 0..size { not is_short(to, axis.across(), other) }
}

pub proof fn swap_undoes_itself(from: Diagram, to: Diagram, back: Diagram, axis: Axis, line: Int) {
  require is_swap_of(from, to, axis, line), is_swap_of(to, back, axis, line)
  claim back == from

  prove xs(back, axis) == xs(from, axis) and os(back, axis) == os(from, axis)
}

proof fn flip_keeps_moves(from: Diagram, to: Diagram, flipped_from: Diagram, flipped_to: Diagram) {
  require is_flip(from, flipped_from), is_flip(to, flipped_to)
  claim if is_shift(from, to) { is_shift(flipped_from, flipped_to) }
  claim if is_swap(from, to) { is_swap(flipped_from, flipped_to) }

  size = side(from)
  prove every right in 0..size {
    every down in 0..size {
      if is_shift_by(from, to, right, down) { is_shift_by(flipped_from, flipped_to, down, right) }
    }
  }

  prove every axis: Axis {
    every line in 0..size {
      if may_swap(from, axis, line) and is_swap_of(from, to, axis, line) {
        may_swap(flipped_from, axis.across(), line)
          and is_swap_of(flipped_from, flipped_to, axis.across(), line)
      }
    }
  }
}

// A trap for the flipped diagram does as well.
pub proof fn trapped_flip_is_stuck(
  start: Diagram,
  flipped: Diagram,
  is_inside: fn(Diagram) -> Bool,
) {
  require is_flip(start, flipped), is_inside(flipped)
  require every from: Diagram {
    if is_inside(from) { not shows_kink(from) }
  }

  require every from: Diagram {
    every to: Diagram {
      if is_inside(from) and (is_shift(from, to) or is_swap(from, to)) { is_inside(to) }
    }
  }

  claim is_stuck(start)

  prove every from: Diagram {
    if shows_kink(from) { shows_kink(from.flipped()) }
  }

  prove every from: Diagram {
    every to: Diagram {
      if is_inside(from.flipped()) and (is_shift(from, to) or is_swap(from, to)) {
        is_inside(to.flipped())
      }
    }
  } by {
    flip_keeps_moves(from, to, from.flipped(), to.flipped())
  }

  trapped_is_stuck(start, diagram => is_inside(diagram.flipped()))
}

proof fn move_has_one_end(from: Diagram, move: Move, a: Diagram, b: Diagram) {
  require is_move(from, move, a), is_move(from, move, b)
  claim a == b

  match move {
    :shift(axis, distance) => {
      (right, down) = if axis is :column { (distance, 0) } else { (0, distance) }
      moves_subtract(from.x.values, a.x.values, b.x.values, right, down, right, down)
      moves_subtract(from.o.values, a.o.values, b.o.values, right, down, right, down)
    }
    :swap(axis, _) | :remove_kink(axis, _) => {
      prove xs(a, axis) == xs(b, axis) and os(a, axis) == os(b, axis)
    }
  }
}

pub proof fn moves_have_one_end(start: Diagram, moves: [Move], a: Diagram, b: Diagram) {
  require leads(start, moves, a), leads(start, moves, b)
  claim a == b
  decreases moves.size

  if moves.last() is some(last) {
    earlier = moves[..moves.size - 1]
    prove every from_a: Diagram {
      every from_b: Diagram {
        if leads(start, earlier, from_a)
            and is_move(from_a, last, a)
            and leads(start, earlier, from_b)
            and is_move(from_b, last, b) {
          a == b
        }
      }
    } by {
      moves_have_one_end(start, earlier, from_a, from_b)
      move_has_one_end(from_a, last, a, b)
    }
  }
}
