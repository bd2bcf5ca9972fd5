// What the moves are, and what "Knotted" means: no shifts and swaps lead to a kink. These
// definitions are only for claims. They don't use the code that makes the moves, so that it can be
// checked against them.
part proofs/reach

import ./diagram { Axis, Diagram, Move }

// Brings a number that's less than a lap out back into 0..size.
pub spec fn around(number: Int, size: Int) -> Int {
  if number < 0 { number + size } else if number >= size { number - size } else { number }
}

// Where a line at `place` is once `line` has swapped with the next, around the edge if need be.
pub spec fn exchanged(place: Int, line: Int, size: Int) -> Int {
  next = around(line + 1, size)
  if place == line { next } else if place == next { line } else { place }
}

// Whether a strand from a to b and one from c to d each run past a corner of the other.
pub spec fn alternate(a: Int, b: Int, c: Int, d: Int) -> Bool {
  (a < c < b or b < c < a or a < d < b or b < d < a)
    and (c < a < d or d < a < c or c < b < d or d < b < c)
}

// Whether a quick test gave the right answer for two strands. It may give either for two that share
// an end, since neighbors that do are a kink, and a search has stopped before then.
pub spec fn is_swap_rule(is_allowed: Bool, a: Int, b: Int, c: Int, d: Int) -> Bool {
  a == c or a == d or b == c or b == d or is_allowed == not alternate(a, b, c, d)
}

pub spec fn are_neighbors(a: Int, b: Int, size: Int) -> Bool {
  around(a + 1, size) == b or around(b + 1, size) == a
}

pub spec fn side(diagram: Diagram) -> Int { diagram.x.values.size }

// Where the Xs of an axis's lines are, and where their Os are.
pub spec fn xs(diagram: Diagram, axis: Axis) -> [Int] {
  if axis is :column { diagram.x.values } else { diagram.x.positions }
}

pub spec fn os(diagram: Diagram, axis: Axis) -> [Int] {
  if axis is :column { diagram.o.values } else { diagram.o.positions }
}

pub spec fn is_short(diagram: Diagram, axis: Axis, line: Int) -> Bool {
  0 <= line < side(diagram)
    and are_neighbors(xs(diagram, axis)[line], os(diagram, axis)[line], side(diagram))
}

// A strand counts even if it takes a shift to make it one cell long.
pub spec fn shows_kink(diagram: Diagram) -> Bool {
  any line in 0..side(diagram) {
    is_short(diagram, :column, line) or is_short(diagram, :row, line)
  }
}

pub spec fn may_swap(diagram: Diagram, axis: Axis, line: Int) -> Bool {
  (x, o, next) = (xs(diagram, axis), os(diagram, axis), around(line + 1, side(diagram)))
  0 <= line < side(diagram) and not alternate(x[line], o[line], x[next], o[next])
}

// Both lists have the row of a mark in each column. Whether `to` is `from` with every mark moved
// right and down, around the edges.
pub spec fn is_moved(from: [Int], to: [Int], right: Int, down: Int) -> Bool {
  size = from.size
  to.size == size and 0 <= right < size and 0 <= down < size and every column in 0..size {
    0 <= from[column] < size
      and to[around(column + right, size)] == around(from[column] + down, size)
  }
}

pub spec fn is_shift_by(from: Diagram, to: Diagram, right: Int, down: Int) -> Bool {
  is_moved(from.x.values, to.x.values, right, down)
    and is_moved(from.o.values, to.o.values, right, down)
}

pub spec fn is_shift(from: Diagram, to: Diagram) -> Bool {
  any right in 0..side(from) {
    any down in 0..side(from) { is_shift_by(from, to, right, down) }
  }
}

// Whether `to` is `from` with a line and the next exchanged.
pub spec fn is_swap_of(from: Diagram, to: Diagram, axis: Axis, line: Int) -> Bool {
  size = side(from)
  side(to) == size and 0 <= line < size and every other in 0..size {
    xs(to, axis)[other] == xs(from, axis)[exchanged(other, line, size)]
      and os(to, axis)[other] == os(from, axis)[exchanged(other, line, size)]
  }
}

pub spec fn is_swap(from: Diagram, to: Diagram) -> Bool {
  any axis: Axis {
    any line in 0..side(from) {
      may_swap(from, axis, line) and is_swap_of(from, to, axis, line)
    }
  }
}

// Whether the columns of each are the rows of the other, with the Xs and Os exchanged.
pub spec fn is_flip(a: Diagram, b: Diagram) -> Bool {
  every axis: Axis {
    xs(b, axis) == os(a, axis.across()) and os(b, axis) == xs(a, axis.across())
  }
}

// Each diagram follows from the one before by a shift or an allowed swap.
pub spec fn is_path(path: [Diagram]) -> Bool {
  every i in 1..path.size {
    is_shift(path[i - 1], path[i]) or is_swap(path[i - 1], path[i])
  }
}

// A spec type's list can be of any length.
spec data Path { diagrams: List<Diagram> }

pub spec fn is_stuck(start: Diagram) -> Bool {
  every path: Path {
    if path.diagrams.size > 0 and path.diagrams[0] == start and is_path(path.diagrams) {
      not shows_kink(path.diagrams[path.diagrams.size - 1])
    }
  }
}

// Whether `to` is `from` without a strand that's one cell long. The other lines keep their order
// and their corners, but for the gaps that close.
pub spec fn is_removal(from: Diagram, to: Diagram, axis: Axis, line: Int) -> Bool {
  if not (0 <= line < side(from) and side(to) == side(from) - 1) { return false }
  (x, o) = (xs(from, axis)[line], os(from, axis)[line])
  (x == o + 1 or o == x + 1) and every other in 0..side(to) {
    was = if other < line { other } else { other + 1 }
    xs(to, axis)[other] == merged(xs(from, axis)[was], min(x, o))
      and os(to, axis)[other] == merged(os(from, axis)[was], min(x, o))
  }
}

// Where a line at `place` is once `line` and the next have become one.
pub spec fn merged(place: Int, line: Int) -> Int {
  if place > line { place - 1 } else { place }
}

// Whether one of the puzzle's moves is legal, and turns `from` into `to`.
pub spec fn is_move(from: Diagram, move: Move, to: Diagram) -> Bool {
  match move {
    :shift(:column, distance) => is_shift_by(from, to, distance, 0)
    :shift(:row, distance) => is_shift_by(from, to, 0, distance)
    :swap(axis, line) =>
      line < side(from) - 1 and may_swap(from, axis, line) and is_swap_of(from, to, axis, line)
    :remove_kink(axis, line) => is_removal(from, to, axis, line)
  }
}

// Whether `to` is `from` with `line` taken out and put back at `place`. The other lines keep their
// order, and every line keeps its corners.
pub spec fn is_slide_of(from: Diagram, to: Diagram, axis: Axis, line: Int, place: Int) -> Bool {
  size = side(from)
  side(to) == size
    and 0 <= line < size
    and 0 <= place < size
    and xs(to, axis)[place] == xs(from, axis)[line]
    and os(to, axis)[place] == os(from, axis)[line]
    and every other in 0..size {
      other == place
        or (xs(to, axis)[other] == xs(from, axis)[slid_from(other, line, place)]
          and os(to, axis)[other] == os(from, axis)[slid_from(other, line, place)])
    }
}

// Where one of those other lines was. It has as many of them before it as it had.
pub spec fn slid_from(now: Int, line: Int, place: Int) -> Int {
  rank = if now > place { now - 1 } else { now }
  if rank >= line { rank + 1 } else { rank }
}

// Whether a line's strand can pass that of each line from there to `place`.
pub spec fn may_slide(diagram: Diagram, axis: Axis, line: Int, place: Int) -> Bool {
  (x, o) = (xs(diagram, axis), os(diagram, axis))
  0 <= line < side(diagram)
    and 0 <= place < side(diagram)
    and every other in min(line, place)..max(line, place) + 1 {
      not alternate(x[line], o[line], x[other], o[other])
    }
}

pub spec fn leads(start: Diagram, moves: [Move], end: Diagram) -> Bool {
  last = moves.last() else return end == start
  any from: Diagram {
    leads(start, moves[..moves.size - 1], from) and is_move(from, last, end)
  }
}

// What it means to someone with the puzzle: no moves at all make a stuck loop any smaller.
pub proof fn stuck_never_shrinks(start: Diagram, moves: [Move], end: Diagram) {
  require is_stuck(start), leads(start, moves, end)
  claim side(end) == side(start) and is_stuck(end)
  decreases moves.size

  if moves.last() is some(last) {
    prove every from: Diagram {
      if leads(start, moves[..moves.size - 1], from) and is_move(from, last, end) {
        side(end) == side(start) and is_stuck(end)
      }
    } by {
      stuck_never_shrinks(start, moves[..moves.size - 1], from)
      stuck_stays_stuck(from, last, end)
    }
  }
}
