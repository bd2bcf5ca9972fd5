// A loop drawn on a square grid. Its corners are marked X and O in turn along the yarn, so each row
// and each column has one of each. A strand joins the two corners of a line, and a vertical strand
// always passes over a horizontal one. Lines are numbered from 0 here, and from 1 for people.
part moves

import ./permutation { Permutation, after }
import ./reach

pub type Axis = column | row

pub fn Axis.across(self) -> Axis {
  if self is :column { :row } else { :column }
}

// x and o take each column to the row of its X and of its O.
pub type Diagram { pub readonly x: Permutation, pub readonly o: Permutation }
  claim @x.size() == @o.size() and @x.size() >= 2
  claim every column in 0..@x.size() { @x.values[column] != @o.values[column] }

// The loop with no tangle at all: a rectangle on a 2 by 2 grid.
pub fn Diagram.plain() -> Diagram {
  Diagram.of([0, 1], [1, 0]) else panic("a rectangle is a diagram")
}

// Returns none unless the lists are permutations of one size, and no X and O share a cell. The
// result may be several loops, so check `loop_count` for one that a person entered.
pub fn Diagram.of(x_rows: [Int], o_rows: [Int]) -> Diagram? {
  claim if result is some(made) { made.x.values == x_rows and made.o.values == o_rows }

  if x_rows.size != o_rows.size or x_rows.size < 2 { return none }
  for column, row in x_rows {
    if row == o_rows[column] { return none }
  }

  Diagram { x: try Permutation.of(x_rows), o: try Permutation.of(o_rows) }
}

pub fn Diagram.size(self) -> Size { @x.size() }

pub fn Diagram.is_plain(self) -> Bool { @size() == 2 }

// Where a line's X and O are, counted along the line.
pub inline fn Diagram.ends(self, axis: Axis, line: Int) -> (Int, Int) {
  require 0 <= line < @size()

  // Every row and column holds exactly two corners, and these are they.
  claim 0 <= result.0 < @size() and 0 <= result.1 < @size() and result.0 != result.1
  claim every place in 0..@size() {
    @has_corner(axis, line, place) == (place == result.0 or place == result.1)
  }

  match axis {
    :column => (@x.values[line], @o.values[line])
    :row => (@x.positions[line], @o.positions[line])
  }
}

// The same two places, with the lower first.
pub inline fn Diagram.span(self, axis: Axis, line: Int) -> (Int, Int) {
  (x, o) = @ends(axis, line)
  (min(x, o), max(x, o))
}

// A strand's length, going whichever way around the grid is shorter. One of length 1 is a kink, or
// would be after a shift.
pub inline fn Diagram.length(self, axis: Axis, line: Int) -> Int {
  (low, high) = @span(axis, line)
  min(high - low, @size() - (high - low))
}

pub spec fn Diagram.has_corner(self, axis: Axis, line: Int, place: Int) -> Bool {
  (column, row) = if axis is :column { (line, place) } else { (place, line) }
  @x.values[column] == row or @o.values[column] == row
}

pub fn Diagram.loop_count(self) -> Int {
  var is_visited = List.filled(@size(), false), loops = 0
  for first in 0..@size() {
    if is_visited[first] { continue }
    loops += 1
    var column = first
    for _ in 0..@size() {
      if is_visited[column] { break }
      is_visited[column] = true
      column = @x.positions[@o.values[column]]
    }
  }

  loops
}
