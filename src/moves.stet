// The moves that change a diagram without changing how its yarn is knotted.
part of diagram

pub type Move =
  | shift(axis: Axis, distance: Int)  // Moves every line on, and the last ones around to the front.
  | swap(axis: Axis, line: Int)       // Swaps a line with the next.
  | remove_kink(axis: Axis, line: Int)

pub fn Diagram.allows(self, move: Move) -> Bool {
  match move {
    :shift(_, distance) => 0 < distance < @size()
    :swap(axis, line) => 0 <= line < @size() - 1 and @can_swap(axis, line)
    :remove_kink(axis, line) => 0 <= line < @size() and @is_kink(axis, line)
  }
}

pub fn Diagram.apply(edit self, move: Move) {
  require @allows(move)
  claim @size() == (old self).size() - if move is :remove_kink(_, _) { 1 } else { 0 }
  claim reach.is_move(old self, move, self)

  match move {
    :shift(axis, distance) => @shift(axis, distance)
    :swap(axis, line) => @swap(axis, line)
    :remove_kink(axis, line) => @remove_kink(axis, line)
  }
}

// Whether every move is allowed in its turn, and they end in a plain loop.
pub fn Diagram.is_untangled_by(self, moves: [Move]) -> Bool {
  var current = copy self
  for move in moves {
    if not current.allows(move) { return false }
    current.apply(move)
  }

  current.is_plain()
}

// A line can swap with the next unless their strands' ends alternate. The last line's neighbor is
// the first, since a shift brings them together.
pub inline fn Diagram.can_swap(self, axis: Axis, line: Int) -> Bool {
  require 0 <= line < @size()

  // To get past each other, one strand has to slide behind the other. It can't if each of them has
  // to stay in front, and then they'd have to pass through each other.
  claim result
    == not (@straddles(axis, line, after(line, @size()))
      and @straddles(axis, after(line, @size()), line))
  claim result == reach.may_swap(self, axis, line)

  @can_pass(axis, line, after(line, @size()))
}

// Whether two lines could swap if they were neighbors.
pub inline fn Diagram.can_pass(self, axis: Axis, line: Int, other: Int) -> Bool {
  (a, b) = @span(axis, line)
  (c, d) = @span(axis, other)
  not (((a < c) & (c < b) & (b < d)) | ((c < a) & (a < d) & (d < b)))
}

// Whether one line's strand runs past a corner of another's. The yarn that leaves that corner
// crosses it at some point in a swap, which fixes which of the two is in front.
pub spec fn Diagram.straddles(self, axis: Axis, line: Int, other: Int) -> Bool {
  (x, o) = @ends(axis, line)
  (other_x, other_o) = @ends(axis, other)
  x < other_x < o or o < other_x < x or x < other_o < o or o < other_o < x
}

// Unlike the move, this also swaps the last line with the first, which saves the search two shifts.
pub fn Diagram.swap(edit self, axis: Axis, line: Int) {
  require 0 <= line < @size()
  proved require @can_swap(axis, line)
  claim @size() == (old self).size()
  claim reach.is_swap_of(old self, self, axis, line)

  next = after(line, @size())
  @turn_to(axis)
  @x.exchange(line, next)
  @o.exchange(line, next)
  @turn_to(axis)
}

// The lengths of the strands that end on a line or the next. A swap there changes no others.
pub inline fn Diagram.lengths_across(self, axis: Axis, line: Int) -> [Int; 4] {
  (a, b) = @ends(axis, line)
  (c, d) = @ends(axis, after(line, @size()))
  across = axis.across()
  [@length(across, a), @length(across, b), @length(across, c), @length(across, d)]
}

// A kink is a strand that's one cell long, unless it's a side of a loop that has only four corners.
pub fn Diagram.is_kink(self, axis: Axis, line: Int) -> Bool {
  require 0 <= line < @size()

  (x, o) = @ends(axis, line)
  (x - o).abs() == 1 and @ends(axis.across(), x).1 != @ends(axis.across(), o).0
}

// Takes out the kink's line, which merges the two lines that it joined.
fn Diagram.remove_kink(edit self, axis: Axis, line: Int) {
  require 0 <= line < @size(), @is_kink(axis, line)
  claim @size() == (old self).size() - 1
  claim reach.is_removal(old self, self, axis, line)

  @turn_to(axis)
  self = Diagram { x: @x.without(line), o: @o.without(line) }
  @turn_to(axis)
}

// The opposite of removing a kink, for scrambling and undoing. It cuts the strand of line `cut` on
// the other axis in two, and joins the halves by a kink in a new line, numbered `line`.
pub fn Diagram.add_kink(edit self, axis: Axis, line: Int, cut: Int, is_x_first: Bool) {
  require 0 <= line <= @size(), 0 <= cut < @size()
  claim @size() == (old self).size() + 1 and @is_kink(axis, line)
  claim @ends(axis, line) == if is_x_first { (cut, cut + 1) } else { (cut + 1, cut) }
  claim reach.is_removal(self, old self, axis, line)

  (x, o) = if is_x_first { (cut, cut + 1) } else { (cut + 1, cut) }
  @turn_to(axis)
  self = Diagram { x: @x.inserting(line, x), o: @o.inserting(line, o) }
  @turn_to(axis)
}

fn Diagram.shift(edit self, axis: Axis, distance: Int) {
  require 0 < distance < @size()
  claim @size() == (old self).size()
  claim if axis is :column { reach.is_shift_by(old self, self, distance, 0) }
  claim if axis is :row { reach.is_shift_by(old self, self, 0, distance) }

  @turn_to(axis)
  self = Diagram { x: @x.rotated(distance), o: @o.rotated(distance) }
  @turn_to(axis)
}

// The grid flipped about its diagonal, with its yarn running the other way.
pub fn Diagram.flipped(self) -> Diagram {
  claim never panics
  claim reach.is_flip(self, result)

  var flipped = Diagram { x: @o, o: @x }
  flipped.turn_to(:row)
  flipped
}

// Each move is written for columns. For rows, this flips the grid about its diagonal, and a second
// call flips it back.
inline fn Diagram.turn_to(edit self, axis: Axis) {
  if axis is :row {
    @x.invert()
    @o.invert()
  }
}
