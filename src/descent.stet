// In a large grid, the searches nearly always go the same way. The nearest runs out of room within
// a swap or two, and the tightest goes straight downhill to a kink. This works out what they'd
// answer in those cases, without listing the hundreds of neighbors that they pass by.
import ./diagram { Axis, Diagram }
import ./packing
import ./permutation { after, before, wrapped }
import ./search { Order, Swap }
import ./tour { Tour }

// Two slopes that aren't slopes.
const blocked: i16 = 0x7fff
const makes_kink: i16 = -0x7fff

// The pull of a strand that would be a kink. No sum of the others comes near half of it.
const kink_pull: i16 = -0x1000

// A swap can fail to commute with two others on its own axis, and four on the other.
const most_conflicts = 6

type Descent {
  diagram: Diagram,
  size: Size,
  pulls: List<i16>,   // What a strand's cost gains if an end moves on, by its gap plus the size.
  slopes: List<i16>,  // What each swap adds to the cost: the columns', and then the rows'.
  allowed: Int = 0,   // How many swaps aren't blocked.
}

// What the nearest search finds with room for `nearest` diagrams, or if it runs out, what the
// tightest finds with room for `tightest`. Returns none if it can't tell, or if that's no kink.
pub fn find_kink(start: Diagram, nearest: Int, tightest: Int) -> List<Swap>? {
  if nearest == 0 { return none }
  var descent = Descent.new(start)
  if descent.kink_swap() is some(last) { return [last] }
  if not descent.nearest_overflows(nearest) { return none }

  path = try descent.go_down(tightest)
  if not is_lopsided(start, path.size + 2) { return none }
  last = descent.kink_swap() else panic("the path ends beside a kink")
  descent.retrace(path) + [last]
}

fn Descent.new(start: Diagram) -> Descent {
  size = start.size()

  // A strand's gap is how far on its other end is, and goes down by 1 when this end moves on.
  var pulls = List.filled(size, i16(0)), cost = Order.tightest.cost(1)
  for length in 2..=size / 2 {
    longer_cost = Order.tightest.cost(length)
    pulls[length] = if length == 2 { kink_pull } else { i16(cost - longer_cost) }
    pulls[size - length + 1] = i16(longer_cost - cost)
    cost = longer_cost
  }

  var descent = Descent {
    diagram: start,
    size,
    pulls: pulls + pulls,
    slopes: List.filled(2 * size, blocked),
  }

  for line in 0..size { descent.measure(:column, line) }
  for line in 0..size { descent.measure(:row, line) }
  descent
}

inline fn Descent.measure(edit self, axis: Axis, line: Int) {
  next = after(line, @size)
  (a, b) = @joined(axis, line)
  (c, d) = @joined(axis, next)
  sum = @pulls[@size + a - line]
    + @pulls[@size + b - line]
    + @pulls[@size + next - c]
    + @pulls[@size + next - d]
  is_allowed = @diagram.can_swap(axis, line)
  edit stored = @slopes[Int(axis) * @size + line]
  @allowed += Int(is_allowed) - Int(stored != blocked)

  // Whether a swap is allowed is hard to predict, so this does without a branch.
  stored =
    max(if sum < kink_pull / 2 { makes_kink } else { sum }, [blocked, makes_kink][Int(is_allowed)])
}

// The two lines of the same axis that a line is joined to.
inline fn Descent.joined(self, axis: Axis, line: Int) -> (Int, Int) {
  (x, o) = @diagram.ends(axis, line)
  (@diagram.ends(axis.across(), x).1, @diagram.ends(axis.across(), o).0)
}

// Makes an allowed swap that makes no kink, and measures those that it changes.
fn Descent.swap(edit self, step: Swap) {
  Swap { axis, line } = step
  if not @diagram.can_swap(axis, line) { panic("only allowed swaps have slopes") }
  @diagram.swap(axis, line)
  for moved in [line, after(line, @size)] {
    (a, b) = @joined(axis, moved)
    (x, o) = @diagram.ends(axis, moved)
    for near in [moved, a, b] { @measure_around(axis, near) }
    for near in [x, o] { @measure_around(axis.across(), near) }
  }
}

fn Descent.measure_around(edit self, axis: Axis, line: Int) {
  @measure(axis, before(line, @size))
  @measure(axis, line)
}

fn Descent.swap_at(self, index: Int) -> Swap {
  if index < @size {
    Swap { axis: :column, line: index }
  } else {
    Swap { axis: :row, line: index - @size }
  }
}

fn Descent.slope_of(self, step: Swap) -> i16 { @slopes[Int(step.axis) * @size + step.line] }

simd fn least(slopes: [i16]) -> i16 {
  var lowest = blocked
  for slope in slopes { lowest = min(lowest, slope) }
  lowest
}

fn Descent.kink_swap(self) -> Swap? {
  if least(@slopes) == makes_kink { @swap_at(try @slopes.find(makes_kink)) } else { none }
}

// The cell that a search has in its top left corner, which decides the order of its swaps.
data Corner { left: Int, top: Int }

// The anchor is among the columns whose O is least far down from their X, and there's seldom a tie
// after that.
simd fn Descent.corner(self) -> Corner {
  size = @size
  (xs, os) = (@diagram.x.values[..size], @diagram.o.values[..size])
  var shortest = size
  for column in 0..size {
    shortest = min(shortest, wrapped(os[column] -% xs[column], size))
  }

  var left = 0, lowest = size, is_tied = false, from = 0
  while first_with_drop(xs[from..], os[from..], shortest, size) is some(offset) {
    column = from + offset
    onward = wrapped(xs[after(column, size)] - xs[column], size)
    is_tied = onward == lowest or (is_tied and onward > lowest)
    if onward < lowest { (left, lowest) = (column, onward) }
    from = column + 1
  }

  if is_tied { left = packing.find_anchor(xs, os) }
  Corner { left, top: xs[left] }
}

inline fn first_with_drop(xs: [Int], os: [Int], drop: Int, size: Size) -> Int? {
  require xs.size == os.size

  for column in 0..xs.size {
    gap = os[column] -% xs[column]
    if (gap == drop) | (gap == drop -% size) { return column }
  }

  none
}

fn Descent.turn_of(self, step: Swap, corner: Corner) -> Int {
  if step.axis is :column {
    wrapped(step.line - corner.left, @size)
  } else {
    @size + wrapped(step.line - corner.top, @size)
  }
}

// Whether the nearest search is sure to see too many diagrams before it finds a kink. Each two
// swaps that commute give a new one.
fn Descent.nearest_overflows(edit self, capacity: Int) -> Bool {
  var count = 1 + @allowed, partners = @allowed - most_conflicts
  if count > capacity { return true }

  corner = @corner()
  for (axis, first) in [(Axis.column, corner.left), (Axis.row, corner.top)] {
    for turn in 0..@size {
      step = Swap { axis, line: wrapped(first + turn - @size, @size) }
      if @slope_of(step) == blocked { continue }
      @swap(step)
      borders_kink = least(@slopes) == makes_kink
      @swap(step)
      partners -= 1
      if borders_kink or partners <= 0 { return false }
      count += partners
      if count > capacity { return true }
    }
  }

  false
}

// A swap, and where the search's corner was before it.
data Stride { step: Swap, corner: Corner }

// Takes the steepest swap until there's a kink beside it. A diagram that's lower than the last is
// lower than all that are waiting, so the search expands it next. Returns none if there's no way
// down, if the search might run out of room, or if two lines pass each other twice.
fn Descent.go_down(edit self, capacity: Int) -> List<Stride>? {
  var path = List<Stride>(), count = 1
  var first_places = List.filled_by(2 * @size, index => index), passed = Set<(Int, Int)>()
  loop {
    slope = least(@slopes)
    if slope == makes_kink { return path }
    count += @allowed
    if slope >= 0 or count > capacity { return none }

    corner = @corner()
    step = @first_with_slope(slope, corner)
    start = Int(step.axis) * @size
    (here, next) = (start + step.line, start + after(step.line, @size))
    pair =
      (min(first_places[here], first_places[next]), max(first_places[here], first_places[next]))
    if passed.has(pair) { return none }
    passed.add(pair)
    first_places.swap(here, next)
    @swap(step)
    path.push(Stride { step, corner })
  }
}

simd fn Descent.first_with_slope(self, slope: i16, corner: Corner) -> Swap {
  (size, left, top) = (@size, corner.left, @size + corner.top)
  for (from, to) in [(left, size), (0, left), (top, 2 * size), (size, top)] {
    for index, own in @slopes[from..to] {
      if own == slope { return @swap_at(from + index) }
    }
  }

  panic("it's the slope of some swap")
}

// The search goes back from each diagram to its earliest neighbor. That's one swap from the path,
// by the path's own swap there or by a later one that commutes with it, whichever was tried first.
fn Descent.retrace(edit self, path: [Stride]) -> List<Swap> {
  var swaps = List<Swap>(), carried: Swap? = none
  for Stride { step, corner } in reverse path {
    @swap(step)
    later = carried else {
      carried = step
      continue
    }

    gap = wrapped(later.line - step.line, @size)
    shares_line = later.axis == step.axis and (gap <= 1 or gap == @size - 1)
    if not shares_line
        and @slope_of(later) != blocked
        and @turn_of(later, corner) < @turn_of(step, corner) {
      swaps.push(step)
    } else {
      swaps.push(later)
      carried = step
    }
  }

  if carried is some(first) { swaps.push(first) }
  swaps.reversed()
}

// Whether the diagrams within this many swaps are sure to differ just when their lines do. Two that
// are the same in the end would make the loop nearly symmetric: each swap changes four strands by
// 1, so starting the tour elsewhere would change its strands by little in all.
simd fn is_lopsided(diagram: Diagram, swaps: Int) -> Bool {
  rows = Tour.of(diagram).rows
  size = rows.size
  var steps =
    List.filled_by(size, label => i32(wrapped(rows[after(label, size)] - rows[label], size)))
  steps.append(copy steps)

  enough = i32(8 * swaps + 1)
  var changes = List.filled(size / 2, i32(0))
  for label in 0..size {
    own = steps[label]
    var smallest = enough
    for index, other in steps[label + 1..][..changes.size] {
      changes[index] = min(changes[index] +% max(own -% other, other -% own), enough)
      smallest = min(smallest, changes[index])
    }

    if smallest == enough { return true }
  }

  false
}
