// A small diagram in vectors, with a lane for each label, and the slopes around it: which swaps it
// allows, and what each adds to the cost that the tightest search ranks diagrams by.
import masks
import ./bounds { Label, Side }
import ./permutation { after, before }
import ./reach
import ./search { Order }
import ./tour { Tour }
import ./vectors { Lanes, first_lanes, picked }

// A swap is named by the line that it moves on: a column by its label, and a row by that plus 32.
// A set of swaps has a bit for each.
pub type SwapId = Int where 0 <= it < 64

// One axis. `neighbors` has the label of the next line, and `joined` the place of the line that
// shares a strand with this one, and has the label that the other axis pairs it with.
data Lines { places: Lanes<u8>, neighbors: Lanes<u8>, joined: Lanes<u8>, slopes: Lanes<i8> }

pub type Point { columns: Lines, rows: Lines, pub readonly allowed: u64 }

// `longer` and `shorter` are what a strand's cost gains when the distance from its first end on to
// its second goes up or down by 1. They leave out swaps that make a kink, so that slopes fit in i8.
pub type Terrain {
  size: Side,
  next: Lanes<u8>,
  previous: Lanes<u8>,
  longer: Lanes<u8>,
  shorter: Lanes<u8>,
}

pub fn Terrain.new(size: Side) -> Terrain {
  costs = List.filled_by(size, distance => Order.tightest.cost(min(distance, size - distance)))
  var terrain = Terrain {
    size,
    next: [0; 32],
    previous: [0; 32],
    longer: [0; 32],
    shorter: [0; 32],
  }

  for i in 0..size {
    (terrain.next[i], terrain.previous[i]) = (u8(after(i, size)), u8(before(i, size)))
    if 2 <= i < size - 2 { terrain.longer[i] = u8.wrap(costs[i + 1] - costs[i]) }
    if 2 < i <= size - 2 { terrain.shorter[i] = u8.wrap(costs[i - 1] - costs[i]) }
  }

  terrain
}

inline fn Terrain.distances(self, from: Lanes<u8>, to: Lanes<u8>) -> Lanes<u8> {
  var out = [u8(0); 32]
  for j in 0..32 {
    out[j] = min(to[j] -% from[j], to[j] -% from[j] +% u8(@size))
  }

  out
}

// The tour may not have a kink.
pub inline fn Terrain.point(self, tour: Tour) -> Point {
  @point_of(@lines_at(tour.columns, false), @lines_at(tour.rows, true))
}

inline fn Terrain.lines_at(self, places: [Int], is_rows: Bool) -> Lines {
  var lanes = [u8(0); 32], labels = [u8(0); 32]
  for label, place in places { (lanes[label], labels[place]) = (u8(place), u8(label)) }
  @lines_of(lanes, picked(labels, picked(@next, lanes)), is_rows)
}

inline fn Terrain.lines_of(self, places: Lanes<u8>, neighbors: Lanes<u8>, is_rows: Bool) -> Lines {
  (next, previous) = (picked(places, @next), picked(places, @previous))
  (leaving, arriving) = (@distances(places, next), @distances(previous, places))
  var on = picked(@shorter, leaving), back = picked(@longer, leaving)
  (on_too, back_too) = (picked(@longer, arriving), picked(@shorter, arriving))
  for j in 0..32 {
    (on[j], back[j]) = (on[j] +% on_too[j], back[j] +% back_too[j])
  }

  neighbors_back = picked(back, neighbors)
  var slopes = [i8(0); 32]
  for j in 0..32 { slopes[j] = i8.wrap(on[j] +% neighbors_back[j]) }
  Lines { places, neighbors, joined: if is_rows { next } else { previous }, slopes }
}

inline fn Terrain.point_of(self, columns: Lines, rows: Lines) -> Point {
  Point { columns, rows, allowed: both(@swaps_of(columns, rows), @swaps_of(rows, columns)) }
}

inline fn both(columns: u32, rows: u32) -> u64 { u64(columns) | (u64(rows) << 32) }

inline fn Terrain.swaps_of(self, lines: Lines, across: Lines) -> u32 {
  claim if every label in 0..32 { across.places[label] < 128 and across.joined[label] < 128 } {
    every label in 0..@size {
      next = lines.neighbors[label] & 31
      reach.is_swap_rule(
        has_bit32(result, label),
        across.places[label],
        across.joined[label],
        across.places[next],
        across.joined[next],
      )
    }
  }

  (a, b) = (copy across.places, copy across.joined)
  (c, d) = (picked(a, lines.neighbors), picked(b, lines.neighbors))
  masks.bitmask_x32(j => {
    (from, to, third, fourth) = (i8.wrap(a[j]), i8.wrap(b[j]), i8.wrap(c[j]), i8.wrap(d[j]))
    ((from < third) != (to < third)) == ((from < fourth) != (to < fourth))
  }) & first_lanes(@size)
}

// The swap has to be allowed, and may not make a kink.
pub inline fn Terrain.step(self, from: Point, swap: SwapId) -> Point {
  if swap < 32 {
    @point_of(@swapped(from.columns, swap, false), from.rows)
  } else {
    @point_of(from.columns, @swapped(from.rows, swap - 32, true))
  }
}

inline fn Terrain.swapped(self, lines: Lines, label: Label, is_rows: Bool) -> Lines {
  (first, second) = (u8(label), lines.neighbors[label])
  (low, high, third) =
    (lines.places[label], lines.places[second & 31], lines.neighbors[second & 31])
  var places = [u8(0); 32], neighbors = [u8(0); 32]
  for j in 0..32 {
    (place, neighbor) = (lines.places[j], lines.neighbors[j])
    places[j] = if place == low { high } else if place == high { low } else { place }
    neighbors[j] = if neighbor == first {
      second
    } else if neighbor == second {
      third
    } else if neighbor == third {
      first
    } else {
      neighbor
    }
  }

  @lines_of(places, neighbors, is_rows)
}

// Whether an allowed swap brings a line next to one that it's joined to.
pub inline fn Terrain.borders_kink(self, point: Point) -> Bool {
  (both(@kink_swaps(point.columns), @kink_swaps(point.rows)) & point.allowed) != 0
}

inline fn Terrain.kink_swaps(self, lines: Lines) -> u32 {
  to_next = @distances(lines.places, picked(lines.places, @next))
  to_previous = @distances(lines.places, picked(lines.places, @previous))
  two_back = u8(@size - 2)
  var is_one_behind = [u8(0); 32]
  for j in 0..32 {
    is_one_behind[j] = u8((to_next[j] == two_back) | (to_previous[j] == two_back))
  }

  neighbors = picked(is_one_behind, lines.neighbors)
  masks.bitmask_x32(j => (to_next[j] == 2) | (to_previous[j] == 2) | (neighbors[j] != 0))
}

pub inline fn Point.slope(self, swap: SwapId) -> i8 {
  if swap < 32 { @columns.slopes[swap] } else { @rows.slopes[swap - 32] }
}

// The swap that undoes this one, once it's been made.
pub inline fn Point.undoing(self, swap: SwapId) -> SwapId {
  if swap < 32 { @columns.neighbors[swap] & 31 } else { 32 + (@rows.neighbors[swap - 32] & 31) }
}

// The allowed swaps whose slopes are less than this.
pub inline fn Point.swaps_below(self, slope: i8) -> u64 {
  both(
    masks.bitmask_x32(j => @columns.slopes[j] < slope),
    masks.bitmask_x32(j => @rows.slopes[j] < slope),
  ) & @allowed
}

// The swaps of the same two lines that both this and a neighboring point allow. Each commutes with
// the swap between the points.
pub inline fn Point.swaps_shared(self, other: Point) -> u64 {
  both(
    masks.bitmask_x32(j => @columns.neighbors[j] == other.columns.neighbors[j]),
    masks.bitmask_x32(j => @rows.neighbors[j] == other.rows.neighbors[j]),
  )
    & @allowed
    & other.allowed
}

// The first of the swaps that go down the most, if any goes down.
pub inline fn Point.steepest(self) -> SwapId? {
  var rest = @swaps_below(0), best = 64 * 128
  if rest == 0 { return none }
  while rest != 0 {
    swap = rest.trailing_zeros() & 63
    best = min(best, 64 * Int(@slope(swap)) + swap)
    rest &= rest - 1
  }

  best & 63
}

// The same for two points just when they have the same labels in the same order around each axis.
pub inline fn Terrain.key(self, point: Point) -> [u8; 64] {
  var key = [u8(0); 64]
  for j in 0..32 {
    key[j] = if u8(j) < u8(@size) { point.columns.neighbors[j] } else { 0 }
  }

  for j in 0..32 {
    key[32 + j] = if u8(j) < u8(@size) { point.rows.neighbors[j] } else { 0 }
  }

  key
}

pub fn Terrain.tour(self, point: Point) -> Tour {
  Tour {
    columns: point.columns.places[..@size].map(place => Int(place)),
    rows: point.rows.places[..@size].map(place => Int(place)),
  }
}
