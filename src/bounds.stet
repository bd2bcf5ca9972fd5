// All the ways that the columns can be arranged while the rows stay put, described at once.
//
// Think of the columns as points on a circle, which are free to move until two meet whose strands
// can't pass. Unroll the circle, and measure in laps. Then each such pair is held between two whole
// numbers of laps apart, and so the arrangements are just the solutions of bounds like
// "column j is less than 2 laps ahead of column i". Adding bounds up gives all that they imply.
import masks
import ./hashing
import ./layouts { Layout }
import ./vectors { Lanes, first_lanes }

pub type Side = Int where 5 <= it <= vectors.max_size
pub type Label = Int where 0 <= it < vectors.max_size

// Column j is less than bounds[i][j] laps ahead of column i.
pub type Bounds = [Lanes<i8>; 32]

// This bound is true of any two columns, and twice it still fits.
pub const loose: i8 = 63

pub spec fn is_met(bounds: Bounds, size: Side, layout: Layout) -> Bool {
  every i in 0..size {
    every j in 0..size { layout.ahead(i, j) <= bounds[i][j] }
  }
}

// One arrangement: each column's whole laps, and its place in the next. Columns that can pass each
// other may share a place.
pub data Spots { laps: Lanes<i8>, places: Lanes<i8> }

pub spec fn Spots.ahead(self, i: Int, j: Int) -> Int {
  require 0 <= i < 32, 0 <= j < 32

  Int(@laps[j]) - @laps[i] + Int(@places[j] > @places[i])
}

// The least bounds on how far ahead of column i the others are. Those that share its place are
// taken to be behind it.
pub inline fn Spots.ahead_of(self, i: Label) -> Lanes<i8> {
  claim every j in 0..32 {
    if -64 < @laps[i] < 64 and -64 < @laps[j] < 64 { result[j] == @ahead(i, j) }
  }

  var ahead = [i8(0); 32]
  for j in 0..32 {
    ahead[j] = (@laps[j] -% @laps[i]) +% i8(@places[j] > @places[i])
  }

  ahead
}

// Lowers each bound to the least that the others imply.
pub inline fn close(edit bounds: Bounds, size: Side) {
  proved require every i in 0..size {
    every j in 0..size { bounds[i][j] <= loose }
  }

  claim tightens(old bounds, bounds, size)

  for via in 0..size {
    // A sum of two bounds that an arrangement meets is another, and is too small to wrap.
    invariant tightens(old bounds, bounds, size)

    onward = copy bounds[via]
    for i in 0..size {
      so_far = bounds[i][via]
      for j in 0..32 { bounds[i][j] = min(bounds[i][j], so_far +% onward[j]) }
    }
  }
}

// No bound has gone up, and none rules out an arrangement that they all allowed.
pub spec fn tightens(from: Bounds, to: Bounds, size: Side) -> Bool {
  (every i in 0..size {
    every j in 0..size { to[i][j] <= from[i][j] }
  })
    and every layout: Layout {
      if layout.size() == size and is_met(from, size, layout) { is_met(to, size, layout) }
    }
}

// How many whole laps apart two columns can be. At 1, they never pass each other.
pub inline fn leeway(bounds: Bounds, a: Label, b: Label) -> Int { Int(bounds[a][b]) + bounds[b][a] }

// Holds b between `laps - 1` and `laps` ahead of a. The bounds have to be closed, and stay so.
pub inline fn hold(edit bounds: Bounds, size: Side, a: Label, b: Label, laps: i8) {
  tighten(edit bounds, size, a, b, laps)
  tighten(edit bounds, size, b, a, 1 - laps)
}

inline fn tighten(edit bounds: Bounds, size: Side, a: Label, b: Label, laps: i8) {
  if laps >= bounds[a][b] { return }
  onward = copy bounds[b]
  for i in 0..size {
    so_far = bounds[i][a] +% laps
    for j in 0..32 { bounds[i][j] = min(bounds[i][j], so_far +% onward[j]) }
  }
}

// An arrangement that meets closed bounds. Each of their rows is an extreme one, and this is the
// average of those.
pub inline fn middle(bounds: Bounds, size: Side) -> Spots {
  var sums = [i16(0); 32]
  for i in 0..size {
    for j in 0..32 { sums[j] +%= i16(bounds[i][j]) }
  }

  // This divides by the size, after moving every column 64 laps on to make it positive.
  inverse = u32((1 << 19) / size + 1)
  var spots = Spots { laps: [0; 32], places: [0; 32] }
  for j in 0..32 {
    sum = u32(u16.wrap(sums[j] +% i16(64 * size)))
    laps = (sum *% inverse) >> 19
    spots.laps[j] = i8.wrap(laps -% 64)
    spots.places[j] = i8.wrap(sum -% laps *% u32(size))
  }

  spots
}

// Counts stop here, which is more than any search has room for.
pub const countless = 1 << 40

// The ways to put some of the columns in order.
data Prefix { columns: u32, ways: Int }

const most_prefixes = 1 << 16

// Scratch space for counting. `recent` mostly finds a prefix by its columns. When it doesn't, the
// prefix is listed twice, and the count comes out the same.
pub type Counter { prefixes: List<Prefix> = [], recent: [u16; 1024] = [0; 1024] }

pub fn Counter.new() -> Counter { Counter {} }

// How many orders around the circle meet closed bounds, or none if they're too loose to count.
// It cuts the circle at the column that the fewest others can pass.
pub simd fn Counter.count(edit self, bounds: Bounds, size: Side) -> Int? {
  var leeways = [i8(0); 32]
  for i in 0..size {
    for j in 0..32 { leeways[j] +%= bounds[i][j] }
  }

  var first: Label = 0, least = u8.max_value()
  for i in 0..size {
    var total = leeways[i]
    for j in 0..32 {
      total +%= if i8(j) < i8(size) { bounds[i][j] } else { 0 }
    }

    first = if u8.wrap(total) < least { i } else { first }
    least = min(least, u8.wrap(total))
  }

  @count_from(bounds, size, first)
}

// A column that can pass the first is held in each of its laps in turn.
simd fn Counter.count_from(edit self, bounds: Bounds, size: Side, first: Label) -> Int? {
  for other in 0..size {
    if leeway(bounds, first, other) <= 1 { continue }
    var total = 0
    for laps in 1 - Int(bounds[other][first])..=Int(bounds[first][other]) {
      var part = copy bounds
      hold(edit part, size, first, other, i8(laps))
      total = min(total + try @count_from(part, size, first), countless)
    }

    return total
  }

  // Now every other column is in the lap that follows the first, and some must precede others.
  laps = copy bounds[first]
  var earlier = [u32.max_value(); 32]
  for i in 0..size {
    earlier[i] = masks.bitmask_x32(j => bounds[i][j] +% laps[i] <= laps[j])
      & first_lanes(size)
      & ~(u32(1) << i)
  }

  @count_orders(earlier, size, first)
}

inline fn Counter.count_orders(edit self, earlier: [u32; 32], size: Side, first: Label) -> Int? {
  @prefixes.clear()
  @prefixes.push(Prefix { columns: u32(1) << first, ways: 1 })
  var at = 0, total = 0
  while at < @prefixes.size {
    if @prefixes.size > most_prefixes - size { return none }
    Prefix { columns, ways } = @prefixes[at]
    at += 1
    if columns == first_lanes(size) { total += ways }
    var ready = masks.bitmask_x32(j => (earlier[j] & ~columns) == 0) & ~columns
    while ready != 0 {
      longer = columns | (ready & (0 -% ready))
      ready &= ready - 1
      edit index = @recent[(longer *% hashing.factor_32) >> 22]
      if index < @prefixes.size and @prefixes[index].columns == longer {
        @prefixes[index].ways = min(@prefixes[index].ways + ways, countless)
      } else {
        index = u16(@prefixes.size)
        @prefixes.push(Prefix { columns: longer, ways })
      }
    }
  }

  min(total, countless)
}
