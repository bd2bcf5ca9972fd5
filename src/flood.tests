import ./diagram { Axis }
import ./rulings
import ./samples { boggy_loop, has_kink, least_shift, stuck_loop, tightness, trefoils, unruly_knot }

const plenty = 1 << 30

data PlainLake { wet: Int = 0, shore: Int = 0, pits: Int = 0 }

// Returns none if a diagram in the lake is one swap from a kink.
fn plain_lake(start: Diagram, level: Int) -> PlainLake? {
  var lake = PlainLake {}
  var known = Set.of([least_shift(start)])
  var waiting: List<Diagram> = [copy start]
  while waiting.pop() is some(here) {
    var is_pit = true
    for axis in Axis.all {
      for line in 0..here.size() {
        if not here.can_swap(axis, line) { continue }
        var next = copy here
        next.swap(axis, line)
        if has_kink(next) { return none }
        is_pit = is_pit and tightness(next) >= tightness(here)
        key = least_shift(next)
        if known.has(key) { continue }
        known.add(key)
        if tightness(next) <= level { waiting.push(next) } else { lake.shore += 1 }
      }
    }

    lake.wet += 1
    lake.pits += Int(is_pit)
  }

  lake
}

// Raises the water in steps, from a pit, until the lake is too large for the plain version.
fn check_against_plain(start: Diagram, rise: Int, most: Int) {
  terrain = Terrain.new(start.size())
  pit = pit_below_tour(terrain, Tour.of(start), tightness(start)) else return
  bottom = terrain.tour(pit.point).diagram()
  expect pit.cost == tightness(bottom) and pit.cost == cost_of(Tour.of(bottom))

  var lake = Lake { terrain }, level = pit.cost
  while lake.has_shore and lake.diagrams < most {
    is_dry_of_kinks = lake.rise_to(level, [Spring { pit, level: pit.cost }], 4 * most, plenty)
    if lake.diagrams > 4 * most { return }
    plain = plain_lake(bottom, level)
    expect is_dry_of_kinks == (plain is not none)
    PlainLake { wet, shore, pits } = plain else return
    if lake.is_counted_once() {
      expect lake.pits.size == pits and wet <= lake.diagrams <= wet + shore
      expect lake.has_shore == (shore > 0)
    }

    level += rise
  }
}

type Side = Int where 10 <= it <= 24

test "a lake holds what the plain version's does" (size: Side, seed: u32, rise: u8) {
  set_time_limit(120s)
  check_against_plain(stuck_loop(size, seed), 20 + rise / 4, 150)
}

test "so does a larger one" {
  set_time_limit(120s)
  check_against_plain(each(unruly_knot(), boggy_loop(), trefoils(3)), 50, 1000)
}

test "it only says that the search overflows if it does" (size: Side, seed: u32, memory: u16) {
  set_time_limit(120s)
  start = stuck_loop(size, seed)
  capacity = search.capacity(start.size(), memory)
  expect not would_overflow(start, capacity, plenty)
    or search.find_kink(start, :tightest, memory) == :out_of_room(capacity)
}

test "it says so of a knot that rulings can't settle" {
  set_time_limit(120s)
  start = unruly_knot()
  expect not rulings.rule_out_kinks(start)
  expect search.find_kink(start, :tightest, 1 << 20) is :out_of_room(capacity)
    and would_overflow(start, capacity, plenty)
}

test "it gives up before it takes more memory than it may" {
  expect not would_overflow(unruly_knot(), 20_000, 10_000)
}
