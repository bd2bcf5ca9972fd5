import ./diagram { Axis }
import ./search as packed_search
import ./rulings
import ./samples {
  boggy_loop, has_kink, least_shift, plenty, stuck_loop, tightness, trefoils, unruly_knot,
}

data PlainLake { wet: Int = 0, shore: Int = 0, pits: Int = 0 }

// Returns none if a diagram in the lake is one swap from a kink.
fn plain_lake(start: Diagram, level: Int) -> PlainLake? {
  var lake = PlainLake {}
  var known = Set.of([least_shift(start)])
  var waiting: List<Diagram> = [copy start]
  while waiting.pop() is some(here) {
    var is_pit = true
    for axis in Axis.all {
      for line in 0..here.size() {
        if not here.can_swap(axis, line) { continue }
        var next = copy here
        next.swap(axis, line)
        if has_kink(next) { return none }
        is_pit = is_pit and tightness(next) >= tightness(here)
        key = least_shift(next)
        if known.has(key) { continue }
        known.add(key)
        if tightness(next) <= level { waiting.push(next) } else { lake.shore += 1 }
      }
    }

    lake.wet += 1
    lake.pits += Int(is_pit)
  }

  lake
}

// Raises the water in steps, from a pit, until the lake is too large for the plain version.
fn check_against_plain(start: Diagram, rise: Int, most: Int) {
  terrain = Terrain.new(start.size())
  var recent = Recent {}
  :pit(pit) = sink_tour(terrain, Tour.of(start), tightness(start), edit recent) else return
  bottom = terrain.tour(pit.point).diagram()
  expect pit.cost == tightness(bottom)

  var lake = Lake { terrain, level: pit.cost - rise }
  while lake.has_shore and lake.diagrams < most {
    is_dry_of_kinks = lake.rise(rise, [pit], 4 * most, plenty)
    if lake.diagrams > 4 * most { return }
    plain = plain_lake(bottom, lake.level)
    expect is_dry_of_kinks == (plain is not none)
    PlainLake { wet, shore, pits } = plain else return
    copies = lake.most_copies()
    expect pits <= lake.pits.size <= copies * pits
    expect wet <= lake.diagrams <= copies * (wet + shore)
    expect lake.has_shore == (shore > 0)
  }
}

type Side = Int where 10 <= it <= 24

test "a lake holds what the plain version's does" (size: Side, seed: u32, rise: u8) {
  set_time_limit(120s)
  check_against_plain(stuck_loop(size, seed), 20 + rise / 4, 150)
}

test "a lake of a thousand diagrams holds what the plain version's does" {
  set_time_limit(120s)
  check_against_plain(each(unruly_knot(), boggy_loop(), trefoils(3)), 50, 1000)
}

fn check_against_search(start: Diagram, memory: Int) {
  capacity = packed_search.capacity(start.size(), memory)
  expect find_kink(start, capacity, plenty)
    == quick_search.find_kink(start, :tightest, capacity, plenty)
}

type LargeSide = Int where 20 <= it <= 32

test "the flood finds what the quick search does" (size: LargeSide, seed: u32, room: u8) {
  set_time_limit(120s)
  check_against_search(stuck_loop(size, seed), 250_000 + 2000 * Int(room))
}

test "the flood finds what the quick search does where the water spills, and where labels turn" {
  set_time_limit(120s)
  check_against_search(each(boggy_loop(), trefoils(3), trefoils(4)), each(1 << 20, 2 << 20))
}

test "the flood shows that a knot overflows, which rulings can't settle" {
  set_time_limit(120s)
  expect not rulings.rule_out_kinks(unruly_knot(), plenty)
  var search = Search.new(unruly_knot(), :tightest, 20_000, takes_shortcuts: true)
  expect search.run(first_look, plenty) == :paused
  expect flood(search, 19, 20_000, plenty) == :overflows
  expect flood(search, 19, 20_000, 10_000) == :unknown
  expect search.run(Int.max_value(), plenty) == :ended(:out_of_room(20_000))
}
