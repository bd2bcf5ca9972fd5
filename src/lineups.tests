import random
import ./samples { loop_through, random_loop }
import ./tour { Tour }

test "a tour visits the lines in the yarn's order" (size: Side, seed: Int) {
  start = random_loop(size, seed)
  tour = Tour.of(start)
  expect loop_through(tour.columns, tour.rows) == start
}

type Side = Int where 5 <= it <= 40

// The distance from each label to the next, which is all that a shift leaves of a lineup.
fn steps(places: [Int], turn: Int) -> List<Int> {
  size = places.size
  List.filled_by(
    size,
    i => (places[(i + turn + 1) % size] - places[(i + turn) % size] + size) % size,
  )
}

fn plain_key(places: [Int]) -> List<Int> {
  List.filled_by(places.size, turn => steps(places, turn)).min() else panic("there's a turn")
}

fn plain_cost(places: [Int]) -> Int {
  steps(places, 0).sum(step => min(step, places.size - step).pow(2))
}

fn shows_kink(places: [Int]) -> Bool {
  steps(places, 0).any(step => step == 1 or step == places.size - 1)
}

fn Lineups.places_of(edit self, lineup: Int) -> List<Int> {
  start = @open(lineup)
  @places[start..start + @size].map(place => Int(place))
}

// Makes random swaps, and compares each with the plain way to make it.
fn check_walk(first: [Int], seed: Int) {
  size = first.size
  var table = Lineups.new(first, List.filled_by(size, length => length * length))
  var numbers = Map.of_pairs([(plain_key(first), 0)]), rng = random.new(seed), lineup = 0
  for _ in 0..60 {
    places = table.places_of(lineup)
    start = table.open(lineup)
    if rng.chance(0.02) { table.keep_fewer_links() }
    line = rng.below(size)
    moved = places.map(place => swapped(place, line, (line + 1) % size))
    link = table.follow(lineup, start, line)
    expect table.swap_costs[start + line] == plain_cost(moved) - plain_cost(places)
    expect (link.lineup == kink) == shows_kink(moved)
    if link.lineup == kink { continue }

    known = numbers.size
    expect link.lineup == numbers.get_or_insert(plain_key(moved), known)
    period =
      List.filled_by(size, i => i + 1).first_where(turn => steps(moved, turn) == steps(moved, 0))
    expect period == Int(link.period)
    if rng.chance(0.5) { continue }
    lineup = link.lineup
    expect steps(table.places_of(lineup), link.turn) == steps(moved, 0)
  }
}

test "lineups share a number just when shifts and turns make them the same" (
  size: Side,
  seed: u32,
) {
  var tries = Int(seed) << 20
  while shows_kink(Tour.of(random_loop(size, tries)).rows) { tries += 1 }
  check_walk(Tour.of(random_loop(size, tries)).rows, seed)
}

test "symmetric lineups are known at every turn" (seed: Int) {
  (size, step) = each((7, 3), (8, 3), (9, 4), (12, 5), (15, 4))
  check_walk(List.filled_by(size, label => label * step % size), seed)
}

type Period = Int where 1 <= it <= 4
type Repeats = Int where 7 <= it <= 40

// A lineup that's the same again after every `period` labels.
fn repeating(period: Period, repeats: Repeats, seed: Int) -> List<Int> {
  var rng = random.new(seed)
  loop {
    laps = rng.below(repeats)
    var first = List.filled_by(period, i => i + period * rng.below(repeats))
    rng.shuffle(edit first)
    places = List.filled_by(
      period * repeats,
      label => (first[label % period] + label / period * laps * period) % (period * repeats),
    )
    if laps.gcd(repeats) == 1 and not shows_kink(places) { return places }
  }
}

// Makes every swap of each lineup in turn, until the table has enough.
fn filled_from(first: [Int], enough: Int) -> Lineups {
  var table = Lineups.new(first, List.filled(first.size, 0)), lineup = 0
  while lineup < table.entries.size < enough {
    start = table.open(lineup)
    for line in 0..first.size { _ = table.follow(lineup, start, line) }
    lineup += 1
  }

  table
}

// With a perfect hash, a lineup is at most half a slot from its home, on average.
test "lineups are found near their homes, however regular they are" (
  period: Period,
  repeats: Repeats,
  seed: Int,
) {
  table = filled_from(repeating(period, repeats, seed), 500)
  var distance = 0
  for at, slot in table.slots {
    if slot == 0 { continue }
    distance += wrapped(at - table.home(table.entries[slot - 1].hash), table.slots.size)
  }

  expect distance <= 2 * table.entries.size
}

test "regular lineups are each numbered once" (period: Period, repeats: Repeats, seed: Int) {
  var table = filled_from(repeating(period, min(repeats, 12), seed), 300), keys = Set<List<Int>>()
  for lineup in 0..table.entries.size { keys.add(plain_key(table.places_of(lineup))) }
  expect keys.size == table.entries.size
}
