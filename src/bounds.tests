import random

// Columns at random places, of which each and the next, and some other pairs, can't pass.
data Sample { places: List<Int>, walls: Set<(Int, Int)>, bounds: Bounds }

fn sample(size: Side, seed: Int, density: F64) -> Sample {
  var rng = random.new(seed), places = List.filled_by(size, i => i)
  rng.shuffle(edit places)
  var walls = Set<(Int, Int)>(), bounds: Bounds = [[loose; 32]; 32]
  for i in 0..size {
    bounds[i][i] = 0
    for j in 0..i {
      if j != i - 1 and not rng.chance(density) { continue }
      walls.extend([(i, j), (j, i)])
      bounds[i][j] = i8(places[j] > places[i])
      bounds[j][i] = 1 - bounds[i][j]
    }
  }

  close(edit bounds, size)
  Sample { places, walls, bounds }
}

// Tries every swap, and counts the orders from column 0 around.
fn plain_count(start: Sample) -> Int {
  size = start.places.size
  first =
    List.filled_by(size, i => i).sorted_by(i => (start.places[i] - start.places[0] + size) % size)
  var known = Set.of([copy first]), waiting: List<List<Int>> = [first]
  while waiting.pop() is some(order) {
    for at in 0..size {
      if start.walls.has((order[at], order[(at + 1) % size])) { continue }
      var next = copy order
      next.swap(at, (at + 1) % size)
      zero = next.find(0) else panic("column 0 is there")
      next = next[zero..] + next[..zero]
      if known.has(next) { continue }
      known.add(next)
      waiting.push(next)
    }
  }

  known.size
}

type SmallSide = Int where 5 <= it <= 8

test "a counter counts the orders that swaps reach" (size: SmallSide, seed: Int, density: u8) {
  start = sample(size, seed, F64(density) / 256.0)
  var counter = Counter.new()
  for _ in 0..2 {
    expect counter.count(start.bounds, size) == plain_count(start)
  }
}

test "a counter counts the orders that swaps reach in a large grid" (size: Side, seed: Int) {
  start = sample(size, seed, 0.85)
  var counter = Counter.new()
  expect counter.count(start.bounds, size) == plain_count(start)
}

test "the middle is strictly within the bounds" (size: Side, seed: Int, density: u8) {
  bounds = sample(size, seed, F64(density) / 256.0).bounds
  spots = middle(bounds, size)
  for i in 0..size {
    expect 0 <= spots.places[i] < size
    for j in 0..size {
      ahead = (Int(spots.laps[j]) - spots.laps[i]) * size + spots.places[j] - spots.places[i]
      expect i == j or ahead < Int(bounds[i][j]) * size
    }
  }
}

// Column 0 can't pass any other, and the rest make up some chains that slide past each other.
test "a huge count is cut off, or not given" {
  (size, chains, expected) =
    each((12, 11, some(39_916_800)), (32, 4, some(countless)), (32, 31, none))
  var bounds: Bounds = [[loose; 32]; 32], counter = Counter.new()
  for i in 0..size {
    (bounds[0][i], bounds[i][0], bounds[i][i]) = (1, 0, 0)
    if i > chains { bounds[i][i - chains] = 0 }
  }

  close(edit bounds, size)
  expect counter.count(bounds, size) == expected
}
