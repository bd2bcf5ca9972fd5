// Compares the survey and the quick search with the packed search, on loops of every size that the
// survey takes, and with up to millions of diagrams. test/at_scale.sh runs it.
import parallel
import random
import /src/diagram { Axis, Diagram }
import /src/quick_search
import /src/search { Finding }
import /src/survey
import /src/tour { Tour }
import /src/vectors

// As in src/samples.tests, which only tests can import.
const plenty = 1 << 30

const runs_per_size = 4
const small_room = 30_000

const large_sizes = [20, 24, 28, 32]
const least_large = 1_000_000
const large_room = 2_000_000

fn lines_where(diagram: Diagram, is_wanted: fn(Axis, Int) -> Bool) -> Int {
  Axis.all.sum(axis => List.filled_by(diagram.size(), line => is_wanted(axis, line)).count(b => b))
}

fn kinks(diagram: Diagram) -> Int {
  lines_where(diagram, (axis, line) => diagram.length(axis, line) == 1)
}

fn swaps(diagram: Diagram) -> Int {
  lines_where(diagram, (axis, line) => diagram.can_swap(axis, line))
}

// A random loop of size 32 has far too many diagrams to list. So this changes one at random, and
// keeps each change that allows no more swaps. It returns the loops on the way, the stiffest first.
fn stiffened_loops(size: Int, seed: Int) -> List<Diagram> {
  var rng = random.new(seed), loops = List<Diagram>(), least = (size * size, 0)
  var tour = Tour { columns: List.filled_by(size, i => i), rows: List.filled_by(size, i => i) }
  rng.shuffle(edit tour.columns)
  rng.shuffle(edit tour.rows)
  for _ in 0..8 * size * size {
    var next = copy tour
    edit places = if rng.chance(0.5) { next.columns } else { next.rows }
    places.swap(rng.below(size), rng.below(size))
    diagram = next.diagram()
    freedom = (kinks(diagram), swaps(diagram))
    if freedom > least { continue }
    if freedom < least and freedom.0 == 0 { loops.push(diagram) }
    (tour, least) = (next, freedom)
  }

  loops.reversed()
}

// Every strand starts out nearly half way around the grid, and then lines are forced through each
// other one at a time. That leaves long strands, and many diagrams that are symmetric or nearly so.
fn loosened_loops(size: Int, seed: Int) -> List<Diagram> {
  var rng = random.new(seed), loops = List<Diagram>(), step = (size - 1) / 2
  while step.gcd(size) != 1 { step -= 1 }
  places = List.filled_by(size, label => label * step % size)
  var tour = Tour { columns: copy places, rows: places }
  for _ in 0..size {
    tour.swap(if rng.chance(0.5) { :column } else { :row }, rng.below(size))
    if kinks(tour.diagram()) == 0 { loops.push(tour.diagram()) }
  }

  loops
}

// Returns what the packed search finds, with room for about so many diagrams. The survey may
// decline a loop that the search can't finish, but no other knot.
fn compare(start: Diagram, room: Int) -> Finding {
  memory = room * (plenty / search.capacity(start.size(), plenty))
  capacity = search.capacity(start.size(), memory)
  expected = search.find_kink(start, :tightest, memory)
  surveyed = survey.settle(start, capacity, plenty)
  is_survey_right = match expected {
    :swaps(_) => surveyed is none
    :no_kink(_) => surveyed == expected
    :out_of_room(_) => surveyed is none or surveyed == expected
  }

  rows = "{start.x.values} {start.o.values}"
  if not is_survey_right { panic("the survey doesn't find {expected} in {rows}") }
  if expected is :no_kink(count) and survey.count_all(start, plenty) != :exactly(count) {
    panic("the full count doesn't find {expected} in {rows}")
  }

  if quick_search.find_kink(start, :tightest, capacity, plenty) != expected {
    panic("the quick search doesn't find {expected} in {rows}")
  }

  expected
}

// Goes on until a loop has too many diagrams, and returns the most that a knot had.
fn compare_small(loops: [Diagram]) -> Int {
  var most = 0
  for start in loops {
    match compare(start, small_room) {
      :swaps(_) => {}
      :no_kink(count) => most = max(most, count)
      :out_of_room(_) => break
    }
  }

  most
}

fn compare_size(size: Int) {
  var most = 0
  for seed in 100 * size..100 * size + runs_per_size {
    most = max(most, compare_small(stiffened_loops(size, seed)))
    most = max(most, compare_small(loosened_loops(size, seed)))
  }

  if size > 10 and most < 1000 {
    panic("no knot of size {size} had more than {most} diagrams")
  }
}

// Looks for a loop that the survey calls knotted after a million diagrams or more.
fn compare_large(size: Int) {
  for seed in 0..100 {
    for start in stiffened_loops(size, seed) {
      finding = survey.settle(start, large_room, 64 << 20) else continue
      :no_kink(count) = finding else break
      if count < least_large { continue }
      if compare(start, large_room) != finding { panic("a knot of size {size} was miscounted") }
      return
    }
  }

  panic("no knot of size {size} had a million diagrams")
}

fn main() {
  parallel.each_index(large_sizes.size, index => compare_large(large_sizes[index]))
  parallel.each_index(vectors.max_size - 6, index => compare_size(7 + index))
}
