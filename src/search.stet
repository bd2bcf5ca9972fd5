// Searches for swaps that uncover a kink. It treats the grid as wrapping around in both directions,
// which takes the place of shifts.
import ./diagram { Axis, Diagram }
import ./packing { Packing }
import ./seen { Seen }

// A swap of a line with the next, which for the last line is the first.
pub data Swap { axis: Axis, line: Int }

// Which diagram to look at next. Both orders reach the same diagrams in the end.
pub type Order =
  | nearest   // Finds the fewest swaps, but drowns in a large grid.
  | tightest  // Prefers short strands, as if pulling the loop tight.

// The search looks first at the diagram whose strands cost the least in all. The square root makes
// it favor strands that are nearly kinks, which gives shorter answers than plain length does.
pub fn Order.cost(self, length: Int) -> Int {
  match self {
    :nearest => 0
    :tightest => (length * 10_000).isqrt()
  }
}

pub type Finding =
  | swaps(List<Swap>)
  | no_kink(diagrams: Int)  // These are all the diagrams within reach, and none has a kink.
  | out_of_room(diagrams: Int)

// A diagram whose swaps haven't been tried. Its rank is how much more it costs than the start.
data Waiting { rank: i32, number: u32 }

const bytes_per_waiting = 8

// A diagram that's one swap away from the one that's being expanded.
data Neighbor { rank: i32, hash: u64 }

type Search {
  costs: List<Int>,  // The cost of a strand of each length.
  packing: Packing,
  seen: Seen,
  waiting: Heap<Waiting> = Heap(),
  // These two are scratch space. A diagram's neighbors are all packed before any is looked up, so
  // that their cache misses overlap.
  neighbors: List<Neighbor> = [],
  neighbor_keys: List<u64>,
}

// The start has to be one loop with no strand of length 1. `memory` is in bytes.
pub fn find_kink(start: Diagram, order: Order, memory: Int) -> Finding {
  require memory >= 0

  // It only says that there's no kink if no diagram was turned away for lack of room.
  claim if result is :no_kink(_) {
    every Seen.add(_, _, _) returned outcome { outcome != :full }
  }

  var search = Search.new(start.size(), order, memory)
  search.neighbors.push(search.pack_neighbor(start, 0))
  while search.store_neighbors() {
    next = search.waiting.pop(comes_first) else return :no_kink(search.seen.size)
    if search.expand(next) is :kink { return :swaps(search.retrace(start, next.number)) }
  }

  :out_of_room(search.seen.size)
}

// How many diagrams of this size a search may see before it's out of room.
pub fn capacity(size: Size, memory: Int) -> seen.Capacity {
  require size >= 2, memory >= 0

  words = Packing.new(size).words()
  min(memory / (seen.bytes_per_key(words) + bytes_per_waiting), seen.max_capacity)
}

fn Search.new(size: Size, order: Order, memory: Int) -> Search {
  packing = Packing.new(size)
  words = packing.words()
  Search {
    costs: List.filled_by(size / 2 + 1, length => order.cost(length)),
    packing,
    seen: Seen.new(words, capacity(size, memory)),
    neighbor_keys: List.filled(2 * size * words, u64(0)),
  }
}

fn comes_first(a: Waiting, b: Waiting) -> Bool { (a.rank, a.number) < (b.rank, b.number) }

type Expansion = kink | neighbors

// Lists a diagram's neighbors, unless one of them has a kink.
fn Search.expand(edit self, from: Waiting) -> Expansion {
  var diagram = @packing.unpack(@seen.key(from.number))
  @neighbors.clear()
  for axis in Axis.all {
    for line in 0..diagram.size() {
      if not diagram.can_swap(axis, line) { continue }
      before = diagram.lengths_across(axis, line)
      diagram.swap(axis, line)
      after = diagram.lengths_across(axis, line)
      if after.has(1) { return :kink }

      rank = from.rank + after.sum(length => @costs[length]) - before.sum(length => @costs[length])
      neighbor = @pack_neighbor(diagram, i32(rank))
      @neighbors.push(neighbor)
      diagram.swap(axis, line)
    }
  }

  :neighbors
}

inline fn Search.pack_neighbor(edit self, diagram: Diagram, rank: i32) -> Neighbor {
  words = @packing.words()
  at = @neighbors.size * words
  @packing.pack(diagram, edit @neighbor_keys[at..at + words])
  hash = seen.hash(@neighbor_keys[at..at + words])
  @seen.prefetch(hash)
  Neighbor { rank, hash }
}

// Returns false if there was no room for one of them.
fn Search.store_neighbors(edit self) -> Bool {
  words = @packing.words()
  for index, neighbor in @neighbors {
    match @seen.add(@neighbor_keys[index * words..(index + 1) * words], neighbor.hash) {
      :added =>
        @waiting.push(Waiting { rank: neighbor.rank, number: u32(@seen.size - 1) }, comes_first)
      :known(_) => {}
      :full => return false
    }
  }

  true
}

// Returns the swaps from the start to diagram number `last`, and then one that uncovers a kink. No
// links are stored. A swap undoes itself, so each diagram but the start has a neighbor that was
// seen before it, and following those leads back.
fn Search.retrace(self, start: Diagram, last: Int) -> List<Swap> {
  var trail = List<Int>(), number = last
  while number != 0 {
    trail.push(number)
    later = @packing.unpack(@seen.key(number))
    numbers = allowed_swaps(later).filter_map(step => @number_of(swapped(later, step)))
    number = numbers.min() else panic("a diagram was reached from a neighbor")
  }

  // The keys are shifted, so the swaps are found again on the start's own grid.
  var diagram = copy start, swaps = List<Swap>()
  for wanted in reverse trail {
    step = first_swap(diagram, (_, next) => @number_of(next) == wanted)
    diagram = swapped(diagram, step)
    swaps.push(step)
  }

  swaps.push(first_swap(diagram, (step, next) => next.lengths_across(step.axis, step.line).has(1)))
  swaps
}

fn Search.number_of(self, diagram: Diagram) -> Int? {
  var key = List.filled(@packing.words(), u64(0))
  @packing.pack(diagram, edit key)
  @seen.find(key)
}

fn first_swap(diagram: Diagram, is_wanted: fn(Swap, Diagram) -> Bool) -> Swap {
  for step in allowed_swaps(diagram) {
    if is_wanted(step, swapped(diagram, step)) { return step }
  }

  panic("the search made this swap on a shifted copy")
}

fn allowed_swaps(diagram: Diagram) -> List<Swap> {
  var swaps = List<Swap>()
  for axis in Axis.all {
    for line in 0..diagram.size() {
      if diagram.can_swap(axis, line) { swaps.push(Swap { axis, line }) }
    }
  }

  swaps
}

fn swapped(diagram: Diagram, step: Swap) -> Diagram {
  require 0 <= step.line < diagram.size(), diagram.can_swap(step.axis, step.line)

  var next = copy diagram
  next.swap(step.axis, step.line)
  next
}
