// Searches for swaps that uncover a kink. It treats the grid as wrapping around in both directions,
// which takes the place of shifts.
part proofs/search

import ./diagram { Axis, Diagram }
import ./packing { Packing, shifts_share_keys }
import ./reach
import ./records
import ./seen { Seen }

// A swap of a line with the next, which for the last line is the first.
pub data Swap { axis: Axis, line: Int }

// Which diagram to look at next. Both orders reach the same diagrams in the end.
pub type Order =
  | nearest   // Finds the fewest swaps, but drowns in a large grid.
  | tightest  // Prefers short strands, as if pulling the loop tight.

// The search looks first at the diagram whose strands cost the least in all. The square root makes
// it favor strands that are nearly kinks, which gives shorter answers than plain length does.
pub fn Order.cost(self, length: Int) -> Int {
  match self {
    :nearest => 0
    :tightest => (length * 10_000).isqrt()
  }
}

pub type Finding =
  | swaps(List<Swap>)
  | no_kink(diagrams: Int)  // These are all the diagrams within reach, and none has a kink.
  | out_of_room(diagrams: Int)

// A diagram whose swaps haven't been tried. Its rank is how much more it costs than the start.
data Waiting { rank: i32, number: u32 }

const bytes_per_waiting = 8

// A diagram that's one swap away from the one that's being expanded.
data Neighbor { rank: i32, hash: u64 }

// A diagram's neighbors grow as the square of its size. They all fit in one batch up to size 128.
const words_per_batch = 8192

type Search {
  costs: List<Int>,  // The cost of a strand of each length.
  packing: Packing,
  seen: Seen,
  waiting: Heap<Waiting> = Heap(),
  // These two are scratch space. A batch of neighbors is packed before any is looked up, so that
  // their cache misses overlap.
  neighbors: List<Neighbor> = [],
  neighbor_keys: List<u64>,
  memory: ProofOnly<Int>,
}
  claim @waiting.size <= @seen.size
  claim @seen.capacity * (8 * @seen.words + 6 + bytes_per_waiting) <= @memory

  // The diagrams that are stored stay within the memory, but for the table's one spare slot.
  claim @seen.stored_bytes() + bytes_per_waiting * @waiting.size <= @memory + 4

  // The only other keys that it holds take 64 KB, or are just one if that's larger.
  claim 8 * @neighbor_keys.size <= max(64 << 10, 8 * @seen.words)

// The start has to be one loop with no strand of length 1. `memory` is in bytes.
pub fn find_kink(start: Diagram, order: Order, memory: Int) -> Finding {
  require memory >= 0
  claim before Search.new(_, _, allowed) { allowed == memory }

  // It only says that there's no kink if no diagram was turned away for lack of room.
  claim if result is :no_kink(_) {
    every Seen.add(_, _, _) returned outcome { outcome != :full }
  }

  // And then it's true: no diagram was left waiting, no swap was passed over, and no kink missed.
  claim if result is :no_kink(_) and not reach.shows_kink(start) { reach.is_stuck(start) }

  var search = Search.new(start.size(), order, memory)
  search.list_neighbor(start, 0)
  spec packing = search.packing
  loop {
    invariant search.packing == packing
    invariant every Seen.add(_, _, _) returned outcome { outcome != :full }
    invariant is_among(packing, search.known(), start)
    invariant every number, key in search.seen.key_list() {
      search.is_waiting(number) or is_explored(packing, key, search.known())
    }

    spec known = search.known()
    if not search.store_neighbors() { return :out_of_room(search.seen.size) }
    spec keys = search.seen.key_list()
    proof more_keys_do_no_harm(packing, known, keys)
    prove every number, key in keys { search.is_waiting(number) or is_explored(packing, key, keys) }
    next = search.waiting.pop(comes_first) else {
      proof if not reach.shows_kink(start) { explored_is_stuck(packing, keys, start) }
      return :no_kink(search.seen.size)
    }

    prove every number, key in keys {
      number == next.number or search.is_waiting(number) or is_explored(packing, key, keys)
    }

    match search.expand(next) {
      :kink => return :swaps(search.retrace(start, next.number))
      :full => return :out_of_room(search.seen.size)
      :neighbors => {}
    }

    proof more_keys_do_no_harm(packing, keys, search.known())
  }
}

// How many diagrams of this size a search may see before it's out of room.
pub fn capacity(size: Size, memory: Int) -> seen.Capacity {
  require size >= 2, memory >= 0

  words = Packing.new(size).words()
  min(memory / (seen.bytes_per_key(words) + bytes_per_waiting), seen.max_capacity)
}

fn Search.new(size: Size, order: Order, memory: Int) -> Search {
  claim result.memory == memory

  packing = Packing.new(size)
  words = packing.words()
  Search {
    costs: List.filled_by(size / 2 + 1, length => order.cost(length)),
    packing,
    seen: Seen.new(words, capacity(size, memory)),
    neighbor_keys: List.filled((words_per_batch / words).clamp(1, 2 * size) * words, u64(0)),
    memory: proof_only(memory),
  }
}

fn comes_first(a: Waiting, b: Waiting) -> Bool { (a.rank, a.number) < (b.rank, b.number) }

type Expansion = kink | neighbors | full

// Lists a diagram's neighbors, and stores all but the last batch of them. If one of them has a
// kink, it says so whether or not there's room for the others.
fn Search.expand(edit self, from: Waiting) -> Expansion {
  require from.number < @seen.size
  claim if result is :neighbors {
    every Seen.add(_, _, _) returned outcome { outcome != :full }
  }

  claim @has_grown_from(old self)
  claim if result is :neighbors {
    is_explored(@packing, @seen.key_list()[from.number], @known())
  }

  var diagram = @packing.unpack(@seen.key(from.number))
  spec own = diagram
  @neighbors.clear()
  for done, axis in Axis.all {
    for line in 0..diagram.size() {
      invariant diagram == own and @has_grown_from(old self)
      invariant every Seen.add(_, _, _) returned outcome { outcome != :full }
      invariant every earlier in Axis.all[..done] {
        every other in 0..reach.side(own) { is_tried(@packing, @known(), own, earlier, other) }
      }

      invariant every other in 0..line { is_tried(@packing, @known(), own, axis, other) }

      if not diagram.can_swap(axis, line) { continue }
      spec earlier_keys = @known()
      if not @make_room_in_batch() {
        return if borders_kink(diagram) { :kink } else { :full }
      }

      before = diagram.lengths_across(axis, line)
      diagram.swap(axis, line)
      after = diagram.lengths_across(axis, line)
      if after.has(1) { return :kink }

      rank = from.rank + after.sum(length => @costs[length]) - before.sum(length => @costs[length])
      spec next = diagram
      @list_neighbor(diagram, i32(rank))
      diagram.swap(axis, line)
      proof if not reach.shows_kink(own) { reach.swap_makes_no_other_kink(own, next, axis, line) }
      proof reach.swap_undoes_itself(own, next, diagram, axis, line)
      proof more_keys_do_no_harm(@packing, earlier_keys, @known())
    }
  }

  proof tried_is_explored(@packing, @seen.key_list()[from.number], @known(), own)
  :neighbors
}

// Stores the batch if it's full. Returns false if there was no room for that.
inline fn Search.make_room_in_batch(edit self) -> Bool {
  claim @has_grown_from(old self)
  claim if result {
    every key in (old self).known() { @known().has(key) }
  }

  if @neighbors.size * @packing.words() < @neighbor_keys.size { return true }
  if not @store_neighbors() { return false }
  @neighbors.clear()
  true
}

inline fn Search.list_neighbor(edit self, diagram: Diagram, rank: i32) {
  claim every key in (old self).listed() { @listed().has(key) }
  claim is_among(@packing, @listed(), diagram)

  words = @packing.words()
  at = @neighbors.size * words
  @packing.pack(diagram, edit @neighbor_keys[at..at + words])
  hash = seen.hash(@neighbor_keys[at..at + words])
  @seen.prefetch(hash)
  @neighbors.push(Neighbor { rank, hash })
  proof records.split_grows(old @neighbor_keys, @neighbor_keys, words, old @neighbors.size)
}

// Returns false if there was no room for one of them.
fn Search.store_neighbors(edit self) -> Bool {
  claim @has_grown_from(old self)
  claim if result {
    every key in @listed() { @seen.key_list().has(key) }
  }

  words = @packing.words()
  for index, neighbor in @neighbors {
    invariant @has_grown_from(old self) and @waiting.size <= @seen.size
    invariant every key in @listed()[..index] { @seen.key_list().has(key) }

    match @seen.add(@neighbor_keys[index * words..(index + 1) * words], neighbor.hash) {
      :added =>
        @waiting.push(Waiting { rank: neighbor.rank, number: u32(@seen.size - 1) }, comes_first)
      :known(_) => {}
      :full => return false
    }
  }

  true
}

// Returns the swaps from the start to diagram number `last`, and then one that uncovers a kink. No
// links are stored. A swap undoes itself, so each diagram but the start has a neighbor that was
// seen before it, and following those leads back.
fn Search.retrace(self, start: Diagram, last: Int) -> List<Swap> {
  var trail = List<Int>(), number = last
  while number != 0 {
    trail.push(number)
    later = @packing.unpack(@seen.key(number))
    numbers = allowed_swaps(later).filter_map(step => @number_of(swapped(later, step)))
    number = numbers.min() else panic("a diagram was reached from a neighbor")
  }

  // The keys are shifted, so the swaps are found again on the start's own grid.
  var diagram = copy start, swaps = List<Swap>()
  for wanted in reverse trail {
    step = first_swap(diagram, (_, next) => @number_of(next) == wanted)
    diagram = swapped(diagram, step)
    swaps.push(step)
  }

  swaps.push(first_swap(diagram, made_kink))
  swaps
}

fn Search.number_of(self, diagram: Diagram) -> Int? {
  var key = List.filled(@packing.words(), u64(0))
  @packing.pack(diagram, edit key)
  @seen.find(key)
}

fn first_swap(diagram: Diagram, is_wanted: fn(Swap, Diagram) -> Bool) -> Swap {
  for step in allowed_swaps(diagram) {
    if is_wanted(step, swapped(diagram, step)) { return step }
  }

  panic("the search made this swap on a shifted copy")
}

fn borders_kink(diagram: Diagram) -> Bool {
  allowed_swaps(diagram).any(step => made_kink(step, swapped(diagram, step)))
}

fn made_kink(step: Swap, next: Diagram) -> Bool { next.lengths_across(step.axis, step.line).has(1) }

fn allowed_swaps(diagram: Diagram) -> List<Swap> {
  var swaps = List<Swap>()
  for axis in Axis.all {
    for line in 0..diagram.size() {
      if diagram.can_swap(axis, line) { swaps.push(Swap { axis, line }) }
    }
  }

  swaps
}

fn swapped(diagram: Diagram, step: Swap) -> Diagram {
  require 0 <= step.line < diagram.size(), diagram.can_swap(step.axis, step.line)

  var next = copy diagram
  next.swap(step.axis, step.line)
  next
}
