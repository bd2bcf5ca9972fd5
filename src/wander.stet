// Looks for a kink by swapping at random. In a large grid, the search can get bogged down among the
// countless diagrams that are all about equally tight, when the way out is to let the loop go
// slack. A random walk soon does, though by a long way round. Finding nothing here proves nothing.
import random
import ./diagram { Axis, Diagram }
import ./search { Swap }

const tries_per_cell = 100

// The list of swaps may take twice its size while it grows.
const bytes_per_swap = 32

// Each swap of a further walk may be kept as a move too. They all take well under a second.
const bytes_per_further_try = 2 * bytes_per_swap
const most_further_tries = 1 << 24
const least_tries_per_cell = 4

// The start has to be one loop with no strand of length 1. `memory` is in bytes.
pub fn wander_to_kink(start: Diagram, memory: Int) -> List<Swap>? {
  size = start.size()
  var rng = random.new(0)  // The seeds are fixed so that a puzzle always gets the same answer.
  var tries = min(tries_per_cell * size * size, memory / bytes_per_swap)
  walk(start, edit tries, edit rng)
}

// Further walks, for when nothing else has found a kink. They share one allowance of tries.
pub type Walks { rng: random.Rng, tries_left: Int }

pub fn Walks.new(memory: Int) -> Walks {
  Walks { rng: random.new(1), tries_left: min(memory / bytes_per_further_try, most_further_tries) }
}

// A walk that doesn't soon find a kink has often lost its way, so this keeps starting again. Every
// second walk is at least twice as long, every fourth four times, and so on.
pub fn Walks.find_kink(edit self, start: Diagram) -> List<Swap>? {
  var number = u64(1)
  loop {
    length = (least_tries_per_cell * start.size() * start.size()) << number.trailing_zeros()
    if length > @tries_left { return none }
    var tries = length
    swaps = walk(start, edit tries, edit @rng)
    @tries_left -= length - tries
    if swaps is not none { return swaps }
    number += 1
  }
}

// Counts `tries` down.
fn walk(start: Diagram, edit tries: Int, edit rng: random.Rng) -> List<Swap>? {
  size = start.size()
  var diagram = copy start, swaps = List<Swap>()
  while tries > 0 {
    tries -= 1
    axis: Axis = if rng.chance(0.5) { :column } else { :row }
    line = rng.below(size)
    if not diagram.can_swap(axis, line) { continue }
    diagram.swap(axis, line)
    swaps.push(Swap { axis, line })
    if diagram.lengths_across(axis, line).has(1) { return swaps }
  }

  none
}
