// Looks for a kink by swapping at random. In a large grid, the search can get bogged down among the
// countless diagrams that are all about equally tight, when the way out is to let the loop go
// slack. A random walk soon does, though by a long way round. Finding nothing here proves nothing.
import random
import ./diagram { Axis, Diagram }
import ./search { Swap }

const tries_per_cell = 100

// The list of swaps may take twice its size while it grows.
const bytes_per_swap = 32

// The start has to be one loop with no strand of length 1. `memory` is in bytes.
pub fn wander_to_kink(start: Diagram, memory: Int) -> List<Swap>? {
  size = start.size()
  var diagram = copy start, swaps = List<Swap>()
  var rng = random.new(0)  // The seed is fixed so that a puzzle always gets the same answer.
  for _ in 0..min(tries_per_cell * size * size, memory / bytes_per_swap) {
    axis: Axis = if rng.chance(0.5) { :column } else { :row }
    line = rng.below(size)
    if not diagram.can_swap(axis, line) { continue }
    diagram.swap(axis, line)
    swaps.push(Swap { axis, line })
    if diagram.lengths_across(axis, line).has(1) { return swaps }
  }

  none
}
