// A solver with only the packed search and one walk. The real one has to make the same moves, and
// give the same verdict unless this runs out of room. Then it only makes more moves if they
// untangle the loop.
import ./diagram { Axis, Diagram, Move }
import ./search { Finding, Swap }
import ./solver { Solution, Verdict }
import ./wander

// `memory` is the most bytes that a search may keep its diagrams in.
pub fn solve(start: Diagram, memory: Int) -> Solution {
  require start.loop_count() == 1, memory >= 0

  var diagram = copy start, moves = List<Move>()
  while not diagram.is_plain() {
    if find_short_strand(diagram) is some((axis, line)) {
      remove_short_strand(edit diagram, edit moves, axis, line)
      continue
    }

    match find_swaps(diagram, memory) {
      :swaps(swaps) => make_swaps(edit diagram, edit moves, swaps)
      :no_kink(count) => return Solution { moves, verdict: :knotted(count) }
      :out_of_room(count) => return Solution { moves, verdict: :out_of_room(count) }
    }
  }

  if not start.is_untangled_by(moves) { panic("the moves that were found don't untangle the loop") }
  Solution { moves, verdict: :plain }
}

// It would take too long to list more diagrams than this.
const most_listed = 20_000

// Where `solve` runs out of room at `end`, whether counting further could give this verdict. That's
// either the exact count of a knot, or that there are more than any search can see.
pub fn is_borne_out(verdict: Verdict, end: Diagram) -> Bool {
  memory = most_listed * ((1 << 30) / search.capacity(end.size(), 1 << 30))
  listed = search.find_kink(end, :tightest, memory)
  match verdict {
    :plain | :out_of_room(_) => false
    :knotted(count) if count <= most_listed => listed == :no_kink(count)
    :knotted(count) => count <= 4_294_967_295 and listed is :out_of_room(_)
    :uncountable => listed is not :no_kink(_)
  }
}

// Tries the ways that give shorter answers first, and only then spends all of the memory.
fn find_swaps(diagram: Diagram, memory: Int) -> Finding {
  nearest = search.find_kink(diagram, :nearest, min(memory, 256 << 10))
  if nearest is not :out_of_room(_) { return nearest }

  tightest = search.find_kink(diagram, :tightest, memory / 8)
  if tightest is not :out_of_room(_) { return tightest }

  if wander.wander_to_kink(diagram, memory) is some(swaps) { return :swaps(swaps) }
  search.find_kink(diagram, :tightest, memory)
}

// Prefers one that's already a kink to one that needs a shift.
fn find_short_strand(diagram: Diagram) -> (Axis, Int)? {
  var across_edge: (Axis, Int)? = none
  for axis in Axis.all {
    for line in 0..diagram.size() {
      if diagram.is_kink(axis, line) { return (axis, line) }
      if diagram.length(axis, line) == 1 { across_edge = (axis, line) }
    }
  }

  across_edge
}

fn remove_short_strand(edit diagram: Diagram, edit moves: List<Move>, axis: Axis, line: Int) {
  if not diagram.is_kink(axis, line) {
    make_move(edit diagram, edit moves, :shift(axis.across(), 1))
  }

  make_move(edit diagram, edit moves, :remove_kink(axis, line))
}

// A swap across the grid's edge takes a shift first, which renumbers the lines of later swaps.
fn make_swaps(edit diagram: Diagram, edit moves: List<Move>, swaps: [Swap]) {
  size = diagram.size()
  var shifts = [0, 0]
  for step in swaps {
    edit shifted_by = shifts[Int(step.axis)]
    if (step.line + shifted_by) % size == size - 1 {
      make_move(edit diagram, edit moves, :shift(step.axis, 1))
      shifted_by += 1
    }

    make_move(edit diagram, edit moves, :swap(step.axis, (step.line + shifted_by) % size))
  }
}

fn make_move(edit diagram: Diagram, edit moves: List<Move>, move: Move) {
  diagram.apply(move)
  moves.push(move)
}
