// Untangles a loop by removing one kink after another. It never has to go back on a removal: by
// Dynnikov's theorem, any diagram of an unknotted loop is either plain, or can be given a kink by
// shifts and swaps alone. So if one diagram can't, the loop is knotted.
//
// search.stet and wander.stet define the moves. The other ways of looking are faster, and either
// give the same answer or decline. Where they'd run out of room, survey.stet may still count a
// knot, and more walks may still untangle a loop.
import ./bounds
import ./descent
import ./diagram { Axis, Diagram, Move }
import ./flood
import ./quick_search
import ./reach
import ./search { Finding, Order, Swap }
import ./seen
import ./survey
import ./wander

// How much memory to spend on looking for the fewest swaps, before settling for any that will do.
const nearest_search_bytes = 256 << 10

// A search that has filled this fraction of the memory is probably bogged down, or has a knot.
const short_search_divisor = 8

// How much of that to search before a walk, in a small grid or as a last resort.
const glance_bytes = 256 << 10

pub type Verdict =
  | plain
  | knotted(diagrams: Int)
  | out_of_room(diagrams: Int)  // The memory holds this many for a search.
  | uncountable                 // It holds fewer, but a count passed the most that any search sees.

// The moves end with the removal of a kink, if there are any.
pub data Solution { moves: List<Move>, verdict: Verdict }

// `memory` is the most bytes that a search may keep its diagrams in.
pub fn solve(start: Diagram, memory: Int) -> Solution {
  require start.loop_count() == 1, memory >= 0
  claim if result.verdict is :plain { start.is_untangled_by(result.moves) }
  claim before search.find_kink(_, _, room) { room <= memory }
  claim if result.verdict is :knotted(_) { last find_swaps returned :no_kink(_) }

  // Whatever the verdict, the moves are legal, and it's true of the loop that they lead to.
  claim any end: Diagram {
    reach.leads(start, result.moves, end) and match result.verdict {
      :plain => reach.side(end) == 2
      :knotted(_) => reach.is_stuck(end)
      :out_of_room(_) | :uncountable => true
    }
  }

  var diagram = copy start, moves = List<Move>()
  while not diagram.is_plain() {
    invariant reach.leads(start, moves, diagram)

    if find_short_strand(diagram) is some((axis, line)) {
      remove_short_strand(edit diagram, edit moves, axis, line)
      continue
    }

    match find_swaps(diagram, memory) {
      :swaps(swaps) => make_swaps(edit diagram, edit moves, swaps)
      :no_kink(count) => return Solution { moves, verdict: :knotted(count) }
      :out_of_room(count) => {
        rest = walk_to_plain(copy diagram, memory) else {
          is_from_count = count > search.capacity(diagram.size(), memory)
          return Solution {
            moves,
            verdict: if is_from_count { :uncountable } else { :out_of_room(count) },
          }
        }

        for move in rest { play(edit diagram, edit moves, move) }
      }
    }
  }

  if not start.is_untangled_by(moves) { panic("the moves that were found don't untangle the loop") }
  Solution { moves, verdict: :plain }
}

// The last resort. It has to go all the way to a plain loop, since stopping at another dead end
// would take another full search to give a verdict.
fn walk_to_plain(take diagram: Diagram, memory: Int) -> List<Move>? {
  var moves = List<Move>(), walks = wander.Walks.new(memory)
  while not diagram.is_plain() {
    if find_short_strand(diagram) is some((axis, line)) {
      remove_short_strand(edit diagram, edit moves, axis, line)
      continue
    }

    match find_kink(diagram, :tightest, min(memory, glance_bytes), memory) {
      :swaps(swaps) => make_swaps(edit diagram, edit moves, swaps)
      :no_kink(_) => return none
      :out_of_room(_) => make_swaps(edit diagram, edit moves, try walks.find_kink(diagram))
    }
  }

  moves
}

// Tries the ways that give shorter answers first, and only then spends all of the memory.
fn find_swaps(diagram: Diagram, memory: Int) -> Finding {
  // Each of these five claims that it only says so if it turned nothing away.
  claim if result is :no_kink(_) {
    last search.find_kink returned :no_kink(_)
      or last quick_search.find_kink returned some(:no_kink(_))
      or last flood.find_kink returned some(:no_kink(_))
      or last survey.settle returned some(:no_kink(_))
      or last survey.count_all returned some(:no_kink(_))
  }

  // And each proves that it's right to.
  claim if result is :no_kink(_) and not reach.shows_kink(diagram) { reach.is_stuck(diagram) }

  (near, short) = (min(memory, nearest_search_bytes), memory / short_search_divisor)
  size = diagram.size()
  downhill = descent.find_kink(diagram, search.capacity(size, near), search.capacity(size, short))
  if downhill is some(swaps) { return :swaps(swaps) }

  nearest = find_kink(diagram, :nearest, near, memory)
  if nearest is not :out_of_room(_) { return nearest }

  glance = if size <= bounds.max_size { min(short, glance_bytes) } else { short }
  tightest = find_kink(diagram, :tightest, glance, memory)
  if tightest is not :out_of_room(_) { return tightest }

  // The short search's answer is better than the walk's. But if the walk finds nothing, there's no
  // need for the short search, since the full one starts as it does.
  swaps = wander.wander_to_kink(diagram, memory) else return count_or_search(diagram, memory)
  if glance == short { return :swaps(swaps) }
  further = search_far(diagram, short, memory)
  if further is :out_of_room(_) { :swaps(swaps) } else { further }
}

// A search stops at as many diagrams as the memory holds when they're packed, so more memory makes
// it longer. The survey can count far more, and comes first: by now the loop is probably a knot,
// and if there's a kink after all, a count mostly meets it at once.
fn count_or_search(diagram: Diagram, memory: Int) -> Finding {
  counted = survey.count_all(diagram, memory)
  if counted is some(:no_kink(count)) { return :no_kink(count) }

  finding = survey.settle(diagram, search.capacity(diagram.size(), memory), memory)
    else search_far(diagram, memory, memory)
  if finding is :out_of_room(_) { counted else finding } else { finding }
}

// The tightest search, for when it may go on for millions of diagrams.
fn search_far(diagram: Diagram, room: Int, memory: Int) -> Finding {
  if diagram.size() > bounds.max_size { return find_kink(diagram, :tightest, room, memory) }
  flood.find_kink(diagram, search.capacity(diagram.size(), room), memory)
    else search.find_kink(diagram, :tightest, room)
}

// Sees as many diagrams as `room` bytes hold when they're packed, and keeps within `memory`.
fn find_kink(diagram: Diagram, order: Order, room: Int, memory: Int) -> Finding {
  quick_search.find_kink(diagram, order, search.capacity(diagram.size(), room), memory)
    else search.find_kink(diagram, order, room)
}

// Prefers one that's already a kink to one that needs a shift.
fn find_short_strand(diagram: Diagram) -> (Axis, Int)? {
  claim if result is none { not reach.shows_kink(diagram) }

  var across_edge: (Axis, Int)? = none
  for done, axis in Axis.all {
    for line in 0..diagram.size() {
      invariant if across_edge is none {
        every earlier in Axis.all[..done] {
          every other in 0..diagram.size() { not reach.is_short(diagram, earlier, other) }
        }
      }

      invariant if across_edge is none {
        every other in 0..line { not reach.is_short(diagram, axis, other) }
      }

      if diagram.length(axis, line) != 1 { continue }
      if diagram.is_kink(axis, line) { return (axis, line) }
      across_edge = (axis, line)
    }
  }

  across_edge
}

fn remove_short_strand(edit diagram: Diagram, edit moves: List<Move>, axis: Axis, line: Int) {
  claim every start: Diagram {
    if reach.leads(start, old moves, old diagram) { reach.leads(start, moves, diagram) }
  }

  if not diagram.is_kink(axis, line) { play(edit diagram, edit moves, :shift(axis.across(), 1)) }
  play(edit diagram, edit moves, :remove_kink(axis, line))
}

// A swap across the grid's edge takes a shift first, which renumbers the lines of later swaps.
fn make_swaps(edit diagram: Diagram, edit moves: List<Move>, swaps: [Swap]) {
  claim every start: Diagram {
    if reach.leads(start, old moves, old diagram) { reach.leads(start, moves, diagram) }
  }

  size = diagram.size()
  var shifts = [0, 0]
  for step in swaps {
    edit shifted_by = shifts[Int(step.axis)]
    if (step.line + shifted_by) % size == size - 1 {
      play(edit diagram, edit moves, :shift(step.axis, 1))
      shifted_by += 1
    }

    play(edit diagram, edit moves, :swap(step.axis, (step.line + shifted_by) % size))
  }
}

fn play(edit diagram: Diagram, edit moves: List<Move>, move: Move) {
  claim every start: Diagram {
    if reach.leads(start, old moves, old diagram) { reach.leads(start, moves, diagram) }
  }

  diagram.apply(move)
  moves.push(move)
}
