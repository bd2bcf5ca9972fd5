// Untangles a loop by removing one kink after another. It never has to go back on a removal: by
// Dynnikov's theorem, any diagram of an unknotted loop is either plain, or can be given a kink by
// shifts and swaps alone. So if one diagram can't, the loop is knotted.
//
// moves.stet defines the moves, and search.stet and wander.stet decide which ones an answer has.
// The other ways of looking are faster, and either give the same answer or decline. Where they'd
// run out of room, survey.stet may still count a knot, and more walks may still untangle a loop.
//
// Throughout, `memory` is the most bytes that any search may take. A search's `room` is how far it
// goes, which is as many diagrams as that many bytes would hold if each were packed.
import ./descent
import ./diagram { Axis, Diagram, Move }
import ./flood
import ./quick_search
import ./reach
import ./search { Finding, Order, Swap }
import ./seen
import ./survey
import ./vectors
import ./wander

// The room for finding the fewest swaps, before settling for any that will do.
const nearest_bytes = 256 << 10

// The room for a glance, which is a search that's about as quick as a walk.
const glance_bytes = 256 << 10

fn nearest_room(memory: Int) -> Int { min(memory, nearest_bytes) }

// A search that has filled an eighth of the memory is probably bogged down, or has a knot.
fn short_room(memory: Int) -> Int { memory / 8 }

pub type Verdict =
  | plain
  | knotted(diagrams: Int)
  // The search filled the memory, which holds this many.
  | out_of_room(diagrams: Int)
  // A count passed the most that any search can see, but more memory would still search further.
  | uncountable

// The moves end with the removal of a kink, if there are any.
pub data Solution { moves: List<Move>, verdict: Verdict }

// What comes next at a diagram that has no kink in view.
type Next = swaps(List<Swap>) | stop(Verdict)

fn Next.of(take finding: Finding) -> Next {
  match take finding {
    :swaps(swaps) => :swaps(swaps)
    :no_kink(count) => :stop(:knotted(count))
    :out_of_room(count) => :stop(:out_of_room(count))
  }
}

pub fn solve(start: Diagram, memory: Int) -> Solution {
  require start.loop_count() == 1, memory >= 0
  claim if result.verdict is :plain { start.is_untangled_by(result.moves) }
  claim before search.find_kink(_, _, room) { room <= memory }
  claim if result.verdict is :knotted(_) { last find_swaps returned :stop(:knotted(_)) }

  // Whatever the verdict, the moves are legal, and it's true of the loop that they lead to.
  claim any end: Diagram {
    reach.leads(start, result.moves, end) and match result.verdict {
      :plain => reach.side(end) == 2
      :knotted(_) => reach.is_stuck(end)
      :out_of_room(_) | :uncountable => true
    }
  }

  var diagram = copy start, moves = List<Move>()
  verdict = remove_kinks(edit diagram, edit moves, here => find_swaps(here, memory))
  if verdict is :out_of_room(_) | :uncountable and walk_to_plain(diagram, memory) is some(rest) {
    for move in rest {
      invariant reach.leads(start, moves, diagram)

      make_move(edit diagram, edit moves, move)
    }
  }

  if not diagram.is_plain() { return Solution { moves, verdict } }
  if not start.is_untangled_by(moves) { panic("the moves that were found don't untangle the loop") }
  Solution { moves, verdict: :plain }
}

// Goes on until the loop is plain, or `look` stops at a diagram that has no kink in view.
inline fn remove_kinks(
  edit diagram: Diagram,
  edit moves: List<Move>,
  look: fn(Diagram) -> Next,
) -> Verdict {
  while not diagram.is_plain() {
    invariant every start: Diagram {
      if reach.leads(start, old moves, old diagram) { reach.leads(start, moves, diagram) }
    }

    if find_short_strand(diagram) is some((axis, line)) {
      remove_short_strand(edit diagram, edit moves, axis, line)
      continue
    }

    match look(diagram) {
      :swaps(swaps) => make_swaps(edit diagram, edit moves, swaps)
      :stop(verdict) => return verdict
    }
  }

  :plain
}

// The last resort. It has to go all the way to a plain loop, since stopping at another dead end
// would take another full search to give a verdict.
fn walk_to_plain(start: Diagram, memory: Int) -> List<Move>? {
  var diagram = copy start, moves = List<Move>(), walks = wander.Walks.new(memory)
  verdict = remove_kinks(edit diagram, edit moves, here => glance_or_walk(here, edit walks, memory))
  if verdict is :plain { moves } else { none }
}

fn glance_or_walk(diagram: Diagram, edit walks: wander.Walks, memory: Int) -> Next {
  glance = find_kink(diagram, :tightest, min(memory, glance_bytes), memory)
  if glance is :out_of_room(_) and walks.find_kink(diagram) is some(swaps) { return :swaps(swaps) }
  Next.of(glance)
}

// Tries the ways that give shorter answers first, and only then spends all of the memory.
fn find_swaps(diagram: Diagram, memory: Int) -> Next {
  // Each of these five claims that it only says so if it turned nothing away.
  claim if result is :stop(:knotted(_)) {
    last search.find_kink returned :no_kink(_)
      or last quick_search.find_kink returned some(:no_kink(_))
      or last flood.find_kink returned some(:no_kink(_))
      or last survey.settle returned some(:no_kink(_))
      or last survey.count_all returned :exactly(_)
  }

  // And each proves that it's right to.
  claim if result is :stop(:knotted(_)) and not reach.shows_kink(diagram) {
    reach.is_stuck(diagram)
  }

  if go_downhill(diagram, memory) is some(swaps) { return :swaps(swaps) }

  nearest = find_kink(diagram, :nearest, nearest_room(memory), memory)
  if nearest is not :out_of_room(_) { return Next.of(nearest) }

  if search_or_walk(diagram, memory) is some(finding) { return Next.of(finding) }
  count_or_search(diagram, memory)
}

// What the nearest search or else the short one would find, where that's known without running
// them.
fn go_downhill(diagram: Diagram, memory: Int) -> List<Swap>? {
  descent.find_kink(
    diagram,
    search.capacity(diagram.size(), nearest_room(memory)),
    search.capacity(diagram.size(), short_room(memory)),
  )
}

// What the short search finds, or else a walk, whose way is longer. Returns none if it takes the
// full search to tell.
fn search_or_walk(diagram: Diagram, memory: Int) -> Finding? {
  // The full search starts as the short one does, so the short one is wasted if the walk finds
  // nothing. In a small grid the walk is quick, so all but a glance is put off until after it.
  room = short_room(memory)
  is_put_off = diagram.size() <= vectors.max_size and room > glance_bytes
  early = find_kink(diagram, :tightest, if is_put_off { glance_bytes } else { room }, memory)
  if early is not :out_of_room(_) { return early }

  walked = try wander.wander_to_kink(diagram, memory)
  if is_put_off {
    late = search_far(diagram, room, memory)
    if late is not :out_of_room(_) { return late }
  }

  :swaps(walked)
}

// The full search stops at as many diagrams as the memory holds when they're packed, so more memory
// makes it longer. The survey can count far more, and comes first: by now the loop is probably a
// knot, and if there's a kink after all, a count mostly meets it at once.
fn count_or_search(diagram: Diagram, memory: Int) -> Next {
  tally = survey.count_all(diagram, memory)
  if tally is :exactly(count) { return :stop(:knotted(count)) }

  capacity = search.capacity(diagram.size(), memory)
  finding = survey.settle(diagram, capacity, memory) else search_far(diagram, memory, memory)
  count_went_further = tally is :too_many and capacity < seen.max_capacity
  if finding is :out_of_room(_) and count_went_further { return :stop(:uncountable) }
  Next.of(finding)
}

// The tightest search, for when it may go on for millions of diagrams.
fn search_far(diagram: Diagram, room: Int, memory: Int) -> Finding {
  if diagram.size() > vectors.max_size { return find_kink(diagram, :tightest, room, memory) }
  flood.find_kink(diagram, search.capacity(diagram.size(), room), memory)
    else search.find_kink(diagram, :tightest, room)
}

// The quick search, or the packed one if that doesn't fit in the memory.
fn find_kink(diagram: Diagram, order: Order, room: Int, memory: Int) -> Finding {
  quick_search.find_kink(diagram, order, search.capacity(diagram.size(), room), memory)
    else search.find_kink(diagram, order, room)
}

// Prefers one that's already a kink to one that needs a shift.
fn find_short_strand(diagram: Diagram) -> (Axis, Int)? {
  claim if result is none { not reach.shows_kink(diagram) }

  var across_edge: (Axis, Int)? = none
  for done, axis in Axis.all {
    for line in 0..diagram.size() {
      invariant if across_edge is none {
        every earlier in Axis.all[..done] {
          every other in 0..diagram.size() { not reach.is_short(diagram, earlier, other) }
        }
      }

      invariant if across_edge is none {
        every other in 0..line { not reach.is_short(diagram, axis, other) }
      }

      if diagram.length(axis, line) != 1 { continue }
      if diagram.is_kink(axis, line) { return (axis, line) }
      across_edge = (axis, line)
    }
  }

  across_edge
}

fn remove_short_strand(edit diagram: Diagram, edit moves: List<Move>, axis: Axis, line: Int) {
  claim every start: Diagram {
    if reach.leads(start, old moves, old diagram) { reach.leads(start, moves, diagram) }
  }

  if not diagram.is_kink(axis, line) {
    make_move(edit diagram, edit moves, :shift(axis.across(), 1))
  }

  make_move(edit diagram, edit moves, :remove_kink(axis, line))
}

// A swap across the grid's edge takes a shift first, which renumbers the lines of later swaps.
fn make_swaps(edit diagram: Diagram, edit moves: List<Move>, swaps: [Swap]) {
  claim every start: Diagram {
    if reach.leads(start, old moves, old diagram) { reach.leads(start, moves, diagram) }
  }

  size = diagram.size()
  var shifts = [0, 0]
  for step in swaps {
    edit shifted_by = shifts[Int(step.axis)]
    if (step.line + shifted_by) % size == size - 1 {
      make_move(edit diagram, edit moves, :shift(step.axis, 1))
      shifted_by += 1
    }

    make_move(edit diagram, edit moves, :swap(step.axis, (step.line + shifted_by) % size))
  }
}

fn make_move(edit diagram: Diagram, edit moves: List<Move>, move: Move) {
  claim every start: Diagram {
    if reach.leads(start, old moves, old diagram) { reach.leads(start, moves, diagram) }
  }

  diagram.apply(move)
  moves.push(move)
}
