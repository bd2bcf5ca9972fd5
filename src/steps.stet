// Puts a solution into words and pictures.
import ./diagram { Axis, Diagram, Move }
import ./game { Turn }
import ./hints
import ./picture { Mark }
import ./seen
import ./solver { Solution }

// Passes the text to `add` a line at a time, since a large puzzle's is long. Each step's picture
// shows the loop before that move.
pub fn tell<E>(start: Diagram, solution: Solution, has_pictures: Bool, add: fn(Str) fails E) {
  var diagram = copy start
  for index, move in solution.moves {
    // A kink that's in plain view needs no hint.
    is_new_goal = index == 0 or solution.moves[index - 1] is :remove_kink(_, _)
    if is_new_goal and move is not :remove_kink(_, _) {
      tell_hint(diagram, solution.moves[index..], has_picture: false, add)
    }

    add("{step(index + 1, diagram, move)}\n")
    if has_pictures { show(diagram, marks(diagram, move), add) }
    diagram.apply(move)
  }

  if has_pictures { show(diagram, [], add) }
  add("{conclusion(solution, diagram.size())}\n")
}

// Points at the strand to work on next, and keeps the moves a secret. A loop that won't come undone
// gets the verdict instead, so that nobody is led on.
pub fn tell_first_hint<E>(start: Diagram, solution: Solution, add: fn(Str) fails E) {
  if solution.verdict is :plain and not solution.moves.is_empty() {
    return tell_hint(start, solution.moves, has_picture: true, add)
  }

  add("{verdict(start, solution)}\n")
}

// Points at the strand that goes next, given what's left of a solution's moves.
pub fn tell_hint<E>(diagram: Diagram, moves: [Move], has_picture: Bool, add: fn(Str) fails E) {
  goal = hints.next_goal(diagram.size(), moves)
    else panic("a solution's moves end with the removal of a kink")
  if has_picture { show(diagram, [goal.strand], add) }
  add("{goal.hint()}\n")
}

// The last line of what `tell` gives.
pub fn verdict(start: Diagram, solution: Solution) -> Text {
  kinks = solution.moves.count(move => move is :remove_kink(_, _))
  conclusion(solution, start.size() - kinks)
}

pub fn show<E>(diagram: Diagram, arrows: [Mark], add: fn(Str) fails E) {
  picture.draw(diagram, arrows, add)
  add("\n")
}

// `diagram` is the loop before the move.
pub fn step(number: Int, diagram: Diagram, move: Move) -> Text {
  "Step {number}. {instruction(diagram, move)}: {hints.reason(diagram, move)}."
}

// `first` is the number of the turn's first move. A slide of one place is worded as that swap.
pub fn turn(first: Int, diagram: Diagram, taken: Turn) -> Text {
  match taken {
    :move(move) => step(first, diagram, move)
    :slide(slide) if slide.places() == 1 => step(first, diagram, slide.swaps()[0])
    :slide(slide) => {
      (last, line) = (first + slide.places() - 1, slide.axis.name)
      "Steps {first} to {last}. Slide {line} {slide.from + 1} to {line} {slide.to + 1}."
    }
  }
}

pub fn undone(first: Int, last: Int) -> Text {
  if first == last { "Undone: step {first}." } else { "Undone: steps {first} to {last}." }
}

fn instruction(diagram: Diagram, move: Move) -> Text {
  match move {
    :shift(axis, distance) => {
      lines = if distance == 1 { "{axis.name}" } else { "{distance} {axis.name}s" }
      "Shift the last {lines} around to the {if axis is :column { "left" } else { "top" }}"
    }
    :swap(axis, line) => "Swap {axis.name}s {line + 1} and {line + 2}"
    :remove_kink(axis, line) => {
      (low, high) = diagram.span(axis, line)
      "Remove the kink in {axis.name} {line + 1}, joining {axis.across().name}s {low + 1} and {high + 1}"
    }
  }
}

fn marks(diagram: Diagram, move: Move) -> List<Mark> {
  match move {
    :shift(axis, distance) =>
      List.filled_by(distance, i => Mark { axis, line: diagram.size() - 1 - i })
    :swap(axis, line) => [Mark { axis, line }, Mark { axis, line: line + 1 }]
    :remove_kink(axis, line) => [Mark { axis, line }]
  }
}

// `size` is that of the grid after the moves. Other moves might take a knot further.
fn conclusion(solution: Solution, size: Size) -> Text {
  match solution.verdict {
    :plain => untangled(solution.moves.size)
    :knotted(count) => "Knotted: the search reached a dead end at {size} by {size}, where shifts and swaps lead to {diagrams(count)}, and no kink."
    :out_of_room(count) if count < seen.max_capacity =>
      undecided(size, count, "More --memory may settle it.")
    :out_of_room(count) => undecided(size, count, "No search can see more.")
    :uncountable => undecided(
      size,
      seen.max_capacity,
      "That's too many to count, but more --memory may still find a kink.",
    )
  }
}

fn undecided(size: Size, count: Int, advice: Str) -> Text {
  "Undecided: the search ran out of room at {size} by {size}, after {diagrams(count)}. {advice}"
}

pub fn untangled(count: Int) -> Text { "Untangled: it's a plain loop after {move_count(count)}." }

pub fn move_count(count: Int) -> Text { count.with_noun("move", "moves") }

fn diagrams(count: Int) -> Text { count.with_noun("diagram", "diagrams") }
