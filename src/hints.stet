// Says what a run of moves is for, and why each is allowed.
import ./diagram { Diagram, Move }
import ./picture { Mark }

// The strand that will be the next kink to go, and how many moves come before its removal.
pub data Goal { strand: Mark, moves_away: Int }

// Returns none if the moves remove no kink. `size` is that of the grid before them.
pub fn next_goal(size: Size, moves: [Move]) -> Goal? {
  moves_away = try moves.find_where(move => move is :remove_kink(_, _))
  :remove_kink(axis, last_line) = moves[moves_away] else panic("it was just found")

  // Follow the strand back to the line that it starts in.
  var line = last_line
  for move in reverse moves[..moves_away] {
    match move {
      :shift(moved, distance) if moved == axis => line = (line - distance).floor_mod(size)
      :swap(moved, first) if moved == axis and line == first => line += 1
      :swap(moved, first) if moved == axis and line == first + 1 => line -= 1
      else => {}
    }
  }

  Goal { strand: Mark { axis, line }, moves_away }
}

pub fn Goal.hint(self) -> Text {
  place = "{@strand.axis.name} {@strand.line + 1}"
  if @moves_away == 0 { return "Hint: there's a kink in {place}." }
  "Hint: the strand in {place} can be made a kink in {@moves_away.with_noun("move", "moves")}."
}

// Why a move that the diagram allows does no harm.
pub fn reason(diagram: Diagram, move: Move) -> Str {
  match move {
    :shift(_, _) => "the grid wraps around"
    :swap(axis, line) => {
      (a, b) = diagram.span(axis, line)
      (c, d) = diagram.span(axis, line + 1)
      if b <= c or d <= a {
        "their strands don't overlap"
      } else {
        "one strand fits inside the other"
      }
    }
    :remove_kink(_, _) => "its strand is one cell long"
  }
}
