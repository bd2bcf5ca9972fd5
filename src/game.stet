// A puzzle that someone is playing: the moves that stand, and the drawing that they lead to.
import ./diagram { Diagram, Move }

// No earlier drawing is kept, since 100,000 of size 1,000 would take gigabytes. A move is undone by
// its opposite.
pub type Game {
  pub readonly start: Diagram,
  pub readonly diagram: Diagram,
  pub readonly moves: List<Move> = [],
  kinks: List<(Int, Int)> = [],  // Where the X and the O were, for each removal in `moves`.
}

pub fn Game.new(start: Diagram) -> Game { Game { start, diagram: start } }

pub fn Game.make(edit self, move: Move) {
  require @diagram.allows(move)

  if move is :remove_kink(axis, line) { @kinks.push(@diagram.ends(axis, line)) }
  @diagram.apply(move)
  @moves.push(move)
}

// Takes back the last move that stands. Returns false if there's none.
pub fn Game.undo(edit self) -> Bool {
  move = @moves.pop() else return false
  match move {
    :shift(axis, distance) => @diagram.apply(:shift(axis, @diagram.size() - distance))
    :swap(_, _) => @diagram.apply(move)
    :remove_kink(axis, line) => {
      (x, o) = @kinks.pop() else panic("each removal left its kink")
      @diagram.add_kink(axis, line, min(x, o), x < o)
    }
  }

  true
}
