// A puzzle that someone is playing: the moves that stand, and the drawing that they lead to.
part proofs/game

import ./diagram { Axis, Diagram, Move }
import ./reach
import ./slide { Slide }

// What one undo takes back: a single move, or all the swaps of a slide.
pub type Turn = move(Move) | slide(Slide)

// No earlier drawing is kept, since 100,000 of size 1,000 would take gigabytes. A move is undone by
// its opposite.
pub type Game {
  pub readonly start: Diagram,
  pub readonly diagram: Diagram,
  pub readonly moves: List<Move> = [],
  begins_turn: List<Bool> = [],  // One for each of `moves`.
  kinks: List<(Int, Int)> = [],  // Where the X and the O were, for each removal in `moves`.
}
  claim is_history(@start, @moves, @kinks, @diagram)
  claim @begins_turn.size == @moves.size and (@moves.is_empty() or @begins_turn[0])

pub fn Game.new(start: Diagram) -> Game {
  claim result.start == start and result.diagram == start and result.moves.is_empty()

  Game { start, diagram: start }
}

pub fn Game.take_turn(edit self, turn: Turn) {
  match turn {
    :move(move) => @make(move)
    :slide(slide) => @slide(slide)
  }
}

fn Game.make(edit self, move: Move) {
  require @diagram.allows(move)
  claim @start == old @start and @moves == old @moves + [move]
  claim reach.is_move(old @diagram, move, @diagram)
  claim is_one_turn_on(old self, self)

  @add_move(move, true)
}

fn Game.slide(edit self, slide: Slide) {
  require slide.is_legal(@diagram)
  claim reach.is_slide_of(old @diagram, @diagram, slide.axis, slide.from, slide.to)
  claim @moves == old @moves + slide.swaps()
  claim @moves.size == (old @moves).size + (slide.to - slide.from).abs()
  claim is_one_turn_on(old self, self)

  swaps = slide.swaps()
  for index, move in swaps {
    invariant @start == old @start and @moves == old @moves + swaps[..index]
    invariant index == 0 and @begins_turn == old @begins_turn or is_one_turn_on(old self, self)
    invariant reach.is_slide_of(
      old @diagram,
      @diagram,
      slide.axis,
      slide.from,
      if slide.from < slide.to { slide.from + index } else { slide.from - index },
    )

    @add_move(move, index == 0)
  }
}

// Takes back the last turn that stands. Returns false if there's none.
pub fn Game.undo(edit self) -> Bool {
  claim result == not (old @moves).is_empty()
  claim if not result { identical(self, old self) }
  claim if result { is_one_turn_on(self, old self) }

  first = @begins_turn.find_last_where(begins => begins) else return false
  while @moves.size > first { @take_back_move() }
  true
}

fn Game.add_move(edit self, move: Move, begins_turn: Bool) {
  proved require @diagram.allows(move)  // So a slide that's begun never stops halfway.
  proved require begins_turn or not @moves.is_empty()

  if move is :remove_kink(axis, line) { @kinks.push(@diagram.ends(axis, line)) }
  @diagram.apply(move)
  @moves.push(move)
  @begins_turn.push(begins_turn)
}

fn Game.take_back_move(edit self) {
  move = @moves.pop() else panic("a turn has a move")
  _ = @begins_turn.pop()
  match move {
    :shift(axis, distance) => shift_back(edit @diagram, axis, distance)
    :swap(axis, line) => swap_back(edit @diagram, axis, line)
    :remove_kink(axis, line) => {
      (x, o) = @kinks.pop() else panic("each removal left its kink")
      put_back(edit @diagram, axis, line, x, o)
    }
  }
}

fn shift_back(edit diagram: Diagram, axis: Axis, distance: Int) {
  claim every from: Diagram {
    if reach.is_move(from, :shift(axis, distance), old diagram) { diagram == from }
  }

  diagram.apply(:shift(axis, diagram.size() - distance))
}

fn swap_back(edit diagram: Diagram, axis: Axis, line: Int) {
  claim every from: Diagram {
    if reach.is_move(from, :swap(axis, line), old diagram) { diagram == from }
  }

  diagram.apply(:swap(axis, line))
}

fn put_back(edit diagram: Diagram, axis: Axis, line: Int, x: Int, o: Int) {
  claim every from: Diagram {
    if reach.is_removal(from, old diagram, axis, line) and ends(from, axis, line) == (x, o) {
      diagram == from
    }
  }

  diagram.add_kink(axis, line, min(x, o), x < o)
  prove every from: Diagram {
    if reach.is_removal(from, old diagram, axis, line) and ends(from, axis, line) == (x, o) {
      diagram == from
    }
  } by {
    kink_fixes_origin(diagram, from, old diagram, axis, line)
  }
}
