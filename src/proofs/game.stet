// What a game's moves and kinks say of its drawing.
part of game

spec fn ends(diagram: Diagram, axis: Axis, line: Int) -> (Int, Int) {
  (reach.xs(diagram, axis)[line], reach.os(diagram, axis)[line])
}

// As reach.leads, but each removal's kink is in `kinks` too.
spec fn is_history(start: Diagram, moves: [Move], kinks: [(Int, Int)], end: Diagram) -> Bool {
  last = moves.last() else return end == start and kinks.size == 0
  any from: Diagram {
    reach.is_move(from, last, end)
      and if last is :remove_kink(axis, line) {
        kinks.size > 0
          and kinks[kinks.size - 1] == ends(from, axis, line)
          and is_history(start, moves[..moves.size - 1], kinks[..kinks.size - 1], from)
      } else {
        is_history(start, moves[..moves.size - 1], kinks, from)
      }
  }
}

// Whether `later` has the turns of `earlier`, and then exactly one more.
spec fn is_one_turn_on(earlier: Game, later: Game) -> Bool {
  first = earlier.moves.size
  later.start == earlier.start
    and first < later.moves.size
    and later.moves[..first] == earlier.moves
    and later.begins_turn[..first] == earlier.begins_turn
    and every i in first..later.moves.size { later.begins_turn[i] == (i == first) }
}

// A removal forgets nothing but where its kink was.
proof fn kink_fixes_origin(a: Diagram, b: Diagram, to: Diagram, axis: Axis, line: Int) {
  require reach.is_removal(a, to, axis, line), reach.is_removal(b, to, axis, line)
  require ends(a, axis, line) == ends(b, axis, line)
  claim a == b

  (x, o) = ends(a, axis, line)
  prove every other in 0..reach.side(a) { ends(a, axis, other) == ends(b, axis, other) } by {
    if other != line {
      // Only two places merge, and the kink's own X and O each rule one of them out.
      now = if other < line { other } else { other - 1 }
      prove reach.xs(to, axis)[now] == reach.merged(ends(a, axis, other).0, min(x, o))
    }
  }

  prove reach.xs(a, axis) == reach.xs(b, axis) and reach.os(a, axis) == reach.os(b, axis)
}

proof fn history_leads(start: Diagram, moves: [Move], kinks: [(Int, Int)], end: Diagram) {
  require is_history(start, moves, kinks, end)
  claim reach.leads(start, moves, end)
  decreases moves.size

  if moves.last() is some(last) {
    earlier = moves[..moves.size - 1]
    left = if last is :remove_kink(_, _) { kinks[..kinks.size - 1] } else { kinks }
    prove every from: Diagram {
      if is_history(start, earlier, left, from) { reach.leads(start, earlier, from) }
    } by {
      history_leads(start, earlier, left, from)
    }
  }
}

// Whatever was made and undone, legal moves lead to a game's drawing, and they're those that stand.
pub proof fn moves_lead_to_drawing(game: Game) {
  claim reach.leads(game.start, game.moves, game.diagram)

  history_leads(game.start, game.moves, game.kinks, game.diagram)
}

// Two games of one puzzle have the same drawing if the same moves stand. So an undo brings back the
// drawing before that move, and so does making the same moves in a new game.
pub proof fn same_moves_same_drawing(a: Game, b: Game) {
  require a.start == b.start, a.moves == b.moves
  claim a.diagram == b.diagram

  // The moves lead to both drawings, and can only lead to one.
  moves_lead_to_drawing(a)
  moves_lead_to_drawing(b)
  reach.moves_have_one_end(a.start, a.moves, a.diagram, b.diagram)
}

// A move or a slide takes `before` one turn on to `game`, and an undo takes `game` one turn back to
// `undone`. That's the game as it was, so the next undo takes back the turn before.
pub proof fn undo_takes_back_one_turn(before: Game, game: Game, undone: Game) {
  require is_one_turn_on(before, game), is_one_turn_on(undone, game)
  claim undone.moves == before.moves and undone.begins_turn == before.begins_turn
  claim undone.diagram == before.diagram

  prove game.begins_turn[before.moves.size] and game.begins_turn[undone.moves.size]

  same_moves_same_drawing(before, undone)
}
