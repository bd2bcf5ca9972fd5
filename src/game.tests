import ./samples { every_loop, every_move, random_loop, trefoil }

test "there's nothing to undo at the start" {
  var game = Game.new(trefoil())
  expect not game.undo() and game == Game.new(trefoil())
}

test "every move on every small loop can be undone" {
  size = each(2..=5)
  for start in every_loop(size) {
    for move in every_move(size).filter(move => start.allows(move)) {
      var game = Game.new(start)
      game.make(move)
      expect game.undo() and game == Game.new(start)
    }
  }
}

type Side = Int where 2 <= it <= 12
type Action = make(choice: u8) | remove_kink | undo

test "a game agrees with a list of its drawings" (size: Side, seed: Int, actions: List<Action>) {
  start = random_loop(size, seed)
  var game = Game.new(start), drawings: List<Diagram> = [start], moves = List<Move>()
  for action in actions {
    var next = copy drawings[moves.size]
    legal = every_move(next.size()).filter(move => next.allows(move))
    chosen = match action {
      :make(choice) => legal.get(Int(choice) % legal.size)
      :remove_kink => legal.filter(move => move is :remove_kink(_, _)).get(0)
      :undo => none
    }

    if chosen is some(move) {
      game.make(move)
      next.apply(move)
      drawings.push(next)
      moves.push(move)
    } else {
      expect game.undo() == (moves.pop() is not none)
      drawings.truncate(moves.size + 1)
    }

    expect game.start == start and game.moves == moves and game.diagram == drawings[moves.size]
  }
}
