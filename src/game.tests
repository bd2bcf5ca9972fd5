import ./samples { every_loop, every_move, every_slide, random_loop, trefoil }

test "there's nothing to undo at the start" {
  var game = Game.new(trefoil())
  expect not game.undo() and game == Game.new(trefoil())
}

test "every move on every small loop can be undone" {
  size = each(2..=5)
  for start in every_loop(size) {
    for move in every_move(size).filter(move => start.allows(move)) {
      var game = Game.new(start)
      game.make(move)
      expect game.undo() and game == Game.new(start)
    }
  }
}

test "one undo takes back a whole slide, and not the move before it" {
  size = each(2..=5)
  for start in every_loop(size) {
    var before = Game.new(start)
    before.make(:shift(:row, 1))
    for slide in every_slide(size).filter(slide => slide.is_legal(before.diagram)) {
      var game = copy before
      game.slide(slide)
      expect game.undo() and game == before
    }
  }
}

type Side = Int where 2 <= it <= 12
type Action = make(choice: u8) | remove_kink | slide(choice: u8) | undo

test "a game agrees with a list of its drawings" (size: Side, seed: Int, actions: List<Action>) {
  start = random_loop(size, seed)
  var game = Game.new(start), drawings: List<Diagram> = [start], turns = List<List<Move>>()
  for action in actions {
    var next = copy drawings[turns.size], turn = List<Move>()
    legal = every_move(next.size()).filter(move => next.allows(move))
    chosen = match action {
      :make(choice) => legal.get(Int(choice) % legal.size)
      :remove_kink => legal.filter(move => move is :remove_kink(_, _)).get(0)
      :slide(_) | :undo => none
    }

    slides = every_slide(next.size()).filter(slide => slide.is_legal(next))
    if chosen is some(move) {
      game.make(move)
      turn = [move]
    } else if action is :slide(choice) and not slides.is_empty() {
      slide = slides[Int(choice) % slides.size]
      game.slide(slide)
      turn = slide.swaps()
    }

    if turn.is_empty() {
      expect game.undo() == (turns.pop() is not none)
      drawings.truncate(turns.size + 1)
    } else {
      for move in turn { next.apply(move) }
      drawings.push(next)
      turns.push(turn)
    }

    expect game.start == start and game.diagram == drawings[turns.size]
    expect game.moves == turns.flat_map(moves => copy moves)
  }
}
