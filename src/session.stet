// Answers a player's commands. Text is passed to `add` a line at a time.
import ./commands
import ./diagram { Diagram, Move }
import ./game { Game }
import ./referee { Refusal }
import ./steps

pub type Session { pub readonly game: Game, has_pictures: Bool, has_quit: Bool = false }

pub fn Session.new(start: Diagram, has_pictures: Bool) -> Session {
  Session { game: Game.new(start), has_pictures }
}

pub fn Session.is_over(self) -> Bool { @has_quit or @game.diagram.is_plain() }

pub fn Session.answer<E>(edit self, line: [u8], add: fn(Str) fails E) {
  if @obey(line, add) is some(refusal) { add("Refused: {refusal.message()}\n") }
}

// Carries out a command, or returns why it can't.
fn Session.obey<E>(edit self, line: [u8], add: fn(Str) fails E) -> Refusal? {
  command = commands.parse(line) else return :not_a_command
  match command {
    :attempt(attempt) => {
      move = referee.legal_move(@game.diagram, attempt) catch refusal { return refusal }
      @make(move, add)
    }
    :undo => {
      if not @game.undo() { return :nothing_to_undo }
      add("Undone: step {@game.moves.size + 1}.\n")
      @show(add)
    }
    :hint | :step => return :not_a_command
    :moves => for move in @game.moves { add("{commands.written(move)}\n") }
    :show => steps.show(@game.diagram, [], add)
    :help => for entry in commands.help { add("{entry}\n") }
    :quit => @has_quit = true
    :blank => {}
  }

  none
}

fn Session.make<E>(edit self, move: Move, add: fn(Str) fails E) {
  add("{steps.step(@game.moves.size + 1, @game.diagram, move)}\n")
  @game.make(move)
  @show(add)
}

// The picture, unless they're being left out.
pub fn Session.show<E>(self, add: fn(Str) fails E) {
  if @has_pictures { steps.show(@game.diagram, [], add) }
}

pub fn Session.ending(self) -> Text {
  if @game.diagram.is_plain() { return steps.untangled(@game.moves.size) }
  size = @game.diagram.size()
  "Stopped at {size} by {size} after {steps.move_count(@game.moves.size)}."
}
