// Answers a player's commands. Text is passed to `add` a line at a time.
import ./adviser { Adviser }
import ./commands
import ./diagram { Diagram }
import ./game { Game, Turn }
import ./reach
import ./referee { Refusal }
import ./steps

pub type Session {
  pub readonly game: Game,
  adviser: Adviser,
  has_pictures: Bool,
  has_quit: Bool = false,
}

pub fn Session.new(start: Diagram, has_pictures: Bool, memory: Int) -> Session {
  Session { game: Game.new(start), adviser: Adviser.new(memory), has_pictures }
}

pub fn Session.is_over(self) -> Bool { @has_quit or @game.diagram.is_plain() }

pub fn Session.answer<E>(edit self, line: [u8], add: fn(Str) fails E) {
  require not @is_over()

  if @obey(line, add) is some(refusal) { add("Refused: {refusal.message()}\n") }
}

// Carries out a command, or returns why it can't.
fn Session.obey<E>(edit self, line: [u8], add: fn(Str) fails E) -> Refusal? {
  claim if succeeds and result is not none { identical(self, old self) }
  claim @game.start == (old self).game.start

  command = commands.parse(line) else return :not_a_command
  match command {
    :attempt(attempt) => {
      turn = referee.legal_turn(@game.diagram, attempt) catch refusal { return refusal }
      @take_turn(turn, add)
    }
    :undo => {
      last = @game.moves.size
      if not @game.undo() { return :nothing_to_undo }
      @adviser.drop_answer()
      add("{steps.undone(@game.moves.size + 1, last)}\n")
      @show(add)
    }
    :hint => @hint(add)
    :step => @step(add)
    :moves => for move in @game.moves { add("{commands.written(move)}\n") }
    :show => steps.show(@game.diagram, [], add)
    :help => for entry in commands.help { add("{entry}\n") }
    :quit => @has_quit = true
    :blank => {}
  }

  none
}

fn Session.take_turn<E>(edit self, turn: Turn, add: fn(Str) fails E) {
  earlier = @game.moves.size
  add("{steps.turn(earlier + 1, @game.diagram, turn)}\n")
  @game.take_turn(turn)
  for move in @game.moves[earlier..] { @adviser.note(move) }
  @show(add)
}

fn Session.hint<E>(edit self, add: fn(Str) fails E) {
  @adviser.consult(@game.diagram)
  match @adviser.advice() {
    :untangle(moves) => steps.tell_hint(@game.diagram, moves, @has_pictures, add)
    :verdict(verdict) => add("{verdict}\n")
  }
}

fn Session.step<E>(edit self, add: fn(Str) fails E) {
  @adviser.consult(@game.diagram)
  match @adviser.advice() {
    :untangle(moves) => @take_turn(:move(moves[0]), add)
    :verdict(verdict) => add("{verdict}\n")
  }
}

// The picture, unless they're being left out.
pub fn Session.show<E>(self, add: fn(Str) fails E) {
  if @has_pictures { steps.show(@game.diagram, [], add) }
}

pub fn Session.ending(self) -> Text {
  // Nobody is told "Untangled" unless that many legal moves did it.
  claim before steps.untangled(count) {
    count == @game.moves.size
      and reach.leads(@game.start, @game.moves, @game.diagram)
      and reach.side(@game.diagram) == 2
  }

  proof game.moves_lead_to_drawing(@game)
  if @game.diagram.is_plain() { return steps.untangled(@game.moves.size) }
  size = @game.diagram.size()
  "Stopped at {size} by {size} after {steps.move_count(@game.moves.size)}."
}

// How the solver does on the puzzle, or none if it doesn't untangle it. This may take a search.
pub fn Session.comparison(take self) -> Text? {
  @adviser.drop_answer()
  @adviser.consult(@game.start)
  :untangle(moves) = @adviser.advice() else return none
  "The solver takes {steps.move_count(moves.size)}."
}
