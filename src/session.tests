import ./diagram { Move }
import ./samples { determinant, drawn, every_move, every_slide, plenty, random_loop, read }
import ./scrambler
import ./slide { Slide }
import ./solver { Solution }

fn Session.reply(edit self, line: Str) -> Text {
  var text = ""
  @answer(line, piece => text.add(piece))
  text
}

// The plain version of a session. It keeps a picture for every move, and reads the last one when it
// needs the loop. `answer` is what's left of the solver's.
data Model {
  pictures: List<Text>,
  memory: Int,
  answer: Solution? = none,
  undo_sizes: List<Int> = [],  // How many moves each undo would take back.
}

fn Model.loop_shown(self) -> Diagram { read(@pictures[@pictures.size - 1]) }

fn Model.ask(edit self) -> Solution {
  answer = @answer else solver.solve(@loop_shown(), @memory)
  @answer = answer
  answer
}

fn Model.hint(edit self) -> Text {
  answer = @ask()
  var text = ""
  steps.tell_first_hint(@loop_shown(), answer, piece => text.add(piece))
  text
}

fn Model.make(edit self, move: Move) -> Text {
  var diagram = @loop_shown()
  sentence = steps.step(@pictures.size, diagram, move)
  diagram.apply(move)
  @pictures.push(drawn(diagram))
  @undo_sizes.push(1)
  @answer = match @answer {
    some(answer) if answer.moves.get(0) == move => Solution { ..answer, moves: answer.moves[1..] }
    else => none
  }

  "{sentence}\n{drawn(diagram)}\n"
}

// Tries one swap after another on a copy, and keeps it if the line gets there.
fn Model.slide(edit self, slide: Slide) -> Text {
  var tried = copy self, at: Int = slide.from, reply = ""
  while at != slide.to {
    next = at + (slide.to - at).sign()
    move = Move.swap(slide.axis, min(at, next))
    if not tried.loop_shown().allows(move) {
      return "Refused: those strands would pass through each other.\n"
    }

    reply = tried.make(move)
    at = next
  }

  (first, last, line) = (@pictures.size, tried.pictures.size - 1, slide.axis.name)
  self = Model { ..tried, undo_sizes: @undo_sizes + [last - first + 1] }
  if first == last { return reply }
  "Steps {first} to {last}. Slide {line} {slide.from + 1} to {line} {slide.to + 1}.\n"
    + "{@pictures[last]}\n"
}

fn Model.step(edit self) -> Text {
  answer = @ask()
  if answer.verdict is :plain { @make(answer.moves[0]) } else { @hint() }
}

fn Model.undo(edit self) -> Text {
  count = @undo_sizes.pop() else return "Refused: there's nothing to undo.\n"
  @pictures.truncate(@pictures.size - count)
  @answer = none
  first = @pictures.size
  numbers = if count == 1 { "step {first}" } else { "steps {first} to {first + count - 1}" }
  "Undone: {numbers}.\n{drawn(@loop_shown())}\n"
}

fn check_slide(edit session: Session, edit model: Model, slide: Slide) {
  before = copy session
  reply = session.reply("slide {slide.axis.name} {slide.from + 1} {slide.to + 1}")
  expect reply == model.slide(slide)
  expect reply.starts_with("Refused: ") == (session == before)
}

type Side = Int where 3 <= it <= 14

type Action =
  | legal(choice: u8)
  | illegal(choice: u8)
  | slide(choice: u16, is_legal: Bool)
  | type_solvers_move
  | step
  | hint
  | undo

fn act(edit session: Session, edit model: Model, action: Action) {
  shown = model.loop_shown()
  match action {
    :legal(choice) => {
      legal = every_move(shown.size()).filter(move => shown.allows(move))
      move = legal[Int(choice) % legal.size]
      expect session.reply(commands.written(move)) == model.make(move)
    }
    :illegal(choice) => {
      illegal = every_move(shown.size()).filter(move => not shown.allows(move))
      before = copy session
      reply = session.reply(commands.written(illegal[Int(choice) % illegal.size]))
      expect reply.starts_with("Refused: ") and reply.count("\n") == 1 and session == before
    }
    :slide(choice, is_legal) => {
      slides = every_slide(shown.size()).filter(slide => slide.is_legal(shown) == is_legal)
      if not slides.is_empty() {
        check_slide(edit session, edit model, slides[Int(choice) % slides.size])
      }
    }
    :type_solvers_move => if model.answer?.moves.get(0) is some(move) {
      expect session.reply(commands.written(move)) == model.make(move)
    }
    :step => expect session.reply("step") == model.step()
    :hint => expect session.reply("hint") == model.hint()
    :undo => expect session.reply("undo") == model.undo()
  }
}

test "a session agrees with a list of pictures, and its moves can be replayed" (
  size: Side,
  seed: Int,
  is_scrambled: Bool,
  has_memory: Bool,
  actions: List<Action>,
) {
  puzzle = if is_scrambled {
    scrambler.scramble(size, seed).diagram
  } else {
    random_loop(size, seed)
  }

  memory = if has_memory { 100_000 } else { 0 }
  var model = Model { pictures: [drawn(puzzle)], memory }
  start = model.loop_shown()
  var session = Session.new(start, true, memory)
  for action in actions {
    if not session.is_over() { act(edit session, edit model, action) }
  }

  expect determinant(session.game.diagram) == determinant(start)
  expect session.is_over() == (model.loop_shown().size() == 2)
  if session.is_over() {
    solution = solver.solve(start, memory)
    expected = "The solver takes {solution.moves.size.with_noun("move")}."
    expect session.comparison() == if solution.verdict is :plain { some(expected) } else { none }
    return
  }

  var replay = Session.new(start, false, memory)
  for line in session.reply("moves").lines() { expect replay.reply(line).starts_with("Step ") }
  expect replay.reply("show") == "{drawn(model.loop_shown())}\n"
}

// Small puzzles' answers seldom move one line twice in a row, and this one's does.
test "a slide that starts as the answer does keeps it only if all of its swaps are next" {
  var model = Model { pictures: [drawn(scrambler.scramble(30, 14).diagram)], memory: plenty }
  var session = Session.new(model.loop_shown(), true, plenty)
  for _ in 0..12 { expect session.reply("step") == model.step() }
  expect model.ask().moves[..2] == [:swap(:column, 7), :swap(:column, 6)]

  (from, to) = each((8, 7), (7, 8), (8, 6), (6, 8), (8, 5), (8, 0), (7, 9))
  check_slide(edit session, edit model, Slide { axis: :column, from, to })
  expect session.reply("hint") == model.hint()
  expect session.reply("undo") == model.undo()
  expect session.reply("step") == model.step()
}

type PuzzleSide = Int where 3 <= it <= 40

test "steps alone give what solve prints" (size: PuzzleSide, seed: Int) {
  start = read(drawn(scrambler.scramble(size, seed).diagram))
  var solved = "", played = "", session = Session.new(start, false, plenty)
  steps.tell(start, solver.solve(start, plenty), false, line => {
    if not line.starts_with("Hint") { solved.add(line) }
  })

  while not session.is_over() { played.add(session.reply("step")) }
  expect "{played}{session.ending()}\n" == solved
}

test "only hint and step ask the solver" {
  var session = Session.new(scrambler.scramble(8, 3).diagram, true, plenty)
  for line in "swap c 4 5,remove r 1,shift r,undo,slide c 7 5,undo,moves,show,help,jump,quit".split(
    ','
  ) {
    _ = session.reply(line)
  }

  expect session.game.moves.size == 2 and session.adviser == Adviser.new(plenty)
}
