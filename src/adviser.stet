// Keeps to one of the solver's answers for as long as a player makes its moves, so that hints count
// down. Solving afresh after each move could point at another strand, or go in circles.
import ./diagram { Diagram, Move }
import ./reading
import ./solver
import ./steps

// The moves that are left, or the verdict on a loop that's knotted or undecided.
pub type Advice = untangle([Move]) | verdict(Str)

data Answer {
  start: Diagram,
  moves: List<Move>,
  verdict: Text?,  // This is none if the moves untangle the loop.
  made: Size?,     // How many of them the player has made, or none once the answer is dropped.
}

pub type Adviser { memory: Int, answer: Answer? = none }

pub fn Adviser.new(memory: Int) -> Adviser { Adviser { memory } }

// Gets an answer for the player's drawing, unless one still stands. Nothing else here searches.
pub fn Adviser.consult(edit self, diagram: Diagram) {
  if @answer?.made is not none { return }

  // The solver's answer depends on which way the yarn runs, and has to be the one for the picture.
  start = reading.as_read(diagram)

  // The same drawing gets the same answer, so undoing a step and asking again needs no search.
  if edit @answer is some(answer) and answer.start == start {
    answer.made = 0
    return
  }

  @answer = none  // An answer can be large, so this one is freed before the search.
  solution = solver.solve(start, @memory)
  verdict = if solution.verdict is :plain { none } else { some(steps.verdict(start, solution)) }
  @answer = Answer { start, moves: solution.moves, verdict, made: 0 }
}

pub fn Adviser.advice(self) -> Advice {
  some(Answer { moves, verdict, made: some(made), .. }) = @answer else panic("consult comes first")
  if verdict is some(text) { :verdict(text) } else { :untangle(moves[made..]) }
}

// Call this after each move that's made.
pub fn Adviser.note(edit self, move: Move) {
  edit answer = @answer else return
  made = answer.made else return
  answer.made = if answer.moves.get(made) == move { made + 1 } else { none }
}

pub fn Adviser.drop_answer(edit self) {
  if edit @answer is some(answer) { answer.made = none }
}
