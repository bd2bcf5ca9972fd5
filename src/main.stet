// The command line: reads a puzzle, and prints what the other modules make of it.
import cli
import io
import settings
import system
import tasks
import ./diagram { Diagram }
import ./picture
import ./reading
import ./scrambler
import ./session { Session }
import ./solver { Verdict }
import ./steps

// Makes and untangles loops of yarn that are drawn on a grid.
type Command =
  // print a tangled loop that can be untangled, of size up to 5000
  | scramble(Scramble)
  // untangle the drawing in FILE or on standard input, step by step
  | solve(file: cli.File?, Solve)
  // point at the strand to work on next, without giving the moves away
  | hint(file: cli.File?, Hint)
  // untangle the drawing in FILE yourself, by commands on standard input
  | play(file: cli.File, Play)

const default_memory = "1G"

type Side = Int where it >= 2, "has to be at least 2"
type PuzzleSide = Side where it <= scrambler.max_size, "has to be at most 5000"

data Scramble {
  size: PuzzleSide = 12,  // how many rows and columns, from 2 to 5000
  seed: Int?,             // the same seed and size give the same puzzle
}

data Solve {
  brief: Bool,                    // leave out the pictures
  memory: Text = default_memory,  // the most that a search may keep its diagrams in
}

data Hint {
  memory: Text = default_memory,  // the most that a search may keep its diagrams in
}

data Play {
  brief: Bool,                    // leave out the pictures
  memory: Text = default_memory,  // the most that a search may keep its diagrams in
}

Command is cli.Cli
Scramble is cli.Cli { size as "-n --size N" }
Solve is cli.Cli { brief as "-b --brief", memory as "-m --memory SIZE" }
Hint is cli.Cli { memory as "-m --memory SIZE" }
Play is cli.Cli { brief as "-b --brief", memory as "-m --memory SIZE" }

table exit_code(verdict: Verdict) -> u8 {
  :plain          => 0
  :knotted(_)     => 3
  :out_of_room(_) => 4
  :uncountable    => 4
}

const bad_input_code = 2
const stopped_code = 5

type BadInput { message: Text }

fn read_puzzle(file: cli.File?) -> Diagram {
  var reader = reading.Reader.new()
  feed(file, edit reader) catch e { fail BadInput { message: "{e}" } }
  reader.finish() catch problem { fail BadInput { message: problem.message() } }
}

fn feed(file: cli.File?, edit reader: reading.Reader) {
  var input = io.reader_or_stdin(file?.path())
  while input.next() is some(piece) { reader.add(piece) }
}

// For the program's code and its scratch space.
const overhead_bytes = 16 << 20

// Reads --memory, and tells the allocator, which would otherwise keep what one search has freed
// while the next fills the memory again. A large answer may go past this limit, and isn't stopped.
fn allow_memory(text: Str) -> Int {
  memory = settings.SizeBase.binary.parse_size(text)
    else fail BadInput { message: "--memory has to be a size, such as 64M or 8G" }
  tasks.set_process_memory_limit(memory.saturating_add(overhead_bytes))
  memory
}

fn scramble(options: Scramble) -> u8 {
  seed = options.seed else Random.below(1_000_000_000)
  puzzle = scrambler.scramble(options.size, seed)
  io.with_stdout(add => {
    add("# untangle scramble --size {options.size} --seed {seed}\n")
    picture.draw(puzzle.diagram, [], text => add(text))
  })

  0
}

fn solve(file: cli.File?, options: Solve) -> u8 {
  memory = allow_memory(options.memory)
  start = read_puzzle(file)
  solution = solver.solve(start, memory)
  io.with_stdout(add => steps.tell(start, solution, not options.brief, text => add(text)))
  exit_code(solution.verdict)
}

fn hint(file: cli.File?, options: Hint) -> u8 {
  memory = allow_memory(options.memory)
  start = read_puzzle(file)
  solution = solver.solve(start, memory)
  io.with_stdout(add => steps.tell_first_hint(start, solution, text => add(text)))
  exit_code(solution.verdict)
}

fn play(file: cli.File, options: Play) -> u8 {
  memory = allow_memory(options.memory)
  var session = Session.new(read_puzzle(file), not options.brief, memory), input = io.stdin()

  // What's been added is written out before each read, so no answer waits for the next command.
  io.with_stdout(add => {
    session.show(text => add(text))
    while not session.is_over() and read_command(edit input) is some(line) {
      session.answer(line, text => add(text))
    }

    add("{session.ending()}\n")
  })

  if not session.game.diagram.is_plain() { return stopped_code }

  // The player has been told by now, and doesn't have to wait for this search.
  if session.comparison() is some(comparison) { io.with_stdout(add => add("{comparison}\n")) }
  0
}

fn read_command(edit input: io.Reader) -> List<u8>? {
  input.read_line() catch e { fail BadInput { message: "{e}" } }
}

fn run(command: Command) -> u8 {
  match command {
    :scramble(options) => scramble(options)
    :solve(file, options) => solve(file, options)
    :hint(file, options) => hint(file, options)
    :play(file, options) => play(file, options)
  }
}

// A size that's too long for an Int never reaches PuzzleSide's rule, so the limit is added here.
fn report_usage(error: cli.Error) -> u8 {
  if not "{error}".contains("--size is out of range") { return cli.report(error) }
  cli.report(cli.invalid("untangle", "--size is out of range: it can be from 2 to 5000"))
}

fn main() -> u8 {
  command = cli.read<Command>("untangle") catch e { return report_usage(e) }
  run(command) catch failure {
    match failure {
      BadInput(bad) => io.report(bad_input_code, "untangle: {system.unquoted_line(bad.message)}")
      io.Error(e) => io.report(101, "untangle: the output is incomplete: {e}")
    }
  }
}
