// The language that a player types, and that `moves` prints.
import ./diagram { Axis, Move }

// A move or a slide as it was typed, which may not be legal. Its lines are numbered from 1.
pub type Attempt =
  | shift(axis: Axis, distance: Size)
  | swap(axis: Axis, first: Size, second: Size)
  | slide(axis: Axis, from: Size, to: Size)
  | remove(axis: Axis, line: Size)

pub type Command = attempt(Attempt) | undo | hint | step | moves | show | help | quit | blank

pub const help = [
  "swap rows 3 4   swap two neighboring rows",
  "slide row 2 6   take row 2 out and put it back as row 6, by a swap for each place",
  "shift rows 2    bring the last 2 rows around, or just one if there's no number",
  "remove row 3    remove that row's kink",
  "                (each of those takes columns too, and r and c are short for them)",
  "undo            take back the last move, or the whole of a slide",
  "hint            point at the strand to work on next",
  "step            make the solver's next move",
  "moves           list the moves that stand, as commands",
  "show            print the picture",
  "help            print this list",
  "quit            stop",
]

// Returns none if the line isn't a command.
pub fn parse(line: [u8]) -> Command? {
  text = try line.cut('#').0.utf8()
  match text.words().list() {
    [] => :blank
    ["undo"] => :undo
    ["hint"] => :hint
    ["step"] => :step
    ["moves"] => :moves
    ["show"] => :show
    ["help"] => :help
    ["quit"] => :quit
    ["shift", lines] => :attempt(:shift(try axis_named(lines), 1))
    ["shift", lines, distance] => :attempt(:shift(try axis_named(lines), try number(distance)))
    ["swap", lines, a, b] => :attempt(:swap(try axis_named(lines), try number(a), try number(b)))
    ["slide", lines, from, to] =>
      :attempt(:slide(try axis_named(lines), try number(from), try number(to)))
    ["remove", lines, at] => :attempt(:remove(try axis_named(lines), try number(at)))
    else => none
  }
}

table axis_named(word: Str) -> Axis? {
  "row" or "rows" or "r"       => :row
  "column" or "columns" or "c" => :column
  else                         => none
}

// A number that's too long for a Size becomes the largest one, which is outside every grid too.
fn number(word: Str) -> Size? { word.bytes.parse_size_clamped() }

// The command that makes a move.
pub fn written(move: Move) -> Text {
  match move {
    :shift(axis, distance) => "shift {axis.name}s {distance}"
    :swap(axis, line) => "swap {axis.name}s {line + 1} {line + 2}"
    :remove_kink(axis, line) => "remove {axis.name} {line + 1}"
  }
}
