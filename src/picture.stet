// Draws a diagram as text, with its lines numbered from 1.
import ./diagram { Axis, Diagram }

// An arrow that points at a row or a column.
pub data Mark { axis: Axis, line: Int }

// Passes the picture to `add` a line at a time, since it grows as the square of the size.
pub fn draw<E>(diagram: Diagram, marks: [Mark], add: fn(Str) fails E) {
  size = diagram.size()
  digits = "{size}".size
  margin = " ".repeat(digits + 1)

  var numbers = copy margin
  for column in 0..size { numbers.add("{column + 1}".pad_start(digits + 1)) }
  add("{numbers}\n")

  for row in 0..size {
    var line = "{row + 1}".pad_start(digits + 1)
    add_row(edit line, diagram, row, digits)
    line.add(if marks.has(Mark { axis: :row, line: row }) { " ←\n" } else { "\n" })
    add(line)
  }

  if marks.any(mark => mark.axis is :column) {
    var arrows = margin
    for column in 0..size {
      arrows.add(" ".repeat(digits))
      arrows.add(if marks.has(Mark { axis: :column, line: column }) { "↑" } else { " " })
    }

    add("{arrows.trim_end()}\n")
  }
}

// Each cell has `gap` characters before it.
fn add_row(edit line: Text, diagram: Diagram, row: Int, gap: Size) {
  (left, right) = diagram.span(:row, row)
  blank = " ".repeat(gap)
  yarn = "─".repeat(gap)
  for column in 0..diagram.size() {
    (top, bottom) = diagram.span(:column, column)
    is_on_strand = left < column <= right
    line.add(if is_on_strand { yarn } else { blank })
    line.add(cell(row == top, row == bottom, top < row < bottom, is_on_strand))
  }
}

table cell(is_top: Bool, is_bottom: Bool, has_vertical: Bool, is_joined_on_left: Bool) -> Str {
  true | _    | _    | false => "┌"
  true | _    | _    | true  => "┐"
  _    | true | _    | false => "└"
  _    | true | _    | true  => "┘"
  _    | _    | true | _     => "│"
  _    | _    | _    | true  => "─"
  _    | _    | _    | false => "·"
}
