// Draws a diagram as text, with its lines numbered from 1.
import ./diagram { Axis, Diagram }

// An arrow that points at a row or a column.
pub data Mark { axis: Axis, line: Int }

pub fn draw(diagram: Diagram, marks: [Mark] = []) -> Text {
  size = diagram.size()
  digits = "{size}".size
  margin = " ".repeat(digits + 1)

  var picture = margin
  for column in 0..size { picture.add("{column + 1}".pad_start(digits + 1)) }
  picture.add("\n")

  for row in 0..size {
    picture.add("{row + 1}".pad_start(digits + 1))
    add_row(edit picture, diagram, row, digits)
    picture.add(if marks.has(Mark { axis: :row, line: row }) { " ←\n" } else { "\n" })
  }

  if marks.any(mark => mark.axis is :column) {
    var arrows = margin
    for column in 0..size {
      arrows.add(" ".repeat(digits))
      arrows.add(if marks.has(Mark { axis: :column, line: column }) { "↑" } else { " " })
    }

    picture.add("{arrows.trim_end()}\n")
  }

  picture
}

// Each cell has `gap` characters before it.
fn add_row(edit picture: Text, diagram: Diagram, row: Int, gap: Size) {
  (left, right) = diagram.span(:row, row)
  blank = " ".repeat(gap)
  yarn = "─".repeat(gap)
  for column in 0..diagram.size() {
    (top, bottom) = diagram.span(:column, column)
    is_on_strand = left < column <= right
    picture.add(if is_on_strand { yarn } else { blank })
    picture.add(cell(row == top, row == bottom, top < row < bottom, is_on_strand))
  }
}

table cell(is_top: Bool, is_bottom: Bool, has_vertical: Bool, is_joined_on_left: Bool) -> Str {
  true | _    | _    | false => "┌"
  true | _    | _    | true  => "┐"
  _    | true | _    | false => "└"
  _    | true | _    | true  => "┘"
  _    | _    | true | _     => "│"
  _    | _    | _    | true  => "─"
  _    | _    | _    | false => "·"
}
