// A simple reader that takes the whole text at once. The real one has to give the same answers.
import ./diagram { Diagram }
import ./reading { Problem }

const corner_symbols = "┌┐└┘+*XOxo"
const horizontal_symbols = "─-"
const other_symbols = " .·│|0123456789←↑"

pub fn read(input: [u8]) -> Diagram {
  text = input.utf8() else fail Problem.not_utf8
  lines = text.trim_prefix("\u{feff}").lines().map(line => line.cut('#').0)
  diagram = read_drawing(lines)
  loops = diagram.loop_count()
  if loops != 1 { fail Problem.several_loops(loops) }
  diagram
}

// A row of the grid: its line of the text, and where its corners are in that line.
data Row { line: Int, left: Int, right: Int }

// A column of the grid: where it is in each line, and the rows of its corners.
data Column { character: Int, top: Int, bottom: Int }

fn read_drawing(lines: [Str]) -> Diagram {
  rows = find_rows(lines)
  if rows.is_empty() { fail Problem.no_corners }
  columns = find_columns(rows)
  check_crossings(lines, rows, columns)
  follow_yarn(rows, columns)
}

fn find_rows(lines: [Str]) -> List<Row> {
  var rows = List<Row>()
  for index, line in lines {
    var corners = List<Int>()
    for at, symbol in line.char_list() {
      if is_one_of(symbol, corner_symbols) {
        corners.push(at)
      } else if not is_one_of(symbol, other_symbols) and not is_one_of(symbol, horizontal_symbols) {
        fail Problem.unknown_symbol(index + 1, at + 1)
      }
    }

    if corners.is_empty() { continue }
    [left, right] = corners else fail Problem.row_corners(index + 1, corners.size)
    rows.push(Row { line: index, left, right })
  }

  rows
}

fn find_columns(rows: [Row]) -> List<Column> {
  var rows_at = Map<Int, List<Int>>()
  for index, row in rows {
    for character in [row.left, row.right] { rows_at.get_or_insert(character, []).push(index) }
  }

  var columns = List<Column>()
  for character, corners in rows_at {
    [top, bottom] = corners else fail Problem.column_corners(character + 1, corners.size)
    columns.push(Column { character, top, bottom })
  }

  columns.sorted_by(column => column.character)
}

// Someone who draws a horizontal strand on top means a different knot from the one we'd solve.
fn check_crossings(lines: [Str], rows: [Row], columns: [Column]) {
  for index, row in rows {
    symbols = lines[row.line].char_list()
    for column in columns {
      is_crossing = column.top < index < column.bottom and row.left < column.character < row.right
      if is_crossing and is_one_of(symbols[column.character], horizontal_symbols) {
        fail Problem.horizontal_on_top(row.line + 1, column.character + 1)
      }
    }
  }
}

// Walks around each loop, and marks its corners X and O in turn.
fn follow_yarn(rows: [Row], columns: [Column]) -> Diagram {
  var x_rows = List.filled(columns.size, -1), o_rows = List.filled(columns.size, -1)
  for first, start in columns {
    var at = first, row = start.top
    while x_rows[at] < 0 {
      column = columns[at]
      x_rows[at] = row
      row = if row == column.top { column.bottom } else { column.top }
      o_rows[at] = row
      next = if rows[row].left == column.character { rows[row].right } else { rows[row].left }
      at = columns.partition_point(other => other.character < next)
    }
  }

  Diagram.of(x_rows, o_rows) else panic("every row and column was found to have two corners")
}

fn is_one_of(symbol: Char, symbols: Str) -> Bool {
  for known in symbols.chars {
    if known == symbol { return true }
  }

  false
}
