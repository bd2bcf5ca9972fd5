// Reads a drawing of a loop. Only the corners matter, since they fix where the strands go, so a
// drawing may be stretched, and may leave its strands out.
import masks
import ./diagram { Diagram }

const corner_symbols = "┌┐└┘+*XOxo"
const horizontal_symbols = "─-"
const other_symbols = " .·│|0123456789←↑"

// Lines and characters are those of the text, counted from 1.
pub type Problem =
  | not_utf8
  | unknown_symbol(line: Int, character: Int)
  | no_corners
  | row_corners(line: Int, count: Int)
  | column_corners(character: Int, count: Int)
  | horizontal_on_top(line: Int, character: Int)
  | several_loops(count: Int)

pub fn Problem.message(self) -> Text {
  match self {
    :not_utf8 => "the input isn't UTF-8"
    :unknown_symbol(line, character) =>
      "line {line}, character {character}: unknown symbol. Mark a corner with +, X or O"
    :no_corners => "the input has no corners. Mark each with +, X or O"
    :row_corners(line, count) => "line {line}: a row needs 2 corners, and this has {count}"
    :column_corners(character, count) =>
      "the column at character {character} needs 2 corners, and has {count}"
    :horizontal_on_top(line, character) =>
      "line {line}, character {character}: the vertical strand has to pass over the horizontal one"
    :several_loops(count) => "this is {count} loops, and a puzzle is one loop"
  }
}

// A row of the grid: where its corners are in its line of the text.
data Row { left: Int, right: Int }

// A column of the grid: where it is in each line, and the rows of its corners.
data Column { character: Int, top: Int, bottom: Int }

// What reading a picture of one loop would give, without drawing it. A picture doesn't show which
// way the yarn runs, so it's taken to run down the first column.
pub fn as_read(diagram: Diagram) -> Diagram {
  (x, o) = diagram.ends(:column, 0)
  if x < o { return diagram }
  Diagram.of(diagram.o.values, diagram.x.values) else panic("a reversed loop is a loop")
}

// Takes a drawing a piece at a time, since a large one is mostly blank. Problems are kept until the
// end, because one that's found later may be the one to report.
pub type Reader {
  unfinished: List<u8> = [],  // The start of a line that goes on in the next piece.
  lines: Int = 0,
  rows: List<Row> = [],
  corners: List<Int> = [],    // Those of the latest line.
  verticals: List<u64> = [],  // A bit for each character that a vertical strand has come down to.
  is_utf8: Bool = true,
  bad_line: Problem? = none,
  bad_crossing: Problem? = none,
}

pub fn Reader.new() -> Reader { Reader {} }

pub fn Reader.add(edit self, piece: [u8]) {
  var rest = piece[..]
  while rest.find('\n') is some(end) {
    if @unfinished.is_empty() {
      @add_line(rest[..=end])
    } else {
      @unfinished.extend(rest[..=end])
      @add_line(replace(edit @unfinished, []))
    }

    rest = rest[end + 1..]
  }

  @unfinished.extend(rest)
}

pub fn Reader.finish(take self) -> Diagram {
  claim if succeeds { result.loop_count() == 1 }

  @add_line(replace(edit @unfinished, []))
  if not @is_utf8 { fail Problem.not_utf8 }
  if @bad_line is some(problem) { fail problem }
  if @rows.is_empty() { fail Problem.no_corners }
  columns = find_columns(@rows)
  if @bad_crossing is some(problem) { fail problem }

  diagram = follow_yarn(@rows, columns)
  loops = diagram.loop_count()
  if loops != 1 { fail Problem.several_loops(loops) }
  diagram
}

const byte_order_mark = "\u{feff}"

// The line comes with its ending, if it has one.
fn Reader.add_line(edit self, bytes: [u8]) {
  @lines += 1
  var text = bytes.utf8() else {
    @is_utf8 = false
    return
  }

  if @bad_line is not none { return }
  if @lines == 1 {
    text = text.trim_prefix(byte_order_mark).trim_prefix(byte_order_mark)
  }

  text = text.strip_suffix("\r\n") else text.trim_suffix("\n")
  @scan(text.cut('#').0) catch problem {
    @bad_line = problem
    return
  }

  if @corners.is_empty() { return }
  [left, right] = @corners else {
    @bad_line = Problem.row_corners(@lines, @corners.size)
    return
  }

  @rows.push(Row { left, right })
  @verticals.grow_to(max(@verticals.size, right / 64 + 1), 0)
  for character in [left, right] { @verticals[character / 64] ^= u64(1) << (character % 64) }
}

const block = 32

// Finds a line's corners. It passes over the commonest symbols a block of bytes at a time.
simd fn Reader.scan(edit self, line: [u8]) {
  @corners.clear()
  var at = 0, character = 0
  while at < line.size {
    if at + block + 2 <= line.size {
      (starts, horizontals, others) = classify(line[at..at + block + 2])
      unusual = starts & ~(horizontals | others)
      usual = starts & (unusual -% 1) & ~unusual
      if (horizontals & usual) != 0 { @check_crossings(character, usual, horizontals) }
      character += usual.count_ones()
      at += unusual.trailing_zeros()
      if unusual == 0 { continue }
    }

    // A block may have ended in the middle of a symbol.
    (symbol, width) = line.decode_char(at) else {
      at += 1
      continue
    }

    if is_one_of(symbol, corner_symbols) {
      @corners.push(character)
    } else if is_one_of(symbol, horizontal_symbols) {
      @check_crossings(character, 1, 1)
    } else if not is_one_of(symbol, other_symbols) {
      fail Problem.unknown_symbol(@lines, character + 1)
    }

    (at, character) = (at + width, character + 1)
  }
}

// Has a bit for each byte of a block that starts a symbol, a horizontal one, or another common one.
inline fn classify(bytes: [u8]) -> (u32, u32, u32) {
  require bytes.size == block + 2

  // In UTF-8, ─ is E2 94 80, │ is E2 94 82, and · is C2 B7.
  box = masks.bitmask_x32(j => (bytes[j] == 0xe2) & (bytes[j + 1] == 0x94))
  starts = masks.bitmask_x32(j => (bytes[j] & 0xc0) != 0x80)
  horizontals =
    masks.bitmask_x32(j => bytes[j] == '-') | (box & masks.bitmask_x32(j => bytes[j + 2] == 0x80))
  others = masks.bitmask_x32(j => {
    byte = bytes[j]
    (byte == ' ')
      | (byte == '.')
      | (byte == '|')
      | (byte -% '0' <= 9)
      | ((byte == 0xc2) & (bytes[j + 1] == 0xb7))
  }) | (box & masks.bitmask_x32(j => bytes[j + 2] == 0x82))

  (starts, horizontals, others)
}

// Someone who draws a horizontal strand on top means a different knot from the one we'd solve.
// `starts` has a bit for the first byte of each symbol from character `first` on.
inline fn Reader.check_crossings(edit self, first: Int, starts: u32, horizontals: u32) {
  if @corners.size != 1 { return }

  (word, offset) = (first >> 6, first & 63)
  below = ((@verticals.get(word) else 0) >> offset)
    | ((@verticals.get(word + 1) else 0) <<% 1 <<% (63 - offset))
  var covered = below & ((u64(1) << starts.count_ones()) - 1), rest = starts & ~horizontals
  while rest != 0 {
    covered &= ~(u64(1) << (starts & ((rest & (0 -% rest)) - 1)).count_ones())
    rest &= rest - 1
  }

  if covered != 0 and @bad_crossing is none {
    @bad_crossing = Problem.horizontal_on_top(@lines, first + covered.trailing_zeros() + 1)
  }
}

fn find_columns(rows: [Row]) -> List<Column> {
  var rows_at = Map<Int, List<Int>>()
  for index, row in rows {
    for character in [row.left, row.right] { rows_at.get_or_insert(character, []).push(index) }
  }

  var columns = List<Column>()
  for character, corners in rows_at {
    [top, bottom] = corners else fail Problem.column_corners(character + 1, corners.size)
    columns.push(Column { character, top, bottom })
  }

  columns.sorted_by(column => column.character)
}

// Walks around each loop, and marks its corners X and O in turn.
fn follow_yarn(rows: [Row], columns: [Column]) -> Diagram {
  var x_rows = List.filled(columns.size, -1), o_rows = List.filled(columns.size, -1)
  for first, start in columns {
    var at = first, row = start.top
    while x_rows[at] < 0 {
      column = columns[at]
      x_rows[at] = row
      row = if row == column.top { column.bottom } else { column.top }
      o_rows[at] = row
      next = if rows[row].left == column.character { rows[row].right } else { rows[row].left }
      at = columns.partition_point(other => other.character < next)
    }
  }

  Diagram.of(x_rows, o_rows) else panic("every row and column was found to have two corners")
}

fn is_one_of(symbol: Char, symbols: Str) -> Bool {
  for known in symbols.chars {
    if known == symbol { return true }
  }

  false
}
