import random
import ./picture { Mark }
import ./plain_reading
import ./samples { drawn, random_loop, read, trefoil }

type Side = Int where 2 <= it <= 30

test "a printed picture reads back the same" (size: Side, seed: Int) {
  start = random_loop(size, seed)
  marks = [Mark { axis: :row, line: 1 }, Mark { axis: :column, line: 0 }]
  expect drawn(read(drawn(start, marks))) == drawn(start)
}

test "as_read gives what reading a picture does" (size: Side, seed: Int) {
  start = random_loop(size, seed)
  expect as_read(start) == read(drawn(start))
}

test "a drawing can be bare corners" {
  expect read("X..O.\n.X..O\nO.X..\n.O.X.\n..O.X\n") == trefoil()
}

test "a drawing can be stretched, with comments, a byte-order mark and CR LF" {
  lines = [
    "\u{feff}# A trefoil. X marks nothing here.",
    "+--------+",
    "|  +-----|--+  # over",
    "|  |     |  |",
    "+--|--+  |  |",
    "   +--|--+  |",
    "      +-----+",
  ]
  expect read(lines.join("\r\n")) == trefoil()
}

test "each mistake in a drawing is named" {
  expect read([0xff]) fails :not_utf8
  expect read("") fails :no_corners
  expect read("++\n+\t+") fails :unknown_symbol(2, 2)
  expect read("\n+++\n++") fails :row_corners(2, 3)
  expect read("++\n+") fails :row_corners(2, 1)
  expect read("++\n+.+") fails :column_corners(2, 1)
  expect read("++\n++\n++\n++") fails :column_corners(1, 4)
  expect read(".++\n+-+\n++") fails :horizontal_on_top(2, 2)
  expect read("++\n++\n..++\n..++") fails :several_loops(2)
}

test "a 4 by 4 grid is read only if each line has two corners" {
  var lines = List<Text>()
  for _ in 0..4 {
    lines.push(each("++..", "+.+.", ".+.+", "..++", "+..+", "+++."))
  }

  is_grid = lines.all(line => line.count("+") == 2)
    and [0, 1, 2, 3].all(column => lines.count(line => line[column] == '+') == 2)
  is_one_loop = lines.all(line => lines.count(other => other == line) == 1)
  size = read(lines.join("\n")).size() catch _ { 0 }
  expect size == if is_grid and is_one_loop { 4 } else { 0 }
}

type Outcome = diagram(Diagram) | problem(Problem)

fn read_in_pieces(input: [u8], piece_size: Int) -> Diagram {
  var reader = Reader.new()
  for piece in input.chunks(piece_size) { reader.add(piece) }
  reader.finish()
}

fn check_against_plain(input: [u8], piece_size: Int) {
  actual = Outcome.diagram(read_in_pieces(input, piece_size)) catch e { Outcome.problem(e) }
  expected = Outcome.diagram(plain_reading.read(input)) catch e { Outcome.problem(e) }
  expect actual == expected
}

const slips: List<Text> = [
  "─",
  "─",
  "-",
  "│",
  "|",
  " ",
  "·",
  "+",
  "┘",
  "7",
  "←",
  "#",
  "\r",
  "\r\n",
  "\n",
  "\u{feff}",
  "═",
  "¶",
  "/",
  ":",
  "",
]

test "a picture with slips in it reads as it does in the plain version" (
  size: Side,
  seed: Int,
  piece_size: u8,
) {
  var rng = random.new(seed), symbols = drawn(random_loop(size, seed)).char_list().map(c => "{c}")
  for _ in 0..4 {
    // Half of the slips are on vertical strands, some of which are crossings.
    var at = rng.below(symbols.size)
    if rng.chance(0.5) { at += symbols[at..].find("│") else 0 }
    symbols[at] = slips[rng.below(slips.size)]
    check_against_plain(symbols.join(""), 1 + Int(piece_size))
  }
}

test "a drawing with an odd start or end reads as it does in the plain version" {
  drawing = each("", "++\n++", "+-+\r\n+ +", "++\n+?", "+{"-".repeat(70)}+\n+{"─".repeat(70)}+")
  text = "{"\u{feff}".repeat(each(0..4))}{drawing}{each("", "\r", "\n", "\r\n", "\r\r\n", "#\r")}"
  check_against_plain(text, each(1, 2, 1000))
  check_against_plain(concat([text, [0xe2, 0x94]]), 1000)
}

test "any bytes read as they do in the plain version" (input: List<u8>) {
  check_against_plain(input, 3)
}
