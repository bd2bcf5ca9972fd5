import ./picture { Mark, draw }
import ./samples { random_loop, trefoil }

type Side = Int where 2 <= it <= 30

test "a printed picture reads back the same" (size: Side, seed: Int) {
  start = random_loop(size, seed)
  marks = [Mark { axis: :row, line: 1 }, Mark { axis: :column, line: 0 }]
  expect draw(read(draw(start, marks))) == draw(start)
}

test "a drawing can be bare corners" {
  expect read("X..O.\n.X..O\nO.X..\n.O.X.\n..O.X\n") == trefoil()
}

test "a drawing can be stretched, with comments, a byte-order mark and CR LF" {
  lines = [
    "\u{feff}# A trefoil. X marks nothing here.",
    "+--------+",
    "|  +-----|--+  # over",
    "|  |     |  |",
    "+--|--+  |  |",
    "   +--|--+  |",
    "      +-----+",
  ]
  expect read(lines.join("\r\n")) == trefoil()
}

test "each mistake in a drawing is named" {
  expect read([0xff]) fails :not_utf8
  expect read("") fails :no_corners
  expect read("++\n+\t+") fails :unknown_symbol(2, 2)
  expect read("\n+++\n++") fails :row_corners(2, 3)
  expect read("++\n+") fails :row_corners(2, 1)
  expect read("++\n+.+") fails :column_corners(2, 1)
  expect read("++\n++\n++\n++") fails :column_corners(1, 4)
  expect read(".++\n+-+\n++") fails :horizontal_on_top(2, 2)
  expect read("++\n++\n..++\n..++") fails :several_loops(2)
}

test "a 4 by 4 grid is read only if each line has two corners" {
  var lines = List<Text>()
  for _ in 0..4 {
    lines.push(each("++..", "+.+.", ".+.+", "..++", "+..+", "+++."))
  }

  is_grid = lines.all(line => line.count("+") == 2)
    and [0, 1, 2, 3].all(column => lines.count(line => line[column] == '+') == 2)
  is_one_loop = lines.all(line => lines.count(other => other == line) == 1)
  size = read(lines.join("\n")).size() catch _ { 0 }
  expect size == if is_grid and is_one_loop { 4 } else { 0 }
}
