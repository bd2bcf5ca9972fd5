// What the tests share: sample diagrams, plain versions of the searches' parts, and a way to tell
// knots apart that knows nothing of the moves.
import random
import ./diagram { Axis, Diagram, Move }
import ./picture { Mark }
import ./plain_solver
import ./reading { Reader }
import ./slide { Slide }

// More bytes of memory than any test's search needs.
pub const plenty = 1 << 30

pub fn made(x_rows: [Int], o_rows: [Int]) -> Diagram {
  Diagram.of(x_rows, o_rows) else panic("not a diagram")
}

pub fn drawn(diagram: Diagram, marks: [Mark] = []) -> Text {
  var text = ""
  picture.draw(diagram, marks, line => text.add(line))
  text
}

// Reads a drawing that's all in one piece.
pub fn read(input: [u8]) -> Diagram {
  var reader = Reader.new()
  reader.add(input)
  reader.finish()
}

// Returns none if a move isn't allowed in its turn.
pub fn try_moves(start: Diagram, moves: [Move]) -> Diagram? {
  var diagram = copy start
  for move in moves {
    if not diagram.allows(move) { return none }
    diagram.apply(move)
  }

  diagram
}

pub fn after_moves(start: Diagram, moves: [Move]) -> Diagram {
  try_moves(start, moves) else panic("a move isn't allowed")
}

pub fn trefoil() -> Diagram { made([0, 1, 2, 3, 4], [2, 3, 4, 0, 1]) }

pub fn figure_eight() -> Diagram { made([5, 0, 3, 4, 2, 1], [2, 4, 5, 1, 0, 3]) }

pub type TrefoilCount = Int where 1 <= it <= 20

// Trefoils tied one after another in the same yarn, on the smallest grid that holds them.
pub fn trefoils(count: TrefoilCount) -> Diagram {
  var os: List<Int> = [2, 3, 4, 0, 1]
  for _ in 1..count {
    last = os.size - 1
    os = os[..last].map(row => if row == last { last + 2 } else { row })
      + [last + 3, os[last], last, last + 1]
  }

  made(List.filled_by(os.size, i => i), os)
}

// Any one loop of this size, knotted or not.
pub fn random_loop(size: Size, seed: Int) -> Diagram {
  var rng = random.new(seed)
  var columns = List.filled_by(size, i => i), rows = List.filled_by(size, i => i)
  rng.shuffle(edit columns)
  rng.shuffle(edit rows)
  loop_through(columns, rows)
}

pub fn loop_without_kink(size: Size, seed: u32) -> Diagram {
  var tries = 0
  while has_kink(random_loop(size, (Int(seed) << 20) + tries)) { tries += 1 }
  random_loop(size, (Int(seed) << 20) + tries)
}

// A loop with no kink within a few swaps. It's mostly knotted, and smaller than `size`.
pub fn stuck_loop(size: Size, seed: u32) -> Diagram {
  start = random_loop(size, seed)
  end = after_moves(start, plain_solver.solve(start, 1000).moves)
  if end.is_plain() { trefoil() } else { end }
}

// The loop that visits the columns and the rows in these orders.
pub fn loop_through(columns: [Int], rows: [Int]) -> Diagram {
  var x_rows = List.filled(rows.size, 0), o_rows = List.filled(rows.size, 0)
  for i, column in columns {
    x_rows[column] = rows[i]
    o_rows[column] = rows[(i + 1) % rows.size]
  }

  made(x_rows, o_rows)
}

const prime = 1_000_000_007

// The knot's determinant, which is 1 for a plain loop and 3 for a trefoil. Only passing a strand
// through another can change it. The matrix has -1 at each grid point that the loop winds around an
// odd number of times, and 1 elsewhere, and its determinant is the knot's times 2^(size - 1).
pub fn determinant(diagram: Diagram) -> Int {
  size = diagram.size()
  var matrix = List.filled_by(size, row => {
    var sign = 1, entries = List<Int>()
    for column in 0..size {
      entries.push(sign)
      if (diagram.x.values[column] < row) != (diagram.o.values[column] < row) {
        sign = prime - sign
      }
    }

    entries
  })

  var product = inverse(power(2, size - 1))
  for i in 0..size {
    pivot = i + (matrix[i..].find_where(row => row[i] != 0) else return 0)
    matrix.swap(i, pivot)
    product = product * matrix[i][i] % prime
    scale = inverse(matrix[i][i])
    for below in i + 1..size {
      factor = matrix[below][i] * scale % prime
      for j in i..size {
        matrix[below][j] = (matrix[below][j] - factor * matrix[i][j]).floor_mod(prime)
      }
    }
  }

  min(product, prime - product)
}

fn inverse(number: Int) -> Int { power(number, prime - 2) }

fn power(base: Int, exponent: Int) -> Int {
  if exponent == 0 { return 1 }
  half = power(base * base % prime, exponent / 2)
  if exponent % 2 == 1 { half * base % prime } else { half }
}

test "the determinants of some well-known knots" {
  expect determinant(Diagram.plain()) == 1
  expect determinant(trefoil()) == 3 and determinant(trefoils(4)) == 81
  expect determinant(figure_eight()) == 5
  expect determinant(made([0, 1, 2, 3, 4, 5, 6], [2, 3, 4, 5, 6, 0, 1])) == 5  // The cinquefoil.
}

// Every loop of this size, in both directions.
pub fn every_loop(size: Size) -> List<Diagram> {
  column_orders = orders(size).filter(order => order[0] == 0)
  orders(size).flat_map(rows => column_orders.map(columns => loop_through(columns, rows)))
}

fn orders(size: Size) -> List<List<Int>> {
  if size == 0 { return [[]] }
  var longer = List<List<Int>>()
  for order in orders(size - 1) {
    for at in 0..size { longer.push(order[..at] + [size - 1] + order[at..]) }
  }

  longer
}

// Every move in a grid of this size, legal or not, and some that are just outside it.
pub fn every_move(size: Size) -> List<Move> {
  var moves = List<Move>()
  for axis in Axis.all {
    for n in -1..=size {
      moves.extend([:shift(axis, n), :swap(axis, n), :remove_kink(axis, n)])
    }
  }

  moves
}

// Every slide within a grid of this size, legal or not.
pub fn every_slide(size: Size) -> List<Slide> {
  var slides = List<Slide>()
  for axis in Axis.all {
    for from in 0..size {
      for to in 0..size {
        if from != to { slides.push(Slide { axis, from, to }) }
      }
    }
  }

  slides
}

// The plain version of a key: the least of all size² shifts, as the rows of the Xs and then the Os.
pub fn least_shift(diagram: Diagram) -> List<Int> {
  size = diagram.size()
  var shifts = List<List<Int>>()
  for right in 0..size {
    down = size - diagram.x.values[right]  // The least has an X in the top left cell.
    xs = List.filled_by(size, i => (diagram.x.values[(i + right) % size] + down) % size)
    os = List.filled_by(size, i => (diagram.o.values[(i + right) % size] + down) % size)
    shifts.push(xs + os)
  }

  shifts.min() else panic("a diagram has a shift")
}

// The plain version of the search, on lists of rows. It returns the fewest swaps that uncover a
// kink, or none, and how many diagrams it saw.
pub fn plain_search(start: Diagram) -> (Int?, Int) {
  var level = [least_shift(start)].map(rows => copy rows), known = Set.of(level), depth = 0
  while not level.is_empty() {
    if level.any(rows => has_short_column(rows) or has_short_column(flipped(rows))) {
      return (depth, known.size)
    }

    var next = List<List<Int>>()
    for rows in level {
      for swapped in column_swaps(rows) + column_swaps(flipped(rows)).map(flipped) {
        key = least_shift(made(swapped[..start.size()], swapped[start.size()..]))
        if not known.has(key) {
          known.add(key)
          next.push(key)
        }
      }
    }

    level = next
    depth += 1
  }

  (none, known.size)
}

pub fn has_kink(diagram: Diagram) -> Bool {
  rows = diagram.x.values + diagram.o.values
  has_short_column(rows) or has_short_column(flipped(rows))
}

fn has_short_column(rows: [Int]) -> Bool {
  size = rows.size / 2
  List
    .filled_by(size, i => (rows[i] - rows[size + i]).abs())
    .any(gap => gap == 1 or gap == size - 1)
}

fn flipped(rows: [Int]) -> List<Int> {
  size = rows.size / 2
  var columns = List.filled(rows.size, 0)
  for i, row in rows { columns[i / size * size + row] = i % size }
  columns
}

// Two columns can't swap if their four ends are in different rows, and take turns from the top.
fn column_swaps(rows: [Int]) -> List<List<Int>> {
  size = rows.size / 2
  var results = List<List<Int>>()
  for a in 0..size {
    b = (a + 1) % size
    ends = [(rows[a], a), (rows[size + a], a), (rows[b], b), (rows[size + b], b)].sorted()
    if Set.of(ends.map(end => end.0)).size == 4 and ends[0].1 == ends[2].1 { continue }
    var swapped = copy rows
    swapped.swap(a, b)
    swapped.swap(size + a, size + b)
    results.push(swapped)
  }

  results
}

// An unknotted loop that bogs the search down. It's what was left of a scrambled puzzle of
// size 200.
pub fn boggy_loop() -> Diagram {
  made(
    [
      3, 2, 10, 17, 18, 6, 8, 12, 28, 13, 9, 11, 19, 15, 14, 25, 24, 20, 21, 1, 0, 26, 27, 16, 5,
      23, 4, 22, 7,
    ],
    [
      11, 4, 19, 3, 16, 14, 5, 7, 8, 26, 17, 6, 2, 23, 18, 13, 15, 27, 0, 28, 22, 1, 21, 25, 24, 10,
      12, 9, 20,
    ],
  )
}

// The diagrams that swaps of columns lead to, one for each set of shifts. Two columns that are
// joined don't pass each other.
pub fn column_family(start: Diagram) -> List<Diagram> {
  var members: List<Diagram> = [copy start], known = Set.of([least_shift(start)]), at = 0
  while at < members.size {
    here = copy members[at]
    at += 1
    for line in 0..here.size() {
      ((a, b), (c, d)) = (here.ends(:column, line), here.ends(:column, (line + 1) % here.size()))
      if a == d or b == c or not here.can_swap(:column, line) { continue }
      var next = copy here
      next.swap(:column, line)
      if known.has(least_shift(next)) { continue }
      known.add(least_shift(next))
      members.push(next)
    }
  }

  members
}

// What the tightest search ranks a diagram by.
pub fn tightness(diagram: Diagram) -> Int {
  List
    .filled_by(diagram.size(), line => {
      (diagram.length(:column, line) * 10_000).isqrt()
        + (diagram.length(:row, line) * 10_000).isqrt()
    })
    .sum()
}

// A knot with many millions of diagrams, one of whose fronts has no ruling.
pub fn unruly_knot() -> Diagram {
  loop_through(
    [7, 13, 18, 3, 11, 17, 9, 16, 1, 8, 5, 2, 6, 4, 15, 12, 14, 0, 10],
    [9, 14, 3, 8, 18, 6, 10, 2, 7, 13, 16, 0, 15, 17, 11, 4, 1, 5, 12],
  )
}

// Which kinks go first decides where a knot gets stuck. This one does at size 10, and at size 9 if
// its yarn runs the other way.
pub fn two_way_knot() -> Diagram {
  made(
    [1, 14, 13, 12, 11, 6, 10, 3, 7, 5, 8, 9, 0, 4, 2],
    [3, 9, 6, 10, 4, 12, 2, 0, 1, 11, 14, 5, 8, 13, 7],
  )
}

// The same drawing, with its yarn running the other way.
pub fn reversed(diagram: Diagram) -> Diagram { made(diagram.o.values, diagram.x.values) }

// A knot with 21,179 diagrams, in few families. One that's symmetric is large.
pub fn symmetric_knot() -> Diagram {
  made(
    [12, 0, 9, 1, 4, 6, 3, 5, 7, 2, 8, 11, 13, 10],
    [2, 4, 3, 13, 12, 0, 8, 9, 11, 10, 6, 5, 7, 1],
  )
}
