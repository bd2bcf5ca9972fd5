import ./samples { every_loop, least_shift, made, random_loop }

fn key_of(diagram: Diagram) -> List<u64> {
  packing = Packing.new(diagram.size())
  var key = List.filled(packing.words(), u64(0))
  packing.pack(diagram, edit key)
  key
}

fn shifted(take diagram: Diagram, right: Int, down: Int) -> Diagram {
  if right > 0 { diagram.apply(:shift(:column, right)) }
  if down > 0 { diagram.apply(:shift(:row, down)) }
  diagram
}

test "a key takes 16 bytes up to size 16, and 32 up to size 24" {
  expect [2, 16, 17, 24, 25].map(size => Packing.new(size).words()) == [2, 2, 4, 4, 6]
}

test "small diagrams share a key just when they're shifts of each other" {
  var keys = Set<List<u64>>(), classes = Set<List<Int>>(), pairs = Set<(List<u64>, List<Int>)>()
  for diagram in every_loop(each(2..=5)) {
    keys.add(key_of(diagram))
    classes.add(least_shift(diagram))
    pairs.add((key_of(diagram), least_shift(diagram)))
  }

  expect keys.size == pairs.size and classes.size == pairs.size
}

type Side = Int where 2 <= it <= 40

test "no shift changes a key" (size: Side, seed: Int, right: u8, down: u8) {
  start = random_loop(size, seed)
  expect key_of(shifted(start, right % size, down % size)) == key_of(start)
}

// In these, nearly every column has the same signature.
test "no shift changes the key of a nearly symmetric diagram" {
  var xs = List.filled_by(12, i => i), os = List.filled_by(12, i => (i + 5) % 12)
  for column in each([0, 0], [0, 6], [0, 5]) {
    xs.swap(column, column + 1)
    os.swap(column, column + 1)
  }

  start = made(xs, os)
  expect key_of(shifted(start, each(0..12), 3)) == key_of(start)
}

type Period = Int where 2 <= it <= 5

// The quick search's order depends on which column this is, even where several read the same.
test "the anchor is the first column that reads lowest, however regular the diagram is" (
  period: Period,
  repeats: Side,
  seed: Int,
  flaws: [u8; 2],
  flaw_count: u8,
) {
  piece = random_loop(period, seed)
  size = period * repeats
  var xs = List.filled_by(size, i => piece.x.values[i % period] + i / period * period)
  var os = List.filled_by(size, i => piece.o.values[i % period] + i / period * period)
  for flaw in flaws[..flaw_count % 3] {
    xs.swap(Int(flaw) % size, (Int(flaw) + 1) % size)
    os.swap(Int(flaw) % size, (Int(flaw) + 1) % size)
  }

  readings =
    List.filled_by(size, from => List.filled_by(size, i => signature(xs, os, (from + i) % size)))
  expect find_anchor(xs, os) == readings.find(readings.min() else [])
}

test "a key unpacks to a shift of its diagram, on each side of each width" {
  size = each(2, 3, 4, 5, 8, 9, 16, 17, 24, 25, 32, 33, 64, 65, 128, 129, 256, 257)
  start = random_loop(size, size)
  unpacked = Packing.new(size).unpack(key_of(start))
  expect List
    .filled_by(size, right => right)
    .any(right => shifted(unpacked, right, start.x.values[right]) == start)
}
