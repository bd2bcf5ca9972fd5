// Packs a diagram into a key of a few words: first the permutation of its Xs, and then that of its
// Os, at the fewest bits for each row number. Up to size 16, that's one word each.
//
// Two diagrams get the same key just when wraparound shifts turn one into the other. So the search
// never has to make a shift, and keeps one key in place of up to size² diagrams.
part proofs/packing

import ./diagram { Diagram }
import ./permutation { after, wrapped }
import ./reach

type Bits = Int where 1 <= it <= 56

// The layout of the keys for one size of grid.
pub type Packing { size: Size, bits: Bits, rows_per_word: Size, words_per_permutation: Size }
  claim 2 <= @size <= 1 << @bits and @rows_per_word >= 1 and @bits * @rows_per_word <= 64
  claim @rows_before(@words_per_permutation - 1) < @size <= @rows_before(@words_per_permutation)

pub fn Packing.new(size: Size) -> Packing {
  require size >= 2

  bits = u64(size - 1).bit_width()
  rows_per_word = 64 / bits
  Packing { size, bits, rows_per_word, words_per_permutation: size.ceil_div(rows_per_word) }
}

pub fn Packing.words(self) -> Size { 2 * @words_per_permutation }

spec fn Packing.rows_before(self, word: Int) -> Int { word * @rows_per_word }

// The last `count` fields of a word, from the highest to the lowest.
spec fn fields(word: u64, bits: Bits, count: Int) -> [Int] {
  claim result.size == max(count, 0)
  decreases count

  if count <= 0 { return [] }
  fields(word >> bits, bits, count - 1) + [Int(word & ((u64(1) << bits) - 1))]
}

// The rows that are packed in some words.
spec fn Packing.rows(self, words: [u64]) -> [Int] {
  last = words.last() else return []
  index = words.size - 1
  @rows(words[..index]) + fields(last, @bits, min(@rows_per_word, @size - @rows_before(index)))
}

pub spec fn Packing.x_rows(self, key: [u64]) -> [Int] {
  opaque
  @rows(key[..key.size / 2])
}

pub spec fn Packing.o_rows(self, key: [u64]) -> [Int] {
  opaque
  @rows(key[key.size / 2..])
}

// Whether the key holds the corners of the diagram, or of one of its shifts.
pub spec fn Packing.is_key_of(self, key: [u64], diagram: Diagram) -> Bool {
  any right in 0..reach.side(diagram) {
    any down in 0..reach.side(diagram) {
      reach.is_moved(@x_rows(key), diagram.x.values, right, down)
        and reach.is_moved(@o_rows(key), diagram.o.values, right, down)
    }
  }
}

// Packs the diagram as it would be if its anchor's X were shifted to the top left cell.
pub fn Packing.pack(self, diagram: Diagram, edit key: [u64]) {
  require diagram.size() == @size, key.size == @words()
  claim @is_key_of(key, diagram)

  xs = diagram.x.values[..@size]
  os = diagram.o.values[..@size]
  var column = find_anchor(xs, os)
  top = xs[column]
  spec left = column
  spec moved_xs = from_corner(xs, left, top)
  spec moved_os = from_corner(os, left, top)
  for word in 0..@words_per_permutation {
    invariant column == reach.around(left + min(@rows_before(word), @size), @size)
    invariant @rows(key[..word]) == moved_xs[..min(@rows_before(word), @size)]
    invariant @rows(key[@words_per_permutation..@words_per_permutation + word])
      == moved_os[..min(@rows_before(word), @size)]

    spec done = @rows_before(word)
    prove 0 <= done < @size
    var x_word = u64(0), o_word = u64(0)
    for lane in 0..@rows_in(word) {
      invariant column == reach.around(left + done + lane, @size)
      invariant x_word < 1 << (@bits * lane) and o_word < 1 << (@bits * lane)
      invariant fields(x_word, @bits, lane) == moved_xs[done..done + lane]
      invariant fields(o_word, @bits, lane) == moved_os[done..done + lane]

      proof field_is_kept(x_word, @bits, @bits * lane, u64(moved_xs[done + lane]))
      proof field_is_kept(o_word, @bits, @bits * lane, u64(moved_os[done + lane]))
      x_word = (x_word <<% @bits) | u64(wrapped(xs[column] - top, @size))
      o_word = (o_word <<% @bits) | u64(wrapped(os[column] - top, @size))
      column = after(column, @size)
    }

    key[word] = x_word
    key[@words_per_permutation + word] = o_word
  }

  prove @x_rows(key) == moved_xs and @o_rows(key) == moved_os
  prove reach.is_moved(moved_xs, xs, left, top) and reach.is_moved(moved_os, os, left, top)
}

pub fn Packing.unpack(self, key: [u64]) -> Diagram {
  require key.size == @words()
  claim result.x.values == @x_rows(key) and result.o.values == @o_rows(key)

  xs = @unpack_rows(key[..@words_per_permutation])
  os = @unpack_rows(key[@words_per_permutation..])
  Diagram.of(xs, os) else panic("a key is always made from a diagram")
}

fn Packing.unpack_rows(self, words: [u64]) -> List<Int> {
  proved require words.size == @words_per_permutation
  claim result == @rows(words)

  mask = (u64(1) << @bits) - 1
  var rows = List.filled(@size, 0)
  for index, word in words {
    invariant rows[..min(@rows_before(index), @size)] == @rows(words[..index])

    spec done = @rows_before(index)
    spec count = min(@rows_per_word, @size - done)
    var rest = word
    for lane in reverse 0..@rows_in(index) {
      invariant fields(rest, @bits, lane) + rows[done + lane..done + count]
        == fields(word, @bits, count)

      rows[index * @rows_per_word + lane] = Int(rest & mask)
      rest >>= @bits
    }
  }

  rows
}

// A permutation's last word may not be full.
inline fn Packing.rows_in(self, word: Int) -> Int {
  min(@rows_per_word, @size - word * @rows_per_word)
}

// Picks the column from which the diagram reads lowest, which doesn't depend on how it's shifted.
// Most columns are ruled out by their signatures alone, so this usually takes one pass.
pub inline fn find_anchor(xs: [Int], os: [Int]) -> Int {
  var lowest = Int.max_value(), first = 0, last = 0
  for column in 0..xs.size {
    own = signature(xs, os, column)
    first = if own < lowest { column } else { first }
    last = if own <= lowest { column } else { last }
    lowest = min(lowest, own)
  }

  // A column that loses after a run of equal signatures rules out the others in its run, since each
  // would lose in the same place. So this takes a few passes at most, however regular the loop is.
  var anchor = first, rival = first + 1
  while rival <= last {
    if signature(xs, os, rival) != lowest {
      rival += 1
      continue
    }

    (run, is_lower) = first_difference(xs, os, rival, anchor) else break
    if is_lower {
      (anchor, rival) = (rival, max(rival, anchor + run) + 1)
    } else {
      rival += run + 1
    }
  }

  anchor
}

// How far down from a column's X its O is, and then the next column's X. A diagram's signatures, in
// order, determine it up to shifts.
inline fn signature(xs: [Int], os: [Int], column: Int) -> Int {
  size = xs.size
  top = xs[column]
  wrapped(os[column] - top, size) * size + wrapped(xs[after(column, size)] - top, size)
}

// Two columns have the same signature. Returns how far on from them the signatures first differ,
// and whether `column` has the lower there. It's none if the diagram is symmetric, and they never
// do.
fn first_difference(xs: [Int], os: [Int], column: Int, other: Int) -> (Int, Bool)? {
  var a = column, b = other
  for run in 1..xs.size {
    a = after(a, xs.size)
    b = after(b, xs.size)
    difference = signature(xs, os, a) - signature(xs, os, b)
    if difference != 0 { return (run, difference < 0) }
  }

  none
}
