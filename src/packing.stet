// Packs a diagram into a key of a few words: first the permutation of its Xs, and then that of its
// Os, at the fewest bits for each row number. Up to size 16, that's one word each.
//
// Two diagrams get the same key just when wraparound shifts turn one into the other. So the search
// never has to make a shift, and keeps one key in place of up to size² diagrams.
import ./diagram { Diagram }
import ./permutation { wrapped }
import ./tour { after }

type Bits = Int where 1 <= it <= 56

// The layout of the keys for one size of grid.
pub type Packing { size: Size, bits: Bits, rows_per_word: Size, words_per_permutation: Size }

pub fn Packing.new(size: Size) -> Packing {
  require size >= 2

  bits = u64(size - 1).bit_width()
  rows_per_word = 64 / bits
  Packing { size, bits, rows_per_word, words_per_permutation: size.ceil_div(rows_per_word) }
}

pub fn Packing.words(self) -> Size { 2 * @words_per_permutation }

// Packs the diagram as it would be if its anchor's X were shifted to the top left cell.
pub fn Packing.pack(self, diagram: Diagram, edit key: [u64]) {
  require diagram.size() == @size, key.size == @words()

  xs = diagram.x.values[..@size]
  os = diagram.o.values[..@size]
  var column = find_anchor(xs, os)
  top = xs[column]
  for word in 0..@words_per_permutation {
    var x_word = u64(0), o_word = u64(0)
    for _ in 0..@rows_in(word) {
      x_word = (x_word <<% @bits) | u64(wrapped(xs[column] - top, @size))
      o_word = (o_word <<% @bits) | u64(wrapped(os[column] - top, @size))
      column = after(column, @size)
    }

    key[word] = x_word
    key[@words_per_permutation + word] = o_word
  }
}

pub fn Packing.unpack(self, key: [u64]) -> Diagram {
  require key.size == @words()

  xs = @unpack_rows(key[..@words_per_permutation])
  os = @unpack_rows(key[@words_per_permutation..])
  Diagram.of(xs, os) else panic("a key is always made from a diagram")
}

fn Packing.unpack_rows(self, words: [u64]) -> List<Int> {
  mask = (u64(1) << @bits) - 1
  var rows = List.filled(@size, 0)
  for index, word in words {
    var rest = word
    for lane in reverse 0..@rows_in(index) {
      rows[index * @rows_per_word + lane] = Int(rest & mask)
      rest >>= @bits
    }
  }

  rows
}

// A permutation's last word may not be full.
inline fn Packing.rows_in(self, word: Int) -> Int {
  min(@rows_per_word, @size - word * @rows_per_word)
}

// Picks the column from which the diagram reads lowest, which doesn't depend on how it's shifted.
// Most columns are ruled out by their signatures alone, so this usually takes one pass.
pub inline fn find_anchor(xs: [Int], os: [Int]) -> Int {
  var lowest = Int.max_value(), first = 0, last = 0
  for column in 0..xs.size {
    own = signature(xs, os, column)
    first = if own < lowest { column } else { first }
    last = if own <= lowest { column } else { last }
    lowest = min(lowest, own)
  }

  var anchor = first
  for column in first + 1..last + 1 {
    if signature(xs, os, column) == lowest and reads_lower(xs, os, column, anchor) {
      anchor = column
    }
  }

  anchor
}

// How far down from a column's X its O is, and then the next column's X. A diagram's signatures, in
// order, determine it up to shifts.
inline fn signature(xs: [Int], os: [Int], column: Int) -> Int {
  size = xs.size
  top = xs[column]
  wrapped(os[column] - top, size) * size + wrapped(xs[after(column, size)] - top, size)
}

fn reads_lower(xs: [Int], os: [Int], column: Int, other: Int) -> Bool {
  var a = column, b = other
  for _ in 1..xs.size {
    a = after(a, xs.size)
    b = after(b, xs.size)
    difference = signature(xs, os, a) - signature(xs, os, b)
    if difference != 0 { return difference < 0 }
  }

  false
}
