// Lemmas about keys.
part of packing

// No diagram is taken for another.
pub proof fn keys_tell_diagrams_apart(packing: Packing, key: [u64], a: Diagram, b: Diagram) {
  require packing.is_key_of(key, a), packing.is_key_of(key, b)
  claim reach.is_shift(a, b)

  size = reach.side(a)
  (xs, os) = (packing.x_rows(key), packing.o_rows(key))
  prove every right in 0..size {
    every down in 0..size {
      if reach.is_moved(xs, a.x.values, right, down)
          and reach.is_moved(os, a.o.values, right, down) {
        reach.is_shift(a, b)
      }
    }
  } by {
    prove every right_b in 0..size {
      every down_b in 0..size {
        if reach.is_moved(xs, b.x.values, right_b, down_b)
            and reach.is_moved(os, b.o.values, right_b, down_b) {
          reach.is_shift_by(
            a,
            b,
            reach.around(right_b - right, size),
            reach.around(down_b - down, size),
          )
        }
      }
    } by {
      reach.moves_subtract(xs, a.x.values, b.x.values, right, down, right_b, down_b)
      reach.moves_subtract(os, a.o.values, b.o.values, right, down, right_b, down_b)
    }
  }
}

pub proof fn shifts_share_keys(packing: Packing, key: [u64], from: Diagram, to: Diagram) {
  require packing.is_key_of(key, from), reach.is_shift(from, to)
  claim packing.is_key_of(key, to)

  size = reach.side(from)
  (xs, os) = (packing.x_rows(key), packing.o_rows(key))
  prove every right in 0..size {
    every down in 0..size {
      every more_right in 0..size {
        every more_down in 0..size {
          if reach.is_moved(xs, from.x.values, right, down)
              and reach.is_moved(os, from.o.values, right, down)
              and reach.is_shift_by(from, to, more_right, more_down) {
            packing.is_key_of(key, to)
          }
        }
      }
    }
  } by {
    reach.moves_add(xs, from.x.values, to.x.values, right, down, more_right, more_down)
    reach.moves_add(os, from.o.values, to.o.values, right, down, more_right, more_down)
  }
}

proof fn field_is_kept(word: u64, bits: Bits, used: Int, value: u64) {
  require 0 <= used <= 64 - bits, word < 1 << used, value < 1 << bits
  claim ((word <<% bits) | value) >> bits == word
  claim ((word <<% bits) | value) & ((u64(1) << bits) - 1) == value
  claim ((word <<% bits) | value) < 1 << (used + bits)
}

// The rows of some marks, once the given cell has been shifted to the top left.
spec fn from_corner(rows: [Int], left: Int, top: Int) -> [Int] {
  require 0 <= left < rows.size
  claim result.size == rows.size
  claim every i in 0..rows.size {
    result[i] == reach.around(rows[reach.around(left + i, rows.size)] - top, rows.size)
  }

  range_list(0, rows.size)
    .map(i => reach.around(rows[reach.around(left + i, rows.size)] - top, rows.size))
}
