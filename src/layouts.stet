// Which diagrams a family holds. These definitions are only for claims, and say in whole numbers
// what family.stet and bounds.stet work out in vectors of bytes.
part proofs/layouts

import ./diagram { Diagram }
import ./reach { are_neighbors, around }
import ./tour { columns_alternate, draws, is_lineup }

// A tour whose columns are unrolled from the circle. Each has its whole laps, and a place in the
// next lap. A family is kept as one of these, and each of its members has another.
pub spec data Layout { rows: List<Int>, laps: List<Int>, places: List<Int> }

pub spec fn Layout.size(self) -> Int { min(@rows.size, min(@laps.size, @places.size)) }

// How many laps column j is ahead of column i, rounded up.
pub spec fn Layout.ahead(self, i: Int, j: Int) -> Int {
  if not (0 <= i < @size() and 0 <= j < @size()) { return 0 }
  @laps[j] - @laps[i] + if @places[j] > @places[i] { 1 } else { 0 }
}

pub spec fn Layout.winding(self) -> Int { @ahead(0, @size() - 1) }

// Two columns never pass each other if their ends alternate, or if they're joined, since they'd
// make a kink first.
pub spec fn Layout.keeps_apart(self, i: Int, j: Int) -> Bool {
  0 <= i < @size()
    and 0 <= j < @size()
    and (columns_alternate(@rows, i, j) or are_neighbors(i, j, @size()))
}

// Each column is less than a lap ahead of the last, and only those that can pass share a place.
pub spec fn Layout.is_sound(self) -> Bool {
  size = @rows.size
  5 <= size <= 32
    and @laps.size == size
    and @places.size == size
    and is_lineup(@rows)
    and (every i in 0..size { 0 <= @places[i] < size })
    and (every i in 0..size - 1 { @ahead(i, i + 1) == 1 })
    and every i in 0..size {
      every j in 0..size {
        if @keeps_apart(i, j) { @places[i] != @places[j] }
      }
    }
}

// Whether two layouts are of one family, with the same labels.
pub spec fn Layout.is_kin(self, other: Layout) -> Bool {
  @size() == other.size() and tour.differ_by_shift(@rows, other.rows) and every i in 0..@size() {
    every j in 0..@size() {
      if @keeps_apart(i, j) { @ahead(i, j) == other.ahead(i, j) }
    }
  }
}

pub spec fn Layout.has_member(self, member: Layout, diagram: Diagram) -> Bool {
  member.is_sound() and member.is_kin(self) and draws(member.places, member.rows, diagram)
}

pub spec fn Layout.holds(self, diagram: Diagram) -> Bool {
  any member: Layout { @has_member(member, diagram) }
}

// Whether the first family holds every diagram that the second does.
pub spec fn Layout.covers(self, other: Layout) -> Bool {
  every diagram: Diagram {
    if other.holds(diagram) { @holds(diagram) }
  }
}

// The same columns, for a tour that starts at label `turn`. The labels that come around past the
// last are a whole tour further on.
pub spec fn Layout.turned(self, turn: Int) -> Layout {
  opaque

  require @is_sound(), 0 <= turn < @size()
  claim result.rows == tour.turned(@rows, turn) and result.places == tour.turned(@places, turn)
  claim result.laps.size == @size() and every i in 0..@size() {
    result.laps[i]
      == @laps[around(i + turn, @size())] + if i + turn >= @size() { @winding() } else { 0 }
  }

  Layout {
    rows: tour.turned(@rows, turn),
    laps: range_list(0, @size()).map(
      i => @laps[around(i + turn, @size())] + if i + turn >= @size() { @winding() } else { 0 }
    ),
    places: tour.turned(@places, turn),
  }
}
