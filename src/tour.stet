// A loop's lines, labeled in the order that its yarn visits them. Column i has its X in row i and
// its O in row i + 1, so row i joins columns i - 1 and i. Labels count around, as places do.
//
// A swap changes the places of two labels on one axis, and leaves the other axis alone.
part proofs/tour

import ./diagram { Axis, Diagram }
import ./permutation { after }
import ./reach { alternate, are_neighbors, around, exchanged }

// The place of the column and of the row that have each label.
pub data Tour { columns: List<Int>, rows: List<Int> }

// Whether every label has a place of its own.
pub spec fn is_lineup(places: [Int]) -> Bool {
  every a in 0..places.size {
    0 <= places[a] < places.size and every b in 0..places.size { a == b or places[a] != places[b] }
  }
}

// Whether these are the places of a tour of the whole diagram.
pub spec fn draws(columns: [Int], rows: [Int], diagram: Diagram) -> Bool {
  size = reach.side(diagram)
  columns.size == size and rows.size == size and is_lineup(columns) and every label in 0..size {
    diagram.x.values[columns[label]] == rows[label]
      and diagram.o.values[columns[label]] == rows[around(label + 1, size)]
  }
}

// The diagram has to be one loop. Its first column gets label 0.
pub fn Tour.of(diagram: Diagram) -> Tour {
  claim draws(result.columns, result.rows, diagram)

  size = diagram.size()
  var tour = Tour { columns: List.filled(size, 0), rows: List.filled(size, 0) }, column = 0
  for label in 0..size {
    invariant tour.columns.size == size and tour.rows.size == size and 0 <= column < size
    invariant if label == 0 { column == 0 } else { tour.columns[0] == 0 }
    invariant every earlier in 0..label {
      0 <= tour.columns[earlier] < size
        and tour.rows[earlier] == diagram.x.values[tour.columns[earlier]]
        and diagram.o.values[tour.columns[earlier]]
          == diagram.x.values[if earlier + 1 < label { tour.columns[earlier + 1] } else { column }]
    }

    invariant every a in 0..label {
      every b in 0..a { tour.columns[a] != tour.columns[b] }
    }

    if label > 0 and column == 0 { panic("the diagram is more than one loop") }
    prove every earlier in 1..label { tour.columns[earlier] != column }

    tour.columns[label] = column
    tour.rows[label] = diagram.x.values[column]
    column = diagram.x.positions[diagram.o.values[column]]
  }

  prove is_lineup(tour.columns)
  spec last = label_at(tour.columns, column)
  prove last == 0

  tour
}

pub fn Tour.diagram(self) -> Diagram {
  size = @rows.size
  var x_rows = List.filled(size, 0), o_rows = List.filled(size, 0)
  for label, column in @columns {
    (x_rows[column], o_rows[column]) = (@rows[label], @rows[after(label, size)])
  }

  Diagram.of(x_rows, o_rows) else panic("a tour is made from a diagram")
}

pub fn Tour.swap(edit self, axis: Axis, line: Int) {
  next = after(line, @rows.size)
  edit places = if axis is :column { @columns } else { @rows }
  for edit place in places { place = swapped(place, line, next) }
}

// Where a line at `place` is once two lines have swapped.
pub inline fn swapped(place: Int, line: Int, next: Int) -> Int {
  if place == line { next } else if place == next { line } else { place }
}
