// A loop's lines, labeled in the order that its yarn visits them. Column i has its X in row i and
// its O in row i + 1, so row i joins columns i - 1 and i. Labels count around, as places do.
//
// A swap changes the places of two labels on one axis, and leaves the other axis alone.
import ./diagram { Axis, Diagram }

// The place of the column and of the row that have each label.
pub data Tour { columns: List<Int>, rows: List<Int> }

// The diagram has to be one loop. Its first column gets label 0.
pub fn Tour.of(diagram: Diagram) -> Tour {
  size = diagram.size()
  var tour = Tour { columns: List.filled(size, 0), rows: List.filled(size, 0) }, column = 0
  for label in 0..size {
    tour.columns[label] = column
    tour.rows[label] = diagram.x.values[column]
    column = diagram.x.positions[diagram.o.values[column]]
  }

  tour
}

pub fn Tour.diagram(self) -> Diagram {
  size = @rows.size
  var x_rows = List.filled(size, 0), o_rows = List.filled(size, 0)
  for label, column in @columns {
    (x_rows[column], o_rows[column]) = (@rows[label], @rows[after(label, size)])
  }

  Diagram.of(x_rows, o_rows) else panic("a tour is made from a diagram")
}

pub fn Tour.swap(edit self, axis: Axis, line: Int) {
  next = after(line, @rows.size)
  edit places = if axis is :column { @columns } else { @rows }
  for edit place in places { place = swapped(place, line, next) }
}

// Where a line at `place` is once two lines have swapped.
pub inline fn swapped(place: Int, line: Int, next: Int) -> Int {
  if place == line { next } else if place == next { line } else { place }
}

// The next label or place, and the one before it.
pub inline fn after(number: Int, size: Size) -> Int {
  if number == size - 1 { 0 } else { number + 1 }
}

pub inline fn before(number: Int, size: Size) -> Int {
  if number == 0 { size - 1 } else { number - 1 }
}
