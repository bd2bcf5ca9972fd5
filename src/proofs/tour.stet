// What a diagram's kinks, shifts and swaps are in a tour of it.
part of tour

pub spec fn shifted(places: [Int], distance: Int) -> [Int] {
  opaque

  claim result.size == places.size
  claim every label in 0..places.size {
    result[label] == around(places[label] + distance, places.size)
  }

  places.map(place => around(place + distance, places.size))
}

pub spec fn with_swap(places: [Int], line: Int) -> [Int] {
  opaque

  claim result.size == places.size
  claim every label in 0..places.size {
    result[label] == exchanged(places[label], line, places.size)
  }

  places.map(place => exchanged(place, line, places.size))
}

// The same places, for a tour that starts at label `turn`.
pub spec fn turned(places: [Int], turn: Int) -> [Int] {
  opaque

  claim result.size == places.size
  claim if 0 <= turn <= places.size {
    every label in 0..places.size { result[label] == places[around(label + turn, places.size)] }
  }

  if 0 <= turn <= places.size { places[turn..] + places[..turn] } else { places }
}

pub spec fn label_at(places: [Int], place: Int) -> Int {
  opaque

  claim if is_lineup(places) and 0 <= place < places.size {
    0 <= result < places.size and places[result] == place
  }

  proof if is_lineup(places) { every_place_is_taken(places) }

  places.find_where(other => other == place) else 0
}

proof fn every_place_is_taken(places: [Int]) {
  require is_lineup(places)
  claim every place in 0..places.size {
    any other in places { other == place }
  }

  pigeonhole_in_range(places, place => place, 0, places.size)
}

// Whether a label and the next are in neighboring places, so that the strand between is short.
pub spec fn is_short_at(places: [Int], label: Int) -> Bool {
  0 <= label < places.size
    and are_neighbors(places[label], places[around(label + 1, places.size)], places.size)
}

pub spec fn has_short(places: [Int]) -> Bool {
  any label in 0..places.size { is_short_at(places, label) }
}

pub spec fn columns_alternate(rows: [Int], a: Int, b: Int) -> Bool {
  size = rows.size
  0 <= a < size
    and 0 <= b < size
    and alternate(rows[a], rows[around(a + 1, size)], rows[b], rows[around(b + 1, size)])
}

pub spec fn rows_alternate(columns: [Int], a: Int, b: Int) -> Bool {
  size = columns.size
  0 <= a < size
    and 0 <= b < size
    and alternate(
      columns[a],
      columns[around(a - 1, size)],
      columns[b],
      columns[around(b - 1, size)],
    )
}

pub proof fn rows_are_drawn(columns: [Int], rows: [Int], diagram: Diagram) {
  require draws(columns, rows, diagram)
  claim is_lineup(rows)
  claim every label in 0..rows.size {
    diagram.x.positions[rows[label]] == columns[label]
      and diagram.o.positions[rows[label]] == columns[around(label - 1, rows.size)]
  }
}

pub proof fn kinks_are_drawn(columns: [Int], rows: [Int], diagram: Diagram) {
  require draws(columns, rows, diagram)
  claim reach.shows_kink(diagram) == (has_short(columns) or has_short(rows))

  size = rows.size

  prove every line in 0..size {
    reach.is_short(diagram, :column, line) == is_short_at(rows, label_at(columns, line))
  }

  prove every line in 0..size {
    reach.is_short(diagram, :row, line)
      == is_short_at(columns, around(label_at(rows, line) - 1, size))
  }
}

pub proof fn shift_is_drawn(
  columns: [Int],
  rows: [Int],
  from: Diagram,
  to: Diagram,
  right: Int,
  down: Int,
) {
  require draws(columns, rows, from), reach.is_shift_by(from, to, right, down)
  claim draws(shifted(columns, right), shifted(rows, down), to)
}

pub proof fn turn_is_drawn(columns: [Int], rows: [Int], diagram: Diagram, turn: Int) {
  require draws(columns, rows, diagram), 0 <= turn <= rows.size
  claim draws(turned(columns, turn), turned(rows, turn), diagram)
}

pub proof fn column_swap_is_drawn(
  columns: [Int],
  rows: [Int],
  from: Diagram,
  to: Diagram,
  line: Int,
) {
  require draws(columns, rows, from), reach.is_swap_of(from, to, :column, line)
  claim draws(with_swap(columns, line), rows, to)
  claim reach.may_swap(from, :column, line) == not columns_alternate(
    rows,
    label_at(columns, line),
    label_at(columns, around(line + 1, rows.size)),
  )
}

pub proof fn row_swap_is_drawn(columns: [Int], rows: [Int], from: Diagram, to: Diagram, line: Int) {
  require draws(columns, rows, from), reach.is_swap_of(from, to, :row, line)
  claim draws(columns, with_swap(rows, line), to)
  claim reach.may_swap(from, :row, line) == not rows_alternate(
    columns,
    label_at(rows, line),
    label_at(rows, around(line + 1, rows.size)),
  )

  rows_are_drawn(columns, rows, from)
  reach.swap_from_across(from, to, :row, line)
}

pub spec fn differ_by_shift(a: [Int], b: [Int]) -> Bool {
  a.size == b.size and every label in 0..a.size {
    around(a[label] - a[0], a.size) == around(b[label] - b[0], a.size)
  }
}

pub proof fn shift_is_even(a: [Int], b: [Int]) {
  require is_lineup(a), is_lineup(b), differ_by_shift(a, b), a.size > 0
  claim every label in 0..a.size {
    b[label] == around(a[label] + around(b[0] - a[0], a.size), a.size)
  }
}

pub proof fn shift_keeps_walls(a: [Int], b: [Int]) {
  require is_lineup(a), is_lineup(b), differ_by_shift(a, b), a.size > 0
  claim every i in 0..a.size {
    every j in 0..a.size { columns_alternate(a, i, j) == columns_alternate(b, i, j) }
  }

  claim has_short(a) == has_short(b)

  size = a.size
  shift_is_even(a, b)

  prove every label in 0..size { is_short_at(a, label) == is_short_at(b, label) }
}

pub proof fn turn_keeps_shift(a: [Int], b: [Int], turn: Int) {
  require is_lineup(a), is_lineup(b), differ_by_shift(a, b), 0 <= turn < a.size
  claim differ_by_shift(turned(a, turn), turned(b, turn))

  shift_is_even(a, b)
}

// The distance from a label to the next.
pub spec fn step(places: [Int], label: Int) -> Int {
  require 0 <= label < places.size

  around(places[around(label + 1, places.size)] - places[label], places.size)
}

pub proof fn same_steps_are_a_shift(a: [Int], b: [Int]) {
  require is_lineup(a), is_lineup(b), a.size == b.size
  require every label in 0..a.size { step(a, label) == step(b, label) }
  claim differ_by_shift(a, b)

  prove every label in 0..a.size {
    around(a[label] - a[0], a.size) == around(b[label] - b[0], a.size)
  }
}

// Whether column i ends on row b, and column j on row d.
pub spec fn end_on(i: Int, j: Int, b: Int, d: Int, size: Int) -> Bool {
  (i == b or i == around(b - 1, size)) and (j == d or j == around(d - 1, size))
}

// A swap of rows b and d puts up or takes down the wall between two columns that end on them,
// unless those are joined. It changes no other.
pub proof fn row_swap_toggles_walls(rows: [Int], b: Int, d: Int) {
  require is_lineup(rows), rows.size >= 5, 0 <= b < rows.size, 0 <= d < rows.size
  require rows[d] == around(rows[b] + 1, rows.size), not are_neighbors(b, d, rows.size)
  claim is_lineup(with_swap(rows, rows[b]))
  claim every i in 0..rows.size {
    every j in 0..rows.size {
      (columns_alternate(with_swap(rows, rows[b]), i, j) != columns_alternate(rows, i, j))
        == ((end_on(i, j, b, d, rows.size) or end_on(j, i, b, d, rows.size))
          and not are_neighbors(i, j, rows.size))
    }
  }

  size = rows.size
  prove every i in 0..size {
    every j in 0..size {
      (columns_alternate(with_swap(rows, rows[b]), i, j) != columns_alternate(rows, i, j))
        == ((end_on(i, j, b, d, size) or end_on(j, i, b, d, size))
          and not are_neighbors(i, j, size))
    }
  }
}

// Whether a turn of the labels changes nothing but the shift.
pub spec fn is_period(places: [Int], turn: Int) -> Bool {
  0 <= turn <= places.size and differ_by_shift(places, turned(places, turn))
}

pub proof fn even_shift_differs(a: [Int], b: [Int], distance: Int) {
  require is_lineup(a), a.size == b.size, 0 <= distance < a.size
  require every label in 0..a.size { b[label] == around(a[label] + distance, a.size) }
  claim differ_by_shift(a, b)
}

pub proof fn swap_keeps_lineup(places: [Int], line: Int) {
  require is_lineup(places), 0 <= line < places.size
  claim is_lineup(with_swap(places, line)) and with_swap(with_swap(places, line), line) == places
}

// A swap only gives a new neighbor to the lines on each side of it.
pub proof fn swap_shortens_two_strands(places: [Int], line: Int) {
  spec size = places.size

  require is_lineup(places), size >= 5, 0 <= line < size, not has_short(places)
  require not are_neighbors(
    label_at(places, around(line - 1, size)),
    label_at(places, around(line + 1, size)),
    size,
  )
  require not are_neighbors(label_at(places, line), label_at(places, around(line + 2, size)), size)

  claim not has_short(with_swap(places, line))

  prove every label in 0..size { not is_short_at(with_swap(places, line), label) } by {
    prove not is_short_at(places, label)
  }
}

pub proof fn shifted_tours_are_shifts(
  columns: [Int],
  rows: [Int],
  from: Diagram,
  to_columns: [Int],
  to_rows: [Int],
  to: Diagram,
) {
  require draws(columns, rows, from), draws(to_columns, to_rows, to)
  require differ_by_shift(columns, to_columns), differ_by_shift(rows, to_rows)
  claim reach.is_shift(from, to)

  size = rows.size
  (right, down) = (around(to_columns[0] - columns[0], size), around(to_rows[0] - rows[0], size))
  prove every column in 0..size {
    to.x.values[around(column + right, size)] == around(from.x.values[column] + down, size)
      and to.o.values[around(column + right, size)] == around(from.o.values[column] + down, size)
  } by {
    prove to_columns[label_at(columns, column)] == around(column + right, size)
  }

  prove reach.is_shift_by(from, to, right, down)
}
