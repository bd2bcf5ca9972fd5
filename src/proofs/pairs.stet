// Which diagrams a pair of lineups stands for, and where its swaps lead.
part of quick_search

// Whether the two lineups are a tour of the diagram, or of one of its shifts.
spec fn is_tour_of(columns: [Int], rows: [Int], diagram: Diagram) -> Bool {
  opaque
  is_lineup(columns) and is_lineup(rows) and any own: Places {
    draws(own.columns, own.rows, diagram)
      and differ_by_shift(own.columns, columns)
      and differ_by_shift(own.rows, rows)
  }
}

spec data Places { columns: List<Int>, rows: List<Int> }

spec fn stands_for(columns: [Int], rows: [Int], twist: Int, diagram: Diagram) -> Bool {
  0 <= twist < rows.size and is_tour_of(columns, turned(rows, twist), diagram)
}

proof fn turns_add(places: [Int], first: Int, second: Int) {
  require is_lineup(places), 0 <= first <= places.size, 0 <= second < places.size
  claim turned(turned(places, first), second) == turned(places, around(first + second, places.size))
  claim is_lineup(turned(places, first))
}

proof fn turn_keeps_tour(columns: [Int], rows: [Int], diagram: Diagram, turn: Int) {
  require is_tour_of(columns, rows, diagram), 0 <= turn < columns.size
  claim is_tour_of(turned(columns, turn), turned(rows, turn), diagram)

  prove every own: Places {
    if draws(own.columns, own.rows, diagram)
        and differ_by_shift(own.columns, columns)
        and differ_by_shift(own.rows, rows) {
      is_tour_of(turned(columns, turn), turned(rows, turn), diagram)
    }
  } by {
    tour.rows_are_drawn(own.columns, own.rows, diagram)
    tour.turn_is_drawn(own.columns, own.rows, diagram, turn)
    tour.turn_keeps_shift(own.columns, columns, turn)
  }
}

// The columns' labels can be turned, if the twist makes up for it.
proof fn columns_turn(
  columns: [Int],
  stored: [Int],
  rows: [Int],
  twist: Int,
  turn: Int,
  diagram: Diagram,
) {
  require is_lineup(stored),
    is_lineup(rows),
    0 <= turn <= stored.size,
    differ_by_shift(columns, turned(stored, turn))
  require stands_for(columns, rows, twist, diagram)
  claim stands_for(stored, rows, around(twist - turn, rows.size), diagram)

  size = rows.size
  back = around(size - turn, size)
  turns_add(stored, turn, back)
  turns_add(rows, twist, back)
  turn_keeps_tour(turned(stored, turn), turned(rows, twist), diagram, back)
}

proof fn rows_turn(
  columns: [Int],
  rows: [Int],
  stored: [Int],
  twist: Int,
  turn: Int,
  diagram: Diagram,
) {
  require is_lineup(stored),
    is_lineup(rows),
    0 <= turn <= stored.size,
    differ_by_shift(rows, turned(stored, turn))
  require stands_for(columns, rows, twist, diagram)
  claim stands_for(columns, stored, around(twist + turn, rows.size), diagram)

  turns_add(stored, turn, twist)
  turns_add(stored, around(twist + turn, rows.size), 0)
  tour.turn_keeps_shift(rows, turned(stored, turn), twist)
}

// Whether the diagram's twist can be changed by this amount, in either direction.
spec fn is_slack(columns: [Int], rows: [Int], diagram: Diagram, amount: Int) -> Bool {
  0 <= amount <= rows.size and every twist in 0..rows.size {
    stands_for(columns, rows, twist, diagram)
      == stands_for(columns, rows, around(twist + amount, rows.size), diagram)
  }
}

proof fn period_turns_back(places: [Int], period: Int) {
  require is_lineup(places), is_period(places, period), places.size > 0
  claim is_period(places, places.size - period)

  back = around(places.size - period, places.size)
  tour.turn_keeps_shift(places, turned(places, period), back)
}

proof fn periods_are_slack(
  columns: [Int],
  rows: [Int],
  diagram: Diagram,
  column_period: Int,
  row_period: Int,
) {
  require is_lineup(columns), is_lineup(rows), columns.size == rows.size, rows.size > 0
  require is_period(columns, column_period), is_period(rows, row_period)
  claim is_slack(columns, rows, diagram, column_period)
    and is_slack(columns, rows, diagram, row_period)

  size = rows.size
  period_turns_back(columns, column_period)
  period_turns_back(rows, row_period)
  prove every twist in 0..size {
    stands_for(columns, rows, twist, diagram)
      == stands_for(columns, rows, around(twist + column_period, size), diagram)
  } by {
    more = around(twist + column_period, size)
    if stands_for(columns, rows, twist, diagram) {
      columns_turn(columns, columns, rows, twist, size - column_period, diagram)
    }

    if stands_for(columns, rows, more, diagram) {
      columns_turn(columns, columns, rows, more, column_period, diagram)
    }
  }

  prove every twist in 0..size {
    stands_for(columns, rows, twist, diagram)
      == stands_for(columns, rows, around(twist + row_period, size), diagram)
  } by {
    more = around(twist + row_period, size)
    if stands_for(columns, rows, twist, diagram) {
      rows_turn(columns, rows, rows, twist, row_period, diagram)
    }

    if stands_for(columns, rows, more, diagram) {
      rows_turn(columns, rows, rows, more, size - row_period, diagram)
    }
  }
}

proof fn remainder_is_slack(columns: [Int], rows: [Int], diagram: Diagram, a: Int, b: Int) {
  require is_slack(columns, rows, diagram, a), is_slack(columns, rows, diagram, b), b > 0
  claim is_slack(columns, rows, diagram, a % b)
  decreases a

  if a >= b { remainder_is_slack(columns, rows, diagram, a - b, b) }
}

proof fn gcd_step(a: Int, b: Int) {
  require 0 <= a <= 1 << 16, 0 < b <= 1 << 16
  claim a.gcd(b) == b.gcd(a % b)
}

// This is Euclid's algorithm.
proof fn gcd_is_slack(columns: [Int], rows: [Int], diagram: Diagram, a: Int, b: Int) {
  require is_slack(columns, rows, diagram, a),
    is_slack(columns, rows, diagram, b),
    rows.size <= 1 << 16
  claim is_slack(columns, rows, diagram, a.gcd(b))
  decreases b

  if b > 0 {
    remainder_is_slack(columns, rows, diagram, a, b)
    gcd_step(a, b)
    gcd_is_slack(columns, rows, diagram, b, a % b)
  }
}

proof fn slack_is_taken_up(columns: [Int], rows: [Int], diagram: Diagram, twist: Int, amount: Int) {
  require is_slack(columns, rows, diagram, amount),
    amount > 0,
    stands_for(columns, rows, twist, diagram)
  claim stands_for(columns, rows, twist % amount, diagram)
  decreases twist

  if twist >= amount {
    slack_is_taken_up(columns, rows, diagram, twist - amount, amount)
  }
}

// If the lineups are symmetric, the least twist stands for the same diagram.
proof fn least_twist_does(
  columns: [Int],
  rows: [Int],
  diagram: Diagram,
  twist: Int,
  column_period: Int,
  row_period: Int,
) {
  require is_lineup(columns), is_lineup(rows), columns.size == rows.size, rows.size <= 1 << 16
  require is_period(columns, column_period),
    is_period(rows, row_period),
    stands_for(columns, rows, twist, diagram)
  claim if column_period + row_period > 0 {
    stands_for(columns, rows, twist % column_period.gcd(row_period), diagram)
  }

  periods_are_slack(columns, rows, diagram, column_period, row_period)
  gcd_is_slack(columns, rows, diagram, column_period, row_period)
  if column_period + row_period > 0 {
    slack_is_taken_up(columns, rows, diagram, twist, column_period.gcd(row_period))
  }
}

// The lineups that a search has numbered so far.
spec data Tables { size: Int, columns: List<List<Int>>, rows: List<List<Int>> }

spec fn Search.tables(self) -> Tables {
  Tables { size: @size, columns: @columns.all(), rows: @rows.all() }
}

spec fn Tables.are_sound(self) -> Bool {
  5 <= @size <= lineups.max_size
    and @columns.size <= lineups.max_count
    and @rows.size <= lineups.max_count
    and (every places in @columns {
      places.size == @size and is_lineup(places) and not has_short(places)
    })
    and every places in @rows {
      places.size == @size and is_lineup(places) and not has_short(places)
    }
}

spec fn Tables.have(self, pair: Pair) -> Bool {
  0 <= pair.columns < @columns.size and 0 <= pair.rows < @rows.size and 0 <= pair.twist < @size
}

spec fn Tables.is_pair_of(self, pair: Pair, diagram: Diagram) -> Bool {
  @have(pair) and stands_for(@columns[pair.columns], @rows[pair.rows], pair.twist, diagram)
}

spec fn Tables.fit(self, open: Open) -> Bool {
  @have(open.pair)
    and is_period(@columns[open.pair.columns], open.column_period)
    and is_period(@rows[open.pair.rows], open.row_period)
}

// Whether the diagram is the pair's, once one of its lineups has had a swap.
spec fn Tables.is_swapped_pair_of(
  self,
  pair: Pair,
  axis: Axis,
  line: Int,
  diagram: Diagram,
) -> Bool {
  if not @have(pair) { return false }
  (columns, rows) = (@columns[pair.columns], @rows[pair.rows])
  if axis is :column {
    stands_for(with_swap(columns, line), rows, pair.twist, diagram)
  } else {
    stands_for(columns, with_swap(rows, line), pair.twist, diagram)
  }
}

spec fn Tables.link_leads(self, pair: Pair, axis: Axis, line: Int, link: Link) -> Bool {
  if axis is :column {
    lineups.leads(@columns, pair.columns, line, link)
  } else {
    lineups.leads(@rows, pair.rows, line, link)
  }
}

// No diagram is taken for another.
pub proof fn pairs_tell_diagrams_apart(
  columns: [Int],
  rows: [Int],
  twist: Int,
  a: Diagram,
  b: Diagram,
) {
  require stands_for(columns, rows, twist, a), stands_for(columns, rows, twist, b)
  claim reach.is_shift(a, b)

  prove every first: Places {
    every second: Places {
      if draws(first.columns, first.rows, a)
          and draws(second.columns, second.rows, b)
          and differ_by_shift(first.columns, second.columns)
          and differ_by_shift(first.rows, second.rows) {
        reach.is_shift(a, b)
      }
    }
  } by {
    tour.shifted_tours_are_shifts(first.columns, first.rows, a, second.columns, second.rows, b)
  }
}

spec fn Search.is_open(self, open: Open) -> Bool {
  @tables().fit(open)
    and @columns.is_open(open.pair.columns, open.columns)
    and @rows.is_open(open.pair.rows, open.rows)
}

spec fn Search.extends(self, earlier: Search) -> Bool {
  @size == earlier.size and @columns.extends(earlier.columns) and @rows.extends(earlier.rows)
}

spec fn is_twist_for(result: Int, twist: Int, a: u16, b: Int) -> Bool {
  result == twist or (0 <= b <= 1 << 16 and a + b > 0 and (result == twist % Int(a).gcd(b)))
}

spec fn Open.is_through(self, link: Link, axis: Axis, size: Int, next: Pair) -> Bool {
  if 0 <= @pair.twist < size
      and link.turn < size
      and 0 <= @row_period <= 1 << 16
      and 0 <= @column_period <= 1 << 16 {
    if axis is :column {
      next.columns == link.lineup
        and next.rows == @pair.rows
        and is_twist_for(
          next.twist,
          around(@pair.twist - link.turn, size),
          link.period,
          @row_period,
        )
    } else {
      next.columns == @pair.columns
        and next.rows == link.lineup
        and is_twist_for(
          next.twist,
          around(@pair.twist + link.turn, size),
          link.period,
          @column_period,
        )
    }
  }
}

proof fn link_is_followed(
  tables: Tables,
  open: Open,
  axis: Axis,
  line: Int,
  link: Link,
  next: Pair,
) {
  require tables.are_sound(),
    tables.fit(open),
    0 <= line < tables.size,
    tables.link_leads(open.pair, axis, line, link)
  require link.lineup != lineups.kink, open.is_through(link, axis, tables.size, next)
  claim tables.have(next)
  claim every diagram: Diagram {
    if tables.is_swapped_pair_of(open.pair, axis, line, diagram) {
      tables.is_pair_of(next, diagram)
    }
  }

  (columns, rows, twist) =
    (tables.columns[open.pair.columns], tables.rows[open.pair.rows], open.pair.twist)
  prove every diagram: Diagram {
    if tables.is_swapped_pair_of(open.pair, axis, line, diagram) {
      tables.is_pair_of(next, diagram)
    }
  } by {
    if axis is :column {
      stored = tables.columns[link.lineup]
      columns_turn(with_swap(columns, line), stored, rows, twist, link.turn, diagram)
      least_twist_does(
        stored,
        rows,
        diagram,
        around(twist - link.turn, tables.size),
        link.period,
        open.row_period,
      )
    } else {
      stored = tables.rows[link.lineup]
      rows_turn(columns, with_swap(rows, line), stored, twist, link.turn, diagram)
      least_twist_does(
        columns,
        stored,
        diagram,
        around(twist + link.turn, tables.size),
        open.column_period,
        link.period,
      )
      prove Int(link.period).gcd(open.column_period) == open.column_period.gcd(link.period)
    }
  }
}
