// Why a search that takes no shortcuts, and ends with nothing waiting, has seen every diagram
// within reach.
part of quick_search

spec fn Tables.extend(self, earlier: Tables) -> Bool {
  @size == earlier.size
    and earlier.columns.is_prefix_of(@columns)
    and earlier.rows.is_prefix_of(@rows)
}

// Where the X and the O of a line are, in a pair's own grid.
spec fn Tables.ends(self, pair: Pair, axis: Axis, line: Int) -> (Int, Int) {
  if not (@are_sound() and @have(pair) and 0 <= line < @size) { return (0, 0) }
  (columns, rows) = (@columns[pair.columns], turned(@rows[pair.rows], pair.twist))
  proof turns_add(@rows[pair.rows], pair.twist, 0)
  if axis is :column {
    label = tour.label_at(columns, line)
    (rows[label], rows[around(label + 1, @size)])
  } else {
    label = tour.label_at(rows, line)
    (columns[label], columns[around(label - 1, @size)])
  }
}

spec fn Tables.allow(self, pair: Pair, axis: Axis, line: Int) -> Bool {
  ((a, b), (c, d)) = (@ends(pair, axis, line), @ends(pair, axis, around(line + 1, @size)))
  not reach.alternate(a, b, c, d)
}

spec fn Tables.is_among(self, keys: [u64], diagram: Diagram) -> Bool {
  any key in keys { @is_pair_of(Pair.of(key), diagram) }
}

// The swap doesn't lead out of `keys`.
spec fn Tables.is_tried(self, pair: Pair, axis: Axis, line: Int, keys: [u64]) -> Bool {
  opaque
  @have(pair) and every diagram: Diagram {
    if @is_swapped_pair_of(pair, axis, line, diagram) { @is_among(keys, diagram) }
  }
}

// Nor does any swap of the pair's diagram, however it's shifted.
spec fn Tables.is_explored(self, pair: Pair, keys: [u64]) -> Bool {
  opaque
  @have(pair) and every from: Diagram {
    every to: Diagram {
      if @is_pair_of(pair, from) and reach.is_swap(from, to) { @is_among(keys, to) }
    }
  }
}

spec fn Search.has_seen(self, key: u64) -> Bool { @seen.key_list().has([key]) }

// The keys that have been seen, or are listed to be stored.
spec fn Search.known(self) -> [u64] {
  opaque

  claim every key in result {
    @has_seen(key) or any neighbor in @neighbors { neighbor.key == key }
  }

  claim every key: u64 {
    if @has_seen(key) { result.has(key) }
  }

  claim every neighbor in @neighbors { result.has(neighbor.key) }

  firsts(@seen.key_list()) + @neighbors.map(neighbor => neighbor.key)
}

spec fn firsts(keys: [[u64]]) -> [u64] {
  claim every key in result { keys.has([key]) }
  claim every key: u64 {
    if keys.has([key]) { result.has(key) }
  }

  last = keys.last() else return []
  firsts(keys[..keys.size - 1]) + if last.size == 1 { last } else { [] }
}

// It has more lineups and more neighbors listed, but is otherwise where it was.
spec fn Search.has_listed_since(self, earlier: Search) -> Bool {
  @extends(earlier) and @seen == earlier.seen and earlier.neighbors.is_prefix_of(@neighbors)
}

spec fn Search.is_untraced(self) -> Bool {
  every neighbor in @neighbors { neighbor.trace == 0 }
}

spec fn Search.has_met_kink(self) -> Bool {
  any next in @expansions { next.has_kink }
}

// Nothing is left on the stack of neighbors once the last expansion has been taken.
spec fn Search.stacks_agree(self) -> Bool {
  if @expansions.is_empty() { @neighbors.is_empty() } else { @expansions[0].start == 0 }
}

// Every diagram that's been seen is waiting or has been explored, unless a kink is about to be
// found.
spec fn Search.is_on_track(self) -> Bool {
  @is_untraced()
    and (@has_met_kink() or every key: u64 {
      if @has_seen(key) {
        @waiting.has(key) or @tables().is_explored(Pair.of(key), @known())
      }
    })
}

spec fn Search.is_from(self, start: Diagram) -> Bool { @tables().is_among(@known(), start) }

proof fn growth_does_no_harm(tables: Tables, keys: [u64], later: Tables, more: [u64]) {
  require later.extend(tables), every key in keys { more.has(key) }
  claim every diagram: Diagram {
    if tables.is_among(keys, diagram) { later.is_among(more, diagram) }
  }

  claim every pair: Pair {
    if tables.is_explored(pair, keys) { later.is_explored(pair, more) }
  }

  claim every pair: Pair {
    every axis: Axis {
      every line in 0..tables.size {
        if tables.is_tried(pair, axis, line, keys) { later.is_tried(pair, axis, line, more) }
      }
    }
  }
}

proof fn listing_does_no_harm(earlier: Search, later: Search) {
  require later.has_listed_since(earlier)
  claim every diagram: Diagram {
    if earlier.is_from(diagram) { later.is_from(diagram) }
  }

  claim every pair: Pair {
    if earlier.tables().is_explored(pair, earlier.known()) {
      later.tables().is_explored(pair, later.known())
    }
  }

  claim every pair: Pair {
    every axis: Axis {
      every line in 0..earlier.size {
        if earlier.tables().is_tried(pair, axis, line, earlier.known()) {
          later.tables().is_tried(pair, axis, line, later.known())
        }
      }
    }
  }
}

proof fn ends_are_kept(tables: Tables, later: Tables, pair: Pair, axis: Axis) {
  require later.extend(tables), tables.are_sound(), later.are_sound(), tables.have(pair)
  claim every line in 0..tables.size {
    later.allow(pair, axis, line) == tables.allow(pair, axis, line)
  }
}

// Two neighboring lines that shared an end would be a kink.
proof fn ends_differ(tables: Tables, pair: Pair, axis: Axis, line: Int) {
  require tables.are_sound(), tables.have(pair), 0 <= line < tables.size

  spec own = tables.ends(pair, axis, line)
  spec next = tables.ends(pair, axis, around(line + 1, tables.size))
  claim own.0 != next.0 and own.0 != next.1 and own.1 != next.0 and own.1 != next.1

  (columns, rows) = (tables.columns[pair.columns], turned(tables.rows[pair.rows], pair.twist))
  turns_add(tables.rows[pair.rows], pair.twist, 0)
  turn_keeps_kinks_away(tables.rows[pair.rows], pair.twist)
  places = if axis is :column { columns } else { rows }
  (a, b) = (tour.label_at(places, line), tour.label_at(places, around(line + 1, tables.size)))
  prove a != b and not reach.are_neighbors(a, b, tables.size)
}

proof fn turn_keeps_kinks_away(places: [Int], turn: Int) {
  require 0 <= turn < places.size, not has_short(places)
  claim not has_short(turned(places, turn))
}

proof fn swap_follows_shift(own: [Int], places: [Int], line: Int) {
  spec size = own.size
  spec moved = around(line + around(places[0] - own[0], size), size)

  require is_lineup(own), is_lineup(places), differ_by_shift(own, places), 0 <= line < size

  claim is_lineup(with_swap(places, moved))
    and differ_by_shift(with_swap(own, line), with_swap(places, moved))
  claim tour.label_at(places, moved) == tour.label_at(own, line)
  claim tour.label_at(places, around(moved + 1, size)) == tour.label_at(own, around(line + 1, size))

  tour.even_shift_differs(
    with_swap(own, line),
    with_swap(places, moved),
    around(places[0] - own[0], size),
  )
}

proof fn tried_is_explored(tables: Tables, pair: Pair, keys: [u64]) {
  require tables.are_sound(), tables.have(pair)
  require every axis: Axis {
    every line in 0..tables.size {
      if tables.allow(pair, axis, line) { tables.is_tried(pair, axis, line, keys) }
    }
  }

  claim tables.is_explored(pair, keys)

  size = tables.size
  (columns, rows) = (tables.columns[pair.columns], turned(tables.rows[pair.rows], pair.twist))
  turns_add(tables.rows[pair.rows], pair.twist, 0)
  prove every from: Diagram {
    every own: Places {
      every to: Diagram {
        every axis: Axis {
          every line in 0..reach.side(from) {
            if draws(own.columns, own.rows, from)
                and differ_by_shift(own.columns, columns)
                and differ_by_shift(own.rows, rows)
                and reach.may_swap(from, axis, line)
                and reach.is_swap_of(from, to, axis, line) {
              tables.is_among(keys, to)
            }
          }
        }
      }
    }
  } by {
    tour.rows_are_drawn(own.columns, own.rows, from)
    if axis is :column {
      moved = around(line + around(columns[0] - own.columns[0], size), size)
      next = Places { columns: with_swap(own.columns, line), rows: own.rows }
      tour.column_swap_is_drawn(own.columns, own.rows, from, to, line)
      swap_follows_shift(own.columns, columns, line)
      tour.shift_keeps_walls(own.rows, rows)
      prove not tour.columns_alternate(
        rows,
        tour.label_at(columns, moved),
        tour.label_at(columns, around(moved + 1, size)),
      )
      prove tables.allow(pair, axis, moved)
      prove draws(next.columns, next.rows, to)
      prove tables.is_swapped_pair_of(pair, axis, moved, to)
        and tables.is_tried(pair, axis, moved, keys)
    } else {
      moved = around(line + around(rows[0] - own.rows[0], size), size)
      next = Places { columns: own.columns, rows: with_swap(own.rows, line) }
      tour.row_swap_is_drawn(own.columns, own.rows, from, to, line)
      swap_follows_shift(own.rows, rows, line)
      tour.shift_keeps_walls(own.columns, columns)
      (b, d) = (tour.label_at(rows, moved), tour.label_at(rows, around(moved + 1, size)))
      prove not tour.columns_alternate(own.columns, around(b - 1, size), around(d - 1, size))
      prove not tour.columns_alternate(columns, around(b - 1, size), around(d - 1, size))
      prove tables.allow(pair, axis, moved)
      prove draws(next.columns, next.rows, to)
      prove turned(with_swap(tables.rows[pair.rows], moved), pair.twist) == with_swap(rows, moved)
      prove tables.is_swapped_pair_of(pair, axis, moved, to)
        and tables.is_tried(pair, axis, moved, keys)
    }
  }
}

proof fn pair_is_trap(tables: Tables, pair: Pair, from: Diagram, to: Diagram) {
  require tables.are_sound(), tables.is_pair_of(pair, from)
  claim not reach.shows_kink(from)
  claim if reach.is_shift(from, to) { tables.is_pair_of(pair, to) }

  (columns, rows) = (tables.columns[pair.columns], turned(tables.rows[pair.rows], pair.twist))
  turn_keeps_kinks_away(tables.rows[pair.rows], pair.twist)
  prove every own: Places {
    if draws(own.columns, own.rows, from)
        and differ_by_shift(own.columns, columns)
        and differ_by_shift(own.rows, rows) {
      not reach.shows_kink(from) and if reach.is_shift(from, to) { is_tour_of(columns, rows, to) }
    }
  } by {
    tour.kinks_are_drawn(own.columns, own.rows, from)
    tour.shift_keeps_walls(own.columns, columns)
    tour.shift_keeps_walls(own.rows, rows)
    prove every right in 0..reach.side(from) {
      every down in 0..reach.side(from) {
        if reach.is_shift_by(from, to, right, down) { is_tour_of(columns, rows, to) }
      }
    } by {
      next = Places {
        columns: tour.shifted(own.columns, right),
        rows: tour.shifted(own.rows, down),
      }

      tour.shift_is_drawn(own.columns, own.rows, from, to, right, down)
      tour.even_shift_differs(own.columns, next.columns, right)
      tour.even_shift_differs(own.rows, next.rows, down)
    }
  }
}

proof fn explored_is_stuck(tables: Tables, keys: [u64]) {
  require tables.are_sound(), every key in keys { tables.is_explored(Pair.of(key), keys) }
  claim every start: Diagram {
    if tables.is_among(keys, start) { reach.is_stuck(start) }
  }

  prove every key in keys {
    every from: Diagram {
      if tables.is_pair_of(Pair.of(key), from) { not reach.shows_kink(from) }
    }
  } by {
    pair_is_trap(tables, Pair.of(key), from, from)
  }

  prove every key in keys {
    every from: Diagram {
      every to: Diagram {
        if tables.is_pair_of(Pair.of(key), from) and reach.is_shift(from, to) {
          tables.is_among(keys, to)
        }
      }
    }
  } by {
    pair_is_trap(tables, Pair.of(key), from, to)
  }

  prove every start: Diagram {
    if tables.is_among(keys, start) { reach.is_stuck(start) }
  } by {
    reach.trapped_is_stuck(start, diagram => tables.is_among(keys, diagram))
  }
}

// The search has taken no shortcuts, and will go on for as long as any diagram is waiting.
spec fn Search.is_thorough(self) -> Bool {
  not @takes_shortcuts
    and @is_on_track()
    and @stacks_agree()
    and (@waiting.size == 0 or not @expansions.is_empty())
}

spec fn Search.has_come_from(self, earlier: Search) -> Bool {
  every start: Diagram {
    if earlier.is_from(start) { @is_from(start) }
  }
}

// It has expanded the first `count` of the open pairs.
spec fn Search.has_expanded(self, earlier: Search, count: Int) -> Bool {
  0 <= count <= @opens.size
    and @has_listed_since(earlier)
    and (if earlier.is_untraced() { @is_untraced() })
    and earlier.expansions.is_prefix_of(@expansions)
    and @expansions.size == earlier.expansions.size + count
    and (if count > 0 {
      @expansions[earlier.expansions.size].start == earlier.neighbors.size
    } else {
      @neighbors.size == earlier.neighbors.size
    })
    and (@has_met_kink()
      or every index in 0..count { @tables().is_explored(@opens[index].pair, @known()) })
}

spec fn Search.has_ends(self, pair: Pair, axis: Axis) -> Bool {
  every line in 0..=@size {
    (@x_ends[line], @o_ends[line]) == @tables().ends(pair, axis, around(line, @size))
  }
}

spec fn Search.passes(self, line: Int) -> Bool {
  0 <= line < @size and can_pass(@x_ends[line], @o_ends[line], @x_ends[line + 1], @o_ends[line + 1])
}

// The ends of each line, in terms of what the two tables have written out.
proof fn ends_are_written(search: Search, open: Open, axis: Axis) {
  require search.is_open(open)

  spec size = search.size
  claim search.columns.is_written(open.columns, search.columns.all()[open.pair.columns])
  claim search.rows.is_written(open.rows, search.rows.all()[open.pair.rows])
  claim every line in 0..size {
    search.columns.labels[open.columns + line] < size
      and search.rows.labels[open.rows + line] < size
  }

  claim if axis is :column {
    every line in 0..size {
      x = around(search.columns.labels[open.columns + line] + open.pair.twist, size)
      search.tables().ends(open.pair, axis, line)
        == (
          Int(search.rows.places[open.rows + x]),
          Int(search.rows.places[open.rows + around(x + 1, size)]),
        )
    }
  } else {
    every line in 0..size {
      x = around(search.rows.labels[open.rows + line] - open.pair.twist, size)
      search.tables().ends(open.pair, axis, line)
        == (
          Int(search.columns.places[open.columns + x]),
          Int(search.columns.places[open.columns + around(x - 1, size)]),
        )
    }
  }

  (rows, twist) = (search.rows.all()[open.pair.rows], open.pair.twist)
  search.columns.labels_are_written(open.pair.columns, open.columns)
  search.rows.labels_are_written(open.pair.rows, open.rows)
  turns_add(rows, twist, 0)
}

proof fn finished_is_stuck(search: Search) {
  require search.is_thorough(), search.expansions.is_empty()
  claim every start: Diagram {
    if search.is_from(start) { reach.is_stuck(start) }
  }

  explored_is_stuck(search.tables(), search.known())
}
