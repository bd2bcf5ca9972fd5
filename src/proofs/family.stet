// What a family's walls are, why they miss no kink, and why a match is the same family.
part of family

pub spec fn numbers(lanes: Lanes<i8>, size: Side) -> [Int] {
  opaque

  claim result.size == size and every i in 0..size { result[i] == lanes[i] }

  range_list(0, size).map(i => Int(lanes[i]))
}

pub spec fn Family.layout(self, size: Side) -> Layout {
  Layout {
    rows: numbers(@rows, size),
    laps: numbers(@columns.laps, size),
    places: numbers(@columns.places, size),
  }
}

// The laps are small enough that their differences fit in a byte.
pub spec fn Family.is_sound(self, size: Side) -> Bool {
  @layout(size).is_sound() and every i in 0..size { -64 < @columns.laps[i] < 64 }
}

pub spec fn wall(layout: Layout, i: Int, j: Int) -> Int {
  if i == j {
    0
  } else if columns_alternate(layout.rows, i, j) {
    layout.ahead(i, j)
  } else {
    bounds.loose
  }
}

pub spec fn are_walls(walls: Bounds, size: Side, layout: Layout) -> Bool {
  every i in 0..size {
    every j in 0..size { walls[i][j] == wall(layout, i, j) }
  }
}

// Whether the bounds are as tight as a family's walls, and follow from them.
pub spec fn are_implied(implied: Bounds, size: Side, layout: Layout) -> Bool {
  any walls: Bounds {
    are_walls(walls, size, layout) and bounds.tightens(walls, implied, size)
  }
}

// No two joined rows are neighbors, and no two joined columns have room to pass each other.
pub spec fn is_kinkless(layout: Layout, implied: Bounds, size: Side) -> Bool {
  not has_short(layout.rows) and every i in 0..size { leeway(implied, i, around(i + 1, size)) == 1 }
}

// Then none of the family's members has a kink.
pub proof fn no_kink_is_missed(layout: Layout, implied: Bounds, size: Side, diagram: Diagram) {
  require layout.is_sound(),
    layout.size() == size,
    are_implied(implied, size, layout),
    is_kinkless(layout, implied, size)
  require layout.holds(diagram)
  claim not shows_kink(diagram)

  prove every member: Layout {
    if layout.has_member(member, diagram) { not shows_kink(diagram) }
  } by {
    tour.kinks_are_drawn(member.places, member.rows, diagram)
    tour.shift_keeps_walls(member.rows, layout.rows)
    prove every i in 0..size { not tour.is_short_at(member.places, i) } by {
      joined_columns_stay_apart(layout, implied, size, member, i, around(i + 1, size))
      joined_columns_stay_apart(layout, implied, size, member, around(i + 1, size), i)
    }
  }
}

// Whether a layout has these rows, and keeps within these walls.
pub spec fn is_match(rows: [Int], walls: Bounds, size: Side, layout: Layout) -> Bool {
  tour.differ_by_shift(rows, layout.rows)
    and if are_small(walls, size) { bounds.is_met(walls, size, layout) }
}

pub spec fn are_small(walls: Bounds, size: Side) -> Bool {
  every i in 0..size {
    every j in 0..size { -64 < walls[i][j] < 64 }
  }
}

pub proof fn kin_meet_implied(layout: Layout, implied: Bounds, size: Side, member: Layout) {
  require layout.is_sound(), layout.size() == size, are_implied(implied, size, layout)
  require member.is_sound(), member.is_kin(layout)
  claim bounds.is_met(implied, size, member)

  layouts.kin_are_alike(member, layout)
  layouts.laps_are_few(member)
  prove every i in 0..size {
    every j in 0..size { member.ahead(i, j) <= wall(layout, i, j) }
  }
}

proof fn meeting_walls_meets_implied(layout: Layout, implied: Bounds, size: Side, other: Layout) {
  require are_implied(implied, size, layout), other.size() == size
  require every i in 0..size {
    every j in 0..size { other.ahead(i, j) <= wall(layout, i, j) }
  }

  claim bounds.is_met(implied, size, other)
}

// If they were neighbors they could swap, since no wall is between them, and that takes leeway.
proof fn joined_columns_stay_apart(
  layout: Layout,
  implied: Bounds,
  size: Side,
  member: Layout,
  a: Int,
  b: Int,
) {
  require layout.is_sound(), layout.size() == size, are_implied(implied, size, layout)
  require member.is_sound(), member.is_kin(layout), is_lineup(member.places)
  require 0 <= a < size, 0 <= b < size, are_neighbors(a, b, size), leeway(implied, a, b) == 1
  claim member.places[b] != around(member.places[a] + 1, size)

  if member.places[b] == around(member.places[a] + 1, size) {
    passed = member.with_swap(member.places[a])
    kin_meet_implied(layout, implied, size, member)
    layouts.kin_are_alike(member, layout)
    layouts.laps_are_few(member)
    layouts.swap_moves_one_pair(member, a, b)
    prove every i in 0..size {
      every j in 0..size { passed.ahead(i, j) <= wall(layout, i, j) }
    }

    meeting_walls_meets_implied(layout, implied, size, passed)
  }
}

// Walls leave no choice of how far apart two columns are, and nor does the winding.
pub proof fn match_is_covered(
  rows: [Int],
  walls: Bounds,
  size: Side,
  stored: Layout,
  turn: Int,
  new: Layout,
) {
  require stored.is_sound(),
    stored.size() == size,
    0 <= turn < size,
    is_match(rows, walls, size, stored.turned(turn))
  require new.is_sound(), tour.differ_by_shift(new.rows, rows), are_walls(walls, size, new)
  require new.winding() == stored.winding()
  claim stored.covers(new)

  turned = stored.turned(turn)
  layouts.turn_is_sound(stored, turn)
  layouts.laps_are_few(new)
  prove are_small(walls, size)
  tour.shift_keeps_walls(new.rows, turned.rows)
  prove every i in 0..size {
    every j in 0..size {
      if new.keeps_apart(i, j) { new.ahead(i, j) == turned.ahead(i, j) }
    }
  } by {
    prove new.keeps_apart(j, i) and turned.keeps_apart(i, j)
    prove new.ahead(i, j) + new.ahead(j, i) == 1 and turned.ahead(i, j) + turned.ahead(j, i) == 1
    prove turned.ahead(i, j) <= wall(new, i, j) and turned.ahead(j, i) <= wall(new, j, i)
  }

  layouts.turn_is_covered(stored, turn, new)
}
