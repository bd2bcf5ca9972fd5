// Lemmas about walls.
part of family

pub proof fn kin_are_in_reach(layout: Layout, reach: Bounds, size: Side, member: Layout) {
  require layout.is_sound(), layout.size() == size, is_reach(reach, size, layout)
  require member.is_sound(), member.is_kin(layout)
  claim bounds.is_met(reach, size, member)

  layouts.kin_are_alike(member, layout)
  layouts.laps_are_few(member)
  prove every i in 0..size {
    every j in 0..size { member.ahead(i, j) <= wall(layout, i, j) }
  }
}

proof fn meeting_walls_is_in_reach(layout: Layout, reach: Bounds, size: Side, other: Layout) {
  require is_reach(reach, size, layout), other.size() == size
  require every i in 0..size {
    every j in 0..size { other.ahead(i, j) <= wall(layout, i, j) }
  }

  claim bounds.is_met(reach, size, other)
}

// If they were neighbors they could swap, since no wall is between them, and that takes leeway.
proof fn joined_columns_stay_apart(
  layout: Layout,
  reach: Bounds,
  size: Side,
  member: Layout,
  a: Int,
  b: Int,
) {
  require layout.is_sound(), layout.size() == size, is_reach(reach, size, layout)
  require member.is_sound(), member.is_kin(layout), is_lineup(member.places)
  require 0 <= a < size, 0 <= b < size, are_neighbors(a, b, size), leeway(reach, a, b) == 1
  claim member.places[b] != around(member.places[a] + 1, size)

  if member.places[b] == around(member.places[a] + 1, size) {
    passed = member.with_swap(member.places[a])
    kin_are_in_reach(layout, reach, size, member)
    layouts.kin_are_alike(member, layout)
    layouts.laps_are_few(member)
    layouts.swap_moves_one_pair(member, a, b)
    prove every i in 0..size {
      every j in 0..size { passed.ahead(i, j) <= wall(layout, i, j) }
    }

    meeting_walls_is_in_reach(layout, reach, size, passed)
  }
}

// Walls leave no choice of how far apart two columns are, and nor does the winding.
pub proof fn match_is_covered(
  rows: [Int],
  walls: Bounds,
  size: Side,
  stored: Layout,
  turn: Int,
  new: Layout,
) {
  require stored.is_sound(),
    stored.size() == size,
    0 <= turn < size,
    is_match(rows, walls, size, stored.turned(turn))
  require new.is_sound(), tour.differ_by_shift(new.rows, rows), are_walls(walls, size, new)
  require new.winding() == stored.winding()
  claim stored.covers(new)

  turned = stored.turned(turn)
  layouts.turn_is_sound(stored, turn)
  layouts.laps_are_few(new)
  prove are_small(walls, size)
  tour.shift_keeps_walls(new.rows, turned.rows)
  prove every i in 0..size {
    every j in 0..size {
      if new.keeps_apart(i, j) { new.ahead(i, j) == turned.ahead(i, j) }
    }
  } by {
    prove new.keeps_apart(j, i) and turned.keeps_apart(i, j)
    prove new.ahead(i, j) + new.ahead(j, i) == 1 and turned.ahead(i, j) + turned.ahead(j, i) == 1
    prove turned.ahead(i, j) <= wall(new, i, j) and turned.ahead(j, i) <= wall(new, j, i)
  }

  layouts.turn_is_covered(stored, turn, new)
}
