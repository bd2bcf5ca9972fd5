// Lemmas about walls.
part of family

pub proof fn kin_are_in_reach(layout: Layout, reach: Bounds, size: Side, member: Layout) {
  require layout.is_sound(), layout.size() == size, is_reach(reach, size, layout)
  require member.is_sound(), member.is_kin(layout)
  claim bounds.is_met(reach, size, member)

  layouts.kin_are_alike(member, layout)
  layouts.laps_are_few(member)
  prove every i in 0..size {
    every j in 0..size { member.ahead(i, j) <= wall(layout, i, j) }
  }
}

proof fn meeting_walls_is_in_reach(layout: Layout, reach: Bounds, size: Side, other: Layout) {
  require is_reach(reach, size, layout), other.size() == size
  require every i in 0..size {
    every j in 0..size { other.ahead(i, j) <= wall(layout, i, j) }
  }

  claim bounds.is_met(reach, size, other)
}

// If they were neighbors they could swap, since no wall is between them, and that takes leeway.
proof fn joined_columns_stay_apart(
  layout: Layout,
  reach: Bounds,
  size: Side,
  member: Layout,
  a: Int,
  b: Int,
) {
  require layout.is_sound(), layout.size() == size, is_reach(reach, size, layout)
  require member.is_sound(), member.is_kin(layout), is_lineup(member.places)
  require 0 <= a < size, 0 <= b < size, are_neighbors(a, b, size), leeway(reach, a, b) == 1
  claim member.places[b] != around(member.places[a] + 1, size)

  if member.places[b] == around(member.places[a] + 1, size) {
    passed = member.with_swap(member.places[a])
    kin_are_in_reach(layout, reach, size, member)
    layouts.kin_are_alike(member, layout)
    layouts.laps_are_few(member)
    layouts.swap_moves_one_pair(member, a, b)
    prove not columns_alternate(layout.rows, a, b) and not columns_alternate(layout.rows, b, a)
    prove every i in 0..size {
      every j in 0..size { passed.ahead(i, j) <= wall(layout, i, j) }
    }

    meeting_walls_is_in_reach(layout, reach, size, passed)
    prove passed.ahead(b, a) <= reach[b][a] and member.ahead(a, b) <= reach[a][b]
  }
}
