// Why every swap of rows, in every member of a family, goes through one of its doors.
part of family

// Whether the door is for two neighboring rows of this family, and agrees with its walls.
pub spec fn Door.belongs_to(self, layout: Layout) -> Bool {
  (size, b, d) = (layout.size(), Int(@rows[0]), Int(@rows[1]))
  @is_between(b, d, size)
    and layout.rows[d] == around(layout.rows[b] + 1, size)
    and every index in 0..4 {
      if columns_alternate(layout.rows, @first(index), @second(index)) {
        @laps[index] == layout.ahead(@first(index), @second(index))
      }
    }
}

pub spec fn Door.is_between(self, b: Int, d: Int, size: Int) -> Bool {
  5 <= size <= 32
    and 0 <= b < size
    and 0 <= d < size
    and b != d
    and not are_neighbors(b, d, size)
    and @rows[0] == b
    and @firsts[0] == around(b - 1, size)
    and @firsts[1] == b
    and @rows[1] == d
    and @seconds[0] == around(d - 1, size)
    and @seconds[1] == d
}

pub spec fn Door.first(self, index: Int) -> Int {
  if index < 2 { @firsts[0] } else { @firsts[1] }
}

pub spec fn Door.second(self, index: Int) -> Int {
  if index == 0 or index == 2 { @seconds[0] } else { @seconds[1] }
}

// Which of the door's pairs two columns are, or else -1.
spec fn Door.index_of(self, i: Int, j: Int) -> Int {
  if (i != @firsts[0] and i != @firsts[1]) or (j != @seconds[0] and j != @seconds[1]) { return -1 }
  (if i == @firsts[1] { 2 } else { 0 }) + (if j == @seconds[1] { 1 } else { 0 })
}

pub spec fn Door.is_open_to(self, layout: Layout) -> Bool {
  every index in 0..4 {
    layout.ahead(@first(index), @second(index)) == @laps[index]
      and layout.ahead(@second(index), @first(index)) == 1 - @laps[index]
  }
}

// Whether some arrangement within the bounds is at the door.
pub spec fn Door.is_reached(self, implied: Bounds, size: Side) -> Bool {
  any layout: Layout {
    layout.size() == size
      and is_lineup(layout.places)
      and bounds.is_met(implied, size, layout)
      and @is_open_to(layout)
  }
}

// The rows' ends don't alternate just when the four distances' laps cancel out.
spec fn Door.is_needed(self, b: Int, d: Int, implied: Bounds, size: Side) -> Bool {
  @is_between(b, d, size)
    and Int(@laps[0]) + @laps[3] == Int(@laps[1]) + @laps[2]
    and @is_reached(implied, size)
}

spec fn Door.is_within(self, implied: Bounds) -> Bool {
  every index in 0..4 {
    @first(index) < 32
      and @second(index) < 32
      and 1 - implied[@second(index)][@first(index)]
        <= @laps[index]
        <= implied[@first(index)][@second(index)]
  }
}

pub spec fn Door.passed_by(self, layout: Layout) -> Layout {
  require @rows[0] < layout.rows.size

  Layout { ..layout, rows: tour.with_swap(layout.rows, layout.rows[@rows[0]]) }
}

spec fn Door.wall_beyond(self, walls: Bounds, i: Int, j: Int, size: Side) -> Int {
  require 0 <= i < 32, 0 <= j < 32

  (index, reversed) = (@index_of(i, j), @index_of(j, i))
  if index >= 0 {
    if walls[i][j] == bounds.loose and not are_neighbors(i, j, size) {
      @laps[index]
    } else {
      bounds.loose
    }
  } else if reversed >= 0 {
    if walls[j][i] == bounds.loose and not are_neighbors(i, j, size) {
      1 - @laps[reversed]
    } else {
      bounds.loose
    }
  } else {
    walls[i][j]
  }
}

pub spec fn Door.turns_walls(self, from: Bounds, to: Bounds, size: Side) -> Bool {
  every i in 0..size {
    every j in 0..size { to[i][j] == @wall_beyond(from, i, j, size) }
  }
}

// Whether this is a member of the family, and is at the door.
pub spec fn Door.lets_out(self, member: Layout, layout: Layout) -> Bool {
  member.is_sound() and member.is_kin(layout) and @is_open_to(member)
}

pub proof fn door_belongs_to_kin(door: Door, layout: Layout, member: Layout) {
  require layout.is_sound(), door.belongs_to(layout), door.lets_out(member, layout)
  claim door.belongs_to(member) and door.passed_by(member).is_sound()
  claim door.passed_by(member).winding() == layout.winding()
  claim tour.differ_by_shift(door.passed_by(member).rows, door.passed_by(layout).rows)

  (size, b, d) = (layout.size(), Int(door.rows[0]), Int(door.rows[1]))
  passed = door.passed_by(member)
  layouts.kin_are_alike(member, layout)
  tour.shift_is_even(member.rows, layout.rows)
  tour.row_swap_toggles_walls(member.rows, b, d)
  prove every i in 0..size {
    every j in 0..size { passed.ahead(i, j) == member.ahead(i, j) }
  }

  prove every i in 0..size {
    every j in 0..size {
      if passed.keeps_apart(i, j) { member.places[i] != member.places[j] }
    }
  } by {
    prove member.keeps_apart(i, j) or door.index_of(i, j) >= 0 or door.index_of(j, i) >= 0
    prove if door.index_of(i, j) >= 0 { member.ahead(i, j) + member.ahead(j, i) == 1 } by {
      pair_is_at_door(door, member, i, j)
    }

    prove if door.index_of(j, i) >= 0 { member.ahead(i, j) + member.ahead(j, i) == 1 }
  }

  shift = around(layout.rows[0] - member.rows[0], size)
  prove every i in 0..size {
    door.passed_by(layout).rows[i] == around(passed.rows[i] + shift, size)
  }
}

proof fn pair_is_at_door(door: Door, layout: Layout, i: Int, j: Int) {
  require door.is_open_to(layout), door.index_of(i, j) >= 0
  claim layout.ahead(i, j) == door.laps[door.index_of(i, j)]
    and layout.ahead(j, i) == 1 - door.laps[door.index_of(i, j)]
}

pub proof fn walls_are_passed(
  door: Door,
  layout: Layout,
  member: Layout,
  from: Bounds,
  to: Bounds,
  size: Side,
) {
  require layout.is_sound(),
    layout.size() == size,
    door.belongs_to(layout),
    door.lets_out(member, layout)
  require are_walls(from, size, layout), door.turns_walls(from, to, size)
  claim are_walls(to, size, door.passed_by(member))

  passed = door.passed_by(member)
  door_belongs_to_kin(door, layout, member)
  layouts.kin_are_alike(member, layout)
  layouts.laps_are_few(layout)
  tour.row_swap_toggles_walls(member.rows, door.rows[0], door.rows[1])
  prove every i in 0..size {
    every j in 0..size { to[i][j] == wall(passed, i, j) }
  } by {
    prove from[i][j] == wall(layout, i, j) and from[j][i] == wall(layout, j, i)
    prove passed.ahead(i, j) == member.ahead(i, j)
    prove columns_alternate(member.rows, i, j) == columns_alternate(member.rows, j, i)
    prove if are_neighbors(i, j, size) { not columns_alternate(member.rows, i, j) }
    prove if columns_alternate(member.rows, i, j) { member.keeps_apart(i, j) }
    prove (door.index_of(i, j) >= 0) == tour.end_on(i, j, door.rows[0], door.rows[1], size)
    prove (door.index_of(j, i) >= 0) == tour.end_on(j, i, door.rows[0], door.rows[1], size)
    if door.index_of(i, j) >= 0 { pair_is_at_door(door, member, i, j) }
    if door.index_of(j, i) >= 0 { pair_is_at_door(door, member, j, i) }
  }
}

pub proof fn passing_twice_restores_walls(
  door: Door,
  layout: Layout,
  from: Bounds,
  to: Bounds,
  back: Bounds,
  size: Side,
) {
  require layout.is_sound(),
    layout.size() == size,
    door.belongs_to(layout),
    are_walls(from, size, layout)
  require door.turns_walls(from, to, size), door.turns_walls(to, back, size)
  claim are_walls(back, size, layout)

  prove every i in 0..size {
    every j in 0..size { back[i][j] == from[i][j] }
  } by {
    prove to[i][j] == door.wall_beyond(from, i, j, size)
      and to[j][i] == door.wall_beyond(from, j, i, size)
    prove if are_neighbors(i, j, size) { not columns_alternate(layout.rows, i, j) }
    prove if columns_alternate(layout.rows, i, j) {
      layout.keeps_apart(i, j) and layout.ahead(i, j) + layout.ahead(j, i) == 1
    }
  }
}

// Members that leave by the same door end up in the same family.
proof fn door_leads_to_one_family(door: Door, layout: Layout, a: Layout, b: Layout) {
  require layout.is_sound(),
    door.belongs_to(layout),
    door.lets_out(a, layout),
    door.lets_out(b, layout)
  claim door.passed_by(a).is_kin(door.passed_by(b))

  size = layout.size()
  door_belongs_to_kin(door, layout, a)
  door_belongs_to_kin(door, layout, b)
  layouts.kin_are_alike(b, layout)
  layouts.kin_of_kin(a, layout, b)
  tour.row_swap_toggles_walls(a.rows, door.rows[0], door.rows[1])
  prove every i in 0..size {
    every j in 0..size {
      if door.passed_by(a).keeps_apart(i, j) {
        door.passed_by(a).ahead(i, j) == door.passed_by(b).ahead(i, j)
      }
    }
  } by {
    prove door.passed_by(a).ahead(i, j) == a.ahead(i, j)
      and door.passed_by(b).ahead(i, j) == b.ahead(i, j)
    prove a.keeps_apart(i, j) or door.index_of(i, j) >= 0 or door.index_of(j, i) >= 0
    if door.index_of(i, j) >= 0 {
      pair_is_at_door(door, a, i, j)
      pair_is_at_door(door, b, i, j)
    }

    if door.index_of(j, i) >= 0 {
      pair_is_at_door(door, a, j, i)
      pair_is_at_door(door, b, j, i)
    }
  }
}

// Columns that are strictly within a kinkless family's implied bounds are those of a member.
proof fn inside_is_kin(layout: Layout, implied: Bounds, size: Side, inside: Layout) {
  require layout.is_sound(),
    layout.size() == size,
    are_implied(implied, size, layout),
    is_kinkless(layout, implied, size)
  require inside.rows == layout.rows, inside.laps.size == size, inside.places.size == size
  require every i in 0..size { 0 <= inside.places[i] < size }
  require every i in 0..size {
    every j in 0..size { i == j or 1 - inside.ahead(j, i) <= implied[i][j] }
  }

  claim inside.is_sound() and inside.is_kin(layout)

  kin_meet_implied(layout, implied, size, layout)
  prove every i in 0..size {
    every j in 0..size { implied[i][j] <= wall(layout, i, j) }
  }

  prove every i in 0..size {
    every j in 0..size {
      if layout.keeps_apart(i, j) {
        inside.places[i] != inside.places[j] and inside.ahead(i, j) == layout.ahead(i, j)
      }
    }
  }
}

proof fn door_within_belongs(
  door: Door,
  layout: Layout,
  implied: Bounds,
  size: Side,
  b: Int,
  d: Int,
) {
  require layout.is_sound(), layout.size() == size, are_implied(implied, size, layout)
  require door.is_between(b, d, size),
    layout.rows[d] == around(layout.rows[b] + 1, size),
    door.is_within(implied)
  claim door.belongs_to(layout)

  prove every i in 0..size {
    every j in 0..size { implied[i][j] <= wall(layout, i, j) }
  }

  prove every index in 0..4 {
    if columns_alternate(layout.rows, door.first(index), door.second(index)) {
      door.laps[index] == layout.ahead(door.first(index), door.second(index))
    }
  } by {
    (i, j) = (door.first(index), door.second(index))
    prove layout.keeps_apart(i, j) and columns_alternate(layout.rows, j, i) and i != j
  }
}

// Whether the list has every door of the rows at `line` and the next.
pub spec fn has_doors_at(
  doors: [Door],
  line: Int,
  layout: Layout,
  implied: Bounds,
  size: Side,
) -> Bool {
  every door: Door {
    if door.is_needed(
      tour.label_at(layout.rows, line),
      tour.label_at(layout.rows, around(line + 1, size)),
      implied,
      size,
    ) {
      doors.has(door)
    }
  }
}

// No swap of rows is missed.
pub proof fn row_swap_has_door(
  layout: Layout,
  implied: Bounds,
  size: Side,
  doors: [Door],
  member: Layout,
  from: Diagram,
  to: Diagram,
  line: Int,
) {
  require layout.is_sound(),
    layout.size() == size,
    are_implied(implied, size, layout),
    is_kinkless(layout, implied, size)
  require every own in 0..size { has_doors_at(doors, own, layout, implied, size) }
  require layout.has_member(member, from),
    may_swap(from, :row, line),
    is_swap_of(from, to, :row, line)
  claim any door in doors {
    door.lets_out(member, layout)
      and door.rows[0] < size
      and tour.draws(member.places, door.passed_by(member).rows, to)
  }

  tour.row_swap_is_drawn(member.places, member.rows, from, to, line)
  (b, d) = (tour.label_at(member.rows, line), tour.label_at(member.rows, around(line + 1, size)))
  (a, c) = (around(b - 1, size), around(d - 1, size))
  tour.shift_is_even(member.rows, layout.rows)
  prove layout.rows[d] == around(layout.rows[b] + 1, size)
  prove b != d and not are_neighbors(b, d, size)
  layouts.laps_are_few(member)
  kin_meet_implied(layout, implied, size, member)
  door = Door {
    rows: [u8(b), u8(d)],
    firsts: [u8(a), u8(b)],
    seconds: [u8(c), u8(d)],
    laps: [
      Laps(member.ahead(a, c)),
      Laps(member.ahead(a, d)),
      Laps(member.ahead(b, c)),
      Laps(member.ahead(b, d)),
    ],
  }

  prove door.is_open_to(member)
  prove door.is_needed(b, d, implied, size)
  prove b == tour.label_at(layout.rows, layout.rows[b])
    and d == tour.label_at(layout.rows, around(layout.rows[b] + 1, size))
  prove doors.has(door) and door.lets_out(member, layout)
}

// The list has only gained doors between rows b and d, and has each needed one whose first three
// distances come before these.
spec fn are_added(
  earlier: [Door],
  doors: [Door],
  b: Int,
  d: Int,
  implied: Bounds,
  size: Side,
  ac: Int,
  ad: Int,
  bc: Int,
) -> Bool {
  (every door in earlier { doors.has(door) })
    and (every door in doors {
      earlier.has(door) or door.is_between(b, d, size) and door.is_within(implied)
    })
    and every door: Door {
      if door.is_needed(b, d, implied, size)
          and (door.laps[0] < ac
            or door.laps[0] == ac
              and (door.laps[1] < ad or door.laps[1] == ad and door.laps[2] < bc)) {
        doors.has(door)
      }
    }
}

pub spec fn Door.exchanges(self, rows: Lanes<i8>, beyond: Lanes<i8>) -> Bool {
  (first, second) = (rows[@rows[0] & 31], rows[@rows[1] & 31])
  every j in 0..32 {
    beyond[j] == if rows[j] == first { second } else if rows[j] == second { first } else { rows[j] }
  }
}

pub proof fn rows_are_passed(door: Door, family: Family, beyond: Lanes<i8>, size: Side) {
  require family.is_sound(size),
    door.belongs_to(family.layout(size)),
    door.exchanges(family.rows, beyond)
  claim numbers(beyond, size) == door.passed_by(family.layout(size)).rows
    and is_lineup(numbers(beyond, size))

  prove door.rows[0] & 31 == door.rows[0] and door.rows[1] & 31 == door.rows[1]
}

spec fn Door.has_pair_at_it(self, columns: Spots, index: Int) -> Bool {
  require 0 <= index < 4

  (a, b) = (@first(index), @second(index))
  if a < 32 and b < 32 and -64 < columns.laps[a] < 64 and -64 < columns.laps[b] < 64 {
    columns.places[a] != columns.places[b] and columns.ahead(a, b) == @laps[index]
  }
}

proof fn columns_are_at_door(door: Door, family: Family, size: Side) {
  require door.is_between(door.rows[0], door.rows[1], size)
  require every i in 0..size { -64 < family.columns.laps[i] < 64 }
  require every index in 0..4 { door.has_pair_at_it(family.columns, index) }
  claim door.is_open_to(family.layout(size))
}
