// Why no shift, and no swap of columns, leads out of a family.
part of layouts

pub proof fn laps_are_few(layout: Layout) {
  require layout.is_sound()
  claim every j in 0..layout.size() {
    every i in 0..=j { 0 <= layout.laps[j] - layout.laps[i] <= j - i }
  }

  claim every i in 0..layout.size() {
    every j in 0..layout.size() { -31 <= layout.ahead(i, j) <= 32 }
  }
}

pub proof fn kin_are_alike(a: Layout, b: Layout) {
  require a.is_sound(), b.is_sound(), a.is_kin(b)
  claim b.is_kin(a) and a.winding() == b.winding()
  claim every i in 0..a.size() {
    every j in 0..a.size() {
      columns_alternate(a.rows, i, j) == columns_alternate(b.rows, i, j)
    }
  }

  tour.shift_keeps_walls(a.rows, b.rows)
  prove a.keeps_apart(0, a.size() - 1)
}

pub proof fn kin_of_kin(a: Layout, b: Layout, c: Layout) {
  require a.is_sound(), b.is_sound(), a.is_kin(b), b.is_kin(c)
  claim a.is_kin(c)

  kin_are_alike(a, b)
  prove every i in 0..a.size() {
    every j in 0..a.size() { a.keeps_apart(i, j) == b.keeps_apart(i, j) }
  }
}

spec fn Layout.shifted(self, right: Int, down: Int) -> Layout {
  opaque

  require @is_sound()
  claim result.rows == tour.shifted(@rows, down) and result.places == tour.shifted(@places, right)
  claim result.laps.size == @size() and every i in 0..@size() {
    result.laps[i] == @laps[i] + if @places[i] + right >= @size() { 1 } else { 0 }
  }

  Layout {
    rows: tour.shifted(@rows, down),
    laps: range_list(0, @size())
      .map(i => @laps[i] + if @places[i] + right >= @size() { 1 } else { 0 }),
    places: tour.shifted(@places, right),
  }
}

pub proof fn shifts_stay_inside(family: Layout, from: Diagram, to: Diagram) {
  require family.holds(from), reach.is_shift(from, to)
  claim family.holds(to)

  prove every member: Layout {
    every right in 0..reach.side(from) {
      every down in 0..reach.side(from) {
        if family.has_member(member, from) and reach.is_shift_by(from, to, right, down) {
          family.holds(to)
        }
      }
    }
  } by {
    moved = member.shifted(right, down)
    size = member.size()
    tour.rows_are_drawn(moved.places, moved.rows, to)
    prove every i in 0..size {
      every j in 0..size { moved.ahead(i, j) == member.ahead(i, j) }
    }

    kin_of_kin(moved, member, family)
  }
}

// Two columns that swap across the grid's edge each change laps.
pub spec fn Layout.with_swap(self, line: Int) -> Layout {
  opaque

  require @is_sound()
  claim result.rows == @rows and result.places == tour.with_swap(@places, line)
  claim result.laps.size == @size() and every i in 0..@size() {
    result.laps[i] == @laps[i] + laps_gained(@places[i], line, @size())
  }

  Layout {
    rows: @rows,
    laps: range_list(0, @size()).map(i => @laps[i] + laps_gained(@places[i], line, @size())),
    places: tour.with_swap(@places, line),
  }
}

pub spec fn laps_gained(place: Int, line: Int, size: Int) -> Int {
  if line != size - 1 { 0 } else if place == line { 1 } else if place == 0 { -1 } else { 0 }
}

// When a passes b, no other two columns change how far apart they are.
pub proof fn swap_moves_one_pair(member: Layout, a: Int, b: Int) {
  require member.is_sound(),
    is_lineup(member.places),
    0 <= a < member.size(),
    0 <= b < member.size()
  require member.places[b] == around(member.places[a] + 1, member.size())
  claim every i in 0..member.size() {
    every j in 0..member.size() {
      member.with_swap(member.places[a]).ahead(i, j)
        == member.ahead(i, j)
          + if i == a and j == b { -1 } else if i == b and j == a { 1 } else { 0 }
    }
  }
}

pub proof fn column_swaps_stay_inside(family: Layout, from: Diagram, to: Diagram, line: Int) {
  require family.holds(from), not reach.shows_kink(from)
  require reach.may_swap(from, :column, line), reach.is_swap_of(from, to, :column, line)
  claim family.holds(to)

  prove every member: Layout {
    if family.has_member(member, from) { family.holds(to) }
  } by {
    size = member.size()
    (a, b) =
      (tour.label_at(member.places, line), tour.label_at(member.places, around(line + 1, size)))
    moved = member.with_swap(line)
    tour.column_swap_is_drawn(member.places, member.rows, from, to, line)
    tour.kinks_are_drawn(member.places, member.rows, from)
    prove not tour.is_short_at(member.places, a) and not tour.is_short_at(member.places, b)
    prove not member.keeps_apart(a, b) and not member.keeps_apart(b, a)
    swap_moves_one_pair(member, a, b)
    prove moved.is_sound() and moved.is_kin(member)
    kin_of_kin(moved, member, family)
  }
}

pub proof fn turn_is_sound(layout: Layout, turn: Int) {
  require layout.is_sound(), 0 <= turn < layout.size()
  claim layout.turned(turn).is_sound() and layout.turned(turn).winding() == layout.winding()
  claim every i in 0..layout.size() {
    every j in 0..layout.size() {
      layout.turned(turn).keeps_apart(i, j)
        == layout.keeps_apart(around(i + turn, layout.size()), around(j + turn, layout.size()))
    }
  }

  (size, turned) = (layout.size(), layout.turned(turn))

  prove every i in 0..size {
    every j in 0..size {
      turned.keeps_apart(i, j) == layout.keeps_apart(around(i + turn, size), around(j + turn, size))
    }
  }

  prove layout.keeps_apart(0, size - 1)
  prove if turn > 0 {
    layout.keeps_apart(turn - 1, turn) and layout.ahead(turn - 1, turn) == 1
  }

  prove every i in 0..size - 1 { turned.ahead(i, i + 1) == 1 }
}

// A member's tour can start anywhere, so a turn of the labels changes none of a family's diagrams.
pub proof fn turn_is_covered(family: Layout, turn: Int, other: Layout) {
  require family.is_sound(),
    0 <= turn < family.size(),
    other.is_sound(),
    other.is_kin(family.turned(turn))
  claim family.covers(other)

  turn_is_sound(family, turn)
  prove every diagram: Diagram {
    every member: Layout {
      if other.has_member(member, diagram) { family.holds(diagram) }
    }
  } by {
    size = family.size()
    back = around(0 - turn, size)
    unturned = member.turned(back)
    kin_of_kin(member, other, family.turned(turn))
    kin_are_alike(member, family.turned(turn))
    turn_is_sound(member, back)
    tour.turn_is_drawn(member.places, member.rows, diagram, back)
    prove every i in 0..size { around(around(i + back, size) + turn, size) == i }
    prove tour.differ_by_shift(unturned.rows, family.rows) by {
      tour.turn_keeps_shift(member.rows, family.turned(turn).rows, back)
      prove tour.turned(family.turned(turn).rows, back) == family.rows
    }

    prove every i in 0..size {
      every j in 0..size {
        if unturned.keeps_apart(i, j) { unturned.ahead(i, j) == family.ahead(i, j) }
      }
    } by {
      (a, b) = (around(i + back, size), around(j + back, size))
      prove member.keeps_apart(a, b)
      prove member.ahead(a, b) == family.turned(turn).ahead(a, b)
    }

    prove family.has_member(unturned, diagram)
  }
}

pub proof fn kin_is_covered(family: Layout, other: Layout) {
  require other.is_sound(), other.is_kin(family)
  claim family.covers(other)

  prove every diagram: Diagram {
    every member: Layout {
      if other.has_member(member, diagram) { family.has_member(member, diagram) }
    }
  } by {
    kin_of_kin(member, other, family)
  }
}

pub proof fn whole_laps_change_nothing(layout: Layout, moved: Layout) {
  require layout.is_sound(),
    moved.rows == layout.rows,
    moved.places == layout.places,
    moved.laps.size == layout.size()
  require every i in 0..layout.size() { moved.laps[i] == layout.laps[i] - layout.laps[0] }
  claim moved.is_sound() and moved.winding() == layout.winding() and moved.covers(layout)

  kin_is_covered(moved, layout)
}
