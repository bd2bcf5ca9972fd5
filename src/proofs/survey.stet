// Why a survey that ends with no family waiting has covered every diagram within reach.
part of survey

spec fn is_among(families: [Layout], diagram: Diagram) -> Bool {
  any one in families { one.holds(diagram) }
}

spec fn is_covered(families: [Layout], layout: Layout) -> Bool {
  any one in families { one.covers(layout) }
}

// None of the family's diagrams has a kink, and no swap of their rows leads out of `families`.
spec fn is_explored(layout: Layout, families: [Layout]) -> Bool {
  opaque
  every from: Diagram {
    if layout.holds(from) {
      not shows_kink(from) and every to: Diagram {
        every line in 0..side(from) {
          if may_swap(from, :row, line) and is_swap_of(from, to, :row, line) {
            is_among(families, to)
          }
        }
      }
    }
  }
}

spec fn leads_into(door: Door, layout: Layout, families: [Layout]) -> Bool {
  opaque
  every member: Layout {
    if door.lets_out(member, layout) and door.rows[0] < member.rows.size {
      is_covered(families, door.passed_by(member))
    }
  }
}

// The families in the table, and those that are to be added to it.
spec fn with_arrivals(known: Families, arrivals: [Arrival]) -> [Layout] {
  known.layouts() + arrivals.map(arrival => arrival.family.layout(known.side))
}

spec fn may_enter(known: Families, arrivals: [Arrival]) -> Bool {
  every arrival in arrivals {
    arrival.family.is_sound(known.side) and known.share_winding(arrival.family.layout(known.side))
  }
}

spec fn is_reported(known: Families, job: [u64], report: Report) -> Bool {
  may_enter(known, report.arrivals) and every item in job {
    item < known.size and is_explored(known.layouts()[item], with_arrivals(known, report.arrivals))
  }
}

// Every family is waiting, or has been explored.
spec fn Survey.is_on_track(self) -> Bool {
  @families.size > 0 and every number, layout in @families.layouts() {
    @waiting.has(number) or is_explored(layout, @families.layouts())
  }
}

// The first family is the start's, or that of the start flipped.
spec fn Survey.is_from(self, start: Diagram) -> Bool {
  is_among(@families.layouts(), start) or is_among(@families.layouts(), start.flipped())
}

// The table has only grown, nothing has left the queue, and every new family is in it.
spec fn Survey.has_grown_from(self, earlier: Survey) -> Bool {
  earlier.families.layouts().is_prefix_of(@families.layouts())
    and @families.side == earlier.families.side
    and every number in 0..@families.size {
      if earlier.waiting.has(number) or number >= earlier.families.size { @waiting.has(number) }
    }
}

proof fn covering_does_no_harm(families: [Layout], more: [Layout]) {
  require every one in families { more.has(one) or is_covered(more, one) }
  claim every diagram: Diagram {
    if is_among(families, diagram) { is_among(more, diagram) }
  }

  claim every layout: Layout {
    if is_covered(families, layout) { is_covered(more, layout) }
  }

  claim every layout: Layout {
    if is_explored(layout, families) { is_explored(layout, more) }
  }

  claim every door: Door {
    every layout: Layout {
      if leads_into(door, layout, families) { leads_into(door, layout, more) }
    }
  }
}

proof fn more_arrivals_do_no_harm(known: Families, earlier: [Arrival], arrivals: [Arrival]) {
  require earlier.is_prefix_of(arrivals)
  claim every layout: Layout {
    if is_explored(layout, with_arrivals(known, earlier)) {
      is_explored(layout, with_arrivals(known, arrivals))
    }
  }

  claim every door: Door {
    every layout: Layout {
      if leads_into(door, layout, with_arrivals(known, earlier)) {
        leads_into(door, layout, with_arrivals(known, arrivals))
      }
    }
  }

  covering_does_no_harm(with_arrivals(known, earlier), with_arrivals(known, arrivals))
}

proof fn doors_explore_family(
  layout: Layout,
  implied: Bounds,
  size: bounds.Side,
  doors: [Door],
  families: [Layout],
) {
  require layout.is_sound(),
    layout.size() == size,
    family.are_implied(implied, size, layout),
    family.is_kinkless(layout, implied, size)
  require every line in 0..size { family.has_doors_at(doors, line, layout, implied, size) }
  require every door in doors {
    door.belongs_to(layout) and leads_into(door, layout, families)
  }

  claim is_explored(layout, families)

  prove every from: Diagram {
    if layout.holds(from) { not shows_kink(from) }
  } by {
    family.no_kink_is_missed(layout, implied, size, from)
  }

  prove every from: Diagram {
    every member: Layout {
      every to: Diagram {
        every line in 0..side(from) {
          if layout.has_member(member, from)
              and may_swap(from, :row, line)
              and is_swap_of(from, to, :row, line) {
            is_among(families, to)
          }
        }
      }
    }
  } by {
    family.row_swap_has_door(layout, implied, size, doors, member, from, to, line)
    prove every door in doors {
      if door.lets_out(member, layout)
          and door.rows[0] < size
          and tour.draws(member.places, door.passed_by(member).rows, to) {
        is_among(families, to)
      }
    } by {
      family.door_belongs_to_kin(door, layout, member)
      prove door.passed_by(member).has_member(door.passed_by(member), to)
      prove is_covered(families, door.passed_by(member))
    }
  }
}

proof fn explored_is_stuck(families: [Layout], start: Diagram) {
  require is_among(families, start) or is_among(families, start.flipped())
  require every layout in families { is_explored(layout, families) }
  claim is_stuck(start)

  prove every layout in families {
    every from: Diagram {
      every to: Diagram {
        if layout.holds(from) and is_shift(from, to) { is_among(families, to) }
      }
    }
  } by {
    layouts.shifts_stay_inside(layout, from, to)
  }

  prove every layout in families {
    every from: Diagram {
      every to: Diagram {
        every axis: Axis {
          every line in 0..side(from) {
            if layout.holds(from)
                and may_swap(from, axis, line)
                and is_swap_of(from, to, axis, line) {
              is_among(families, to)
            }
          }
        }
      }
    }
  } by {
    if axis is :column { layouts.column_swaps_stay_inside(layout, from, to, line) }
  }

  if is_among(families, start) {
    trapped_is_stuck(start, diagram => is_among(families, diagram))
  } else {
    trapped_flip_is_stuck(start, start.flipped(), diagram => is_among(families, diagram))
  }
}
