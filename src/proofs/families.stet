// Which families the table holds, for claims.
part of families

spec fn unpacked(record: [u16]) -> Layout {
  Layout {
    rows: record.map(label => Int(label & 31)),
    laps: record.map(label => Int(label >> 10)),
    places: record.map(label => Int((label >> 5) & 31)),
  }
}

pub spec fn Families.layouts(self) -> [Layout] {
  opaque

  claim result.size == @size

  records.split(@packed, @side, @size).map(record => unpacked(record))
}

// No swap changes the winding, and `Ring.matches` relies on that.
pub spec fn Families.share_winding(self, layout: Layout) -> Bool {
  every stored in @layouts() { stored.winding() == layout.winding() }
}

pub spec fn Families.cover(self, layout: Layout) -> Bool {
  any stored in @layouts() { stored.covers(layout) }
}

proof fn Families.match_is_here(self, number: Int, rows: Lanes<i8>, walls: Bounds) {
  require 0 <= number < @size
  require any turn in 0..@side {
    family.is_match(family.numbers(rows, @side), walls, @side, @layouts()[number].turned(turn))
  }

  claim every new: Layout {
    if new.is_sound()
        and tour.differ_by_shift(new.rows, family.numbers(rows, @side))
        and family.are_walls(walls, @side, new)
        and @share_winding(new) {
      @cover(new)
    }
  }

  stored = @layouts()[number]
  prove every new: Layout {
    every turn in 0..@side {
      if new.is_sound()
          and tour.differ_by_shift(new.rows, family.numbers(rows, @side))
          and family.are_walls(walls, @side, new)
          and @share_winding(new)
          and family.is_match(family.numbers(rows, @side), walls, @side, stored.turned(turn)) {
        stored.covers(new)
      }
    }
  } by {
    family.match_is_covered(family.numbers(rows, @side), walls, @side, stored, turn, new)
  }
}

proof fn packs_a_label(row: i8, place: i8, laps: i8) {
  require 0 <= row < 32, 0 <= place < 32, 0 <= laps < 64

  spec packed = u16.wrap(row) | (u16.wrap(place) <<% 5) | (u16.wrap(laps) <<% 10)
  claim packed & 31 == row and (packed >> 5) & 31 == place and packed >> 10 == laps
}
