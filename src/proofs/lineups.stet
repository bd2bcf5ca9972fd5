// Which lineups the table holds, and where its links lead, for claims.
part of lineups

// The place of each label in each lineup.
spec data Meanings { all: List<List<Int>> }

spec data Meaning { places: List<Int> }

pub spec fn Lineups.all(self) -> [[Int]] { @meanings.all }

// Whether the link is where a swap of lineup `number` leads. It may always claim a kink.
pub spec fn leads(all: [[Int]], number: Int, line: Int, link: Link) -> Bool {
  link.lineup == kink
    or (0 <= number < all.size
      and link.lineup < all.size
      and link.turn < all[number].size
      and is_period(all[link.lineup], link.period)
      and differ_by_shift(with_swap(all[number], line), turned(all[link.lineup], link.turn)))
}

pub spec fn Lineups.is_written(self, start: Int, places: [Int]) -> Bool {
  0 <= start
    and start + @size + padding <= min(@places.size, @labels.size)
    and places.size == @size
    and every label in 0..@size {
      @places[start + label] == places[label]
        and 0 <= places[label] < @size
        and @labels[start + places[label]] == label
    }
}

spec fn Lineups.keeps(self, entry: Entry, places: [Int]) -> Bool {
  if entry.start != unopened { return @is_written(entry.start, places) }
  entry.line < @size and @is_written(entry.parent, with_swap(places, entry.line))
}

pub spec fn Lineups.is_open(self, number: Int, start: Int) -> Bool {
  0 <= number < @entries.size and @entries[number].start == start and start != unopened
}

// No lineup has changed, and those that were open still are.
pub spec fn Lineups.extends(self, earlier: Lineups) -> Bool {
  @size == earlier.size
    and earlier.all().is_prefix_of(@all())
    and every number in 0..earlier.entries.size {
      earlier.entries[number].start == unopened or @is_open(number, earlier.entries[number].start)
    }
}

spec fn numbers(places: [u16]) -> [Int] {
  opaque

  claim result.size == places.size and every i in 0..places.size { result[i] == places[i] }

  places.map(place => Int(place))
}

pub proof fn Lineups.labels_are_written(self, number: Int, start: Int) {
  require @is_open(number, start)
  claim @is_written(start, @all()[number])
  claim every place in 0..@size {
    @labels[start + place] == tour.label_at(@all()[number], place)
  }
}

proof fn period_is_one(places: [Int], period: Int) {
  spec size = places.size

  require is_lineup(places), 0 <= period <= size, size > 0
  require period == size or every label in 0..size {
    around(places[around(label + period, size)] - places[label], size)
      == around(places[period] - places[0], size)
  }

  claim is_period(places, period)
}
