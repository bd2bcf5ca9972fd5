// Shows quickly, for most knots, that no shifts and swaps will ever make a kink.
//
// Tilt the grid by 45 degrees one way or the other, and round off its top and bottom corners. That
// gives two Legendrian fronts, whose types no shift or swap changes, and a kink is a zigzag in one
// of them. A normal ruling pairs up a front's strands from each left cusp to a right one. Whether
// there is one depends only on the type, and a zigzag leaves none (Chekanov and Pushkar, 2005).
// Where a front has none, one for its double, with a half twist, does as well (Ng and Rutherford,
// 2013).
//
// This is only used to stop early with "out of room". It never decides that a loop is knotted.
import ./diagram { Diagram }
import ./permutation { after, wrapped }
import ./seen
import ./tour { Tour }

// What a sweep across a front meets at strands `at` and `at + 1`, counting from the top.
data Event { kind: Kind, at: Int }
type Kind = left_cusp | right_cusp | crossing

// How many choices to try before giving up. A double is seldom worth many.
const most_choices = 1 << 19
const most_choices_for_double = 1 << 13

const bytes_per_choice = 64

// If it returns false, there may or may not be a kink within reach. `memory` is in bytes.
pub fn rule_out_kinks(diagram: Diagram, memory: Int) -> Bool {
  most = min(most_choices, memory / bytes_per_choice)
  size = diagram.size()
  tour = Tour.of(diagram)
  columns = tightest_shift(tour.columns)
  rows = tightest_shift(tour.rows)
  [columns.map(place => size - 1 - place), columns].all(places => {
    events = front(Tour { columns: places, rows: copy rows })
    has_ruling(events, most) or has_ruling(doubled(events), min(most, most_choices_for_double))
  })
}

// Shorter strands make fewer crossings.
fn tightest_shift(places: [Int]) -> List<Int> {
  size = places.size
  List
      .filled_by(size, shift => places.map(place => wrapped(place - shift, size)))
      .min_by(moved => List.filled_by(size, i => (moved[i] - moved[after(i, size)]).abs()).sum())
    else []
}

// Sweeps down each column in turn. The strands in play are the rows that have begun and not ended,
// and the column, which lies among them wherever it has got to.
fn front(tour: Tour) -> List<Event> {
  size = tour.rows.size
  var events = List<Event>(), is_in_play = List.filled(size, false)
  for label in List.filled_by(size, i => i).sorted_by(i => tour.columns[i]) {
    (x, o) = (tour.rows[label], tour.rows[after(label, size)])
    (top, bottom) = (min(x, o), max(x, o))
    var at = is_in_play[..top].count(row => row)
    if not is_in_play[top] {
      events.push(Event { kind: :left_cusp, at })
      at += 1
    }

    for row in top + 1..bottom {
      if not is_in_play[row] { continue }
      events.push(Event { kind: :crossing, at })
      at += 1
    }

    if is_in_play[bottom] { events.push(Event { kind: :right_cusp, at }) }
    for row in [top, bottom] { is_in_play[row] = not is_in_play[row] }
  }

  events
}

// The front with a copy just above it. The two cross once more after their first cusps.
fn doubled(events: [Event]) -> List<Event> {
  var twice = List<Event>()
  for index, event in events {
    parts: List<(Kind, Int)> = match event.kind {
      :left_cusp => [(:left_cusp, 0), (:left_cusp, 2), (:crossing, 1)]
      :right_cusp => [(:crossing, 1), (:right_cusp, 0), (:right_cusp, 0)]
      :crossing => [(:crossing, 1), (:crossing, 0), (:crossing, 2), (:crossing, 1)]
    }

    for (kind, offset) in parts { twice.push(Event { kind, at: 2 * event.at + offset }) }
    if index == 0 { twice.push(Event { kind: :crossing, at: 0 }) }
  }

  twice
}

const most_strands = 64

// How the strands are paired just before event number `next`. Entries past `strands` are 0.
data Sweep { next: Int, strands: Int, partners: [u8; most_strands] }

// At a crossing, two strands may bounce off each other, if their pairs are nested or apart.
// Sweeps that were tried are known by their hashes, so a collision could only lose a ruling.
fn has_ruling(events: [Event], most: Int) -> Bool {
  var tried = Set<u64>()
  var choices: List<Sweep> = [Sweep { next: 0, strands: 0, partners: [0; most_strands] }]
  while tried.size < most and choices.pop() is some(choice) {
    var sweep = copy choice
    loop {
      if sweep.next == events.size { return true }
      Event { kind, at } = events[sweep.next]
      sweep.next += 1
      match kind {
        :left_cusp => {
          if sweep.strands + 2 > most_strands { return false }
          sweep.open_pair(at)
        }
        :right_cusp => {
          if sweep.partners[at] != at + 1 { break }
          sweep.close_pair(at)
        }
        :crossing => {
          if sweep.partners[at] == at + 1 { break }
          if not sweep.may_bounce(at) {
            sweep.cross(at)
            continue
          }

          known = tried.size
          tried.add(sweep.hash())
          if tried.size == known { break }
          var crossed = copy sweep
          crossed.cross(at)
          choices.push(crossed)
        }
      }
    }
  }

  false
}

fn Sweep.open_pair(edit self, at: Int) {
  for i in reverse 0..@strands {
    @partners[i + 2 * Int(i >= at)] = @partners[i] + 2 * u8(@partners[i] >= at)
  }

  (@partners[at], @partners[at + 1]) = (u8(at + 1), u8(at))
  @strands += 2
}

fn Sweep.close_pair(edit self, at: Int) {
  @strands -= 2
  for i in 0..@strands {
    partner = @partners[i + 2 * Int(i >= at)]
    @partners[i] = partner - 2 * u8(partner > at)
  }

  (@partners[@strands], @partners[@strands + 1]) = (0, 0)
}

fn Sweep.cross(edit self, at: Int) {
  @partners.swap(at, at + 1)
  @partners[@partners[at]] = u8(at)
  @partners[@partners[at + 1]] = u8(at + 1)
}

fn Sweep.may_bounce(self, at: Int) -> Bool {
  (upper, lower) = (@partners[at], @partners[at + 1])
  upper < at < lower or lower < upper < at or at < lower < upper
}

fn Sweep.hash(self) -> u64 {
  var words = [u64(@next); 9]
  for i in 0..8 { words[i] = @partners.load_le64(8 * i) }
  seen.hash(words)
}
