// A lineup is the order of a tour's labels along one axis, so a diagram is a pair of them. Millions
// of diagrams are made of far fewer lineups, and this table numbers those of one axis. What a swap
// does to a lineup is worked out once, and is then shared by all the diagrams that have it.
//
// Lineups count as the same if they differ only by a shift, or by a turn, which adds the same
// amount to every label. A match always compares the whole lineups.
part proofs/lineups

import ./hashing
import ./permutation { after, before, wrapped }
import ./reach { around }
import ./tour { differ_by_shift, has_short, is_lineup, is_period, swapped, turned, with_swap }

pub const max_size = 0x7fff
pub const max_count = 1 << 24

// Where a swap leads. Adding `turn` to the labels gives those that `lineup` is stored with.
pub data Link { lineup: u32, turn: u16, period: u16 }

// Two values of `Link.lineup` that aren't lineups.
pub const unknown: u32 = 0xffff_ffff
pub const kink: u32 = 0xffff_fffe

const unknown_link = Link { lineup: unknown, turn: 0, period: 0 }

// Most lineups are only known as one swap away from a parent. One is opened, which writes it out
// in the lists below, when its own swaps are needed. `parent` and `start` are offsets into those.
// The first lineup with each sketch has that as its hash, and any others have a whole hash.
data Entry { hash: u32, sketch: u32, parent: u32, start: u32, line: u16, period: u16 }

const unopened: u32 = 0xffff_ffff

// Vector code may read this far past the last lineup.
const padding = 32

pub type Lineups {
  pub readonly size: Size,
  factors: List<Int>,
  strand_costs: List<i32>,  // For each difference of two places, plus the size.
  entries: List<Entry> = [],
  slots: List<u32>,                     // An entry's number plus 1, or else 0.
  pub readonly labels: List<u16>,       // The label at each place.
  pub readonly places: List<u16>,       // The place of each label.
  pub readonly swap_costs: List<i16>,   // What each line's swap adds to the strands' cost.
  pub readonly links: List<Link> = [],  // Where each line's swap leads, for as far as it's kept.
  wanted: List<u16>,                    // Scratch space for the places of two lineups.
  stored: List<u16>,
  meanings: ProofOnly<Meanings> = proof_only(Meanings { all: [] }),
}
  claim 5 <= @size <= max_size and @wanted.size == @size and @stored.size == @size
  claim @places.size >= @links.size + padding and @labels.size == @places.size
  claim every factor in @factors { factor >= 2 }
  claim @all().size == @entries.size and @entries.size <= max_count
  claim every places in @all() {
    places.size == @size and is_lineup(places) and not has_short(places)
  }
  claim every number, entry in @entries {
    is_period(@all()[number], entry.period) and @keeps(entry, @all()[number])
  }
  claim every a, first in @entries {
    every b, second in @entries {
      a == b
        or first.start == unopened
        or second.start == unopened
        or Int(first.start) + @size <= second.start
        or Int(second.start) + @size <= first.start
    }
  }
  claim every number, entry in @entries {
    every line in 0..@size {
      entry.start == unopened
        or entry.start + line >= @links.size
        or @links[entry.start + line].lineup == unknown
        or leads(@all(), number, line, @links[entry.start + line])
    }
  }

// `places` becomes lineup 0. No two labels in a row may be in neighboring places, since that's a
// kink. `costs` has the cost of a strand of each length.
pub fn Lineups.new(places: [Int], costs: [Int]) -> Lineups {
  require 5 <= places.size <= max_size
  require every label, place in places {
    not are_joined(place, places[after(label, places.size)], places.size)
  }

  proved require is_lineup(places)
  claim result.size == places.size and result.all() == [places]

  size = places.size
  var table = Lineups {
    size,
    factors: prime_factors(size),
    strand_costs: List.filled_by(2 * size, i => {
      gap = (i - size).abs()
      i32(costs[min(gap, size - gap)])
    }),
    slots: List.filled(64, u32(0)),
    labels: List.filled(padding, u16(0)),
    places: List.filled(padding, u16(0)),
    swap_costs: List.filled(padding, i16(0)),
    wanted: places.map(place => u16(place)),
    stored: List.filled(size, u16(0)),
  }

  start = table.write_out()
  sketch = table.sketch_of(start)
  period = period_of(size, table.factors, label => places[label])
  table.add(
    Entry { hash: sketch, sketch, parent: 0, start: u32(start), line: 0, period: u16(period) },
    proof_only(Meaning { places }),
  )
  table
}

// Whether a batch of swaps might outgrow the 24 bits of a lineup's number, or the 32 of an offset.
pub fn Lineups.is_nearly_full(self) -> Bool {
  @entries.size > max_count - (1 << 20) or @lines_written() > 1 << 31
}

const bytes_per_entry = 20  // An Entry is four u32s and two u16s.
const bytes_per_line = 6    // Each of `labels`, `places` and `swap_costs` has 2 bytes for a line.
const bytes_per_link = 8    // A Link is a u32 and two u16s.

// The hash table grows fourfold once it's half full, so an entry has at most eight slots of 4
// bytes.
const most_slot_bytes_per_entry = 32

pub fn Lineups.bytes(self) -> Int {
  (bytes_per_entry + most_slot_bytes_per_entry) * @entries.size
    + bytes_per_line * @lines_written()
    + @link_bytes()
}

pub fn Lineups.link_bytes(self) -> Int { bytes_per_link * @links.size }

inline fn Lineups.lines_written(self) -> Int { @places.size - padding }

// From now on, only the first quarter of the lineups that are open keep their links. They're the
// tightest, and so are the most used. Any other's link is worked out each time.
pub fn Lineups.keep_fewer_links(edit self) {
  claim @extends(old self) and @all() == (old self).all()

  count = @links.size / 4
  @links = []
  @links = List.filled(count, unknown_link)
}

// The least turn that changes nothing but the shift. It's the size, unless the lineup is symmetric.
pub inline fn Lineups.period(self, lineup: Int) -> Int {
  claim 0 <= lineup < @all().size and is_period(@all()[lineup], result)

  @entries[lineup].period
}

// The place of a label, whether or not the lineup is open.
pub inline fn Lineups.place(self, lineup: Int, label: Int) -> Int {
  Entry { parent, start, line, .. } = @entries[lineup]
  if start != unopened { return @places[start + label] }
  swapped(@places[parent + label], line, after(line, @size))
}

pub inline fn Lineups.prefetch_entry(self, lineup: Int) { @entries.prefetch(lineup) }

pub inline fn Lineups.prefetch_lines(self, start: Int) {
  for at in [start, start + 31] {
    @labels.prefetch(at)
    @places.prefetch(at)
    @swap_costs.prefetch(at)
  }
}

pub inline fn Lineups.prefetch_links(self, start: Int) {
  for at in start..start + @size + 7 by 8 { @links.prefetch(at) }
}

// Returns where the lineup starts in `labels`, `places`, `swap_costs` and `links`.
pub inline fn Lineups.open(edit self, lineup: Int) -> Int {
  claim @is_open(lineup, result) and @extends(old self)

  if @entries[lineup].start == unopened { @open_new(lineup) }
  @entries[lineup].start
}

fn Lineups.open_new(edit self, lineup: Int) {
  proved require 0 <= lineup < @entries.size, @entries[lineup].start == unopened
  claim @is_open(lineup, @entries[lineup].start) and @extends(old self)

  entry = @entries[lineup]
  copy_swapped(@places[entry.parent..entry.parent + @size], entry.line, edit @wanted)
  prove numbers(@wanted) == @all()[lineup]
  @entries[lineup].start = u32(@write_out())
}

// Adds `wanted` to the lists, and returns where it starts.
fn Lineups.write_out(edit self) -> Int {
  require @lines_written() < unopened
  proved require is_lineup(numbers(@wanted))
  claim result == (old self).lines_written() and @is_written(result, numbers(old @wanted))
  claim @lines_written() == result + @size
    and every at in result..@links.size { @links[at].lineup == unknown }
  claim @entries == old @entries and @all() == (old self).all() and @size == old @size

  size = @size
  start = @lines_written()
  @labels.grow_by(size, 0)
  @places.grow_by(size, 0)
  @swap_costs.grow_by(size, 0)
  if @links.size == start { @links.grow_by(size, unknown_link) }

  @places[start..start + size].copy_from(@wanted)
  write_labels(@wanted, edit @labels[start..start + size])
  add_swap_costs(@wanted, @strand_costs, edit @swap_costs[start..start + size])

  start
}

inline fn write_labels(places: [u16], edit labels: [u16]) {
  proved require is_lineup(numbers(places)), labels.size == places.size
  claim every label, place in places { labels[place] == label }

  for label, place in places { labels[place] = u16(label) }
}

// A swap moves one label on and the next one back, and each of them has two strands.
inline fn add_swap_costs(places: [u16], strand_costs: [i32], edit swap_costs: [i16]) {
  size = places.size
  for label, place in places {
    var on = i32(0), back = i32(0)
    for other in [places[before(label, size)], places[after(label, size)]] {
      gap = size + place - other
      on += strand_costs[if gap == 2 * size - 1 { size } else { gap + 1 }] - strand_costs[gap]
      back += strand_costs[gap - 1] - strand_costs[gap]
    }

    swap_costs[place] += i16(on)
    swap_costs[before(place, size)] += i16(back)
  }
}

// Where the swap of `line` with the next leads, from an open lineup that starts at `start`.
pub inline fn Lineups.follow(edit self, lineup: Int, start: Int, line: Int) -> Link {
  claim @extends(old self)

  // A lineup is never taken for another, and no kink is missed.
  claim if (old self).is_open(lineup, start) and 0 <= line < @size {
    leads(@all(), lineup, line, result)
  }

  at = start + line
  if at < @links.size and @links[at].lineup != unknown { return @links[at] }
  @learn_link(lineup, start, line)
}

fn Lineups.learn_link(edit self, lineup: Int, start: Int, line: Int) -> Link {
  require 0 <= line < @size, @entries[lineup].start == start, start != unopened
  claim @extends(old self) and leads(@all(), lineup, line, result)

  link = @find_link(lineup, start, line)
  if start + line < @links.size { @links[start + line] = link }
  link
}

fn Lineups.find_link(edit self, lineup: Int, start: Int, line: Int) -> Link {
  proved require @is_open(lineup, start), 0 <= line < @size
  claim @extends(old self) and leads(@all(), lineup, line, result)

  size = @size
  spec moved = with_swap(@all()[lineup], line)
  if @makes_kink(start, line) { return Link { lineup: kink, turn: 0, period: 0 } }
  proof @labels_are_written(lineup, start)
  proof tour.swap_shortens_two_strands(@all()[lineup], line)
  proof tour.swap_keeps_lineup(@all()[lineup], line)

  sketch = @entries[lineup].sketch +% @sketch_change(start, line)
  var hash = sketch
  match @look_up(sketch, proof_only(lineup), start, line) {
    :found(link) => return link
    :unused => {}
    :taken => {
      hash = @whole_hash(start, line)
      if @look_up(hash, proof_only(lineup), start, line) is :found(link) { return link }
    }
  }

  period = u16(
    period_of(size, @factors, label => swapped(@places[start + label], line, after(line, size)))
  )
  prove every label in 0..size {
    moved[label] == swapped(@places[start + label], line, after(line, size))
  }

  proof period_is_one(moved, period)
  @add(
    Entry { hash, sketch, parent: u32(start), start: unopened, line: u16(line), period },
    proof_only(Meaning { places: moved }),
  )
  prove turned(moved, 0) == moved
  Link { lineup: u32(@entries.size - 1), turn: 0, period }
}

// Where a swap leads, or else whether some other lineup has the hash.
type Lookup = found(Link) | taken | unused

inline fn Lineups.look_up(
  edit self,
  hash: u32,
  lineup: ProofOnly<Int>,
  start: Int,
  line: Int,
) -> Lookup {
  proved require @is_open(lineup, start), 0 <= line < @size
  claim @entries == old @entries and @all() == (old self).all() and @size == old @size
  claim if result is :found(link) { leads(@all(), lineup, line, link) }

  var at = @home(hash), outcome = Lookup.unused
  while @slots[at] != 0 {
    number = @slots[at] - 1
    if @entries[number].hash == hash {
      if @turn_to(number, lineup, start, line) is some(turn) {
        return :found(Link { lineup: number, turn: u16(turn), period: @entries[number].period })
      }

      outcome = :taken
    }

    at = (at + 1) & (@slots.size - 1)
  }

  outcome
}

// Whether the swap brings either line next to one that it's joined to.
inline fn Lineups.makes_kink(self, start: Int, line: Int) -> Bool {
  [previous, first, second, following] = @labels_around(start, line)
  are_joined(previous, second, @size) | are_joined(first, following, @size)
}

inline fn are_joined(a: Int, b: Int, size: Size) -> Bool {
  gap = (a - b).abs()
  (gap == 1) | (gap == size - 1)
}

inline fn Lineups.labels_around(self, start: Int, line: Int) -> [Int; 4] {
  labels = @labels[start..start + @size]
  next = after(line, @size)
  [labels[before(line, @size)], labels[line], labels[next], labels[after(next, @size)]]
}

// The turn that makes an open lineup, after a swap, into entry `number`.
fn Lineups.turn_to(edit self, number: Int, lineup: ProofOnly<Int>, start: Int, line: Int) -> Int? {
  proved require @is_open(lineup, start), 0 <= line < @size, 0 <= number < @entries.size
  claim @entries == old @entries and @all() == (old self).all() and @size == old @size
  claim if result is some(turn) {
    0 <= turn < @size
      and differ_by_shift(with_swap(@all()[lineup], line), turned(@all()[number], turn))
  }

  size = @size
  copy_swapped(@places[start..start + size], line, edit @wanted)
  entry = @entries[number]
  if entry.start == unopened {
    copy_swapped(@places[entry.parent..entry.parent + size], entry.line, edit @stored)
  } else {
    @stored.copy_from(@places[entry.start..entry.start + size])
  }

  spec moved = with_swap(@all()[lineup], line)
  proof tour.swap_keeps_lineup(@all()[lineup], line)
  proof if entry.start == unopened { tour.swap_keeps_lineup(@all()[number], entry.line) }
  prove every label in 0..size { @wanted[label] == moved[label] }
  prove every label in 0..size { @stored[label] == @all()[number][label] }
  first_gap = wrapped(Int(@wanted[1]) - @wanted[0], size)
  for turn in 0..size {
    if wrapped(Int(@stored[after(turn, size)]) - @stored[turn], size) != first_gap { continue }
    shift = u16(wrapped(Int(@stored[turn]) - @wanted[0], size))
    if is_shifted(@wanted[..size - turn], @stored[turn..], shift, u16(size))
        and is_shifted(@wanted[size - turn..], @stored[..turn], shift, u16(size)) {
      prove every label in 0..size {
        turned(@all()[number], turn)[label] == around(moved[label] + shift, size)
      } by {
        prove if label < size - turn {
          @stored[turn..][label] == around(Int(@wanted[..size - turn][label]) + shift, size)
        }

        prove if label >= size - turn {
          @stored[..turn][label + turn - size]
            == around(Int(@wanted[size - turn..][label + turn - size]) + shift, size)
        }
      }

      proof tour.even_shift_differs(moved, turned(@all()[number], turn), shift)
      return turn
    }
  }

  none
}

inline fn is_shifted(from: [u16], to: [u16], shift: u16, size: u16) -> Bool {
  require from.size == to.size
  claim if result and shift < size <= max_size {
    every i, place in from {
      if place < size { to[i] == around(Int(place) + shift, size) }
    }
  }

  var differences = u16(0)
  for i, place in from {
    invariant if differences == 0 {
      every done in 0..i {
        to[done] == min(from[done] +% shift, from[done] +% shift -% size)
      }
    }

    moved = place +% shift
    differences |= min(moved, moved -% size) ^ to[i]
  }

  differences == 0
}

inline fn copy_swapped(places: [u16], line: Int, edit out: [u16]) {
  require places.size == out.size
  claim every label, place in places {
    out[label] == swapped(place, line, after(line, places.size))
  }

  (first, second) = (u16(line), u16(after(line, places.size)))
  for label, place in places {
    out[label] = if place == first { second } else if place == second { first } else { place }
  }
}

// In order, and as often as each divides the number.
pub fn prime_factors(number: Size) -> List<Int> {
  claim every factor in result { factor >= 2 }

  var factors = List<Int>(), rest = number, factor = 2
  while factor * factor <= rest {
    if rest % factor == 0 {
      factors.push(factor)
      rest /= factor
    } else {
      factor += 1
    }
  }

  if rest > 1 { factors.push(rest) }
  factors
}

// A turn that changes nothing moves label 0 as far as it moves label 1, which rules out nearly all.
// `factors` are the size's prime factors.
pub inline fn period_of(size: Size, factors: [Int], place_of: fn(Int) -> Int) -> Int {
  proved require every factor in factors { factor >= 2 }
  claim 0 <= result <= size
  claim result == size or every label in 0..size {
    wrapped(place_of(wrapped(label + result - size, size)) - place_of(label), size)
      == wrapped(place_of(result) - place_of(0), size)
  }

  var period = size
  for factor in factors {
    invariant 0 <= period <= size
    invariant period == size or every label in 0..size {
      wrapped(place_of(wrapped(label + period - size, size)) - place_of(label), size)
        == wrapped(place_of(period) - place_of(0), size)
    }

    turn = Int(u32(period) / u32(factor))
    shift = wrapped(place_of(turn) - place_of(0), size)
    var label = 1
    while label < size
        and wrapped(place_of(wrapped(label + turn - size, size)) - place_of(label), size) == shift {
      invariant 1 <= label and every done in 1..label {
        wrapped(place_of(wrapped(done + turn - size, size)) - place_of(done), size) == shift
      }

      label += 1
    }

    if label == size { period = turn }
  }

  period
}

// A sketch adds a term for the distance from each label to the next, and one for the difference
// between each two neighbors' labels. Shifts and turns change none of them, and a swap only seven.
fn Lineups.sketch_of(self, start: Int) -> u32 {
  var sketch = u32(0)
  for i in 0..@size {
    next = start + after(i, @size)
    sketch +%= @strand_term(@places[start + i], @places[next])
      +% @neighbor_term(@labels[start + i], @labels[next])
  }

  sketch
}

// A sketch doesn't see where its terms are, so in a regular lineup, thousands of others share it.
// This reads all of an open lineup after a swap, and adds a term for each turn of it.
fn Lineups.whole_hash(self, start: Int, line: Int) -> u32 {
  base = hashing.factor
  size = @size
  places = @places[start..start + size].map(place => swapped(place, line, after(line, size)))
  steps = List.filled_by(size, i => u64(@strand_term(places[i], places[after(i, size)])))

  // `number` has the steps as its digits, and a turn moves the first of them to the end.
  var number = u64(0), lap = u64(1), hash = u32(0)
  for step in steps { (number, lap) = (number *% base +% step, lap *% base) }
  for step in steps {
    hash +%= scattered(Int(number >> 1))
    number = number *% base -% step *% lap +% step
  }

  hash
}

inline fn Lineups.sketch_change(self, start: Int, line: Int) -> u32 {
  [previous, first, second, following] = @labels_around(start, line)
  next = after(line, @size)
  (@neighbor_term(previous, second) -% @neighbor_term(previous, first))
    +% (@neighbor_term(second, first) -% @neighbor_term(first, second))
    +% (@neighbor_term(first, following) -% @neighbor_term(second, following))
    +% (@strand_terms(start, first, next) -% @strand_terms(start, first, line))
    +% (@strand_terms(start, second, line) -% @strand_terms(start, second, next))
}

// The terms for the two strands that end on a label's line, if that were at `place`.
inline fn Lineups.strand_terms(self, start: Int, label: Int, place: Int) -> u32 {
  @strand_term(@places[start + before(label, @size)], place)
    +% @strand_term(place, @places[start + after(label, @size)])
}

inline fn Lineups.strand_term(self, from: Int, to: Int) -> u32 {
  scattered(wrapped(to - from, @size))
}

inline fn Lineups.neighbor_term(self, left: Int, right: Int) -> u32 {
  scattered(@size + wrapped(right - left, @size))
}

inline fn scattered(number: Int) -> u32 {
  product = u64.wrap(number) *% hashing.factor
  u32(((product ^ (product >> 29)) *% product) >> 32)
}

inline fn Lineups.home(self, hash: u32) -> Int { hash & (@slots.size - 1) }

// The hash table is at most half full.
fn Lineups.add(edit self, entry: Entry, meaning: ProofOnly<Meaning>) {
  require @entries.size < max_count
  proved require meaning.places.size == @size,
    is_lineup(meaning.places),
    not has_short(meaning.places)
  proved require is_period(meaning.places, entry.period), @keeps(entry, meaning.places)
  proved require entry.start == unopened
    or (@entries.is_empty() and every link in @links { link.lineup == unknown })
  claim @all() == (old self).all() + [meaning.places] and @extends(old self)

  @entries.push(entry)
  @meanings = proof_only(Meanings { all: @meanings.all + [meaning.places] })
  if 2 * @entries.size > @slots.size {
    @slots = List.filled(4 * @slots.size, u32(0))
    for number in 0..@entries.size - 1 { @enter(number) }
  }

  @enter(@entries.size - 1)
}

inline fn Lineups.enter(edit self, number: Int) {
  var at = @home(@entries[number].hash)
  while @slots[at] != 0 { at = (at + 1) & (@slots.size - 1) }
  @slots[at] = u32(number + 1)
}
