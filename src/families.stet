// The families that a survey has met, numbered in the order they came. Each is packed into 2 bytes
// for each label. A hash only says where to look, and a match always compares the families.
part proofs/families

import masks
import ./bounds { Bounds, Side, Spots }
import ./family { Family, Ring }
import ./hashing
import ./layouts { Layout }
import ./records
import ./tour
import ./vectors { Lanes, first_lanes }

// Vector code reads this many labels at once, whatever the size.
const padding = 32

// `number` is one more than the family's, and 0 in an empty slot.
data Slot { hash: u32, number: u32 }

const empty = Slot { hash: 0, number: 0 }

pub type Families {
  pub readonly side: Side,
  packed: List<u16>,
  slots: List<Slot>,
  pub readonly size: Size = 0,
}
  claim @packed.size == @size * @side + padding
  claim every stored in @layouts() {
    stored.is_sound() and stored.laps[0] == 0 and stored.size() == @side
  }
  claim every stored in @layouts() { @share_winding(stored) }

pub fn Families.new(side: Side) -> Families {
  Families { side, packed: List.filled(padding, u16(0)), slots: List.filled(256, empty) }
}

pub fn Families.bytes(self) -> Int { 2 * @packed.size + 8 * @slots.size }

pub inline fn Families.get(self, number: Int) -> Family {
  require 0 <= number < @size
  claim result.layout(@side) == @layouts()[number]
  claim result.is_sound(@side) and result.columns.laps[0] == 0

  packed = @packed[number * @side..][..padding]
  var found = Family { rows: [0; 32], columns: Spots { laps: [0; 32], places: [0; 32] } }
  for j in 0..32 { found.rows[j] = i8(packed[j] & 31) }
  for j in 0..32 { found.columns.places[j] = i8((packed[j] >> 5) & 31) }
  for j in 0..32 { found.columns.laps[j] = i8(packed[j] >> 10) }
  prove @layouts()[number] == unpacked(packed[..@side]) by {
    prove number * @side + @side <= @size * @side
  }

  prove found.layout(@side) == unpacked(packed[..@side])
  found
}

pub inline fn Families.prefetch(self, number: Int) {
  @packed.prefetch(number * @side)
  @packed.prefetch(number * @side + padding - 1)
}

pub inline fn Families.prefetch_slot(self, hash: u32) { @slots.prefetch(@home(hash)) }

// Starts to fetch the family that `has` is likeliest to compare.
pub inline fn Families.prefetch_match(self, hash: u32) {
  var at = @home(hash)
  while (@slots[at].number != 0) & (@slots[at].hash != hash) { at = @next_slot(at) }
  @prefetch(Int(@slots[at].number) - 1)
}

// Whether the family with these rows and walls is here.
pub inline fn Families.has(self, ring: Ring, rows: Lanes<i8>, walls: Bounds, hash: u32) -> Bool {
  proved require ring.size == @side, tour.is_lineup(family.numbers(rows, @side))

  // A family is never passed off as known.
  claim if result {
    every new: Layout {
      if new.is_sound()
          and tour.differ_by_shift(new.rows, family.numbers(rows, @side))
          and family.are_walls(walls, @side, new)
          and @share_winding(new) {
        @cover(new)
      }
    }
  }

  number = @find(hash, other => ring.matches(rows, walls, @get(other)) > 0) else return false
  proof @match_is_here(number, rows, walls)
  true
}

// The number of a family that has this hash, and that `is_wanted` accepts.
inline fn Families.find(self, hash: u32, is_wanted: fn(Int) -> Bool) -> Int? {
  var at = @home(hash)
  while @slots[at].number != 0 {
    number = Int(@slots[at].number) - 1
    if @slots[at].hash == hash and is_wanted(number) { return number }
    at = @next_slot(at)
  }

  none
}

// Returns false if the family is already here. `walls` is scratch space.
pub inline fn Families.add(
  edit self,
  ring: Ring,
  new: Family,
  hash: u32,
  edit walls: Bounds,
) -> Bool {
  proved require ring.size == @side, new.is_sound(@side), @share_winding(new.layout(@side))

  // A family is never passed off as known, and none is lost.
  claim @cover(new.layout(@side)) and @share_winding(new.layout(@side))
  claim (old self).layouts().is_prefix_of(@layouts()) and @side == old @side
  claim @size == old @size + Int(result)

  // Laps only grow along a tour, by at most one for each label.
  Spots { laps, places } = new.columns
  var packed = [u16(0); 32]
  for j in 0..32 {
    packed[j] =
      u16.wrap(new.rows[j]) | (u16.wrap(places[j]) <<% 5) | (u16.wrap(laps[j] -% laps[0]) <<% 10)
  }

  spec layout = new.layout(@side)
  spec record = unpacked(packed[..@side])
  proof layouts.laps_are_few(layout)
  prove every j in 0..@side {
    record.rows[j] == layout.rows[j]
      and record.places[j] == layout.places[j]
      and record.laps[j] == layout.laps[j] - layout.laps[0]
  } by {
    packs_a_label(new.rows[j], places[j], laps[j] -% laps[0])
  }

  proof layouts.whole_laps_change_nothing(layout, record)
  if @find(hash, number => @is_at(number, ring, new, packed, edit walls)) is not none {
    return false
  }

  @packed.grow_by(@side, 0)
  @packed[@size * @side..][..padding].copy_from(packed)
  @size += 1
  proof records.split_grows(old @packed, @packed, @side, old @size)
  prove @packed[old @size * @side..old @size * @side + @side] == packed[..@side]
  prove @layouts() == (old self).layouts() + [record]
  if 2 * @size > @slots.size { @grow() }
  @enter(Slot { hash, number: u32(@size) })
  true
}

// Whether family `number` is `new`, which packs as `packed`.
inline fn Families.is_at(
  self,
  number: Int,
  ring: Ring,
  new: Family,
  packed: [u16; 32],
  edit walls: Bounds,
) -> Bool {
  require 0 <= number < @size
  proved require ring.size == @side, new.is_sound(@side), @share_winding(new.layout(@side))
  proved require unpacked(packed[..@side]).covers(new.layout(@side))
  claim if result { @cover(new.layout(@side)) }

  // Two ways to a family often arrive at the very same member.
  stored = @packed[number * @side..][..padding]
  if (masks.bitmask_x32(j => stored[j] != packed[j]) & first_lanes(@side)) == 0 {
    prove every j in 0..@side { stored[j] == packed[j] }
    prove stored[..@side] == packed[..@side]
    prove @layouts()[number] == unpacked(stored[..@side]) by {
      prove number * @side + @side <= @size * @side
    }

    return true
  }

  ring.walls(new, edit walls)
  if ring.matches(new.rows, walls, @get(number)) == 0 { return false }
  proof @match_is_here(number, new.rows, walls)
  true
}

fn Families.grow(edit self) {
  for slot in replace(edit @slots, List.filled(2 * @slots.size, empty)) {
    if slot.number != 0 { @enter(slot) }
  }
}

inline fn Families.enter(edit self, slot: Slot) {
  var at = @home(slot.hash)
  while @slots[at].number != 0 { at = @next_slot(at) }
  @slots[at] = slot
}

// Homes are in the order of the mixed hashes, so growing passes through both tables in order.
inline fn Families.home(self, hash: u32) -> Int {
  Int((u64(hash) *% hashing.factor).mul_high(u64(@slots.size)))
}

inline fn Families.next_slot(self, at: Int) -> Int { (at + 1) & (@slots.size - 1) }
