// The families that a survey has met, numbered in the order they came. Each is packed into 2 bytes
// for each label. A hash only says where to look, and a match always compares the families.
import masks
import ./bounds { Bounds, Side, Spots }
import ./family { Family, Ring }

// Vector code reads this many labels at once, whatever the size.
const padding = 32

// `number` is one more than the family's, and 0 in an empty slot.
data Slot { hash: u32, number: u32 }

const empty = Slot { hash: 0, number: 0 }

pub type Families { side: Side, packed: List<u16>, slots: List<Slot>, pub readonly size: Size = 0 }

pub fn Families.new(side: Side) -> Families {
  Families { side, packed: List.filled(padding, u16(0)), slots: List.filled(256, empty) }
}

pub fn Families.bytes(self) -> Int { 2 * @packed.size + 8 * @slots.size }

pub inline fn Families.get(self, number: Int) -> Family {
  packed = @packed[number * @side..][..padding]
  var found = Family { rows: [0; 32], columns: Spots { laps: [0; 32], places: [0; 32] } }
  for j in 0..32 { found.rows[j] = i8(packed[j] & 31) }
  for j in 0..32 { found.columns.places[j] = i8((packed[j] >> 5) & 31) }
  for j in 0..32 { found.columns.laps[j] = i8(packed[j] >> 10) }
  found
}

pub inline fn Families.prefetch(self, number: Int) {
  @packed.prefetch(number * @side)
  @packed.prefetch(number * @side + padding - 1)
}

pub inline fn Families.prefetch_slot(self, hash: u32) { @slots.prefetch(@home(hash)) }

// Starts to fetch the family that `has` is likeliest to compare.
pub inline fn Families.prefetch_match(self, hash: u32) {
  var at = @home(hash)
  while (@slots[at].number != 0) & (@slots[at].hash != hash) { at = @next_slot(at) }
  @prefetch(Int(@slots[at].number) - 1)
}

// Whether `is_wanted` accepts the number of one of the families that have this hash.
pub inline fn Families.has(self, hash: u32, is_wanted: fn(Int) -> Bool) -> Bool {
  var at = @home(hash)
  while @slots[at].number != 0 {
    if @slots[at].hash == hash and is_wanted(@slots[at].number - 1) { return true }
    at = @next_slot(at)
  }

  false
}

// Returns false if the family is already here. `walls` is scratch space.
pub inline fn Families.add(
  edit self,
  ring: Ring,
  new: Family,
  hash: u32,
  edit walls: Bounds,
) -> Bool {
  // Laps only grow along a tour, by at most one for each label.
  Spots { laps, places } = new.columns
  var packed = [u16(0); 32]
  for j in 0..32 {
    packed[j] =
      u16.wrap(new.rows[j]) | (u16.wrap(places[j]) <<% 5) | (u16.wrap(laps[j] -% laps[0]) <<% 10)
  }

  // Two ways to a family often arrive at the very same member.
  is_known = @has(hash, number => {
    stored = @packed[number * @side..][..padding]
    if (masks.bitmask_x32(j => stored[j] != packed[j]) & bounds.first_lanes(@side)) == 0 {
      return true
    }

    ring.walls(new, edit walls)
    ring.matches(new.rows, walls, @get(number)) > 0
  })

  if is_known { return false }

  @packed.grow_by(@side, 0)
  @packed[@size * @side..][..padding].copy_from(packed)
  @size += 1
  if 2 * @size > @slots.size { @grow() }
  @enter(Slot { hash, number: u32(@size) })
  true
}

fn Families.grow(edit self) {
  for slot in replace(edit @slots, List.filled(2 * @slots.size, empty)) {
    if slot.number != 0 { @enter(slot) }
  }
}

inline fn Families.enter(edit self, slot: Slot) {
  var at = @home(slot.hash)
  while @slots[at].number != 0 { at = @next_slot(at) }
  @slots[at] = slot
}

// Homes are in the order of the mixed hashes, so growing passes through both tables in order.
inline fn Families.home(self, hash: u32) -> Int {
  Int((u64(hash) *% 0x9e37_79b9_7f4a_7c15).mul_high(u64(@slots.size)))
}

inline fn Families.next_slot(self, at: Int) -> Int { (at + 1) & (@slots.size - 1) }
