// The keys that a search has seen, numbered in the order they came. They lie end to end in one
// list, and a hash table of 4-byte slots finds them. A match always compares whole keys, so two
// diagrams are never taken for each other.
import ./hashing
import ./records

// A slot's low bits are a key's number plus 1, and the bits left over are from the key's hash, so
// that most wrong keys are passed over without being fetched.
type Slot = u32

const empty: Slot = 0
const initial_slots = 64
const lookahead = 32

pub const max_capacity = 0xffff_ffff
pub type Capacity = Int where 0 <= it <= max_capacity

pub type Seen {
  pub readonly words: Size,
  pub readonly capacity: Capacity,
  number_mask: Slot,
  keys: List<u64> = [],
  slots: List<Slot>,
  pub readonly size: Size = 0,
}
  claim @size <= @capacity and @keys.size == @size * @words
  claim @slots.size <= @capacity + @capacity / 2 + 1

pub spec fn Seen.key_list(self) -> [[u64]] {
  opaque

  claim result.size == @size

  records.split(@keys, @words, @size)
}

pub type Addition = added | known(number: Int) | full

// The table is at most two thirds full, so it takes 6 bytes for each key that there's room for.
pub fn bytes_per_key(words: Size) -> Int { 8 * words + 6 }

// What its two lists take now.
pub spec fn Seen.stored_bytes(self) -> Int {
  claim result <= @capacity * (8 * @words + 6) + 4

  8 * @keys.size + 4 * @slots.size
}

fn slots_for(key_count: Size) -> Size { key_count + key_count / 2 + 1 }

// Memory is only taken as keys are added.
pub fn Seen.new(words: Size, capacity: Capacity) -> Seen {
  Seen {
    words,
    capacity,
    number_mask: u32((1 << u64(capacity).bit_width()) - 1),
    slots: List.filled(min(initial_slots, slots_for(capacity)), empty),
  }
}

// What it will take once its table has next grown.
pub fn Seen.bytes(self) -> Int { 8 * @keys.size + 4 * @grown_slots() }

fn Seen.grown_slots(self) -> Int {
  factor = if @slots.size < 1 << 20 { 4 } else { 2 }
  min(factor * @slots.size, slots_for(@capacity))
}

pub fn Seen.key(self, number: Int) -> [u64] {
  require 0 <= number < @size
  claim result == @key_list()[number]

  @keys[number * @words..(number + 1) * @words]
}

// Returns the key's number.
pub fn Seen.find(self, key: [u64]) -> Int? {
  slot = @slots[@find_slot(key, hash(key))]
  if slot == empty { none } else { @number_in(slot) }
}

// Starts to fetch a key's slot, for an `add` that comes a little later.
pub inline fn Seen.prefetch(self, key_hash: u64) { @slots.prefetch(@home(key_hash)) }

// Once that's come, starts to fetch the key that `add` will compare, if there is one.
pub inline fn Seen.prefetch_match(self, key_hash: u64) {
  var at = @home(key_hash)
  while (@slots[at] != empty) & ((@slots[at] & ~@number_mask) != @tag(key_hash)) {
    at = @next_slot(at)
  }

  @keys.prefetch(@number_in(@slots[at]) * @words)
}

// `key_hash` has to be the key's `hash`.
pub inline fn Seen.add(edit self, key: [u64], key_hash: u64) -> Addition {
  require key.size == @words
  claim @size == old @size + if result is :added { 1 } else { 0 }
  claim if result is :full { @size == @capacity }

  // A key is never passed off as known, and none is lost.
  claim if result is :known(number) { 0 <= number < @size and @key(number) == key }
  claim @keys == if result is :added { old @keys + key } else { old @keys }
  claim @key_list()
    == if result is :added { (old self).key_list() + [key] } else { (old self).key_list() }
  claim result is :full or @key_list().has(key)

  at = @find_slot(key, key_hash)
  if @slots[at] != empty { return :known(@number_in(@slots[at])) }
  if @size == @capacity { return :full }

  @slots[at] = @slot_for(@size, key_hash)
  @keys.extend(key)
  @size += 1
  proof records.split_grows(old @keys, @keys, @words, old @size)
  if slots_for(@size) > @slots.size { @grow() }
  :added
}

pub inline fn hash(key: [u64]) -> u64 {
  var mixed = hashing.factor
  for word in key {
    mixed ^= word
    mixed = (mixed *% hashing.factor) ^ mixed.mul_high(hashing.factor)
  }

  mixed
}

// Returns the slot that holds the key, or else the empty one where it belongs.
inline fn Seen.find_slot(self, key: [u64], key_hash: u64) -> Int {
  tag = @tag(key_hash)
  var at = @home(key_hash)
  loop {
    slot = @slots[at]
    if slot == empty { return at }
    if (slot & ~@number_mask) == tag and @key(@number_in(slot)) == key { return at }
    at = @next_slot(at)
  }
}

// The table is rebuilt from the keys, so the old one is freed before the new one is made.
fn Seen.grow(edit self) {
  slot_count = @grown_slots()
  @slots = []
  @slots = List.filled(slot_count, empty)
  for number in 0..@size {
    if number + lookahead < @size { @prefetch(hash(@key(number + lookahead))) }
    key_hash = hash(@key(number))
    var at = @home(key_hash)
    while @slots[at] != empty { at = @next_slot(at) }
    @slots[at] = @slot_for(number, key_hash)
  }
}

// The home slot comes from the hash's top bits, and the tag from its bottom ones.
inline fn Seen.home(self, key_hash: u64) -> Int { Int(key_hash.mul_high(u64(@slots.size))) }

inline fn Seen.tag(self, key_hash: u64) -> Slot { u32.wrap(key_hash) & ~@number_mask }

inline fn Seen.next_slot(self, at: Int) -> Int {
  if at == @slots.size - 1 { 0 } else { at + 1 }
}

inline fn Seen.slot_for(self, number: Int, key_hash: u64) -> Slot {
  @tag(key_hash) | u32(number + 1)
}

inline fn Seen.number_in(self, slot: Slot) -> Int { Int(slot & @number_mask) - 1 }
