// A queue that gives out the items of the lowest rank first, and those in the order they came. It
// has a list for each rank, so it suits ranks that are close together.

data Bucket { items: List<u64> = [], taken: Size = 0 }

pub type Ranked {
  buckets: List<Bucket> = [],
  first_rank: Int = 0,  // That of buckets[0].
  lowest: Int = 0,      // No rank below this has any items.
  pub readonly size: Size = 0,
}
  claim every bucket in @buckets { bucket.taken == 0 or bucket.taken < bucket.items.size }
  claim @size == @buckets.sum(bucket => bucket.items.size - bucket.taken)

spec fn Bucket.has(self, item: Int) -> Bool {
  any at in @taken..@items.size { @items[at] == item }
}

pub spec fn Ranked.has(self, item: Int) -> Bool {
  opaque
  any bucket in @buckets { bucket.has(item) }
}

pub proof fn Ranked.empty_has_nothing(self) {
  require @size == 0
  claim every item: Int { not @has(item) }
}

pub fn Ranked.new() -> Ranked { Ranked {} }

pub inline fn Ranked.push(edit self, rank: Int, item: u64) {
  // Nothing is lost.
  claim @has(item)
  claim every other: Int {
    if (old self).has(other) { @has(other) }
  }

  if not (0 <= rank - @first_rank < @buckets.size) { @make_room(rank) }
  @buckets[rank - @first_rank].items.push(item)
  @lowest = min(@lowest, rank)
  @size += 1
}

fn Ranked.make_room(edit self, rank: Int) {
  claim every item: Int {
    if (old self).has(item) { @has(item) }
  }

  if rank >= @first_rank {
    @buckets.grow_to(rank - @first_rank + 1, Bucket {})
    return
  }

  more = @first_rank - rank + @buckets.size
  var buckets = List.filled(more, Bucket {})
  buckets.append(replace(edit @buckets, []))
  @buckets = buckets
  @first_rank -= more
}

// Returns none if the queue is empty.
pub inline fn Ranked.lowest_rank(edit self) -> Int? {
  claim (result is none) == (@size == 0) and @size == old @size
  claim if result is some(rank) { not @items(rank).is_empty() }
  claim every item: Int { (old self).has(item) == @has(item) }

  if @size == 0 { return none }
  while @buckets[@lowest - @first_rank].items.is_empty() { @lowest += 1 }
  @lowest
}

pub fn Ranked.items(self, rank: Int) -> [u64] {
  claim never panics

  bucket = @buckets.get(rank.checked_sub(@first_rank) else return []) else return []
  bucket.items[bucket.taken..]
}

// Replaces `out` with the first items of a rank, up to `most` of them.
pub fn Ranked.pop_into(edit self, rank: Int, most: Size, edit out: List<u64>) {
  claim every item: Int {
    if (old self).has(item) {
      @has(item) or any taken in out { taken == item }
    }
  }

  claim if most > 0 and not (old self).items(rank).is_empty() { not out.is_empty() }

  edit bucket = @buckets[rank - @first_rank]
  end = min(bucket.taken + most, bucket.items.size)
  out.clear()
  out.extend(bucket.items[bucket.taken..end])
  bucket.taken = end
  if end == bucket.items.size {
    bucket = Bucket {}
  } else if end > bucket.items.size / 2 {
    bucket = Bucket { items: copy bucket.items[end..] }
  }

  @size -= out.size
}

// Up to half of a list may be items that were taken.
pub fn Ranked.bytes(self) -> Int { 16 * @size + 32 * @buckets.size }
