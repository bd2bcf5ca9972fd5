// Goes through all the diagrams within reach a family at a time, on every core. It can't say which
// swaps a search would find. But if there's no kink at all, a search's answer only depends on how
// many diagrams there are, and this counts them tens or thousands of times faster.
import parallel
import ./bounds { Bounds, Counter }
import ./diagram { Diagram }
import ./families { Families }
import ./family { Door, Family, Ring }
import ./packing { Packing }
import ./ranked { Ranked }
import ./rulings
import ./search { Finding }
import ./seen { Seen }
import ./tour { Tour }

// A batch of families is split into jobs, which read the table side by side. What they find is
// then added to it on one core.
const families_per_job = 32
const most_families_per_batch = 2048
const listing_jobs = 16

// How many families to try each way round, before choosing to swap rows or columns within them.
const trial_families = 48

// A family's number has 32 bits.
const most_families = 1 << 31

// Once there are too many diagrams, it goes on in the hope of an end until it has this many times
// as many families, or at least so many.
const patience = 4
const least_patience = 1 << 16

type Survey {
  ring: Ring,
  families: Families,
  waiting: Ranked = Ranked.new(),  // The numbers of those that haven't been visited.
  diagrams: Int = 0,               // Exact but for `symmetric`, until it passes the capacity.
  symmetric: List<Symmetric> = [],
}

// A family that a turn of the labels maps to itself. Some of its orders are the same diagram, so
// it counts for `least` until it's worth listing them.
data Symmetric { number: Int, least: Int }

// What a job found. A family that isn't in the table may still be listed more than once.
data Report { diagrams: Int = 0, symmetric: List<Symmetric> = [], arrivals: List<Arrival> = [] }
data Arrival { family: Family, hash: u32, rank: i32 }

// Returns what `search.find_kink` does when it has room for `capacity` diagrams, in either order,
// or else none. It's always none if there's a kink. `memory` is in bytes.
pub fn settle(start: Diagram, capacity: seen.Capacity, memory: Int) -> Finding? {
  // It only says that there's no kink once no family is left, and if it gave up on none.
  claim if result is some(:no_kink(count)) {
    count <= capacity
      and last Survey.is_finished returned true
      and every Survey.advance(_, _) returned is_clear { is_clear }
  }

  if not (5 <= start.size() <= bounds.max_size) { return none }

  var survey = try Survey.started(start, capacity), give_up_at: Int? = none
  while not survey.is_finished() {
    // With too many diagrams, all that's left to learn is whether there's a kink among them.
    if survey.diagrams > capacity and give_up_at is none {
      if rulings.rule_out_kinks(start, memory - survey.bytes()) { return :out_of_room(capacity) }
      give_up_at = (patience * survey.families.size).clamp(least_patience, most_families)
    }

    if survey.families.size > (give_up_at else most_families) { return none }
    if survey.bytes() > memory { return none }
    if not survey.advance(capacity) { return none }
  }

  count = try survey.exact_count(capacity, memory)
  if count > capacity { :out_of_room(capacity) } else { :no_kink(count) }
}

// Flipping the grid about its diagonal changes no count, but may give far larger families.
fn Survey.started(start: Diagram, capacity: Int) -> Survey? {
  first = try Survey.tried(Tour.of(start), capacity)
  second = try Survey.tried(Tour.of(start.flipped()), capacity)
  is_first_better = first.diagrams * second.visited() >= second.diagrams * first.visited()
  if is_first_better { first } else { second }
}

fn Survey.tried(tour: Tour, capacity: Int) -> Survey? {
  ring = Ring.new(tour.rows.size)
  start = Family.of(tour)
  var survey = Survey { ring, families: Families.new(ring.size) }
  var walls: Bounds = [[0; 32]; 32]
  ring.walls(start, edit walls)
  hash = ring.hash(start.rows, ring.wall_sums(walls, ring.winding(start.columns)))
  survey.admit([Arrival { family: start, hash, rank: 0 }])
  while not survey.is_finished() and survey.visited() < trial_families {
    if not survey.advance(capacity) { return none }
  }

  survey
}

fn Survey.is_finished(self) -> Bool { @waiting.size == 0 }

fn Survey.visited(self) -> Int { @families.size - @waiting.size }

fn Survey.batch_size(self) -> Int { (@visited() / 4).clamp(8, most_families_per_batch) }

// With what the next batch may add: its reports, and a table of twice the size.
fn Survey.bytes(self) -> Int {
  3 * @families.bytes() + @waiting.bytes() + 16 * @symmetric.size + 2048 * @batch_size()
}

// Visits a batch of families. Returns false if one has a kink, or can't be counted.
fn Survey.advance(edit self, capacity: Int) -> Bool {
  wanted = @batch_size()
  var batch = List<u64>(), part = List<u64>()
  while batch.size < wanted and @waiting.lowest_rank() is some(rank) {
    @waiting.pop_into(rank, wanted - batch.size, edit part)
    batch.extend(part)
  }

  is_counting = @diagrams <= capacity
  reports = parallel.map(batch.chunks(families_per_job).list(), job => {
    visit(@ring, @families, job, is_counting)
  })

  for outcome in reports {
    report = outcome else return false
    @diagrams += report.diagrams
    @symmetric.extend(report.symmetric)
    @admit(report.arrivals)
  }

  true
}

simd fn Survey.admit(edit self, arrivals: [Arrival]) {
  var walls: Bounds = [[0; 32]; 32]
  for arrival in arrivals { @families.prefetch_slot(arrival.hash) }
  for arrival in arrivals {
    if @families.add(@ring, arrival.family, arrival.hash, edit walls) {
      @waiting.push(arrival.rank, u64(@families.size - 1))
    }
  }
}

// Counts each family's members, and lists the new families beyond its doors. Those beside large
// families are visited first, which passes the capacity soonest.
simd fn visit(ring: Ring, known: Families, job: [u64], is_counting: Bool) -> Report? {
  var report = Report {}, counter = Counter.new(), doors = List<Door>(), hashes = List<u32>()
  var walls: Bounds = [[0; 32]; 32], reach: Bounds = [[0; 32]; 32]
  for item in job { known.prefetch(Int(item)) }
  for item in job {
    number = Int(item)
    here = known.get(number)
    ring.walls(here, edit walls)
    for i in 0..ring.size { reach[i] = walls[i] }
    bounds.close(edit reach, ring.size)
    if ring.has_kink(here, reach) { return none }

    hashes.clear()
    ring.list_doors(here, reach, edit doors)
    winding = ring.winding(here.columns)
    sums = ring.wall_sums(walls, winding)
    for door in doors {
      hash = ring.hash(door.rows_beyond(here.rows), ring.sums_beyond(door, walls, sums, winding))
      known.prefetch_slot(hash)
      hashes.push(hash)
    }

    symmetries = ring.matches(here.rows, walls, here)
    for hash in hashes { known.prefetch_match(hash) }
    orders = if is_counting { try counter.count(reach, ring.size) } else { 0 }
    report.diagrams += orders / symmetries
    if symmetries > 1 and is_counting {
      report.symmetric.push(Symmetric { number, least: orders / symmetries })
    }

    for index, door in doors {
      rows = door.rows_beyond(here.rows)
      ring.pass(door, edit walls)
      is_known = known.has(ring, rows, walls, hashes[index])
      ring.pass(door, edit walls)
      if is_known { continue }
      report.arrivals.push(Arrival {
        family: try ring.beyond(here, reach, door),
        hash: hashes[index],
        rank: rank_of(orders),
      })
    }
  }

  report
}

// About -4 log2(orders).
inline fn rank_of(orders: Int) -> i32 {
  width = u64(orders).bit_width()
  i32(-4 * width - ((orders << 3 >> width) & 3))
}

// Only exact up to the capacity. Returns none if a symmetric family doesn't fit in memory.
fn Survey.exact_count(self, capacity: Int, memory: Int) -> Int? {
  if @diagrams > capacity { return @diagrams }

  share = max(memory - @families.bytes(), 0) / listing_jobs
  extras =
    parallel.filled_by(min(@symmetric.size, listing_jobs), job => @list_symmetric(job, share))
  var count = @diagrams
  for extra in extras { count += try extra }
  count
}

// How many more diagrams one job's symmetric families have than they were counted for.
fn Survey.list_symmetric(self, job: Int, memory: Int) -> Int? {
  var extra = 0
  for index in job..@symmetric.size by listing_jobs {
    Symmetric { number, least } = @symmetric[index]
    extra += try count_members(@families.get(number).member(@ring.size), memory) - least
  }

  extra
}

// Lists a family's diagrams one by one.
fn count_members(start: Diagram, memory: Int) -> Int? {
  packing = Packing.new(start.size())
  var members = Seen.new(packing.words(), search.capacity(start.size(), memory))
  var key = List.filled(packing.words(), u64(0)), visited = 0
  packing.pack(start, edit key)
  if members.add(key, seen.hash(key)) is :full { return none }
  while visited < members.size {
    var diagram = packing.unpack(members.key(visited))
    visited += 1
    for line in 0..diagram.size() {
      if not diagram.can_swap(:column, line) { continue }
      diagram.swap(:column, line)
      packing.pack(diagram, edit key)
      if members.add(key, seen.hash(key)) is :full { return none }
      diagram.swap(:column, line)
    }
  }

  members.size
}
