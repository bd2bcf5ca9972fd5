// Goes through all the diagrams within reach a family at a time, on every core. It can't say which
// swaps a search would find. But if there's no kink at all, a search's answer only depends on how
// many diagrams there are, and this counts them tens or thousands of times faster.
part proofs/survey

import parallel
import ./bounds { Bounds, Counter }
import ./diagram { Axis, Diagram }
import ./families { Families }
import ./family { Door, Family, Ring }
import ./layouts { Layout }
import ./packing { Packing }
import ./ranked { Ranked }
import ./reach {
  is_shift, is_stuck, is_swap_of, may_swap, shows_kink, side, trapped_flip_is_stuck,
  trapped_is_stuck,
}
import ./rulings
import ./search { Finding }
import ./seen { Seen }
import ./tour { Tour }
import ./vectors

// A batch of families is split into jobs, which read the table side by side. What they find is
// then added to it on one core.
const families_per_job = 32
const most_families_per_batch = 2048
const listing_jobs = 16

// How many families to try each way round, before choosing to swap rows or columns within them.
const trial_families = 48

// A family's number has 32 bits.
const most_families = 1 << 31

// Once there are too many diagrams, it goes on in the hope of an end until it has this many times
// as many families, or at least so many.
const patience = 4
const least_patience = 1 << 16

// By `Survey.work`, a count of this much takes about a second. One that's four times as long is
// paused, to see whether it's that quick the other way round.
const quick_work = 1 << 20
const slow_factor = 4

// Listing a diagram takes as long as visiting this many families.
const work_per_listing = 3

type Survey {
  ring: Ring,
  capacity: seen.Capacity,  // Past this many diagrams, it only looks for a kink.
  families: Families,
  waiting: Ranked = Ranked.new(),  // The numbers of those that haven't been visited.
  diagrams: Int = 0,               // Exact but for `symmetric`, until it passes the capacity.
  symmetric: List<Symmetric> = [],
}
  claim @ring.size == @families.side

// A family that a turn of the labels maps to itself. Some of its orders are the same diagram, so
// it counts for `least` until it's worth listing them.
data Symmetric { number: Int, least: Int }

// What a job found. A family that isn't in the table may still be listed more than once.
data Report { diagrams: Int = 0, symmetric: List<Symmetric> = [], arrivals: List<Arrival> = [] }
data Arrival { family: Family, hash: u32, rank: i32 }

// How a count ended.
pub type Tally =
  | exactly(diagrams: Int)  // These are all the diagrams within reach, and none has a kink.
  | too_many                // There are more than the capacity.
  | too_large               // It would take more memory, or more families, than it may.
  | blocked                 // A family has a kink, or can't be counted.
  | paused                  // It would take more work than it may, but can go on later.

// How far a survey may go. `memory` is in bytes.
data Limits { memory: Int, diagrams: Int? = none, families: Int? = none, work: Int? = none }

// Returns what `search.find_kink` does when it has room for `capacity` diagrams, in either order,
// or else none. It's always none if there's a kink. `memory` is in bytes.
pub fn settle(start: Diagram, capacity: seen.Capacity, memory: Int) -> Finding? {
  // It only says that there's no kink once no family is left, and if it gave up on none.
  claim if result is some(:no_kink(count)) {
    count <= capacity
      and last Survey.is_finished returned true
      and every Survey.advance(_) returned is_clear { is_clear }
  }

  // And then it's true, however many families and diagrams there are.
  claim if result is some(:no_kink(_)) { is_stuck(start) }

  var survey = (try Survey.both_ways(start, capacity)).0
  var stop = survey.explore(Limits { memory, diagrams: capacity, families: most_families })

  // With too many diagrams, all that's left to learn is whether there's a kink among them.
  if stop is some(:too_many) {
    if rulings.rule_out_kinks(start, memory - survey.bytes()) { return :out_of_room(capacity) }
    give_up_at = (patience * survey.families.size).clamp(least_patience, most_families)
    stop = survey.explore(Limits { memory, families: give_up_at })
  }

  match stop else survey.total(memory) {
    :exactly(count) => :no_kink(count)
    :too_many => :out_of_room(capacity)
    :too_large | :blocked | :paused => none
  }
}

// Counts for as long as its own tables fit in `memory` bytes, whatever the diagrams would take if
// they were packed. Its capacity is the most that any search can see, and it never ends paused.
// Only tests pass `quick`, so that a small knot's count is paused too.
pub fn count_all(start: Diagram, memory: Int, quick: Int = quick_work) -> Tally {
  claim if result is :exactly(count) { count <= seen.max_capacity and is_stuck(start) }

  // The trial can mislead, and then the other way round may take a fraction of the time and memory.
  var (survey, other) = Survey.both_ways(start, seen.max_capacity) else return :blocked
  var tally = survey.count(memory, slow_factor * quick)
  if tally is :paused {
    if other.quick_count(memory - survey.held_bytes(), quick) is some(count) {
      return :exactly(count)
    }

    tally = survey.count(memory)
  }

  if tally is :too_large {
    survey = other
    tally = survey.count(memory)
  }

  tally
}

// Counts a copy, so that whatever that takes is freed if it doesn't finish.
fn Survey.quick_count(self, memory: Int, most_work: Int) -> Int? {
  proved require @is_on_track()
  claim if result is some(count) { count <= @capacity }
  claim every start: Diagram {
    if result is not none and @is_from(start) { is_stuck(start) }
  }

  var trial = copy self
  if trial.count(memory, most_work) is :exactly(count) { count } else { none }
}

// The limits are looked at once more before the total, since listing can be most of the work.
fn Survey.count(edit self, memory: Int, most_work: Int? = none) -> Tally {
  proved require @is_on_track()

  // It only gives a count once no family is left, and if it gave up on none.
  claim if result is :exactly(count) {
    count <= @capacity
      and last Survey.is_finished returned true
      and every Survey.advance(_) returned is_clear { is_clear }
  }

  limits = Limits { memory, diagrams: @capacity, work: most_work }
  @explore(limits) else @limit_passed(limits) else @total(memory)
}

// Visits families until none is left, and then returns none. Otherwise it says why it stopped, and
// can go on later unless it's blocked.
fn Survey.explore(edit self, limits: Limits) -> Tally? {
  proved require @is_on_track()
  claim result is not some(:exactly(_))
  claim if result is not some(:blocked) {
    @is_on_track() and every Survey.advance(_) returned is_clear { is_clear }
  }

  claim every start: Diagram {
    if (old self).is_from(start) { @is_from(start) }
  }

  claim if result is none { last Survey.is_finished returned true }
  claim every start: Diagram {
    if result is none and (old self).is_from(start) { is_stuck(start) }
  }

  while not @is_finished() {
    // Every family is waiting or explored, so all are explored once none is waiting.
    invariant @is_on_track()

    // And the start's family is still among them.
    invariant every start: Diagram {
      if (old self).is_from(start) { @is_from(start) }
    }

    if @limit_passed(limits) is some(stop) { return stop }
    if not @advance() { return :blocked }
  }

  proof @waiting.empty_has_nothing()
  prove every start: Diagram {
    if @is_from(start) { is_stuck(start) }
  } by {
    explored_is_stuck(@families.layouts(), start)
  }

  none
}

fn Survey.limit_passed(self, limits: Limits) -> Tally? {
  if limits.diagrams is some(most) and @diagrams > most { return :too_many }
  if limits.families is some(most) and @families.size > most { return :too_large }
  if @bytes() > limits.memory { return :too_large }
  if limits.work is some(most) and @work() > most { return :paused }
  none
}

// Flipping the grid about its diagonal changes no count, but may give far larger families. The way
// that has them in a short trial comes first. Returns none if a trial is blocked, or if the grid is
// of a size that the survey doesn't take.
fn Survey.both_ways(start: Diagram, capacity: seen.Capacity) -> (Survey, Survey)? {
  claim if result is some((likelier, other)) {
    likelier.is_on_track()
      and likelier.is_from(start)
      and other.is_on_track()
      and other.is_from(start)
  }

  if not (5 <= start.size() <= vectors.max_size) { return none }

  first = try Survey.tried(start, capacity)
  second = try Survey.tried(start.flipped(), capacity)
  is_first_better = first.diagrams * second.visited() >= second.diagrams * first.visited()
  if is_first_better { (first, second) } else { (second, first) }
}

fn Survey.tried(diagram: Diagram, capacity: seen.Capacity) -> Survey? {
  proved require 5 <= diagram.size() <= vectors.max_size
  claim if result is some(survey) {
    survey.is_on_track() and is_among(survey.families.layouts(), diagram)
  }

  ring = Ring.new(diagram.size())
  places = Tour.of(diagram)
  proof tour.rows_are_drawn(places.columns, places.rows, diagram)
  start = Family.of(places)
  prove start.layout(ring.size).has_member(start.layout(ring.size), diagram)
  var survey = Survey { ring, capacity, families: Families.new(ring.size) }
  var walls: Bounds = [[0; 32]; 32]
  ring.walls(start, edit walls)
  hash = ring.hash(start.rows, ring.wall_sums(walls, ring.winding(start.columns)))
  survey.admit([Arrival { family: start, hash, rank: 0 }])
  while not survey.is_finished() and survey.visited() < trial_families {
    invariant survey.is_on_track() and is_among(survey.families.layouts(), diagram)

    if not survey.advance() { return none }
  }

  survey
}

fn Survey.is_finished(self) -> Bool { @waiting.size == 0 }

fn Survey.visited(self) -> Int { @families.size - @waiting.size }

fn Survey.batch_size(self) -> Int { (@visited() / 4).clamp(8, most_families_per_batch) }

// About the least that the whole count will take, in visits. A waiting family mostly leads to
// others.
fn Survey.work(self) -> Int {
  @visited() + 2 * @waiting.size + work_per_listing * @symmetric.sum(family => family.least)
}

fn Survey.held_bytes(self) -> Int { @families.bytes() + @waiting.bytes() + 16 * @symmetric.size }

// With what the next batch may add: its reports, and a table of twice the size. That's at most
// three times what it holds and 4 MB, so from 16M up it can always use a quarter of the memory.
fn Survey.bytes(self) -> Int { @held_bytes() + 2 * @families.bytes() + 2048 * @batch_size() }

// Visits a batch of families. Returns false if one has a kink, or can't be counted.
fn Survey.advance(edit self) -> Bool {
  proved require @is_on_track()
  claim if result { @is_on_track() }
  claim every diagram: Diagram {
    if is_among((old @families).layouts(), diagram) { is_among(@families.layouts(), diagram) }
  }

  batch = @take_batch()
  is_counting = @diagrams <= @capacity
  reports = parallel.filled_by(batch.size.ceil_div(families_per_job), index => {
    visit(@ring, @families, job_of(batch, index), is_counting)
  })

  spec visited = self

  for index, outcome in reports {
    invariant @has_grown_from(visited)
    invariant every item in batch[..min(index * families_per_job, batch.size)] {
      item < visited.families.size
        and is_explored(visited.families.layouts()[item], @families.layouts())
    }

    report = outcome else return false
    @diagrams += report.diagrams
    @symmetric.extend(report.symmetric)
    spec earlier = @families.layouts()
    @admit(report.arrivals)
    proof covering_does_no_harm(earlier, @families.layouts())
    proof covering_does_no_harm(
      with_arrivals(visited.families, report.arrivals),
      @families.layouts(),
    )
  }

  proof covering_does_no_harm(visited.families.layouts(), @families.layouts())
  true
}

fn Survey.take_batch(edit self) -> List<u64> {
  claim every number: Int {
    if (old @waiting).has(number) {
      @waiting.has(number) or any item in result { item == number }
    }
  }

  wanted = @batch_size()
  var batch = List<u64>(), part = List<u64>()
  while batch.size < wanted and @waiting.lowest_rank() is some(rank) {
    @waiting.pop_into(rank, wanted - batch.size, edit part)
    batch.extend(part)
  }

  batch
}

inline fn job_of(batch: [u64], index: Int) -> [u64] {
  batch[index * families_per_job..min((index + 1) * families_per_job, batch.size)]
}

simd fn Survey.admit(edit self, arrivals: [Arrival]) {
  proved require may_enter(@families, arrivals), @families.size > 0 or arrivals.size == 1
  claim @has_grown_from(old self)
  claim every arrival in arrivals { @families.cover(arrival.family.layout(@ring.size)) }

  var walls: Bounds = [[0; 32]; 32]
  for arrival in arrivals { @families.prefetch_slot(arrival.hash) }
  for done, arrival in arrivals {
    invariant @has_grown_from(old self) and may_enter(@families, arrivals)
    invariant every earlier in arrivals[..done] {
      @families.cover(earlier.family.layout(@ring.size))
    }

    if @families.add(@ring, arrival.family, arrival.hash, edit walls) {
      @waiting.push(arrival.rank, u64(@families.size - 1))
    }
  }
}

// Counts each family's members, and lists the new families beyond its doors. Those beside large
// families are visited first, which passes the capacity soonest.
simd fn visit(ring: Ring, known: Families, job: [u64], is_counting: Bool) -> Report? {
  proved require ring.size == known.side
  claim if result is some(report) { is_reported(known, job, report) }

  var report = Report {}, counter = Counter.new(), doors = List<Door>(), hashes = List<u32>()
  var walls: Bounds = [[0; 32]; 32], implied: Bounds = [[0; 32]; 32]
  for item in job { known.prefetch(Int(item)) }
  for done, item in job {
    invariant may_enter(known, report.arrivals)

    // Each family so far has no kink, and its doors lead to known families or to arrivals.
    invariant every earlier in job[..done] {
      earlier < known.size
        and is_explored(known.layouts()[earlier], with_arrivals(known, report.arrivals))
    }

    number = Int(item)
    here = known.get(number)
    ring.measure(here, edit walls, edit implied)
    if ring.has_kink(here, implied) { return none }

    ring.list_doors(here, implied, edit doors)
    hash_beyond(ring, known, here, walls, doors, edit hashes)
    symmetries = ring.matches(here.rows, walls, here)
    for hash in hashes { known.prefetch_match(hash) }
    orders = if is_counting { try counter.count(implied, ring.size) } else { 0 }
    report.diagrams += orders / symmetries
    if symmetries > 1 and is_counting {
      report.symmetric.push(Symmetric { number, least: orders / symmetries })
    }

    spec layout = here.layout(ring.size)
    spec earlier_arrivals = report.arrivals
    for index, door in doors {
      invariant may_enter(known, report.arrivals) and earlier_arrivals.is_prefix_of(report.arrivals)
      invariant every earlier in doors[..index] {
        leads_into(earlier, layout, with_arrivals(known, report.arrivals))
      }

      if is_known_beyond(ring, known, here, door, hashes[index], edit walls) { continue }

      next = try ring.beyond(here, implied, door)
      spec so_far = report.arrivals
      report.arrivals.push(Arrival { family: next, hash: hashes[index], rank: rank_of(orders) })
      proof more_arrivals_do_no_harm(known, so_far, report.arrivals)
      prove with_arrivals(known, report.arrivals)[known.size + so_far.size]
        == next.layout(ring.size)
      prove leads_into(door, layout, with_arrivals(known, report.arrivals))
    }

    proof more_arrivals_do_no_harm(known, earlier_arrivals, report.arrivals)
    proof doors_explore_family(
      layout,
      implied,
      ring.size,
      doors,
      with_arrivals(known, report.arrivals),
    )
  }

  report
}

// Replaces `hashes` with those of the families beyond the doors, and starts to fetch their slots.
inline fn hash_beyond(
  ring: Ring,
  known: Families,
  here: Family,
  walls: Bounds,
  doors: [Door],
  edit hashes: List<u32>,
) {
  hashes.clear()
  winding = ring.winding(here.columns)
  sums = ring.wall_sums(walls, winding)
  for door in doors {
    hash = ring.hash(door.rows_beyond(here.rows), ring.sums_beyond(door, walls, sums, winding))
    known.prefetch_slot(hash)
    hashes.push(hash)
  }
}

// `walls` are the family's own, and are left as they were.
inline fn is_known_beyond(
  ring: Ring,
  known: Families,
  here: Family,
  door: Door,
  hash: u32,
  edit walls: Bounds,
) -> Bool {
  proved require ring.size == known.side,
    here.is_sound(ring.size),
    known.share_winding(here.layout(ring.size))
  proved require door.belongs_to(here.layout(ring.size)),
    family.are_walls(walls, ring.size, here.layout(ring.size))
  claim family.are_walls(walls, ring.size, here.layout(ring.size))
  claim if result { leads_into(door, here.layout(ring.size), known.layouts()) }

  spec layout = here.layout(ring.size)
  rows = door.rows_beyond(here.rows)
  proof family.rows_are_passed(door, here, rows, ring.size)
  ring.pass(door, edit walls)
  spec passed = walls
  is_known = known.has(ring, rows, walls, hash)
  ring.pass(door, edit walls)
  proof family.passing_twice_restores_walls(door, layout, old walls, passed, walls, ring.size)
  prove every member: Layout {
    if is_known and door.lets_out(member, layout) { known.cover(door.passed_by(member)) }
  } by {
    family.door_belongs_to_kin(door, layout, member)
    family.walls_are_passed(door, layout, member, old walls, passed, ring.size)
  }

  is_known
}

// About -4 log2(orders).
inline fn rank_of(orders: Int) -> i32 {
  width = u64(orders).bit_width()
  i32(-4 * width - ((orders << 3 >> width) & 3))
}

// For a survey that has no family left. It's too large if a symmetric one can't be listed in
// memory.
fn Survey.total(self, memory: Int) -> Tally {
  claim if result is :exactly(count) { count <= @capacity }

  if @diagrams > @capacity { return :too_many }

  spare = max(memory - @families.bytes(), 0)
  extras = parallel.filled_by(min(@symmetric.size, listing_jobs), job => {
    @list_symmetric(job, spare / listing_jobs)
  })

  // A job that didn't fit in its share is run again by itself.
  var count = @diagrams
  for job, extra in extras {
    more = extra else @list_symmetric(job, spare) else return :too_large
    count += more
  }

  if count > @capacity { :too_many } else { :exactly(count) }
}

// How many more diagrams one job's symmetric families have than they were counted for.
fn Survey.list_symmetric(self, job: Int, memory: Int) -> Int? {
  var extra = 0
  for index in job..@symmetric.size by listing_jobs {
    Symmetric { number, least } = @symmetric[index]
    if least > search.capacity(@ring.size, memory) { return none }
    extra += try count_members(@families.get(number).member(@ring.size), memory) - least
  }

  extra
}

// Lists a family's diagrams one by one.
fn count_members(start: Diagram, memory: Int) -> Int? {
  packing = Packing.new(start.size())
  var members = Seen.new(packing.words(), search.capacity(start.size(), memory))
  var key = List.filled(packing.words(), u64(0)), visited = 0
  packing.pack(start, edit key)
  if members.add(key, seen.hash(key)) is :full { return none }
  while visited < members.size {
    var diagram = packing.unpack(members.key(visited))
    visited += 1
    for line in 0..diagram.size() {
      if not diagram.can_swap(:column, line) { continue }
      diagram.swap(:column, line)
      packing.pack(diagram, edit key)
      if members.add(key, seen.hash(key)) is :full { return none }
      diagram.swap(:column, line)
    }
  }

  members.size
}
