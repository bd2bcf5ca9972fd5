// Runs the tightest search, but skips to the end if it can show that the search will run out of
// room. It does that on every core, and without storing diagrams.
//
// That search acts like rising water. It expands every diagram that it can reach at or below some
// level of cost before any that's higher. So if the lake at one level has no kink on its shore,
// and lake and shore have too many diagrams, it runs out of room, whatever order it goes in.
//
// Each diagram's steepest swap leads down to a parent, so a lake is a forest whose roots are its
// pits. Only the pits are remembered, and the trees are climbed from them.
//
// A lake is only used to stop early with "out of room". It never decides that a loop is knotted.
import masks
import parallel
import cpu/simd512
import ./diagram { Diagram }
import ./hashing
import ./lineups
import ./packing { Packing }
import ./quick_search { Search }
import ./reach
import ./search { Finding }
import ./seen { Seen }
import ./terrain { Point, Terrain }
import ./tour { Tour }
import ./vectors

// The search has to see this many diagrams first, to show where the water runs to.
const first_look = 4096

// A lake has spilled into a deep valley if it's this many times as large as was aimed at, or this
// many times the capacity. The search is then in the valley once its rank has dropped this far.
const spill_past_aim = 6
const spill_past_capacity = 2
const valley_depth = 24

// A job climbs through this many diagrams, and hands back the branches that it didn't get to.
const diagrams_per_job = 2048
const jobs_per_round = 32
const branches_per_job = 16

// The most that a pit or a branch takes, with room for its lists to grow.
const bytes_per_branch = 1024

// A diagram in the lake, and the swaps from it that no lower diagram makes needless. It's old if it
// was in the lake before the water last rose.
data Branch { point: Point, cost: Int, swaps: u64, is_old: Bool = false }

type Key = [u8; 64]

// Levels and costs are counted as the search's ranks are.
type Lake {
  terrain: Terrain,
  level: Int,
  diagrams: Int = 0,  // Those in the lake, and most of those on its shore.
  has_shore: Bool = true,
  pits: Map<Key, Branch> = Map(),
}

// The lake held `diagrams` at `level`, and far too many at `spilled_level`.
data Spill { diagrams: Int, level: Int, spilled_level: Int }
type Outcome = overflows | spills(Spill) | unknown

// Returns what `quick_search.find_kink` does in the tightest order.
pub fn find_kink(start: Diagram, capacity: seen.Capacity, memory: Int) -> Finding? {
  require start.size() <= vectors.max_size

  // It only says that there's no kink if no diagram was turned away for lack of room.
  claim if result is some(:no_kink(_)) {
    every Seen.add(_, _, _) returned outcome { outcome != :full }
  }

  claim if result is some(:no_kink(_)) { reach.is_stuck(start) }

  quick_search.confirmed(
    try search_and_flood(start, capacity, memory),
    start,
    :tightest,
    capacity,
    memory,
  )
}

fn search_and_flood(start: Diagram, capacity: seen.Capacity, memory: Int) -> Finding? {
  claim if result is some(:no_kink(_)) {
    every Seen.add(_, _, _) returned outcome { outcome != :full }
  }

  var search = Search.new(start, :tightest, capacity, takes_shortcuts: true)
  var progress = search.run(first_look, memory)
  while progress is :paused {
    invariant progress is :ended(:out_of_room(_))
      or every Seen.add(_, _, _) returned outcome { outcome != :full }

    match flood(search, start.size(), capacity, memory - search.bytes()) {
      :overflows => return :out_of_room(capacity)
      :spills(spill) => progress = follow(edit search, spill, memory)
      :unknown => progress = search.run(Int.max_value(), memory)
    }
  }

  if progress is :ended(finding) { finding } else { none }
}

// Only the search itself can say which way the water spills, so it's run until it has.
fn follow(edit search: Search, spill: Spill, memory: Int) -> quick_search.Progress {
  claim result is :ended(:out_of_room(_))
    or every Seen.add(_, _, _) returned outcome { outcome != :full }

  var enough = search.diagrams() + max(spill.diagrams, search.diagrams() / 4)
  loop {
    progress = search.run(enough + first_look, memory)
    is_before_spill = spill.level - valley_depth <= search.next_rank() <= spill.spilled_level
    if progress is not :paused or not is_before_spill { return progress }
    enough = search.diagrams() + search.diagrams() / 32
  }
}

// Raises a lake from the diagrams that a paused search has yet to expand.
fn flood(search: Search, size: Size, capacity: Int, memory: Int) -> Outcome {
  var lake = Lake { terrain: Terrain.new(size), level: search.next_rank() - 1 }
  var aim = first_look, rise = 1, recent = Recent {}
  loop {
    last = Spill { diagrams: lake.diagrams, level: lake.level, spilled_level: lake.level + rise }
    var springs = Map<Key, Branch>()
    has_no_kink = search.visit_waiting(lake.level + 1, lake.level + rise, (tour, rank) => {
      bottom = sink_tour(lake.terrain, tour, rank, edit recent)
      if bottom is :pit(pit) { springs[lake.terrain.key(pit.point)] = pit }
      bottom is not :kink and springs.size * bytes_per_branch <= memory
    })

    if not has_no_kink { return :unknown }

    most = min(
      spill_past_aim * max(max(aim, search.diagrams()), 1 << 16),
      spill_past_capacity * capacity,
    )
    if not lake.rise(rise, springs.values(), most, memory) {
      return if lake.diagrams > most and lake.most_copies() == 1 { :spills(last) } else { :unknown }
    }

    // Some may have been counted several times, with their labels turned.
    needed = if lake.diagrams > capacity { lake.most_copies() * capacity } else { capacity }
    if lake.diagrams > needed { return :overflows }
    if not lake.has_shore or needed > capacity { return :unknown }

    // Lakes grow a little less than exponentially, and the last should just pass the capacity.
    aim = if 5 * lake.diagrams > capacity { capacity } else { min(4 * lake.diagrams, capacity / 3) }
    growth = (F64(lake.diagrams + 1) / F64(max(last.diagrams, 1))).ln()
    wanted = 0.05 + 1.25 * (F64(aim) / F64(lake.diagrams)).ln()
    rise = (F64(rise) * wanted / growth).ceil().to_int_clamped(1, 2 * rise + 8)
  }
}

// `springs` are pits that the water now reaches. Returns false at a kink, or once there are more
// than `most` diagrams, or too many pits.
fn Lake.rise(edit self, rise: Int, springs: [Branch], most: Int, memory: Int) -> Bool {
  old_level = @level
  @level += rise
  @has_shore = false
  var branches = @pits.map((_, pit) => Branch { ..pit, is_old: true })
  for pit in springs { @add_pit(pit, edit branches) }

  while not branches.is_empty() {
    if @diagrams > most or (@pits.size + branches.size) * bytes_per_branch > memory { return false }

    // Branches are dealt out in turn, since neighbors in the list are alike in size.
    round = branches.split_off(max(branches.size - branches_per_job * jobs_per_round, 0))
    jobs = min(round.size, jobs_per_round)
    reports = parallel.filled_by(jobs, job => {
      var hand = List<Branch>()
      for index in job..round.size by jobs { hand.push(round[index]) }
      @climb(hand, old_level)
    })

    for outcome in reports {
      report = outcome else return false
      @diagrams += report.diagrams
      @has_shore = @has_shore or report.has_shore
      branches.extend(report.branches)
      for _, pit in report.pits { @add_pit(pit, edit branches) }
    }
  }

  true
}

fn Lake.add_pit(edit self, pit: Branch, edit branches: List<Branch>) {
  key = @terrain.key(pit.point)
  if @pits.has(key) { return }
  @pits[key] = pit
  @diagrams += 1
  branches.push(pit)
}

// What a job found. Its pits may be new, and aren't among its count of diagrams.
data Report {
  diagrams: Int = 0,
  has_shore: Bool = false,
  branches: List<Branch> = [],
  pits: Map<Key, Branch> = Map(),
}

// Counts each diagram from its parent, and returns none at a kink. A swap into another tree may
// lead to a new pit, but not if it's a side of a square whose far corners are lower, since the
// water has gone round by those.
simd fn Lake.climb(self, take branches: List<Branch>, old_level: Int) -> Report? {
  simd512.enable()
  terrain = copy @terrain
  var report = Report {}, recent = Recent {}
  for _ in 0..diagrams_per_job {
    Branch { point, cost, swaps, is_old } = branches.pop() else break
    _ = recent.note(terrain, point, cost)
    var wet = swaps & point.swaps_below(i8(min(@level - cost + 1, 127)))
    shore = swaps & ~wet
    report.has_shore = report.has_shore | (shore != 0)
    if is_old {
      // Its shore has been counted, and the swaps that don't go up have been followed.
      wet &= ~point.swaps_below(1)
    } else {
      if terrain.borders_kink(point) { return none }
      report.diagrams += count_shore(terrain, point, u32.wrap(shore), 0)
        + count_shore(terrain, point, u32(shore >> 32), 32)
    }

    while wet != 0 {
      swap = wet.trailing_zeros() & 63
      wet &= wet - 1
      slope = point.slope(swap)
      next = terrain.step(point, swap)
      back = u64(1) << point.undoing(swap)
      as_steep = next.swaps_below(1 -% slope) & ~back
      rivals = next.swaps_below(0 -% slope) | (as_steep & (back - 1))
      squared = next.swaps_shared(point) & point.swaps_below(slope)
      was_wet = is_old & (cost + slope <= old_level)
      if (slope > 0) & (rivals == 0) {
        report.diagrams += Int((not is_old) | ((not was_wet) & (as_steep != 0)))
        onward = next.allowed & ~(back | squared)
        branches.push(Branch { point: next, cost: cost + slope, swaps: onward, is_old: was_wet })
      } else if (not was_wet) & ((slope <= 0) | ((rivals & ~squared) != 0)) {
        match sink(terrain, next, cost + slope, edit recent) {
          :kink => return none
          :known => {}
          :pit(pit) => {
            key = terrain.key(pit.point)
            if not @pits.has(key) { report.pits[key] = pit }
          }
        }
      }
    }
  }

  report.branches = branches
  report
}

// How many of one axis's swaps lead to children. One with a tie for its steepest swap is left out,
// since that's broken by labels, which aren't part of the diagram.
inline fn count_shore(terrain: Terrain, point: Point, labels: u32, first_swap: Int) -> Int {
  var rest = labels, children = 0
  while rest != 0 {
    swap = first_swap + (rest.trailing_zeros() & 31)
    rest &= rest - 1
    as_steep = terrain.step(point, swap).swaps_below(1 -% point.slope(swap))
    children += Int(as_steep.count_ones() == 1)
  }

  children
}

// Some diagrams whose pits have been found. Most ways down soon meet one.
type Recent { keys: [Key; 512] = [[0; 64]; 512] }

// Returns whether it was there already.
inline fn Recent.note(edit self, terrain: Terrain, point: Point, cost: Int) -> Bool {
  key = terrain.key(point)
  edit slot = @keys[((point.allowed +% u64.wrap(cost)) *% hashing.factor) >> 55]
  was_there = masks.bitmask_x64(j => slot[j] != key[j]) == 0
  slot = key
  was_there
}

type Bottom = pit(Branch) | known | kink

// Follows the steepest swaps down.
inline fn sink(terrain: Terrain, from: Point, from_cost: Int, edit recent: Recent) -> Bottom {
  var point = copy from, cost = from_cost
  while not recent.note(terrain, point, cost) {
    if terrain.borders_kink(point) { return :kink }
    swap = point.steepest() else return :pit(Branch { point, cost, swaps: point.allowed })
    cost += point.slope(swap)
    point = terrain.step(point, swap)
  }

  :known
}

simd fn sink_tour(terrain: Terrain, tour: Tour, cost: Int, edit recent: Recent) -> Bottom {
  sink(terrain, terrain.point(tour), cost, edit recent)
}

// In how many turns of its labels a diagram may have been counted. Its pit was in as many.
fn Lake.most_copies(self) -> Int {
  var copies = Map<List<u64>, Int>(), most = 1
  for _, branch in @pits {
    pit = @terrain.tour(branch.point)
    size = pit.rows.size
    packing = Packing.new(size)
    var key = List.filled(packing.words(), u64(0))
    packing.pack(pit.diagram(), edit key)

    factors = lineups.prime_factors(size)
    column_symmetry = size / lineups.period_of(size, factors, label => pit.columns[label])
    row_symmetry = size / lineups.period_of(size, factors, label => pit.rows[label])
    edit count = copies.get_or_insert(key, 0)
    count += column_symmetry.gcd(row_symmetry)
    most = max(most, count)
  }

  most
}
