// Shows that the tightest search would run out of room, on every core and without storing diagrams.
//
// That search acts like rising water. It expands every diagram that it can reach at or below some
// level of cost before any that's higher. So if the lake at one level has no kink on its shore,
// and lake and shore have too many diagrams, it runs out of room, whatever order it goes in.
//
// Each diagram's steepest swap leads down to a parent, so a lake is a forest whose roots are its
// pits. Only the pits are remembered, and the trees are climbed from them.
//
// This is only used to stop early with "out of room". It never decides that a loop is knotted.
import parallel
import cpu/simd512
import ./bounds
import ./diagram { Diagram }
import ./lineups
import ./packing { Packing }
import ./quick_search
import ./search { Order }
import ./terrain { Point, Terrain }
import ./tour { Tour, after }

// The water starts from this many of the search's first diagrams, which say where it has run to.
const first_spring_count = 4096

// A lake has spilled into a deep valley if it's this many times as large as was aimed at, or this
// many times the capacity.
const spill_past_aim = 16
const spill_past_capacity = 3

// A job climbs through this many diagrams, and hands back the branches that it didn't get to.
const diagrams_per_job = 2048
const jobs_per_round = 32
const branches_per_job = 16

// The most that a pit or a branch takes, with room for its lists to grow.
const bytes_per_branch = 1024

// A diagram in the lake, and the swaps from it that no lower diagram makes needless. It's old if it
// was in the lake before the water last rose.
data Branch { point: Point, cost: Int, swaps: u64, is_old: Bool = false }

type PitKey = [u8; 64]

// A pit, which fills once the water is at `level`.
data Spring { pit: Branch, level: Int }

type Lake {
  terrain: Terrain,
  level: Int = 0,
  diagrams: Int = 0,  // Those in the lake, and most of those on its shore.
  has_shore: Bool = true,
  pits: Map<PitKey, Branch> = Map(),
}

type Outcome = overflows | spills(aim: Int) | unknown

// If it returns false, the search may or may not run out of room. `memory` is in bytes.
pub fn would_overflow(start: Diagram, capacity: Int, memory: Int) -> Bool {
  if not (5 <= start.size() <= bounds.max_size) { return false }

  // After a spill, only the search itself can say which way the water runs.
  terrain = Terrain.new(start.size())
  var spring_count = min(first_spring_count, capacity / 8)
  while 0 < spring_count <= capacity / 8 {
    springs = find_springs(terrain, start, spring_count, memory) else break
    match flood(terrain, springs, spring_count, capacity, memory) {
      :overflows => return true
      :spills(aim) => spring_count = max(2 * aim, 4 * spring_count)
      :unknown => break
    }
  }

  false
}

// Returns none if a kink is near, or if the search ends before it has seen `count` diagrams.
fn find_springs(terrain: Terrain, start: Diagram, count: Int, memory: Int) -> List<Spring>? {
  var springs = Map<PitKey, Spring>()
  is_complete = quick_search.visit_first(start, count, memory / 2, tour => {
    level = cost_of(tour)
    pit = pit_below_tour(terrain, tour, level) else return false
    edit spring = springs.get_or_insert(terrain.key(pit.point), Spring { pit, level })
    spring.level = min(spring.level, level)
    springs.size * bytes_per_branch <= memory / 2
  })

  if is_complete { springs.values() } else { none }
}

fn cost_of(tour: Tour) -> Int {
  size = tour.rows.size
  var cost = 0
  for places in [tour.columns[..], tour.rows[..]] {
    for label, place in places {
      gap = (place - places[after(label, size)]).abs()
      cost += strand_costs[min(gap, size - gap)]
    }
  }

  cost
}

const strand_costs: List<Int> = List.filled_by(17, length => Order.tightest.cost(length))

fn flood(
  terrain: Terrain,
  springs: [Spring],
  first_aim: Int,
  capacity: Int,
  memory: Int,
) -> Outcome {
  var lake = Lake { terrain }, aim = first_aim, rise = 16
  var level = springs.map(spring => spring.level).min() else return :unknown
  loop {
    last_count = lake.diagrams
    most = min(spill_past_aim * max(aim, first_aim), spill_past_capacity * capacity)
    if not lake.rise_to(level, springs, most, memory) {
      return if lake.diagrams > most { :spills(aim) } else { :unknown }
    }

    if lake.diagrams > capacity {
      return if lake.is_counted_once() { :overflows } else { :unknown }
    }

    if not lake.has_shore and springs.all(spring => spring.level <= level) { return :unknown }

    // Lakes grow a little less than exponentially, and the last should just pass the capacity.
    aim = if 6 * lake.diagrams > capacity { capacity } else { min(5 * lake.diagrams, capacity / 4) }
    growth = (F64(lake.diagrams + 1) / F64(max(last_count, 1))).ln()
    wanted = 0.05 + 1.3 * (F64(aim) / F64(lake.diagrams)).ln()
    rise = (F64(rise) * wanted / growth).ceil().to_int_clamped(1, 2 * rise + 8)
    level += rise
  }
}

// Returns false at a kink, or once there are more than `most` diagrams, or too many pits.
fn Lake.rise_to(edit self, level: Int, springs: [Spring], most: Int, memory: Int) -> Bool {
  old_level = replace(edit @level, level)
  @has_shore = false
  var branches = @pits.map((_, pit) => Branch { ..pit, is_old: true })
  for spring in springs {
    if spring.level <= level { @add_pit(spring.pit, edit branches) }
  }

  while not branches.is_empty() {
    if @diagrams > most or (@pits.size + branches.size) * bytes_per_branch > memory { return false }

    // Branches are dealt out in turn, since neighbors in the list are alike in size.
    round = branches.split_off(max(branches.size - branches_per_job * jobs_per_round, 0))
    jobs = min(round.size, jobs_per_round)
    reports = parallel.filled_by(jobs, job => {
      var hand = List<Branch>()
      for index in job..round.size by jobs { hand.push(round[index]) }
      @climb(hand, old_level)
    })

    for outcome in reports {
      report = outcome else return false
      @diagrams += report.diagrams
      @has_shore = @has_shore or report.has_shore
      branches.extend(report.branches)
      for _, pit in report.pits { @add_pit(pit, edit branches) }
    }
  }

  true
}

fn Lake.add_pit(edit self, pit: Branch, edit branches: List<Branch>) {
  key = @terrain.key(pit.point)
  if @pits.has(key) { return }
  @pits[key] = pit
  @diagrams += 1
  branches.push(pit)
}

// What a job found. Its pits may be new, and aren't among its count of diagrams.
data Report {
  diagrams: Int = 0,
  has_shore: Bool = false,
  branches: List<Branch> = [],
  pits: Map<PitKey, Branch> = Map(),
}

// Counts each diagram from its parent, and returns none at a kink. A swap into another tree may
// lead to a new pit, but not if it's a side of a square whose far corners are lower, since the
// water has gone round by those.
simd fn Lake.climb(self, take branches: List<Branch>, old_level: Int) -> Report? {
  simd512.enable()
  terrain = copy @terrain
  var report = Report {}
  for _ in 0..diagrams_per_job {
    Branch { point, cost, swaps, is_old } = branches.pop() else break
    var rest = swaps
    if is_old {
      // The shore has been counted, and the swaps that don't go up have been followed.
      wet = point.swaps_below(i8(min(@level - cost + 1, 127)))
      report.has_shore = report.has_shore | ((rest & ~wet) != 0)
      rest &= wet & ~point.swaps_below(1)
    } else if terrain.borders_kink(point) {
      return none
    }

    while rest != 0 {
      swap = rest.trailing_zeros() & 63
      rest &= rest - 1
      slope = point.slope(swap)
      next = terrain.step(point, swap)
      back = u64(1) << point.undoing(swap)
      as_steep = next.swaps_below(1 -% slope) & ~back

      // On the shore, a tie would be broken by labels, which aren't part of the diagram.
      if cost + slope > @level {
        report.diagrams += Int(as_steep == 0)
        report.has_shore = true
        continue
      }

      rivals = next.swaps_below(0 -% slope) | (as_steep & (back - 1))
      squared = next.swaps_shared(point) & point.swaps_below(slope)
      was_wet = is_old & (cost + slope <= old_level)
      if (slope > 0) & (rivals == 0) {
        report.diagrams += Int((not is_old) | ((not was_wet) & (as_steep != 0)))
        branches.push(Branch {
          point: next,
          cost: cost + slope,
          swaps: next.allowed & ~(back | squared),
          is_old: was_wet,
        })
      } else if (not was_wet) & ((slope <= 0) | ((rivals & ~squared) != 0)) {
        pit = try pit_below(terrain, next, cost + slope)
        key = terrain.key(pit.point)
        if not @pits.has(key) { report.pits[key] = pit }
      }
    }
  }

  report.branches = branches
  report
}

simd fn pit_below_tour(terrain: Terrain, tour: Tour, cost: Int) -> Branch? {
  pit_below(terrain, terrain.point(tour), cost)
}

// Follows the steepest swaps down. Returns none at a kink.
inline fn pit_below(terrain: Terrain, from: Point, from_cost: Int) -> Branch? {
  var point = copy from, cost = from_cost
  loop {
    if terrain.borders_kink(point) { return none }
    swap = point.steepest() else return Branch { point, cost, swaps: point.allowed }
    cost += point.slope(swap)
    point = terrain.step(point, swap)
  }
}

// Diagrams were counted with their labels. If one was counted twice, with its labels turned, then
// so was a pit, or else a pit is symmetric.
fn Lake.is_counted_once(self) -> Bool {
  var keys = Set<List<u64>>()
  for _, branch in @pits {
    pit = @terrain.tour(branch.point)
    size = pit.rows.size
    if lineups.period_of(size, label => pit.rows[label]) < size { return false }
    packing = Packing.new(size)
    var key = List.filled(packing.words(), u64(0))
    packing.pack(pit.diagram(), edit key)
    keys.add(key)
  }

  keys.size == @pits.size
}
