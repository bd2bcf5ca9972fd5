// A family is all the diagrams that swaps of columns alone lead to. It may have millions of
// members, and is kept as just one of them. Lines are labeled as in tour.stet.
part proofs/doors, proofs/family

import masks
import ./bounds { Bounds, Label, Side, Spots, leeway }
import ./diagram { Diagram }
import ./layouts { Layout }
import ./permutation { after, before }
import ./reach { are_neighbors, around, is_swap_of, may_swap, shows_kink }
import ./tour { Tour, columns_alternate, has_short, is_lineup }
import ./vectors { Lanes, first_lanes, picked }

// `rows` has the place of each row.
pub data Family { rows: Lanes<i8>, columns: Spots }

// What the vector code needs to know about a size of grid.
pub type Ring { pub readonly size: Side, next: Lanes<u8>, previous: Lanes<u8> }
  claim every i in 0..@size {
    @next[i] == around(i + 1, @size) and @previous[i] == around(i - 1, @size)
  }

pub fn Ring.new(size: Side) -> Ring {
  var next = [u8(0); 32], previous = [u8(0); 32]
  for i in 0..size {
    (next[i], previous[i]) = (u8(after(i, size)), u8(before(i, size)))
  }

  Ring { size, next, previous }
}

pub fn Family.of(tour: Tour) -> Family {
  proved require 5 <= tour.rows.size <= 32, tour.columns.size == tour.rows.size
  proved require is_lineup(tour.columns), is_lineup(tour.rows)
  claim result.is_sound(tour.rows.size)
  claim result.layout(tour.rows.size).rows == tour.rows
    and result.layout(tour.rows.size).places == tour.columns

  var family = Family { rows: [0; 32], columns: Spots { laps: [0; 32], places: [0; 32] } }
  var laps = 0
  for label, place in tour.columns {
    invariant 0 <= laps <= label and if label > 0 { family.columns.laps[label - 1] == laps }
    invariant every i in 0..label - 1 {
      family.columns.laps[i + 1]
        == family.columns.laps[i] + Int(tour.columns[i + 1] < tour.columns[i])
    }

    if label > 0 and place < tour.columns[label - 1] { laps += 1 }
    family.rows[label] = i8(tour.rows[label])
    family.columns.laps[label] = i8(laps)
    family.columns.places[label] = i8(place)
  }

  family
}

pub fn Family.member(self, size: Side) -> Diagram {
  labels = List.filled_by(size, i => i).sorted_by(label => @columns.places[label])
  Diagram.of(labels.map(i => Int(@rows[i])), labels.map(i => Int(@rows[after(i, size)])))
    else panic("a family is made from a diagram")
}

// A wall stands between two columns whose strands' ends alternate. Its bounds are those that every
// member meets. Columns that are joined have no wall, but if they ever meet, that's a kink.
pub inline fn Ring.walls(self, family: Family, edit walls: Bounds) {
  proved require family.is_sound(@size)
  claim are_walls(walls, @size, family.layout(@size))

  xs = copy family.rows
  os = picked(xs, @next)
  spec layout = family.layout(@size)
  prove every j in 0..@size {
    xs[j] == layout.rows[j] and os[j] == layout.rows[around(j + 1, @size)]
  }

  for i in 0..@size {
    invariant every done in 0..i {
      every j in 0..@size { walls[done][j] == wall(layout, done, j) }
    }

    (x, o) = (xs[i], os[i])
    ahead = family.columns.ahead_of(i)
    for j in 0..32 {
      alternates = ((x < xs[j]) != (o < xs[j])) != ((x < os[j]) != (o < os[j]))
      walls[i][j] = if alternates & (xs[j] != o) & (os[j] != x) { ahead[j] } else { bounds.loose }
    }

    walls[i][i] = 0
    prove every j in 0..@size { walls[i][j] == wall(layout, i, j) } by {
      prove if i != j { x != xs[j] and o != os[j] and x != o and xs[j] != os[j] }
      prove ahead[j] == layout.ahead(i, j)
    }
  }
}

// Works out a family's walls, and all the bounds that they imply.
pub inline fn Ring.measure(self, family: Family, edit walls: Bounds, edit implied: Bounds) {
  proved require family.is_sound(@size)
  claim are_walls(walls, @size, family.layout(@size))
    and are_implied(implied, @size, family.layout(@size))

  @walls(family, edit walls)
  for i in 0..@size { implied[i] = walls[i] }
  proof layouts.laps_are_few(family.layout(@size))
  bounds.close(edit implied, @size)
}

// Whether any member has a strand one cell long.
pub inline fn Ring.has_kink(self, family: Family, implied: Bounds) -> Bool {
  proved require family.is_sound(@size), are_implied(implied, @size, family.layout(@size))
  claim result or is_kinkless(family.layout(@size), implied, @size)

  steps = @steps(family.rows)
  var is_short =
    masks.bitmask_x32(j => (steps[j] == 1) | (steps[j] == i8(@size - 1))) & first_lanes(@size)
  spec short_columns = is_short
  prove if is_short == 0 { not has_short(numbers(family.rows, @size)) } by {
    prove every j in 0..@size { steps[j] != 1 and steps[j] != @size - 1 }
  }

  for i in 0..@size {
    invariant if is_short == 0 {
      short_columns == 0
        and every done in 0..i { leeway(implied, done, around(done + 1, @size)) == 1 }
    }

    is_short |= u32(leeway(implied, i, @next[i] & 31) != 1)
  }

  is_short != 0
}

// The distance from each row to the next, which is all that a shift leaves of their places.
inline fn Ring.steps(self, rows: Lanes<i8>) -> Lanes<i8> {
  claim every j in 0..@size {
    if 0 <= rows[j] < @size and 0 <= rows[around(j + 1, @size)] < @size {
      result[j] == around(Int(rows[around(j + 1, @size)]) - rows[j], @size)
    }
  }

  var steps = picked(rows, @next)
  for j in 0..32 {
    steps[j] = steps[j] -% rows[j] +% if steps[j] < rows[j] { i8(@size) } else { 0 }
  }

  steps
}

// The turns that would give `other` these rows, as a bit for each, of which some may be false
// alarms. A turn adds the same amount to every label.
inline fn Ring.likely_turns(self, steps: Lanes<i8>, other_steps: Lanes<i8>) -> u32 {
  following = picked(other_steps, @next)
  masks.bitmask_x32(j => (other_steps[j] == steps[0]) & (following[j] == steps[1]))
    & first_lanes(@size)
}

// In how many turns `other` is the family that has these rows and walls. That's 0 for another
// family, and more than 1 only for a symmetric one.
pub inline fn Ring.matches(self, rows: Lanes<i8>, walls: Bounds, other: Family) -> Int {
  proved require is_lineup(numbers(rows, @size)), other.is_sound(@size), other.columns.laps[0] == 0
  claim result >= 0
  claim if result > 0 {
    any turn in 0..@size {
      is_match(numbers(rows, @size), walls, @size, other.layout(@size).turned(turn))
    }
  }

  size = @size
  spec layout = other.layout(size)
  steps = @steps(rows)
  other_steps = @steps(other.rows)
  var turns = @likely_turns(steps, other_steps), count = 0
  while turns != 0 {
    turn = u8(turns.trailing_zeros())
    turns &= turns - 1
    var from = [u8(0); 32]
    for j in 0..32 { from[j] = min(u8(j) +% turn, u8(j) +% turn -% u8(size)) }
    prove turn < size
    prove every j in 0..size { from[j] == around(j + turn, size) }
    turned = picked(other_steps, from)
    if (masks.bitmask_x32(j => turned[j] != steps[j]) & first_lanes(size)) != 0 { continue }
    proof layouts.turn_is_sound(layout, turn)
    prove every j in 0..size { turned[j] == steps[j] }
    prove every j in 0..size {
      tour.step(numbers(rows, size), j) == tour.step(layout.turned(turn).rows, j)
    } by {
      prove turned[j] == tour.step(layout.rows, around(j + turn, size))
    }

    proof tour.same_steps_are_a_shift(numbers(rows, size), layout.turned(turn).rows)
    proof layouts.laps_are_few(layout)
    columns = @turned(other.columns, from)
    prove every j in 0..size {
      columns.laps[j] == layout.turned(turn).laps[j]
        and columns.places[j] == layout.turned(turn).places[j]
    }

    is_within = @is_within(columns, walls)
    prove if is_within {
      is_match(numbers(rows, size), walls, size, layout.turned(turn))
    }

    count += Int(is_within)
  }

  count
}

// The labels that come around past the last are a whole tour further on.
inline fn Ring.turned(self, columns: Spots, from: Lanes<u8>) -> Spots {
  winding = @winding(columns)
  var laps = picked(columns.laps, from)
  for j in 0..32 {
    laps[j] +%= if from[j] < from[0] { winding } else { 0 }
  }

  Spots { laps, places: picked(columns.places, from) }
}

// How many laps the columns make in a whole tour. No move but a kink's removal changes that.
pub inline fn Ring.winding(self, columns: Spots) -> i8 {
  last = @size - 1
  columns.laps[last] -% columns.laps[0] +% i8(columns.places[last] > columns.places[0])
}

inline fn Ring.is_within(self, columns: Spots, walls: Bounds) -> Bool {
  proved require every i in 0..@size { 0 <= columns.laps[i] < 64 }
  claim if result and are_small(walls, @size) {
    every i in 0..@size {
      every j in 0..@size { columns.ahead(i, j) <= walls[i][j] }
    }
  }

  var excess = [i8(0); 32]
  for i in 0..@size {
    invariant if are_small(walls, @size) {
      every done in 0..i {
        every j in 0..@size { columns.ahead(done, j) - walls[done][j] <= excess[j] }
      }
    }

    ahead = columns.ahead_of(i)
    for j in 0..32 { excess[j] = max(excess[j], ahead[j] -% walls[i][j]) }
  }

  (masks.bitmask_x32(j => excess[j] > 0) & first_lanes(@size)) == 0
}

// For each column, the sum of its walls' laps, each counted on along the tour. A turn of the labels
// only moves these around.
pub inline fn Ring.wall_sums(self, walls: Bounds, winding: i8) -> Lanes<i8> {
  var sums = [i8(0); 32]
  for i in 0..@size {
    for j in 0..32 {
      laps = walls[i][j] +% if i8(j) < i8(i) { winding } else { 0 }
      sums[j] +%= if walls[i][j] == bounds.loose { 0 } else { laps }
    }
  }

  sums
}

// No shift or turn changes a family's hash.
pub inline fn Ring.hash(self, rows: Lanes<i8>, wall_sums: Lanes<i8>) -> u32 {
  steps = @steps(rows)
  var own = [i8(0); 32]
  for j in 0..32 { own[j] = steps[j] +% wall_sums[j] +% (wall_sums[j] <<% 2) }
  next = picked(own, @next)

  var mixed = [u16(0); 32]
  for j in 0..32 {
    product = ((u16(u8.wrap(next[j])) << 8) +% u16(u8.wrap(own[j]))) *% 0x9e3b
      +% u16(u8.wrap(steps[j])) *% 0x6a09
    mixed[j] = if u16(j) < u16(@size) { product ^ (product >> 7) } else { 0 }
  }

  var hash = u32(0)
  for j in 0..32 { hash +%= u32(mixed[j]) *% u32(mixed[j]) }
  hash
}

// No two columns are further apart than this, so it's never taken for `bounds.loose`.
pub type Laps = i8 where -32 <= it <= 33

// A swap of two rows that some of a family's members allow. It puts up or takes down the wall in
// each of four pairs of columns, of which one ends on each row. `laps` says which members they are,
// by how far the second of each pair is ahead of the first.
pub data Door { rows: [u8; 2], firsts: [u8; 2], seconds: [u8; 2], laps: [Laps; 4] }

pub inline fn Door.pair(self, index: Int) -> (Label, Label) {
  (@firsts[(index >> 1) & 1] & 31, @seconds[index & 1] & 31)
}

// Lists the doors of a family with no kink.
pub inline fn Ring.list_doors(self, family: Family, implied: Bounds, edit doors: List<Door>) {
  proved require family.is_sound(@size), are_implied(implied, @size, family.layout(@size))
  proved require is_kinkless(family.layout(@size), implied, @size)
  claim every door in doors { door.belongs_to(family.layout(@size)) }
  claim every line in 0..@size {
    has_doors_at(doors, line, family.layout(@size), implied, @size)
  }

  spec layout = family.layout(@size)
  var labels = [u8(0); 32]
  for label in 0..@size {
    invariant every done in 0..label { labels[layout.rows[done]] == done }

    labels[family.rows[label] & 31] = u8(label)
  }

  prove every line in 0..@size { labels[line] == tour.label_at(layout.rows, line) }
  doors.clear()
  for line in 0..@size {
    (b, d) = (labels[line] & 31, labels[@next[line] & 31] & 31)
    spec earlier = doors
    @add_doors(b, d, implied, edit doors)
    prove every door in doors { earlier.has(door) or door.belongs_to(layout) } by {
      if not earlier.has(door) { door_within_belongs(door, layout, implied, @size, b, d) }
    }
  }
}

// Rows b and d can swap unless their ends alternate, and they don't just when the four distances'
// laps cancel out.
inline fn Ring.add_doors(self, b: u8, d: u8, implied: Bounds, edit doors: List<Door>) {
  proved require b < @size, d < @size, b != d, not are_neighbors(b, d, @size)
  claim every door in old doors { doors.has(door) }
  claim every door in doors {
    (old doors).has(door) or door.is_between(b, d, @size) and door.is_within(implied)
  }

  claim every door: Door {
    if door.is_needed(b, d, implied, @size) { doors.has(door) }
  }

  (a, c) = (@previous[b] & 31, @previous[d] & 31)
  (least_ac, least_ad) = (1 - Int(implied[c][a]), 1 - Int(implied[d][a]))
  (least_bc, least_bd) = (1 - Int(implied[c][b]), 1 - Int(implied[d][b]))
  slack = (implied[a][c] - least_ac)
    + (implied[a][d] - least_ad)
    + (implied[b][c] - least_bc)
    + (implied[b][d] - least_bd)

  for ac in least_ac..implied[a][c] + 1 {
    // Three of the distances fix the fourth, so these loops meet every door.
    invariant are_added(old doors, doors, b, d, implied, @size, ac, least_ad, least_bc)

    for ad in least_ad..implied[a][d] + 1 {
      for bc in least_bc..implied[b][c] + 1 {
        invariant are_added(old doors, doors, b, d, implied, @size, ac, ad, bc)

        bd = ad + bc - ac
        if not (least_bd <= bd <= implied[b][d]) { continue }
        door = Door {
          rows: [b, d],
          firsts: [a, b],
          seconds: [c, d],
          laps: [Laps(ac), Laps(ad), Laps(bc), Laps(bd)],
        }

        if slack <= 1 or door.is_used(implied, @size) { doors.push(door) }
      }
    }
  }
}

// Whether any member has all four distances at once.
fn Door.is_used(self, implied: Bounds, size: Side) -> Bool {
  proved require @is_between(@rows[0], @rows[1], size)
  claim if @is_reached(implied, size) { result }

  labels = [@firsts[0] & 31, @firsts[1] & 31, @seconds[0] & 31, @seconds[1] & 31]
  var four = [[0; 4]; 4]
  for i in 0..4 {
    for j in 0..4 { four[i][j] = implied[labels[i]][labels[j]] }
  }

  for index in 0..4 {
    four[index / 2][2 + index % 2] = @laps[index]
    four[2 + index % 2][index / 2] = 1 - Int(@laps[index])
  }

  // They contradict each other if they put a column behind itself.
  for via in 0..4 {
    for i in 0..4 {
      for j in 0..4 {
        if i == via or j == via { continue }
        sum = four[i][via] +% four[via][j]
        if i != j { four[i][j] = min(four[i][j], sum) } else if sum < 1 { return false }
      }
    }
  }

  true
}

pub inline fn Door.rows_beyond(self, rows: Lanes<i8>) -> Lanes<i8> {
  claim @exchanges(rows, result)

  (first, second) = (rows[@rows[0] & 31], rows[@rows[1] & 31])
  var beyond = [i8(0); 32]
  for j in 0..32 {
    beyond[j] = if rows[j] == first { second } else if rows[j] == second { first } else { rows[j] }
  }

  beyond
}

inline fn Ring.are_joined(self, a: Label, b: Label) -> Bool { (@next[a] == b) | (@next[b] == a) }

// Turns the walls on one side of a door into those on the other.
pub inline fn Ring.pass(self, door: Door, edit walls: Bounds) {
  proved require door.is_between(door.rows[0], door.rows[1], @size)
  claim door.turns_walls(old walls, walls, @size)

  for index in 0..4 {
    invariant every i in 0..@size {
      every j in 0..@size {
        walls[i][j]
          == if 0 <= max(door.index_of(i, j), door.index_of(j, i)) < index {
            door.wall_beyond(old walls, i, j, @size)
          } else {
            (old walls)[i][j]
          }
      }
    }

    (a, b) = door.pair(index)
    is_wall = (walls[a][b] == bounds.loose) & (not @are_joined(a, b))
    walls[a][b] = if is_wall { door.laps[index] } else { bounds.loose }
    walls[b][a] = if is_wall { 1 -% door.laps[index] } else { bounds.loose }
  }
}

pub inline fn Ring.sums_beyond(
  self,
  door: Door,
  walls: Bounds,
  sums: Lanes<i8>,
  winding: i8,
) -> Lanes<i8> {
  var beyond = copy sums
  for index in 0..4 {
    (a, b) = door.pair(index)
    sign = (2 *% i8(walls[a][b] == bounds.loose) -% 1) *% i8(not @are_joined(a, b))
    wraps = winding *% i8(b < a)
    (at_a, at_b) =
      (sign *% (1 -% door.laps[index] +% winding -% wraps), sign *% (door.laps[index] +% wraps))
    for j in 0..32 {
      beyond[j] +%= (if u8(j) == u8(a) { at_a } else { 0 })
        | (if u8(j) == u8(b) { at_b } else { 0 })
    }
  }

  beyond
}

// The family on the other side of a door. If this one's own columns aren't at the door, it looks
// for some that are. Those are checked in place of a proof, and it returns none if they're wrong.
pub inline fn Ring.beyond(self, family: Family, implied: Bounds, door: Door) -> Family? {
  proved require family.is_sound(@size), are_implied(implied, @size, family.layout(@size))
  proved require is_kinkless(family.layout(@size), implied, @size),
    door.belongs_to(family.layout(@size))
  claim if result is some(next) {
    next.is_sound(@size)
      and next.layout(@size).winding() == family.layout(@size).winding()
      and every member: Layout {
        if door.lets_out(member, family.layout(@size)) {
          next.layout(@size).covers(door.passed_by(member))
        }
      }
  }

  spec layout = family.layout(@size)
  var columns = copy family.columns
  if not door.has_at_it(columns) {
    var near = copy implied
    for index in 0..4 {
      (a, b) = door.pair(index)
      bounds.hold(edit near, @size, a, b, door.laps[index])
    }

    columns = bounds.middle(near, @size)
    if not (@is_strictly_within(columns, implied) and door.has_at_it(columns)) { return none }
    proof inside_is_kin(layout, implied, @size, Family { rows: family.rows, columns }.layout(@size))
  }

  spec at_door = Family { rows: family.rows, columns }.layout(@size)
  proof columns_are_at_door(door, Family { rows: family.rows, columns }, @size)
  next = Family { rows: door.rows_beyond(family.rows), columns }
  proof rows_are_passed(door, family, next.rows, @size)
  prove next.layout(@size) == door.passed_by(at_door)
  proof door_belongs_to_kin(door, layout, at_door)
  prove every member: Layout {
    if door.lets_out(member, layout) { next.layout(@size).covers(door.passed_by(member)) }
  } by {
    door_belongs_to_kin(door, layout, member)
    door_leads_to_one_family(door, layout, member, at_door)
  }

  next
}

inline fn Door.has_at_it(self, columns: Spots) -> Bool {
  claim if result {
    every index in 0..4 { @has_pair_at_it(columns, index) }
  }

  Spots { laps, places } = columns
  var is_at_door = true
  for index in 0..4 {
    (a, b) = @pair(index)
    is_at_door = is_at_door
      & (places[a] != places[b])
      & (laps[b] -% laps[a] +% i8(places[b] > places[a]) == @laps[index])
  }

  is_at_door
}

inline fn Ring.is_strictly_within(self, columns: Spots, implied: Bounds) -> Bool {
  claim if result {
    every i in 0..@size {
      0 <= columns.places[i] < @size
        and -64 < columns.laps[i] < 64
        and every j in 0..@size { i == j or 1 - columns.ahead(j, i) <= implied[i][j] }
    }
  }

  Spots { laps, places } = columns
  var is_outside = [u8(0); 32]
  for j in 0..32 {
    is_outside[j] = u8((u8.wrap(places[j]) >= u8(@size)) | (laps[j] <= -64) | (laps[j] >= 64))
  }

  for i in 0..@size {
    invariant every j in 0..32 {
      if is_outside[j] == 0 { 0 <= places[j] < @size and -64 < laps[j] < 64 }
    }

    invariant every done in 0..i {
      every j in 0..32 {
        if is_outside[j] == 0 and j != done {
          laps[j] -% laps[done] +% i8(places[j] >= places[done]) <= implied[done][j]
        }
      }
    }

    for j in 0..32 {
      ahead = laps[j] -% laps[i] +% i8(places[j] >= places[i])
      is_outside[j] |= u8((ahead > implied[i][j]) & (u8(j) != u8(i)))
    }
  }

  is_inside = (masks.bitmask_x32(j => is_outside[j] != 0) & first_lanes(@size)) == 0

  is_inside
}
