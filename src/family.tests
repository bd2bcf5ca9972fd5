import ./samples { column_family, has_kink, least_shift, stuck_loop, trefoils }

fn Ring.walls_of(self, family: Family) -> Bounds {
  var walls: Bounds = [[0; 32]; 32]
  @walls(family, edit walls)
  walls
}

fn Ring.sums_of(self, family: Family) -> Lanes<i8> {
  @wall_sums(@walls_of(family), @winding(family.columns))
}

fn keys_of(members: [Diagram]) -> Set<List<Int>> { Set.of(members.map(least_shift)) }

// Every diagram that one swap of rows makes of a member.
fn row_swaps(members: [Diagram]) -> List<Diagram> {
  var results = List<Diagram>()
  for member in members {
    for line in 0..member.size() {
      if not member.can_swap(:row, line) { continue }
      var next = copy member
      next.swap(:row, line)
      results.push(next)
    }
  }

  results
}

fn check_against_members(start: Diagram) {
  ring = Ring.new(start.size())
  family = Family.of(Tour.of(start))
  walls = ring.walls_of(family)
  var implied = copy walls, doors = List<Door>()
  bounds.close(edit implied, ring.size)

  members = column_family(start)
  expect family.member(ring.size) == start
  expect ring.has_kink(family, implied) == members.any(has_kink)
  if members.any(has_kink) { return }

  // The doors lead to the families that hold the members' neighbors, and to no others.
  ring.list_doors(family, implied, edit doors)
  var unmet = keys_of(row_swaps(members))
  neighbors = copy unmet
  for door in doors {
    next = ring.beyond(family, implied, door) else panic("some member is at each door")
    var passed = copy walls
    ring.pass(door, edit passed)
    for i in 0..ring.size {
      expect passed[i][..ring.size] == ring.walls_of(next)[i][..ring.size]
    }

    sums = ring.sums_beyond(door, walls, ring.sums_of(family), ring.winding(family.columns))
    expect sums[..ring.size] == ring.sums_of(next)[..ring.size]
    beyond = column_family(next.member(ring.size))
    keys = keys_of(beyond)
    expect keys.has_any(neighbors)
    unmet = unmet.difference(keys)
    if not beyond.any(has_kink) {
      expect (ring.matches(family.rows, walls, next) > 0) == keys.has(least_shift(start))
    }
  }

  expect unmet.is_empty()

  // Any member stands for the family, though its tour starts elsewhere.
  for member in members.first_items(8) {
    other = Family.of(Tour.of(member))
    expect ring.matches(family.rows, walls, other) > 0
    expect ring.hash(other.rows, ring.sums_of(other))
      == ring.hash(family.rows, ring.sums_of(family))
  }
}

type SmallSide = Int where 8 <= it <= 20

test "a family acts as its members do" (size: SmallSide, seed: u32) {
  set_time_limit(120s)
  check_against_members(stuck_loop(size, seed))
}

test "the family of a chain of knots acts as its members do" {
  check_against_members(trefoils(each(1, 2, 3)))
}

test "a family with a door to one that has kinks acts as its members do" {
  check_against_members(stuck_loop(19, 128))
}

// The survey would silently leave a loop to the search if this check were too strict.
test "columns are strictly within a family's implied bounds just when they're a member's" (
  size: SmallSide,
  seed: u32,
) {
  start = stuck_loop(size, seed)
  ring = Ring.new(start.size())
  family = Family.of(Tour.of(start))
  var walls: Bounds = [[0; 32]; 32], implied: Bounds = [[0; 32]; 32]
  ring.measure(family, edit walls, edit implied)
  if ring.has_kink(family, implied) { return }

  expect ring.is_strictly_within(family.columns, implied)
  expect ring.is_strictly_within(bounds.middle(implied, ring.size), implied)
  for label in 0..ring.size {
    var astray = copy family.columns
    astray.laps[label] += 1
    expect not ring.is_strictly_within(astray, implied)
  }
}
