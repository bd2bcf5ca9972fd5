import ./samples {
  figure_eight, loop_without_kink, made, plenty, stuck_loop, symmetric_knot, trefoil, trefoils,
}

// The survey may decline a loop that the search can't finish, but no other knot.
fn check_against_search(start: Diagram, memory: Int) {
  expected = search.find_kink(start, :tightest, memory)
  finding = settle(start, search.capacity(start.size(), memory), plenty)
  match expected {
    :swaps(_) => expect finding is none
    :no_kink(_) => expect finding == expected
    :out_of_room(_) => expect finding is none or finding == expected
  }
}

type Side = Int where 7 <= it <= 18

test "the survey agrees with the packed search" (size: Side, seed: u32) {
  set_time_limit(120s)
  check_against_search(loop_without_kink(min(size, 11), seed), 200_000)
  check_against_search(stuck_loop(size, seed), 200_000)
}

test "the survey counts symmetric diagrams once" {
  check_against_search(each(trefoil(), trefoils(2)), plenty)
  expect settle(trefoils(3), 1 << 20, plenty) == :no_kink(38_692)
}

test "the survey takes a rigid loop of any size up to 32" {
  size = each(5, 7, 9, 16, 17, 31, 32)
  step = (size - 1) / 2
  start = made(List.filled_by(size, i => i), List.filled_by(size, i => (i + step) % size))
  check_against_search(start, plenty)
}

test "one diagram too many is out of room" {
  expect settle(trefoils(3), 38_692, plenty) == :no_kink(38_692)
  expect settle(trefoils(3), 38_691, plenty) == :out_of_room(38_691)
  expect settle(trefoil(), 0, plenty) == :out_of_room(0)
}

test "the survey gives up before it takes more memory than it may" {
  expect settle(trefoils(3), 1 << 20, 20_000) is none
}

test "the survey gives up with half of the memory that it ends up counting" {
  var whole = (Survey.both_ways(trefoils(3), 1 << 20) else panic("three trefoils have no kink")).0
  while not whole.is_finished() { expect whole.advance() }
  expect settle(trefoils(3), 1 << 20, whole.bytes() / 2) is none
}

test "the survey stops early in a knot that has far too many diagrams" {
  expect settle(trefoils(5), 100_000, 1 << 20) == :out_of_room(100_000)
}

test "a symmetric family that needs more than one job's share of the memory is still listed" {
  expect search.find_kink(symmetric_knot(), :tightest, plenty) == :no_kink(21_179)
  expect settle(symmetric_knot(), 1 << 20, 200 << 10) == :no_kink(21_179)
}

test "a full count is the search's, and there's none if there's a kink" (size: Side, seed: u32) {
  set_time_limit(120s)
  for start in [loop_without_kink(min(size, 11), seed), stuck_loop(size, seed)] {
    match search.find_kink(start, :tightest, 200_000) {
      :swaps(_) => expect count_all(start, 16 << 20) is :blocked | :too_large
      :no_kink(count) => expect count_all(start, 16 << 20) == :exactly(count)
      :out_of_room(_) => {}
    }
  }
}

// The trial alone gets to the end of these, before the memory is first looked at.
test "even the smallest count isn't given without the memory for it" {
  start = each(trefoil(), figure_eight())
  expect count_all(start, 1000) == :too_large
  expect count_all(start, 100_000) is :exactly(_)
}

test "a count that doesn't fit the likelier way round is tried the other way" {
  start = made(
    [11, 9, 8, 7, 5, 0, 10, 13, 3, 4, 14, 2, 1, 6, 12],
    [14, 3, 13, 2, 12, 9, 1, 4, 6, 0, 5, 8, 7, 11, 10],
  )
  var likelier = (Survey.both_ways(start, seen.max_capacity) else panic("it has no kink")).0
  expect likelier.count(150_000) == :too_large
  expect count_all(start, 150_000) is :exactly(count)
    and search.find_kink(start, :tightest, plenty) == :no_kink(count)
  expect count_all(start, 100_000) == :too_large
}

test "pausing a count to try the other way round loses no answer" (
  size: Side,
  seed: u32,
  quick: u8,
  memory: u16,
) {
  set_time_limit(120s)
  start = stuck_loop(size, seed)
  unpaused = count_all(start, 8 * Int(memory))
  expect count_all(start, 8 * Int(memory), 4 * Int(quick)) == unpaused
}

test "a count is paused before a long listing, and can go on" {
  var (one, other) =
    Survey.both_ways(symmetric_knot(), seen.max_capacity) else panic("it has no kink")
  expect one.count(plenty, 5000) == :paused and one.families.size < 1000
  expect one.count(plenty) == :exactly(21_179)
  expect other.quick_count(plenty, 1) is none and other.quick_count(plenty, quick_work) == 21_179
}
