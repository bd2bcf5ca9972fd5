import ./samples { loop_without_kink, made, stuck_loop, trefoil, trefoils }

const plenty = 1 << 30

// The survey may decline a loop that the search can't finish, but no other knot.
fn check_against_search(start: Diagram, memory: Int) {
  expected = search.find_kink(start, :tightest, memory)
  finding = settle(start, search.capacity(start.size(), memory), plenty)
  match expected {
    :swaps(_) => expect finding is none
    :no_kink(_) => expect finding == expected
    :out_of_room(_) => expect finding is none or finding == expected
  }
}

type Side = Int where 7 <= it <= 18

test "it agrees with the search" (size: Side, seed: u32) {
  set_time_limit(120s)
  check_against_search(loop_without_kink(min(size, 11), seed), 200_000)
  check_against_search(stuck_loop(size, seed), 200_000)
}

test "it counts symmetric diagrams once" {
  check_against_search(each(trefoil(), trefoils(2)), plenty)
  expect settle(trefoils(3), 1 << 20, plenty) == :no_kink(38_692)
}

test "it takes a rigid loop of any size up to 32" {
  size = each(5, 7, 9, 16, 17, 31, 32)
  step = (size - 1) / 2
  start = made(List.filled_by(size, i => i), List.filled_by(size, i => (i + step) % size))
  check_against_search(start, plenty)
}

test "one diagram too many is out of room" {
  expect settle(trefoils(3), 38_692, plenty) == :no_kink(38_692)
  expect settle(trefoils(3), 38_691, plenty) == :out_of_room(38_691)
  expect settle(trefoil(), 0, plenty) == :out_of_room(0)
}

test "it gives up before it takes more memory than it may" {
  expect settle(trefoils(3), 1 << 20, 20_000) is none
}

test "it gives up with half of the memory that it ends up counting" {
  var whole = Survey.started(trefoils(3), 1 << 20) else panic("three trefoils have no kink")
  while not whole.is_finished() { expect whole.advance(1 << 20) }
  expect settle(trefoils(3), 1 << 20, whole.bytes() / 2) is none
}

test "it stops early in a knot that has far too many diagrams" {
  expect settle(trefoils(5), 100_000, 1 << 20) == :out_of_room(100_000)
}

test "a symmetric family that needs more than one job's share of the memory is still listed" {
  start = made(
    [12, 0, 9, 1, 4, 6, 3, 5, 7, 2, 8, 11, 13, 10],
    [2, 4, 3, 13, 12, 0, 8, 9, 11, 10, 6, 5, 7, 1],
  )
  expect search.find_kink(start, :tightest, plenty) == :no_kink(21_179)
  expect settle(start, 1 << 20, 200 << 10) == :no_kink(21_179)
}
