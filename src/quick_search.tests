import ./samples { boggy_loop, loop_without_kink, made, plenty, stuck_loop, trefoil, trefoils }

fn check_against_packed(start: Diagram, order: Order, memory: Int) {
  capacity = search.capacity(start.size(), memory)
  expect find_kink(start, order, capacity, plenty) == search.find_kink(start, order, memory)
}

type Side = Int where 5 <= it <= 40

test "the quick search finds just what the packed search does" (
  size: Side,
  seed: u32,
  order: Order,
  memory: u16,
) {
  check_against_packed(loop_without_kink(size, seed), order, memory)
  check_against_packed(stuck_loop(size, seed), order, memory)
}

test "the quick search finds what the packed search does for loops with symmetric lineups" {
  start = each(
    trefoil(),
    trefoils(2),
    trefoils(3),
    made(List.filled_by(12, i => i), List.filled_by(12, i => (i + 5) % 12)),
    boggy_loop(),
  )
  check_against_packed(start, each(Order.all), each(0, 30, 2 << 20))
}

type LargeSide = Int where 130 <= it <= 200

// The packed search stores these loops' neighbors in several batches, and may fill up in any.
test "the quick search finds what the packed search does in a large grid" (
  size: LargeSide,
  seed: u32,
  order: Order,
) {
  set_time_limit(120s)
  for start in [loop_without_kink(size, seed), stuck_loop(size, seed)] {
    for memory in [1000, 300_000] { check_against_packed(start, order, memory) }
  }
}

test "the quick search gives up before it takes more memory than it may" {
  expect find_kink(trefoils(3), :tightest, 100_000, 100_000) is none
}

test "the quick search gives up with a quarter less memory than it ends up counting" {
  var whole = Search.new(trefoils(3), :tightest, 100_000, false)
  expect whole.run(Int.max_value(), plenty) == :ended(:no_kink(38_692))
  expect find_kink(trefoils(3), :tightest, 100_000, whole.bytes() * 3 / 4) is none
}

test "in a large grid, the quick search keeps fewer links before it gives up" {
  start = trefoils(20)
  var whole = Search.new(start, :tightest, 20_000, false)
  :ended(finding) = whole.run(Int.max_value(), plenty) else panic("it has all the memory")
  links = whole.columns.link_bytes() + whole.rows.link_bytes()
  expect finding == :out_of_room(20_000)
  expect find_kink(start, :tightest, 20_000, whole.bytes() - links / 4) == finding
  expect find_kink(start, :tightest, 20_000, whole.bytes() - 2 * links) is none
}

type SmallSide = Int where 5 <= it <= 32

test "the shortcuts change no answer" (size: SmallSide, seed: u32, order: Order, capacity: u16) {
  for start in [loop_without_kink(size, seed), stuck_loop(size, seed)] {
    expect run_to_end(start, order, capacity / 16, plenty, true)
      == run_to_end(start, order, capacity / 16, plenty, false)
  }
}

test "no kink isn't confirmed without the memory to search again" {
  expect confirmed(:no_kink(38_692), trefoils(3), :tightest, 100_000, 100_000) is none
  expect confirmed(:out_of_room(5), trefoils(3), :tightest, 5, 0) == :out_of_room(5)
}
