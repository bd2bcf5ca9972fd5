import ./samples { has_kink, loop_without_kink, made, plain_search, plenty, trefoil, trefoils }

type Side = Int where 7 <= it <= 11

fn uncovers_kink(take diagram: Diagram, swaps: [Swap]) -> Bool {
  for step in swaps {
    if not diagram.can_swap(step.axis, step.line) { return false }
    diagram.swap(step.axis, step.line)
  }

  has_kink(diagram)
}

fn check_against_plain(start: Diagram) {
  (fewest, count) = plain_search(start)
  for order in Order.all {
    finding = find_kink(start, order, plenty)
    if fewest is some(least) {
      expect finding is :swaps(swaps)
        and uncovers_kink(start, swaps)
        and (order is :tightest or swaps.size == least)
    } else {
      expect finding == :no_kink(count)
    }
  }
}

test "the packed search finds what the plain version finds" (size: Side, seed: u32) {
  check_against_plain(loop_without_kink(size, seed))
}

// Random loops are seldom more than one swap from a kink. These are four or five.
test "the packed search finds kinks that are well hidden" {
  check_against_plain(
    each(
      made([1, 10, 8, 4, 3, 7, 9, 6, 2, 5, 0], [4, 6, 3, 2, 9, 1, 5, 0, 8, 10, 7]),
      made([4, 3, 6, 2, 9, 0, 8, 7, 1, 10, 5], [0, 8, 1, 10, 4, 7, 5, 3, 9, 6, 2]),
      made([9, 4, 0, 3, 5, 2, 7, 6, 8, 10, 1], [3, 2, 8, 1, 9, 10, 0, 4, 5, 7, 6]),
    )
  )
}

test "the packed search sees every diagram of three trefoils in a row" {
  set_time_limit(120s)
  expect plain_search(trefoils(3)) == (none, 38_692)
  for order in Order.all {
    expect find_kink(trefoils(3), order, plenty) == :no_kink(38_692)
  }
}

test "a trefoil can't be changed at all" {
  expect find_kink(trefoil(), each(Order.all), plenty) == :no_kink(1)
}

test "less room only ever turns an answer into out of room" (size: Side, seed: u32, order: Order) {
  set_time_limit(120s)
  start = loop_without_kink(size, seed)
  answer = find_kink(start, order, plenty)
  for power in 0..20 {
    room = (1 << power) - 1
    finding = find_kink(start, order, room * 30)
    expect finding == :out_of_room(room) or (room > 0 and finding == answer)
    if finding == answer { break }
  }

  if answer is :no_kink(count) {
    expect find_kink(start, order, count * 30) == answer
    expect find_kink(start, order, count * 30 - 1) == :out_of_room(count - 1)
  }
}
