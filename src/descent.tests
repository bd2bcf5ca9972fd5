import ./samples { has_kink, loop_without_kink, made }
import ./seen
import ./scrambler

// Room is counted here in diagrams. Returns whether it had an answer.
fn check_against_search(start: Diagram, nearest: Int, tightest: Int) -> Bool {
  swaps = find_kink(start, nearest, tightest) else return false
  bytes = seen.bytes_per_key(packing.Packing.new(start.size()).words()) + 8
  first = search.find_kink(start, :nearest, nearest * bytes)
  expected = if first is :out_of_room(_) {
    search.find_kink(start, :tightest, tightest * bytes)
  } else {
    first
  }

  expect expected == :swaps(swaps)
  true
}

// Goes from kink to kink for as long as it answers, and counts the answers of several swaps.
fn check_untangling(take diagram: Diagram, nearest: Int, tightest: Int) -> Int {
  var long_answers = 0
  while diagram.size() > 8 {
    if not has_kink(diagram) {
      if not check_against_search(diagram, nearest, tightest) { break }
      swaps = find_kink(diagram, nearest, tightest) else break
      long_answers += Int(swaps.size > 3)
      for step in swaps { diagram.swap(step.axis, step.line) }
    }

    diagram = without_kink(diagram)
  }

  long_answers
}

fn without_kink(take diagram: Diagram) -> Diagram {
  for axis in Axis.all {
    for line in 0..diagram.size() {
      if diagram.length(axis, line) != 1 { continue }
      if not diagram.is_kink(axis, line) { diagram.apply(:shift(axis.across(), 1)) }
      diagram.apply(:remove_kink(axis, line))
      return diagram
    }
  }

  panic("there's a kink")
}

type Side = Int where 10 <= it <= 60

test "what the descent finds, the searches find" (
  size: Side,
  seed: u32,
  nearest: u8,
  tightest: u8,
) {
  set_time_limit(120s)
  _ = check_untangling(loop_without_kink(size, seed), nearest, 8 * Int(tightest))
  _ = check_untangling(scrambler.scramble(size, seed).diagram, nearest / 4, 8 * Int(tightest))
}

test "the descent finds long ways down in a scrambled puzzle" {
  set_time_limit(120s)
  expect check_untangling(scrambler.scramble(120, 1).diagram, each(1, 300), 100_000) >= 5
}

test "a loop that's nearly symmetric isn't lopsided" {
  start = made(List.filled_by(40, i => i), List.filled_by(40, i => (i + 17) % 40))
  expect not is_lopsided(start, 0)
  expect is_lopsided(loop_without_kink(40, 1), 5)
}
