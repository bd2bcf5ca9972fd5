import ./samples {
  after_moves, boggy_loop, determinant, every_loop, made, plenty, random_loop, symmetric_knot,
  trefoil, trefoils,
}
import ./plain_solver
import ./scrambler

// Up to size 7, no knot has a determinant of 1.
fn check_verdict(start: Diagram) {
  solution = solve(start, plenty)
  if determinant(start) == 1 {
    expect solution.verdict == :plain and after_moves(start, solution.moves).size() == 2
  } else {
    expect solution.verdict is :knotted(_)
  }
}

test "every loop up to size 5 gets the right verdict" {
  for start in every_loop(each(2..=5)) { check_verdict(start) }
}

test "loops of size 6 and 7 get the right verdict" (seed: u32) {
  for i in 0..50 { check_verdict(random_loop(6 + i % 2, Int(seed) * 50 + i)) }
}

type Side = Int where 8 <= it <= 20

test "however far the solver gets, its moves keep the knot" (size: Side, seed: Int, memory: u16) {
  start = random_loop(size, seed)
  solution = solve(start, memory)
  expect determinant(after_moves(start, solution.moves)) == determinant(start)
  expect solution.verdict != :plain or determinant(start) == 1
  expect solution.moves.last() is none | some(:remove_kink(_, _))
}

test "a plain loop needs no moves, and no memory" {
  expect solve(Diagram.plain(), 0) == Solution { moves: [], verdict: :plain }
}

test "a knot is only called one if there's room to see all of its diagrams" {
  expect solve(trefoil(), 30).verdict == :knotted(1)
  expect solve(trefoil(), 29).verdict == :out_of_room(0)
  expect solve(trefoils(3), 3000).verdict == :out_of_room(100)
}

test "a knot with more diagrams than the first search holds is still decided" {
  expect solve(trefoils(3), plenty).verdict == :knotted(38_692)
}

test "a knot is decided if its count fits in the memory, though its packed diagrams don't" {
  expect plain_solver.solve(symmetric_knot(), 200 << 10).verdict == :out_of_room(6826)
  expect solve(symmetric_knot(), 200 << 10).verdict == :knotted(21_179)
}

test "a hidden kink is found however the grid is shifted" {
  var start = made([9, 4, 0, 3, 5, 2, 7, 6, 8, 10, 1], [3, 2, 8, 1, 9, 10, 0, 4, 5, 7, 6])
  start.apply(:shift(:column, each(1..11)))
  start.apply(:shift(:row, each(1..11)))
  moves = solve(start, plenty).moves
  first_kink = moves.find_where(move => move is :remove_kink(_, _)) else panic("no kink was found")
  expect moves[..first_kink].count(move => move is :swap(_, _)) == 4
}

test "a loop that bogs the search down is still untangled" {
  expect search.find_kink(boggy_loop(), :tightest, 1 << 20) is :out_of_room(_)
  expect solve(boggy_loop(), 1 << 20).verdict == :plain
}

fn check_against_plain(start: Diagram, memory: Int) {
  solution = solve(start, memory)
  plain = plain_solver.solve(start, memory)
  if plain.verdict is :out_of_room(_) and solution.verdict is :plain {
    expect solution.moves.starts_with(plain.moves) and start.is_untangled_by(solution.moves)
    return
  }

  expect solution.moves == plain.moves
  expect solution.verdict == plain.verdict
    or (plain.verdict is :out_of_room(_)
      and plain_solver.is_borne_out(solution.verdict, after_moves(start, plain.moves)))
}

type LargeSide = Int where 8 <= it <= 40

test "the solver answers as the plain solver does" (
  size: LargeSide,
  seed: Int,
  is_scrambled: Bool,
  room: u8,
) {
  set_time_limit(120s)
  start = if is_scrambled {
    scrambler.scramble(size, seed).diagram
  } else {
    random_loop(size, seed)
  }

  check_against_plain(start, Int(room) * room * 16)
}

test "further walks untangle a loop that the plain solver leaves undecided" {
  set_time_limit(120s)
  start = made(
    [
      40, 0, 37, 6, 31, 8, 2, 1, 17, 47, 41, 14, 45, 19, 35, 22, 23, 30, 44, 42, 39, 46, 18, 28, 9,
      5, 4, 24, 3, 38, 13, 48, 15, 7, 10, 11, 34, 12, 25, 26, 33, 20, 32, 36, 21, 49, 50, 51, 43,
      29, 16, 27,
    ],
    [
      43, 29, 49, 21, 33, 18, 12, 15, 22, 13, 48, 38, 28, 23, 30, 34, 35, 36, 14, 46, 45, 44, 32,
      47, 7, 10, 8, 5, 9, 4, 3, 24, 20, 11, 19, 2, 31, 1, 6, 16, 25, 17, 37, 50, 51, 0, 26, 27, 41,
      40, 39, 42,
    ],
  )
  expect plain_solver.solve(start, 4 << 20).verdict is :out_of_room(_)
  expect solve(start, 4 << 20).verdict == :plain
  check_against_plain(start, 4 << 20)
}
