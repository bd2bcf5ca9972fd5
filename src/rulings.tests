import ./diagram { Axis }
import ./plain_solver
import ./samples {
  boggy_loop, every_loop, figure_eight, made, plenty, random_loop, stuck_loop, trefoil, trefoils,
}
import ./scrambler

fn is_ruled_out(diagram: Diagram) -> Bool { rule_out_kinks(diagram, plenty) }

fn torus_knot(size: Size, step: Int) -> Diagram {
  made(List.filled_by(size, i => i), List.filled_by(size, i => (i + step) % size))
}

test "rulings rule out kinks in the smallest diagrams of small knots" {
  expect is_ruled_out(each(trefoil(), trefoils(4), figure_eight(), torus_knot(7, 2)))
}

test "the (3, 4) torus knot needs a double" {
  tour = Tour.of(torus_knot(7, 3))
  mirror = Tour { ..tour, columns: tour.columns.map(place => 6 - place) }
  expect [tour, mirror].count(side => has_ruling(front(side), 1000)) == 1
  expect is_ruled_out(torus_knot(7, 3))
}

test "no kink is ruled out in a loop that can be untangled" (size: Side, seed: Int) {
  expect not is_ruled_out(scrambler.scramble(size, seed).diagram)
}

test "no kink is ruled out in the smallest loops, or in one whose kinks are far off" {
  for start in every_loop(each(3, 4)) + [boggy_loop()] { expect not is_ruled_out(start) }
}

type Side = Int where 5 <= it <= 16

test "no kink is ruled out on a knot's way to its next kink" (size: Side, seed: Int) {
  var diagram = random_loop(size, seed)
  for move in plain_solver.solve(diagram, 30_000).moves {
    expect not is_ruled_out(diagram)
    diagram.apply(move)
  }
}

test "no kink is ruled out in a knot that's been given one" (
  size: Side,
  seed: u32,
  line: u8,
  cut: u8,
  axis: Axis,
  is_x_first: Bool,
) {
  var diagram = stuck_loop(size, seed)
  diagram.add_kink(axis, line % diagram.size(), cut % diagram.size(), is_x_first)
  expect not is_ruled_out(diagram)
}
