import random
import ./diagram { Axis, Diagram }
import ./samples { has_kink, loop_through, loop_without_kink, tightness }

fn Terrain.diagram(self, point: Point) -> Diagram {
  tour = @tour(point)
  loop_through(tour.columns, tour.rows)
}

test "each swap is what it is in a diagram, all along a walk" (size: Side, seed: u32) {
  terrain = Terrain.new(size)
  var point = terrain.point(Tour.of(loop_without_kink(size, seed))), rng = random.new(seed)
  for _ in 0..8 {
    here = terrain.diagram(point)
    tour = terrain.tour(point)
    var borders_kink = false, ways = List<(Int, SwapId)>()
    for axis in Axis.all {
      for label, line in if axis is :column { tour.columns } else { tour.rows } {
        swap = 32 * Int(axis) + label
        expect here.can_swap(axis, line) == (((point.allowed >> swap) & 1) == 1)
        if not here.can_swap(axis, line) { continue }
        var next = copy here
        next.swap(axis, line)
        borders_kink = borders_kink or has_kink(next)
        if has_kink(next) { continue }
        stepped = terrain.step(point, swap)
        expect terrain.diagram(stepped) == next
        expect point.slope(swap) == tightness(next) - tightness(here)
        expect terrain.key(terrain.step(stepped, point.undoing(swap))) == terrain.key(point)
        ways.push((point.slope(swap), swap))
      }
    }

    expect terrain.borders_kink(point) == borders_kink
    if not borders_kink {
      expect point.steepest() == ways.filter(way => way.0 < 0).min().map(way => way.1)
    }

    point = terrain.step(point, (rng.choice(ways) else return).1)
  }
}
