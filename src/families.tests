import ./samples { trefoils }
import ./tour { Tour }

// The proofs show that no family is taken for another. This shows that one is known again.
test "families with the same hash are told apart, and each is known at every shift" {
  start = trefoils(3)
  ring = Ring.new(start.size())
  var others = List<Family>(), walls: Bounds = [[0; 32]; 32]
  for line in 0..ring.size {
    if not start.can_swap(:row, line) { continue }
    var next = copy start
    next.swap(:row, line)
    others.push(Family.of(Tour.of(next)))
  }

  var table = Families.new(ring.size)
  expect table.add(ring, Family.of(Tour.of(start)), 7, edit walls)
  for other in others { expect table.add(ring, other, 7, edit walls) }
  expect others.size > 1 and table.size == others.size + 1

  for number in 0..table.size {
    var member = table.get(number).member(ring.size)
    for _ in 0..ring.size {
      member.apply(:shift(:column, 1))
      member.apply(:shift(:row, 2))
      again = Family.of(Tour.of(member))
      expect not table.add(ring, again, 7, edit walls)
      ring.walls(again, edit walls)
      expect table.has(ring, again.rows, walls, 7)
    }
  }
}
