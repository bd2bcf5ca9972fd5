import ./samples { every_loop, every_slide, random_loop, try_moves }

test "a slide's swaps begin where the line starts" {
  expect Slide { axis: :row, from: 1, to: 4 }.swaps()
    == [:swap(:row, 1), :swap(:row, 2), :swap(:row, 3)]
  expect Slide { axis: :column, from: 2, to: 0 }.swaps() == [:swap(:column, 1), :swap(:column, 0)]
}

fn strands(diagram: Diagram, axis: Axis) -> List<(Int, Int)> {
  List.filled_by(diagram.size(), line => diagram.ends(axis, line))
}

fn check_slides(start: Diagram) {
  for slide in every_slide(start.size() + 1) {
    end = try_moves(start, slide.swaps())
    expect slide.is_legal(start) == (end is not none)
    if end is some(slid) {
      var expected = strands(start, slide.axis)
      taken = expected.remove(slide.from)
      expected.insert(slide.to, taken)
      expect strands(slid, slide.axis) == expected
    }
  }
}

test "on every small loop, a slide is legal just when its swaps are, and moves just its line" {
  for start in every_loop(each(2..=5)) { check_slides(start) }
}

type Side = Int where 6 <= it <= 16

test "on larger loops, a slide is legal just when its swaps are, and moves just its line" (
  size: Side,
  seed: Int,
) {
  check_slides(random_loop(size, seed))
}
