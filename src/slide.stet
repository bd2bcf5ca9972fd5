// Takes a line out and puts it back in another place, and the lines between close up. It isn't a
// move of its own, but a swap for each place.
import ./diagram { Axis, Diagram, Move }
import ./reach

pub data Slide { axis: Axis, from: Size, to: Size } where from != to

pub fn Slide.places(self) -> Size { (@to - @from).abs() }

// They begin where the line starts.
pub fn Slide.swaps(self) -> List<Move> {
  List.filled_by(@places(), i => :swap(@axis, if @from < @to { @from + i } else { @from - 1 - i }))
}

// Whether each of the swaps is allowed in its turn. They change no strand's ends along this axis,
// so that can be seen before any is made.
pub fn Slide.is_legal(self, diagram: Diagram) -> Bool {
  claim result == reach.may_slide(diagram, @axis, @from, @to)

  (low, high) = (min(@from, @to), max(@from, @to))
  if high >= diagram.size() { return false }
  for other in low..high + 1 {
    if other != @from and not diagram.can_pass(@axis, @from, other) { return false }
  }

  true
}
