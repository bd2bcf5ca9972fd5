// Makes a puzzle by working backward from a plain loop: it adds one kink at a time, and hides each
// with shifts and swaps.
import random
import ./diagram { Axis, Diagram, Move }

// Time and memory grow as the size squared. This size takes about 8 s and 600 MB.
pub const max_size = 5000

// A round of mixing is a shift and a pass of swaps, for the columns and then for the rows.
const rounds_per_kink = 6
const least_final_rounds = 50
const most_final_rounds = 1000

// A swap that makes the puzzle look easier is kept one time in this many, so that mixing doesn't
// get stuck.
const odds_of_easing = 8

// The answer undoes the scrambling, and is far longer than the solver's.
pub data Puzzle { diagram: Diagram, answer: List<Move> }

pub fn scramble(size: Int, seed: Int) -> Puzzle {
  proved require 2 <= size <= max_size
  claim result.diagram.size() == size
  claim result.diagram.is_untangled_by(result.answer)

  var rng = random.new(seed), diagram = Diagram.plain(), undo = List<Move>()
  while diagram.size() < size {
    axis: Axis = if rng.chance(0.5) { :column } else { :row }
    line = rng.below(diagram.size() + 1)
    diagram.add_kink(axis, line, rng.below(diagram.size()), rng.chance(0.5))
    undo.push(:remove_kink(axis, line))
    for _ in 0..rounds_per_kink { mix(edit diagram, edit undo, edit rng) }
  }

  // A small grid has no room to hide every kink, so this has to give up at some point.
  for round in 0..most_final_rounds {
    if round >= least_final_rounds and not shows_kink(diagram) { break }
    mix(edit diagram, edit undo, edit rng)
  }

  undo.reverse()
  if not diagram.is_untangled_by(undo) { panic("the scrambling can't be undone") }
  Puzzle { diagram, answer: undo }
}

fn mix(edit diagram: Diagram, edit undo: List<Move>, edit rng: random.Rng) {
  claim diagram.size() == (old diagram).size()

  size = diagram.size()
  for axis in Axis.all {
    distance = 1 + rng.below(size - 1)
    diagram.apply(:shift(axis, distance))
    undo.push(:shift(axis, size - distance))

    for _ in 0..size {
      line = rng.below(size - 1)
      if not diagram.can_swap(axis, line) { continue }
      before = tangledness(diagram.lengths_across(axis, line))
      diagram.apply(:swap(axis, line))
      if tangledness(diagram.lengths_across(axis, line)) >= before
          or rng.below(odds_of_easing) == 0 {
        undo.push(:swap(axis, line))
      } else {
        diagram.apply(:swap(axis, line))
      }
    }
  }
}

// Fewer kinks come first, and then longer strands.
fn tangledness(lengths: [Int; 4]) -> (Int, Int) {
  (lengths.count(length => length > 1), lengths.sum())
}

fn shows_kink(diagram: Diagram) -> Bool {
  for line in 0..diagram.size() {
    if Axis.all.any(axis => diagram.length(axis, line) == 1) { return true }
  }

  false
}
