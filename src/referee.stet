// Decides whether a move that was typed is legal, and says why if it isn't.
import ./commands { Attempt }
import ./diagram { Axis, Diagram, Move }

pub type Refusal =
  | not_a_command
  | no_such_line(axis: Axis, size: Size)
  | bad_distance(size: Size)
  | not_neighbors(axis: Axis)
  | strands_cross
  | too_long(cells: Int)
  | nothing_to_undo

pub fn Refusal.message(self) -> Text {
  match self {
    :not_a_command => "that's not a command. Try help."
    :no_such_line(axis, size) => "{axis.name}s go from 1 to {size}."
    :bad_distance(size) => "a shift is by 1 to {size - 1}."
    :not_neighbors(axis) => "those {axis.name}s aren't neighbors."
    :strands_cross => "those strands would pass through each other."
    :too_long(cells) => "that strand is {cells.with_noun("cell", "cells")} long."
    :nothing_to_undo => "there's nothing to undo."
  }
}

// Fails with the first refusal that applies.
pub fn legal_move(diagram: Diagram, attempt: Attempt) -> Move {
  match attempt {
    :shift(axis, distance) => {
      if not (0 < distance < diagram.size()) { fail Refusal.bad_distance(diagram.size()) }
      :shift(axis, distance)
    }
    :swap(axis, first, second) => {
      low = line_numbered(diagram, axis, min(first, second))
      high = line_numbered(diagram, axis, max(first, second))
      if high != low + 1 { fail Refusal.not_neighbors(axis) }
      if not diagram.can_swap(axis, low) { fail Refusal.strands_cross }
      :swap(axis, low)
    }
    :remove(axis, number) => {
      line = line_numbered(diagram, axis, number)
      (low, high) = diagram.span(axis, line)
      if not diagram.is_kink(axis, line) { fail Refusal.too_long(high - low) }
      :remove_kink(axis, line)
    }
  }
}

fn line_numbered(diagram: Diagram, axis: Axis, number: Size) -> Int {
  if not (1 <= number <= diagram.size()) { fail Refusal.no_such_line(axis, diagram.size()) }
  number - 1
}
