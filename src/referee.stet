// Decides whether a move or a slide that was typed is legal, and says why if it isn't.
import ./commands { Attempt }
import ./diagram { Axis, Diagram, Move }
import ./game { Turn }
import ./reach
import ./slide { Slide }

pub type Refusal =
  | not_a_command
  | no_such_line(axis: Axis, size: Size)
  | bad_distance(size: Size)
  | not_neighbors(axis: Axis)
  | already_there(axis: Axis)
  | strands_cross
  | too_long(cells: Int)
  | nothing_to_undo

pub fn Refusal.message(self) -> Text {
  match self {
    :not_a_command => "that's not a command. Try help."
    :no_such_line(axis, size) => "{axis.name}s go from 1 to {size}."
    :bad_distance(size) => "a shift is by 1 to {size - 1}."
    :not_neighbors(axis) => "those {axis.name}s aren't neighbors."
    :already_there(axis) => "that {axis.name} is already there."
    :strands_cross => "those strands would pass through each other."
    :too_long(cells) => "that strand is {cells.with_noun("cell", "cells")} long."
    :nothing_to_undo => "there's nothing to undo."
  }
}

// Fails with the first refusal that applies.
pub fn legal_turn(diagram: Diagram, attempt: Attempt) -> Turn {
  claim if succeeds {
    match result {
      :move(move) => asks_for(attempt, move) and diagram.allows(move)
      :slide(slide) => attempt is :slide(axis, from, to)
        and slide.axis == axis
        and slide.from == from - 1
        and slide.to == to - 1
    }
  }

  // Every legal move is accepted.
  claim every move: Move {
    every to: Diagram {
      if asks_for(attempt, move) and reach.is_move(diagram, move, to) { succeeds }
    }
  }

  // If any of a slide's swaps isn't legal, the whole slide is refused.
  claim if attempt is :slide(axis, from, to) {
    succeeds == (from != to and reach.may_slide(diagram, axis, from - 1, to - 1))
  }

  match attempt {
    :shift(axis, distance) => {
      if not (0 < distance < diagram.size()) { fail Refusal.bad_distance(diagram.size()) }
      :move(:shift(axis, distance))
    }
    :swap(axis, first, second) => {
      low = line_numbered(diagram, axis, min(first, second))
      high = line_numbered(diagram, axis, max(first, second))
      if high != low + 1 { fail Refusal.not_neighbors(axis) }
      if not diagram.can_swap(axis, low) { fail Refusal.strands_cross }
      :move(:swap(axis, low))
    }
    :slide(axis, from, to) => {
      line = line_numbered(diagram, axis, from)
      place = line_numbered(diagram, axis, to)
      if line == place { fail Refusal.already_there(axis) }
      slide = Slide { axis, from: line, to: place }
      if not slide.is_legal(diagram) { fail Refusal.strands_cross }
      :slide(slide)
    }
    :remove(axis, number) => {
      line = line_numbered(diagram, axis, number)
      (low, high) = diagram.span(axis, line)
      prove every to: Diagram {
        if reach.is_removal(diagram, to, axis, line) { diagram.is_kink(axis, line) }
      } by {
        only_kinks_can_go(diagram, to, axis, line)
      }

      if not diagram.is_kink(axis, line) { fail Refusal.too_long(high - low) }
      :move(:remove_kink(axis, line))
    }
  }
}

// A shift by 0 isn't a move.
spec fn asks_for(attempt: Attempt, move: Move) -> Bool {
  match move {
    :shift(axis, distance) =>
      attempt is :shift(named, number) and named == axis and number == distance and distance > 0
    :swap(axis, line) => attempt is :swap(named, a, b)
      and named == axis
      and min(a, b) == line + 1
      and max(a, b) == line + 2
    :remove_kink(axis, line) =>
      attempt is :remove(named, number) and named == axis and number == line + 1
  }
}

fn line_numbered(diagram: Diagram, axis: Axis, number: Size) -> Int {
  if not (1 <= number <= diagram.size()) { fail Refusal.no_such_line(axis, diagram.size()) }
  number - 1
}

// If the strand were a side of a loop with four corners, the far side's two would end in one cell.
proof fn only_kinks_can_go(from: Diagram, to: Diagram, axis: Axis, line: Int) {
  require reach.is_removal(from, to, axis, line)
  claim from.is_kink(axis, line)

  far = reach.os(from, axis.across())[reach.xs(from, axis)[line]]
  now = if far < line { far } else { far - 1 }
  prove far != line and reach.xs(to, axis)[now] != reach.os(to, axis)[now]
}
