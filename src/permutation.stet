// A permutation of 0..size that keeps its inverse, so that it's as quick to ask where a value is as
// what a position holds.

pub type Permutation { pub readonly values: List<Int>, pub readonly positions: List<Int> }
  claim @values.size == @positions.size
  claim undoes(@positions, @values)
  claim undoes(@values, @positions)

pub spec fn undoes(back: [Int], forth: [Int]) -> Bool {
  every i in 0..forth.size { 0 <= forth[i] < back.size and back[forth[i]] == i }
}

// Returns none unless each number in 0..values.size appears once.
pub fn Permutation.of(values: [Int]) -> Permutation? {
  claim if result is some(made) { made.values == values }

  size = values.size
  var positions = List.filled(size, -1)
  for position, value in values {
    if not (0 <= value < size) { return none }
    positions[value] = position
  }

  for i in 0..size {
    if positions[values[i]] != i or not (0 <= positions[i] < size) { return none }
    if values[positions[i]] != i { return none }
  }

  Permutation { values: copy values, positions }
}

pub fn Permutation.size(self) -> Size { @values.size }

pub fn Permutation.invert(edit self) {
  claim @values == old @positions and @positions == old @values

  swap(edit @values, edit @positions)
}

// Exchanges the values at two positions.
pub fn Permutation.exchange(edit self, a: Int, b: Int) {
  require 0 <= a < @size(), 0 <= b < @size()
  claim @size() == (old self).size()
  claim every i in 0..@size() {
    @values[i] == (old @values)[if i == a { b } else if i == b { a } else { i }]
  }

  @values.swap(a, b)
  @positions[@values[a]] = a
  @positions[@values[b]] = b
}

// Moves every value on by `distance` positions, and those that fall off the end to the front.
pub fn Permutation.rotated(self, distance: Int) -> Permutation {
  require 0 <= distance <= @size()
  claim result.size() == @size()
  claim every i in 0..@size() { result.values[i] == @values[wrapped(i - distance, @size())] }

  size = @size()
  Permutation {
    values: List.filled_by(size, i => @values[wrapped(i - distance, size)]),
    positions: @positions.map(position => wrapped(position + distance - size, size)),
  }
}

// Takes out a position and its value, and renumbers the others to close both gaps.
pub fn Permutation.without(self, position: Int) -> Permutation {
  require 0 <= position < @size()
  claim result.size() == @size() - 1
  claim every i in 0..result.size() {
    result.values[i] == closed(@values[opened(i, position)], @values[position])
  }

  value = @values[position]
  Permutation {
    values: List.filled_by(@size() - 1, i => closed(@values[opened(i, position)], value)),
    positions: List.filled_by(@size() - 1, i => closed(@positions[opened(i, value)], position)),
  }
}

// Puts in a new position with a new value, and renumbers the others to make room for both.
pub fn Permutation.inserting(self, position: Int, value: Int) -> Permutation {
  require 0 <= position <= @size(), 0 <= value <= @size()
  claim result.size() == @size() + 1
  claim every i in 0..result.size() { result.values[i] == inserted(@values, position, value, i) }

  Permutation {
    values: List.filled_by(@size() + 1, i => inserted(@values, position, value, i)),
    positions: List.filled_by(@size() + 1, i => inserted(@positions, value, position, i)),
  }
}

// Brings a number that may have gone below 0 back around to the far end of 0..size.
pub inline fn wrapped(number: Int, size: Size) -> Int {
  if number < 0 { number + size } else { number }
}

// The next line, label or place around the grid, and the one before it.
pub inline fn after(number: Int, size: Size) -> Int {
  if number == size - 1 { 0 } else { number + 1 }
}

pub inline fn before(number: Int, size: Size) -> Int {
  if number == 0 { size - 1 } else { number - 1 }
}

// What a number becomes when a gap opens at `gap`, and when the one there closes.
pub fn opened(number: Int, gap: Int) -> Int {
  if number >= gap { number + 1 } else { number }
}

pub fn closed(number: Int, gap: Int) -> Int {
  if number > gap { number - 1 } else { number }
}

pub fn inserted(values: [Int], position: Int, value: Int, i: Int) -> Int {
  if i == position { value } else { opened(values[closed(i, position)], value) }
}
