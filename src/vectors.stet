// What all the vector code shares. It gives each line of a grid, or each label, a lane of its own.

// The largest grid whose lines each get a lane.
pub const max_size = 32

// The lanes past the grid's size mean nothing.
pub type Lanes<T> = [T; 32]

// A bit for each lane that a grid uses, for a size from 1 to 32. The `& 31` saves a guard.
pub inline fn first_lanes(size: Size) -> u32 { u32.max_value() >> ((32 - size) & 31) }

// Fills each lane from the one that `from` names.
pub inline fn picked<T: Plain>(lanes: Lanes<T>, from: Lanes<u8>) -> Lanes<T> {
  claim every j in 0..32 { identical(result[j], lanes[from[j] & 31]) }

  var out = copy lanes
  for j in 0..32 { out[j] = lanes[from[j] & 31] }
  out
}
