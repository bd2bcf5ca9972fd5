// Finds a diagram's swaps with vector code, in a grid that's small enough for a lane to each line.
part of quick_search

import masks

// The swaps to try, as a bit for each line. They're counted from the anchor's column and row.
data Plan { columns: u32, rows: u32, left: Int, top: Int }

// In a small grid, a waiting key has spare bits that say which swap led to it. They hold 1, plus
// 32 for a row, plus the label that the swap moved back. 0 says nothing.
const trace_shift = 8
const trace_bits = u64(0xff00)

// Where each line's X and O are, and then those of the next line.
data Ends { x: Lanes<u8>, o: Lanes<u8>, next_x: Lanes<u8>, next_o: Lanes<u8> }

inline fn narrowed(items: [u16], start: Int) -> Lanes<u8> {
  wide = items[start..][..32]
  var lanes = [u8(0); 32]
  for j in 0..32 { lanes[j] = u8.wrap(wide[j]) }
  lanes
}

// Adds an amount of up to `size` to each lane, counting around.
inline fn moved_on(lanes: Lanes<u8>, amount: Int, size: Size) -> Lanes<u8> {
  var out = [u8(0); 32]
  for j in 0..32 {
    sum = lanes[j] +% u8.wrap(amount)
    out[j] = min(sum, sum -% u8.wrap(size))
  }

  out
}

inline fn next_lines(size: Size) -> Lanes<u8> {
  var lines = [u8(0); 32]
  for j in 0..32 { lines[j] = u8(j) }
  moved_on(lines, 1, size)
}

inline fn Ends.of(
  labels: Lanes<u8>,
  across: Lanes<u8>,
  x_turn: Int,
  o_turn: Int,
  size: Size,
) -> Ends {
  x = picked(across, moved_on(labels, x_turn, size))
  o = picked(across, moved_on(labels, o_turn, size))
  Ends { x, o, next_x: picked(x, next_lines(size)), next_o: picked(o, next_lines(size)) }
}

inline fn Ends.swaps(self, size: Size) -> u32 {
  claim if size <= vectors.max_size {
    every line in 0..size {
      reach.is_swap_rule(has_bit32(result, line), @x[line], @o[line], @next_x[line], @next_o[line])
    }
  }

  masks.bitmask_x32(j => {
    ((@x[j] < @next_x[j]) != (@o[j] < @next_x[j])) == ((@x[j] < @next_o[j]) != (@o[j] < @next_o[j]))
  }) & first_lanes(size)
}

inline fn bit(line: Int) -> u32 { u32(1) << (line & 31) }

// Renumbers a set of lines so that `first` becomes line 0.
inline fn counted_from(lines: u32, first: Int, size: Size) -> u32 {
  u32.wrap((u64(lines) | (u64(lines) <<% (size & 63))) >> (first & 63)) & first_lanes(size)
}

// The column that `packing.find_anchor` picks.
inline fn Ends.anchor(self, size: Size) -> Int {
  var signatures = [u16(0); 32], least = u16.max_value()
  for j in 0..32 {
    (down, onward) = (@o[j] -% @x[j], @next_x[j] -% @x[j])
    signature =
      (u16(min(down, down +% u8.wrap(size))) << 8) | u16(min(onward, onward +% u8.wrap(size)))
    signatures[j] = if u16(j) < u16.wrap(size) { signature } else { u16.max_value() }
  }

  for j in 0..32 { least = min(least, signatures[j]) }
  var tied = masks.bitmask_x32(j => signatures[j] == least), anchor = tied.trailing_zeros()
  tied &= tied -% 1
  while tied != 0 {
    rival = tied.trailing_zeros()
    tied &= tied - 1
    var a = rival, b = anchor
    for _ in 1..size {
      (a, b) = (after(a, size), after(b, size))
      if signatures[a & 31] == signatures[b & 31] { continue }
      anchor = if signatures[a & 31] < signatures[b & 31] { rival } else { anchor }
      break
    }
  }

  anchor
}

inline fn Search.plan(self, open: Open, trace: Int) -> Plan {
  size = @size
  twist = open.pair.twist
  columns = Ends.of(
    narrowed(@columns.labels, open.columns),
    narrowed(@rows.places, open.rows),
    twist,
    after(twist, size),
    size,
  )
  rows = Ends.of(
    narrowed(@rows.labels, open.rows),
    narrowed(@columns.places, open.columns),
    size - twist,
    size - twist - 1,
    size,
  )
  var column_swaps = columns.swaps(size), row_swaps = rows.swaps(size)
  if trace > 32 {
    (along, across) = needless(@rows, open.rows, @columns, open.columns, rows, trace - 33, size)
    (row_swaps, column_swaps) = (row_swaps & ~along, column_swaps & ~across)
  } else if trace > 0 {
    (along, across) = needless(@columns, open.columns, @rows, open.rows, columns, trace - 1, size)
    (column_swaps, row_swaps) = (column_swaps & ~along, row_swaps & ~across)
  }

  left = columns.anchor(size)
  top = Int(columns.x[left & 31])
  Plan {
    columns: counted_from(column_swaps, left, size),
    rows: counted_from(row_swaps, top, size),
    left,
    top,
  }
}

// Swaps that can only lead to known diagrams, on the axis of the one that led here and on the
// other. Say that swap is A, and B is a cheaper one that has nothing to do with it. Then B alone
// gave a diagram of a lower rank than this. So it has been expanded, and making A there gave the
// same diagram as making B here.
inline fn needless(
  own: Lineups,
  start: Int,
  other: Lineups,
  other_start: Int,
  ends: Ends,
  label: Int,
  size: Size,
) -> (u32, u32) {
  places = own.places[start..start + size]
  line = Int(places[label])
  next = after(line, size)
  partner = own.labels[start + next]
  cost = 0 -% own.swap_costs[start + line]

  // On the same axis, B mustn't move the same lines, or change the length of the same strand.
  involved = bit(line)
    | bit(next)
    | bit(places[before(label, size)])
    | bit(places[after(label, size)])
    | bit(places[before(partner, size)])
    | bit(places[after(partner, size)])
  along = cheaper(own.swap_costs, start, cost) & ~(involved | counted_from(involved, 1, size))

  // On the other, it mustn't swap an end of one of A's strands with an end of the other.
  first = bit(ends.x[line & 31]) | bit(ends.o[line & 31])
  second = bit(ends.x[next & 31]) | bit(ends.o[next & 31])
  clashing = (first & counted_from(second, 1, size)) | (second & counted_from(first, 1, size))
  (along | bit(line), cheaper(other.swap_costs, other_start, cost) & ~clashing)
}

inline fn cheaper(swap_costs: [i16], start: Int, cost: i16) -> u32 {
  costs = swap_costs[start..][..32]
  masks.bitmask_x32(j => costs[j] < cost)
}

// Does what `expand_each` does, in passes that each fetch what the next one needs.
simd fn Search.expand_small(edit self, rank: Int) {
  @plans.clear()
  for index, open in @opens {
    plan = @plan(open, Int((@batch[@batch.size - 1 - index] & trace_bits) >> trace_shift))
    @columns.prefetch_links(open.columns)
    @rows.prefetch_links(open.rows)
    @plans.push(plan)
  }

  first = @neighbors.size
  for index in 0..@opens.size {
    (open, plan) = (@opens[index], @plans[index])
    start = @neighbors.size
    has_kink = not (@list_planned(open, rank, :column, plan.columns, plan.left)
      and @list_planned(open, rank, :row, plan.rows, plan.top))
    @expansions.push(Expansion { key: open.pair.key(), rank, start, has_kink })
  }

  for neighbor in @neighbors[first..] { @seen.prefetch_match(neighbor.hash) }
}

inline fn Search.list_planned(
  edit self,
  open: Open,
  rank: Int,
  axis: Axis,
  lines: u32,
  first: Int,
) -> Bool {
  var rest = lines
  while rest != 0 {
    line = wrapped(first + rest.trailing_zeros() - @size, @size)
    rest &= rest - 1
    if not @list_neighbor(open, rank, axis, line, true) { return false }
  }

  true
}
