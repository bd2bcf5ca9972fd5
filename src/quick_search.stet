// Makes the same search as search.stet, diagram for diagram, in far less time. Here a diagram's key
// is one word: the numbers of its two lineups, and the twist between their labels. So a swap is a
// lookup, however large the grid is.
part small_grids, proofs/pairs, proofs/quick_search

import ./diagram { Axis, Diagram }
import ./lineups { Lineups, Link }
import ./packing
import ./permutation { after, before, wrapped }
import ./ranked { Ranked }
import ./reach { around }
import ./search { Finding, Order, Swap }
import ./seen { Seen }
import ./tour { Tour, differ_by_shift, draws, has_short, is_lineup, is_period, turned, with_swap }
import ./vectors { Lanes, first_lanes, picked }

// Column i of the one lineup has its X in row i + twist of the other.
data Pair { columns: Int, rows: Int, twist: Int }

inline fn Pair.key(self) -> u64 {
  // No two pairs share a key.
  claim if 0 <= @columns < lineups.max_count
      and 0 <= @rows < lineups.max_count
      and 0 <= @twist <= lineups.max_size {
    Pair.of(result) == self
  }

  u64.wrap((@columns <<% 40) | (@rows <<% 16) | @twist)
}

inline fn Pair.of(key: u64) -> Pair {
  Pair { columns: Int(key >> 40), rows: Int((key >> 16) & 0xff_ffff), twist: Int(key & 0xffff) }
}

// A pair whose lineups are open, with where they start and the period of each.
data Open { pair: Pair, columns: Int, rows: Int, column_period: Int, row_period: Int }

// A diagram whose neighbors are listed from `start` on, unless one of them has a kink.
data Expansion { key: u64, rank: Int, start: Size, has_kink: Bool }
data Neighbor { key: u64, hash: u64, rank: i32, trace: u8 }

// Diagrams of one rank are expanded this many lines at a time, so that their cache misses overlap.
const lines_per_batch = 1024

pub type Search {
  size: Size,
  takes_shortcuts: Bool,
  start: Tour,
  columns: Lineups,
  rows: Lineups,
  seen: Seen,
  waiting: Ranked = Ranked.new(),
  // These two are stacks, with the diagram whose turn comes first on top. One of a lower rank may
  // turn up in the middle of a batch, and then its batch goes on top of the rest.
  expansions: List<Expansion> = [],
  neighbors: List<Neighbor> = [],
  // The rest is scratch space.
  batch: List<u64> = [],
  opens: List<Open> = [],
  plans: List<Plan> = [],
  x_ends: List<Int>,
  o_ends: List<Int>,
  lines: List<Int>,
}
  claim @columns.size == @size and @rows.size == @size
  claim @x_ends.size == @size + 1 and @o_ends.size == @size + 1 and @lines.size == @size + 1

// Returns what `search.find_kink` does when it has room for `capacity` diagrams, or none if this
// way of keeping them would take more than `memory` bytes.
pub fn find_kink(start: Diagram, order: Order, capacity: seen.Capacity, memory: Int) -> Finding? {
  // It only says that there's no kink if no diagram was turned away for lack of room.
  claim if result is some(:no_kink(_)) {
    every Seen.add(_, _, _) returned outcome { outcome != :full }
  }

  // And then it's true: no diagram was left waiting, no swap was passed over, and no kink missed.
  claim if result is some(:no_kink(_)) { reach.is_stuck(start) }

  if start.size() > lineups.max_size { return none }
  if start.size() > vectors.max_size { return run_to_end(start, order, capacity, memory, false) }
  confirmed(try run_to_end(start, order, capacity, memory, true), start, order, capacity, memory)
}

// The shortcuts pass over swaps, for reasons that are only tested. So if a search that took them
// found no kink, it's made again without them. Returns none if that takes too much memory.
pub fn confirmed(
  finding: Finding,
  start: Diagram,
  order: Order,
  capacity: seen.Capacity,
  memory: Int,
) -> Finding? {
  claim result is none or result == finding
  claim if result is some(:no_kink(_)) {
    reach.is_stuck(start) and every Seen.add(_, _, _) returned outcome { outcome != :full }
  }

  if finding is not :no_kink(_) { return finding }
  again = try run_to_end(start, order, capacity, memory, false)
  if again != finding { panic("the shortcuts missed a diagram") }
  again
}

fn run_to_end(
  start: Diagram,
  order: Order,
  capacity: seen.Capacity,
  memory: Int,
  takes_shortcuts: Bool,
) -> Finding? {
  claim if result is some(:no_kink(_)) {
    every Seen.add(_, _, _) returned outcome { outcome != :full }
  }

  claim if result is some(:no_kink(_)) and not takes_shortcuts { reach.is_stuck(start) }

  var search = Search.new(start, order, capacity, takes_shortcuts)
  if search.run(Int.max_value(), memory) is :ended(finding) { finding } else { none }
}

// The shortcuts are those of small_grids.stet. They change no answer.
pub fn Search.new(
  diagram: Diagram,
  order: Order,
  capacity: seen.Capacity,
  takes_shortcuts: Bool,
) -> Search {
  require diagram.size() <= if takes_shortcuts { vectors.max_size } else { lineups.max_size }
  claim takes_shortcuts or (result.is_thorough() and result.is_from(diagram))

  size = diagram.size()
  start = Tour.of(diagram)
  costs = List.filled_by(size / 2 + 1, length => order.cost(length))
  search = Search {
    size,
    takes_shortcuts,
    columns: Lineups.new(start.columns, costs),
    rows: Lineups.new(start.rows, costs),
    start,
    seen: Seen.new(1, capacity),
    expansions: [Expansion { key: 0, rank: 0, start: 0, has_kink: false }],
    neighbors: [Neighbor { key: 0, hash: seen.hash([0]), rank: 0, trace: 0 }],
    x_ends: List.filled(size + 1, 0),
    o_ends: List.filled(size + 1, 0),
    lines: List.filled(size + 1, 0),
  }

  spec own = Places { columns: search.start.columns, rows: search.start.rows }
  prove turned(own.rows, 0) == own.rows and draws(own.columns, own.rows, diagram)
  prove search.tables().is_pair_of(Pair.of(0), diagram)
    and search.known().has(search.neighbors[0].key)
  search
}

pub type Progress = ended(Finding) | paused | too_large

// Goes on until it has seen `enough` diagrams in all, or needs more than `memory` bytes.
pub fn Search.run(edit self, enough: Int, memory: Int) -> Progress {
  claim result is :ended(:out_of_room(_))
    or every Seen.add(_, _, _) returned outcome { outcome != :full }
  claim if (old self).is_thorough() and result is :ended(:no_kink(_)) {
    every start: Diagram {
      if (old self).is_from(start) { reach.is_stuck(start) }
    }
  }

  loop {
    invariant if (old self).is_thorough() { @is_thorough() and @has_come_from(old self) }

    spec before_pop = self
    next = @expansions.pop() else {
      proof if (old self).is_thorough() { finished_is_stuck(before_pop) }
      return :ended(:no_kink(@seen.size))
    }

    if next.has_kink { return :ended(:swaps(@retrace(@start, next.key))) }
    prove if (old self).is_thorough() { @is_on_track() and @has_come_from(old self) }
    if not @store_neighbors(next.start) { return :ended(:out_of_room(@seen.size)) }

    spec stored = self
    lowest = @waiting.lowest_rank()
    prove @known() == stored.known()
    prove if (old self).is_thorough() {
      @is_on_track() and @stacks_agree() and @has_come_from(old self)
    }

    if lowest is some(rank) and (@expansions.is_empty() or rank < @next_rank()) {
      if not @make_room(memory) { return :too_large }
      @expand_batch(rank)
    }

    if @seen.size >= enough and not @expansions.is_empty() { return :paused }
  }
}

pub fn Search.diagrams(self) -> Int { @seen.size }

// The rank of the diagram that's to be expanded next. No other that's waiting is lower.
pub fn Search.next_rank(self) -> Int { @expansions.last()?.rank else Int.max_value() }

// Visits each diagram of a small grid that's been seen but not expanded, and whose rank is in
// `from..=to`. Returns false as soon as a visit does.
pub fn Search.visit_waiting(self, from: Int, to: Int, visit: fn(Tour, Int) -> Bool) -> Bool {
  require @size <= vectors.max_size

  var tour = copy @start
  for rank in from..=to {
    batched = @expansions.filter(next => next.rank == rank).map(next => next.key)
    for item in batched + @waiting.items(rank) {
      @lay_out(Pair.of(item & ~trace_bits), edit tour)
      if not visit(tour, rank) { return false }
    }
  }

  true
}

fn Search.lay_out(self, pair: Pair, edit tour: Tour) {
  for label in 0..@size {
    tour.columns[label] = @columns.place(pair.columns, label)
    tour.rows[label] = @rows.place(pair.rows, wrapped(label + pair.twist - @size, @size))
  }
}

pub fn Search.bytes(self) -> Int {
  stacks = 32 * @expansions.size + 24 * @neighbors.size
  @seen.bytes() + @waiting.bytes() + @columns.bytes() + @rows.bytes() + stacks
}

// Links are over half of what a large grid's lineups take, and can be worked out again. That's far
// faster than starting over with the packed search, if the rest of this one then looks set to fit.
fn Search.make_room(edit self, memory: Int) -> Bool {
  if @bytes() > memory and @size > vectors.max_size {
    links = @columns.link_bytes() + @rows.link_bytes()
    at_end = F64(@bytes() - links) * F64(@seen.capacity) / F64(max(@seen.size, 1))
    if at_end + F64(links / 4) <= F64(memory) {
      @columns.keep_fewer_links()
      @rows.keep_fewer_links()
    }
  }

  @bytes() <= memory and not @columns.is_nearly_full() and not @rows.is_nearly_full()
}

// Takes the neighbors from `start` on off their stack. Returns false if there was no room for one.
inline fn Search.store_neighbors(edit self, start: Size) -> Bool {
  claim if result { @neighbors.size <= start and @has_come_from(old self) }
  claim if result and (old self).is_on_track() { @is_on_track() }

  for done, neighbor in @neighbors[start..] {
    invariant every key: u64 {
      if (old self).has_seen(key) { @has_seen(key) }
    }

    invariant every at in start..start + done { @has_seen(@neighbors[at].key) }
    invariant every key: u64 {
      if (old @waiting).has(key) { @waiting.has(key) }
    }

    invariant if @is_untraced() {
      every key: u64 {
        if @has_seen(key) { (old self).has_seen(key) or @waiting.has(key) }
      }
    }

    match @seen.add([neighbor.key], neighbor.hash) {
      :added => @waiting.push(neighbor.rank, neighbor.key | (u64(neighbor.trace) << trace_shift))
      :known(_) => {}
      :full => return false
    }
  }

  @neighbors.truncate(start)
  proof growth_does_no_harm(@tables(), (old self).known(), @tables(), @known())
  true
}

fn Search.expand_batch(edit self, rank: Int) {
  claim if not @takes_shortcuts
      and (old self).is_on_track()
      and (old self).stacks_agree()
      and not (old @waiting).items(rank).is_empty() {
    @is_thorough() and @has_come_from(old self)
  }

  @waiting.pop_into(rank, lines_per_batch.ceil_div(@size), edit @batch)
  for key in @batch {
    @columns.prefetch_entry(Pair.of(key).columns)
    @rows.prefetch_entry(Pair.of(key).rows)
  }

  @open_batch()
  if @takes_shortcuts { return @expand_small(rank) }

  @expand_each(rank)
  proof listing_does_no_harm(old self, self)
  prove @has_met_kink() or every key in @batch { @tables().is_explored(Pair.of(key), @known()) }
}

// Opens the batch's pairs, the last first.
inline fn Search.open_batch(edit self) {
  claim @extends(old self) and @opens.size == @batch.size
  claim every open in @opens { @is_open(open) }
  claim @takes_shortcuts
    or every index, key in @batch { @opens[@batch.size - 1 - index].pair == Pair.of(key) }

  key_bits = if @takes_shortcuts { ~trace_bits } else { u64.max_value() }
  @opens.clear()
  for index in reverse 0..@batch.size {
    invariant @takes_shortcuts or every done in index..@batch.size {
      @opens[@batch.size - 1 - done].pair == Pair.of(@batch[done])
    }

    open = @open(Pair.of(@batch[index] & key_bits))
    @columns.prefetch_lines(open.columns)
    @rows.prefetch_lines(open.rows)
    @opens.push(open)
  }
}

fn Search.expand_each(edit self, rank: Int) {
  proved require every open in @opens { @is_open(open) }
  claim @has_expanded(old self, @opens.size)

  for index in 0..@opens.size {
    invariant @has_expanded(old self, index)

    spec earlier = self
    open = @opens[index]
    start = @neighbors.size
    has_kink = not @list_neighbors(open, rank)
    @expansions.push(Expansion { key: open.pair.key(), rank, start, has_kink })
    proof listing_does_no_harm(earlier, self)
    prove if has_kink {
      @expansions[@expansions.size - 1].has_kink
    } else {
      @tables().is_explored(open.pair, @known())
    }
  }
}

inline fn Search.open(edit self, pair: Pair) -> Open {
  require 0 <= pair.twist < @size
  claim result.pair == pair and @is_open(result) and @extends(old self)

  Open {
    pair,
    columns: @columns.open(pair.columns),
    rows: @rows.open(pair.rows),
    column_period: @columns.period(pair.columns),
    row_period: @rows.period(pair.rows),
  }
}

// Lists them as they come when the anchor's X is in the top left cell. Returns false at a kink.
fn Search.list_neighbors(edit self, open: Open, rank: Int) -> Bool {
  proved require @is_open(open)
  claim @has_listed_since(old self) and if (old self).is_untraced() { @is_untraced() }
  claim if result { @tables().is_explored(open.pair, @known()) }

  @find_ends(open, :column)
  anchor = packing.find_anchor(@x_ends[..@size], @o_ends[..@size])
  top = @x_ends[anchor]
  if not @list_axis(open, rank, :column, anchor) { return false }
  spec halfway = self
  @find_ends(open, :row)
  if not @list_axis(open, rank, :row, top) { return false }
  proof listing_does_no_harm(halfway, self)
  proof ends_are_kept(halfway.tables(), @tables(), open.pair, :column)
  proof tried_is_explored(@tables(), open.pair, @known())
  true
}

// Tries each allowed swap of one axis, from line `first` around.
inline fn Search.list_axis(edit self, open: Open, rank: Int, axis: Axis, first: Int) -> Bool {
  proved require @is_open(open), @has_ends(open.pair, axis)
  claim @has_listed_since(old self) and if (old self).is_untraced() { @is_untraced() }
  claim if result {
    every line in 0..@size {
      if @tables().allow(open.pair, axis, line) {
        @tables().is_tried(open.pair, axis, line, @known())
      }
    }
  }

  count = @find_swaps(first)
  prove every line in 0..@size { @passes(line) == @tables().allow(open.pair, axis, line) } by {
    ends_differ(@tables(), open.pair, axis, line)
  }

  spec found = self
  for index in 0..count {
    invariant @has_listed_since(old self) and if (old self).is_untraced() { @is_untraced() }
    invariant every done in 0..index { @tables().is_tried(open.pair, axis, @lines[done], @known()) }

    spec earlier = self
    if not @list_neighbor(open, rank, axis, @lines[index], false) { return false }
    proof listing_does_no_harm(earlier, self)
  }

  proof ends_are_kept(found.tables(), @tables(), open.pair, axis)
  true
}

inline fn Search.list_neighbor(
  edit self,
  open: Open,
  rank: Int,
  axis: Axis,
  line: Int,
  is_traced: Bool,
) -> Bool {
  claim @has_listed_since(old self)
    and if (old self).is_untraced() and not is_traced { @is_untraced() }

  // The key that's listed stands for the diagram that the swap makes.
  claim if result and (old self).is_open(open) and 0 <= line < @size {
    @tables().is_tried(open.pair, axis, line, @known())
  }

  link = @follow(open, axis, line)
  pair = open.through(link, axis, @size) else return false
  proof if (old self).is_open(open) and 0 <= line < @size {
    link_is_followed(@tables(), open, axis, line, link, pair)
  }

  key = pair.key()
  next = after(line, @size)
  (cost, label, other_period) = if axis is :column {
    (
      @columns.swap_costs[open.columns + line],
      @columns.labels[open.columns + next],
      open.row_period,
    )
  } else {
    (@rows.swap_costs[open.rows + line], @rows.labels[open.rows + next], open.column_period)
  }

  // A symmetric lineup's labels may have been turned again, for the sake of the twist.
  trace = if is_traced and link.period + other_period == 2 * @size {
    1 + 32 * Int(axis) + wrapped(Int(label) + link.turn - @size, @size)
  } else {
    0
  }

  hash = seen.hash([key])
  @seen.prefetch(hash)
  @neighbors.push(Neighbor { key, hash, rank: i32(rank + cost), trace: u8(trace) })
  prove @neighbors[@neighbors.size - 1].key == key and @known().has(key)
  true
}

// Fills `x_ends` and `o_ends` for each line of an axis, and then for the first line again.
fn Search.find_ends(edit self, open: Open, axis: Axis) {
  claim if @is_open(open) { @has_ends(open.pair, axis) }

  proof if @is_open(open) { ends_are_written(self, open, axis) }
  size = @size
  is_column = axis is :column
  labels = if is_column { @columns.labels[open.columns..] } else { @rows.labels[open.rows..] }
  places = if is_column { @rows.places[open.rows..] } else { @columns.places[open.columns..] }
  x_turn = if is_column { open.pair.twist - size } else { -open.pair.twist }
  for line, label in labels[..size] {
    invariant if (old self).is_open(open) {
      every done in 0..line {
        (@x_ends[done], @o_ends[done]) == (old self).tables().ends(open.pair, axis, done)
      }
    }

    x = wrapped(label + x_turn, size)
    @x_ends[line] = places[x]
    @o_ends[line] = places[if is_column { after(x, size) } else { before(x, size) }]
  }

  @x_ends[size] = @x_ends[0]
  @o_ends[size] = @o_ends[0]
}

// Puts the lines that can swap with the next in `lines`, from `first` around, and counts them.
fn Search.find_swaps(edit self, first: Int) -> Int {
  require 0 <= first < @size
  claim 0 <= result <= @size
    and every index in 0..result { 0 <= @lines[index] < @size and @passes(@lines[index]) }
  claim every line in 0..@size {
    if @passes(line) {
      any index in 0..result { @lines[index] == line }
    }
  }

  @add_swaps(0, first, @add_swaps(first, @size, 0))
}

inline fn Search.add_swaps(edit self, from: Int, to: Int, listed: Int) -> Int {
  proved require 0 <= from <= to <= @size, 0 <= listed <= @size - (to - from)
  claim listed <= result <= listed + to - from
    and every index in 0..listed { @lines[index] == (old @lines)[index] }
  claim every index in listed..result { from <= @lines[index] < to and @passes(@lines[index]) }
  claim every line in from..to {
    if @passes(line) {
      any index in 0..result { @lines[index] == line }
    }
  }

  var count = listed
  for line in from..to {
    @lines[count] = line
    count += Int(can_pass(@x_ends[line], @o_ends[line], @x_ends[line + 1], @o_ends[line + 1]))
  }

  count
}

// Whether a strand from a to b can pass one from c to d. With no kink, the four are all different.
inline fn can_pass(a: Int, b: Int, c: Int, d: Int) -> Bool {
  claim reach.is_swap_rule(result, a, b, c, d)

  ((a < c) != (b < c)) == ((a < d) != (b < d))
}

// Returns none if the swap makes a kink.
inline fn Open.through(self, link: Link, axis: Axis, size: Size) -> Pair? {
  claim if result is some(next) {
    link.lineup != lineups.kink and @is_through(link, axis, size, next)
  }

  if link.lineup == lineups.kink { return none }
  if axis is :column {
    twist = wrapped(@pair.twist - link.turn, size)
    Pair {
      ..@pair,
      columns: link.lineup,
      twist: least_twist(twist, link.period, @row_period, size),
    }
  } else {
    twist = wrapped(@pair.twist + link.turn - size, size)
    Pair {
      ..@pair,
      rows: link.lineup,
      twist: least_twist(twist, link.period, @column_period, size),
    }
  }
}

fn Search.swapped(edit self, open: Open, axis: Axis, line: Int) -> Pair? {
  open.through(@follow(open, axis, line), axis, @size)
}

inline fn Search.follow(edit self, open: Open, axis: Axis, line: Int) -> Link {
  claim @extends(old self)
  claim if (old self).is_open(open) and 0 <= line < @size {
    @tables().link_leads(open.pair, axis, line, result)
  }

  if axis is :column {
    @columns.follow(open.pair.columns, open.columns, line)
  } else {
    @rows.follow(open.pair.rows, open.rows, line)
  }
}

// If a lineup is symmetric, several twists give the same diagram.
inline fn least_twist(twist: Int, period: Int, other_period: Int, size: Size) -> Int {
  if period + other_period == 2 * size { twist } else { twist % period.gcd(other_period) }
}

// Follows each diagram back to its earliest neighbor, as search.stet does, and then makes those
// swaps on the start's own grid.
fn Search.retrace(edit self, take tour: Tour, last: u64) -> List<Swap> {
  var trail = List<Pair?>(), pair = Pair.of(last)
  trail.push(none)
  while pair.key() != 0 {
    trail.push(pair)
    pair = @earliest_neighbor(pair)
  }

  var swaps = List<Swap>()
  for wanted in reverse trail {
    step = @first_swap_to(wanted, pair, tour)
    tour.swap(step.axis, step.line)
    swaps.push(step)
    pair = wanted else break
  }

  swaps
}

fn Search.earliest_neighbor(edit self, pair: Pair) -> Pair {
  open = @open(pair)
  var earliest = @seen.size
  for axis in Axis.all {
    @find_ends(open, axis)
    for index in 0..@find_swaps(0) {
      next = @swapped(open, axis, @lines[index]) else continue
      if @seen.find([next.key()]) is some(number) { earliest = min(earliest, number) }
    }
  }

  Pair.of(@seen.key(earliest)[0])
}

// `tour` is `pair` as it lies on the start's grid. If `wanted` is none, the swap is to make a kink.
fn Search.first_swap_to(edit self, wanted: Pair?, pair: Pair, tour: Tour) -> Swap {
  open = @open(pair)
  (first_column, first_row) = @top_left_of(open, tour)
  for (axis, first) in [(Axis.column, first_column), (Axis.row, first_row)] {
    @find_ends(open, axis)
    for index in 0..@find_swaps(first) {
      line = @lines[index]
      if @swapped(open, axis, line) == wanted {
        return Swap { axis, line: wrapped(line - first, @size) }
      }
    }
  }

  panic("the search made this swap on a shifted copy")
}

// The column and the row of a pair that are the first of a tour of the same diagram.
fn Search.top_left_of(self, open: Open, tour: Tour) -> (Int, Int) {
  size = @size
  columns = @columns.places[open.columns..open.columns + size]
  rows = @rows.places[open.rows..open.rows + size]
  for turn in 0..size {
    left = shift_between(tour.columns, columns, turn) else continue
    top = shift_between(tour.rows, rows, (turn + open.pair.twist) % size) else continue
    return (left, top)
  }

  panic("the tour has made the same swaps as the pair")
}

fn shift_between(from: [Int], to: [u16], turn: Int) -> Int? {
  size = from.size
  shift = wrapped(to[turn] - from[0], size)
  for label, place in from {
    if wrapped(to[wrapped(label + turn - size, size)] - place, size) != shift { return none }
  }

  shift
}
