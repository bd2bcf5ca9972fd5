// Why a search that ends with nothing waiting has seen every diagram within reach.
part of search

spec fn is_among(packing: Packing, keys: [[u64]], diagram: Diagram) -> Bool {
  any key in keys { packing.is_key_of(key, diagram) }
}

// No swap of the key's diagram, however it's shifted, makes a kink or leads out of `keys`.
spec fn is_explored(packing: Packing, key: [u64], keys: [[u64]]) -> Bool {
  opaque
  every from: Diagram {
    every to: Diagram {
      if packing.is_key_of(key, from) and not reach.shows_kink(from) and reach.is_swap(from, to) {
        not reach.shows_kink(to) and is_among(packing, keys, to)
      }
    }
  }
}

// The same for one swap of one diagram.
spec fn is_tried(packing: Packing, keys: [[u64]], own: Diagram, axis: Axis, line: Int) -> Bool {
  not reach.may_swap(own, axis, line) or reach.shows_kink(own) or any next: Diagram {
    reach.is_swap_of(own, next, axis, line)
      and not reach.shows_kink(next)
      and is_among(packing, keys, next)
  }
}

// The keys of the neighbors that are yet to be stored.
spec fn Search.listed(self) -> [[u64]] {
  records.split(@neighbor_keys, @packing.words(), @neighbors.size)
}

spec fn Search.is_waiting(self, number: Int) -> Bool {
  any item in @waiting.items() { item.number == number }
}

spec fn Search.known(self) -> [[u64]] { @seen.key_list() + @listed() }

// No diagram has been lost or stopped waiting, and the new ones are all waiting.
spec fn Search.has_grown_from(self, earlier: Search) -> Bool {
  earlier.seen.key_list().is_prefix_of(@seen.key_list()) and every number in 0..@seen.size {
    if earlier.is_waiting(number) or number >= earlier.seen.size { @is_waiting(number) }
  }
}

proof fn tried_is_explored(packing: Packing, key: [u64], keys: [[u64]], own: Diagram) {
  require own.x.values == packing.x_rows(key), own.o.values == packing.o_rows(key)
  require every axis: Axis {
    every line in 0..reach.side(own) { is_tried(packing, keys, own, axis, line) }
  }

  claim is_explored(packing, key, keys)

  prove every from: Diagram {
    every to: Diagram {
      if packing.is_key_of(key, from) and not reach.shows_kink(from) and reach.is_swap(from, to) {
        not reach.shows_kink(to) and is_among(packing, keys, to)
      }
    }
  } by {
    reach.shift_keeps_kinks(own, from)
    reach.swaps_commute_with_shifts(own, from, to)

    prove every next: Diagram {
      if reach.is_shift(next, to) and not reach.shows_kink(next) and is_among(packing, keys, next) {
        not reach.shows_kink(to) and is_among(packing, keys, to)
      }
    } by {
      shift_stays_among(packing, keys, next, to)
    }
  }
}

proof fn shift_stays_among(packing: Packing, keys: [[u64]], from: Diagram, to: Diagram) {
  require is_among(packing, keys, from), reach.is_shift(from, to)
  claim is_among(packing, keys, to)

  prove every key in keys {
    if packing.is_key_of(key, from) { packing.is_key_of(key, to) }
  } by {
    shifts_share_keys(packing, key, from, to)
  }
}

proof fn more_keys_do_no_harm(packing: Packing, keys: [[u64]], more: [[u64]]) {
  require every key in keys { more.has(key) }
  claim every diagram: Diagram {
    if is_among(packing, keys, diagram) { is_among(packing, more, diagram) }
  }

  claim every key: List<u64> {
    if is_explored(packing, key, keys) { is_explored(packing, key, more) }
  }
}

proof fn explored_is_stuck(packing: Packing, keys: [[u64]], start: Diagram) {
  require is_among(packing, keys, start), not reach.shows_kink(start)
  require every key in keys { is_explored(packing, key, keys) }
  claim reach.is_stuck(start)

  prove every from: Diagram {
    every to: Diagram {
      if is_among(packing, keys, from) and not reach.shows_kink(from) and reach.is_shift(from, to) {
        is_among(packing, keys, to) and not reach.shows_kink(to)
      }
    }
  } by {
    reach.shift_keeps_kinks(from, to)
    shift_stays_among(packing, keys, from, to)
  }

  reach.trapped_is_stuck(
    start,
    diagram => is_among(packing, keys, diagram) and not reach.shows_kink(diagram),
  )
}
