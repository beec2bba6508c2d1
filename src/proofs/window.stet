// Why the ring gives the same answers as the whole history would.

part of window

// The readings are in order, and no three of them are within a slice.
spec fn is_spread_out(history: [Reading], slice: Int) -> Bool {
  history.size > 0 and every later in 0..history.size {
    every earlier in 0..later {
      history[later].at - history[earlier].at > if later - earlier >= 2 { slice } else { 0 }
    }
  }
}

proof fn pairs_take_slices(history: [Reading], slice: Int, first: Int, pairs: Int) {
  require is_spread_out(history, slice), first >= 0, pairs >= 0, first + 2 * pairs < history.size
  claim history[first + 2 * pairs].at - history[first].at >= pairs * (slice + 1)
  decreases pairs

  if pairs > 0 { pairs_take_slices(history, slice, first, pairs - 1) }
}

// Where the reading in the oldest slot is in the history.
spec fn Window.oldest_index(self) -> Int {
  @history.size - 1 - (@newest - @oldest).floor_mod(ring_size)
}

spec fn Window.ring_matches(self) -> Bool {
  every index in max(@oldest_index(), 0)..@history.size {
    spec slot = index % ring_size
    @times[slot] == @history[index].at and every counter in 0..@counters {
      @readings.get(slot * @counters + counter) is some(value)
        and value == @history[index].value(counter)
    }
  }
}

// A new reading never takes the slot of one that's still needed.
proof fn ring_has_room(window: Window) {
  claim (window.newest + 1) % ring_size != window.oldest

  spec first = window.oldest_index() + 1
  if first + 2 * slices_per_window < window.history.size {
    pairs_take_slices(window.history, window.slice(), first, slices_per_window)
  }
}
