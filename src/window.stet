// Says how much each of some counters has grown within a sliding window of time.
//
// It keeps a ring of past readings. To fit any rate of polling in a fixed space, it cuts time into
// slices, and keeps only the last reading in each. Between two readings, a counter is taken to have
// grown evenly.

part proofs/window

import ./times { Micros }

const slices_per_window = 64

// A window can overlap one more slice than it's long. The ring also holds the last reading from
// before the window, and a new one that comes in before that one is let go.
const ring_size = slices_per_window + 3

type Slot = Int where 0 <= it < ring_size

pub type Window {
  pub readonly length: Int,
  pub readonly counters: Size,
  times: [Micros; ring_size] = [0; ring_size],
  // Each slot has a row of readings, one for each counter. All counters were 0 at boot.
  readings: List<i128>,
  // The last reading from before the window began, or the one from boot.
  oldest: Slot = 0,
  newest: Slot = 0,
  // Every reading that was kept, as if there were no limit on space.
  pub readonly history: ProofOnly<List<Reading>>,
} where length > 0
  claim @readings.size == ring_size * @counters
  claim is_one_per_slice(@history, @slice()) and @history[0] == at_boot()

  // The ring has all of the history that the window reaches, and the reading before that.
  claim @oldest_index() >= 0 and @newest == (@history.size - 1) % ring_size
  claim @ring_matches()
  claim @oldest_index() == 0 or @history[@oldest_index()].at <= @start()
  claim @history.size == 1 or (@oldest != @newest and @history[@oldest_index() + 1].at > @start())

pub fn Window.new(length: Duration, counters: Size) -> Window {
  claim result.length == length.micros() and result.counters == counters
  claim result.history == [at_boot()]

  Window {
    length: length.micros(),
    counters,
    readings: List.filled(ring_size * counters, i128(0)),
    history: proof_only([at_boot()]),
  }
}

// Moves the window's end to now, which is later than it was, and reads every counter.
pub fn Window.slide(edit self, now: Micros, read_counter: fn(Size) -> i128) {
  require now > @times[@newest]
  claim @follows(old self) and @latest().at == now
  claim every counter in 0..@counters { @latest().value(counter) == read_counter(counter) }

  spec before = self
  proof ring_has_room(self)
  slice = @length.ceil_div(slices_per_window)
  if now.ceil_div(slice) > @times[@newest].ceil_div(slice) { @newest = next(@newest) }
  @times[@newest] = now
  spec row = @newest * @counters
  for counter in 0..@counters {
    invariant @readings.size == before.readings.size

    @readings[@newest * @counters + counter] = read_counter(counter)
  }

  @history = proof_only(
    remember(@history, Reading { at: now, values: @readings[row..row + @counters] }, slice)
  )
  prove is_one_per_slice(@history, slice)
  prove @oldest_index() == before.oldest_index()
  prove @ring_matches()
  while @times[next(@oldest)] <= now - @length {
    invariant @oldest != @newest and @oldest_index() >= 0 and @ring_matches()
    invariant @oldest_index() == 0 or @history[@oldest_index()].at <= @start()

    @oldest = next(@oldest)
  }
}

// Returns how much a counter grew within the window, rounded down.
pub fn Window.growth(self, counter: Size) -> i128 {
  claim if counter < @counters { result == @grown(counter) }

  start = @times[@newest] - @length
  proof if counter < @counters { growth_from_ring(self, counter) }
  if start <= 0 { return @reading(@newest, counter) }

  // The window begins between these two readings.
  (before, after) = (@oldest, next(@oldest))
  between = @reading(after, counter) - @reading(before, counter)
  inside = between.mul_div(@times[after] - start, @times[after] - @times[before], :floor)
    else panic("a part of the growth fits where all of it does")
  prove inside == share_of(between, @times[after] - start, @times[after] - @times[before])
  inside + @reading(@newest, counter) - @reading(after, counter)
}

fn Window.reading(self, slot: Slot, counter: Size) -> i128 { @readings[slot * @counters + counter] }

fn next(slot: Slot) -> Slot { (slot + 1) % ring_size }

// The claims above are written in terms of these definitions, which are never compiled.

pub spec data Reading { at: Int, values: List<i128> }

// A counter that has no value in a reading is at 0.
pub spec fn at_boot() -> Reading { Reading { at: 0, values: [] } }

pub spec fn Reading.value(self, counter: Int) -> Int { @values.get(counter) else 0 }

pub spec fn Window.latest(self) -> Reading { @history.last() else at_boot() }

spec fn Window.start(self) -> Int { @latest().at - @length }

spec fn Window.slice(self) -> Int { @length.ceil_div(slices_per_window) }

// A counter's growth since the window's start, going by the history and not by the ring.
pub spec fn Window.grown(self, counter: Int) -> Int {
  opaque
  first_inside = @history.find_where(reading => reading.at > @start()) else 0
  if first_inside == 0 { return @latest().value(counter) }
  (before, after) = (@history[first_inside - 1], @history[first_inside])
  between = after.value(counter) - before.value(counter)
  share_of(between, after.at - @start(), after.at - before.at)
    + @latest().value(counter)
    - after.value(counter)
}

spec fn share_of(amount: Int, part: Int, whole: Int) -> Int {
  (amount * part).floor_div(max(whole, 1))
}

spec fn slice_of(time: Int, slice: Int) -> Int { time.ceil_div(max(slice, 1)) }

// Whether the history is as it was, or has taken in one more reading.
pub spec fn Window.follows(self, before: Window) -> Bool {
  @counters == before.counters
    and (@history == before.history
      or (@latest().at > before.latest().at
        and @history == remember(before.history, @latest(), @slice())))
}

// A new reading takes the place of the last one if they're in the same slice.
spec fn remember(history: [Reading], reading: Reading, slice: Int) -> [Reading] {
  if history.last() is some(last) and slice_of(last.at, slice) == slice_of(reading.at, slice) {
    return history[..history.size - 1] + [reading]
  }

  history + [reading]
}
