// Says how much each of some counters has grown within a sliding window of time.
//
// It keeps a ring of past readings. To fit any rate of polling in a fixed space, it drops a reading
// if the ones on either side of it are close together, at most a slice of the window apart. Between
// two readings, a counter is taken to have grown evenly, unless it's known to have stood still
// since before the window.

part proofs/window

import ./times { Micros }

const slices_per_window = 32

// A window has at most two readings for each slice. The ring also holds the last reading from
// before the window, and a new one that comes in before that one is let go.
const ring_size = 2 * slices_per_window + 2

type Slot = Int where 0 <= it < ring_size

pub type Window {
  pub readonly length: Int,
  pub readonly counters: Size,
  times: [Micros; ring_size] = [0; ring_size],
  // Each slot has a row of readings, one for each counter. All counters were 0 at boot.
  readings: List<i128>,
  // For each counter, the time of the last reading that changed it, even if that one wasn't kept.
  changed_at: List<Micros>,
  // The last reading from before the window began, or the one from boot.
  oldest: Slot = 0,
  newest: Slot = 0,
  // Every reading that was kept, as if there were no limit on space.
  pub readonly history: ProofOnly<List<Reading>>,
} where length > 0
  claim @readings.size == ring_size * @counters and @changed_at.size == @counters
  claim is_spread_out(@history, @slice()) and @history[0] == at_boot()

  // The ring has all of the history that the window reaches, and the reading before that.
  claim @oldest_index() >= 0 and @newest == (@history.size - 1) % ring_size
  claim @ring_matches()
  claim @oldest_index() == 0 or @history[@oldest_index()].at <= @start()
  claim @history.size == 1 or (@oldest != @newest and @history[@oldest_index() + 1].at > @start())

pub fn Window.new(length: Duration, counters: Size) -> Window {
  claim result.length == length.micros() and result.counters == counters
  claim result.is_new()

  Window {
    length: length.micros(),
    counters,
    readings: List.filled(ring_size * counters, i128(0)),
    changed_at: List.filled(counters, 0),
    history: proof_only([at_boot()]),
  }
}

// Moves the window's end on to a later uptime, and reads every counter.
pub fn Window.slide(edit self, uptime: Micros, read_counter: fn(Size) -> i128) {
  require uptime > @times[@newest]
  claim @follows(old self) and @latest().at == uptime
  claim every counter in 0..@counters { @latest().value(counter) == read_counter(counter) }

  spec before = self
  proof ring_has_room(self)
  last = @newest
  slice = @length / slices_per_window
  if last == @oldest or uptime - @times[previous(last)] > slice { @newest = next(last) }
  @times[@newest] = uptime
  spec row = @newest * @counters
  for counter in 0..@counters {
    invariant every each in 0..@counters {
      spec was = before.latest().value(each)
      if each < counter {
        @changed_at[each]
          == if @readings[row + each] != was { uptime } else { before.changed_at[each] }
      } else {
        @changed_at[each] == before.changed_at[each] and @readings[last * @counters + each] == was
      }
    }

    value = read_counter(counter)
    if value != @readings[last * @counters + counter] { @changed_at[counter] = uptime }
    @readings[@newest * @counters + counter] = value
  }

  @history = proof_only(
    remember(@history, Reading { at: uptime, values: @readings[row..row + @counters] }, slice)
  )
  prove is_spread_out(@history, slice)
  prove @oldest_index() == before.oldest_index()
  prove @ring_matches()
  while @times[next(@oldest)] <= uptime - @length {
    invariant @oldest != @newest and @oldest_index() >= 0 and @ring_matches()
    invariant @oldest_index() == 0 or @history[@oldest_index()].at <= @start()

    @oldest = next(@oldest)
  }
}

// Returns how much a counter grew within the window, rounded down.
pub fn Window.growth(self, counter: Size) -> i128 {
  claim if counter < @counters { result == @grown(counter) }

  start = @times[@newest] - @length
  if @changed_at[counter] <= start { return 0 }
  if start <= 0 { return @reading(@newest, counter) }

  // The window begins between these two readings.
  (before, after) = (@oldest, next(@oldest))
  between = @reading(after, counter) - @reading(before, counter)
  inside = scale(between, @times[after] - start, @times[after] - @times[before])
  inside + @reading(@newest, counter) - @reading(after, counter)
}

fn scale(amount: i128, part: Int, whole: Int) -> i128 {
  claim if whole > 0 { result == share_of(amount, part, whole) }

  amount.mul_div(part, whole, :floor) else panic("a part of the growth fits where all of it does")
}

fn Window.reading(self, slot: Slot, counter: Size) -> i128 { @readings[slot * @counters + counter] }

fn next(slot: Slot) -> Slot { (slot + 1) % ring_size }

fn previous(slot: Slot) -> Slot { (slot + ring_size - 1) % ring_size }

// The claims above are written in terms of these definitions, which are never compiled.

pub spec data Reading { at: Int, values: List<i128> }

// A counter that has no value in a reading is at 0.
pub spec fn at_boot() -> Reading { Reading { at: 0, values: [] } }

pub spec fn Reading.value(self, counter: Int) -> Int { @values.get(counter) else 0 }

pub spec fn Window.is_new(self) -> Bool {
  @history == [at_boot()] and every time in @changed_at { time == 0 }
}

pub spec fn Window.latest(self) -> Reading { @history.last() else at_boot() }

spec fn Window.start(self) -> Int { @latest().at - @length }

spec fn Window.slice(self) -> Int { @length / slices_per_window }

// A counter's growth since the window's start, going by the history and not by the ring.
pub spec fn Window.grown(self, counter: Int) -> Int {
  opaque
  if @has_stood_still(counter) { return 0 }
  first_inside = @history.find_where(reading => reading.at > @start()) else 0
  if first_inside == 0 { return @latest().value(counter) }
  (before, after) = (@history[first_inside - 1], @history[first_inside])
  between = after.value(counter) - before.value(counter)
  share_of(between, after.at - @start(), after.at - before.at)
    + @latest().value(counter)
    - after.value(counter)
}

spec fn Window.has_stood_still(self, counter: Int) -> Bool {
  @changed_at.get(counter) is some(time) and time <= @start()
}

spec fn share_of(amount: Int, part: Int, whole: Int) -> Int {
  (amount * part).floor_div(max(whole, 1))
}

// Whether the history is as it was, or has taken in one more reading.
pub spec fn Window.follows(self, before: Window) -> Bool {
  @counters == before.counters
    and ((@history == before.history and @changed_at == before.changed_at)
      or (@latest().at > before.latest().at
        and @history == remember(before.history, @latest(), @slice())
        and @notes_changes_since(before)))
}

spec fn Window.notes_changes_since(self, before: Window) -> Bool {
  every counter in 0..@counters {
    spec has_changed = @latest().value(counter) != before.latest().value(counter)
    @changed_at[counter] == if has_changed { @latest().at } else { before.changed_at[counter] }
  }
}

// A new reading takes the place of the last one if it's within a slice of the one before that.
spec fn remember(history: [Reading], reading: Reading, slice: Int) -> [Reading] {
  if history.get(history.size - 2) is some(earlier) and reading.at - earlier.at <= slice {
    return history[..history.size - 1] + [reading]
  }

  history + [reading]
}
