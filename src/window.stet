// Says how much each of some counters has grown within a sliding window of time.
//
// It keeps a ring of past readings. To fit any rate of polling in a fixed space, it cuts time into
// slices, and keeps only the last reading in each. Between two readings, a counter is taken to have
// grown evenly.

import ./times { Micros }

const slices_per_window = 64

// A window can overlap one more slice than it's long. The ring also holds the last reading from
// before the window, and a new one that comes in before that one is let go.
const ring_size = slices_per_window + 3

type Slot = Int where 0 <= it < ring_size

pub type Window {
  length: Int,
  counters: Size,
  times: [Micros; ring_size] = [0; ring_size],
  // Each slot has a row of readings, one for each counter. All counters were 0 at boot.
  readings: List<i128>,
  // The last reading from before the window began, or the one from boot.
  oldest: Slot = 0,
  newest: Slot = 0,
} where length > 0

pub fn Window.new(length: Duration, counters: Size) -> Window {
  Window { length: length.micros(), counters, readings: List.filled(ring_size * counters, i128(0)) }
}

// Moves the window's end to now, which is later than it was, and reads every counter.
pub fn Window.slide(edit self, now: Micros, read_counter: fn(Size) -> i128) {
  require now > @times[@newest]

  slice = @length.ceil_div(slices_per_window)
  if now.ceil_div(slice) > @times[@newest].ceil_div(slice) { @newest = next(@newest) }
  @times[@newest] = now
  for counter in 0..@counters {
    @readings[@newest * @counters + counter] = read_counter(counter)
  }

  while @times[next(@oldest)] <= now - @length { @oldest = next(@oldest) }
}

// Returns how much a counter grew within the window, rounded down.
pub fn Window.growth(self, counter: Size) -> i128 {
  start = @times[@newest] - @length
  if start <= 0 { return @reading(@newest, counter) }

  // The window begins between these two readings.
  (before, after) = (@oldest, next(@oldest))
  between = @reading(after, counter) - @reading(before, counter)
  inside = between.mul_div(@times[after] - start, @times[after] - @times[before], :floor)
    else panic("a part of the growth fits where all of it does")
  inside + @reading(@newest, counter) - @reading(after, counter)
}

fn Window.reading(self, slot: Slot, counter: Size) -> i128 { @readings[slot * @counters + counter] }

fn next(slot: Slot) -> Slot { (slot + 1) % ring_size }
