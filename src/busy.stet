// Times how long any core is busy, which is while any task that isn't frozen works or waits. A
// Stopwatch could tell that too, but would add more to the cost of every state change.

import ./states { State }
import ./times { Micros }

// The sample so far covers the time up to counted_to.
pub type BusyTimer { awake: Int = 0, counted_to: Micros = 0, busy: Micros = 0 }

pub fn BusyTimer.new() -> BusyTimer { BusyTimer {} }

// Adds tasks in the given state from now on, or removes them if the number is negative.
pub inline fn BusyTimer.add_tasks(edit self, uptime: Micros, state: State, tasks: Int) {
  @advance(uptime)
  @awake += tasks * Int(state is not :sleeping)
}

// Ends the sample and returns how much of it was busy, and begins the next one.
pub fn BusyTimer.take_sample(edit self, uptime: Micros) -> Micros {
  @advance(uptime)
  replace(edit @busy, 0)
}

inline fn BusyTimer.advance(edit self, uptime: Micros) {
  @busy += (uptime - @counted_to) * Int(@awake > 0)
  @counted_to = uptime
}
