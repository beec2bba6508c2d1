// The two times, and how one is turned into the other.
//
// The clock is the kernel's. Each call gives a reading of it, as a Duration that's named now. It
// can jump either way, and calls can bring its readings a little out of order.
//
// The uptime is the meter's own count of the microseconds since boot. It leaves out the clock's
// jumps, and never goes back. Every time that the meter stores is an uptime.

part of stall

// Cores can read the clock in one order and reach the meter in another, so a call may be this late.
// Any more means a broken clock.
const max_lateness = 1s

type Timeline {
  // As of the latest call that succeeded.
  uptime: Micros = 0,
  // How far the jumps have put the clock ahead of the uptime.
  offset: Int = 0,
}
  claim 0 <= @uptime + @offset <= times.max_micros

// Converts a reading of the clock. A late one comes out before the uptime, and can be negative.
fn Timeline.uptime_at(self, now: Duration) -> Int { clock_micros(now) - @offset }

// Lets a reading of the clock stand for the uptime, which doesn't move.
fn Timeline.jump_clock(edit self, now: Duration) { @offset = clock_micros(now) - @uptime }

fn clock_micros(now: Duration) -> Micros {
  Micros.of(now.micros()) else fail Problem.clock_out_of_range
}

// Accepts a call's reading of the clock, and returns the uptime at which the call takes effect. A
// late call leaves the uptime as it is.
fn Meter.advance_uptime(edit self, now: Duration) -> Micros {
  claim counts_stalls(old self, self)

  uptime = @timeline.uptime_at(now)
  if uptime > times.max_micros { fail Problem.clock_out_of_range }
  if @timeline.uptime - uptime > max_lateness.micros() { fail Problem.clock_went_back }
  if uptime <= @timeline.uptime { return @timeline.uptime }
  proof ledger.stall_follows_tasks(@ledger, @timeline.uptime, uptime)
  @timeline.uptime = uptime
  uptime
}

// The claims about time are written in terms of these definitions, which are never compiled.

const time_limit = 1000 * 366 * 24h

pub spec fn Meter.uptime(self) -> Int { @timeline.uptime }

// The reading of the clock that stands for the uptime, in microseconds.
pub spec fn Meter.latest_clock(self) -> Int { @uptime() + @timeline.offset }

// The uptime at which a call takes effect.
spec fn Meter.uptime_of_call(self, now: Duration) -> Int {
  @uptime() + max(now.micros() - @latest_clock(), 0)
}

spec fn Meter.accepts_clock(self, now: Duration) -> Bool {
  0s <= now <= time_limit
    and now.micros() >= @latest_clock() - 1_000_000
    and @uptime_of_call(now) <= time_limit.micros()
}

pub spec fn Meter.differs_only_in_clock(self, other: Meter) -> Bool {
  @uptime() == other.uptime() and identical(self, Meter { ..other, timeline: @timeline })
}
