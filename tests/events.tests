import stall { Event, Meter }

// Polls as a kernel's timer does, and returns all the events that were due.
pub fn poll_all(edit meter: Meter, now: Duration) -> List<Event> {
  var events = List<Event>()
  while meter.poll(now) is some(event) { events.push(event) }
  events
}

// The meter has no call for a jump of the clock yet. All that a kernel can do is poll at the new
// time, as README.md advises.
pub fn jump_clock(edit meter: Meter, now: Duration) { _ = poll_all(edit meter, now) }
