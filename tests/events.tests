import stall { Event, Meter }

// Polls as a kernel's timer does, and returns all the events that were due.
pub fn poll_all(edit meter: Meter, now: Duration) -> List<Event> {
  var events = List<Event>()
  while meter.poll(now) is some(event) { events.push(event) }
  events
}
