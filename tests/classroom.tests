// A laptop with a lesson in group 0, and background work in groups 1 to 3.

import stall { Config, Event, Firing, GroupId, Meter, Resource, Role, StallTime, Trigger }

pub const lesson: GroupId = 0

// The latest time that a meter accepts.
pub const thousand_years = 1000 * 366 * 24h

// It has one core, and a trigger for each of the resources, in their order.
pub fn classroom(resources: [Resource]) -> Meter {
  laptop(resources.map(resource => trigger_on(resource)), cores: 1)
}

pub fn laptop(take triggers: List<Trigger>, cores: Int = 2) -> Meter {
  groups: List<Role> = [:foreground, :background, :background, :background]
  Meter(Config { cores, tasks: 8, groups, triggers })
}

pub fn trigger_on(resource: Resource) -> Trigger {
  Trigger { resource, extent: :partial, threshold: 300ms, window: 1s, freeze_for: 4s }
}

pub fn on_foreground(resource: Resource) -> Trigger {
  Trigger { ..trigger_on(resource), watches: :foreground }
}

pub fn stalled(partial: Duration, total: Duration) -> StallTime { StallTime { partial, total } }

pub fn fired(stall: Duration, frozen: GroupId?, trigger: Size = 0) -> Event {
  :fired(Firing { trigger, stalled: stall, frozen })
}

// Polls as a kernel's timer does, and returns all the events that were due.
pub fn poll_all(edit meter: Meter, now: Duration) -> List<Event> {
  var events = List<Event>()
  while meter.poll(now) is some(event) { events.push(event) }
  events
}

// Polls every 100 ms from the first time to the last, and returns each event with its time.
pub fn events_between(
  edit meter: Meter,
  first: Duration,
  last: Duration,
) -> List<(Duration, Event)> {
  var events = List<(Duration, Event)>()
  for ms in first.ms()..=last.ms() by 100 {
    for event in poll_all(edit meter, ms * 1ms) { events.push((ms * 1ms, event)) }
  }

  events
}

pub fn poll_quietly(edit meter: Meter, first: Duration, last: Duration) {
  expect events_between(edit meter, first, last) == []
}

// Polls every 100 ms, and returns the events of the first poll at which a trigger can fire.
pub fn events_at_threshold(edit meter: Meter) -> List<Event> {
  poll_quietly(edit meter, 100ms, 200ms)
  poll_all(edit meter, 300ms)
}
