// The laptop that most tests use, and the helpers that they share.

import stall { Config, Event, Firing, GroupId, Meter, Resource, Role, StallTime, Trigger }

pub const lesson: GroupId = 0
pub const backup: GroupId = 1
pub const updates: GroupId = 2

// The latest time that a meter accepts.
pub const thousand_years = 1000 * 366 * 24h

// The lesson is the only foreground group, and the rest are background.
pub fn laptop(
  take triggers: List<Trigger> = [],
  cores: Int = 2,
  tasks: Int = 8,
  groups: Int = 4,
) -> Meter {
  roles = [Role.foreground] + List.filled(groups - 1, Role.background)
  Meter(Config { cores, tasks, groups: roles, triggers })
}

pub fn trigger_on(
  resource: Resource,
  threshold: Duration = 300ms,
  freeze_for: Duration = 4s,
) -> Trigger {
  Trigger { resource, extent: :partial, threshold, window: 1s, freeze_for }
}

pub fn on_foreground(resource: Resource) -> Trigger {
  Trigger { ..trigger_on(resource), watches: :foreground }
}

pub fn stalled(partial: Duration, total: Duration) -> StallTime { StallTime { partial, total } }

pub fn fired(stall: Duration, frozen: GroupId?, trigger: Size = 0) -> Event {
  :fired(Firing { trigger, stalled: stall, frozen })
}

// Polls as a kernel's timer does, and returns all the events that were due.
pub fn poll_all(edit meter: Meter, now: Duration) -> List<Event> {
  var events = List<Event>()
  while meter.poll(now) is some(event) { events.push(event) }
  events
}

// Polls every 100 ms from the first time to the last, and returns each event with its time.
pub fn events_between(
  edit meter: Meter,
  first: Duration,
  last: Duration,
) -> List<(Duration, Event)> {
  var events = List<(Duration, Event)>()
  for ms in first.ms()..=last.ms() by 100 {
    for event in poll_all(edit meter, ms * 1ms) { events.push((ms * 1ms, event)) }
  }

  events
}

pub fn poll_quietly(edit meter: Meter, first: Duration, last: Duration) {
  expect events_between(edit meter, first, last) == []
}

// Polls every 100 ms, and returns the events of the first poll at which a trigger can fire.
pub fn events_at_threshold(edit meter: Meter) -> List<Event> {
  poll_quietly(edit meter, 100ms, 200ms)
  poll_all(edit meter, 300ms)
}
