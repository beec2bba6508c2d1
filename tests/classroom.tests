// A laptop with a lesson in group 0, and background work in groups 1 to 3.

import stall { Config, Event, Firing, GroupId, Meter, Resource, Role, StallTime, Trigger }
import ./events { poll_all }

pub const lesson: GroupId = 0

// It has one core, and a trigger for each of the resources, in their order.
pub fn classroom(resources: [Resource]) -> Meter {
  laptop(resources.map(resource => trigger_on(resource)), cores: 1)
}

pub fn laptop(take triggers: List<Trigger>, cores: Int = 2) -> Meter {
  groups: List<Role> = [:foreground, :background, :background, :background]
  Meter(Config { cores, tasks: 8, groups, triggers })
}

pub fn trigger_on(resource: Resource) -> Trigger {
  Trigger { resource, extent: :partial, threshold: 300ms, window: 1s, freeze_for: 4s }
}

pub fn on_foreground(resource: Resource) -> Trigger {
  Trigger { ..trigger_on(resource), watches: :foreground }
}

pub fn stalled(partial: Duration, total: Duration) -> StallTime { StallTime { partial, total } }

// Polls every 100 ms from the first time to the last, and expects no events.
pub fn poll_quietly(edit meter: Meter, first: Duration, last: Duration) {
  for ms in first.ms()..=last.ms() by 100 { expect poll_all(edit meter, ms * 1ms).is_empty() }
}

// Polls every 100 ms, and returns the events of the first poll at which a trigger can fire.
pub fn events_at_threshold(edit meter: Meter) -> List<Event> {
  poll_quietly(edit meter, 100ms, 200ms)
  poll_all(edit meter, 300ms)
}

pub fn fired_at_threshold(trigger: Size, frozen: GroupId?) -> Event {
  :fired(Firing { trigger, stalled: 300ms, frozen })
}
