// A laptop with one core, a lesson in group 0, and background work in groups 1 to 3.

import stall { Config, Event, Firing, GroupId, Meter, Resource, Role, Trigger }
import ./events { poll_all }

pub const lesson: GroupId = 0

// It has a trigger for each of the resources, in their order.
pub fn classroom(resources: [Resource]) -> Meter {
  groups: List<Role> = [:foreground, :background, :background, :background]
  triggers = resources.map(resource => {
    Trigger { resource, extent: :partial, threshold: 300ms, window: 1s, freeze_for: 4s }
  })

  Meter(Config { cores: 1, tasks: 4, groups, triggers })
}

// Polls every 100 ms, and returns the events of the first poll at which a trigger can fire.
pub fn events_at_threshold(edit meter: Meter) -> List<Event> {
  for now in [100ms, 200ms] { expect poll_all(edit meter, now).is_empty() }
  poll_all(edit meter, 300ms)
}

pub fn fired_at_threshold(trigger: Size, frozen: GroupId?) -> Event {
  :fired(Firing { trigger, stalled: 300ms, frozen })
}
