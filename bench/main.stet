// Times the meter's calls. A state change should cost the same however many tasks exist.

import random
import stall { Config, CoreId, GroupId, Meter, Resource, Role, State, TaskId, Trigger }

const change_count = 20_000_000
const poll_count = 100_000
const switch_count = 1_000_000
const cores = 4
const groups = 32

data Change { task: TaskId, group: GroupId, core: CoreId, state: State }

fn laptop(tasks: Int) -> Meter {
  triggers = Resource.all.map(resource => {
    Trigger { resource, extent: :partial, threshold: 300ms, window: 1s, freeze_for: 2s }
  })

  roles = List.filled_by(groups, n => if n == 0 { Role.foreground } else { Role.background })
  Meter(Config { cores, tasks, groups: roles, triggers })
}

// There are too many of these for a branch predictor to learn.
fn random_changes(tasks: Int) -> List<Change> {
  var rng = random.new(1)
  List.filled_by(1 << 20, _ => Change {
    task: TaskId(rng.below(tasks)),
    group: GroupId(rng.below(groups)),
    core: CoreId(rng.below(cores)),
    state: State.all[rng.below(State.all.size)],
  })
}

fn time_calls(tasks: Int) {
  changes = random_changes(tasks)
  var meter = laptop(tasks), now = 0s, events = 0

  start = Clock.monotonic()
  for n in 0..change_count {
    change = changes[n % (1 << 20)]
    now += 3us
    meter.record(now, change.task, change.group, change.core, change.state)
  }

  middle = Clock.monotonic()
  for _ in 0..poll_count {
    now += 100ms
    while meter.poll(now) is not none { events += 1 }
  }

  polled = Clock.monotonic()
  for n in 0..switch_count {
    now += 3us
    _ = meter.set_role(now, 0, Role.all[n % 2])
  }

  end = Clock.monotonic()
  change_ns = F64((middle - start).micros()) * 1000.0 / F64(change_count)
  poll_us = F64((polled - middle).micros()) / F64(poll_count)
  role_us = F64((end - polled).micros()) / F64(switch_count)
  Console.print(
    "{tasks.with_commas().pad_start(10)} tasks: {change_ns.to_fixed(1)} ns a change, "
      + "{poll_us.to_fixed(1)} us a poll, {role_us.to_fixed(2)} us a change of role, {events} events"
  )
}

fn main() {
  for tasks in [100, 10_000, 1_000_000, 10_000_000] { time_calls(tasks) }
}
