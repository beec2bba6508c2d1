// Runs the meter and its plain version through the same random histories.

import random
import stall { Config, CoreId, GroupId, Meter, Resource, Role, State, StallTime, TaskId, Trigger }
import ./events { poll_all }
import ./model { Count, Model }

const cores = 3
const tasks = 8
const groups = 4

type Pair { meter: Meter, plain: Model }

fn Pair.now(self) -> Duration { @plain.now * 1us }

fn Pair.change_a_task(edit self, edit rng: random.Rng) {
  task = rng.below(tasks)
  group = rng.below(groups)
  core = rng.below(cores)
  state = State.all[rng.below(State.all.size)]
  @meter.record(@now(), TaskId(task), GroupId(group), CoreId(core), state)
  @plain.tasks[task] = model.Task { group, core, state }
}

fn Pair.change_a_role(edit self, edit rng: random.Rng) {
  group = rng.below(groups)
  role = any_role(edit rng)
  expect @meter.set_role(@now(), GroupId(group), role) == @plain.set_role(group, role)
}

fn Pair.poll(edit self) {
  expect poll_all(edit @meter, @now()) == @plain.poll()
  for group in 0..groups {
    expect @meter.is_frozen(GroupId(group)) == @plain.is_frozen(group)
  }

  for resource in Resource.all {
    expect @meter.stall_time(resource) == as_time(@plain.on_machine(resource))
    for core in 0..cores {
      expected = as_time(@plain.on_core(core, resource))
      expect @meter.core_stall_time(CoreId(core), resource) == expected
    }
  }
}

fn as_time(count: Count) -> StallTime {
  StallTime { partial: count.partial * 1us, total: count.total * 1us }
}

fn any_role(edit rng: random.Rng) -> Role {
  if rng.below(3) == 0 { :foreground } else { :background }
}

// The windows are short enough that the meter keeps every poll, as the plain version does.
fn any_trigger(edit rng: random.Rng) -> Trigger {
  window = 1 + rng.below(64)
  Trigger {
    resource: Resource.all[rng.below(3)],
    extent: if rng.below(2) == 0 { :partial } else { :total },
    threshold: (1 + rng.below(window)) * 1us,
    window: window * 1us,
    freeze_for: (1 + rng.below(80)) * 1us,
  }
}

test "the meter agrees with its plain version" (seed: Int) {
  var rng = random.new(seed)
  triggers = List.filled_by(rng.below(5), _ => any_trigger(edit rng))
  config = Config {
    cores,
    tasks,
    groups: List.filled_by(groups, _ => any_role(edit rng)),
    triggers,
  }

  var pair = Pair { meter: Meter(config), plain: Model(config) }
  for _ in 0..300 {
    match rng.below(20) {
      0..=9 => pair.change_a_task(edit rng)
      10..=15 => for _ in 0..rng.below(8) { pair.plain.pass_microsecond() }
      16 => pair.change_a_role(edit rng)
      else => pair.poll()
    }
  }

  pair.poll()
}
