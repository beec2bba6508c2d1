// Runs the meter and its plain version through the same random histories.

import random
import stall { Config, CoreId, Meter, Resource, State, StallTime, TaskId, Trigger }
import ./events { poll_all }
import ./model { Count, Model }

const cores = 3
const tasks = 8

type Pair { meter: Meter, plain: Model }

fn Pair.now(self) -> Duration { @plain.now * 1us }

fn Pair.change_a_task(edit self, edit rng: random.Rng) {
  task = rng.below(tasks)
  core = rng.below(cores)
  state = State.all[rng.below(State.all.size)]
  @meter.record(@now(), TaskId(task), 0, CoreId(core), state)
  @plain.tasks[task] = model.Task { core, state }
}

fn Pair.poll(edit self) {
  expect poll_all(edit @meter, @now()) == @plain.poll()
  for resource in Resource.all {
    expect @meter.stall_time(resource) == as_time(@plain.on_machine(resource))
    for core in 0..cores {
      expected = as_time(@plain.on_core(core, resource))
      expect @meter.core_stall_time(CoreId(core), resource) == expected
    }
  }
}

fn as_time(count: Count) -> StallTime {
  StallTime { partial: count.partial * 1us, total: count.total * 1us }
}

// The windows are short enough that the meter keeps every poll, as the plain version does.
fn any_trigger(edit rng: random.Rng) -> Trigger {
  window = 1 + rng.below(64)
  Trigger {
    resource: Resource.all[rng.below(3)],
    extent: if rng.below(2) == 0 { :partial } else { :total },
    threshold: (1 + rng.below(window)) * 1us,
    window: window * 1us,
  }
}

test "the meter agrees with its plain version" (seed: Int) {
  var rng = random.new(seed)
  triggers = List.filled_by(rng.below(5), _ => any_trigger(edit rng))
  var pair = Pair {
    meter: Meter(Config { cores, tasks, groups: [:foreground], triggers }),
    plain: Model(cores, tasks, triggers),
  }

  for _ in 0..300 {
    match rng.below(10) {
      0..=4 => pair.change_a_task(edit rng)
      5..=7 => for _ in 0..rng.below(8) { pair.plain.pass_microsecond() }
      else => pair.poll()
    }
  }

  pair.poll()
}
