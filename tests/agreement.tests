// Runs the meter and its plain version through the same random histories.

import random
import stall { Config, CoreId, Meter, Resource, State, StallTime, TaskId }
import ./model { Count, Model }

const cores = 3
const tasks = 8

type Pair { meter: Meter, plain: Model }

fn Pair.now(self) -> Duration { @plain.now * 1us }

fn Pair.change_a_task(edit self, edit rng: random.Rng) {
  task = rng.below(tasks)
  core = rng.below(cores)
  state = State.all[rng.below(State.all.size)]
  @meter.record(@now(), TaskId(task), CoreId(core), state)
  @plain.tasks[task] = model.Task { core, state }
}

fn Pair.poll(edit self) {
  @meter.poll(@now())
  @plain.sample()
  for resource in Resource.all {
    expect @meter.stall_time(resource) == as_time(@plain.on_machine(resource))
    for core in 0..cores {
      expected = as_time(@plain.on_core(core, resource))
      expect @meter.core_stall_time(CoreId(core), resource) == expected
    }
  }
}

fn as_time(count: Count) -> StallTime {
  StallTime { partial: count.partial * 1us, total: count.total * 1us }
}

test "the meter agrees with its plain version" (seed: Int) {
  var rng = random.new(seed)
  var pair = Pair { meter: Meter(Config { cores, tasks }), plain: Model(cores, tasks) }
  for _ in 0..300 {
    match rng.below(10) {
      0..=4 => pair.change_a_task(edit rng)
      5..=7 => for _ in 0..rng.below(8) { pair.plain.pass_microsecond() }
      else => pair.poll()
    }
  }

  pair.poll()
}
