// Checks that what a call costs doesn't depend on how many tasks exist, and that a state change
// doesn't depend on the cores, groups or triggers either. It compares machines with each other, and
// not with a fixed time, so it means the same on a slow computer.

import stall { Config, CoreId, GroupId, Meter, Role, State, Subject, TaskId, Trigger }

// Equal work measures within a few percent. Looking through a thousand tasks is far past this.
const most_ratio = 2.0

// Each machine takes many short turns, and only its best counts, which leaves out interruptions.
const turns = 60

// Every machine has this many tasks that change, so that they all stay in the cache.
const busy_tasks = 8

data Machine { tasks: Int = busy_tasks, cores: Int = 4, groups: Int = 4, triggers: Int = 2 }

type Work = changes | polls | freezes

type Run { machine: Machine, meter: Meter, now: Duration = 0s, best: Duration = 1h }

fn Run.new(machine: Machine) -> Run {
  trigger = Trigger {
    resource: :memory,
    extent: :partial,
    threshold: 1us,
    window: 1ms,
    freeze_for: 1ms,
  }

  config = Config {
    cores: machine.cores,
    tasks: machine.tasks,
    groups: List.filled_by(machine.groups, n => if n % 4 == 0 {
      Role.foreground
    } else {
      :background
    }),
    triggers: List.filled_by(machine.triggers, n => Trigger {
      ..trigger,
      watches: Subject.all[n % 2],
    }),
  }

  // The tasks that don't change are awake too, and share cores and groups with those that do.
  var meter = Meter(config)
  for n in 0..machine.tasks {
    meter.record(
      0s,
      TaskId(n),
      GroupId(n % machine.groups),
      CoreId(n % machine.cores),
      :memory_wait,
    )
  }

  Run { machine, meter }
}

fn Run.take_turn(edit self, work: Work) {
  start = Clock.monotonic()
  match work {
    :changes => @change_tasks()
    :polls => @freeze_and_thaw()
    :freezes => @freeze_by_choice()
  }

  @best = min(@best, Clock.monotonic() - start)
}

fn Run.change_tasks(edit self) {
  spacing = @machine.tasks / busy_tasks
  for n in 0..10_000 {
    @now += 1us
    task = TaskId(n % busy_tasks * spacing)
    @meter.record(@now, task, GroupId(n % 3), CoreId(n % 4), State.all[n % 7])
  }
}

// Each round thaws groups and freezes them, and changes a role twice.
fn Run.freeze_and_thaw(edit self) {
  for _ in 0..100 {
    @now += 1ms
    while @meter.poll(@now) is not none {}
    for role in Role.all { _ = @meter.set_role(@now, 3, role) }
  }
}

// Each round freezes a group, extends the freeze, and ends it by a visit to the foreground.
fn Run.freeze_by_choice(edit self) {
  for _ in 0..500 {
    @now += 1us
    for length in [1ms, 2ms] { @meter.freeze(@now, 3, length) }
    for role in Role.all { _ = @meter.set_role(@now, 3, role) }
  }
}

// Returns whether the work takes about as long on each machine as on the smallest one.
fn is_level(work: Work, machines: [Machine]) -> Bool {
  var runs = ([Machine {}] + machines).map(machine => Run(machine))
  for _ in 0..turns {
    for edit run in runs { run.take_turn(work) }
  }

  var worst = 0.0
  for run in runs {
    ratio = run.best.float_seconds() / runs[0].best.float_seconds()
    Console.print("{work} on {run.machine}: {run.best}, {ratio.to_fixed(2)} times the first")
    worst = max(worst, ratio)
  }

  worst <= most_ratio
}

fn main() -> u8 {
  more_tasks = [64, 250, 1000, 4000, 16_000, 100_000].map(tasks => Machine { tasks })
  more_of_the_rest = [Machine { cores: 256 }, Machine { groups: 1000 }, Machine { triggers: 256 }]
  are_changes_level = is_level(:changes, more_tasks + more_of_the_rest)
  are_polls_level = is_level(:polls, more_tasks)
  are_freezes_level = is_level(:freezes, more_tasks)
  if are_changes_level and are_polls_level and are_freezes_level { 0 } else { 1 }
}
