// Runs the meter and its plain version through the same random histories.

import random
import stall {
  Config, CoreId, GroupId, Horizon, Meter, Pressure, Resource, Role, StallTime, State, TaskId,
  Trigger,
}
import ./classroom { poll_all }
import ./model { Count, Model, Shares }

// A history keeps to a few tasks, groups and cores, so that they meet even on a large machine.
type Pair {
  meter: Meter,
  plain: Model,
  tasks: List<Int>,
  groups: List<Int>,
  cores: List<Int>,
  // Half of the kernels leave all freezing to their triggers.
  does_freeze: Bool,
  // Half have a clock that jumps. The plain version's never does, and it isn't told.
  does_jump: Bool,
  // The latest time that the meter has accepted, by the plain version's clock.
  latest: Duration = 0s,
  // How far the kernel's clock is ahead of that one.
  offset: Duration = 0s,
}

fn Pair.new(edit rng: random.Rng, config: Config) -> Pair {
  Pair {
    meter: Meter(config),
    plain: Model(config),
    tasks: some_ids(edit rng, 8, config.tasks),
    groups: some_ids(edit rng, 4, config.groups.size),
    cores: some_ids(edit rng, 4, config.cores),
    does_freeze: rng.below(2) == 0,
    does_jump: rng.below(2) == 0,
  }
}

// Returns all the ids if there are few enough, and otherwise the last one and some others.
fn some_ids(edit rng: random.Rng, most: Int, count: Int) -> List<Int> {
  if count <= most { return List.filled_by(count, id => id) }
  List.filled_by(most, n => if n == 0 { count - 1 } else { rng.below(count) })
}

fn any_of<T: Plain>(edit rng: random.Rng, choices: [T]) -> T { choices[rng.below(choices.size)] }

// Returns the time to give the meter for a call that the plain version takes now. If the meter has
// seen this time already, that's often an earlier one, by up to a second.
fn Pair.clock_for_call(edit self, edit rng: random.Rng) -> Duration {
  now = @plain.now * 1us
  if replace(edit @latest, now) < now { return now + @offset }
  late = any_of(edit rng, [0, 0, 0, 1, rng.below(50), rng.below(1_000_000), 1_000_000]) * 1us
  max(now + @offset - late, 0s)
}

// The clock goes back to boot, or either way by up to two seconds, or to any time in 900 years.
fn Pair.jump(edit self, edit rng: random.Rng) {
  nearby = max(@latest + @offset - 2s + rng.below(4_000_001) * 1us, 0s)
  now = any_of(edit rng, [0s, nearby, rng.below((900 * 366 * 24h).micros()) * 1us])
  @meter.jump_clock(now)
  @offset = now - @latest
}

fn Pair.play(edit self, edit rng: random.Rng, steps: Int, longest_pause: Int) {
  for _ in 0..steps {
    if @does_jump and rng.below(20) == 0 { @jump(edit rng) }
    match rng.below(if @does_freeze { 21 } else { 20 }) {
      0..=9 => @change_a_task(edit rng)
      10..=15 => @plain.pass(rng.below(longest_pause + 1))
      16 => @change_a_role(edit rng)
      17..=19 => @poll(edit rng)
      else => @freeze_a_group(edit rng, longest_pause)
    }
  }

  @poll(edit rng)
}

fn Pair.change_a_task(edit self, edit rng: random.Rng) {
  task = any_of(edit rng, @tasks)
  group = any_of(edit rng, @groups)
  core = any_of(edit rng, @cores)
  state = any_of(edit rng, State.all)
  now = @clock_for_call(edit rng)
  @meter.record(now, TaskId(task), GroupId(group), CoreId(core), state)
  @plain.record((now - @offset).micros(), task, model.Task { group, core, state })
}

fn Pair.change_a_role(edit self, edit rng: random.Rng) {
  group = any_of(edit rng, @groups)
  role = any_role(edit rng)
  now = @clock_for_call(edit rng)
  expect @meter.set_role(now, GroupId(group), role) == @plain.set_role(group, role)
}

// A freeze may end before the next poll, or last until the group is frozen again.
fn Pair.freeze_a_group(edit self, edit rng: random.Rng, longest_pause: Int) {
  group = any_of(edit rng, @groups)
  micros = rng.below(any_of(edit rng, [1, 4, 20]) * longest_pause + 1)
  if @plain.freeze(group, micros) {
    now = @clock_for_call(edit rng)
    @meter.freeze(now, GroupId(group), micros * 1us)
  } else {
    now = @plain.now * 1us + @offset
    expect @meter.freeze(now, GroupId(group), micros * 1us) fails :length_not_positive
      | :group_is_foreground(_)
  }

  expect @meter.is_frozen(GroupId(group)) == @plain.is_frozen(group)
}

fn Pair.poll(edit self, edit rng: random.Rng) {
  now = @clock_for_call(edit rng)
  expect poll_all(edit @meter, now) == @plain.poll()
  for group in @groups {
    expect @meter.is_frozen(GroupId(group)) == @plain.is_frozen(group)
  }

  for resource in Resource.all {
    expect @meter.stall_time(resource) == as_time(@plain.reading(:machine, resource))
    expect @meter.foreground_stall_time(resource) == as_time(@plain.reading(:foreground, resource))
    for core in @cores {
      expected = as_time(@plain.on_core(core, resource))
      expect @meter.core_stall_time(CoreId(core), resource) == expected
    }

    for group in @groups {
      expected = as_time(@plain.reading(:group(group), resource))
      expect @meter.group_stall_time(GroupId(group), resource) == expected
    }

    for horizon in Horizon.all { @compare_averages(resource, horizon) }
  }
}

fn Pair.compare_averages(self, resource: Resource, horizon: Horizon) {
  expect_rounded(@meter.pressure(resource, horizon), @plain.average(:machine, resource, horizon))
  foreground = @plain.average(:foreground, resource, horizon)
  expect_rounded(@meter.foreground_pressure(resource, horizon), foreground)
  for group in @groups {
    exact = @plain.average(:group(group), resource, horizon)
    expect_rounded(@meter.group_pressure(GroupId(group), resource, horizon), exact)
  }
}

// A reading is rounded to the nearest hundredth.
fn expect_rounded(reading: Pressure, exact: Shares) {
  expect (F64(reading.partial) - exact.partial).abs() <= 0.005001
  expect (F64(reading.total) - exact.total).abs() <= 0.005001
}

fn as_time(count: Count) -> StallTime {
  StallTime { partial: count.partial * 1us, total: count.total * 1us }
}

fn any_role(edit rng: random.Rng) -> Role {
  if rng.below(3) == 0 { :foreground } else { :background }
}

fn any_trigger(edit rng: random.Rng, longest_window: Int) -> Trigger {
  window = 1 + rng.below(longest_window)
  Trigger {
    resource: any_of(edit rng, Resource.all),
    extent: if rng.below(2) == 0 { :partial } else { :total },
    threshold: (1 + rng.below(window)) * 1us,
    window: window * 1us,
    freeze_for: (1 + rng.below(longest_window * 5 / 4)) * 1us,
    watches: if rng.below(2) == 0 { :machine } else { :foreground },
  }
}

// These windows keep nearly every poll, and times are so short that ties and exact thresholds are
// common.
test "the meter agrees with its plain version" (seed: Int) {
  var rng = random.new(seed)
  triggers = List.filled_by(rng.below(5), _ => any_trigger(edit rng, 64))
  groups = List.filled_by(4, _ => any_role(edit rng))
  var pair = Pair(edit rng, Config { cores: 3, tasks: 8, groups, triggers })
  pair.play(edit rng, 300, longest_pause: 7)
}

test "they agree on windows of up to an hour, however often they're polled" (seed: Int) {
  set_time_limit(120s)
  var rng = random.new(seed)
  longest_window = any_of(edit rng, [1ms, 1s, 10s, 5m, 1h]).micros()
  triggers = List.filled_by(3, _ => any_trigger(edit rng, longest_window))
  groups = List.filled_by(4, _ => any_role(edit rng))
  var pair =
    Pair(edit rng, Config { cores: any_of(edit rng, [1, 2, 4]), tasks: 8, groups, triggers })

  // The pace goes from several polls in each 64th of a window to one in several windows.
  for (steps, pauses_per_window) in [(700, 200), (150, 10), (50, 1), (100, 100)] {
    pair.play(edit rng, steps, longest_pause: longest_window / pauses_per_window)
  }
}

test "they agree on machines with many cores, groups or tasks" (seed: Int) {
  set_time_limit(120s)
  var rng = random.new(seed)
  (cores, groups, tasks) =
    any_of(edit rng, [(8, 32, 4000), (300, 3, 8), (2, 300, 8), (4, 4, 70_000)])
  config = Config {
    cores,
    tasks,
    groups: List.filled_by(groups, _ => any_role(edit rng)),
    triggers: List.filled_by(3, _ => any_trigger(edit rng, 2_000_000)),
  }

  var pair = Pair(edit rng, config)
  pair.play(edit rng, 200, longest_pause: 200_000)
}
