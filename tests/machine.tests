// The machine's stall, which combines those of its cores.

import random
import stall { CoreId, GroupId, Pressure, Resource, State, TaskId }
import ./classroom { fired, laptop, lesson, poll_all, stalled, thousand_years, trigger_on }

test "an idle core doesn't hide a stalled one" {
  var meter = laptop()
  meter.record(0ms, 0, lesson, 0, :memory_wait)
  expect meter.poll(100ms) is none
  expect meter.stall_time(:memory) == stalled(100ms, 100ms)
}

test "each core is weighted by how long it was busy" {
  var meter = laptop()
  meter.record(0ms, 0, lesson, 0, :memory_wait)
  meter.record(0ms, 1, lesson, 1, :running)
  meter.record(25ms, 1, lesson, 1, :sleeping)
  expect meter.poll(100ms) is none
  expect meter.stall_time(:memory).partial == 80ms
}

test "waits that keep moving to the next core are all counted, and fire a trigger" {
  var meter = laptop([trigger_on(:storage)], cores: 4)
  for ms in 0..=5000 by 25 {
    (now, core) = (ms * 1ms, CoreId(ms / 25 % 4))
    meter.record(now, 0, lesson, core, :storage_wait)
    meter.record(now, 1, 1, core, :storage_wait)
    if ms % 100 != 0 { continue }
    events = poll_all(edit meter, now)
    if ms < 300 { expect events.is_empty() }
    if ms == 300 { expect events == [fired(300ms, 1)] }
  }

  expect meter.stall_time(:storage) == stalled(5s, 5s)
  for core in 0..4 {
    expect meter.core_stall_time(CoreId(core), :storage) == stalled(1.25s, 1.25s)
  }
}

test "a brief wait on a second core takes nothing from a long one, and brief work takes its share" {
  (state, expected) = each<(State, Duration)>((:storage_wait, 100ms), (:running, 71_428us))
  var meter = laptop()
  meter.record(0ms, 0, lesson, 0, :storage_wait)
  meter.record(0ms, 1, 1, 1, state)
  meter.record(40ms, 1, 1, 1, :sleeping)
  expect meter.poll(100ms) is none
  expect meter.stall_time(:storage) == stalled(expected, expected)
}

test "work on a second core takes nothing from a wait that was already over" {
  var meter = laptop()
  meter.record(0ms, 0, lesson, 0, :storage_wait)
  meter.record(40ms, 0, lesson, 0, :sleeping)
  meter.record(70ms, 1, 1, 1, :running)
  expect meter.poll(100ms) is none
  expect meter.stall_time(:storage) == stalled(40ms, 40ms)
}

test "a machine with no task awake has no stall" {
  var meter = laptop()
  expect meter.poll(100ms) is none
  expect meter.stall_time(:storage) == stalled(0s, 0s)
}

test "the most cores can all be stalled for the longest time" {
  cores = 1 << 16
  var meter = laptop([], cores, tasks: cores, groups: 1)
  for n in 0..cores { meter.record(0s, TaskId(n), lesson, CoreId(n), :swapping_in) }
  expect meter.poll(thousand_years) is none
  expect meter.stall_time(:storage) == stalled(thousand_years, thousand_years)
  expect meter.pressure(:storage, :five_minutes) == Pressure { partial: 100, total: 100 }
}

test "every one of the most cores has its part in the machine's stall, however long it was busy" {
  cores = 1 << 16
  unit = each(1us, 24h)
  var meter = laptop([], cores, tasks: cores, groups: 1)
  var waiting = i128(0), busy = i128(0)

  // Core n is idle for n units. For the rest of the time it works if n is odd, or else is stalled.
  for n in 0..cores {
    is_working = n % 2 == 1
    meter.record(
      n * unit,
      TaskId(n),
      lesson,
      CoreId(n),
      if is_working { :running } else { :memory_wait },
    )
    rest = ((cores - n) * unit).micros()
    busy += rest
    if not is_working { waiting += rest }
  }

  expect meter.poll(cores * unit) is none
  lost = Int(waiting * (cores * unit).micros() / busy) * 1us
  expect meter.stall_time(:memory) == stalled(lost, lost)
}

// Task n is in group n. Those that are awake all wait for the one resource, and are on any core.
test "if cores are stalled whenever they're busy, so is the machine" (seed: Int) {
  var rng = random.new(seed)
  (resource, cores) = (each(Resource.all), 1 + rng.below(8))
  waits = State.all.filter(state => state.waits_for(resource))
  longest_pause = 10.pow(1 + rng.below(12))
  steps_per_poll = 1 + rng.below(30)
  var meter = laptop([], cores), is_awake = [false; 4], now = 0s, busy = 0s
  for _ in 0..300 {
    task = rng.below(4)
    is_awake[task] = rng.below(3) == 0
    state: State = if is_awake[task] { waits[rng.below(waits.size)] } else { :sleeping }
    meter.record(now, TaskId(task), GroupId(task), CoreId(rng.below(cores)), state)
    if rng.below(10) == 0 {
      meter.freeze(now, GroupId(1 + rng.below(3)), longest_pause * 1us)
    }

    pause = rng.below(longest_pause) * 1us
    now += pause
    if [0, 1, 2, 3].any(n => is_awake[n] and not meter.is_frozen(GroupId(n))) { busy += pause }
    if rng.below(steps_per_poll) != 0 { continue }
    _ = poll_all(edit meter, now)
    expect meter.stall_time(resource) == stalled(busy, busy)
  }
}
