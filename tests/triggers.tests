// When a trigger fires.

import stall { CoreId, Extent, GroupId, Meter, Pressure, Role, TaskId, Trigger }
import ./classroom {
  events_at_threshold, fired, laptop, lesson, on_foreground, poll_all, poll_quietly, stalled,
  trigger_on,
}

const on_total = Trigger { ..trigger_on(:storage), extent: :total }

// Polls every 100 ms for five seconds, and returns the milliseconds at which the trigger fired.
// Task 0 waits for storage in each 100 ms whose start passes the test.
fn firing_times(take meter: Meter, is_waiting: fn(Int) -> Bool) -> List<Int> {
  var times = List<Int>()
  for ms in 0..5000 by 100 {
    meter.record(ms * 1ms, 0, lesson, 0, if is_waiting(ms) { :storage_wait } else { :sleeping })
    for _ in poll_all(edit meter, (ms + 100) * 1ms) { times.push(ms + 100) }
  }

  times
}

test "under a constant stall, a trigger fires once per window" {
  meter = laptop([on_total], cores: 1, groups: 1)
  expect firing_times(meter, _ => true) == [300, 1300, 2300, 3300, 4300]
}

test "a stall that straddles a whole second is seen, since the window slides" {
  meter = laptop([on_total], cores: 1, groups: 1)
  expect firing_times(meter, ms => 800 <= ms < 1100) == [1100]
}

test "stalls that never reach the threshold within one window don't fire it" {
  meter = laptop([on_total], cores: 1, groups: 1)
  expect firing_times(meter, ms => ms % 500 == 0).is_empty()
}

test "a trigger on total stall ignores waits while something useful runs" {
  extent = each(Extent.all)
  var meter = laptop([Trigger { ..on_total, extent }], cores: 1, groups: 1)
  meter.record(0s, 1, lesson, 0, :running)
  expect firing_times(meter, _ => true).is_empty() == (extent is :total)
}

test "a timer that's many windows late fires once" {
  var meter = laptop([trigger_on(:storage)], cores: 1, groups: 1)
  meter.record(0s, 0, lesson, 0, :storage_wait)
  expect poll_all(edit meter, 1h) is [:fired(firing)] and firing.stalled == 1s
  expect poll_all(edit meter, 1h + 1s - 1us).is_empty()
  expect poll_all(edit meter, 1h + 1s).size == 1
}

test "one short stall doesn't fire a trigger again a window later" {
  trigger = Trigger { ..on_total, threshold: 5ms, window: 10s }
  var meter = laptop([trigger], cores: 1, groups: 1)
  meter.record(0s, 0, lesson, 0, :storage_wait)
  expect poll_all(edit meter, 10ms).size == 1
  meter.record(10ms, 0, lesson, 0, :sleeping)
  for n in 2..=2000 { expect poll_all(edit meter, n * 10ms).is_empty() }
}

test "a stall just after an hour without a poll fires the trigger" {
  trigger = Trigger { ..on_total, threshold: 500ms, window: 1m }
  var meter = laptop([trigger], cores: 1, groups: 1)
  polled_at = 1h + each(0ms, 1ms, 300ms)
  expect poll_all(edit meter, polled_at).is_empty()
  meter.record(polled_at, 0, lesson, 0, :storage_wait)
  for n in 1..5 {
    expect poll_all(edit meter, polled_at + n * 100ms).is_empty()
  }

  expect poll_all(edit meter, polled_at + 500ms) is [:fired(firing)] and firing.stalled == 500ms
}

test "a lesson that's stuck on a busy machine fires only the trigger on the foreground" {
  on_machine = Trigger { ..trigger_on(:storage), extent: :total }
  var meter = laptop([on_machine, Trigger { ..on_machine, watches: :foreground }], cores: 4)
  for n in 0..4 { meter.record(0ms, TaskId(n), 1, CoreId(n), :running) }
  meter.record(0ms, 4, lesson, 0, :storage_wait)
  meter.record(0ms, 5, 2, 0, :storage_wait)
  expect events_at_threshold(edit meter) == [fired(300ms, 2, trigger: 1)]
  expect meter.stall_time(:storage) == stalled(75ms, 0s)
  expect meter.foreground_stall_time(:storage) == stalled(300ms, 300ms)
  expect meter.group_pressure(2, :storage, :ten_seconds) == Pressure { partial: 2.96, total: 2.96 }

  again = fired(1s, none, trigger: 1)
  for now in [1300ms, 2300ms, 3300ms] {
    poll_quietly(edit meter, now - 900ms, now - 100ms)
    expect poll_all(edit meter, now) == [again]
  }

  poll_quietly(edit meter, 3400ms, 4200ms)
  expect poll_all(edit meter, 4300ms) == [:thawed(2), again]
  expect meter.group_stall_time(2, :storage) == stalled(300ms, 300ms)
  expect meter.group_pressure(2, :storage, :ten_seconds) == Pressure { partial: 1.98, total: 1.98 }
}

// Group 2 is foreground too, and runs on core 1, while the lesson and group 1 wait.
fn with_a_running_service(extent: Extent) -> Meter {
  var meter = laptop([Trigger { ..on_foreground(:storage), extent }], groups: 3)
  expect meter.set_role(0ms, 2, :foreground) is none
  meter.record(0ms, 2, 2, 1, :running)
  meter.record(0ms, 0, lesson, 0, :storage_wait)
  meter.record(0ms, 1, 1, 0, :storage_wait)
  meter
}

test "a trigger on the foreground's partial stall sees a lesson that's stuck beside a service" {
  var meter = with_a_running_service(:partial)
  expect events_at_threshold(edit meter) == [fired(300ms, 1)]
}

test "a foreground service that keeps running hides the foreground's total stall" {
  var meter = with_a_running_service(:total)
  poll_quietly(edit meter, 100ms, 5s)
  expect meter.foreground_stall_time(:storage) == stalled(5s, 0s)
  expect meter.group_stall_time(lesson, :storage) == stalled(5s, 5s)
}

test "an update that waits alone is never frozen, whether or not there's a foreground" {
  var meter = laptop([on_foreground(:storage)])
  expect meter.set_role(0ms, lesson, each(Role.all)) is none
  meter.record(0ms, 0, lesson, 0, :running)
  meter.record(0ms, 1, 1, 1, :storage_wait)
  poll_quietly(edit meter, 100ms, 10s)
}

test "the two kinds fire in the list's order, and pass over a group that the other froze" {
  (first, second) = each(
    (on_foreground(:storage), trigger_on(:storage)),
    (trigger_on(:storage), on_foreground(:storage)),
  )

  var meter = laptop([first, second])
  for n in 0..3 { meter.record(0ms, TaskId(n), GroupId(n), 0, :storage_wait) }
  expect events_at_threshold(edit meter) == [fired(300ms, 1), fired(300ms, 2, trigger: 1)]
}
