import stall { Extent, Meter, Trigger }
import ./classroom { laptop, lesson, poll_all, trigger_on }

const on_total = Trigger { ..trigger_on(:storage), extent: :total }

// Polls every 100 ms for five seconds, and returns the milliseconds at which the trigger fired.
// Task 0 waits for storage in each 100 ms whose start passes the test.
fn firing_times(take meter: Meter, is_waiting: fn(Int) -> Bool) -> List<Int> {
  var times = List<Int>()
  for ms in 0..5000 by 100 {
    meter.record(ms * 1ms, 0, lesson, 0, if is_waiting(ms) { :storage_wait } else { :sleeping })
    for _ in poll_all(edit meter, (ms + 100) * 1ms) { times.push(ms + 100) }
  }

  times
}

test "under a constant stall, a trigger fires once per window" {
  meter = laptop([on_total], cores: 1, groups: 1)
  expect firing_times(meter, _ => true) == [300, 1300, 2300, 3300, 4300]
}

test "a stall that straddles a whole second is seen, since the window slides" {
  meter = laptop([on_total], cores: 1, groups: 1)
  expect firing_times(meter, ms => 800 <= ms < 1100) == [1100]
}

test "stalls that never reach the threshold within one window don't fire it" {
  meter = laptop([on_total], cores: 1, groups: 1)
  expect firing_times(meter, ms => ms % 500 == 0).is_empty()
}

test "a trigger on total stall ignores waits while something useful runs" {
  extent = each(Extent.all)
  var meter = laptop([Trigger { ..on_total, extent }], cores: 1, groups: 1)
  meter.record(0s, 1, lesson, 0, :running)
  expect firing_times(meter, _ => true).is_empty() == (extent is :total)
}

test "a timer that's many windows late fires once" {
  var meter = laptop([trigger_on(:storage)], cores: 1, groups: 1)
  meter.record(0s, 0, lesson, 0, :storage_wait)
  expect poll_all(edit meter, 1h) is [:fired(firing)] and firing.stalled == 1s
  expect poll_all(edit meter, 1h + 1s - 1us).is_empty()
  expect poll_all(edit meter, 1h + 1s).size == 1
}

test "one short stall doesn't fire a trigger again a window later" {
  trigger = Trigger { ..on_total, threshold: 5ms, window: 10s }
  var meter = laptop([trigger], cores: 1, groups: 1)
  meter.record(0s, 0, lesson, 0, :storage_wait)
  expect poll_all(edit meter, 10ms).size == 1
  meter.record(10ms, 0, lesson, 0, :sleeping)
  for n in 2..=2000 { expect poll_all(edit meter, n * 10ms).is_empty() }
}

test "a stall just after the lid is opened fires the trigger" {
  trigger = Trigger { ..on_total, threshold: 500ms, window: 1m }
  var meter = laptop([trigger], cores: 1, groups: 1)
  opened = 1h + each(0ms, 1ms, 300ms)
  expect poll_all(edit meter, opened).is_empty()
  meter.record(opened, 0, lesson, 0, :storage_wait)
  for n in 1..5 { expect poll_all(edit meter, opened + n * 100ms).is_empty() }
  expect poll_all(edit meter, opened + 500ms) is [:fired(firing)] and firing.stalled == 500ms
}
