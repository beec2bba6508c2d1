// Calls whose times are earlier than one that the meter has already accepted.

import stall { Config, Meter, StallTime }
import ./classroom { classroom, fired_at_threshold, lesson }
import ./events { poll_all }

test "a report that another core's overtook isn't lost" {
  var meter = Meter(Config { cores: 2, tasks: 2, groups: [:foreground] })
  meter.record(0ms, 0, lesson, 0, :storage_wait)
  meter.record(100ms, 1, lesson, 1, :running)
  meter.record(99_999us, 0, lesson, 0, :sleeping)
  expect meter.poll(1s) is none
  expect meter.core_stall_time(0, :storage) == StallTime { partial: 100ms, total: 100ms }
}

test "a poll that gives an earlier time measures and freezes from the latest one" {
  var meter = classroom([:storage])
  meter.record(0ms, 1, 1, 0, :storage_wait)
  for now in [100ms, 200ms] { expect poll_all(edit meter, now).is_empty() }
  meter.record(300ms, 0, lesson, 0, :running)
  expect poll_all(edit meter, 299ms) == [fired_at_threshold(0, 1)]
  expect poll_all(edit meter, 4299ms).is_empty()
  expect poll_all(edit meter, 4300ms) == [:thawed(1)]
}

test "a time before boot is refused, however little it's late" {
  var meter = classroom([])
  expect meter.poll(500ms) is none
  expect meter.record(-1us, 0, lesson, 0, :running) fails :clock_out_of_range
}

test "a call may be a second late, and no more, even after other late calls" {
  var meter = classroom([])
  expect meter.poll(2s) is none
  meter.record(1s, 0, lesson, 0, :memory_wait)
  expect meter.poll(1s) is none
  expect meter.set_role(1s, 1, :foreground) is none

  expect meter.record(999_999us, 0, lesson, 0, :sleeping) fails :clock_went_back
  expect meter.poll(999_999us) fails :clock_went_back
  expect meter.set_role(999_999us, 1, :background) fails :clock_went_back
  expect meter.poll(3s) is none
  expect meter.stall_time(:memory) == StallTime { partial: 1s, total: 1s }
}
