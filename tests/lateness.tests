// Calls whose times are earlier than one that the meter has already accepted.

import stall { Meter }
import ./classroom {
  events_at_threshold, events_between, fired, laptop, lesson, on_foreground, poll_all, poll_quietly,
  stalled, trigger_on,
}

test "a report that another core's overtook isn't lost" {
  var meter = laptop()
  meter.record(0ms, 0, lesson, 0, :storage_wait)
  meter.record(100ms, 1, lesson, 1, :running)
  meter.record(99_999us, 0, lesson, 0, :sleeping)
  expect meter.poll(1s) is none
  expect meter.core_stall_time(0, :storage) == stalled(100ms, 100ms)
}

test "a poll that gives an earlier time measures and freezes from the latest one" {
  var meter = laptop([trigger_on(:storage)], cores: 1)
  meter.record(0ms, 1, 1, 0, :storage_wait)
  for now in [100ms, 200ms] { expect poll_all(edit meter, now).is_empty() }
  meter.record(300ms, 0, lesson, 0, :running)
  expect poll_all(edit meter, 299ms) == [fired(300ms, 1)]
  expect poll_all(edit meter, 4299ms).is_empty()
  expect poll_all(edit meter, 4300ms) == [:thawed(1)]
}

test "a frozen group that a late call brings to the foreground counts from the latest time" {
  var meter = laptop([trigger_on(:storage)])
  meter.record(0ms, 0, 1, 0, :storage_wait)
  expect events_at_threshold(edit meter) == [fired(300ms, 1)]
  poll_quietly(edit meter, 400ms, 500ms)
  expect meter.set_role(450ms, 1, :foreground) == :thawed(1)
  poll_quietly(edit meter, 600ms, 1s)
  expect meter.group_stall_time(1, :storage) == stalled(800ms, 800ms)
  expect meter.foreground_stall_time(:storage) == stalled(500ms, 500ms)
}

test "a time before boot is refused, however little it's late" {
  var meter = laptop(cores: 1)
  expect meter.poll(500ms) is none
  expect meter.record(-1us, 0, lesson, 0, :running) fails :clock_out_of_range
}

test "a call may be a second late, and no more, even after other late calls" {
  var meter = laptop(cores: 1)
  expect meter.poll(2s) is none
  meter.record(1s, 0, lesson, 0, :memory_wait)
  expect meter.poll(1s) is none
  expect meter.set_role(1s, 1, :foreground) is none

  expect meter.record(999_999us, 0, lesson, 0, :sleeping) fails :clock_went_back
  expect meter.poll(999_999us) fails :clock_went_back
  expect meter.set_role(999_999us, 1, :background) fails :clock_went_back
  expect meter.poll(3s) is none
  expect meter.stall_time(:memory) == stalled(1s, 1s)
}

// Group 1 waits from boot. The lesson's sleep at 11 ms is reported first, and then its wait.
fn laptop_that_hears_last_of_a_wait(at: Duration) -> Meter {
  var meter = laptop([on_foreground(:storage)])
  meter.record(0ms, 1, 1, 0, :storage_wait)
  meter.record(11ms, 0, lesson, 0, :sleeping)
  meter.record(at, 0, lesson, 0, :storage_wait)
  meter
}

test "a wait whose end is reported before its start counts as nothing" {
  var meter = laptop_that_hears_last_of_a_wait(each(10ms, 10_999us))
  poll_quietly(edit meter, 100ms, 5s)
  expect meter.group_stall_time(lesson, :storage) == stalled(0s, 0s)
}

test "of two reports that give the same time, the later call stands" {
  var meter = laptop_that_hears_last_of_a_wait(11ms)
  poll_quietly(edit meter, 100ms, 300ms)
  expect poll_all(edit meter, 400ms) == [fired(389ms, 1)]
}

test "late reports go by the times that they gave, and an older one is still checked" {
  var meter = laptop()
  poll_quietly(edit meter, 100ms, 1s)
  meter.record(900ms, 0, lesson, 0, :storage_wait)
  meter.record(800ms, 0, 1, 1, :running)
  expect meter.record(800ms, 0, 1, 2, :running) fails :unknown_core(2)
  poll_quietly(edit meter, 1100ms, 1200ms)
  expect meter.group_stall_time(lesson, :storage) == stalled(200ms, 200ms)

  expect meter.record(199_999us, 0, lesson, 0, :sleeping) fails :clock_went_back
  meter.record(950ms, 0, lesson, 0, :sleeping)
  poll_quietly(edit meter, 1300ms, 2s)
  expect meter.group_stall_time(lesson, :storage) == stalled(200ms, 200ms)
}

test "a frozen task's repeated report counts as its newest, unless it fails" {
  (does_fail, lost) = each((false, 500ms), (true, 0s))
  var meter = laptop(groups: 3)
  meter.freeze(0ms, 1, 500ms)
  meter.record(100ms, 1, 1, 0, :storage_wait)
  poll_quietly(edit meter, 100ms, 200ms)
  if does_fail {
    expect meter.record(200ms, 1, 1, 2, :storage_wait) fails :unknown_core(2)
  } else {
    meter.record(200ms, 1, 1, 0, :storage_wait)
  }

  meter.record(150ms, 1, 1, 0, :sleeping)
  expect events_between(edit meter, 300ms, 1s) == [(500ms, :thawed(1))]
  expect meter.group_stall_time(1, :storage) == stalled(lost, lost)
}

test "reports on either side of a jump are put in order as if there had been none" {
  jumps_to = each(1s, 1h)
  (before_the_jump, lost) = each((100ms, 0s), (100_001us, 1s))
  var meter = laptop()
  meter.record(9.9s, 0, lesson, 0, :storage_wait)
  meter.record(10s, 1, 1, 1, :sleeping)
  meter.jump_clock(jumps_to)
  meter.record(jumps_to - before_the_jump, 0, lesson, 0, :sleeping)
  expect meter.poll(jumps_to + 1s) is none
  expect meter.group_stall_time(lesson, :storage).partial == 100ms + lost
}
