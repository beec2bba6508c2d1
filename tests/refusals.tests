// Calls that fail. Those that fail for being late, or after a jump, are in lateness.tests and
// jumps.tests.

import stall { GroupId }
import ./classroom { laptop, lesson, poll_quietly, stalled, thousand_years }

test "a call with a bad id or time is refused, and changes nothing" {
  var meter = laptop(tasks: 4, groups: 1)
  meter.record(1005ms, 0, lesson, 0, :memory_wait)
  expect meter.record(1009ms, 4, lesson, 0, :running) fails :unknown_task(4)
  expect meter.record(1009ms, -1, 0, 0, :running) fails :unknown_task(-1)
  expect meter.record(1009ms, 0, lesson, 2, :running) fails :unknown_core(2)
  expect meter.record(1009ms, 0, 1, 0, :running) fails :unknown_group(1)
  expect meter.core_stall_time(-1, :memory) fails :unknown_core(-1)
  expect meter.record(4ms, 1, lesson, 1, :running) fails :clock_went_back
  expect meter.poll(4ms) fails :clock_went_back
  expect meter.poll(each(-1us, 24h * 400_000)) fails :clock_out_of_range
  expect meter.poll(1006ms) is none
  expect meter.core_stall_time(0, :memory) == stalled(1ms, 1ms)
}

test "an unknown group has no readings" {
  meter = laptop()
  group = GroupId(each(4, -1))
  expect meter.group_stall_time(group, :storage) fails :unknown_group(group)
  expect meter.group_pressure(group, :storage, :ten_seconds) fails :unknown_group(group)
}

test "a freeze that fails freezes nobody, and lets no time pass" {
  var meter = laptop()
  meter.record(0ms, 1, 1, 0, :storage_wait)
  poll_quietly(edit meter, 100ms, 2s)
  expect meter.freeze(10s, 4, 1s) fails :unknown_group(4)
  expect meter.freeze(10s, -1, 1s) fails :unknown_group(-1)
  expect meter.freeze(10s, 1, 0s) fails :length_not_positive
  expect meter.freeze(10s, 1, -1us) fails :length_not_positive
  expect meter.freeze(999_999us, 1, 1s) fails :clock_went_back
  expect meter.freeze(thousand_years + 1us, 1, 1s) fails :clock_out_of_range
  expect meter.freeze(10s, lesson, 1s) fails :group_is_foreground(0)
  for group in 0..4 { expect not meter.is_frozen(GroupId(group)) }
  poll_quietly(edit meter, 2100ms, 2100ms)
  expect meter.group_stall_time(1, :storage) == stalled(2100ms, 2100ms)
}
