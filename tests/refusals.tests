// Calls that fail, and their messages. The limits on a late call's time are in lateness.tests, and
// those after a jump are in jumps.tests.

import stall { CoreId, GroupId, Problem, Role, TaskId }
import ./classroom { laptop, lesson, on_foreground, poll_quietly, stalled, thousand_years }

test "a call with a bad id or time is refused, and changes nothing" {
  var meter = laptop(tasks: 4, groups: 1)
  meter.record(1005ms, 0, lesson, 0, :memory_wait)
  expect meter.record(1009ms, 4, lesson, 0, :running) fails :unknown_task(4)
  expect meter.record(1009ms, -1, lesson, 0, :running) fails :unknown_task(-1)
  expect meter.record(1009ms, 0, lesson, 2, :running) fails :unknown_core(2)
  expect meter.record(1009ms, 0, 1, 0, :running) fails :unknown_group(1)
  expect meter.core_stall_time(-1, :memory) fails :unknown_core(-1)
  expect meter.record(4ms, 1, lesson, 1, :running) fails :clock_went_back
  expect meter.poll(4ms) fails :clock_went_back
  expect meter.poll(each(-1us, 24h * 400_000)) fails :clock_out_of_range
  expect meter.poll(1006ms) is none
  expect meter.core_stall_time(0, :memory) == stalled(1ms, 1ms)
}

test "an unknown group has no readings" {
  meter = laptop()
  group = GroupId(each(4, -1))
  expect meter.group_stall_time(group, :storage) fails :unknown_group(group)
  expect meter.group_pressure(group, :storage, :ten_seconds) fails :unknown_group(group)
}

test "a freeze that fails freezes nobody, and lets no time pass" {
  var meter = laptop()
  meter.record(0ms, 1, 1, 0, :storage_wait)
  poll_quietly(edit meter, 100ms, 2s)
  expect meter.freeze(10s, 4, 1s) fails :unknown_group(4)
  expect meter.freeze(10s, -1, 1s) fails :unknown_group(-1)
  expect meter.freeze(10s, 1, 0s) fails :length_not_positive
  expect meter.freeze(10s, 1, -1us) fails :length_not_positive
  expect meter.freeze(999_999us, 1, 1s) fails :clock_went_back
  expect meter.freeze(thousand_years + 1us, 1, 1s) fails :clock_out_of_range
  expect meter.freeze(10s, lesson, 1s) fails :group_is_foreground(0)
  for group in 0..4 { expect not meter.is_frozen(GroupId(group)) }
  poll_quietly(edit meter, 2100ms, 2100ms)
  expect meter.group_stall_time(1, :storage) == stalled(2100ms, 2100ms)
}

// Returns the message that a call fails with.
fn message_of(call: fn() fails Problem) -> Text {
  call() catch problem { return "{problem}" }
  "it succeeded"
}

test "a report that's wrong in several ways fails for its task, its group, its core or its time" {
  (task, group, core, message) = each<(TaskId, GroupId, CoreId, Str)>(
    (8, 3, 2, "there's no task 8"),
    (0, 3, 2, "there's no group 3"),
    (0, 0, 2, "there's no core 2"),
    (0, 0, 0, "the time is before boot, or takes the meter past a thousand years"),
  )

  var meter = laptop([on_foreground(:storage)], groups: 3)
  expect message_of(() => meter.record(-1us, task, group, core, :storage_wait)) == message
}

test "a freeze at a bad time fails first for an unknown group, then its length, then the role" {
  (group, length, message) = each<(GroupId, Duration, Str)>(
    (3, 0s, "there's no group 3"),
    (0, 0s, "a freeze has to be longer than zero"),
    (0, 1s, "group 0 is in the foreground, so it can't be frozen"),
  )

  var meter = laptop([on_foreground(:storage)], groups: 3)
  expect message_of(() => meter.freeze(-1us, group, length)) == message
}

test "a change of role at a bad time fails first for an unknown group" {
  var meter = laptop([on_foreground(:storage)], groups: 3)
  expect message_of(() => { _ = meter.set_role(-1us, 3, each(Role.all)) }) == "there's no group 3"
}

test "a call that's over a second late says so" {
  var meter = laptop([on_foreground(:storage)], groups: 3)
  poll_quietly(edit meter, 100ms, 2s)
  expect message_of(() => { _ = meter.poll(999_999us) })
    == "the time is over a second before the latest that the meter has accepted"
}
