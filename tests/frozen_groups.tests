// What being frozen does to a group's tasks and readings, and when it thaws.

import stall { Config, CoreId, GroupId, Meter, Role, TaskId, Trigger }
import ./classroom {
  backup, events_at_threshold, fired, laptop, lesson, on_foreground, poll_all, poll_quietly,
  stalled, thousand_years, trigger_on,
}

// Returns a laptop whose only task has waited for memory until its group was frozen, at 500 ms.
fn with_frozen_backup() -> Meter {
  var meter = laptop([trigger_on(:memory, threshold: 500ms, freeze_for: 5s)], cores: 1)
  meter.record(0s, 0, backup, 0, :memory_wait)
  expect poll_all(edit meter, 500ms) == [fired(500ms, backup)]
  meter
}

test "frozen tasks aren't stalled, even new ones, until their group thaws on time" {
  var meter = with_frozen_backup()
  meter.record(1s, 1, backup, 0, :reclaiming)
  expect poll_all(edit meter, 5500ms - 1us).is_empty()
  expect poll_all(edit meter, 5500ms) == [:thawed(backup)]
  expect meter.stall_time(:memory).partial == 500ms
  expect poll_all(edit meter, 5600ms).is_empty()
  expect meter.stall_time(:memory).partial == 600ms
}

test "a frozen task that hasn't stopped yet isn't useful work" {
  var meter = with_frozen_backup()
  meter.record(500ms, 0, backup, 0, :running)
  meter.record(500ms, 1, lesson, 0, :storage_wait)
  _ = poll_all(edit meter, 600ms)
  expect meter.stall_time(:storage) == stalled(100ms, 100ms)
}

test "a frozen group's stall stands still and its averages decay, until it thaws" {
  var meter = laptop([trigger_on(:storage)])
  meter.record(0ms, 0, 1, 0, :storage_wait)
  expect events_at_threshold(edit meter) == [fired(300ms, 1)]
  expect meter.group_pressure(1, :storage, :ten_seconds).total == 2.96
  meter.record(300ms, 1, 1, 1, :memory_wait)
  poll_quietly(edit meter, 400ms, 4200ms)
  expect poll_all(edit meter, 4300ms) == [:thawed(1)]
  expect meter.group_pressure(1, :storage, :ten_seconds).total == 1.98
  poll_quietly(edit meter, 4400ms, 4400ms)
  expect meter.group_stall_time(1, :storage) == stalled(400ms, 400ms)
  expect meter.group_stall_time(1, :memory) == stalled(100ms, 100ms)
}

test "a frozen group thaws as soon as it comes to the foreground, and stays thawed" {
  var meter = with_frozen_backup()
  expect meter.set_role(600ms, backup, :background) is none and meter.is_frozen(backup)
  expect meter.set_role(700ms, backup, :foreground) == :thawed(backup)
  expect poll_all(edit meter, 700ms).is_empty()
  expect poll_all(edit meter, 1700ms) == [fired(1s, none)]
  expect poll_all(edit meter, 6s) == [fired(1s, none)]
  expect meter.set_role(6s, 4, :foreground) fails :unknown_group(4)
}

test "a group thaws before a trigger fires, which can freeze it again at once" {
  var meter = laptop([on_foreground(:storage)], groups: 3)
  meter.record(0ms, 0, lesson, 0, :storage_wait)
  meter.record(0ms, 1, 1, 0, :storage_wait)
  poll_quietly(edit meter, 100ms, 200ms)
  meter.freeze(200ms, 1, 100ms)
  expect poll_all(edit meter, 300ms) == [:thawed(1), fired(300ms, 1)]
}

test "the longest window and the longest freeze don't overflow" {
  longest = Duration.from_seconds(Int.max_value())
  trigger = Trigger {
    resource: :memory,
    extent: :total,
    threshold: 1us,
    window: longest,
    freeze_for: longest,
  }

  var meter = Meter(Config { cores: 1, tasks: 1, groups: [:background], triggers: [trigger] })
  meter.record(0s, 0, 0, 0, :memory_wait)
  expect poll_all(edit meter, 1s) == [fired(1s, 0)]
  expect poll_all(edit meter, thousand_years).is_empty()
}

test "the last of the most groups can be frozen, with a hundred thousand tasks in it" {
  groups = List.filled(1 << 16, Role.background)
  last = GroupId(groups.size - 1)
  trigger = Trigger { resource: :memory, extent: :total, threshold: 1s, window: 1s, freeze_for: 1s }
  var meter = Meter(Config { cores: 1, tasks: 100_000, groups, triggers: [trigger] })
  for task in 0..100_000 { meter.record(0s, TaskId(task), last, 0, :memory_wait) }
  expect poll_all(edit meter, 1s) == [fired(1s, last)]
  expect poll_all(edit meter, 2s) == [:thawed(last)]
  expect meter.stall_time(:memory).partial == 1s
}

test "a freeze takes a group's tasks off every core, and a thaw puts them back" {
  cores = each(4, 1000)
  trigger = Trigger { resource: :memory, extent: :total, threshold: 1s, window: 1s, freeze_for: 5s }
  var meter = Meter(Config { cores, tasks: cores, groups: [:background], triggers: [trigger] })
  for n in 0..cores { meter.record(0s, TaskId(n), 0, CoreId(n), :memory_wait) }
  expect poll_all(edit meter, 1s) == [fired(1s, 0)]
  expect poll_all(edit meter, 6s) == [:thawed(0)]
  expect poll_all(edit meter, 6500ms).is_empty()
  for n in 0..cores {
    expect meter.core_stall_time(CoreId(n), :memory) == stalled(1500ms, 1500ms)
  }
}
