// Each group's own stall, and the foreground's.

import stall { Config, CoreId, GroupId, Meter, Pressure, Resource, Role, TaskId }
import ./classroom { laptop, lesson, poll_quietly, stalled, thousand_years }

test "a group's waits count once across cores, and only its own tasks are useful work to it" {
  var meter = laptop()
  meter.record(0ms, 0, 2, 0, :running)
  meter.record(0ms, 1, 1, 0, :storage_wait)
  for ms in 100..=1000 by 100 {
    now = ms * 1ms
    match ms {
      100 => meter.record(now, 2, 1, 1, :running)
      300 => meter.record(now, 2, 1, 1, :sleeping)
      400 => meter.record(now, 3, 1, 1, :swapping_in)
      600 => meter.record(now, 1, 1, 0, :sleeping)
      800 => meter.record(now, 3, 1, 1, :sleeping)
      else => {}
    }

    expect meter.poll(now) is none
    for resource in Resource.all {
      expect meter.group_stall_time(2, resource) == stalled(0s, 0s)
      expect meter.foreground_stall_time(resource) == stalled(0s, 0s)
    }
  }

  expect meter.group_stall_time(1, :storage) == stalled(800ms, 600ms)
  expect meter.group_pressure(1, :storage, :ten_seconds) == Pressure { partial: 7.54, total: 5.69 }
  expect meter.group_stall_time(1, :memory) == stalled(400ms, 400ms)
}

test "a task that changes group takes its wait with it, which shows at the next poll" {
  var meter = laptop()
  meter.record(0ms, 0, lesson, 0, :storage_wait)
  poll_quietly(edit meter, 100ms, 200ms)
  meter.record(250ms, 0, 1, 1, :storage_wait)
  expect meter.group_stall_time(lesson, :storage) == stalled(200ms, 200ms)
  expect meter.foreground_stall_time(:storage) == stalled(200ms, 200ms)
  expect meter.group_stall_time(1, :storage) == stalled(0s, 0s)
  poll_quietly(edit meter, 300ms, 400ms)
  expect meter.group_stall_time(lesson, :storage) == stalled(250ms, 250ms)
  expect meter.foreground_stall_time(:storage) == stalled(250ms, 250ms)
  expect meter.group_stall_time(1, :storage) == stalled(150ms, 150ms)
}

test "each of the most groups has a reading of its own, for the longest time" {
  groups = 1 << 16
  var meter =
    Meter(Config { cores: 2, tasks: groups, groups: List.filled(groups, Role.background) })
  for n in 0..groups {
    meter.record(n * 1us, TaskId(n), GroupId(n), CoreId(n % 2), :memory_wait)
  }

  expect meter.poll(thousand_years) is none
  for n in 0..groups {
    lost = thousand_years - n * 1us
    expect meter.group_stall_time(GroupId(n), :memory) == stalled(lost, lost)
    expect meter.group_pressure(GroupId(n), :memory, :five_minutes).total == 100
  }
}

test "the foreground's groups are taken as one" {
  var meter = laptop()
  expect meter.set_role(0ms, 1, :foreground) is none
  meter.record(0ms, 0, lesson, 0, :memory_wait)
  expect meter.poll(100ms) is none
  meter.record(100ms, 1, 1, 1, :memory_wait)
  expect meter.poll(200ms) is none
  meter.record(200ms, 0, lesson, 0, :running)
  expect meter.poll(300ms) is none
  meter.record(300ms, 1, 1, 1, :sleeping)
  expect meter.poll(400ms) is none
  expect meter.group_stall_time(each(lesson, 1), :memory) == stalled(200ms, 200ms)
  expect meter.foreground_stall_time(:memory) == stalled(300ms, 200ms)
  expect meter.foreground_pressure(:memory, :ten_seconds) == Pressure { partial: 2.93, total: 1.94 }
}

test "a change of role counts from then on, and nothing does while no group is foreground" {
  var meter = laptop()
  meter.record(0ms, 0, lesson, 0, :storage_wait)
  meter.record(0ms, 1, 1, 1, :memory_wait)
  expect meter.set_role(20ms, lesson, :background) is none
  expect meter.set_role(70ms, 1, :foreground) is none
  expect meter.set_role(80ms, 1, :foreground) is none
  expect meter.poll(100ms) is none
  expect meter.foreground_stall_time(:storage) == stalled(20ms, 20ms)
  expect meter.foreground_stall_time(:memory) == stalled(30ms, 30ms)
  expect meter.group_stall_time(lesson, :storage) == stalled(100ms, 100ms)
}
