// Each core's own stall.

import stall { CoreId, TaskId }
import ./classroom { laptop, lesson, stalled }

test "overlapping waits are counted once on each core" {
  var meter = laptop()
  meter.record(0ms, 0, lesson, 0, :storage_wait)
  meter.record(10ms, 1, lesson, 0, :storage_wait)
  meter.record(10ms, 2, lesson, 1, :storage_wait)
  meter.record(20ms, 0, lesson, 0, :running)
  meter.record(30ms, 1, lesson, 0, :sleeping)
  expect meter.poll(50ms) is none
  expect meter.core_stall_time(0, :storage) == stalled(30ms, 20ms)
  expect meter.core_stall_time(1, :storage) == stalled(40ms, 40ms)
}

test "a task that moves takes its wait to the other core" {
  var meter = laptop()
  meter.record(0ms, 0, lesson, 0, :runnable)
  meter.record(3ms, 0, lesson, 1, :runnable)
  expect meter.poll(10ms) is none
  expect meter.core_stall_time(0, :processor).partial == 3ms
  expect meter.core_stall_time(1, :processor).partial == 7ms
}

test "each of the most cores has a reading of its own" {
  cores = 1 << 16
  var meter = laptop([], cores, tasks: cores, groups: 1)
  for n in 0..cores {
    meter.record(n * 1us, TaskId(n), lesson, CoreId(n), :memory_wait)
  }

  expect meter.poll(1s) is none
  for n in 0..cores {
    expect meter.core_stall_time(CoreId(n), :memory).partial == 1s - n * 1us
  }
}
