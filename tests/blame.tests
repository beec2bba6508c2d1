// Which group a firing freezes, if any.

import stall { CoreId, GroupId, Meter, State, TaskId, Trigger }
import ./classroom { events_at_threshold, fired, laptop, lesson, poll_all, trigger_on }

test "a bystander isn't frozen for the lesson's own wait" {
  var meter = laptop([trigger_on(:memory)], cores: 1)
  meter.record(0ms, 0, lesson, 0, :memory_wait)
  meter.record(0ms, 1, 1, 0, :running)
  meter.record(0ms, 2, 2, 0, :memory_wait)
  meter.record(1ms, 2, 2, 0, :sleeping)
  expect events_at_threshold(edit meter) == [fired(300ms, none)]

  // The trigger rests for a window all the same.
  expect poll_all(edit meter, 1300ms - 1us).is_empty()
  expect poll_all(edit meter, 1300ms) is [:fired(_)]
}

// Group 1 swaps all along, and group 2 reads from the disk for a while.
fn swapper_and_reader(reads_for: Duration) -> Meter {
  var meter = laptop([trigger_on(:memory), trigger_on(:storage)], cores: 1)
  meter.record(0ms, 1, 1, 0, :swapping_in)
  meter.record(0ms, 2, 2, 0, :storage_wait)
  meter.record(reads_for, 2, 2, 0, :sleeping)
  meter
}

test "when a swapping group fires two triggers, the second spares a bystander" {
  var meter = swapper_and_reader(each(1ms, 29_999us))
  expect events_at_threshold(edit meter) == [fired(300ms, 1), fired(300ms, none, trigger: 1)]
}

test "exactly a tenth of the stall is enough to be frozen for" {
  var meter = swapper_and_reader(30ms)
  expect events_at_threshold(edit meter) == [fired(300ms, 1), fired(300ms, 2, trigger: 1)]
}

test "small groups count together, and the largest of them is frozen" {
  var meter = laptop([trigger_on(:storage)], cores: 1)
  meter.record(0ms, 0, lesson, 0, :storage_wait)
  meter.record(0ms, 1, 1, 0, :storage_wait)
  meter.record(0ms, 2, 2, 0, :storage_wait)
  meter.record(0ms, 3, 3, 0, :storage_wait)
  meter.record(9ms, 1, 1, 0, :sleeping)
  meter.record(10ms, 3, 3, 0, :sleeping)
  meter.record(11ms, 2, 2, 0, :sleeping)
  expect events_at_threshold(edit meter) == [fired(300ms, 2)]
}

test "the tenth is of the stall that's reported, and not of the threshold or the window" {
  waits_for = each(60ms, 60ms + 1us)
  var meter = laptop([trigger_on(:storage)], cores: 1)
  meter.record(0ms, 0, lesson, 0, :storage_wait)
  meter.record(0ms, 1, 1, 0, :storage_wait)
  meter.record(waits_for, 1, 1, 0, :sleeping)
  expect poll_all(edit meter, 600ms + 1us) is [:fired(firing)] and firing.stalled == 600ms + 1us
  expect meter.is_frozen(1) == (waits_for > 60ms)
}

test "the group that holds the core is frozen, and not the queue behind it" {
  var meter = laptop([trigger_on(:processor)], cores: 1)
  meter.record(0ms, 0, lesson, 0, :runnable)
  meter.record(0ms, 1, 1, 0, :running)
  meter.record(0ms, 2, 2, 0, :runnable)
  meter.record(0ms, 3, 2, 0, :runnable)
  expect events_at_threshold(edit meter) == [fired(300ms, 1)]
}

test "a group isn't frozen for waiting behind the lesson" {
  var meter = laptop([trigger_on(:processor)], cores: 1)
  meter.record(0ms, 0, lesson, 0, :running)
  meter.record(0ms, 1, 1, 0, :runnable)
  expect events_at_threshold(edit meter) == [fired(300ms, none)]
}

test "a group that keeps its own tasks from the core is frozen" {
  var meter = laptop([trigger_on(:processor)], cores: 1)
  meter.record(0ms, 0, 1, 0, each(:running, :reclaiming))
  meter.record(0ms, 1, 1, 0, each(:runnable, :reclaim_preempted))
  expect events_at_threshold(edit meter) == [fired(300ms, 1)]
}

test "a group isn't blamed for holding a core that only a frozen task waits for" {
  var meter = laptop([trigger_on(:storage), trigger_on(:processor)], cores: 1)
  meter.record(0ms, 2, 2, 0, :storage_wait)
  expect events_at_threshold(edit meter) == [fired(300ms, 2)]
  meter.record(300ms, 1, 1, 0, :running)
  meter.record(300ms, 2, 2, 0, :runnable)
  meter.record(600ms, 1, 1, 0, :runnable)
  meter.record(600ms, 0, lesson, 0, :running)
  expect poll_all(edit meter, 900ms) == [fired(300ms, none, trigger: 1)]
}

type Id = Int where 0 <= it < 4
data Task { group: Id, core: Id, state: State }

test "a freeze for the processor always frees a core that's waited for" (tasks: List<Task>) {
  trigger = trigger_on(:processor, threshold: 1us, freeze_for: 1s)
  var meter = laptop([trigger], cores: 4, tasks: tasks.size)
  for id, task in tasks {
    meter.record(0s, TaskId(id), GroupId(task.group), CoreId(task.core), task.state)
  }

  queue = tasks.filter(task => task.state is :runnable | :reclaim_preempted)
  hogs = tasks.filter(task => {
    GroupId(task.group) != lesson
      and task.state is :running | :reclaiming
      and queue.any(waiter => waiter.core == task.core)
  })

  if meter.poll(1s) is some(:fired(firing)) and firing.frozen is some(frozen) {
    expect hogs.any(hog => GroupId(hog.group) == frozen)
  } else {
    expect hogs.is_empty()
  }
}

test "the largest crowd is held to the tenth, from microseconds to centuries" {
  crowd = (1 << 16) - 1
  (each_waits, excess) = (each(1us, 12h), each(0us, 1us))
  stall = 10 * crowd * each_waits + excess
  trigger = Trigger {
    resource: :memory,
    extent: :partial,
    threshold: stall,
    window: stall,
    freeze_for: 1s,
  }

  var meter = laptop([trigger], cores: 1, tasks: crowd + 1, groups: crowd + 1)
  for n in 0..=crowd { meter.record(0s, TaskId(n), GroupId(n), 0, :memory_wait) }
  for n in 1..=crowd {
    meter.record(each_waits, TaskId(n), GroupId(n), 0, :sleeping)
  }

  expect poll_all(edit meter, stall) is [:fired(firing)] and firing.stalled == stall
  expect meter.is_frozen(1) == (excess == 0us)
}
