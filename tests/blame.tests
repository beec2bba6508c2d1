// Which group a firing freezes, if any. The examples for triggers on the machine come first, then
// those for triggers on the foreground, and then drawn tests of each.

import stall {
  Config, CoreId, Event, GroupId, Meter, Resource, Role, State, Subject, TaskId, Trigger,
}
import ./classroom {
  backup, events_at_threshold, events_between, fired, laptop, lesson, on_foreground, poll_all,
  poll_quietly, stalled, trigger_on, updates,
}

test "the background group that waited most is frozen, though the lesson waited more" {
  var meter = laptop([trigger_on(:storage, threshold: 500ms)], cores: 1)
  meter.record(0ms, 0, lesson, 0, :storage_wait)
  meter.record(200ms, 1, updates, 0, :storage_wait)
  meter.record(400ms, 2, backup, 0, :storage_wait)
  expect poll_all(edit meter, 600ms) == [fired(600ms, updates)]

  // While the stall lasts, the next window takes the next group, and then there's nobody left.
  expect poll_all(edit meter, 1600ms) == [fired(1s, backup)]
  expect poll_all(edit meter, 2600ms) == [fired(1s, none)]
  expect not meter.is_frozen(lesson)
}

test "in a tie the first group is frozen" {
  var meter = laptop([trigger_on(:storage, threshold: 500ms)], cores: 1)
  meter.record(0s, 0, updates, 0, :storage_wait)
  meter.record(0s, 1, backup, 0, :storage_wait)
  expect poll_all(edit meter, 500ms) == [fired(500ms, backup)]
}

test "a bystander isn't frozen for the lesson's own wait" {
  var meter = laptop([trigger_on(:memory)], cores: 1)
  meter.record(0ms, 0, lesson, 0, :memory_wait)
  meter.record(0ms, 1, 1, 0, :running)
  meter.record(0ms, 2, 2, 0, :memory_wait)
  meter.record(1ms, 2, 2, 0, :sleeping)
  expect events_at_threshold(edit meter) == [fired(300ms, none)]

  // The trigger rests for a window all the same.
  expect poll_all(edit meter, 1300ms - 1us).is_empty()
  expect poll_all(edit meter, 1300ms) is [:fired(_)]
}

// Group 1 swaps all along, and group 2 reads from the disk for a while.
fn swapper_and_reader(reads_for: Duration) -> Meter {
  var meter = laptop([trigger_on(:memory), trigger_on(:storage)], cores: 1)
  meter.record(0ms, 1, 1, 0, :swapping_in)
  meter.record(0ms, 2, 2, 0, :storage_wait)
  meter.record(reads_for, 2, 2, 0, :sleeping)
  meter
}

test "when a swapping group fires two triggers, the second spares a bystander" {
  var meter = swapper_and_reader(each(1ms, 29_999us))
  expect events_at_threshold(edit meter) == [fired(300ms, 1), fired(300ms, none, trigger: 1)]
}

test "exactly a tenth of the stall is enough to be frozen for" {
  var meter = swapper_and_reader(30ms)
  expect events_at_threshold(edit meter) == [fired(300ms, 1), fired(300ms, 2, trigger: 1)]
}

test "small groups count together, and the largest of them is frozen" {
  var meter = laptop([trigger_on(:storage)], cores: 1)
  meter.record(0ms, 0, lesson, 0, :storage_wait)
  meter.record(0ms, 1, 1, 0, :storage_wait)
  meter.record(0ms, 2, 2, 0, :storage_wait)
  meter.record(0ms, 3, 3, 0, :storage_wait)
  meter.record(9ms, 1, 1, 0, :sleeping)
  meter.record(10ms, 3, 3, 0, :sleeping)
  meter.record(11ms, 2, 2, 0, :sleeping)
  expect events_at_threshold(edit meter) == [fired(300ms, 2)]
}

test "the tenth is of the stall that's reported, and not of the threshold or the window" {
  waits_for = each(60ms, 60ms + 1us)
  var meter = laptop([trigger_on(:storage)], cores: 1)
  meter.record(0ms, 0, lesson, 0, :storage_wait)
  meter.record(0ms, 1, 1, 0, :storage_wait)
  meter.record(waits_for, 1, 1, 0, :sleeping)
  expect poll_all(edit meter, 600ms + 1us) is [:fired(firing)] and firing.stalled == 600ms + 1us
  expect meter.is_frozen(1) == (waits_for > 60ms)
}

test "the largest crowd is held to the tenth, from microseconds to centuries" {
  crowd = (1 << 16) - 1
  (each_waits, excess) = (each(1us, 12h), each(0us, 1us))
  stall = 10 * crowd * each_waits + excess
  trigger = Trigger {
    resource: :memory,
    extent: :partial,
    threshold: stall,
    window: stall,
    freeze_for: 1s,
  }

  var meter = laptop([trigger], cores: 1, tasks: crowd + 1, groups: crowd + 1)
  for n in 0..=crowd { meter.record(0s, TaskId(n), GroupId(n), 0, :memory_wait) }
  for n in 1..=crowd {
    meter.record(each_waits, TaskId(n), GroupId(n), 0, :sleeping)
  }

  expect poll_all(edit meter, stall) is [:fired(firing)] and firing.stalled == stall
  expect meter.is_frozen(1) == (excess == 0us)
}

test "a group isn't blamed for another resource, or for what it did before the window" {
  var meter = laptop([trigger_on(:storage, threshold: 500ms)], cores: 1)
  meter.record(0ms, 0, updates, 0, :storage_wait)
  meter.record(0ms, 1, backup, 0, :memory_wait)
  meter.record(400ms, 0, updates, 0, :sleeping)
  expect poll_all(edit meter, 1s).is_empty()
  meter.record(1500ms, 2, lesson, 0, :storage_wait)
  expect poll_all(edit meter, 2s) == [fired(500ms, none)]
}

test "a long window blames the group that did most in all of it, and not the latest one" {
  window = each(10s, 5m, 24h)
  tick = window / 1000
  trigger = Trigger {
    resource: :storage,
    extent: :total,
    threshold: 900 * tick,
    window,
    freeze_for: window,
  }

  var meter = laptop([trigger], cores: 1)
  for n in 0..900 {
    expect poll_all(edit meter, n * tick).is_empty()
    meter.record(n * tick, 0, if n < 500 { updates } else { backup }, 0, :storage_wait)
  }

  expect poll_all(edit meter, 900 * tick) == [fired(900 * tick, updates)]
}

test "a group that was frozen for the whole window isn't blamed for it" {
  tick = each(1ms, 4ms, 10ms, 100ms)
  trigger = trigger_on(:storage, threshold: 500ms, freeze_for: 1s)
  var meter = laptop([trigger], cores: 1), events = List<Event>()
  meter.record(100ms, 0, lesson, 0, :storage_wait)
  meter.record(100ms, 1, backup, 0, :storage_wait)
  for n in 1..=1500ms / tick { events.append(poll_all(edit meter, 100ms + n * tick)) }
  expect events == [fired(500ms, backup), :thawed(backup), fired(1s, none)]
}

test "the group that holds the core is frozen, and not the queue behind it" {
  var meter = laptop([trigger_on(:processor)], cores: 1)
  meter.record(0ms, 0, lesson, 0, :runnable)
  meter.record(0ms, 1, 1, 0, :running)
  meter.record(0ms, 2, 2, 0, :runnable)
  meter.record(0ms, 3, 2, 0, :runnable)
  expect events_at_threshold(edit meter) == [fired(300ms, 1)]
}

test "a group that hogs the processor is frozen, and not one that waits behind it" {
  var meter = laptop([trigger_on(:processor, threshold: 500ms)], cores: 1)
  meter.record(0ms, 0, updates, 0, :running)
  meter.record(0ms, 1, lesson, 0, :runnable)
  meter.record(100ms, 2, backup, 0, :runnable)
  expect poll_all(edit meter, 500ms) == [fired(500ms, updates)]
}

test "a group isn't frozen for waiting behind the lesson" {
  var meter = laptop([trigger_on(:processor)], cores: 1)
  meter.record(0ms, 0, lesson, 0, :running)
  meter.record(0ms, 1, 1, 0, :runnable)
  expect events_at_threshold(edit meter) == [fired(300ms, none)]
}

test "a group that keeps its own tasks from the core is frozen" {
  var meter = laptop([trigger_on(:processor)], cores: 1)
  meter.record(0ms, 0, 1, 0, each(:running, :reclaiming))
  meter.record(0ms, 1, 1, 0, each(:runnable, :reclaim_preempted))
  expect events_at_threshold(edit meter) == [fired(300ms, 1)]
}

test "a group isn't blamed for holding a core that only a frozen task waits for" {
  var meter = laptop([trigger_on(:storage), trigger_on(:processor)], cores: 1)
  meter.record(0ms, 2, 2, 0, :storage_wait)
  expect events_at_threshold(edit meter) == [fired(300ms, 2)]
  meter.record(300ms, 1, 1, 0, :running)
  meter.record(300ms, 2, 2, 0, :runnable)
  meter.record(600ms, 1, 1, 0, :runnable)
  meter.record(600ms, 0, lesson, 0, :running)
  expect poll_all(edit meter, 900ms) == [fired(300ms, none, trigger: 1)]
}

test "only waits that overlap the foreground's are blamed, on any core, if they make a tenth" {
  sleeps_at = each(530ms, 529_999us)
  var meter = laptop([on_foreground(:storage)])
  meter.record(0ms, 0, lesson, 0, :running)
  meter.record(0ms, 1, 1, 1, :storage_wait)
  poll_quietly(edit meter, 100ms, 500ms)
  meter.record(500ms, 0, lesson, 0, :storage_wait)
  meter.record(500ms, 1, 1, 1, :sleeping)
  meter.record(500ms, 2, 2, 1, :storage_wait)
  meter.record(sleeps_at, 2, 2, 1, :sleeping)
  poll_quietly(edit meter, 600ms, 700ms)
  expect poll_all(edit meter, 800ms) == [fired(300ms, if sleeps_at == 530ms { 2 } else { none })]
}

test "only holding the core that the foreground waits for is blamed" {
  (trigger, culprit) = each((on_foreground(:processor), 2), (trigger_on(:processor), 1))
  var meter = laptop([trigger])
  meter.record(0ms, 0, 2, 0, :running)
  meter.record(0ms, 1, lesson, 0, :runnable)
  meter.record(0ms, 2, 1, 1, :running)
  meter.record(0ms, 3, 1, 1, :runnable)
  expect events_at_threshold(edit meter) == [fired(300ms, GroupId(culprit))]
  expect meter.group_stall_time(1, :processor) == stalled(300ms, 0s)
}

test "the window follows the student, and what a program did in the foreground isn't blamed" {
  switches_at = each(270ms, 271ms)
  var meter = laptop([on_foreground(:memory)])
  meter.record(0ms, 0, lesson, 0, :memory_wait)
  meter.record(0ms, 1, 1, 1, :memory_wait)
  poll_quietly(edit meter, 100ms, 200ms)
  expect meter.set_role(switches_at, lesson, :background) is none
  expect meter.set_role(switches_at, 1, :foreground) is none
  expect poll_all(edit meter, 300ms)
    == [fired(300ms, if switches_at == 270ms { lesson } else { none })]
}

test "a trigger on total stall blames waits beside the foreground's partial stall too" {
  var meter = laptop([Trigger { ..on_foreground(:storage), extent: :total }])
  meter.record(0ms, 0, lesson, 0, :storage_wait)
  meter.record(0ms, 1, lesson, 1, :running)
  meter.record(0ms, 2, 1, 1, :storage_wait)
  poll_quietly(edit meter, 100ms, 400ms)
  meter.record(400ms, 1, lesson, 1, :sleeping)
  meter.record(400ms, 2, 1, 1, :sleeping)
  poll_quietly(edit meter, 500ms, 600ms)
  expect poll_all(edit meter, 700ms) == [fired(300ms, 1)]
}

test "a visit to the foreground doesn't clear a group of what it did before" {
  var meter = laptop([on_foreground(:storage)])
  meter.record(0ms, 0, lesson, 0, :storage_wait)
  meter.record(0ms, 1, 1, 1, :storage_wait)
  expect meter.set_role(30ms, 1, :foreground) is none
  meter.record(40ms, 1, 1, 1, :sleeping)
  expect meter.set_role(50ms, 1, :background) is none
  expect events_at_threshold(edit meter) == [fired(300ms, 1)]
}

test "only a trigger on the machine freezes the last lesson for its own waiting" {
  (watches, frozen) = each<(Subject, GroupId?)>((:foreground, none), (:machine, lesson))
  var meter = laptop([Trigger { ..trigger_on(:storage), watches }], groups: 3)
  meter.record(0ms, 0, lesson, 0, :storage_wait)
  poll_quietly(edit meter, 100ms, 200ms)
  meter.record(290ms, 0, lesson, 0, :sleeping)
  expect meter.set_role(290ms, lesson, :background) is none
  expect meter.set_role(290ms, 1, :foreground) is none
  meter.record(290ms, 1, 1, 0, :storage_wait)
  expect poll_all(edit meter, 300ms) == [fired(300ms, frozen)]
}

test "a task that moves to a frozen group and keeps running isn't blamed until the thaw" {
  var meter = laptop([on_foreground(:processor)], groups: 3)
  meter.freeze(0ms, 1, 4s)
  meter.record(0ms, 0, lesson, 0, :runnable)
  meter.record(0ms, 1, 2, 0, :running)
  meter.record(20ms, 1, 1, 0, :running)
  expect events_between(edit meter, 100ms, 4300ms) == [
    (300ms, fired(300ms, none)),
    (1300ms, fired(1s, none)),
    (2300ms, fired(1s, none)),
    (3300ms, fired(1s, none)),
    (4s, :thawed(1)),
    (4300ms, fired(1s, 1)),
  ]
}

type Id = Int where 0 <= it < 4
data Task { group: Id, core: Id, state: State }

test "a freeze for the processor always frees a core that's waited for" (tasks: List<Task>) {
  trigger = trigger_on(:processor, threshold: 1us, freeze_for: 1s)
  var meter = laptop([trigger], cores: 4, tasks: tasks.size)
  for id, task in tasks {
    meter.record(0s, TaskId(id), GroupId(task.group), CoreId(task.core), task.state)
  }

  queue = tasks.filter(task => task.state is :runnable | :reclaim_preempted)
  hogs = tasks.filter(task => {
    GroupId(task.group) != lesson
      and task.state is :running | :reclaiming
      and queue.any(waiter => waiter.core == task.core)
  })

  if meter.poll(1s) is some(:fired(firing)) and firing.frozen is some(frozen) {
    expect hogs.any(hog => GroupId(hog.group) == frozen)
  } else {
    expect hogs.is_empty()
  }
}

test "a freeze always takes a rival away from a waiting foreground task" (
  tasks: List<Task>,
  roles: [Role; 4],
  resource: Resource,
) {
  triggers: List<Trigger> = [on_foreground(resource)]
  var meter = Meter(Config { cores: 4, tasks: tasks.size, groups: copy roles[..], triggers })
  for id, task in tasks {
    meter.record(0s, TaskId(id), GroupId(task.group), CoreId(task.core), task.state)
  }

  victims =
    tasks.filter(task => roles[task.group] is :foreground and task.state.waits_for(resource))
  rivals = tasks.filter(task => {
    roles[task.group] is :background and victims.any(victim => {
      if resource is not :processor { return task.state.waits_for(resource) }
      task.core == victim.core and task.state is :running | :reclaiming
    })
  })

  some(:fired(firing)) = meter.poll(1s) else {
    expect victims.is_empty()
    return
  }

  expect not victims.is_empty()
  expect if firing.frozen is some(frozen) {
    rivals.any(rival => GroupId(rival.group) == frozen)
  } else {
    rivals.is_empty()
  }
}
