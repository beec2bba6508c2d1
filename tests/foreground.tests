// Triggers that watch the foreground.

import stall { Config, CoreId, GroupId, Meter, Pressure, Resource, Role, State, TaskId, Trigger }
import ./classroom {
  events_at_threshold, fired, laptop, lesson, on_foreground, poll_all, poll_quietly, stalled,
  trigger_on,
}

test "a lesson that's stuck on a busy machine fires only the trigger on the foreground" {
  on_machine = Trigger { ..trigger_on(:storage), extent: :total }
  var meter = laptop([on_machine, Trigger { ..on_machine, watches: :foreground }], cores: 4)
  for n in 0..4 { meter.record(0ms, TaskId(n), 1, CoreId(n), :running) }
  meter.record(0ms, 4, lesson, 0, :storage_wait)
  meter.record(0ms, 5, 2, 0, :storage_wait)
  expect events_at_threshold(edit meter) == [fired(300ms, 2, trigger: 1)]
  expect meter.stall_time(:storage) == stalled(75ms, 0s)
  expect meter.foreground_stall_time(:storage) == stalled(300ms, 300ms)
  expect meter.group_pressure(2, :storage, :ten_seconds) == Pressure { partial: 2.96, total: 2.96 }

  again = fired(1s, none, trigger: 1)
  for now in [1300ms, 2300ms, 3300ms] {
    poll_quietly(edit meter, now - 900ms, now - 100ms)
    expect poll_all(edit meter, now) == [again]
  }

  poll_quietly(edit meter, 3400ms, 4200ms)
  expect poll_all(edit meter, 4300ms) == [:thawed(2), again]
  expect meter.group_stall_time(2, :storage) == stalled(300ms, 300ms)
  expect meter.group_pressure(2, :storage, :ten_seconds) == Pressure { partial: 1.98, total: 1.98 }
}

test "only waits that overlap the foreground's are blamed, on any core, if they make a tenth" {
  sleeps_at = each(530ms, 529_999us)
  var meter = laptop([on_foreground(:storage)])
  meter.record(0ms, 0, lesson, 0, :running)
  meter.record(0ms, 1, 1, 1, :storage_wait)
  poll_quietly(edit meter, 100ms, 500ms)
  meter.record(500ms, 0, lesson, 0, :storage_wait)
  meter.record(500ms, 1, 1, 1, :sleeping)
  meter.record(500ms, 2, 2, 1, :storage_wait)
  meter.record(sleeps_at, 2, 2, 1, :sleeping)
  poll_quietly(edit meter, 600ms, 700ms)
  expect poll_all(edit meter, 800ms) == [fired(300ms, if sleeps_at == 530ms { 2 } else { none })]
}

test "only holding the core that the foreground waits for is blamed" {
  (trigger, culprit) = each((on_foreground(:processor), 2), (trigger_on(:processor), 1))
  var meter = laptop([trigger])
  meter.record(0ms, 0, 2, 0, :running)
  meter.record(0ms, 1, lesson, 0, :runnable)
  meter.record(0ms, 2, 1, 1, :running)
  meter.record(0ms, 3, 1, 1, :runnable)
  expect events_at_threshold(edit meter) == [fired(300ms, GroupId(culprit))]
  expect meter.group_stall_time(1, :processor) == stalled(300ms, 0s)
}

test "the window follows the student, and what a program did in the foreground isn't blamed" {
  switches_at = each(270ms, 271ms)
  var meter = laptop([on_foreground(:memory)])
  meter.record(0ms, 0, lesson, 0, :memory_wait)
  meter.record(0ms, 1, 1, 1, :memory_wait)
  poll_quietly(edit meter, 100ms, 200ms)
  expect meter.set_role(switches_at, lesson, :background) is none
  expect meter.set_role(switches_at, 1, :foreground) is none
  expect poll_all(edit meter, 300ms)
    == [fired(300ms, if switches_at == 270ms { lesson } else { none })]
}

test "the two kinds fire in the list's order, and pass over a group that the other froze" {
  (first, second) = each(
    (on_foreground(:storage), trigger_on(:storage)),
    (trigger_on(:storage), on_foreground(:storage)),
  )

  var meter = laptop([first, second])
  for n in 0..3 { meter.record(0ms, TaskId(n), GroupId(n), 0, :storage_wait) }
  expect events_at_threshold(edit meter) == [fired(300ms, 1), fired(300ms, 2, trigger: 1)]
}

test "a trigger on total stall blames waits beside the foreground's partial stall too" {
  var meter = laptop([Trigger { ..on_foreground(:storage), extent: :total }])
  meter.record(0ms, 0, lesson, 0, :storage_wait)
  meter.record(0ms, 1, lesson, 1, :running)
  meter.record(0ms, 2, 1, 1, :storage_wait)
  poll_quietly(edit meter, 100ms, 400ms)
  meter.record(400ms, 1, lesson, 1, :sleeping)
  meter.record(400ms, 2, 1, 1, :sleeping)
  poll_quietly(edit meter, 500ms, 600ms)
  expect poll_all(edit meter, 700ms) == [fired(300ms, 1)]
}

test "an update that waits alone is never frozen, whether or not there's a foreground" {
  var meter = laptop([on_foreground(:storage)])
  expect meter.set_role(0ms, lesson, each(Role.all)) is none
  meter.record(0ms, 0, lesson, 0, :running)
  meter.record(0ms, 1, 1, 1, :storage_wait)
  poll_quietly(edit meter, 100ms, 10s)
}

test "a visit to the foreground doesn't clear a group of what it did before" {
  var meter = laptop([on_foreground(:storage)])
  meter.record(0ms, 0, lesson, 0, :storage_wait)
  meter.record(0ms, 1, 1, 1, :storage_wait)
  expect meter.set_role(30ms, 1, :foreground) is none
  meter.record(40ms, 1, 1, 1, :sleeping)
  expect meter.set_role(50ms, 1, :background) is none
  expect events_at_threshold(edit meter) == [fired(300ms, 1)]
}

type Id = Int where 0 <= it < 4
data Task { group: Id, core: Id, state: State }

test "a freeze always takes a rival away from a waiting foreground task" (
  tasks: List<Task>,
  roles: [Role; 4],
  resource: Resource,
) {
  triggers: List<Trigger> = [on_foreground(resource)]
  var meter = Meter(Config { cores: 4, tasks: tasks.size, groups: copy roles[..], triggers })
  for id, task in tasks {
    meter.record(0s, TaskId(id), GroupId(task.group), CoreId(task.core), task.state)
  }

  victims =
    tasks.filter(task => roles[task.group] is :foreground and task.state.waits_for(resource))
  rivals = tasks.filter(task => {
    roles[task.group] is :background and victims.any(victim => {
      if resource is not :processor { return task.state.waits_for(resource) }
      task.core == victim.core and task.state is :running | :reclaiming
    })
  })

  some(:fired(firing)) = meter.poll(1s) else {
    expect victims.is_empty()
    return
  }

  expect not victims.is_empty()
  expect if firing.frozen is some(frozen) {
    rivals.any(rival => GroupId(rival.group) == frozen)
  } else {
    rivals.is_empty()
  }
}
