// Laws about whole histories of calls. This file is only here for its proofs.

import ./stall { CoreId, Event, GroupId, Meter, Role, State, TaskId }

pub type Call = record(TaskId, GroupId, CoreId, State) | poll | set_role(GroupId, Role)

// Whatever the kernel calls, and at whatever times, a trigger's firings are a whole window apart.
pub fn firing_micros(edit meter: Meter, trigger: Size, calls: [(Duration, Call)]) -> List<Int> {
  spec window = (old meter).window_micros(trigger)

  claim every n in 1..result.size { result[n] - result[n - 1] >= window }

  var times = List<Int>()
  for (now, call) in calls {
    invariant if times.last() is some(last) { meter.last_fired(trigger, last) }

    event = make(edit meter, now, call) catch _ { continue }
    if event is some(:fired(firing)) and firing.trigger == trigger { times.push(now.micros()) }
  }

  times
}

// Until the kernel itself sends the lesson to the background, it's never told to freeze it.
pub fn is_told_to_freeze(edit meter: Meter, lesson: GroupId, calls: [(Duration, Call)]) -> Bool {
  claim if (old meter).is_foreground(lesson) { not result }

  for (now, call) in calls {
    invariant if (old meter).is_foreground(lesson) { meter.is_foreground(lesson) }

    if call == :set_role(lesson, :background) { break }
    event = make(edit meter, now, call) catch _ { continue }
    if event is some(:fired(firing)) and firing.frozen == lesson { return true }
  }

  false
}

fn make(edit meter: Meter, now: Duration, call: Call) -> Event? {
  match call {
    :record(task, group, core, state) => {
      meter.record(now, task, group, core, state)
      none
    }
    :poll => meter.poll(now)
    :set_role(group, role) => meter.set_role(now, group, role)
  }
}
