// Laws about whole histories of calls. This file is only here for its proofs.

import ./src/ledger { Party }
import ./stall {
  Config, CoreId, Event, GroupId, Meter, Problem, Resource, Role, StallTime, State, TaskId,
}

pub type Call =
  | record(TaskId, GroupId, CoreId, State)
  | poll
  | set_role(GroupId, Role)
  | freeze(GroupId, Duration)
  | jump_clock

// The uptime and the clock's latest reading, in microseconds, as a kernel would work them out for
// itself from the calls that succeeded.
pub data Time { uptime: Int = 0, latest_clock: Int = 0 }

fn Time.note(edit self, now: Duration, call: Call) {
  if call is :jump_clock {
    @latest_clock = now.micros()
  } else if now.micros() > @latest_clock {
    @uptime += now.micros() - @latest_clock
    @latest_clock = now.micros()
  }
}

spec fn Time.is_kept_by(self, meter: Meter) -> Bool {
  meter.uptime() == @uptime and meter.latest_clock() == @latest_clock
}

// A call that's up to a second late returns what it would have at the clock's latest reading, or
// fails in the same way, and leaves the meter just the same. But a report keeps the uptime that it
// gave, and changes nothing if its task has a newer one.
pub fn forgives_lateness(
  meter: Meter,
  latest: Duration,
  late: Duration,
  call: Call,
) -> ProofOnly<Bool> {
  proved require latest.micros() == meter.latest_clock()
  require late >= 0s and latest - 1s <= late <= latest and call is not :jump_clock
  claim result

  var delayed = meter, punctual = meter
  are_alike = outcome_of(edit delayed, late, call) == outcome_of(edit punctual, latest, call)
  :record(task, _, _, _) = call else return proof_only(are_alike and identical(delayed, punctual))
  proof_only(
    are_alike
      and if meter.has_report_after(task, late) {
        identical(delayed, meter)
      } else {
        delayed.differs_only_in_report_uptimes(punctual)
      }
  )
}

type Outcome = returned(Event?) | refused(Problem)

fn outcome_of(edit meter: Meter, now: Duration, call: Call) -> Outcome {
  event = make(edit meter, now, call) catch problem { return :refused(problem) }
  :returned(event)
}

// Whatever the kernel calls, and at whatever times, a trigger's firings are a whole window of
// uptime apart.
pub fn firing_uptimes(
  edit meter: Meter,
  start: Time,
  trigger: Size,
  calls: [(Duration, Call)],
) -> List<Int> {
  proved require start.is_kept_by(meter)
  spec window = (old meter).window_micros(trigger)

  claim every n in 1..result.size { result[n] - result[n - 1] >= window }

  var uptimes = List<Int>(), time = start
  for (now, call) in calls {
    invariant time.is_kept_by(meter)
    invariant if uptimes.last() is some(last) { meter.last_fired(trigger, last) }

    event = make(edit meter, now, call) catch _ { continue }
    time.note(now, call)
    if event is some(:fired(firing)) and firing.trigger == trigger { uptimes.push(time.uptime) }
  }

  uptimes
}

// Until the kernel itself sends the lesson to the background, it's never told to freeze it, by a
// trigger or by the success of its own call.
pub fn is_told_to_freeze(edit meter: Meter, lesson: GroupId, calls: [(Duration, Call)]) -> Bool {
  claim if (old meter).is_foreground(lesson) { not result }

  for (now, call) in calls {
    invariant if (old meter).is_foreground(lesson) { meter.is_foreground(lesson) }

    if call == :set_role(lesson, :background) { break }
    event = make(edit meter, now, call) catch _ { continue }
    if stops(call, event, lesson) { return true }
  }

  false
}

// Whether a call that succeeded has the kernel stop this group's tasks.
fn stops(call: Call, event: Event?, group: GroupId) -> Bool {
  (call is :freeze(chosen, _) and chosen == group)
    or (event is some(:fired(firing)) and firing.frozen == group)
}

// What a kernel knows from its own calls and the events that it was given, without asking the
// meter.
data Kernel { tasks: List<Task>, roles: List<Role>, is_stopped: List<Bool> }

// A task's newest report, and the uptime that it gave.
data Task { group: GroupId = 0, core: CoreId = 0, state: State = :sleeping, at: Int? = none }

fn Kernel.new(config: Config) -> Kernel {
  Kernel {
    tasks: List.filled(config.tasks, Task {}),
    roles: config.groups,
    is_stopped: List.filled(config.groups.size, false),
  }
}

fn Kernel.is_in(self, task: Task, party: Party) -> Bool {
  @is_stopped.get(Int(task.group)) != true and match party {
    :core(core) => Int(task.core) == core
    :group(group) => Int(task.group) == group
    :foreground => @roles.get(Int(task.group)) is some(:foreground)
  }
}

fn Kernel.has_waiter(self, party: Party, resource: Resource) -> Bool {
  @tasks.any(task => @is_in(task, party) and task.state.waits_for(resource))
}

fn Kernel.has_worker(self, party: Party) -> Bool {
  @tasks.any(task => @is_in(task, party) and task.state is :running)
}

fn Kernel.note(edit self, at: Int, call: Call, event: Event?) {
  if call is :set_role(group, role) { @roles[Int(group)] = role }
  if call is :record(task, group, core, state) and at >= (@tasks[Int(task)].at else at) {
    @tasks[Int(task)] = Task { group, core, state, at }
  }

  if call is :freeze(group, _) { @is_stopped[Int(group)] = true }
  if event is some(:thawed(group)) { @is_stopped[Int(group)] = false }
  if event is some(:fired(firing)) and firing.frozen is some(group) {
    @is_stopped[Int(group)] = true
  }
}

spec fn agree(kernel: Kernel, meter: Meter, config: Config) -> Bool {
  meter.has_sizes_of(config)
    and kernel.tasks.size == config.tasks
    and kernel.roles.size == config.groups.size
    and kernel.is_stopped.size == config.groups.size
    and (every id, task in kernel.tasks {
      meter.has_task(TaskId(id), task.group, task.core, task.state)
        and meter.report_uptime(TaskId(id)) == (task.at else -1_000_000)
    })
    and (every id, role in kernel.roles {
      (role is :foreground) == meter.is_foreground(GroupId(id))
    })
    and every id, is_stopped in kernel.is_stopped {
      is_stopped == (meter.thaw_uptime(GroupId(id)) is not none)
    }
}

proof fn see_the_same_stall(
  kernel: Kernel,
  meter: Meter,
  config: Config,
  party: Party,
  resource: Resource,
) {
  require agree(kernel, meter, config)
  claim meter.is_party_stalled(party, resource, :partial) == kernel.has_waiter(party, resource)
  claim meter.is_party_stalled(party, resource, :total)
    == (kernel.has_waiter(party, resource) and not kernel.has_worker(party))
}

// After each poll, the reading of a core, a group or the foreground is what a stopwatch shows that
// has run since boot whenever one of its tasks was waiting, other than those that the kernel had
// been told to stop. Each task is as its newest report says, whatever order they came in.
pub fn matches_a_stopwatch(
  config: Config,
  party: Party,
  resource: Resource,
  calls: [(Duration, Call)],
) -> Bool {
  require if party is :core(core) { 0 <= core < config.cores }
  require if party is :group(group) { 0 <= group < config.groups.size }
  claim succeeds and result

  var meter = Meter(config), kernel = Kernel(config), time = Time {}, partial = 0, total = 0
  for (now, call) in calls {
    invariant agree(kernel, meter, config) and time.is_kept_by(meter)
    invariant meter.party_stall(party, resource, :partial) == partial
    invariant meter.party_stall(party, resource, :total) == total

    proof see_the_same_stall(kernel, meter, config, party, resource)
    event = make(edit meter, now, call) catch _ { continue }
    before = time.uptime
    time.note(now, call)
    elapsed = time.uptime - before
    if kernel.has_waiter(party, resource) {
      partial += elapsed
      if not kernel.has_worker(party) { total += elapsed }
    }

    kernel.note(time.uptime - (time.latest_clock - now.micros()), call, event)
    if call is not :poll { continue }
    prove meter.party_stall(party, resource, :partial) == partial
    prove meter.party_stall(party, resource, :total) == total
    reading = match party {
      :core(core) => meter.core_stall_time(CoreId(core), resource)
      :group(group) => meter.group_stall_time(GroupId(group), resource)
      :foreground => meter.foreground_stall_time(resource)
    }

    if reading.partial.micros() != partial or reading.total.micros() != total { return false }
  }

  true
}

// A freeze lasts to the latest end that its trigger's freeze_for or the kernel has given it, unless
// the group comes to the foreground. No poll ends it sooner, and polls don't run out of events
// until they have ended it. is_frozen is true for just that long.
pub fn thaws_on_time(config: Config, group: GroupId, calls: [(Duration, Call)]) -> Bool {
  require 0 <= Int(group) < config.groups.size
  claim succeeds and result

  var meter = Meter(config), time = Time {}, due: Int? = none
  for (now, call) in calls {
    invariant meter.has_sizes_of(config)
      and meter.has_triggers_of(config)
      and time.is_kept_by(meter)
      and meter.thaw_uptime(group) == due

    event = make(edit meter, now, call) catch _ { continue }
    time.note(now, call)
    is_due = due is some(at) and at <= time.uptime
    if event == :thawed(group) {
      if not is_due and call != :set_role(group, :foreground) { return false }
      due = none
    } else if event is some(:fired(firing)) and firing.frozen == group {
      if due is not none { return false }
      due = time.uptime + config.triggers[firing.trigger].freeze_for.micros()
    } else if call is :freeze(chosen, length) and chosen == group {
      end = time.uptime + length.micros()
      due = if due is some(at) and at > end { at } else { end }
    } else if call is :poll and event is none and is_due {
      return false
    }

    if meter.is_frozen(group) != (due is not none) { return false }
  }

  true
}

// Counts the times that a kernel stops a running group, and the times that it's told of its thaw.
// However often a freeze is extended, it has one thaw, so no group is resumed twice or left stopped
// once the meter has let it go.
pub fn is_told_of_each_thaw_once(
  config: Config,
  group: GroupId,
  calls: [(Duration, Call)],
) -> Bool {
  require 0 <= Int(group) < config.groups.size
  claim succeeds and result

  var meter = Meter(config), freezes = 0, thaws = 0
  for (now, call) in calls {
    invariant freezes - thaws == if meter.thaw_uptime(group) is none { 0 } else { 1 }

    event = make(edit meter, now, call) catch _ { continue }
    if stops(call, event, group) and freezes == thaws { freezes += 1 }
    if event == :thawed(group) { thaws += 1 }
    if freezes - thaws != Int(meter.is_frozen(group)) { return false }
  }

  true
}

fn make(edit meter: Meter, now: Duration, call: Call) -> Event? {
  match call {
    :record(task, group, core, state) => {
      meter.record(now, task, group, core, state)
      none
    }
    :poll => meter.poll(now)
    :set_role(group, role) => meter.set_role(now, group, role)
    :freeze(group, length) => {
      meter.freeze(now, group, length)
      none
    }
    :jump_clock => {
      meter.jump_clock(now)
      none
    }
  }
}
