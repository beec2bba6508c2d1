// Measures the time that a kernel's tasks lose waiting for the processor, memory and storage, and
// freezes background work when too much is being lost.

pub module

// This file is the interface. These parts have the terms that its claims use, the steps of a poll,
// and the two times.
part src/meter/definitions, src/meter/polling, src/meter/timeline

import ./src/account
import ./src/average { Average }
import ./src/busy
import ./src/gauge { Gauge }
import ./src/ledger { Ledger, Party, Standing, Task }
import ./src/states
import ./src/stopwatch
import ./src/times { Lost, Micros }
import ./src/watch { Watch }

pub type TaskCount = ledger.TaskCount
pub type CoreCount = ledger.CoreCount
pub type Resource = states.Resource
pub type State = states.State
pub type Horizon = average.Horizon
pub type Percent = average.Percent
pub type Trigger = watch.Trigger
pub type Subject = account.Subject
pub type Extent = times.Extent

// The kernel numbers its tasks and its cores from 0, and may reuse the number of a task that has
// exited. A group's number is its position in the Config's list.
pub type TaskId = distinct Int
pub type GroupId = distinct Int
pub type CoreId = distinct Int

// Only background groups are ever frozen, so make the lesson foreground, and all that it depends
// on.
pub type Role = foreground | background

pub data Config {
  cores: CoreCount,
  // The most tasks that can exist at once.
  tasks: TaskCount,
  groups: List<Role>,
  triggers: List<Trigger> = [],
} where 1 <= groups.size <= ledger.max_groups

// The trigger is a position in the Config's list, and stalled is the stall within its window. No
// group is frozen if those that could be contributed less than a tenth of that between them.
pub data Firing { trigger: Size, stalled: Duration, frozen: GroupId? }

// The meter treats a group as frozen or thawed from the call that returns the event. It's up to the
// kernel to stop and resume the group's tasks, including any that start in it or move to it while
// it's frozen. A freeze that the kernel asks for has no event, but its thaw does.
pub type Event = fired(Firing) | thawed(GroupId)

// A call that fails changes nothing.
pub type Problem =
  | unknown_task(TaskId)
  | unknown_group(GroupId)
  | unknown_core(CoreId)
  | clock_went_back
  | clock_out_of_range
  | length_not_positive
  | group_is_foreground(GroupId)

Problem is Shown {
  fn text(self) -> Text {
    match self {
      :unknown_task(task) => "there's no task {task}"
      :unknown_group(group) => "there's no group {group}"
      :unknown_core(core) => "there's no core {core}"
      :clock_went_back => "the time is over a second before the latest that the meter has accepted"
      :clock_out_of_range => "the time is before boot, or takes the meter past a thousand years"
      :length_not_positive => "a freeze has to be longer than zero"
      :group_is_foreground(group) => "group {group} is in the foreground, so it can't be frozen"
    }
  }
}

// A stall is partial while some task waits, and is also total while no task does useful work.
pub data StallTime { partial: Duration, total: Duration }

// The same two measures, as shares of the time that passed.
pub data Pressure { partial: Percent, total: Percent }

pub type Meter {
  // The two times, which are the kernel's clock and the meter's own uptime. The fields whose names
  // end in _at are uptimes.
  timeline: Timeline = Timeline {},
  sampled_at: Micros = 0,
  ledger: Ledger,
  // For each task, the uptime that its newest report gave. A late one's is before it took effect,
  // and can be negative after a jump.
  reported_at: List<Int>,
  // One for each resource.
  gauges: List<Gauge>,
  watches: List<Watch>,
}
  // The uptime never goes back, and only jump_clock changes how the clock is converted to it.
  claim every pub method { @uptime() >= (old self).uptime() }
  claim every pub method except [jump_clock] { @timeline.offset == old @timeline.offset }

  // For every core, every group and the foreground, each call adds the time since the last one to a
  // stall just if the tasks were stalled then. So a wait is counted once however many overlap it,
  // and a frozen task's isn't.
  claim every pub method { counts_stalls(old self, self) }

  // Only poll changes the readings, and only record changes the tasks.
  claim every pub method except [poll] { identical(@gauges, old @gauges) }
  claim every pub method except [record] {
    @ledger.tasks == old @ledger.tasks and @reported_at == old @reported_at
  }

  // A report that isn't late is never older than another.
  claim @reported_at.size == @ledger.tasks.size and every at in @reported_at { at <= @uptime() }

  claim @gauges.size == states.resource_count
  claim every each in @gauges {
    each.lost_by_core.size == @ledger.core_count() and each.groups.size == @ledger.group_count()
  }

  // Each trigger has seen the last poll.
  claim every watched in @watches {
    watched.group_count() == @ledger.standings.size
      and @gauges.get(Int(watched.trigger.resource)) is some(readings)
      and watched.has_seen(@sampled_at, readings.lost_by(watched.trigger.watches))
  }

  // A second poll at the same time has nothing to add.
  claim @sampled_at <= @uptime()
  claim if @sampled_at == @uptime() {
    every party: Party { @ledger.is_clear_at(@uptime(), party) }
  }

  // Only set_role takes a group out of the foreground, and no group there is frozen.
  claim every pub method except [set_role] {
    every group: GroupId {
      if (old self).is_foreground(group) { @is_foreground(group) }
    }
  }

  // Only poll fires triggers.
  claim every pub method except [poll] { identical(@watches, old @watches) }

// Every task begins asleep. This is the only call that allocates.
pub fn Meter.new(config: Config) -> Meter {
  claim every index, role in config.groups {
    result.is_foreground(GroupId(index)) == (role is :foreground)
  }

  claim result.watches.map(watched => watched.trigger) == config.triggers
  claim every watched in result.watches { watched.is_new() }
  claim result.uptime() == 0 and result.latest_clock() == 0 and result.sampled_at == 0
  claim result.ledger.core_count() == config.cores
  claim every party: Party {
    every resource: Resource {
      every extent: Extent { result.party_stall(party, resource, extent) == 0 }
    }
  }

  claim result.ledger.tasks.size == config.tasks
  claim every task in result.ledger.tasks { task.is_in(0, 0, :sleeping) }
  claim every at in result.reported_at { at == -1_000_000 }
  claim result.ledger.standings == config.groups.map(role => standing_of(role))

  Meter {
    ledger: Ledger.new(config.cores, config.tasks, config.groups.map(role => standing_of(role))),
    // No call can give an earlier uptime than this, so a task's first report always counts.
    reported_at: List.filled(config.tasks, -max_lateness.micros()),
    gauges: Resource.all.map(_ => Gauge.new(config.cores, config.groups.size)),
    watches: config.triggers.map(trigger => Watch.new(trigger, config.groups.size)),
  }
}

// Records where a task is and what it's doing from now on. As in every call, now is the time since
// boot by the kernel's clock. A report that's older than the same task's newest succeeds, and
// changes nothing.
pub fn Meter.record(
  edit self,
  now: Duration,
  task: TaskId,
  group: GroupId,
  core: CoreId,
  state: State,
) fails Problem {
  claim never allocates
  claim succeeds
    == ((old self).accepts_clock(now)
      and 0 <= Int(task) < old @ledger.tasks.size
      and 0 <= Int(group) < old @ledger.group_count()
      and 0 <= Int(core) < old @ledger.core_count())

  spec is_overtaken = (old self).has_report_after(task, now)
  claim if fails or is_overtaken { identical(self, old self) }

  // Otherwise the task is just as it was reported, and no other task or group has changed.
  claim if succeeds and not is_overtaken {
    @uptime() == (old self).uptime_of_call(now)
      and @has_task(task, group, core, state)
      and @ledger.tasks == (old @ledger.tasks).with_item_at(Int(task), @ledger.tasks[Int(task)])
      and @reported_at
        == (old @reported_at).with_item_at(Int(task), now.micros() - @timeline.offset)
      and @ledger.standings == old @ledger.standings
  }

  // It updates the counters that the task leaves and the ones that it joins, and no more. Each
  // time, that's a stopwatch for the core, one for the group, two for the foreground, and the
  // machine's busy timer.
  claim ledger.Counters.add_to_timers.calls.size <= 2
  claim stopwatch.Stopwatch.add_tasks.calls.size <= 8
  claim busy.BusyTimer.add_tasks.calls.size <= 2

  if not 0 <= Int(task) < @ledger.task_count() { fail Problem.unknown_task(task) }
  @check_group(group)
  @check_core(core)
  uptime = @advance_uptime(now)
  given = @timeline.uptime_at(now)
  if given < @reported_at[Int(task)] { return }
  @reported_at[Int(task)] = given
  @ledger.replace_task(uptime, Int(task), Task { group: u16(group), core: u16(core), state })
}

// Brings the readings up to date, and returns the next event that's due. Call it from a timer, and
// again until it returns none.
pub fn Meter.poll(edit self, now: Duration) -> Event? fails Problem {
  claim never allocates
  claim succeeds == (old self).accepts_clock(now)
  claim if fails { identical(self, old self) }

  // The readings have all the stall up to now.
  claim if succeeds {
    @uptime() == (old self).uptime_of_call(now) and @sampled_at == @uptime()
  }

  // Groups are frozen and thawed just as the event says, and none stays frozen past its time.
  claim if succeeds {
    does_as_told(old @ledger.standings, @ledger.standings, @uptime(), result)
  }

  // Triggers fire just when they're due, and each freezes the group that it blames most.
  claim if succeeds { fires_when_due(old @ledger.standings, self, result) }

  // A trigger fires only when a whole window has passed since it last did, and its windows
  // keep their history.
  claim @watches.size == old @watches.size
  claim if succeeds {
    every index in 0..@watches.size {
      spec has_fired = result is some(:fired(firing)) and firing.trigger == index
      watch.keeps_pace((old @watches)[index], @watches[index], @uptime(), has_fired)
        and @watches[index].follows((old @watches)[index])
    }
  }

  claim if succeeds and result is some(:fired(firing)) { firing.trigger < @watches.size }

  uptime = @advance_uptime(now)
  if uptime > @sampled_at { @take_samples() }
  if @thaw_next() is some(group) { return :thawed(group) }
  :fired(try @fire_next())
}

// Changes a group's role, as when the student switches to another program. If that thaws the group,
// it returns the event.
pub fn Meter.set_role(edit self, now: Duration, group: GroupId, role: Role) -> Event?
    fails Problem {
  claim never allocates
  claim succeeds == ((old self).accepts_clock(now) and 0 <= Int(group) < old @ledger.group_count())
  claim if fails { identical(self, old self) }
  claim if succeeds {
    only_changes(old @ledger.standings, @ledger.standings, Int(group))
      and @is_foreground(group) == (role is :foreground)
      and @uptime() == (old self).uptime_of_call(now)
  }

  // It never begins a freeze or changes a freeze's time, and it reports each one that it ends.
  claim if succeeds {
    spec before = (old @ledger.standings)[Int(group)]
    spec thaws = before is :frozen(_) and role is :foreground
    (if thaws { result == :thawed(group) } else { result is none })
      and if role is :background {
        @ledger.standings[Int(group)] == if before is :frozen(_) { before } else { :background }
      }
  }

  was_frozen = @is_frozen(group)
  uptime = @advance_uptime(now)
  if was_frozen and role is :background { return none }
  @ledger.set_standing(uptime, Int(group), standing_of(role))
  if was_frozen { :thawed(group) } else { none }
}

// Freezes a background group of the kernel's own choosing, whatever it has contributed. Stop the
// group's tasks if this succeeds, and resume them at the event of its thaw. If it's already frozen,
// that's still one freeze, which goes on to the later of the two ends.
pub fn Meter.freeze(edit self, now: Duration, group: GroupId, length: Duration) fails Problem {
  claim never allocates
  claim succeeds
    == ((old self).accepts_clock(now)
      and 0 <= Int(group) < old @ledger.group_count()
      and length > 0s
      and not (old self).is_foreground(group))
  claim if fails { identical(self, old self) }
  claim if succeeds {
    spec end = @uptime() + length.micros()
    @uptime() == (old self).uptime_of_call(now)
      and only_changes(old @ledger.standings, @ledger.standings, Int(group))
      and @thaw_uptime(group) == max(end, (old self).thaw_uptime(group) else end)
  }

  // It never ends or shortens any group's freeze.
  claim every other: GroupId {
    if (old self).thaw_uptime(other) is some(before) {
      @thaw_uptime(other) is some(after) and after >= before
    }
  }

  @check_group(group)
  if length <= 0s { fail Problem.length_not_positive }
  standing = @ledger.standings[Int(group)]
  if standing is :foreground { fail Problem.group_is_foreground(group) }
  uptime = @advance_uptime(now)
  asked = uptime + length.micros()
  until = if standing is :frozen(current) { max(current, asked) } else { asked }
  @ledger.set_standing(uptime, Int(group), :frozen(until))
}

// Says that the kernel's clock has jumped, as when the laptop wakes or a call gave a wrong time.
// The given time, earlier or later, now stands for the meter's uptime. No time passes, and none
// that was already accepted is taken back.
pub fn Meter.jump_clock(edit self, now: Duration) fails Problem {
  claim never allocates
  claim succeeds == (0s <= now <= time_limit)
  claim if fails { identical(self, old self) }
  claim if succeeds {
    @latest_clock() == now.micros() and @differs_only_in_clock(old self)
  }

  @timeline.jump_clock(now)
}

// Returns the time that the machine had lost by the last poll. Each poll adds the time in which any
// core was busy since the one before, times the share of the cores' busy time that was stalled.
pub fn Meter.stall_time(self, resource: Resource) -> StallTime {
  claim 0s <= result.total <= result.partial
  claim @is_watched(:machine, resource, result)

  stall_time_of(@gauges[Int(resource)].machine.lost)
}

// Returns the time that one core had lost by the last poll.
pub fn Meter.core_stall_time(self, core: CoreId, resource: Resource) -> StallTime fails Problem {
  claim succeeds == (0 <= Int(core) < @ledger.core_count())
  claim if succeeds { 0s <= result.total <= result.partial }
  claim if succeeds { @is_reading(:core(Int(core)), resource, result) }

  @check_core(core)
  stall_time_of(@gauges[Int(resource)].lost_by_core[Int(core)])
}

// Returns a moving average of the machine's stall, as of the last poll.
pub fn Meter.pressure(self, resource: Resource, horizon: Horizon) -> Pressure {
  claim 0 <= result.total <= result.partial <= 100

  pressure_of(@gauges[Int(resource)].machine.average(horizon))
}

// Returns the time that a group had lost by the last poll. Each moment counts once, whichever cores
// the group's tasks were on, and whatever other groups were doing.
pub fn Meter.group_stall_time(self, group: GroupId, resource: Resource) -> StallTime fails Problem {
  claim succeeds == (0 <= Int(group) < @ledger.group_count())
  claim if succeeds { 0s <= result.total <= result.partial }
  claim if succeeds { @is_reading(:group(Int(group)), resource, result) }

  @check_group(group)
  stall_time_of(@gauges[Int(resource)].groups[Int(group)].lost)
}

// Returns a moving average of a group's stall, as of the last poll.
pub fn Meter.group_pressure(self, group: GroupId, resource: Resource, horizon: Horizon) -> Pressure
    fails Problem {
  claim succeeds == (0 <= Int(group) < @ledger.group_count())
  claim if succeeds { 0 <= result.total <= result.partial <= 100 }

  @check_group(group)
  pressure_of(@gauges[Int(resource)].groups[Int(group)].average(horizon))
}

// Returns the time that the foreground had lost by the last poll. The foreground is the tasks of
// all the groups that have that role at each moment, taken as one group.
pub fn Meter.foreground_stall_time(self, resource: Resource) -> StallTime {
  claim 0s <= result.total <= result.partial
  claim @is_reading(:foreground, resource, result) and @is_watched(:foreground, resource, result)

  stall_time_of(@gauges[Int(resource)].foreground.lost)
}

// Returns a moving average of the foreground's stall, as of the last poll.
pub fn Meter.foreground_pressure(self, resource: Resource, horizon: Horizon) -> Pressure {
  claim 0 <= result.total <= result.partial <= 100

  pressure_of(@gauges[Int(resource)].foreground.average(horizon))
}

pub fn Meter.is_frozen(self, group: GroupId) -> Bool fails Problem {
  claim succeeds == (0 <= Int(group) < @ledger.group_count())
  claim if succeeds { result == (@thaw_uptime(group) is not none) }
  claim if @is_foreground(group) { succeeds and not result }

  @check_group(group)
  @ledger.standings[Int(group)] is :frozen(_)
}

fn Meter.check_group(self, group: GroupId) {
  if not 0 <= Int(group) < @ledger.group_count() { fail Problem.unknown_group(group) }
}

fn Meter.check_core(self, core: CoreId) {
  if not 0 <= Int(core) < @ledger.core_count() { fail Problem.unknown_core(core) }
}

fn standing_of(role: Role) -> Standing {
  match role {
    :foreground => :foreground
    :background => :background
  }
}

fn stall_time_of(lost: Lost) -> StallTime {
  StallTime { partial: lost.partial * 1us, total: lost.total * 1us }
}

fn pressure_of(recent: Average) -> Pressure {
  Pressure { partial: recent.partial_percent(), total: recent.total_percent() }
}
