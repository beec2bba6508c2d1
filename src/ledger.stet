// Keeps each task's state, and the counters of the cores and the groups that the tasks are in. Only
// a task's own change reads that task, and everything else works from counts. The callers check
// ids and times.

part proofs/ledger

import ./account { Account, Subject, suspects_among, suspects_in }
import ./busy { BusyTimer }
import ./states { Census, Resource, State, state_count }
import ./stopwatch { Sample, Stopwatch, Waits }
import ./times { Extent, Micros }

// The limits come from the widths of a Task's fields and of the counters.
pub type CoreCount = Int where 1 <= it <= 1 << 16
pub type TaskCount = Int where 0 <= it < 1 << 32
pub const max_groups = 1 << 16

pub data Task { group: u16, core: u16, state: State }

// A frozen group has the uptime at which it's to thaw, and is a background group again after that.
pub type Standing = foreground | background | frozen(Int)

// A set of tasks that has a stall of its own. The claims use it to cover all three kinds at once.
pub type Party = core(Int) | group(Int) | foreground

// These are apart from the tasks so that a method can do half of a change, during which the two
// don't match.
data Counters {
  // These count only the tasks that aren't frozen.
  cores: List<Stopwatch>,
  groups: List<Stopwatch>,
  foreground: Stopwatch = Stopwatch.new(),
  any_core: BusyTimer = BusyTimer.new(),
  // The foreground's tasks on each core, which say when holding that core is in their way. Only
  // their waits are read, so they're never sampled.
  foreground_by_core: List<Stopwatch>,
  accounts: List<Account>,
  // Each core has a row, with an item for each group. These count frozen tasks too, so that they
  // can be put back.
  censuses: List<Census>,
}

pub type Ledger {
  pub readonly tasks: List<Task>,
  pub readonly standings: List<Standing>,
  counters: Counters,
  // What each group had contributed by tallied_at.
  tally: List<Account>,
  pub readonly tallied_at: Micros = 0,
}
  claim @counters.has_groups(@standings.size) and @tally.size == @standings.size
  claim every task in @tasks {
    task.core < @counters.cores.size and task.group < @standings.size
  }

  // The counters always match the tasks, and a stopwatch leaves out the ones that are frozen.
  claim every party: Party {
    every state: State {
      @counters.count(party, state) == count_timed(@tasks, @standings, party, state)
    }
  }

  claim every core in 0..@counters.cores.size {
    every group in 0..@standings.size {
      every state: State {
        @counters.census(core, group, state) == count_in(@tasks, core, group, state)
      }
    }
  }

pub fn Ledger.new(cores: CoreCount, tasks: TaskCount, take standings: List<Standing>) -> Ledger {
  require standings.size > 0
  claim result.standings == standings and result.core_count() == cores
  claim result.tasks.size == tasks and every task in result.tasks { task.is_in(0, 0, :sleeping) }
  claim every party: Party { result.is_clear_at(0, party) }

  asleep = Task { group: 0, core: 0, state: :sleeping }
  var counters = Counters {
    cores: List.filled(cores, Stopwatch.new()),
    groups: List.filled(standings.size, Stopwatch.new()),
    foreground_by_core: List.filled(cores, Stopwatch.new()),
    accounts: List.filled(standings.size, Account.new()),
    censuses: List.filled(cores * standings.size, [u32(0); state_count]),
  }

  counters.add_to_census(asleep, tasks, standings.size)
  counters.add_to_timers(0, asleep, tasks, standings[0])
  tally = List.filled(standings.size, Account.new())
  Ledger { tasks: List.filled(tasks, asleep), standings, counters, tally }
}

pub fn Ledger.task_count(self) -> Size { @tasks.size }

pub fn Ledger.group_count(self) -> Size { @standings.size }

pub fn Ledger.core_count(self) -> Size { @counters.cores.size }

// Touches only the core and the group that the task leaves, the ones that it joins, the foreground
// and the machine's busy timer.
pub fn Ledger.replace_task(edit self, uptime: Micros, index: Size, task: Task) {
  proved require task.core < @core_count() and task.group < @group_count()
  claim @tasks == (old @tasks).with_item_at(index, task)
  claim same_stalls(old @counters, @counters, uptime)

  before = replace(edit @tasks[index], task)
  @counters.add_to_census(before, -1, @standings.size)
  @counters.add_to_timers(uptime, before, -1, @standings[before.group])
  @counters.add_to_census(task, 1, @standings.size)
  @counters.add_to_timers(uptime, task, 1, @standings[task.group])
}

// Takes a group's tasks off the counters for its old standing, and puts them on those for its new
// one.
pub fn Ledger.set_standing(edit self, uptime: Micros, group: Size, standing: Standing) {
  claim @standings == (old @standings).with_item_at(group, standing)
  claim same_stalls(old @counters, @counters, uptime)

  before = replace(edit @standings[group], standing)
  if standing == before { return }
  proof standing_moves_tasks(old self, group, standing)
  @counters.add_group(uptime, group, before, -1)
  @counters.add_group(uptime, group, standing, 1)
}

// Counts a group's tasks on every core if the sign is 1, and stops counting them if it's -1.
fn Counters.add_group(edit self, uptime: Micros, group: Size, standing: Standing, sign: Int) {
  claim same_stalls(old self, self, uptime) and @censuses == old @censuses
  claim every party: Party {
    every state: State {
      @count(party, state)
        == (old self).count(party, state)
          + sign * (old self).timed_of_group(party, group, standing, state, @cores.size)
    }
  }

  for core in 0..@cores.size {
    invariant same_stalls(old self, self, uptime)

    census = @censuses[census_index(core, group, @accounts.size)]
    spec before = self
    for at, state in State.all {
      invariant every party: Party {
        every other: State {
          spec is_done = Int(other) < at and party.times(core, group, standing)
          @count(party, other)
            == before.count(party, other) + if is_done { sign * census[Int(other)] } else { 0 }
        }
      }

      like = Task { group: u16(group), core: u16(core), state }
      tasks = sign * census[Int(state)]
      if tasks != 0 { @add_to_timers(uptime, like, tasks, standing) }
    }
  }
}

// Each of these four ends one timer's sample and returns it. It changes nothing else, so they can
// be called in any order.
pub fn Ledger.take_core_sample(edit self, uptime: Micros, core: Size) -> Sample {
  claim @core_count() == old @core_count() and core < @core_count()
  claim takes_sample(old self, self, uptime, :core(core), result)

  @counters.cores[core].take_sample(uptime)
}

pub fn Ledger.take_group_sample(edit self, uptime: Micros, group: Size) -> Sample {
  claim takes_sample(old self, self, uptime, :group(group), result)

  @counters.groups[group].take_sample(uptime)
}

pub fn Ledger.take_foreground_sample(edit self, uptime: Micros) -> Sample {
  claim takes_sample(old self, self, uptime, :foreground, result)

  @counters.foreground.take_sample(uptime)
}

// This sample is how long any core was busy.
pub fn Ledger.take_busy_sample(edit self, uptime: Micros) -> Micros {
  claim same_stalls(old @counters, @counters, uptime)

  @counters.any_core.take_sample(uptime)
}

// Works out what each group has contributed since boot, which is its account as it would be if all
// its tasks left at this uptime. It changes no counter, and it doesn't matter what has been
// sampled.
pub fn Ledger.tally_contributions(edit self, uptime: Micros) {
  claim identical(self, Ledger { ..old self, tally: @tally, tallied_at: uptime })

  for group, account in @counters.accounts { @tally[group] = account }
  for core in 0..@core_count() {
    core_waits = @counters.core_waits(uptime, core)
    foreground_waits = @counters.foreground_waits(uptime, core)
    for group, standing in @standings {
      if standing is :frozen(_) { continue }
      suspects = suspects_in(@counters.censuses[census_index(core, group, @standings.size)])
      edit account = @tally[group]
      account.credit(:machine, core_waits, suspects)
      if standing is :background { account.credit(:foreground, foreground_waits, suspects) }
    }
  }

  @tallied_at = uptime
}

// Returns the microseconds that a group's tasks had contributed by the last tally.
pub fn Ledger.contribution(self, group: Size, subject: Subject, resource: Resource) -> i128 {
  @tally[group].contribution(subject, resource)
}

fn census_index(core: Size, group: Size, groups: Size) -> Int { core * groups + group }

// Adds tasks to the census of their core and group, frozen or not, or removes them if the number is
// negative.
inline fn Counters.add_to_census(edit self, like: Task, tasks: Int, groups: Size) {
  proved require @has_groups(groups) and like.group < groups
  claim identical(self, Counters { ..old self, censuses: @censuses })
  claim every core in 0..@cores.size {
    every group in 0..groups {
      every state: State {
        @census(core, group, state)
          == (old self).census(core, group, state)
            + if like.is_in(core, group, state) { tasks } else { 0 }
      }
    }
  }

  edit count = @censuses[census_index(like.core, like.group, groups)][Int(like.state)]
  count = u32(Int(count) + tasks)
}

// Adds tasks to everything that times them, unless they're frozen, or removes them if the number is
// negative.
inline fn Counters.add_to_timers(
  edit self,
  uptime: Micros,
  like: Task,
  tasks: Int,
  standing: Standing,
) {
  claim same_stalls(old self, self, uptime) and adds_tasks(old self, self, like, tasks, standing)

  if standing is :frozen(_) { return }
  @cores[like.core].add_tasks(uptime, like.state, tasks)
  @any_core.add_tasks(uptime, like.state, tasks)
  @groups[like.group].add_tasks(uptime, like.state, tasks)
  suspects = suspects_among(like.state, -tasks)
  @accounts[like.group].credit(:machine, @cores[like.core].waited, suspects)
  if standing is :foreground {
    @foreground.add_tasks(uptime, like.state, tasks)
    @foreground_by_core[like.core].add_tasks(uptime, like.state, tasks)
  } else {
    waits = @foreground_waits(uptime, like.core)
    @accounts[like.group].credit(:foreground, waits, suspects)
  }
}

// How long the machine has waited where a core's tasks could be in its way, which is on that core.
// A task that waits for memory or storage makes its own core wait, so it's blamed for all of that.
inline fn Counters.core_waits(self, uptime: Micros, core: Size) -> Waits {
  [
    @cores[core].waited_by(uptime, :processor),
    @cores[core].waited_by(uptime, :memory),
    @cores[core].waited_by(uptime, :storage),
  ]
}

// How long the foreground has waited where a core's tasks could be in its way. That's on the same
// core for the processor, and on any core for the others.
inline fn Counters.foreground_waits(self, uptime: Micros, core: Size) -> Waits {
  [
    @foreground_by_core[core].waited_by(uptime, :processor),
    @foreground.waited_by(uptime, :memory),
    @foreground.waited_by(uptime, :storage),
  ]
}

// The claims above are written in terms of these definitions, which are never compiled.

// Whether a party's stopwatch times a task that's on this core and in this group.
spec fn Party.times(self, core: Int, group: Int, standing: Standing) -> Bool {
  standing is not :frozen(_) and match self {
    :core(its) => core == its
    :group(its) => group == its
    :foreground => standing is :foreground
  }
}

spec fn is_timed(task: Task, standings: [Standing], party: Party) -> Bool {
  standings.get(task.group) is some(standing) and party.times(task.core, task.group, standing)
}

pub spec fn Task.is_in(self, core: Int, group: Int, state: State) -> Bool {
  @core == core and @group == group and @state == state
}

spec fn count_timed(tasks: [Task], standings: [Standing], party: Party, state: State) -> Int {
  tasks.count(task => is_timed(task, standings, party) and task.state == state)
}

spec fn count_in(tasks: [Task], core: Int, group: Int, state: State) -> Int {
  tasks.count(task => task.is_in(core, group, state))
}

spec fn Counters.has_groups(self, groups: Int) -> Bool {
  @groups.size == groups and @accounts.size == groups and @censuses.size == @cores.size * groups
}

spec fn Counters.census(self, core: Int, group: Int, state: State) -> Int {
  census = @censuses.get(core * @accounts.size + group) else return 0
  census[Int(state)]
}

spec fn Counters.stopwatch(self, party: Party) -> Stopwatch? {
  match party {
    :core(core) => @cores.get(core)
    :group(group) => @groups.get(group)
    :foreground => @foreground
  }
}

spec fn Counters.count(self, party: Party, state: State) -> Int {
  counted = @stopwatch(party) else return 0
  counted.tasks_in[Int(state)]
}

spec fn Counters.stall_by(
  self,
  uptime: Int,
  party: Party,
  resource: Resource,
  extent: Extent,
) -> Int {
  counted = @stopwatch(party) else return 0
  counted.stall_by(uptime, resource, extent)
}

// How many of a group's tasks on the first few cores a party would time, given the group's
// standing.
spec fn Counters.timed_of_group(
  self,
  party: Party,
  group: Int,
  standing: Standing,
  state: State,
  cores: Int,
) -> Int {
  if cores <= 0 { return 0 }
  @timed_of_group(party, group, standing, state, cores - 1)
    + if party.times(cores - 1, group, standing) { @census(cores - 1, group, state) } else { 0 }
}

spec fn adds_tasks(
  before: Counters,
  after: Counters,
  like: Task,
  tasks: Int,
  standing: Standing,
) -> Bool {
  every party: Party {
    every state: State {
      spec is_added = party.times(like.core, like.group, standing) and state == like.state
      after.count(party, state) == before.count(party, state) + if is_added { tasks } else { 0 }
    }
  }
}

spec fn same_stalls(before: Counters, after: Counters, uptime: Int) -> Bool {
  after.cores.size == before.cores.size
    and after.groups.size == before.groups.size
    and after.accounts.size == before.accounts.size
    and after.censuses.size == before.censuses.size
    and every party: Party {
      every resource: Resource {
        every extent: Extent {
          after.stall_by(uptime, party, resource, extent)
            == before.stall_by(uptime, party, resource, extent)
        }
      }
    }
}

// Whether all of a party's stall has moved to the sample, and no other stopwatch has changed.
spec fn takes_sample(
  before: Ledger,
  after: Ledger,
  uptime: Int,
  party: Party,
  sample: Sample,
) -> Bool {
  before.counters.stopwatch(party) is some(taken)
    and sample.holds_stalls_of(taken, uptime)
    and after.is_clear_at(uptime, party)
    and every other: Party {
      other == party or after.counters.stopwatch(other) == before.counters.stopwatch(other)
    }
}

// The rule for a stall, in terms of the tasks themselves and not of any counter.
pub spec fn Ledger.is_stalled(self, party: Party, resource: Resource, extent: Extent) -> Bool {
  spec has_waiter = any task in @tasks {
    is_timed(task, @standings, party) and task.state.waits_for(resource)
  }

  spec has_worker = any task in @tasks {
    is_timed(task, @standings, party) and task.state is :running
  }

  has_waiter and (extent is :partial or not has_worker)
}

// The stall that a party's sample will have at a given time, if nothing changes.
pub spec fn Ledger.stall_by(
  self,
  uptime: Int,
  party: Party,
  resource: Resource,
  extent: Extent,
) -> Int {
  @counters.stall_by(uptime, party, resource, extent)
}

pub spec fn Ledger.is_clear_at(self, uptime: Int, party: Party) -> Bool {
  every resource: Resource {
    every extent: Extent { @stall_by(uptime, party, resource, extent) == 0 }
  }
}
