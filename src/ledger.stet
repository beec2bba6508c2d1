// Keeps each task's state, and the counters of the cores and the groups that the tasks are in. Only
// a task's own change reads that task, and everything else works from counts. The callers check
// ids and times.

import ./core { Core, CoreSample }
import ./states { Resource, State, resource_count, state_count }
import ./times { Micros }

// The limits come from the widths of a Task's fields and of the counters.
pub type CoreCount = Int where 1 <= it <= 1 << 16
pub type TaskCount = Int where 0 <= it < 1 << 32
pub const max_groups = 1 << 16

pub data Task { group: u16, core: u16, state: State }

// A frozen group has the time at which it's to thaw, and is a background group again after that.
pub type Standing = foreground | background | frozen(Int)

// How many tasks are in each state.
type Census = [u32; state_count]

// A group's contribution to each resource's stall. A task contributes as much as its core's partial
// stall grows while it's there. So the core's figure is subtracted when the task comes and added
// when it goes, and nothing has to visit the group in between.
type Account = [i128; resource_count]

pub type Ledger {
  tasks: List<Task>,
  // These count only the tasks that aren't frozen.
  cores: List<Core>,
  accounts: List<Account>,
  // Each core has a row, with an item for each group. These count frozen tasks too, so that they
  // can be put back.
  censuses: List<Census>,
  pub readonly standings: List<Standing>,
}

pub fn Ledger.new(cores: CoreCount, tasks: TaskCount, take standings: List<Standing>) -> Ledger {
  var censuses = List.filled(cores * standings.size, [u32(0); state_count])
  censuses[0][Int(State.sleeping)] = u32(tasks)
  Ledger {
    tasks: List.filled(tasks, Task { group: 0, core: 0, state: :sleeping }),
    cores: List.filled(cores, Core.new()),
    accounts: List.filled(standings.size, [i128(0); resource_count]),
    censuses,
    standings,
  }
}

pub fn Ledger.task_count(self) -> Size { @tasks.size }

pub fn Ledger.group_count(self) -> Size { @standings.size }

pub fn Ledger.core_count(self) -> Size { @cores.size }

// Touches only the core and the group that the task leaves, and the ones that it joins.
pub fn Ledger.replace_task(edit self, now: Micros, index: Size, task: Task) {
  before = replace(edit @tasks[index], task)
  @add_tasks(now, before, -1)
  @add_tasks(now, task, 1)
}

inline fn Ledger.add_tasks(edit self, now: Micros, like: Task, tasks: Int) {
  edit count = @censuses[@census_index(like.core, like.group)][Int(like.state)]
  count = u32(Int(count) + tasks)
  if @standings[like.group] is :frozen(_) { return }
  count_tasks(edit @cores[like.core], edit @accounts[like.group], now, like.state, tasks)
}

// Takes a group's tasks off their cores' counters if this freezes it, and puts them back if it
// thaws it.
pub fn Ledger.set_standing(edit self, now: Micros, group: Size, standing: Standing) {
  before = replace(edit @standings[group], standing)
  sign = Int(before is :frozen(_)) - Int(standing is :frozen(_))
  if sign == 0 { return }
  for core in 0..@cores.size {
    census = @censuses[@census_index(core, group)]
    for state in State.all {
      tasks = sign * census[Int(state)]
      count_tasks(edit @cores[core], edit @accounts[group], now, state, tasks)
    }
  }
}

// Ends a core's sample and returns it.
pub fn Ledger.take_sample(edit self, now: Micros, core: Size) -> CoreSample {
  sample = @cores[core].take_sample(now)

  // Each task is credited as if it left now, and came back when the new sample was still at 0.
  for group, standing in @standings {
    if standing is :frozen(_) { continue }
    census = @censuses[@census_index(core, group)]
    for state in State.all {
      credit(edit @accounts[group], sample, state, census[Int(state)])
    }
  }

  sample
}

// Returns the microseconds that a group's tasks have contributed since boot. It's only right when
// every core has just been sampled.
pub fn Ledger.contribution(self, group: Size, resource: Resource) -> i128 {
  @accounts[group][Int(resource)]
}

fn Ledger.census_index(self, core: Size, group: Size) -> Int { core * @standings.size + group }

// Adds tasks to a core's counters and their group's, or removes them if the number is negative.
inline fn count_tasks(
  edit core: Core,
  edit account: Account,
  now: Micros,
  state: State,
  tasks: Int,
) {
  core.advance(now)
  core.add_tasks(state, tasks)
  credit(edit account, core.sample, state, -tasks)
}

inline fn credit(edit account: Account, sample: CoreSample, state: State, tasks: Int) {
  for resource in Resource.all {
    stall = sample.lost_to(resource).partial * Int(state.contributes_to(resource))
    account[Int(resource)] += i128(stall) * tasks
  }
}
