// Keeps each task's state, and the counters of the cores and the groups that the tasks are in. Only
// a task's own change reads that task, and everything else works from counts. The callers check
// ids and times.

import ./core { Clocks, Core, CoreSample }
import ./states { Resource, State, state_count }
import ./times { Micros }

// The limits come from the widths of a Task's fields and of the counters.
pub type CoreCount = Int where 1 <= it <= 1 << 16
pub type TaskCount = Int where 0 <= it < 1 << 32
pub const max_groups = 1 << 16

pub data Task { group: u16, core: u16, state: State }

// A frozen group has the time at which it's to thaw, and is a background group again after that.
pub type Standing = foreground | background | frozen(Int)

// How many tasks are in each state.
type Census = [u32; state_count]

// The time that a group's tasks have spent in each state, and holding a core that another task was
// waiting for. A core's clocks are subtracted when a task comes and added when it goes, so nothing
// has to visit the group in between.
data Account { time_in: [i128; state_count] = [0; state_count], in_the_way: i128 = 0 }

pub type Ledger {
  tasks: List<Task>,
  // These count only the tasks that aren't frozen.
  cores: List<Core>,
  accounts: List<Account>,
  // Each core has a row, with an item for each group. These count frozen tasks too, so that they
  // can be put back.
  censuses: List<Census>,
  pub readonly standings: List<Standing>,
}

pub fn Ledger.new(cores: CoreCount, tasks: TaskCount, take standings: List<Standing>) -> Ledger {
  asleep = Task { group: 0, core: 0, state: :sleeping }
  var ledger = Ledger {
    tasks: List.filled(tasks, asleep),
    cores: List.filled(cores, Core.new()),
    accounts: List.filled(standings.size, Account {}),
    censuses: List.filled(cores * standings.size, [u32(0); state_count]),
    standings,
  }

  ledger.add_tasks(0, asleep, tasks)
  ledger
}

pub fn Ledger.task_count(self) -> Size { @tasks.size }

pub fn Ledger.group_count(self) -> Size { @standings.size }

pub fn Ledger.core_count(self) -> Size { @cores.size }

// Touches only the core and the group that the task leaves, and the ones that it joins.
pub fn Ledger.replace_task(edit self, now: Micros, index: Size, task: Task) {
  before = replace(edit @tasks[index], task)
  @add_tasks(now, before, -1)
  @add_tasks(now, task, 1)
}

inline fn Ledger.add_tasks(edit self, now: Micros, like: Task, tasks: Int) {
  edit count = @censuses[@census_index(like.core, like.group)][Int(like.state)]
  count = u32(Int(count) + tasks)
  if @standings[like.group] is :frozen(_) { return }
  count_tasks(edit @cores[like.core], edit @accounts[like.group], now, like.state, tasks)
}

// Takes a group's tasks off their cores' counters if this freezes it, and puts them back if it
// thaws it.
pub fn Ledger.set_standing(edit self, now: Micros, group: Size, standing: Standing) {
  before = replace(edit @standings[group], standing)
  sign = Int(before is :frozen(_)) - Int(standing is :frozen(_))
  if sign == 0 { return }
  for core in 0..@cores.size {
    census = @censuses[@census_index(core, group)]
    for state in State.all {
      tasks = sign * census[Int(state)]
      count_tasks(edit @cores[core], edit @accounts[group], now, state, tasks)
    }
  }
}

// Ends a core's sample and returns it.
pub fn Ledger.take_sample(edit self, now: Micros, core: Size) -> CoreSample {
  sample = @cores[core].take_sample(now)

  // Each task is credited as if it left now, and came back when the new sample was still at 0.
  for group, standing in @standings {
    if standing is :frozen(_) { continue }
    census = @censuses[@census_index(core, group)]
    for state in State.all {
      @accounts[group].credit(sample.clocks, state, census[Int(state)])
    }
  }

  sample
}

// Returns the microseconds that a group's tasks have contributed since boot. It's only right when
// every core has just been sampled.
pub fn Ledger.contribution(self, group: Size, resource: Resource) -> i128 {
  account = @accounts[group]

  // The processor is the one resource that a task can keep from others without waiting itself.
  var sum = if resource is :processor { account.in_the_way } else { i128(0) }
  for state in State.all {
    if state.waits_for(resource) { sum += account.time_in[Int(state)] }
  }

  sum
}

fn Ledger.census_index(self, core: Size, group: Size) -> Int { core * @standings.size + group }

// Adds tasks to a core's counters and their group's, or removes them if the number is negative.
inline fn count_tasks(
  edit core: Core,
  edit account: Account,
  now: Micros,
  state: State,
  tasks: Int,
) {
  core.add_tasks(now, state, tasks)
  account.credit(core.clocks, state, -tasks)
}

inline fn Account.credit(edit self, clocks: Clocks, state: State, tasks: Int) {
  @time_in[Int(state)] += i128(clocks.elapsed) * tasks
  @in_the_way += i128(clocks.contended * Int(state.holds_core())) * tasks
}
