// Keeps each task's state, and the counters of the cores that the tasks are on. Its callers check
// ids and times.

import ./core { Core, CoreSample }
import ./states { State }
import ./times { Micros }

// The limits come from the widths of a Task's fields and of the counters.
pub type CoreCount = Int where 1 <= it <= 1 << 16
pub type TaskCount = Int where 0 <= it < 1 << 32

pub data Task { core: u16, state: State }

pub type Ledger { tasks: List<Task>, cores: List<Core> }

pub fn Ledger.new(cores: CoreCount, tasks: TaskCount) -> Ledger {
  Ledger {
    tasks: List.filled(tasks, Task { core: 0, state: :sleeping }),
    cores: List.filled(cores, Core.new()),
  }
}

pub fn Ledger.task_count(self) -> Size { @tasks.size }

pub fn Ledger.core_count(self) -> Size { @cores.size }

// Touches only the core that the task leaves and the one that it joins.
pub fn Ledger.replace_task(edit self, now: Micros, index: Size, task: Task) {
  before = replace(edit @tasks[index], task)
  @add_tasks(now, before, -1)
  @add_tasks(now, task, 1)
}

inline fn Ledger.add_tasks(edit self, now: Micros, like: Task, tasks: Int) {
  edit core = @cores[like.core]
  core.advance(now)
  core.add_tasks(like.state, tasks)
}

// Ends a core's sample and returns it.
pub fn Ledger.take_sample(edit self, now: Micros, core_index: Size) -> CoreSample {
  edit core = @cores[core_index]
  core.advance(now)
  sample = core.sample
  core.clear_sample()
  sample
}
