// A plain version of the meter, which looks at every task in every microsecond. It calls none of
// the package's code.

import stall { Resource, State }

pub data Task { core: Int, state: State }

// The microseconds in which a core was stalled on one resource.
pub data Count { partial: Int = 0, total: Int = 0 }

pub type Model {
  pub readonly now: Int = 0,
  pub tasks: List<Task>,
  cores: Int,
  counts: Map<(Int, Resource), Count> = Map(),
}

pub fn Model.new(cores: Int, tasks: Size) -> Model {
  Model { cores, tasks: List.filled(tasks, Task { core: 0, state: :sleeping }) }
}

fn is_waiting(state: State, resource: Resource) -> Bool {
  match resource {
    :processor => state is :runnable | :reclaim_preempted
    :memory => state is :reclaiming | :reclaim_preempted | :memory_wait | :swapping_in
    :storage => state is :swapping_in | :storage_wait
  }
}

pub fn Model.pass_microsecond(edit self) {
  @now += 1
  for core in 0..@cores {
    tasks = @tasks.filter(task => task.core == core)
    for resource in Resource.all {
      if not tasks.any(task => is_waiting(task.state, resource)) { continue }
      edit count = @counts.get_or_insert((core, resource), Count {})
      count.partial += 1
      if not tasks.any(task => task.state is :running) { count.total += 1 }
    }
  }
}

pub fn Model.core_count(self, core: Int, resource: Resource) -> Count {
  @counts.get((core, resource)) else Count {}
}
