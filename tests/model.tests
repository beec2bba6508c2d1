// A plain version of the meter, which looks at every task in every microsecond. It calls none of
// the package's code.

import stall { Resource, State }

pub data Task { core: Int, state: State }

// The microseconds in which a core was stalled on one resource.
pub data Count { partial: Int = 0, total: Int = 0 }

fn Count.add(edit self, other: Count) {
  @partial += other.partial
  @total += other.total
}

pub type Model {
  pub readonly now: Int = 0,
  pub tasks: List<Task>,
  cores: Int,
  by_core: Map<(Int, Resource), Count> = Map(),
  busy_since_poll: Map<Int, Int> = Map(),
  since_poll: Map<(Int, Resource), Count> = Map(),
  combined: Map<Resource, Count> = Map(),
}

pub fn Model.new(cores: Int, tasks: Size) -> Model {
  Model { cores, tasks: List.filled(tasks, Task { core: 0, state: :sleeping }) }
}

fn is_waiting(state: State, resource: Resource) -> Bool {
  match resource {
    :processor => state is :runnable | :reclaim_preempted
    :memory => state is :reclaiming | :reclaim_preempted | :memory_wait | :swapping_in
    :storage => state is :swapping_in | :storage_wait
  }
}

pub fn Model.pass_microsecond(edit self) {
  @now += 1
  for core in 0..@cores {
    tasks = @tasks.filter(task => task.core == core)
    if tasks.any(task => task.state is not :sleeping) { @busy_since_poll.increment(core) }
    for resource in Resource.all {
      if not tasks.any(task => is_waiting(task.state, resource)) { continue }
      edit count = @since_poll.get_or_insert((core, resource), Count {})
      count.partial += 1
      if not tasks.any(task => task.state is :running) { count.total += 1 }
    }
  }
}

pub fn Model.sample(edit self) {
  for resource in Resource.all {
    var partial = 0, total = 0
    for core, busy in @busy_since_poll {
      count = @since_poll.get((core, resource)) else Count {}
      @by_core.get_or_insert((core, resource), Count {}).add(count)
      partial += count.partial * busy
      total += count.total * busy
    }

    weight = max(@busy_since_poll.values().sum(), 1)
    mean = Count { partial: partial / weight, total: total / weight }
    @combined.get_or_insert(resource, Count {}).add(mean)
  }

  @busy_since_poll.clear()
  @since_poll.clear()
}

pub fn Model.on_core(self, core: Int, resource: Resource) -> Count {
  @by_core.get((core, resource)) else Count {}
}

pub fn Model.on_machine(self, resource: Resource) -> Count { @combined.get(resource) else Count {} }
