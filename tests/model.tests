// A plain version of the meter, which looks at every task in every microsecond. It calls none of
// the package's code.

import stall { Event, Firing, Resource, State, Trigger }

pub data Task { core: Int, state: State }

// The microseconds in which a core was stalled on one resource.
pub data Count { partial: Int = 0, total: Int = 0 }

fn Count.add(edit self, other: Count) {
  @partial += other.partial
  @total += other.total
}

// The machine's stall since boot, at one poll.
data Sample { at: Int, combined: Map<Resource, Count> }

pub type Model {
  pub readonly now: Int = 0,
  pub tasks: List<Task>,
  cores: Int,
  triggers: List<Trigger>,
  samples: List<Sample> = [Sample { at: 0, combined: Map() }],
  fired_at: Map<Int, Int> = Map(),
  by_core: Map<(Int, Resource), Count> = Map(),
  busy_since_poll: Map<Int, Int> = Map(),
  since_poll: Map<(Int, Resource), Count> = Map(),
  combined: Map<Resource, Count> = Map(),
}

pub fn Model.new(cores: Int, tasks: Size, triggers: [Trigger]) -> Model {
  Model {
    cores,
    triggers: copy triggers,
    tasks: List.filled(tasks, Task { core: 0, state: :sleeping }),
  }
}

fn is_waiting(state: State, resource: Resource) -> Bool {
  match resource {
    :processor => state is :runnable | :reclaim_preempted
    :memory => state is :reclaiming | :reclaim_preempted | :memory_wait | :swapping_in
    :storage => state is :swapping_in | :storage_wait
  }
}

pub fn Model.pass_microsecond(edit self) {
  @now += 1
  for core in 0..@cores {
    tasks = @tasks.filter(task => task.core == core)
    if tasks.any(task => task.state is not :sleeping) { @busy_since_poll.increment(core) }
    for resource in Resource.all {
      if not tasks.any(task => is_waiting(task.state, resource)) { continue }
      edit count = @since_poll.get_or_insert((core, resource), Count {})
      count.partial += 1
      if not tasks.any(task => task.state is :running) { count.total += 1 }
    }
  }
}

fn Model.sample(edit self) {
  for resource in Resource.all {
    var partial = 0, total = 0
    for core, busy in @busy_since_poll {
      count = @since_poll.get((core, resource)) else Count {}
      @by_core.get_or_insert((core, resource), Count {}).add(count)
      partial += count.partial * busy
      total += count.total * busy
    }

    weight = max(@busy_since_poll.values().sum(), 1)
    mean = Count { partial: partial / weight, total: total / weight }
    @combined.get_or_insert(resource, Count {}).add(mean)
  }

  @busy_since_poll.clear()
  @since_poll.clear()
  if @samples.all(sample => sample.at < @now) {
    @samples.push(Sample { at: @now, combined: @combined })
  }
}

// Adds up each sample's growth, in proportion to how much of the sample is within the window.
fn Model.within(self, window: Duration, value: fn(Sample) -> Int) -> Int {
  var sum = 0
  for n in 1..@samples.size {
    (before, after) = (@samples[n - 1], @samples[n])
    overlap = after.at - max(before.at, @now - window.micros())
    if overlap > 0 {
      sum += (value(after) - value(before)) * overlap / (after.at - before.at)
    }
  }

  sum
}

// Returns all the events that are due.
pub fn Model.poll(edit self) -> List<Event> {
  @sample()
  var events = List<Event>()
  for index, trigger in copy @triggers {
    stalled = 1us * @within(trigger.window, sample => {
      count = sample.combined.get(trigger.resource) else Count {}
      if trigger.extent is :partial { count.partial } else { count.total }
    })

    is_resting = @fired_at.get(index) is some(at) and (@now - at) * 1us < trigger.window
    if is_resting or stalled < trigger.threshold { continue }
    @fired_at[index] = @now
    events.push(:fired(Firing { trigger: index, stalled }))
  }

  events
}

pub fn Model.on_core(self, core: Int, resource: Resource) -> Count {
  @by_core.get((core, resource)) else Count {}
}

pub fn Model.on_machine(self, resource: Resource) -> Count { @combined.get(resource) else Count {} }
