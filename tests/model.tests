// A plain version of the meter, which looks at every task in every microsecond, and remembers every
// poll. It calls none of the package's code.

import stall { Config, Event, Firing, GroupId, Resource, Role, State, Trigger }

pub data Task { group: Int, core: Int, state: State }

// The microseconds of stall on one resource.
pub data Count { partial: Int = 0, total: Int = 0 }

fn Count.add(edit self, other: Count) {
  @partial += other.partial
  @total += other.total
}

// The figures since boot, at one poll.
data Sample { at: Int, combined: Map<Resource, Count>, contributions: Map<(Int, Resource), Int> }

pub type Model {
  pub readonly now: Int = 0,
  pub tasks: List<Task>,
  config: Config,
  thaws_at: Map<Int, Int> = Map(),
  fired_at: Map<Int, Int> = Map(),
  samples: List<Sample> = [Sample { at: 0, combined: Map(), contributions: Map() }],
  by_core: Map<(Int, Resource), Count> = Map(),
  busy_since_poll: Map<Int, Int> = Map(),
  since_poll: Map<(Int, Resource), Count> = Map(),
  combined: Map<Resource, Count> = Map(),
  contributions: Map<(Int, Resource), Int> = Map(),
}

pub fn Model.new(config: Config) -> Model {
  Model { config, tasks: List.filled(config.tasks, Task { group: 0, core: 0, state: :sleeping }) }
}

fn is_waiting(state: State, resource: Resource) -> Bool {
  match resource {
    :processor => state is :runnable | :reclaim_preempted
    :memory => state is :reclaiming | :reclaim_preempted | :memory_wait | :swapping_in
    :storage => state is :swapping_in | :storage_wait
  }
}

pub fn Model.pass_microsecond(edit self) {
  @now += 1
  for core in 0..@config.cores {
    tasks = @tasks.filter(task => task.core == core and not @is_frozen(task.group))
    if tasks.any(task => task.state is not :sleeping) { @busy_since_poll.increment(core) }
    for resource in Resource.all {
      if not tasks.any(task => is_waiting(task.state, resource)) { continue }
      edit count = @since_poll.get_or_insert((core, resource), Count {})
      count.partial += 1
      if not tasks.any(task => task.state is :running) { count.total += 1 }
      for task in tasks {
        is_holding = resource is :processor and task.state is :running | :reclaiming
        if is_holding or is_waiting(task.state, resource) {
          @contributions.increment((task.group, resource))
        }
      }
    }
  }
}

fn Model.sample(edit self) {
  for resource in Resource.all {
    var partial = 0, total = 0
    for core, busy in @busy_since_poll {
      count = @since_poll.get((core, resource)) else Count {}
      @by_core.get_or_insert((core, resource), Count {}).add(count)
      partial += count.partial * busy
      total += count.total * busy
    }

    weight = max(@busy_since_poll.values().sum(), 1)
    mean = Count { partial: partial / weight, total: total / weight }
    @combined.get_or_insert(resource, Count {}).add(mean)
  }

  @busy_since_poll.clear()
  @since_poll.clear()
  if @samples.all(sample => sample.at < @now) {
    @samples.push(Sample { at: @now, combined: @combined, contributions: @contributions })
  }
}

// Adds up each sample's growth, in proportion to how much of the sample is within the window.
fn Model.within(self, window: Duration, value: fn(Sample) -> Int) -> Int {
  var sum = 0
  for n in 1..@samples.size {
    (before, after) = (@samples[n - 1], @samples[n])
    overlap = after.at - max(before.at, @now - window.micros())
    if overlap > 0 {
      sum += (value(after) - value(before)) * overlap / (after.at - before.at)
    }
  }

  sum
}

fn Model.culprit(self, trigger: Trigger) -> Int? {
  var suspects = List<(Int, Int)>()
  for group, role in @config.groups {
    amount = @within(trigger.window, sample => {
      sample.contributions.get((group, trigger.resource)) else 0
    })

    if role is :background and not @is_frozen(group) and amount > 0 {
      suspects.push((-amount, group))
    }
  }

  (try suspects.min()).1
}

// Returns all the events that are due.
pub fn Model.poll(edit self) -> List<Event> {
  @sample()
  var events = List<Event>()
  for group in 0..@config.groups.size {
    if @thaws_at.get(group) is some(at) and at <= @now {
      _ = @thaws_at.swap_remove(group)
      events.push(:thawed(GroupId(group)))
    }
  }

  for index, trigger in copy @config.triggers {
    stalled = 1us * @within(trigger.window, sample => {
      count = sample.combined.get(trigger.resource) else Count {}
      if trigger.extent is :partial { count.partial } else { count.total }
    })

    is_resting = @fired_at.get(index) is some(at) and (@now - at) * 1us < trigger.window
    if is_resting or stalled < trigger.threshold { continue }
    @fired_at[index] = @now
    frozen = @culprit(trigger)
    if frozen is some(group) { @thaws_at[group] = @now + trigger.freeze_for.micros() }
    events.push(:fired(Firing { trigger: index, stalled, frozen: frozen.map(n => GroupId(n)) }))
  }

  events
}

pub fn Model.set_role(edit self, group: Int, role: Role) -> Event? {
  @config.groups[group] = role
  if role is :background { return none }
  _ = try @thaws_at.swap_remove(group)
  :thawed(GroupId(group))
}

pub fn Model.is_frozen(self, group: Int) -> Bool { @thaws_at.has(group) }

pub fn Model.on_core(self, core: Int, resource: Resource) -> Count {
  @by_core.get((core, resource)) else Count {}
}

pub fn Model.on_machine(self, resource: Resource) -> Count { @combined.get(resource) else Count {} }
