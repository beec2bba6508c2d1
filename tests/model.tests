// A plain version of the meter, which looks at every task whenever time passes, and remembers every
// poll. It calls none of the package's code.

import stall { Config, Event, Firing, GroupId, Horizon, Resource, Role, State, Subject, Trigger }

pub data Task { group: Int, core: Int, state: State }

// The microseconds of stall on one resource.
pub data Count { partial: Int = 0, total: Int = 0 }

fn Count.add(edit self, other: Count) {
  @partial += other.partial
  @total += other.total
}

// A moving average of each kind of stall, in percent.
pub data Shares { partial: F64 = 0.0, total: F64 = 0.0 }

// Whose stall a reading is of.
pub type Party = machine | foreground | group(Int)

// The figures since boot, at one poll.
data Sample {
  at: Int,
  stalls: Map<(Party, Resource), Count>,
  contributions: Map<(Int, Subject, Resource), Int>,
}

pub type Model {
  pub readonly now: Int = 0,
  // The tasks that have been reported. The others are asleep.
  tasks: Map<Int, Task> = Map(),
  // The time that each of a task's reports gave.
  report_times: Map<Int, List<Int>> = Map(),
  config: Config,
  thaws_at: Map<Int, Int> = Map(),
  fired_at: Map<Int, Int> = Map(),
  samples: List<Sample> = [Sample { at: 0, stalls: Map(), contributions: Map() }],
  by_core: Map<(Int, Resource), Count> = Map(),
  busy_since_poll: Map<Int, Int> = Map(),
  any_busy_since_poll: Int = 0,
  since_poll: Map<(Int, Resource), Count> = Map(),
  // The machine's are up to the last poll, and the others up to now.
  stalls: Map<(Party, Resource), Count> = Map(),
  contributions: Map<(Int, Subject, Resource), Int> = Map(),
  averages: Map<(Party, Resource, Horizon), Shares> = Map(),
}

pub fn Model.new(config: Config) -> Model { Model { config } }

fn is_waiting(state: State, resource: Resource) -> Bool {
  match resource {
    :processor => state is :runnable | :reclaim_preempted
    :memory => state is :reclaiming | :reclaim_preempted | :memory_wait | :swapping_in
    :storage => state is :swapping_in | :storage_wait
  }
}

fn is_in_the_way(task: Task, waiter: Task, resource: Resource) -> Bool {
  is_waiting(waiter.state, resource) and match resource {
    :processor => task.core == waiter.core and task.state is :running | :reclaiming
    :memory | :storage => is_waiting(task.state, resource)
  }
}

pub fn Model.pass(edit self, micros: Int) {
  @now += micros
  unfrozen = @tasks.values().filter(task => not @is_frozen(task.group))
  for group, tasks in unfrozen.group_by(task => task.group) { @time(:group(group), tasks, micros) }
  foreground = unfrozen.filter(task => @config.groups[task.group] is :foreground)
  @time(:foreground, foreground, micros)
  for task in unfrozen.filter(task => @config.groups[task.group] is :background) {
    for resource in Resource.all {
      if foreground.any(waiter => is_in_the_way(task, waiter, resource)) {
        @contributions.get_or_insert((task.group, Subject.foreground, resource), 0) += micros
      }
    }
  }

  if unfrozen.any(task => task.state is not :sleeping) { @any_busy_since_poll += micros }
  for core, tasks in unfrozen.group_by(task => task.core) {
    if tasks.any(task => task.state is not :sleeping) {
      @busy_since_poll.get_or_insert(core, 0) += micros
    }

    for resource in Resource.all {
      if not tasks.any(task => is_waiting(task.state, resource)) { continue }
      edit count = @since_poll.get_or_insert((core, resource), Count {})
      count.partial += micros
      if not tasks.any(task => task.state is :running) { count.total += micros }
      for task in tasks {
        contributes = match resource {
          :processor => task.state is :running | :reclaiming
          :memory | :storage => is_waiting(task.state, resource)
        }

        if contributes {
          @contributions.get_or_insert((task.group, Subject.machine, resource), 0) += micros
        }
      }
    }
  }
}

fn Model.time(edit self, party: Party, tasks: [Task], micros: Int) {
  for resource in Resource.all {
    if not tasks.any(task => is_waiting(task.state, resource)) { continue }
    edit count = @stalls.get_or_insert((party, resource), Count {})
    count.partial += micros
    if not tasks.any(task => task.state is :running) { count.total += micros }
  }
}

fn Model.sample(edit self) {
  elapsed = @now - @samples[@samples.size - 1].at
  for resource in Resource.all {
    var partial = i128(0), total = i128(0)
    for core, _ in @busy_since_poll {
      count = @since_poll.get((core, resource)) else Count {}
      @by_core.get_or_insert((core, resource), Count {}).add(count)
      partial += i128(count.partial) * @any_busy_since_poll
      total += i128(count.total) * @any_busy_since_poll
    }

    busy = max(@busy_since_poll.values().sum(), 1)
    lost = Count { partial: Int(partial / busy), total: Int(total / busy) }
    @stalls.get_or_insert((Party.machine, resource), Count {}).add(lost)
  }

  @busy_since_poll.clear()
  @any_busy_since_poll = 0
  @since_poll.clear()
  if elapsed == 0 { return }
  for (party, resource), count in copy @stalls {
    before = @reading(party, resource)
    lost = Count { partial: count.partial - before.partial, total: count.total - before.total }
    @add_to_averages(party, resource, lost, elapsed)
  }

  @samples.push(Sample { at: @now, stalls: @stalls, contributions: @contributions })
}

fn Model.add_to_averages(edit self, party: Party, resource: Resource, lost: Count, elapsed: Int) {
  for (horizon, span) in [
    (Horizon.ten_seconds, 10e6),
    (:one_minute, 60e6),
    (:five_minutes, 300e6),
  ] {
    kept = (-F64(elapsed) / span).exp()
    weight = 100.0 * (1.0 - kept) / F64(elapsed)
    edit shares = @averages.get_or_insert((party, resource, horizon), Shares {})
    shares.partial = shares.partial * kept + F64(lost.partial) * weight
    shares.total = shares.total * kept + F64(lost.total) * weight
  }
}

// Returns the positions of the samples that a window goes by. It forgets one if those on either
// side are at most a 32nd of its length apart.
fn Model.remembered(self, window: Duration) -> List<Int> {
  var kept: List<Int> = [0]
  for n in 1..@samples.size {
    last_kept = @samples[kept[kept.size - 1]]
    if @samples.get(n + 1) is some(next) and 32 * (next.at - last_kept.at) <= window.micros() {
      continue
    }

    kept.push(n)
  }

  kept
}

// Adds up each sample's growth, in proportion to how much of the sample is within the window.
// There's none if the value is as it was at the last poll before the window.
fn Model.within(self, window: Duration, value: fn(Sample) -> Int) -> Int {
  if @samples.last_where(sample => sample.at <= @now - window.micros()) is some(before_window)
      and value(before_window) == value(@samples[@samples.size - 1]) {
    return 0
  }

  remembered = @remembered(window)
  var sum = 0
  for n in 1..remembered.size {
    before = @samples[remembered[n - 1]]
    after = @samples[remembered[n]]
    overlap = after.at - max(before.at, @now - window.micros())
    if overlap > 0 {
      sum += Int(i128(value(after) - value(before)) * overlap / (after.at - before.at))
    }
  }

  sum
}

fn Model.culprit(self, trigger: Trigger, stalled: Duration) -> Int? {
  var suspects = List<(Int, Int)>()
  for group, role in @config.groups {
    key = (group, trigger.watches, trigger.resource)
    if not @contributions.has(key) { continue }
    amount = @within(trigger.window, sample => sample.contributions.get(key) else 0)
    if role is :background and not @is_frozen(group) { suspects.push((group, amount)) }
  }

  if suspects.sum(((_, amount)) => i128(amount)) * 10 < stalled.micros() { return none }
  (try suspects.min_by(((group, amount)) => (-amount, group))).0
}

// Returns all the events that are due.
pub fn Model.poll(edit self) -> List<Event> {
  @sample()
  var events = List<Event>()
  for group in 0..@config.groups.size {
    if @thaws_at.get(group) is some(at) and at <= @now {
      _ = @thaws_at.swap_remove(group)
      events.push(:thawed(GroupId(group)))
    }
  }

  for index, trigger in copy @config.triggers {
    party: Party = if trigger.watches is :machine { :machine } else { :foreground }
    stalled = 1us * @within(trigger.window, sample => {
      count = sample.stalls.get((party, trigger.resource)) else Count {}
      if trigger.extent is :partial { count.partial } else { count.total }
    })

    is_resting = @fired_at.get(index) is some(at) and (@now - at) * 1us < trigger.window
    if is_resting or stalled < trigger.threshold { continue }
    @fired_at[index] = @now
    frozen = @culprit(trigger, stalled)
    if frozen is some(group) { @thaws_at[group] = @now + trigger.freeze_for.micros() }
    events.push(:fired(Firing { trigger: index, stalled, frozen: frozen.map(n => GroupId(n)) }))
  }

  events
}

pub fn Model.record(edit self, at: Int, id: Int, task: Task) {
  edit times = @report_times.get_or_insert(id, [])
  times.push(at)
  if times.all(other => other <= at) { @tasks[id] = task }
}

pub fn Model.set_role(edit self, group: Int, role: Role) -> Event? {
  @config.groups[group] = role
  if role is :background { return none }
  _ = try @thaws_at.swap_remove(group)
  :thawed(GroupId(group))
}

// Returns whether the call is accepted.
pub fn Model.freeze(edit self, group: Int, micros: Int) -> Bool {
  if micros <= 0 or @config.groups[group] is :foreground { return false }
  @thaws_at[group] = max(@now + micros, @thaws_at.get(group) else 0)
  true
}

pub fn Model.is_frozen(self, group: Int) -> Bool { @thaws_at.has(group) }

pub fn Model.on_core(self, core: Int, resource: Resource) -> Count {
  @by_core.get((core, resource)) else Count {}
}

pub fn Model.reading(self, party: Party, resource: Resource) -> Count {
  @samples[@samples.size - 1].stalls.get((party, resource)) else Count {}
}

pub fn Model.average(self, party: Party, resource: Resource, horizon: Horizon) -> Shares {
  @averages.get((party, resource, horizon)) else Shares {}
}
