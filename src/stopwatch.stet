// Times the stall of a set of tasks, such as those on one core. Time is added to its counters only
// when the tasks change or a sample is taken. Each microsecond goes to the one counter for the
// condition that the set was in, so it's counted once however many tasks were waiting.

import ./states { Census, Resource, State, resource_count, state_count }
import ./times { Extent, Lost, Micros, nothing_lost }

// A bit for each resource that some task is waiting for, and one more for useful work.
const working = 1 << resource_count
const condition_count = 2 * working
type Condition = u8 where it < condition_count

// The condition for each set of states that the tasks can be in.
const conditions: List<Condition> =
  List.filled_by(1 << state_count, present => condition_of(present))

fn condition_of(present: Int) -> Condition {
  var condition = 0
  for state in State.all {
    if not has_bit(present, Int(state)) { continue }
    if state is :running { condition |= working }
    for resource in Resource.all {
      if state.waits_for(resource) { condition |= 1 << Int(resource) }
    }
  }

  u8(condition)
}

fn has_bit(bits: Int, position: Int) -> Bool { ((bits >> position) & 1) == 1 }

// For each resource, how long some task has waited for it since boot.
pub type Waits = [Int; resource_count]

// What happened between two samples. The set is busy while any of its tasks works or waits.
pub data Sample { elapsed: Int, busy: Micros, lost: [Lost; resource_count] }

pub fn Sample.lost_to(self, resource: Resource) -> Lost { @lost[Int(resource)] }

pub type Stopwatch {
  pub readonly tasks_in: Census = [0; state_count],
  // A bit for each state that has any tasks.
  present: u8 = 0,
  // The sample so far covers the time between these two.
  began_at: Micros = 0,
  counted_to: Micros = 0,
  time_in: [Micros; condition_count] = [0; condition_count],
  // These run up to counted_to too, and taking a sample doesn't reset them.
  pub readonly waited: Waits = [0; resource_count],
}
  // Each microsecond of the sample is in exactly one counter.
  claim @time_in.sum() == @counted_to - @began_at
  claim every state: State {
    ((@present >> Int(state)) & 1) == Int(@tasks_in[Int(state)] > 0)
  }

pub fn Stopwatch.new() -> Stopwatch {
  claim every tasks in result.tasks_in { tasks == 0 }
  claim result.is_clear_at(0)

  Stopwatch {}
}

// Adds tasks in the given state from now on, or removes them if the number is negative.
pub inline fn Stopwatch.add_tasks(edit self, uptime: Micros, state: State, tasks: Int) {
  claim @began_at == old @began_at and @counted_to == uptime
  claim every other: State {
    @tasks_in[Int(other)] == (old @tasks_in)[Int(other)] + if other == state { tasks } else { 0 }
  }

  claim same_stalls(old self, self, uptime)

  @advance(uptime)
  count = u32(Int(@tasks_in[Int(state)]) + tasks)
  @tasks_in[Int(state)] = count
  @present = (@present & ~(u8(1) << Int(state))) | (u8(count > 0) << Int(state))
}

// Counts the time since counted_to, during which the tasks didn't change.
inline fn Stopwatch.advance(edit self, uptime: Micros) {
  require uptime >= @counted_to
  claim same_stalls(old self, self, uptime)

  proof condition_is_right(self)
  elapsed = uptime - @counted_to
  condition = conditions[@present]
  @counted_to = uptime
  spec before = @time_in
  @time_in[condition] += elapsed
  prove every resource: Resource {
    every extent: Extent {
      stall_in(@time_in, resource, extent)
        == stall_in(before, resource, extent)
          + if means_stall(condition, resource, extent) { elapsed } else { 0 }
    }
  }

  // This multiplies where it could branch, since a scheduler's next state is hard to predict.
  for resource in 0..resource_count {
    @waited[resource] += elapsed * Int(has_bit(condition, resource))
  }
}

// Returns how long some task has waited for the resource between boot and the uptime.
pub inline fn Stopwatch.waited_by(self, uptime: Micros, resource: Resource) -> Int {
  is_waiting = has_bit(conditions[@present], Int(resource))
  @waited[Int(resource)] + (uptime - @counted_to) * Int(is_waiting)
}

// Ends the sample and returns it, and begins the next one.
pub fn Stopwatch.take_sample(edit self, uptime: Micros) -> Sample {
  claim result.elapsed == uptime - old @began_at
  claim @began_at == uptime and @counted_to == uptime
  claim every lost in result.lost { lost.partial <= result.elapsed }
  claim @tasks_in == old @tasks_in
  claim result.holds_stalls_of(old self, uptime) and @is_clear_at(uptime)

  @advance(uptime)
  time_in = replace(edit @time_in, [0; condition_count])
  var lost = [nothing_lost; resource_count]
  for resource in Resource.all { lost[Int(resource)] = lost_in(time_in, resource) }
  elapsed = uptime - replace(edit @began_at, uptime)
  Sample { elapsed, busy: time_in[1..].sum(time => time), lost }
}

fn lost_in(time_in: [Micros], resource: Resource) -> Lost {
  claim result.partial <= time_in.sum()
  claim every extent: Extent { result.micros(extent) == stall_in(time_in, resource, extent) }

  var partial = 0, total = 0
  for condition, time in time_in {
    if not has_bit(condition, Int(resource)) { continue }
    partial += time
    if (condition & working) == 0 { total += time }
  }

  Lost.new(partial, total)
}

// The claims above are written in terms of these definitions, which are never compiled.

pub spec fn Stopwatch.is_stalled(self, resource: Resource, extent: Extent) -> Bool {
  (any state in State.all { state.waits_for(resource) and @tasks_in[Int(state)] > 0 })
    and (extent is :partial or @tasks_in[Int(State.running)] == 0)
}

// The stall that the sample will have at a given time, if the tasks stay as they are.
pub spec fn Stopwatch.stall_by(self, uptime: Int, resource: Resource, extent: Extent) -> Int {
  stall_in(@time_in, resource, extent)
    + if @is_stalled(resource, extent) { uptime - @counted_to } else { 0 }
}

// Whether a change at the given time leaves the stall up to then as it was.
pub spec fn same_stalls(before: Stopwatch, after: Stopwatch, uptime: Int) -> Bool {
  every resource: Resource {
    every extent: Extent {
      after.stall_by(uptime, resource, extent) == before.stall_by(uptime, resource, extent)
    }
  }
}

pub spec fn Stopwatch.is_clear_at(self, uptime: Int) -> Bool {
  every resource: Resource {
    every extent: Extent { @stall_by(uptime, resource, extent) == 0 }
  }
}

pub spec fn Sample.holds_stalls_of(self, stopwatch: Stopwatch, uptime: Int) -> Bool {
  every resource: Resource {
    every extent: Extent {
      @lost[Int(resource)].micros(extent) == stopwatch.stall_by(uptime, resource, extent)
    }
  }
}

spec fn means_stall(condition: Int, resource: Resource, extent: Extent) -> Bool {
  ((condition >> Int(resource)) & 1) == 1 and (extent is :partial or (condition & working) == 0)
}

spec fn stall_in(time_in: [Micros], resource: Resource, extent: Extent) -> Int {
  range_list(0, time_in.size).sum(condition => {
    if means_stall(condition, resource, extent) { time_in[condition] } else { 0 }
  })
}

// The table's entry for a stopwatch says just what its tasks do.
proof fn condition_is_right(stopwatch: Stopwatch) {
  claim every resource: Resource {
    every extent: Extent {
      means_stall(conditions[stopwatch.present], resource, extent)
        == stopwatch.is_stalled(resource, extent)
    }
  }
}
