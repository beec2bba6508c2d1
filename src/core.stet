// One core's counters. Time is added to them only when the core's tasks change or a sample is
// taken, and at most once however many tasks were waiting.

import ./states { Resource, State, resource_count }
import ./times { Lost, Micros, nothing_lost }

// What happened on a core between two samples. It's busy while any of its tasks works or waits.
pub type CoreSample {
  pub readonly busy: Micros = 0,
  lost: [Lost; resource_count] = [nothing_lost; resource_count],
}
  claim every lost in @lost { lost.partial <= @busy }

pub fn CoreSample.lost_to(self, resource: Resource) -> Lost { @lost[Int(resource)] }

pub type Core {
  // How many tasks are doing useful work, and how many are waiting for each resource.
  working: Int = 0,
  waiting: [Int; resource_count] = [0; resource_count],
  // The time up to which the sample has been filled in.
  pub readonly counted_to: Micros = 0,
  pub readonly sample: CoreSample = CoreSample {},
}

pub fn Core.new() -> Core { Core {} }

// Adds tasks in the given state, or removes them if the number is negative. Advance the core
// first, so that the time before the change is counted as it was.
pub fn Core.add_tasks(edit self, state: State, tasks: Int) {
  @working += tasks * Int(state is :running)
  for resource in Resource.all {
    @waiting[Int(resource)] += tasks * Int(state.waits_for(resource))
  }
}

// Counts the time up to now, during which the core's tasks didn't change.
pub fn Core.advance(edit self, now: Micros) {
  require now >= @counted_to

  // However many tasks wait, the time is counted once.
  claim every resource: Resource {
    spec is_stalled = @waiting[Int(resource)] > 0
    spec before = (old @sample).lost_to(resource)
    spec after = @sample.lost_to(resource)
    spec stalled_for = if is_stalled { now - old @counted_to } else { 0 }
    after.partial == before.partial + stalled_for
      and after.total == before.total + if @working == 0 { stalled_for } else { 0 }
  }

  elapsed = now - @counted_to
  @counted_to = now

  // These multiply where they could branch, since a scheduler's next state is hard to predict.
  is_idle = @working == 0
  var is_busy = not is_idle, lost = @sample.lost
  for index in 0..resource_count {
    is_stalled = @waiting[index] > 0
    is_busy |= is_stalled
    lost[index] = Lost.new(
      lost[index].partial + elapsed * Int(is_stalled),
      lost[index].total + elapsed * Int(is_stalled & is_idle),
    )
  }

  @sample = CoreSample { busy: @sample.busy + elapsed * Int(is_busy), lost }
}

// Ends the sample and returns it, and begins the next one.
pub fn Core.take_sample(edit self, now: Micros) -> CoreSample {
  @advance(now)
  replace(edit @sample, CoreSample {})
}
