// What a task can be doing, and which resources it's then waiting for.

pub type Resource = processor | memory | storage

pub const resource_count = 3
pub const state_count = 8

// A task that hasn't started or has exited is sleeping. One that's reclaiming has a core, but is
// using it to free memory, which isn't useful work.
pub table State     | waits: [Bool; resource_count] {
  //                 processor, memory, storage
  sleeping          | [false, false, false]
  running           | [false, false, false]
  runnable          | [true, false, false]
  reclaiming        | [false, true, false]
  reclaim_preempted | [true, true, false]
  memory_wait       | [false, true, false]
  swapping_in       | [false, true, true]
  storage_wait      | [false, false, true]
}

// How many tasks are in each state.
pub type Census = [u32; state_count]

pub fn State.waits_for(self, resource: Resource) -> Bool {
  // The claims about stalls rest on this function, so it's held to README.md's table.
  claim result == match resource {
    :processor => self is :runnable | :reclaim_preempted
    :memory => self is :reclaiming | :reclaim_preempted | :memory_wait | :swapping_in
    :storage => self is :swapping_in | :storage_wait
  }

  @waits[Int(resource)]
}

pub fn State.holds_core(self) -> Bool { self is :running | :reclaiming }

// Whether a task in this state can be in the way of another that waits for the resource. The states
// show who has the processor, so there's no need to blame those who wait for it.
pub fn State.is_blamed_for(self, resource: Resource) -> Bool {
  if resource is :processor { @holds_core() } else { @waits_for(resource) }
}
