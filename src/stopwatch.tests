fn stopwatch_with(states: [State]) -> Stopwatch {
  var stopwatch = Stopwatch.new()
  for state in states { stopwatch.add_tasks(0, state, 1) }
  stopwatch
}

// Returns the partial and total stall of tasks that stay as they are for 10 µs.
fn lost_with(states: [State], resource: Resource) -> (Int, Int) {
  var stopwatch = stopwatch_with(states)
  lost = stopwatch.take_sample(10).lost_to(resource)
  (lost.partial, lost.total)
}

test "a stall is total only while nothing useful runs" {
  expect lost_with([:storage_wait, :running], :storage) == (10, 0)
  expect lost_with([:storage_wait, :sleeping], :storage) == (10, 10)
  expect lost_with([:runnable, :running], :processor) == (10, 0)
  expect lost_with([:running], each(Resource.all)) == (0, 0)
}

test "reclaiming memory isn't useful work, though it takes the core" {
  expect lost_with([:reclaiming, :runnable], :memory) == (10, 10)
  expect lost_with([:reclaiming, :runnable], :processor) == (10, 10)
  expect lost_with([:reclaiming], :processor) == (0, 0)
}

test "a task can wait for two resources at once" {
  expect lost_with([:swapping_in], each(:memory, :storage)) == (10, 10)
  expect lost_with([:reclaim_preempted, :running], each(:memory, :processor)) == (10, 0)
}

test "overlapping waits are counted once" {
  var stopwatch = stopwatch_with([:storage_wait])
  stopwatch.add_tasks(10, :storage_wait, 1)
  stopwatch.add_tasks(30, :storage_wait, -1)
  stopwatch.add_tasks(40, :storage_wait, -1)
  sample = stopwatch.take_sample(100)
  expect sample.lost_to(:storage).partial == 40
  expect sample.busy == 40
}

test "a wait that spans two samples is split between them" {
  var stopwatch = stopwatch_with([:memory_wait])
  expect stopwatch.take_sample(30).lost_to(:memory).partial == 30
  expect stopwatch.take_sample(35).lost_to(:memory).partial == 5
}
