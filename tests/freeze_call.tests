// Meter.freeze, by which the kernel freezes a group of its own choosing.

import stall { Meter, Trigger }
import ./classroom {
  events_at_threshold, events_between, fired, laptop, lesson, on_foreground, poll_all, poll_quietly,
  stalled, thousand_years, trigger_on,
}

// The only task that's awake is one of group 1, which waits for storage on core 0.
fn with_one_waiter(take triggers: List<Trigger> = []) -> Meter {
  var meter = laptop(triggers)
  meter.record(0ms, 1, 1, 0, :storage_wait)
  meter
}

test "a group is frozen at once, and thaws at the first poll after its end" {
  var meter = with_one_waiter()
  poll_quietly(edit meter, 100ms, 200ms)
  meter.freeze(250ms, 1, 500ms)
  expect meter.is_frozen(1)
  expect events_between(edit meter, 300ms, 1s) == [(800ms, :thawed(1))]
  expect meter.group_stall_time(1, :storage) == stalled(450ms, 450ms)
  expect meter.core_stall_time(0, :storage) == stalled(450ms, 450ms)
}

test "the kernel can freeze a memory hog that no trigger blames" {
  var meter = laptop([on_foreground(:memory)])
  meter.record(0ms, 0, lesson, 0, :swapping_in)
  meter.record(0ms, 1, 1, 1, :running)
  expect events_at_threshold(edit meter) == [fired(300ms, none)]
  meter.freeze(300ms, 1, 2s)

  again = fired(1s, none)
  expect events_between(edit meter, 300ms, 2300ms)
    == [(1300ms, again), (2300ms, :thawed(1)), (2300ms, again)]
}

test "a trigger passes over the group, and doesn't wait because of it" {
  var meter = with_one_waiter([trigger_on(:storage)])
  meter.record(0ms, 2, 1, 0, :storage_wait)
  meter.record(0ms, 3, 2, 0, :storage_wait)
  poll_quietly(edit meter, 100ms, 200ms)
  meter.freeze(250ms, 1, 1s)
  expect events_between(edit meter, 300ms, 1600ms)
    == [(300ms, fired(300ms, 2)), (1300ms, :thawed(1)), (1600ms, fired(300ms, 1))]
}

test "a trigger's freeze can be made longer, and never shorter" {
  (length, thaws_at) = each((1s, 4300ms), (5s, 6100ms))
  var meter = with_one_waiter([trigger_on(:storage)])
  expect events_between(edit meter, 100ms, 1s) == [(300ms, fired(300ms, 1))]
  meter.freeze(1050ms, 1, length)
  expect events_between(edit meter, 1100ms, thaws_at) == [(thaws_at, :thawed(1))]
}

test "a freeze that's past its end, and that no poll has thawed, goes on without a break" {
  var meter = with_one_waiter()
  meter.freeze(10ms, 1, 110ms)
  poll_quietly(edit meter, 100ms, 100ms)
  meter.freeze(150ms, 1, 200ms)
  expect events_between(edit meter, 200ms, 1s) == [(400ms, :thawed(1))]
  expect meter.group_stall_time(1, :storage) == stalled(610ms, 610ms)
}

test "a late call's length counts from the meter's latest time" {
  var meter = with_one_waiter()
  poll_quietly(edit meter, 100ms, 500ms)
  meter.freeze(350ms, 1, 300ms)
  expect events_between(edit meter, 600ms, 1s) == [(800ms, :thawed(1))]
  expect meter.group_stall_time(1, :storage) == stalled(700ms, 700ms)
}

test "a group can be frozen just while it's in the background, and thaws once if it leaves" {
  var meter = with_one_waiter()
  expect meter.set_role(0ms, lesson, :background) is none
  meter.freeze(10ms, lesson, 500ms)
  meter.freeze(20ms, lesson, 600ms)
  expect meter.set_role(30ms, lesson, :background) is none and meter.is_frozen(lesson)
  expect meter.set_role(40ms, lesson, :foreground) == :thawed(lesson)
  expect meter.freeze(50ms, lesson, 500ms) fails :group_is_foreground(0)
  poll_quietly(edit meter, 100ms, 1s)
}

test "a freeze that begins and ends between two polls lasts until the second" {
  var meter = with_one_waiter()
  meter.freeze(10ms, 1, 1us)
  expect events_between(edit meter, 100ms, 200ms) == [(100ms, :thawed(1))]
  expect meter.group_stall_time(1, :storage) == stalled(110ms, 110ms)
}

test "the longest length doesn't overflow, even at the latest time" {
  var meter = with_one_waiter()
  for now in [0s, thousand_years] {
    meter.freeze(now, 1, Duration.from_seconds(Int.max_value()))
    expect poll_all(edit meter, now).is_empty() and meter.is_frozen(1)
  }
}
