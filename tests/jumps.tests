// A kernel whose clock jumps, because the laptop slept or a call gave a wrong time.

import stall { Meter, Pressure }
import ./classroom {
  events_at_threshold, fired, laptop, lesson, on_foreground, poll_all, poll_quietly, stalled,
  thousand_years,
}

// The lid shuts at 1 s, when two reads are 5 ms old, and group 2 has 400 ms of a freeze left.
fn laptop_as_the_lid_shuts() -> Meter {
  var meter = laptop([on_foreground(:storage)])
  poll_quietly(edit meter, 100ms, 900ms)
  meter.freeze(900ms, 2, 500ms)
  meter.record(995ms, 0, lesson, 0, :storage_wait)
  meter.record(995ms, 1, 1, 0, :storage_wait)
  expect meter.poll(1s) is none
  meter
}

test "no time passes for a wait or a freeze while the lid is shut" {
  var meter = laptop_as_the_lid_shuts()
  meter.jump_clock(3601s)
  expect meter.poll(3601s) is none
  expect meter.group_stall_time(lesson, :storage) == stalled(5ms, 5ms)

  meter.record(3601.005s, 0, lesson, 0, :sleeping)
  meter.record(3601.005s, 1, 1, 0, :sleeping)
  poll_quietly(edit meter, 3601.1s, 3601.3s)
  expect poll_all(edit meter, 3601.4s) == [:thawed(2)]
  expect meter.group_stall_time(lesson, :storage) == stalled(10ms, 10ms)
  poll_quietly(edit meter, 3601.5s, 3606s)
}

test "the averages don't decay while the lid is shut" {
  var meter = laptop(groups: 3)
  meter.record(0s, 0, lesson, 0, :storage_wait)
  poll_quietly(edit meter, 100ms, 1s)
  meter.record(1s, 0, lesson, 0, :sleeping)
  expect meter.pressure(:storage, :ten_seconds) == Pressure { partial: 9.52, total: 9.52 }

  meter.jump_clock(3601s)
  expect meter.poll(3601s) is none
  expect meter.pressure(:storage, :ten_seconds) == Pressure { partial: 9.52, total: 9.52 }
  poll_quietly(edit meter, 3601.1s, 3602s)
  expect meter.pressure(:storage, :ten_seconds) == Pressure { partial: 8.61, total: 8.61 }
}

test "a gap that isn't reported as a jump is a long wait" {
  var meter = laptop_as_the_lid_shuts()
  expect poll_all(edit meter, 3601s) == [:thawed(2), fired(1s, 1)]
  expect meter.group_stall_time(lesson, :storage) == stalled(3600.005s, 3600.005s)
}

test "the kernel can go on at once after a wrong time, which isn't taken back" {
  var meter = laptop([on_foreground(:storage)])
  poll_quietly(edit meter, 100ms, 300ms)
  meter.freeze(300ms, 1, 4s)
  meter.record(1h, 0, lesson, 0, :running)
  expect meter.poll(400ms) fails :clock_went_back

  meter.jump_clock(400ms)
  expect poll_all(edit meter, 400ms) == [:thawed(1)]
  meter.record(450ms, 0, lesson, 0, :storage_wait)
  expect meter.poll(500ms) is none
  expect meter.group_stall_time(lesson, :storage) == stalled(50ms, 50ms)
}

test "a report that's a little ahead hides its task's next one, unless the kernel tells of a jump" {
  (tells_of_a_jump, lost) = each((false, 1s), (true, 550ms))
  var meter = laptop(groups: 3)
  meter.record(0ms, 0, lesson, 0, :storage_wait)
  meter.record(550ms, 0, lesson, 0, :storage_wait)
  if tells_of_a_jump { meter.jump_clock(60ms) }
  meter.record(60ms, 0, lesson, 0, :sleeping)
  poll_quietly(edit meter, 100ms, 1s)
  expect meter.group_stall_time(lesson, :storage) == stalled(lost, lost)
}

test "a trigger's window, and its wait to fire again, carry on across a jump" {
  var meter = laptop([on_foreground(:storage)])
  meter.record(0ms, 0, lesson, 0, :storage_wait)
  expect events_at_threshold(edit meter) == [fired(300ms, none)]
  poll_quietly(edit meter, 400ms, 500ms)
  meter.jump_clock(60s)
  poll_quietly(edit meter, 60s, 60.7s)
  expect poll_all(edit meter, 60.8s) == [fired(1s, none)]
}

test "a late call counts from the jump, even if that's before the uptime began" {
  var meter = laptop()
  expect meter.jump_clock(-1us) fails :clock_out_of_range
  meter.jump_clock(10s)
  expect meter.poll(8_999_999us) fails :clock_went_back
  meter.record(9.5s, 0, lesson, 0, :storage_wait)
  expect meter.poll(10.1s) is none
  expect meter.group_stall_time(lesson, :storage) == stalled(100ms, 100ms)
}

test "a jump to a time that's out of range changes nothing" {
  var meter = laptop()
  meter.record(0s, 0, lesson, 0, :storage_wait)
  expect meter.jump_clock(each(-1us, thousand_years + 1us)) fails :clock_out_of_range
  expect meter.poll(1s) is none
  expect meter.stall_time(:storage) == stalled(1s, 1s)
}

test "after a jump, the time that's given still has to be between boot and the limit" {
  var meter = laptop()
  expect meter.poll(5s) is none
  meter.jump_clock(0s)
  expect meter.poll(-1us) fails :clock_out_of_range
  meter.jump_clock(thousand_years)
  expect meter.poll(thousand_years) is none
  expect meter.poll(thousand_years + 1us) fails :clock_out_of_range
}

test "the uptime stops at the limit too, though the clock can still jump" {
  var meter = laptop()
  meter.record(0s, 0, lesson, 0, :storage_wait)
  expect meter.poll(thousand_years - 1s) is none
  meter.jump_clock(0s)
  expect meter.record(1s + 1us, 0, lesson, 0, :sleeping) fails :clock_out_of_range
  expect meter.poll(1s + 1us) fails :clock_out_of_range
  expect meter.set_role(1s + 1us, 1, :foreground) fails :clock_out_of_range
  expect meter.freeze(1s + 1us, 1, 1s) fails :clock_out_of_range
  expect meter.poll(1s) is none
  expect meter.stall_time(:storage) == stalled(thousand_years, thousand_years)

  meter.jump_clock(thousand_years)
  expect meter.poll(thousand_years) is none
}
