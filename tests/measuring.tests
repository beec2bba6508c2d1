import stall { CoreId, Horizon, Pressure, TaskId }
import ./classroom { laptop, lesson, stalled, thousand_years }

test "overlapping waits are counted once on each core" {
  var meter = laptop()
  meter.record(0ms, 0, lesson, 0, :storage_wait)
  meter.record(10ms, 1, lesson, 0, :storage_wait)
  meter.record(10ms, 2, lesson, 1, :storage_wait)
  meter.record(20ms, 0, lesson, 0, :running)
  meter.record(30ms, 1, lesson, 0, :sleeping)
  expect meter.poll(50ms) is none
  expect meter.core_stall_time(0, :storage) == stalled(30ms, 20ms)
  expect meter.core_stall_time(1, :storage) == stalled(40ms, 40ms)
}

test "a task that moves takes its wait to the other core" {
  var meter = laptop()
  meter.record(0ms, 0, lesson, 0, :runnable)
  meter.record(3ms, 0, lesson, 1, :runnable)
  expect meter.poll(10ms) is none
  expect meter.core_stall_time(0, :processor).partial == 3ms
  expect meter.core_stall_time(1, :processor).partial == 7ms
}

test "a call with a bad id or time is refused, and changes nothing" {
  var meter = laptop(tasks: 4, groups: 1)
  meter.record(1005ms, 0, lesson, 0, :memory_wait)
  expect meter.record(1009ms, 4, lesson, 0, :running) fails :unknown_task(4)
  expect meter.record(1009ms, -1, 0, 0, :running) fails :unknown_task(-1)
  expect meter.record(1009ms, 0, lesson, 2, :running) fails :unknown_core(2)
  expect meter.record(1009ms, 0, 1, 0, :running) fails :unknown_group(1)
  expect meter.core_stall_time(-1, :memory) fails :unknown_core(-1)
  expect meter.record(4ms, 1, lesson, 1, :running) fails :clock_went_back
  expect meter.poll(4ms) fails :clock_went_back
  expect meter.poll(each(-1us, 24h * 400_000)) fails :clock_out_of_range
  expect meter.poll(1006ms) is none
  expect meter.core_stall_time(0, :memory) == stalled(1ms, 1ms)
}

test "an idle core doesn't hide a stalled one" {
  var meter = laptop()
  meter.record(0ms, 0, lesson, 0, :memory_wait)
  expect meter.poll(100ms) is none
  expect meter.stall_time(:memory) == stalled(100ms, 100ms)
}

test "each core is weighted by how long it was busy" {
  var meter = laptop()
  meter.record(0ms, 0, lesson, 0, :memory_wait)
  meter.record(0ms, 1, lesson, 1, :running)
  meter.record(25ms, 1, lesson, 1, :sleeping)
  expect meter.poll(100ms) is none
  expect meter.stall_time(:memory).partial == 80ms
}

test "the most cores can all be stalled for the longest time" {
  cores = 1 << 16
  var meter = laptop([], cores, tasks: cores, groups: 1)
  for n in 0..cores { meter.record(0s, TaskId(n), lesson, CoreId(n), :swapping_in) }
  expect meter.poll(thousand_years) is none
  expect meter.stall_time(:storage) == stalled(thousand_years, thousand_years)
  expect meter.pressure(:storage, :five_minutes) == Pressure { partial: 100, total: 100 }
}

test "an average reaches 1 - 1/e in its horizon, however often it's polled" {
  period = each(1ms, 100ms, 2500ms, 10s)
  var meter = laptop()
  meter.record(0s, 0, lesson, 0, :storage_wait)
  meter.record(0s, 1, lesson, 0, :running)
  for n in 1..=10s / period { expect meter.poll(period * n) is none }
  expect meter.pressure(:storage, :ten_seconds) == Pressure { partial: 63.21, total: 0 }
  expect meter.pressure(:storage, :one_minute).partial == 15.35
  expect meter.pressure(:storage, :five_minutes).partial == 3.28
  expect meter.pressure(:memory, :ten_seconds).partial == 0
}

test "the averages decay while the lid is shut" {
  var meter = laptop()
  meter.record(0s, 0, lesson, 0, :reclaiming)
  meter.record(2h, 0, lesson, 0, :sleeping)
  expect meter.poll(2h) is none
  expect meter.pressure(:memory, :five_minutes) == Pressure { partial: 100, total: 100 }
  expect meter.poll(2h + 5m) is none
  expect meter.pressure(:memory, :ten_seconds).partial == 0
  expect meter.pressure(:memory, :one_minute).partial == 0.67
  expect meter.pressure(:memory, :five_minutes).total == 36.79
}

test "the averages match ones worked out in floats" (samples: List<(u16, u8)>) {
  horizon = each(Horizon.all)
  var meter = laptop(), now = 0s, expected = 0.0
  for (ms, part) in samples {
    elapsed = (Int(ms) + 1) * 1ms
    waits_for = elapsed * part / 255
    meter.record(now, 0, lesson, 0, :memory_wait)
    meter.record(now + waits_for, 0, lesson, 0, :sleeping)
    now += elapsed
    expect meter.poll(now) is none

    span = match horizon {
      :ten_seconds => 10.0
      :one_minute => 60.0
      :five_minutes => 300.0
    }

    kept = (-elapsed.float_seconds() / span).exp()
    percent = 100.0 * waits_for.float_seconds() / elapsed.float_seconds()
    expected = expected * kept + percent * (1.0 - kept)

    // A reading is rounded to the nearest hundredth.
    expect (F64(meter.pressure(:memory, horizon).total) - expected).abs() <= 0.005001
  }
}

test "each of the most cores has a reading of its own" {
  cores = 1 << 16
  var meter = laptop([], cores, tasks: cores, groups: 1)
  for n in 0..cores {
    meter.record(n * 1us, TaskId(n), lesson, CoreId(n), :memory_wait)
  }

  expect meter.poll(1s) is none
  for n in 0..cores {
    expect meter.core_stall_time(CoreId(n), :memory).partial == 1s - n * 1us
  }
}

test "each resource has averages of its own" {
  var meter = laptop()
  meter.record(0s, 0, lesson, 0, :runnable)
  meter.record(0s, 1, lesson, 0, :reclaiming)
  meter.record(2s, 1, lesson, 0, :running)
  meter.record(4s, 0, lesson, 0, :memory_wait)
  meter.record(7s, 0, lesson, 0, :storage_wait)
  meter.record(9s, 1, lesson, 0, :sleeping)
  expect meter.poll(10s) is none

  // Each is 1 - 1/e of the share of those ten seconds.
  expect meter.pressure(:processor, :ten_seconds) == Pressure { partial: 25.28, total: 12.64 }
  expect meter.pressure(:memory, :ten_seconds) == Pressure { partial: 31.61, total: 12.64 }
  expect meter.pressure(:storage, :ten_seconds) == Pressure { partial: 18.96, total: 6.32 }
}

test "every one of the most cores has its part in the machine's stall, however long it was busy" {
  cores = 1 << 16
  unit = each(1us, 24h)
  var meter = laptop([], cores, tasks: cores, groups: 1)
  var waiting = i128(0), busy = i128(0)

  // Core n is idle for n units. For the rest of the time it works if n is odd, or else is stalled.
  for n in 0..cores {
    is_working = n % 2 == 1
    meter.record(
      n * unit,
      TaskId(n),
      lesson,
      CoreId(n),
      if is_working { :running } else { :memory_wait },
    )
    rest = ((cores - n) * unit).micros()
    busy += rest
    if not is_working { waiting += rest }
  }

  expect meter.poll(cores * unit) is none
  lost = Int(waiting * (cores * unit).micros() / busy) * 1us
  expect meter.stall_time(:memory) == stalled(lost, lost)
}

test "an average decays by the whole of a gap, from a microsecond to centuries" {
  gap = (1 << each(0..55)) * 1us
  var meter = laptop()
  meter.record(0s, 0, lesson, 0, :memory_wait)
  expect meter.poll(2h) is none
  meter.record(2h, 0, lesson, 0, :sleeping)
  expect meter.poll(2h + gap) is none
  expected = 100.0 * (-gap.float_seconds() / 300.0).exp()
  expect (F64(meter.pressure(:memory, :five_minutes).total) - expected).abs() <= 0.005001
}
