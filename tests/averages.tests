// The moving averages.

import stall { Horizon, Pressure }
import ./classroom { laptop, lesson }

test "an average reaches 1 - 1/e in its horizon, however often it's polled" {
  period = each(1ms, 100ms, 2500ms, 10s)
  var meter = laptop()
  meter.record(0s, 0, lesson, 0, :storage_wait)
  meter.record(0s, 1, lesson, 0, :running)
  for n in 1..=10s / period { expect meter.poll(period * n) is none }
  expect meter.pressure(:storage, :ten_seconds) == Pressure { partial: 63.21, total: 0 }
  expect meter.pressure(:storage, :one_minute).partial == 15.35
  expect meter.pressure(:storage, :five_minutes).partial == 3.28
  expect meter.pressure(:memory, :ten_seconds).partial == 0
}

test "the averages decay over a long gap between polls" {
  var meter = laptop()
  meter.record(0s, 0, lesson, 0, :reclaiming)
  meter.record(2h, 0, lesson, 0, :sleeping)
  expect meter.poll(2h) is none
  expect meter.pressure(:memory, :five_minutes) == Pressure { partial: 100, total: 100 }
  expect meter.poll(2h + 5m) is none
  expect meter.pressure(:memory, :ten_seconds).partial == 0
  expect meter.pressure(:memory, :one_minute).partial == 0.67
  expect meter.pressure(:memory, :five_minutes).total == 36.79
}

test "the averages match ones worked out in floats" (samples: List<(u16, u8)>) {
  horizon = each(Horizon.all)
  var meter = laptop(), now = 0s, expected = 0.0
  for (ms, part) in samples {
    elapsed = (Int(ms) + 1) * 1ms
    waits_for = elapsed * part / 255
    meter.record(now, 0, lesson, 0, :memory_wait)
    meter.record(now + waits_for, 0, lesson, 0, :sleeping)
    now += elapsed
    expect meter.poll(now) is none

    span = match horizon {
      :ten_seconds => 10.0
      :one_minute => 60.0
      :five_minutes => 300.0
    }

    kept = (-elapsed.float_seconds() / span).exp()
    percent = 100.0 * waits_for.float_seconds() / elapsed.float_seconds()
    expected = expected * kept + percent * (1.0 - kept)

    // A reading is rounded to the nearest hundredth.
    expect (F64(meter.pressure(:memory, horizon).total) - expected).abs() <= 0.005001
  }
}

test "each resource has averages of its own" {
  var meter = laptop()
  meter.record(0s, 0, lesson, 0, :runnable)
  meter.record(0s, 1, lesson, 0, :reclaiming)
  meter.record(2s, 1, lesson, 0, :running)
  meter.record(4s, 0, lesson, 0, :memory_wait)
  meter.record(7s, 0, lesson, 0, :storage_wait)
  meter.record(9s, 1, lesson, 0, :sleeping)
  expect meter.poll(10s) is none

  // Each is 1 - 1/e of the share of those ten seconds.
  expect meter.pressure(:processor, :ten_seconds) == Pressure { partial: 25.28, total: 12.64 }
  expect meter.pressure(:memory, :ten_seconds) == Pressure { partial: 31.61, total: 12.64 }
  expect meter.pressure(:storage, :ten_seconds) == Pressure { partial: 18.96, total: 6.32 }
}

test "an average decays by the whole of a gap, from a microsecond to centuries" {
  gap = (1 << each(0..55)) * 1us
  var meter = laptop()
  meter.record(0s, 0, lesson, 0, :memory_wait)
  expect meter.poll(2h) is none
  meter.record(2h, 0, lesson, 0, :sleeping)
  expect meter.poll(2h + gap) is none
  expected = 100.0 * (-gap.float_seconds() / 300.0).exp()
  expect (F64(meter.pressure(:memory, :five_minutes).total) - expected).abs() <= 0.005001
}
