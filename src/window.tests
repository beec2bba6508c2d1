test "growth leaves the window as it slides" {
  var window = Window.new(100us, 1)
  window.slide(50, _ => 30)
  expect window.growth(0) == 30
  window.slide(100, _ => 40)
  expect window.growth(0) == 40
  window.slide(125, _ => 40)
  expect window.growth(0) == 25
  window.slide(150, _ => 40)
  expect window.growth(0) == 10
  window.slide(200, _ => 40)
  expect window.growth(0) == 0
}

test "after a gap that's longer than the window, it holds its share of the growth" {
  var window = Window.new(100us, 2)
  window.slide(1000, counter => if counter == 0 { 500 } else { 0 })
  expect window.growth(0) == 50 and window.growth(1) == 0
}

test "a steady counter is exact at any rate of polling" {
  length = each(1, 63, 64, 65, 128, 129, 1000)
  step = each(1, 2, 3, 17, 2000)
  var window = Window.new(length * 1us, 1)
  for n in 1..=3000 {
    window.slide(n * step, _ => 3 * n * step)
    expect window.growth(0) == 3 * min(n * step, length)
  }
}

test "dropping readings costs at most a 64th of the window in accuracy" (bursts: List<(u8, Bool)>) {
  var window = Window.new(640us, 1), counts: List<Int> = [0]
  for (length, is_growing) in bursts {
    for _ in 0..length {
      uptime = counts.size
      counts.push(counts[uptime - 1] + Int(is_growing))
      window.slide(uptime, _ => counts[uptime])
      exact = counts[uptime] - counts[max(uptime - 640, 0)]
      expect (window.growth(0) - exact).abs() <= 10
    }
  }
}

test "the ring keeps the reading from before the window, however many come after it" {
  var window = Window.new(640us, 1)
  for uptime in 1..=2000 {
    window.slide(uptime, _ => if uptime > 1000 { 1_000_000 } else { 0 })
    if uptime <= 1640 {
      expect window.growth(0) == if uptime > 1000 { 1_000_000 } else { 0 }
    }
  }

  expect window.growth(0) == 0
}

test "a window that has two readings for every slice loses none of them" {
  // A slice is 20 µs, and readings come after 1 µs and 20 µs in turn.
  var window = Window.new(671us, 1)
  counts = List.filled_by(200, n => 20 * n * n)
  for n in 1..200 {
    window.slide(n / 2 * 21 + n % 2, _ => counts[n])
    if n < 65 or n % 2 == 0 { continue }

    // The window begins 1 µs into the 20 that follow the reading that's 64 back.
    outside = counts[n - 64] + (counts[n - 63] - counts[n - 64]) / 20
    expect window.growth(0) == counts[n] - outside
  }
}
