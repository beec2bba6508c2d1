// Exponential moving averages of the share of time that's stalled. They decay by the time that has
// passed, so polls needn't be regular. Nothing here uses floats at run time, as a kernel mustn't.

import ./times { Lost, Micros, max_micros }

// An average gives what happened this long ago 1/e of the weight that it gives the present.
pub table Horizon | span: Duration {
  ten_seconds     | 10s
  one_minute      | 60s
  five_minutes    | 300s
}

pub const horizon_count = 3

pub type Percent = Decimal(2)

// A fixed-point number from 0 to 1.
const one = 1 << 60
type Fraction = Int where 0 <= it <= one

// For each horizon, the weight that the past keeps after 2^n microseconds.
const kept_by_bit: List<List<Fraction>> = Horizon.all.map(horizon => kept_for_each_bit(horizon))

fn kept_for_each_bit(horizon: Horizon) -> List<Fraction> {
  List.filled_by(u64(max_micros).bit_width(), bit => {
    kept = (-F64(1 << bit) / F64(horizon.span.micros())).exp()
    (kept * F64(one)).to_int(0, one) else panic("e to a negative power is between 0 and 1")
  })
}

fn kept_after(horizon: Horizon, elapsed: Micros) -> Fraction {
  var kept: Fraction = one
  for bit, factor in kept_by_bit[Int(horizon)] {
    if ((elapsed >> bit) & 1) == 1 { kept = Int(i128(kept) * factor / one) }
  }

  kept
}

// The time between two samples, and the weight that each horizon's past keeps after it. That's slow
// to work out, so all the averages share it.
pub type Interval { pub readonly elapsed: Micros, kept: [Fraction; horizon_count] }
  where elapsed > 0

pub fn Interval.new(elapsed: Micros) -> Interval {
  var kept: [Fraction; horizon_count] = [0; horizon_count]
  for horizon in Horizon.all { kept[Int(horizon)] = kept_after(horizon, elapsed) }
  Interval { elapsed, kept }
}

pub type Average { partial: Fraction = 0, total: Fraction = 0 }
  claim @total <= @partial

pub fn Average.new() -> Average { Average {} }

// The average over just one sample, whose stall is taken to be spread evenly over its interval.
pub fn Average.of_sample(lost: Lost, interval: Interval) -> Average {
  require lost.partial <= interval.elapsed

  Average {
    partial: share_of(lost.partial, interval.elapsed),
    total: share_of(lost.total, interval.elapsed),
  }
}

pub fn Average.add_sample(edit self, horizon: Horizon, sample: Average, interval: Interval) {
  kept = interval.kept[Int(horizon)]
  @partial = mix(@partial, sample.partial, kept)
  @total = mix(@total, sample.total, kept)
}

pub fn Average.partial_percent(self) -> Percent { percent_of(@partial) }

pub fn Average.total_percent(self) -> Percent { percent_of(@total) }

fn share_of(part: Micros, whole: Micros) -> Fraction { Int(i128(part) * one / whole) }

fn mix(past: Fraction, present: Fraction, kept: Fraction) -> Fraction {
  Int((i128(past) * kept + i128(present) * (one - kept)) / one)
}

fn percent_of(share: Fraction) -> Percent {
  Percent.units(Int((i128(share) * 10_000 + one / 2) / one))
}
