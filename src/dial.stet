// A stall since boot and its moving averages, as of the last sample.

import ./average { Average, Horizon, Interval, horizon_count }
import ./times { Lost, nothing_lost }

pub type Dial {
  pub readonly lost: Lost = nothing_lost,
  averages: [Average; horizon_count] = [Average.new(); horizon_count],
}

pub fn Dial.new() -> Dial { Dial {} }

pub fn Dial.add_sample(edit self, lost: Lost, interval: Interval) {
  @lost = @lost.plus(lost)
  sample = Average.of_sample(lost, interval)
  for horizon in Horizon.all {
    @averages[Int(horizon)].add_sample(horizon, sample, interval)
  }
}

pub fn Dial.average(self, horizon: Horizon) -> Average { @averages[Int(horizon)] }
