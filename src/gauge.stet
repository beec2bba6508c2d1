// The readings for one resource, as of the last sample.

import ./average { Average, Horizon }
import ./blend { Blend }
import ./times { Lost, Micros, nothing_lost }

pub type Gauge {
  pub readonly lost: Lost = nothing_lost,
  pub readonly lost_by_core: List<Lost>,
  // One for each horizon.
  averages: List<Average> = Horizon.all.map(_ => Average.new()),
  // The cores that have been added to the sample that's being taken.
  blend: Blend = Blend.new(),
}

pub fn Gauge.new(cores: Size) -> Gauge { Gauge { lost_by_core: List.filled(cores, nothing_lost) } }

pub fn Gauge.add_core(edit self, core: Size, lost: Lost, busy: Micros) {
  @lost_by_core[core] = @lost_by_core[core].plus(lost)
  @blend.add_core(lost, busy)
}

// Call this once every core has been added.
pub fn Gauge.finish_sample(edit self, elapsed: Micros) {
  lost = replace(edit @blend, Blend.new()).mean()
  @lost = @lost.plus(lost)
  for horizon in Horizon.all { @averages[Int(horizon)].add_sample(horizon, lost, elapsed) }
}

pub fn Gauge.average(self, horizon: Horizon) -> Average { @averages[Int(horizon)] }
