// The readings for one resource, as of the last sample.

import ./average { Interval }
import ./blend { Blend }
import ./dial { Dial }
import ./ledger { Subject }
import ./times { Lost, Micros, nothing_lost }

pub type Gauge {
  pub readonly machine: Dial = Dial.new(),
  pub readonly lost_by_core: List<Lost>,
  pub readonly groups: List<Dial>,
  pub readonly foreground: Dial = Dial.new(),
  // The cores that have been added to the sample that's being taken.
  blend: Blend = Blend.new(),
}

pub fn Gauge.new(cores: Size, groups: Size) -> Gauge {
  Gauge { lost_by_core: List.filled(cores, nothing_lost), groups: List.filled(groups, Dial.new()) }
}

pub fn Gauge.add_core(edit self, core: Size, lost: Lost, busy: Micros) {
  @lost_by_core[core] = @lost_by_core[core].plus(lost)
  @blend.add_core(lost, busy)
}

pub fn Gauge.add_group(edit self, group: Size, lost: Lost, interval: Interval) {
  @groups[group].add_sample(lost, interval)
}

pub fn Gauge.add_foreground(edit self, lost: Lost, interval: Interval) {
  @foreground.add_sample(lost, interval)
}

// Call this once every core has been added.
pub fn Gauge.finish_sample(edit self, interval: Interval) {
  @machine.add_sample(replace(edit @blend, Blend.new()).mean(), interval)
}

pub fn Gauge.lost_by(self, subject: Subject) -> Lost {
  match subject {
    :machine => @machine.lost
    :foreground => @foreground.lost
  }
}
