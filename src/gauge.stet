// The readings for one resource, as of the last sample.

import ./account { Subject }
import ./average { Interval }
import ./dial { Dial }
import ./ledger { Party }
import ./times { Extent, Lost, nothing_lost }

pub type Gauge {
  pub readonly machine: Dial = Dial.new(),
  pub readonly lost_by_core: List<Lost>,
  pub readonly groups: List<Dial>,
  pub readonly foreground: Dial = Dial.new(),
}

pub fn Gauge.new(cores: Size, groups: Size) -> Gauge {
  Gauge { lost_by_core: List.filled(cores, nothing_lost), groups: List.filled(groups, Dial.new()) }
}

pub fn Gauge.add_core(edit self, core: Size, lost: Lost) {
  claim adds(old self, self, :core(core), lost)

  @lost_by_core[core] = @lost_by_core[core].plus(lost)
}

pub fn Gauge.add_group(edit self, group: Size, lost: Lost, interval: Interval) {
  claim adds(old self, self, :group(group), lost)

  @groups[group].add_sample(lost, interval)
}

pub fn Gauge.add_foreground(edit self, lost: Lost, interval: Interval) {
  claim adds(old self, self, :foreground, lost)

  @foreground.add_sample(lost, interval)
}

pub fn Gauge.add_machine(edit self, lost: Lost, interval: Interval) {
  claim every party: Party {
    every extent: Extent { @reading(party, extent) == (old self).reading(party, extent) }
  }

  @machine.add_sample(lost, interval)
}

pub fn Gauge.lost_by(self, subject: Subject) -> Lost {
  match subject {
    :machine => @machine.lost
    :foreground => @foreground.lost
  }
}

// The claims above are written in terms of these definitions, which are never compiled.

pub spec fn Gauge.reading(self, party: Party, extent: Extent) -> Int {
  match party {
    :core(core) => if @lost_by_core.get(core) is some(lost) { lost.micros(extent) } else { 0 }
    :group(group) => if @groups.get(group) is some(dial) { dial.lost.micros(extent) } else { 0 }
    :foreground => @foreground.lost.micros(extent)
  }
}

// Whether one party's reading has grown by what it lost, and no other's has changed.
spec fn adds(before: Gauge, after: Gauge, party: Party, lost: Lost) -> Bool {
  every other: Party {
    every extent: Extent {
      after.reading(other, extent)
        == before.reading(other, extent) + if other == party { lost.micros(extent) } else { 0 }
    }
  }
}
