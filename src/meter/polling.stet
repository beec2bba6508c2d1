// The steps of Meter.poll, which takes samples and then looks for a thaw or a firing.

part of stall

import ../average { Interval }
import ../blend { Blend }

// Brings every reading up to the uptime, and then slides each trigger's window to it.
fn Meter.take_samples(edit self) {
  claim same_stalls(old self, self)
    and @sampled_at == @uptime()
    and @watches.size == old @watches.size
  claim every index, watched in @watches {
    watch.keeps_pace((old @watches)[index], watched, @uptime(), false)
      and watched.follows((old @watches)[index])
  }

  uptime = @timeline.uptime
  interval = Interval.new(uptime - @sampled_at)
  blends = @sample_cores()
  @sample_groups(interval)
  foreground = @ledger.take_foreground_sample(uptime)
  any_busy = @ledger.take_busy_sample(uptime)
  for at, resource in Resource.all {
    // The foreground's sample has what's missing from the stalls that aren't done.
    invariant every party: Party {
      every other: Resource {
        every extent: Extent {
          spec is_missing = party is :foreground and Int(other) >= at
          (old self).party_stall(party, other, extent) - @party_stall(party, other, extent)
            == if is_missing { foreground.lost_to(other).micros(extent) } else { 0 }
        }
      }
    }

    edit readings = @gauges[Int(resource)]
    readings.add_foreground(foreground.lost_to(resource), interval)
    readings.add_machine(blends[Int(resource)].lost_in(any_busy), interval)
  }

  @ledger.tally_contributions(uptime)
  prove same_stalls(old self, self)
  for edit watched in @watches {
    lost = @gauges[Int(watched.trigger.resource)].lost_by(watched.trigger.watches)
    watched.observe(uptime, lost, @ledger)
  }

  @sampled_at = uptime
}

// Updates each core's readings, and returns the blend of all their samples for each resource.
fn Meter.sample_cores(edit self) -> [Blend; states.resource_count] {
  claim only_samples(old self, self)
  claim every core: Int { @ledger.is_clear_at(@uptime(), :core(core)) }

  var blends = [Blend.new(); states.resource_count]
  for core in 0..@ledger.core_count() {
    invariant only_samples(old self, self)
      and every done in 0..core { @ledger.is_clear_at(@uptime(), :core(done)) }

    sample = @sample_core(core)
    for resource in Resource.all {
      blends[Int(resource)].add_core(sample.lost_to(resource), sample.busy)
    }
  }

  blends
}

fn Meter.sample_core(edit self, core: Size) -> stopwatch.Sample {
  claim only_samples(old self, self) and @ledger.is_clear_at(@uptime(), :core(core))

  sample = @ledger.take_core_sample(@timeline.uptime, core)
  for resource in Resource.all {
    @gauges[Int(resource)].add_core(core, sample.lost_to(resource))
  }

  sample
}

fn Meter.sample_groups(edit self, interval: Interval) {
  claim only_samples(old self, self)
  claim every group: Int { @ledger.is_clear_at(@uptime(), :group(group)) }

  for group in 0..@ledger.group_count() {
    invariant only_samples(old self, self)
      and every done in 0..group { @ledger.is_clear_at(@uptime(), :group(done)) }

    @sample_group(group, interval)
  }
}

fn Meter.sample_group(edit self, group: Size, interval: Interval) {
  claim only_samples(old self, self) and @ledger.is_clear_at(@uptime(), :group(group))

  sample = @ledger.take_group_sample(@timeline.uptime, group)
  for resource in Resource.all {
    @gauges[Int(resource)].add_group(group, sample.lost_to(resource), interval)
  }
}

fn Meter.thaw_next(edit self) -> GroupId? {
  claim same_stalls(old self, self)

  uptime = @timeline.uptime
  group = try @ledger.standings.find_where(standing => standing is :frozen(end) and end <= uptime)
  @ledger.set_standing(uptime, group, :background)
  GroupId(group)
}

fn Meter.fire_next(edit self) -> Firing? {
  spec before = old @ledger.standings
  claim same_stalls(old self, self) and @watches.size == old @watches.size
  claim if result is some(firing) { is_right_firing(before, self, firing) } else { @is_quiet() }
  claim if result is some(firing) and firing.frozen is some(group) {
    only_changes(before, @ledger.standings, Int(group))
  } else {
    @ledger.standings == before
  }

  claim every index, watched in @watches {
    spec has_fired = result is some(firing) and firing.trigger == index
    watch.keeps_pace((old @watches)[index], watched, @uptime(), has_fired)
      and watched.has_windows_of((old @watches)[index])
  }

  uptime = @timeline.uptime
  for trigger, edit watched in @watches {
    invariant identical(self, old self)

    stalled = watched.try_fire(uptime) else continue
    culprit = watched.culprit(@ledger.standings, stalled)
    group = culprit else return Firing { trigger, stalled, frozen: none }
    @ledger.set_standing(uptime, group, :frozen(uptime + watched.trigger.freeze_for.micros()))
    return Firing { trigger, stalled, frozen: GroupId(group) }
  }

  none
}
