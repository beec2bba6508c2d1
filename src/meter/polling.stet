// The steps of Meter.poll, which takes a sample and then looks for a thaw or a firing.

part of stall

fn Meter.take_sample(edit self) {
  claim same_stalls(old self, self)
    and @sampled_at == @timeline.uptime
    and @watches.size == old @watches.size
  claim every index, watched in @watches {
    watch.keeps_pace((old @watches)[index], watched, @timeline.uptime, false)
      and watched.follows((old @watches)[index])
  }

  any_busy = @ledger.take_busy_sample(@timeline.uptime)
  for core in 0..@ledger.core_count() {
    invariant same_stalls(old self, self)
      and every done in 0..core { @ledger.is_clear_at(@timeline.uptime, :core(done)) }

    @sample_core(core)
  }

  interval = Interval.new(@timeline.uptime - @sampled_at)
  for group in 0..@ledger.group_count() {
    invariant same_stalls(old self, self)
      and (every core: Int { @ledger.is_clear_at(@timeline.uptime, :core(core)) })
      and every done in 0..group { @ledger.is_clear_at(@timeline.uptime, :group(done)) }

    @sample_group(group, interval)
  }

  foreground = @ledger.take_foreground_sample(@timeline.uptime)
  for resource in Resource.all {
    @gauges[Int(resource)].finish_sample(foreground.lost_to(resource), any_busy, interval)
  }

  prove same_stalls(old self, self)
  @ledger.tally_contributions(@timeline.uptime)
  for edit watched in @watches {
    lost = @gauges[Int(watched.trigger.resource)].lost_by(watched.trigger.watches)
    watched.observe(@timeline.uptime, lost, @ledger)
  }

  @sampled_at = @timeline.uptime
}

fn Meter.sample_core(edit self, core: Size) {
  claim samples(old self, self, :core(core))

  sample = @ledger.take_core_sample(@timeline.uptime, core)
  for resource in Resource.all {
    @gauges[Int(resource)].add_core(core, sample.lost_to(resource), sample.busy)
  }
}

fn Meter.sample_group(edit self, group: Size, interval: Interval) {
  claim samples(old self, self, :group(group))

  sample = @ledger.take_group_sample(@timeline.uptime, group)
  for resource in Resource.all {
    @gauges[Int(resource)].add_group(group, sample.lost_to(resource), interval)
  }
}

fn Meter.thaw_next(edit self) -> GroupId? {
  claim same_stalls(old self, self)

  group = try @ledger.standings.find_where(
    standing => standing is :frozen(until) and until <= @timeline.uptime
  )
  @ledger.set_standing(@timeline.uptime, group, :background)
  GroupId(group)
}

fn Meter.fire_next(edit self) -> Firing? {
  spec before = old @ledger.standings
  claim same_stalls(old self, self) and @watches.size == old @watches.size
  claim if result is some(firing) { is_right_firing(before, self, firing) } else { @is_quiet() }
  claim if result is some(firing) and firing.frozen is some(group) {
    only_changes(before, @ledger.standings, Int(group))
  } else {
    @ledger.standings == before
  }

  claim every index, watched in @watches {
    spec has_fired = result is some(firing) and firing.trigger == index
    watch.keeps_pace((old @watches)[index], watched, @timeline.uptime, has_fired)
      and watched.has_windows_of((old @watches)[index])
  }

  for trigger, edit watched in @watches {
    invariant identical(self, old self)

    stalled = watched.try_fire(@timeline.uptime) else continue
    culprit = watched.culprit(@ledger.standings, stalled)
    group = culprit else return Firing { trigger, stalled, frozen: none }
    @ledger.set_standing(
      @timeline.uptime,
      group,
      :frozen(@timeline.uptime + watched.trigger.freeze_for.micros()),
    )
    return Firing { trigger, stalled, frozen: GroupId(group) }
  }

  none
}
