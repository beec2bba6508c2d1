// The terms that the meter's claims and the laws in proved.stet are written in. They're never
// compiled.

part of stall

// The uptime that a task's newest report gave.
pub spec fn Meter.report_uptime(self, task: TaskId) -> Int? { @reported_at.get(Int(task)) }

pub spec fn Meter.has_report_after(self, task: TaskId, now: Duration) -> Bool {
  @report_uptime(task) is some(at) and at - @uptime() > now.micros() - @latest_clock()
}

pub spec fn Meter.differs_only_in_report_uptimes(self, other: Meter) -> Bool {
  identical(self, Meter { ..other, reported_at: @reported_at })
}

pub spec fn Meter.is_foreground(self, group: GroupId) -> Bool {
  0 <= Int(group) < @ledger.standings.size and @ledger.standings[Int(group)] is :foreground
}

pub spec fn Meter.thaw_uptime(self, group: GroupId) -> Int? {
  if @ledger.standings.get(Int(group)) is some(:frozen(until)) { until } else { none }
}

pub spec fn Meter.window_micros(self, trigger: Size) -> Int {
  if trigger < @watches.size { @watches[trigger].trigger.window.micros() } else { 0 }
}

pub spec fn Meter.last_fired(self, trigger: Size, uptime: Int) -> Bool {
  trigger < @watches.size and @watches[trigger].fired_at is some(at) and at == uptime
}

pub spec fn Meter.has_sizes_of(self, config: Config) -> Bool {
  @ledger.core_count() == config.cores
    and @ledger.tasks.size == config.tasks
    and @ledger.standings.size == config.groups.size
}

pub spec fn Meter.has_triggers_of(self, config: Config) -> Bool {
  @watches.size == config.triggers.size
    and every index, watched in @watches { watched.trigger == config.triggers[index] }
}

pub spec fn Meter.has_task(self, task: TaskId, group: GroupId, core: CoreId, state: State) -> Bool {
  @ledger.tasks.get(Int(task)) is some(kept) and kept.is_in(Int(core), Int(group), state)
}

internal spec fn Meter.is_party_stalled(
  self,
  party: Party,
  resource: Resource,
  extent: Extent,
) -> Bool {
  @ledger.is_stalled(party, resource, extent)
}

// Whether this is the figure that the triggers on a subject and a resource go by.
spec fn Meter.is_watched(self, subject: Subject, resource: Resource, stall: StallTime) -> Bool {
  every watched in @watches {
    spec lost = if watched.trigger.extent is :partial { stall.partial } else { stall.total }
    if watched.trigger.watches == subject and watched.trigger.resource == resource {
      watched.latest_stall() == lost.micros()
    }
  }
}

// A party's stall as of the last poll.
spec fn Meter.reading(self, party: Party, resource: Resource, extent: Extent) -> Int {
  readings = @gauges.get(Int(resource)) else return 0
  readings.reading(party, extent)
}

spec fn Meter.is_reading(self, party: Party, resource: Resource, stall: StallTime) -> Bool {
  stall.partial.micros() == @reading(party, resource, :partial)
    and stall.total.micros() == @reading(party, resource, :total)
}

// A party's stall up to the latest call.
internal spec fn Meter.party_stall(self, party: Party, resource: Resource, extent: Extent) -> Int {
  @reading(party, resource, extent) + @ledger.stall_by(@uptime(), party, resource, extent)
}

spec fn counts_stalls(before: Meter, after: Meter) -> Bool {
  after.ledger.core_count() == before.ledger.core_count() and every party: Party {
    every resource: Resource {
      every extent: Extent {
        after.party_stall(party, resource, extent) - before.party_stall(party, resource, extent)
          == if before.is_party_stalled(party, resource, extent) {
            after.uptime() - before.uptime()
          } else {
            0
          }
      }
    }
  }
}

spec fn same_stalls(before: Meter, after: Meter) -> Bool {
  after.ledger.core_count() == before.ledger.core_count() and every party: Party {
    every resource: Resource {
      every extent: Extent {
        after.party_stall(party, resource, extent) == before.party_stall(party, resource, extent)
      }
    }
  }
}

// Sampling only moves stall from stopwatches to readings, and one that was clear stays so.
spec fn only_samples(before: Meter, after: Meter) -> Bool {
  same_stalls(before, after) and every party: Party {
    if before.ledger.is_clear_at(after.uptime(), party) {
      after.ledger.is_clear_at(after.uptime(), party)
    }
  }
}

spec fn is_due(standing: Standing, uptime: Int) -> Bool {
  standing is :frozen(until) and until <= uptime
}

spec fn only_changes(before: [Standing], after: [Standing], group: Int) -> Bool {
  after.size == before.size
    and 0 <= group < before.size
    and every other in 0..before.size { other == group or after[other] == before[other] }
}

spec fn does_as_told(before: [Standing], after: [Standing], uptime: Int, event: Event?) -> Bool {
  if event is some(:thawed(group)) {
    return only_changes(before, after, Int(group))
      and is_due(before[Int(group)], uptime)
      and after[Int(group)] is :background
  }

  if event is some(:fired(firing)) and firing.frozen is some(group) {
    return only_changes(before, after, Int(group))
      and before[Int(group)] is :background
      and after[Int(group)] is :frozen(_)
  }

  after == before and every standing in after { not is_due(standing, uptime) }
}

// Thaws come first, and then triggers. There's no event only when nothing is due.
spec fn fires_when_due(before: [Standing], after: Meter, event: Event?) -> Bool {
  if event is some(:thawed(_)) { return true }
  (every standing in before { not is_due(standing, after.uptime()) })
    and if event is some(:fired(firing)) {
      is_right_firing(before, after, firing)
    } else {
      after.is_quiet()
    }
}

spec fn Meter.is_quiet(self) -> Bool {
  every watched in @watches { not watched.is_due(@uptime()) }
}

// Whether the trigger had reached its threshold, no earlier one was due, and the group that
// contributed most is now frozen for as long as the trigger says.
spec fn is_right_firing(before: [Standing], after: Meter, firing: Firing) -> Bool {
  watched = after.watches.get(firing.trigger) else return false
  (every earlier in 0..firing.trigger { not after.watches[earlier].is_due(after.uptime()) })
    and firing.stalled.micros() == watched.stall_in_window()
    and firing.stalled >= watched.trigger.threshold
    and watched.is_culprit(before, firing.frozen.map(group => Int(group)))
    and if firing.frozen is some(group) {
      after.thaw_uptime(group) == after.uptime() + watched.trigger.freeze_for.micros()
    }
}
