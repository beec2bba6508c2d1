// Triggers, and what each has to remember to know when to fire and which group to freeze.

import ./ledger { Ledger, Standing }
import ./states { Resource }
import ./times { Extent, Lost, Micros }
import ./window { Window }

// Fires when the machine's stall within the last window reaches the threshold, and freezes the
// background group that contributed most to that resource's stall in the same window.
pub data Trigger {
  resource: Resource,
  extent: Extent,
  threshold: Duration,
  window: Duration,
  freeze_for: Duration,
} where 0s < threshold <= window and freeze_for > 0s

pub type Watch {
  pub readonly trigger: Trigger,
  pub readonly fired_at: Micros? = none,
  stall: Window,
  // This has a counter for each group.
  contributions: Window,
}
  claim @stall.length == @trigger.window.micros() and @contributions.length == @stall.length
  claim @stall.counters == 1

pub fn Watch.new(trigger: Trigger, groups: Size) -> Watch {
  Watch {
    trigger,
    stall: Window.new(trigger.window, 1),
    contributions: Window.new(trigger.window, groups),
  }
}

// Takes in a new sample. lost is what the machine has lost to the trigger's resource since boot.
pub fn Watch.observe(edit self, now: Micros, lost: Lost, ledger: Ledger) {
  stall = match @trigger.extent {
    :partial => lost.partial
    :total => lost.total
  }

  resource = @trigger.resource
  @stall.slide(now, _ => stall)
  @contributions.slide(now, group => ledger.contribution(group, resource))
}

// Fires if the trigger is due, and then returns the stall within its window.
pub fn Watch.try_fire(edit self, now: Micros) -> Duration? {
  if @fired_at is some(last) and now - last < @trigger.window.micros() { return none }
  stalled = Int(@stall.growth(0)) * 1us
  if stalled < @trigger.threshold { return none }
  @fired_at = now
  stalled
}

// Returns the group to freeze, which is the first in a tie. Freezing a group that contributed
// nothing wouldn't help, so there may be none.
pub fn Watch.culprit(self, standings: [Standing]) -> Size? {
  claim if result is some(chosen) {
    chosen < standings.size
      and standings[chosen] is :background
      and @contributions.growth(chosen) > 0
  }

  claim every group, standing in standings {
    spec most = if result is some(chosen) { @contributions.growth(chosen) } else { 0 }
    if standing is :background { @contributions.growth(group) <= most }
  }

  var worst: Size? = none, most = i128(0)
  for group, standing in standings {
    invariant most == if worst is some(chosen) { @contributions.growth(chosen) } else { 0 }
    invariant every earlier in 0..group {
      if standings[earlier] is :background { @contributions.growth(earlier) <= most }
    }

    if standing is not :background { continue }
    contribution = @contributions.growth(group)
    if contribution > most { (worst, most) = (group, contribution) }
  }

  worst
}

// Whether a step obeys the limit of one firing per window, and keeps what's needed to obey it
// later.
pub spec fn keeps_pace(before: Watch, after: Watch, now: Int, has_fired: Bool) -> Bool {
  if after.trigger != before.trigger { return false }
  if not has_fired { return after.fired_at == before.fired_at }
  after.fired_at is some(at)
    and at == now
    and if before.fired_at is some(last) { now - last >= before.trigger.window.micros() }
}
