// Triggers, and what each has to remember to know when to fire and which group to freeze.

import ./account { Subject }
import ./ledger { Ledger, Standing }
import ./states { Resource }
import ./times { Extent, Lost, Micros }
import ./window { Window }

// Fires when the stall of what it watches reaches the threshold within the last window, and freezes
// the background group that contributed most to that stall in the same window.
pub data Trigger {
  resource: Resource,
  extent: Extent,
  threshold: Duration,
  window: Duration,
  freeze_for: Duration,
  watches: Subject = :machine,
} where 0s < threshold <= window and freeze_for > 0s

pub type Watch {
  pub readonly trigger: Trigger,
  pub readonly fired_at: Micros? = none,
  stall: Window,
  // This has a counter for each group.
  contributions: Window,
}
  claim @stall.length == @trigger.window.micros() and @contributions.length == @stall.length
  claim @stall.counters == 1

pub fn Watch.new(trigger: Trigger, groups: Size) -> Watch {
  Watch {
    trigger,
    stall: Window.new(trigger.window, 1),
    contributions: Window.new(trigger.window, groups),
  }
}

// Takes in a new sample. lost is what the trigger's subject has lost to its resource since boot.
pub fn Watch.observe(edit self, uptime: Micros, lost: Lost, ledger: Ledger) {
  proved require ledger.tallied_at == uptime
  claim @has_seen(uptime, lost) and @follows(old self)
  claim every group in 0..@group_count() {
    @contributions.latest().value(group)
      == ledger.contribution(group, @trigger.watches, @trigger.resource)
  }

  stall = match @trigger.extent {
    :partial => lost.partial
    :total => lost.total
  }

  (subject, resource) = (@trigger.watches, @trigger.resource)
  @stall.slide(uptime, _ => stall)
  @contributions.slide(uptime, group => ledger.contribution(group, subject, resource))
}

// Fires if the trigger is due, and then returns the stall within its window.
pub fn Watch.try_fire(edit self, uptime: Micros) -> Duration? {
  claim (result is not none) == (old self).is_due(uptime)
  claim if result is some(stalled) { stalled.micros() == @stall_in_window() }

  if @fired_at is some(last) and uptime - last < @trigger.window.micros() { return none }
  stalled = Int(@stall.growth(0)) * 1us
  if stalled < @trigger.threshold { return none }
  @fired_at = uptime
  stalled
}

// Returns the group to freeze for the window's stall, which is the first in a tie. There's none if
// the background had too small a part in it for a freeze to help. The groups count together, so
// that a crowd of small ones can't escape.
pub fn Watch.culprit(self, standings: [Standing], stalled: Duration) -> Size? {
  proved require standings.size == @group_count()
  proved require stalled > 0s and stalled.micros() == @stall_in_window()
  claim @is_culprit(standings, result)

  var worst: Size? = none, most = i128(0), together = i128(0)
  for group, standing in standings {
    invariant most == if worst is some(chosen) { @contributions.grown(chosen) } else { 0 }
    invariant if worst is some(chosen) { chosen < group and standings[chosen] is :background }
    invariant together == @background_share(standings[..group]) and (most > 0 or together <= 0)
    invariant every earlier in 0..group {
      spec grown = @contributions.grown(earlier)
      if standings[earlier] is :background {
        grown <= most and if worst is some(chosen) and earlier < chosen { grown < most }
      }
    }

    if standing is not :background { continue }
    contribution = @contributions.growth(group)
    together += contribution
    if contribution > most { (worst, most) = (group, contribution) }
  }

  if 10 * together < stalled.micros() { none } else { worst }
}

// The claims about triggers are written in terms of these definitions, which are never compiled.

// A Duration stops at this limit, which is far past the latest time that a meter accepts.
pub spec fn Watch.stall_in_window(self) -> Int { min(@stall.grown(0), 1 << 60) }

pub spec fn Watch.latest_stall(self) -> Int { @stall.latest().value(0) }

pub spec fn Watch.group_count(self) -> Int { @contributions.counters }

// Whether it has never fired, and has seen nothing since boot.
pub spec fn Watch.is_new(self) -> Bool {
  @fired_at is none and @stall.is_new() and @contributions.is_new()
}

// Whether both windows end at the given time, with the subject's stall as it was then.
pub spec fn Watch.has_seen(self, time: Int, lost: Lost) -> Bool {
  @stall.latest().at == time
    and @contributions.latest().at == time
    and @latest_stall() == lost.micros(@trigger.extent)
}

pub spec fn Watch.has_windows_of(self, other: Watch) -> Bool {
  identical(@stall, other.stall) and identical(@contributions, other.contributions)
}

// Whether neither window has lost anything that it's meant to remember.
pub spec fn Watch.follows(self, before: Watch) -> Bool {
  @stall.follows(before.stall) and @contributions.follows(before.contributions)
}

pub spec fn Watch.is_due(self, uptime: Int) -> Bool {
  spec is_resting = @fired_at is some(last) and uptime - last < @trigger.window.micros()
  not is_resting and @stall_in_window() >= @trigger.threshold.micros()
}

// What the background groups that aren't frozen contributed in the window, added together.
spec fn Watch.background_share(self, standings: [Standing]) -> Int {
  range_list(0, standings.size).sum(group => {
    if standings[group] is :background { @contributions.grown(group) } else { 0 }
  })
}

// Whether this is the background group that contributed most in the window, and the first of them
// in a tie. It has to be none just if they contributed less than a tenth of the stall between them.
pub spec fn Watch.is_culprit(self, standings: [Standing], culprit: Int?) -> Bool {
  if 10 * @background_share(standings) < @stall_in_window() { return culprit is none }
  chosen = culprit else return false
  if standings.get(chosen) is not some(:background) { return false }
  most = @contributions.grown(chosen)
  most > 0 and every group, standing in standings {
    if standing is :background {
      @contributions.grown(group) < most
        or (@contributions.grown(group) == most and group >= chosen)
    }
  }
}

// Whether a step obeys the limit of one firing per window, and keeps what's needed to obey it
// later.
pub spec fn keeps_pace(before: Watch, after: Watch, uptime: Int, has_fired: Bool) -> Bool {
  if after.trigger != before.trigger { return false }
  if not has_fired { return after.fired_at == before.fired_at }
  after.fired_at is some(at)
    and at == uptime
    and if before.fired_at is some(last) { uptime - last >= before.trigger.window.micros() }
}
