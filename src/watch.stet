// Triggers, and what each has to remember to know when to fire.

import ./states { Resource }
import ./times { Lost, Micros }
import ./window { Window }

pub type Extent = partial | total

// Fires when the machine's stall within the last window reaches the threshold.
pub data Trigger { resource: Resource, extent: Extent, threshold: Duration, window: Duration }
  where 0s < threshold <= window

pub type Watch {
  pub readonly trigger: Trigger,
  pub readonly fired_at: Micros? = none,
  stall: Window,
}

pub fn Watch.new(trigger: Trigger) -> Watch {
  Watch { trigger, stall: Window.new(trigger.window, 1) }
}

// Takes the time that the machine has lost to the trigger's resource since boot.
pub fn Watch.observe(edit self, now: Micros, lost: Lost) {
  stall = match @trigger.extent {
    :partial => lost.partial
    :total => lost.total
  }

  @stall.slide(now, _ => stall)
}

// Fires if the trigger is due, and then returns the stall within its window.
pub fn Watch.try_fire(edit self, now: Micros) -> Duration? {
  if @fired_at is some(last) and now - last < @trigger.window.micros() { return none }
  stalled = Int(@stall.growth(0)) * 1us
  if stalled < @trigger.threshold { return none }
  @fired_at = now
  stalled
}
