// Holds triggers to what a kernel has seen for itself at every poll, whichever of those polls the
// meter chooses to forget.

import random
import stall { Event, GroupId, Meter, State, Subject, TaskId, Trigger }
import ./classroom { laptop, poll_all }

// The microseconds since boot, for how many of them what the trigger watches has waited, and for
// how many of those each group has.
data Totals { at: Int = 0, stalled: Int = 0, waited: [Int; 3] = [0; 3] }

// It has one core, and each group has one task, which sleeps or waits for storage.
type Kernel {
  meter: Meter,
  trigger: Trigger,
  is_waiting: [Bool; 3] = [false; 3],
  totals: Totals = Totals {},
  polls: List<Totals> = [Totals {}],
}

fn Kernel.new(edit rng: random.Rng, watches: Subject) -> Kernel {
  window = (1 + rng.below(10.pow(2 + rng.below(7)))) * 1us
  trigger = Trigger {
    resource: :storage,
    extent: :partial,
    threshold: max(window / (1 << rng.below(12)), 1us),
    window,
    freeze_for: max(window * rng.below(3) / 2, 1us),
    watches,
  }

  Kernel { meter: laptop([trigger], cores: 1, tasks: 3, groups: 3), trigger }
}

fn Kernel.window(self) -> Int { @trigger.window.micros() }

fn Kernel.pass(edit self, micros: Int) {
  waiting = [0, 1, 2].filter(group => @is_waiting[group] and not @meter.is_frozen(GroupId(group)))
  @totals.at += micros
  is_stalled = match @trigger.watches {
    :machine => not waiting.is_empty()
    :foreground => waiting.has(0)
  }

  if not is_stalled { return }
  @totals.stalled += micros
  for group in waiting { @totals.waited[group] += micros }
}

fn Kernel.change_a_task(edit self, edit rng: random.Rng) {
  group = rng.below(3)
  @is_waiting[group] = rng.below(3) == 0
  state: State = if @is_waiting[group] { :storage_wait } else { :sleeping }
  @meter.record(@totals.at * 1us, TaskId(group), GroupId(group), 0, state)
}

// Plays runs of quick polls with gaps of up to five windows between them, and checks each poll's
// events. Tasks may change at every poll, or stay as they are for whole windows.
fn Kernel.play(edit self, edit rng: random.Rng, check: fn(Kernel, [Event])) {
  polls_per_change = 1 << rng.below(8)
  for _ in 0..4 {
    longest_pause = @window() >> (4 + rng.below(4))
    for n in 0..400 {
      if rng.below(polls_per_change) == 0 { @change_a_task(edit rng) }
      @pass(1 + rng.below(1 + if n == 0 { 5 * @window() } else { longest_pause }))
      @polls.push(@totals)
      events = poll_all(edit @meter, @totals.at * 1us)
      check(self, events)
    }
  }
}

// Returns the position of the last poll at or before a time, or else that of boot.
fn Kernel.poll_by(self, time: Int) -> Int {
  max(@polls.partition_point(poll => poll.at <= time) - 1, 0)
}

// Returns a total's growth in the last so many microseconds, taking it to be even between polls.
fn Kernel.growth(self, micros: Int, total: fn(Totals) -> Int) -> Int {
  start = max(@totals.at - micros, 0)
  last_outside = @poll_by(start)
  (before, after) = (@polls[last_outside], @polls[last_outside + 1])
  (total(after) - total(before)) * (after.at - start) / (after.at - before.at)
    + total(@totals)
    - total(after)
}

fn Kernel.waited(self, micros: Int, group: Int) -> Int {
  @growth(micros, totals => totals.waited[group])
}

test "nothing fires or is frozen for what polls showed to be over before the window" (seed: Int) {
  var rng = random.new(seed), kernel = Kernel(edit rng, each(Subject.all))
  kernel.play(edit rng, (seen, events) => {
    before = seen.polls[seen.poll_by(seen.totals.at - seen.window())]
    for event in events {
      :fired(firing) = event else continue
      expect seen.totals.stalled > before.stalled
      if firing.frozen is some(group) {
        expect seen.totals.waited[Int(group)] > before.waited[Int(group)]
      }
    }
  })
}

test "whatever the pace of polls, a window is at most a 32nd too long or too short" (seed: Int) {
  var rng = random.new(seed), kernel = Kernel(edit rng, each(Subject.all)), rests_until = 0
  (shortest, longest) =
    (kernel.window() - kernel.window() / 32, kernel.window() + kernel.window() / 32)
  kernel.play(edit rng, (seen, events) => {
    least = seen.growth(shortest, totals => totals.stalled) * 1us
    most = seen.growth(longest, totals => totals.stalled) * 1us
    some(:fired(firing)) = events.last() else {
      expect seen.totals.at < rests_until or least < seen.trigger.threshold
      return
    }

    rests_until = seen.totals.at + seen.window()
    expect least <= firing.stalled <= most

    // If nobody is frozen, the groups left running haven't clearly done a tenth of the stall.
    spared = [1, 2].filter(group => not seen.meter.is_frozen(GroupId(group)))
    frozen = firing.frozen else {
      expect 10 * spared.sum(group => seen.waited(shortest, group)) < firing.stalled.micros()
      return
    }

    // Nobody is frozen for clearly less, or in place of a group that has clearly done more.
    blamed = seen.waited(longest, Int(frozen))
    others = spared.sum(group => seen.waited(longest, group))
    expect 10 * (blamed + others) >= firing.stalled.micros()
    for group in spared { expect seen.waited(shortest, group) <= blamed }
  })
}
