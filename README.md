# stall
A kernel accounting package, written in Stet. It measures the time that tasks lose waiting for the processor, memory and storage, and freezes background work when a laptop starts to struggle. It reads no clock and stops no task itself: your kernel reports what happens, and the meter says what to freeze and thaw.

Add it to a project with `stet add PATH_TO_THIS_FOLDER school/stall`.

```stet
import school/stall { Config, GroupId, Meter, Trigger }

const lesson: GroupId = 0
const updater: GroupId = 1

fn main() {
  var meter = Meter(Config {
    cores: 2,
    tasks: 100,
    groups: [:foreground, :background],
    triggers: [
      Trigger { resource: :storage, extent: :total, threshold: 300ms, window: 1s, freeze_for: 2s },
    ],
  })

  // From the scheduler: the time since boot, the task, its group, its core and its new state.
  meter.record(0ms, 7, updater, 0, :storage_wait)
  meter.record(50ms, 8, lesson, 0, :storage_wait)
  meter.record(80ms, 8, lesson, 0, :running)
  meter.record(90ms, 8, lesson, 0, :sleeping)

  // From a timer, several times in each window.
  for tick in 1..=30 {
    now = 100ms * tick
    while meter.poll(now) is some(event) {
      match event {
        :fired(firing) => if firing.frozen is some(group) { Console.print("{now}: freeze {group}") }
        :thawed(group) => Console.print("{now}: thaw {group}")
      }
    }
  }

  lost = meter.stall_time(:storage)
  Console.print("partial {lost.partial}, total {lost.total}")
  Console.print("{meter.pressure(:storage, :ten_seconds).partial}% lately")
}
```
```text
400ms: freeze 1
2.4s: thaw 1
2.7s: freeze 1
partial 700ms, total 690ms
5.89% lately
```

For a whole simulated laptop, with a scheduler and a disk, build demo/main.stet with `stet build demo/main.stet -o tmp/demo` and run `tmp/demo`. Under background load its lesson draws 6 to 9 frames a second without triggers, and 36 to 50 with them.

## What it measures
A core's stall on a resource is **partial** while any of its tasks waits for that resource. It's also **total** while none of its tasks is `running`. Frozen tasks are left out of both.

| State | Waits for | Meaning |
|-|-|-|
| `sleeping` | | Has nothing to do, hasn't started or has exited |
| `running` | | Doing useful work |
| `runnable` | processor | Queued for a core |
| `reclaiming` | memory | Has a core, but is using it to free memory |
| `reclaim_preempted` | processor, memory | Lost its core while reclaiming |
| `memory_wait` | memory | Blocked until memory is free |
| `swapping_in` | memory, storage | Blocked while a page is read back |
| `storage_wait` | storage | Blocked on a read or a write |

| Call | What it does |
|-|-|
| `record(now, task, group, core, state)` | Reports a task's change of state, core or group. |
| `poll(now)` | Updates the readings, and returns the next event that's due. Repeat it until it returns none. |
| `set_role(now, group, role)` | Moves a group to the `foreground` or the `background`. A frozen group that comes to the foreground thaws, and the call returns that event. |
| `core_stall_time(core, resource)` | One core's partial and total stall since boot. |
| `stall_time(resource)` | The machine's: the mean of the cores', weighted by how long each was busy between polls. |
| `pressure(resource, horizon)` | The machine's stall as a percentage, in a moving average over `ten_seconds`, `one_minute` or `five_minutes`. |
| `is_frozen(group)` | Whether the group is frozen now. |

Stall times and averages are as of the last poll. A trigger fires when the machine's stall within its last `window` reaches its `threshold`. It freezes the background group that contributed most in that window, for `freeze_for`. But if the unfrozen background groups, added together, contributed less than a tenth of that stall, it freezes nobody. NOTES.md has the finer rules.

A group's contribution is added up over its tasks:
- **To memory or storage,** it's the time that each waited for that resource. So a group that fills memory or the disk's queue, and never waits, isn't blamed. Task states can't show it.
- **To the processor,** it's the time that each held a core, `running` or `reclaiming`, while another task waited for that core. The waiting task may be of the same group, but not of a frozen one. Waiting for the processor counts as stall, and contributes nothing.

Poll just before the laptop sleeps and again when it wakes, since a stall is taken to be spread evenly between two polls.

All cores share one clock, and calls take effect in the order that they're made. A call whose time is at most 1 s before the latest that the meter has accepted is taken as made at that latest time. A time that's earlier still means a broken clock, so the call fails.

A meter takes up to 65,536 cores, 65,536 groups and 2^32 - 1 tasks, and times up to a thousand years after boot. It needs 6 bytes for each task, 32 for each pair of a group and a core, and about 1 KB for each pair of a group and a trigger.

## Speed
No call looks through the tasks. A state change updates a few counters for the core and group that the task leaves and the ones that it joins, a freeze visits each core, and a poll visits each group once for every core and every trigger. With 4 cores, 32 groups and 3 triggers, bench/main.stet measured about 3 µs for a poll, and 25 ns for a random change among up to 10,000 tasks. Among ten million, cache misses take a change to about 100 ns.

## What's proved
These hold for every call that returns, on a machine of any size. They go by the meter's time, which is the latest that it has accepted. proved.stet states the main ones as laws about whole histories of calls.
- Total stall never exceeds partial stall, on a core, on the machine or in an average.
- After a poll, `core_stall_time` is exactly what a stopwatch would show that ran whenever some task on that core was waiting, and for total stall, while none was running too. So every wait is counted, waits that overlap are counted once, and a frozen task is neither stalled nor useful work. Combining the cores into `stall_time` and `pressure` is only tested.
- A trigger's firings are at least a window apart, whatever is called and whenever.
- A trigger fires only when the stall in its window has reached its threshold, and a poll never returns none while such a trigger is free to fire. The window is as long as the trigger says. Its stall is an estimate from `stall_time` at the polls that it remembers, and is zero if that hasn't grown since a poll before the window.
- A firing freezes the unfrozen background group whose contribution grew most in that window, and the first of them in a tie. It freezes none just if those groups' contributions, added together, grew by less than a tenth of the stall that it reports. Adding up what each group has contributed is only tested.
- A freeze lasts for its trigger's `freeze_for`, unless the group comes to the foreground. No poll ends it sooner, and from then on no poll returns none until it has ended.
- Groups are frozen and thawed just as the events say, and `is_frozen` always agrees with them.
- A foreground group is never frozen, and stays foreground until `set_role` moves it.
- A state change updates a core's and a group's counters at most twice. That it does no other work that grows with the machine is only tested.
- A call that's up to a second late, and not before boot, gives the same answer, and leaves the meter just the same, as if it had been made at the meter's time. That time never goes back.
- `record`, `poll` and `set_role` fail just for an unknown id, or a time that's over a second late, before boot or past the limit, and then change nothing. The compiler checks that they never allocate.

## What's only tested
- **The machine's weighted mean, the moving averages and each group's contribution.** Random histories compare these, and every event, with a plain version that looks at every task and keeps its averages in floating point. They have windows from a microsecond to an hour, and up to 300 cores, 300 groups or 70,000 tasks. Examples go on to the most cores, the most groups and the longest time.
- **How close a window comes to what every poll showed,** given that it forgets some. At any pace of polling, a trigger's stall, and its choice of a group or of none, lie between those of windows a 32nd shorter and a 32nd longer.
- **What a call costs.** test/cost.stet times state changes and polls with 8 to 100,000 tasks, and state changes with many cores, groups or triggers. It fails if any takes over twice as long as on the smallest machine. `stet test --scripts` runs it.

Checked at run time, with a panic: the ranges in a `Config` and a `Trigger` (`0s < threshold <= window`, and `freeze_for > 0s`), and the package's own indexes and sums. Nothing proves that a call never panics.
