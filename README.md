# stall
A cheap classroom laptop can feel stuck while its usage meters look normal. This package, written in Stet, gives a kernel a meter that measures the time that tasks lose waiting for the processor, memory and storage. When too much is being lost, it picks the background work to freeze, so that the student's lesson can go on.

The meter reads no clock and stops no task itself. Your kernel reports what happens, and the meter says what to freeze and what to thaw.

## Try it
These commands make a program that uses the package.

```sh
stet new kernel tool empty
cd kernel
stet add PATH_TO_THIS_FOLDER school/stall
```

Put this in its src/main.stet, and run it with `stet run`. An updater waits for the disk all along, so the meter freezes it, thaws it two seconds later, and soon freezes it again.

```stet
import school/stall { Config, GroupId, Meter, Trigger }

const lesson: GroupId = 0
const updater: GroupId = 1

fn main() {
  var meter = Meter(Config {
    cores: 2,
    tasks: 100,
    groups: [:foreground, :background],
    triggers: [
      Trigger { resource: :storage, extent: :total, threshold: 300ms, window: 1s, freeze_for: 2s },
    ],
  })

  // From the scheduler: the time since boot, the task, its group, its core and its new state.
  meter.record(0ms, 7, updater, 0, :storage_wait)
  meter.record(50ms, 8, lesson, 0, :storage_wait)
  meter.record(80ms, 8, lesson, 0, :running)
  meter.record(90ms, 8, lesson, 0, :sleeping)

  // From a timer, several times in each window.
  for tick in 1..=30 {
    now = 100ms * tick
    while meter.poll(now) is some(event) {
      match event {
        :fired(firing) => if firing.frozen is some(group) { Console.print("{now}: freeze {group}") }
        :thawed(group) => Console.print("{now}: thaw {group}")
      }
    }
  }

  lost = meter.stall_time(:storage)
  Console.print("partial {lost.partial}, total {lost.total}")
  Console.print("{meter.pressure(:storage, :ten_seconds).partial}% lately")
}
```
```text
400ms: freeze 1
2.4s: thaw 1
2.7s: freeze 1
partial 700ms, total 690ms
5.89% lately
```

To see a whole simulated laptop, with a scheduler and a disk, run `stet run demo/main.stet` in this folder. Under background load its lesson draws 6 to 9 frames a second without triggers, and 36 to 50 with them.

## What a kernel must do
Make one `Meter` from a `Config`, which gives the number of cores, the most tasks, each group's role and the triggers. A **group** is a set of tasks that are frozen together, such as one program's. Only `background` groups are ever frozen. Any number of groups can be `foreground`, so give that role to the lesson and to the services that it needs, such as the display. The kernel then has four duties.

### 1. Report
Call `record` whenever a task changes its state, its core or its group. Call `set_role` whenever a group changes its role, as when the student switches programs.

### 2. Poll
Call `poll` from a timer, several times in each trigger's window, and repeat it each time until it returns none. Only a poll updates the readings, fires a trigger or ends a freeze whose time is up. Poll just before the laptop sleeps too, so that the time up to then is counted.

### 3. Stop and resume
- **Stop a group's tasks** when a `fired` event names it as `frozen`, or when your own call of `freeze` succeeds. That call has no event.
- **Stop any task that starts in a frozen group, or moves to one,** whoever froze the group. There's no event for that, so ask `is_frozen`. The meter takes such a task to be stopped, so if it keeps running it can hold up the lesson, and no trigger will blame it.
- **Resume a group's tasks** at its `thawed` event. That comes from `poll`, or from `set_role` if it brings a frozen group to the foreground.

### 4. Tell of a jump
The meter can't tell a jump of the clock from a long wait, so tell it with `jump_clock(now)`.

- **On waking, call it first,** before any other call, unless your clock stops in sleep.
- **If a call with the right time fails with `clock_went_back`,** an earlier one gave a wrong time. Call `jump_clock` with the right time, and make the failed call again.
- **A wrong time that's up to a second ahead makes no call fail,** but if it's a report's, that task's reports are ignored until the clock passes it. If you know of one, call `jump_clock` with the right time.
- **Give no time from the old clock afterward.** It could fail, or be taken for a long wait.

## The calls
| Call | What it does |
|-|-|
| `record(now, task, group, core, state)` | Reports a task's change of state, core or group. |
| `poll(now)` | Updates the readings, and returns the next event that's due. Repeat it until it returns none. |
| `set_role(now, group, role)` | Moves a group to the `foreground` or the `background`. A frozen group that comes to the foreground thaws, and the call returns that event. |
| `freeze(now, group, length)` | Freezes a background group of the kernel's own choosing, at once. A poll returns its thaw. |
| `jump_clock(now)` | Says that the clock has jumped, and gives its new time. The uptime doesn't move. |
| `core_stall_time(core, resource)` | Returns one core's partial and total stall since boot. |
| `stall_time(resource)` | Returns the machine's partial and total stall since boot. |
| `pressure(resource, horizon)` | Returns the machine's stall as a percentage, in a moving average over `ten_seconds`, `one_minute` or `five_minutes`. |
| `group_stall_time(group, resource)`, `group_pressure(group, resource, horizon)` | Return the same two readings for one group. |
| `foreground_stall_time(resource)`, `foreground_pressure(resource, horizon)` | Return the same for the foreground. |
| `is_frozen(group)` | Returns whether the group is frozen now. |

Stall times and averages are as of the last poll. A call that fails gives a `Problem`, and changes nothing.

## The clock and the uptime
There are two times. The **clock** is the kernel's, and all cores share it. A call's `now` is a reading of that clock, as the time since boot. The **uptime** is the meter's own count, which leaves out the jumps that it was told of, and never goes back. Stalls, windows and freezes are all measured in uptime.

**Late calls.** Calls take effect in the order that they're made. A call whose `now` is at most 1 s before the clock's latest accepted reading is taken as made at the present uptime. One that's earlier still means a broken clock, so the call fails until `jump_clock` lets the kernel go on.

The one exception is a report that's older than the same task's newest report, which succeeds and changes nothing. That goes by the times that were given, allowing for jumps, even if both were late. With equal times, the later call stands.

**Jumps.** The reading that's given to `jump_clock`, earlier or later, stands for the present uptime, and later calls count from there, late ones too. Waits, readings, windows and freezes carry on.

A jump can't take back uptime that the meter has already accepted. If a call gives a time that's an hour ahead, or comes before `jump_clock` on waking from an hour's sleep, the uptime has grown by that hour. Waits that were open count for all of it, in the readings and the windows, so a trigger can still fire for it and freeze a group. Freezes that would have ended in it are due to thaw. It also counts toward the limit of a thousand years, and once those are used up, only a new meter can go on.

## What it measures
Each task is in one of these states.

| State | Waits for | Meaning |
|-|-|-|
| `sleeping` | | Has nothing to do, hasn't started or has exited |
| `running` | | Doing useful work |
| `runnable` | processor | Queued for a core |
| `reclaiming` | memory | Has a core, but is using it to free memory |
| `reclaim_preempted` | processor, memory | Lost its core while reclaiming |
| `memory_wait` | memory | Blocked until memory is free |
| `swapping_in` | memory, storage | Blocked while a page is read back |
| `storage_wait` | storage | Blocked on a read or a write |

A core's stall on a resource is **partial** while any of its tasks waits for that resource. It's also **total** while none of its tasks is `running`. Frozen tasks are left out of both.

A group's stall follows the same rule over its own tasks, on whichever cores they are. Each moment counts once, and other groups make no difference. The **foreground** is the tasks of all foreground groups, taken as one group. A change of group or of role counts from then on.

The machine's stall grows at each poll by the cores' stalls added together, times the time in which any core was busy, divided by the cores' busy times added together. A core is **busy** while any of its unfrozen tasks isn't `sleeping`. So a lesson that's stuck on one of four busy cores reads 25%. If cores are stalled whenever they're busy, the machine's stall is all the time that any was busy, however the tasks move.

## Triggers
A trigger `watches` the `machine`, unless it says the `foreground`. It fires when the stall of what it watches reaches its `threshold` within its last `window`. It freezes the unfrozen background group that contributed most in that window, for `freeze_for`, and in a tie it takes the one with the lowest number. But if the unfrozen background groups, added together, contributed less than a tenth of that stall, it freezes nobody. One list can have both kinds of trigger, and a group that either freezes is frozen for both. NOTES.md has the finer rules.

```stet
Trigger {
  watches: :foreground,
  resource: :storage,
  extent: :total,
  threshold: 300ms,
  window: 1s,
  freeze_for: 2s,
}
```
Put that in the example above, and nothing is frozen, since the lesson only waits for 30 ms. Take out the two lines that end its wait, and the updater is frozen at 400 ms.

- **Watch the foreground to keep the student's program responsive.** The trigger sees a stuck lesson however busy the background keeps the other cores, leaves background work alone while the foreground isn't waiting, and keeps its window when the student switches programs.
- **If a foreground service keeps running, watch `partial` stall.** The foreground's stall is total only while none of its tasks is `running`. So a service such as the display hides it, and a trigger on `total` stall never fires, however long the lesson is stuck.
- **Watch the machine to limit stall whoever suffers it,** as when background work is thrashing memory before the lesson needs any, or no group is foreground. It can miss a lesson that's stuck on a busy machine, and can freeze work that isn't holding the lesson up.

A group's contribution is added up over its tasks, as this table says. It's the same whether the trigger watches partial or total stall.

| Resource | To the machine's stall | To the foreground's, only while the group is background |
|-|-|-|
| Memory or storage | The time that each waited for that resource | The time that each waited for it while a foreground task, on any core, did too |
| Processor | The time that each held a core, `running` or `reclaiming`, while another task waited for that core. That task may be of the same group, but not of a frozen one | The time that each held a core while a foreground task waited for that core |

Waiting for the processor counts as stall, and contributes nothing. A group that fills memory or the disk's queue, and never waits, isn't blamed, since task states can't show it.

## Freezing a group yourself
Use `freeze` when your kernel knows who's to blame and task states don't show it. The usual sign is a memory trigger that fires and freezes nobody: the lesson is swapping because another program has filled memory, and that program never waits. Choose the background group that holds the most, in the loop that polls. In this sketch of that loop's arm, `stop_tasks` and `largest_background_group` are your kernel's own.

```stet
:fired(firing) => if firing.frozen is some(group) {
  stop_tasks(group)
} else if firing.trigger == memory_trigger and largest_background_group() is some(hog) {
  meter.freeze(now, hog, 2s)
  stop_tasks(hog)
}
```

- **The choice is all yours.** The group needn't have contributed anything. A trigger also freezes nobody when the lesson is its own trouble, so check that the group is large enough to matter.
- **A group that's already frozen stays so until the later of the two ends,** and thaws once. So a call at every firing keeps it frozen through a steady stall, if the length is at least the window plus the longest gap between polls.
- **It isn't a firing,** so no trigger waits because of it. Triggers pass over the group while it's frozen.
- **It fails for a foreground group,** a length of zero or less, an unknown group or a bad time.

## Limits and costs
A meter takes up to 65,536 cores, 65,536 groups and 2^32 - 1 tasks. Both the clock and the uptime can go up to a thousand years. It needs 14 bytes for each task, about 460 for each core, about 600 for each group, 32 for each pair of a group and a core, and about 1 KB for each pair of a group and a trigger.

No call looks through the tasks. A state change updates a few counters for the core and group that the task leaves, the ones that it joins, the foreground and the machine. A freeze, a thaw or a change of role visits each core. A poll visits each group once for every core and every trigger, and twice more. With 4 cores, 32 groups and 3 triggers, bench/main.stet measured about 4 µs for a poll, up to 1 µs for a change of role, and 40 ns for a random change among up to 10,000 tasks. Among ten million, cache misses take a change to about 240 ns.

## What's proved
These hold for every call that returns, on a machine of any size. proved.stet states the main ones as laws about whole histories of calls, and `stet prove --thorough` checks them all.

They all go by the uptime. So a wait counts only from when the meter hears of it, and one whose start and end are both reported late can count as nothing.

**Readings**
- Total stall never exceeds partial stall, for a core, the machine, a group or the foreground, or in an average.
- After a poll, `core_stall_time`, `group_stall_time` and `foreground_stall_time` are exact. Each is what a stopwatch would show that ran whenever one of its tasks was waiting, and for total stall, only while none was running. So waits that overlap are counted once, a task counts by its core, group and role at each moment, and a frozen task is neither stalled nor useful work.

**Triggers**
- A trigger's firings are at least a window apart.
- A trigger fires only when the stall in its window has reached its threshold. Once it has, and a window has passed since any last firing, the trigger fires before `poll` returns none.
- A trigger doesn't fire if what it watches hasn't stalled since the last poll before its window.
- A firing freezes the unfrozen background group that contributed most in the window, and the first of them in a tie. It freezes nobody if those groups together contributed less than a tenth of the stall that it reports, and otherwise always freezes one.

These are proved of the meter's own figures for a window, which have two gaps:
- **They're estimates from the polls.** If polls are far apart, a trigger can miss a stall that reached its threshold, or fire for one that was over before its window.
- **The machine's stall and each group's contribution are only tested.** So it's only tested that a trigger on the machine sees the right stall, that the right group is blamed, and that a trigger on the foreground freezes only a group that has been in its way.

**Freezes**
- A foreground group is never frozen, by a trigger or by `freeze`, and stays foreground until `set_role` moves it.
- A freeze lasts for its trigger's `freeze_for`, or the length that was given to `freeze`. If it's extended, it lasts to the latest of its ends. It ends sooner only if the group comes to the foreground.
- Once a freeze's time is up, `poll` returns the thaw before it returns none. However often the freeze was extended, the kernel is told of its thaw exactly once.
- `freeze` never shortens a freeze, freezes no other group, and leaves the triggers as they were.
- Groups are frozen and thawed just as the events and the successful calls of `freeze` say, and `is_frozen` always agrees with them.

**Calls**
- An older report never replaces a newer one of the same task: it changes nothing. Every other report that succeeds takes effect.
- Any other call of `record`, `poll`, `set_role` or `freeze` that's up to a second late, and not before boot, does exactly what it would have done at the present uptime, though a report keeps the time that it gave. The uptime never goes back.
- `record`, `poll`, `set_role` and `freeze` fail for an unknown id, or a time that's over a second late, before boot or past the thousand-year limit, by the clock or by the uptime. `freeze` also fails for a foreground group or a length of zero or less. They fail for nothing else, and a failure changes nothing.
- `jump_clock` changes nothing but which reading of the clock stands for the uptime. It fails just for a time before boot or past the limit, and then changes nothing.
- Those five calls never allocate.
- `record` adds its task to a stall counter, or takes it off one, at most eight times, and updates the machine's busy time at most twice. That it does no other work that grows with the machine is only tested.

## What's only tested
`stet test --thorough --scripts` runs the tests.

- **The machine's stall, the moving averages and each group's contribution are right.** Random histories compare these, and every event, with a plain version that looks at every task and keeps its averages in floating point. They mix both kinds of trigger with calls of `freeze`, and have windows from a microsecond to an hour, and up to 300 cores, 300 groups or 70,000 tasks. Other histories keep the cores stalled whenever they're busy, and check that the machine's stall is all the time that any was. Examples go on to the most cores, the most groups and the longest time.
- **A jump of the clock changes no answer at all.** The laws above hold across jumps, but don't give every figure. In half of the histories that go to the plain version, the meter is told of jumps, and the plain version's clock never jumps.
- **A window comes close to what every poll showed,** though it forgets some. At any pace of polling, and for either kind, a trigger's stall, and its choice of a group or of none, lie between those of windows a 32nd shorter and a 32nd longer.
- **A call's cost doesn't grow with the tasks.** test/cost.stet times state changes, polls, changes of role and `freeze` with 8 to 100,000 tasks, and state changes with many cores, groups or triggers. It fails if any takes over twice as long as on the smallest machine.

The ranges in a `Config` and a `Trigger` (`0s < threshold <= window`, and `freeze_for > 0s`) are checked at run time, and so are the package's own indexes and sums. A check that fails is a panic. Nothing proves that a call never panics.
