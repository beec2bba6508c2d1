# Notes

## Rules that must always hold
1. Total stall time never exceeds partial stall time, for a core, the machine, a group or the foreground.
2. The stall of a core, a group or the foreground is exactly what one stopwatch would show, so waits that overlap are counted once. It goes by each task's core and group, and each group's role, at each moment.
3. If cores are stalled whenever they're busy, the machine's stall is all the time that any was busy.
4. Frozen tasks don't count as stalled.
5. A trigger fires at most once per window.
6. A trigger freezes nobody for a stall to which the unfrozen background groups, added together, contributed less than a tenth. If they contributed a tenth or more, it freezes the one of them that contributed most, and that group is thawed later.
7. A trigger on the foreground fires only if the foreground has waited, and never freezes a group that hasn't been in its way.
8. The foreground lesson is never frozen, by a trigger or by `freeze`.
9. `freeze` can extend a freeze and never shortens one. However often a freeze is extended, the kernel is told of its thaw exactly once.
10. A call that's up to a second late does exactly what it would have done at the present uptime, so the uptime never goes back. The one exception is that an older report never replaces a newer one of the same task, and for that a late report keeps the time that it gave.
11. After the kernel reports a jump, calls answer as if the clock hadn't jumped. Only the limits of boot and a thousand years still go by the clock.
12. A state change updates only a few counters, however many tasks, cores, groups or triggers there are.

## Other rules
- A call that's wrong in several ways fails for the first of these: an unknown task, an unknown group, an unknown core, a length of zero or less, a foreground group, and a bad time.
- Reports are put in order by the task's number, even if the kernel has reused it. One that repeats the task's state, or is of a frozen task, counts as its newest like any other, and one that fails doesn't.
- The meter doesn't check that only one task runs on a core, so the two halves of a context switch can be reported in either order.
- The kernel can keep reporting a frozen group's tasks. They contribute nothing, even if they're reported as holding a core, and they count again in their latest states when the group thaws.
- A freeze ends at the first poll that's at or after its time, even if the laptop is still struggling. Until that poll, `freeze` extends it with no break.
- Thaws come before firings. A group that has just thawed can be frozen again at once, if what it contributed earlier is still in some trigger's window.
- Triggers fire in the Config's order. Two that fire together can freeze two groups, if the groups that the first leaves unfrozen still make up a tenth of the second's stall.
- A stall stays in each window after it ends, and after the group that caused it is frozen. So a trigger can still fire for it, and freeze another group.
- A trigger never freezes a group that has contributed nothing since the last poll before its window. A firing that freezes nobody still makes the trigger wait a window.
- A trigger on the machine blames a background group for all that it did in the window, even while it was foreground.
- A trigger on the foreground blames a group for being in the way of whatever was foreground at the time. That blame stays in the window when roles change, so a group that visits the foreground and goes back can still be frozen for what it did before the visit.
- Stall and contributions are taken to be spread evenly between two polls. A window forgets a poll if those on either side are at most a 32nd of its length apart.
- Each poll rounds the machine's stall down to a microsecond. So does a window's estimate of the stall, and of each group's contribution before those are added together. Percentages are rounded to the nearest hundredth.
