# Notes

## Open questions
None.

## Rules that must always hold
1. Total stall time never exceeds partial stall time, for a core, the machine, a group or the foreground.
2. Waits that overlap on a core are counted once.
3. A trigger of either kind fires at most once per window.
4. The foreground lesson is never frozen, by a trigger or by `freeze`.
5. Frozen tasks don't count as stalled.
6. A trigger freezes nobody for a stall to which the unfrozen background groups, added together, contributed less than a tenth. Otherwise the one that contributed most is, and it's thawed later.
7. A state change updates only a few counters, however many tasks, cores, groups or triggers there are.
8. A call that's up to a second late does exactly what it would have done at the meter's latest time, so time never goes back. The one exception is rule 15, for which a late report keeps the time that it gave.
9. A group's stall, and the foreground's, is exactly what one stopwatch would show. It goes by each task's group, and each group's role, at each moment.
10. A trigger on the foreground fires only if the foreground has waited, and never freezes a group that hasn't been in its way.
11. `freeze` never shortens a freeze.
12. However often a freeze is extended, the kernel is told of its thaw exactly once.
13. If cores are stalled whenever they're busy, the machine's stall is all the time that any was busy.
14. After the kernel reports a jump, calls answer as if the clock hadn't jumped. Only the limits of boot and a thousand years still go by the time that's given.
15. An older report never replaces a newer one of the same task.

## Other rules
- A frozen group's tasks contribute nothing, even if they're still reported as holding a core.
- Any number of groups can be foreground. That's how a kernel protects its own services, such as the display.
- A group that has contributed nothing since the last poll before the window is never frozen by a trigger, and a trigger doesn't fire if there's been no stall since then. If there's no group to freeze, the trigger still fires, and still waits a window before it fires again.
- In a tie, the group with the lowest number is frozen.
- A firing freezes one group, and passes over those that are already frozen. So two triggers that fire together can freeze two groups, if the groups that the first leaves unfrozen still make up a tenth of the second's stall.
- Thaws come before firings, and triggers fire in the Config's order. A group that has just thawed can be frozen again at once, if what it contributed earlier is still in some trigger's window.
- `freeze` takes effect at once, with no event, whatever the group has contributed. It isn't a firing, and makes no trigger wait. The stall that the group caused stays in each window, so a trigger can still fire for it, and freeze another group.
- If the group is already frozen, `freeze` keeps the later of the two ends, even if the first has passed and no poll has thawed it yet. Its length counts from the meter's latest time, and has to be more than zero.
- A freeze ends at the first poll that's at or after its time, even if the laptop is still struggling.
- A trigger on the machine goes by the share of the cores' busy time that's stalled, so a lesson that's stuck on one of four busy cores reads 25%. It blames a background group for all that it did in the window, even while it was foreground.
- A trigger on the foreground blames a group for being in the way of whatever was foreground at the time. That blame stays in the window when roles change, so a group that visits the foreground and goes back can still be frozen for what it did before the visit.
- A trigger on the foreground's total stall blames groups for all the time that the foreground waited, even while another foreground task was running.
- The kernel can keep reporting a frozen group's tasks. They count neither as stalled nor as useful work, and count again in their latest states when the group thaws.
- Stall and contributions are taken to be spread evenly between two polls, so a poll that's later than a window dilutes a short burst, and can count one that was over before the window. A window forgets a poll if those on either side are at most a 32nd of its length apart, so it can act as if it were that much longer or shorter.
- Each poll rounds the machine's stall down to a microsecond. So does a window's estimate of the stall, and of each group's contribution before those are added together. Percentages are rounded to the nearest hundredth.
- Reports are put in order by the task's number, even if the kernel has reused it. One that repeats the task's state, or is of a frozen task, counts as its newest like any other, and one that fails doesn't.
- The meter doesn't check that only one task runs on a core, so the two halves of a context switch can be reported in either order.
