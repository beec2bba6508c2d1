# Notes

## Open questions
- **What does a group contribute?** SPEC.md doesn't say. Here it's the time that each of the group's tasks spent waiting for the resource, added up. For the processor, it's also the time that they held a core while another task waited for it. The meter sees only task states, so a group that fills memory and never waits for it isn't blamed.
- **When is "later"?** A group thaws after a fixed time that its trigger gives, even if the laptop is still struggling. Waiting for calm could freeze it for good, perhaps while it holds a lock that the lesson needs.

## Rules that must always hold
1. Total stall time never exceeds partial stall time.
2. Waits that overlap on a core are counted once.
3. A trigger fires at most once per window.
4. The foreground lesson is never frozen.
5. Frozen tasks don't count as stalled.
6. A trigger freezes the background group that contributed most, and that group is thawed later.
7. A state change updates only a few counters, however many tasks exist.
