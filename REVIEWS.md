# Reviews
The owner has decided on the numbered behaviors below. 1, 3, 9 and 10 have since been changed, and README.md now has advice for 13. The others stay as they are.

## 2027-01-07, at 5e93c37
**No bug found in the program.** One sentence of README.md promised too much (see the end).

### What I tried
All of it was through a separate project that imports the package.
- 3,000 random histories against an oracle written for this review. They mix both kinds of trigger with `freeze`, changes of role, late calls, refused calls, ties, and steps from a microsecond to years. All 800,000 answers agreed, with 30,000 firings among them.
- The limits: no tasks, the longest freeze, and a million tasks stalled on 65,536 cores for a thousand years. Nothing panicked. Thawing 65,536 groups at once takes 1.2 s, and 1,024 take under 20 ms.
- README.md's example and its two variations, the demo, the benchmark, and the memory for a core and a group. They're about as it says.
- Each gap that README.md or NOTES.md names.

### For the owner to decide
These follow the written rules, but could hurt a student. Unless it says otherwise, group 0 is the lesson, there are two cores and a poll every 100 ms, and the trigger is for 300 ms of partial storage stall in 1 s, and freezes for 4 s.
1. **One time that's far ahead stops the meter, with groups still frozen.** Group 1 is frozen at 300 ms, and one `record` then gives 1 h by mistake. It's accepted. Every call with the right time fails with `clock_went_back` for the next hour, so group 1 doesn't thaw, even by `set_role`. Should a kernel be able to recover without a new meter?
2. **A group can be frozen for a stall that another group's freeze has already dealt with.** The trigger watches the foreground. The lesson and group 1 wait from 0, and group 2 waits for just the first 30 ms. The kernel freezes group 1 at 250 ms, and at 300 ms the trigger freezes group 2. Likewise, if the lesson and both groups wait from 0, and the lesson's and group 2's waits end at 600 ms, group 1 is frozen at 300 ms and group 2 at 1.3 s, when nothing has waited for 700 ms.
3. **A wait that's open when the laptop sleeps counts for the whole sleep.** The lesson and group 1 begin reads 5 ms before the lid shuts, and the kernel polls before and after, as README.md advises. An hour later the meter shows an hour of stall and 100% pressure, and freezes group 1. Should README.md tell kernels to report tasks as `sleeping` first, or to use a clock that stops?
4. **A late poll can miss a stall, or act on one that's over,** and timers may well be late on a struggling laptop. With one poll at 5 s, a lesson that's been stuck since 4 s fires nothing. With one poll at 3 s, a wait beside group 1's from 0 to 1 s freezes group 1.
5. **A stuck lesson can go unseen.** In 5 s of waiting beside group 1, it never fires a trigger on the foreground's total stall while a foreground service, such as the display, keeps running. Nor does it fire one on the machine if three other cores are busy.
6. **A wait that's reported late can count as nothing.** After a poll at 1 s, reports that the lesson waited from 100 to 900 ms both succeed, and its stall stays 0.
7. **A trigger on the machine can freeze the last lesson for its own waiting.** Group 0 waits from 0 to 290 ms. The student then switches to group 1, which waits too. At 300 ms group 0 is frozen, though it has done nothing in the background.
8. **A memory hog's victim is frozen before the hog.** A memory trigger watches the foreground. The lesson and group 2 swap, and group 1 never waits. At 300 ms group 2 is frozen, so README.md's loop doesn't freeze group 1 until 1.3 s.

### README.md's advice on keeping a group frozen
It said that a `freeze` at every firing, "with a length over the window", keeps a group frozen while the trigger keeps firing. With a steady stall, a 1 s window, a length of 1.1 s and a poll every 300 ms, the group thaws just before each later firing, at 1.5 s, 2.7 s and so on. The program does as the ticket asks, so the next commit corrects the sentence.

## 2027-01-07, a second look, at 9ab65e1
**No bug found.**

### What I tried
All of it was through a separate project that imports the package, and looks where the review above didn't.
- 1,000 random histories, each changed in eight ways that shouldn't alter an answer: renumbered cores and tasks, added idle cores and groups, every core doubled (with no triggers), memory swapped with storage, states that last no time, refused calls, a copy of the meter that goes its own way, and repeated polls. No event or reading differed, with 15,000 firings among them.
- The foreground's three averages against 1 - e^(-t/horizon), with polls from 1 µs to 10 s apart, at boot and 999 years after it. They're right to the hundredth.
- A near tie: two groups of a million waiting tasks that differ by one, in a window of 400 years. Both kinds of trigger freeze the larger.
- Other targets, through a small wrapper. README.md's example gives the same answers from C, where a poll's own frames take about 1 KB of stack. 300 random histories agree byte for byte in C, JavaScript and WebAssembly.
- A `Config` or a `Trigger` that's edited out of range after it's made, which panics as README.md says, and ids and times at the ends of their types, which are refused.
- Many triggers. With 1,000 that all fire at once, the slowest round of polls takes under 1 ms, and with 10,000 it takes 53 ms. I couldn't try 2^32 - 1 tasks, since their 24 GiB couldn't be allocated.

### For the owner to decide
These are in addition to the eight above, and have the same setup. They also follow the written rules.

9. **The machine's stall shrinks when waiting tasks move between cores.** On four cores, the lesson and group 1 are the only tasks. Both wait for 5 s, and move together to the next core every 25 ms. No work is done, yet the machine shows 1.25 s of stall, and a trigger on it never fires. With a poll every 25 ms it fires at 300 ms. More waiting can also read as less: a wait of 100 ms on core 0 reads 100 ms, but 83 ms if another task waits for 40 ms on core 1. Should a core that's idle for part of the time between two polls pull the mean down?
10. **Two reports of one task that arrive out of order can invent a long stall.** The trigger watches the foreground, and group 1 waits from 0. The lesson's `sleeping` at 11 ms reaches the meter before its `storage_wait` at 10 ms. Both succeed, and the older state stays until the task's next report. Group 1 is frozen at 400 ms, and at 5 s the lesson shows 4.989 s of stall for a wait of 1 ms. Should README.md say that each task's own reports must come in order?
11. **A group with many brief waits is frozen before one that never stops.** The trigger watches the foreground. The lesson and one task of group 1 wait from 0, and eight tasks of group 2 wait for just the first 40 ms. Group 2 is frozen at 300 ms, and group 1 not until 1.3 s.
12. **A trigger on the machine's total stall can freeze a group that had no part in it.** On core 0, group 1 has one task running and one waiting, so that core has no total stall. Group 2 waits alone on core 1. Group 1 is frozen at 600 ms, and group 2 not until 1.6 s.
13. **A task that joins a frozen group gets no event, and no blame if it keeps running.** A processor trigger watches the foreground, on one core. The kernel freezes group 1 for 4 s. At 50 ms, a task that's keeping the lesson from the core moves from group 2 to group 1. Group 2, now empty, is frozen at 300 ms, and the firings at 1.3, 2.3 and 3.3 s freeze nobody. Should README.md tell kernels to stop a task that starts in a frozen group, or moves to one?
