# Notes

## Rules that must always hold
1. If I drive the minutes that I was told I have, they're in neither list of violations, then or later, and the drive leaves both lists just as they were.
2. One minute more is never free: under every preference, the next report shows a minute over a limit that wasn't shown over it before, in one list or the other. It's that very minute, over the limit that was named, unless it tips `fewest_violations` to another pairing (see "Choosing among pairings" below).
3. Every minute of my log has exactly one duty status.
4. Time that nobody logged never counts as rest toward the minutes that I may drive.
5. Only rests that the policy allows are paired, and where there's a choice, it follows the policy's preference.
6. Every minute that I drove over a limit is in just one of the two lists, under that limit, and no other minute is in either.
7. If I take a rest that was suggested, I get the minutes that it promised.
8. If I log a plan as given, none of its driving is in either list of violations, and I end with the minutes that it promised.
9. A plan has every step in full and in order, none too early, and says "on time" only if none is late.
10. Every rest that's suggested, or added to a plan, is a multiple of `rest_rounding_minutes`.
11. That setting never changes the minutes that I may drive now, either list of violations, or the paired rests.
12. Every line of my log or load, but for the header and blank ones, counts as a row of its own, or the file is refused.
13. I get the best plan or a refusal. With the example policy and up to 2,000 steps, that takes at most 30 seconds and 2 GB.

## Other rules
These are the rules that neither SPEC.md nor README.md gives.

### The limits
- Only driving is a violation. Other work past a limit is allowed, and still counts.
- When limits run out together, the one named is the first of week, workday, driving and break.
- The week rolls by the day. Days are 24 hours long, at a fixed offset from UTC, so they don't follow daylight saving time.
- Hours that come back to the week during a drive count only if the driver can legally drive until then.

### Gaps and the two lists
- Unlogged time is every gap, including one up to `--now`, and all time before the log unless the driver started rested. So by default every limit starts used up, and driving is over it until the log shows the rest that renews it.
- The replay that sorts the two lists, with the unlogged time in the berth, follows all the same rules. Driving that was legal in the real log is excused there wherever it is in the log, but still uses up the limits.
- A stretch that's partly a violation and partly a possible one is divided between the lists. Touching minutes over one limit are joined within each list.

### Rests and pairs
- A rest is an unbroken run of `off_duty` and `sleeper`, in any mix. The whole of a paired rest is left out of the workday, and not just its time in the berth.
- Half of a pair counts for nothing until the other half is taken, since the driver may never take it. Finishing the pair can therefore clear a violation that an earlier report showed.
- A violation between two rests is reported, and doesn't spoil their pair.
- A reset may be the second rest of a pair. Any rest, even a reset, may end one pair and begin the next.
- If the driver started rested, a rest at the top of the log is a reset however short it is. It may begin a pair by its logged time in the berth, and is then listed by its logged start and length.

### Choosing among pairings
- The preference chooses only among the pairings that keep legal minutes legal. A minute was legal if a report just before it would have allowed it under all four limits.
- The preference looks only at the driving and workday limits, since pairing affects no others. When every pairing is out of time, the least overdrawn has the most left.
- Under `fewest_violations`, driving alone can tip the choice. A driver who goes past a limit can reach a minute at which another pairing has no more violations, and more time. The report then shows that pairing's earlier violation, and not this minute.

### Suggested rests
- A suggested rest is counted from now, on top of any that's under way, and its minutes are for a rest of just that length.
- The best rest is the one that leaves the most minutes of driving, however long it takes. The shorter rests that help are listed beside it.
- Rests are listed until one off duty gives as much as the policy's smallest limit, since a driver may have no berth. The berth is listed only where it beats time off duty and every shorter rest, and only until some rest gives that much.

### Plans
- A driver is "already resting" if the last minute, logged or planned, was off duty or in the berth. After a gap up to `--now`, they aren't.
- A plan adds at most one rest in any one place. A rest that completes a reset or a restart counts the rest that's under way, including the reset that `--starts-rested` stands for. Only the part that's added is rounded.
- With the example policy, ten steps with 60 hours of driving have to be planned in seconds, and not refused. So do 7 days of 15 stops (`test/limits.py` has that route).
- A plan has to be fit to log, so its year 9997 ends in UTC, as a log's does. If the best plan ends later, the load is refused, and no other plan is offered.

### Input
- Every length in a policy is from 1 minute to 366 days, and every time is in the years 1 to 9997.
- A policy is refused if it has an unknown name, a restart shorter than its reset, a break longer than its reset, `other_minutes` above `sleeper_minutes`, or a week that could never be filled.
- A line break in a cell is an LF or a CR. A file that has one is refused for the first, before any other fault in its rows.
- `--now` can't be before the end of the log.
- A step's minutes are written in digits alone, and its due time may be before its `not_before`.
