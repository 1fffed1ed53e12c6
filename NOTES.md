# Notes

## Open questions
None.

## Settled questions
The owner has settled all twelve of these. SPEC.md is a short brief. Where it's silent, the program follows the shape of the US hours-of-service rules, with every number taken from the company's policy.

1. **What does a gap count as?** SPEC.md only says that it isn't rest. It counts as driving against every limit, since it may have been. A gap isn't reported as a violation itself, but the driving after it can be. A minute that's over a limit is listed as a violation if it would be over that same limit even had all unlogged time been spent in the berth, and otherwise as a possible violation.
2. **What came before the log?** It's a gap too, unless the caller says that the driver started rested. So by default every limit starts used up, until the log shows the rest that renews it, and driving before then is over that limit. It's listed by the same rule as for any other gap.
3. **What is "the stated preference"?** SPEC.md states none, so the policy has to: `fewest_violations`, `most_time_left` or `earliest`. Followed blindly, any of them could re-pair old rests and turn minutes that had been reported as legal into a violation. SPEC.md forbids that, so the preference chooses only among the pairings that don't. A minute was legal if a report just before it would have allowed it under all four limits.
4. **Does half of a split count before the other half is taken?** No, since the driver may never take it. Finishing the pair can therefore clear a violation that an earlier report showed.
5. **May a full reset be half of a pair?** Yes. It may be the second half, and it may be the first as the half in the berth: its longest unbroken stretch there must reach `sleeper_minutes`, the later rest `other_minutes`, and those two together `total_minutes`. It's still a reset, and may end one pair and begin the next. Two resets are never a pair. This stands even though a shorter rest, or a gap that cuts a reset short, can then leave more minutes.
6. **Does a violation between two rests spoil their pair?** No. The violation is reported, and the pair stands.
7. **Which rest "helps most"?** The one that leaves the most minutes of driving, and not the most for each minute of rest. The shorter rests that help are listed beside it.
8. **Does the week roll by the day or by the minute?** By the day. Days are 24 hours long, at a fixed offset from UTC, so they don't follow daylight saving time.
9. **May driving alone change which rests are paired?** Yes, under `fewest_violations`. A driver who goes past a limit can reach a minute at which another pairing has no more violations, and more time. The stated preference still decides which minute is blamed, so the report then shows that pairing's earlier violation, and not this minute. But the minute is never free (rule 2).
10. **May legal driving move an earlier minute to the other list?** No. With its gaps in the berth, a log can have other pairs and less time left, so a drive that was legal can be over a limit there. Those minutes use up the limits there, but aren't held against any pairing.
11. **Should legal driving stay harmless after the driver stops?** Yes. It's discounted as question 10 says wherever it is in the log, and not just at the end.
12. **What if rounding a rest up changes what it gives?** Each rest is judged at its rounded length: it promises what that length gives, and is listed only if that still helps. Where it now falls short, a longer rest is listed, and may be the best, even if it's a reset.

## Rules that must always hold
1. If I drive the minutes that I was told I have, they're in neither list of violations, then or later, and the drive leaves both lists just as they were.
2. One minute more is never free: under every preference, the next report shows a minute over a limit that wasn't shown over it before, in one list or the other. It's that very minute, over the limit that was named, unless it tips `fewest_violations` to another pairing (question 9).
3. Every minute of my log has exactly one duty status.
4. Time that nobody logged never counts as rest toward the minutes that I may drive.
5. Only rests that the policy allows are paired, and where there's a choice, it follows the policy's preference.
6. Every minute that I drove over a limit is in just one of the two lists, under that limit, and no other minute is in either.
7. If I take a rest that was suggested, I get the minutes that it promised.
8. If I log a plan as given, none of its driving is in either list of violations, and I end with the minutes that it promised.
9. A plan has every step in full and in order, none too early, and says "on time" only if none is late.
10. Every rest that's suggested, or added to a plan, is a multiple of `rest_rounding_minutes`.
11. That setting never changes the minutes that I may drive now, either list of violations, or the paired rests.
12. Every line of my log or load, but for the header and blank ones, counts as a row of its own, or the file is refused.
13. I get the best plan or a refusal. With the example policy and up to 2,000 steps, that takes at most 30 seconds and 2 GB.

## Other rules
- A rest is an unbroken run of `off_duty` and `sleeper`, in any mix. The whole of a paired rest is left out of the workday, though only its longest unbroken stretch in the berth counts as sleep.
- The second rest of a pair has to start within `workday_minutes` of the end of the first, with no reset between them.
- One rest may end a pair and begin the next, but pairs don't cross or nest.
- The rest that `--starts-rested` stands for has no time in the berth. A rest at the top of such a log is a reset however short it is, and may begin a pair by its logged time in the berth. It's then listed by its logged start and length.
- A preference looks only at the driving and workday limits, since pairing affects no others. When every pairing is out of time, the least overdrawn has the most left.
- Only driving is a violation. Other work past a limit is allowed, and still counts.
- Unlogged time is every gap, including one up to `--now`, and all time before the log unless the driver started rested.
- To tell the two kinds of violation apart, the log is replayed by all the same rules with its unlogged time in the berth. That replay chooses its own pairs, as question 10 says, and changes nothing else in the report.
- A stretch that's partly a violation and partly a possible one is divided between the lists. Touching minutes over one limit are joined within each list.
- When limits run out together, the one named is the first of week, workday, driving and break.
- Hours that come back to the week during a drive count only if the driver can legally drive until then.
- A suggested rest is counted from now, on top of any that's under way, and its minutes are for a rest of just that length.
- Rests are listed until one off duty gives as much as the policy's smallest limit, since a driver may have no berth. The berth is listed only where it beats time off duty and every shorter rest, and only until some rest gives that much.
- A line break in a cell is an LF or a CR. A file that has one is refused for the first, before any other fault in its rows.
- `--now` can't be before the end of the log.
- Every length in a policy is from 1 minute to 366 days, and every time is in the years 1 to 9997.
- A policy is refused if it has an unknown name, a restart shorter than its reset, a break longer than its reset, `other_minutes` above `sleeper_minutes`, or a week that could never be filled.
- A driver is "already resting" if the last minute, logged or planned, was off duty or in the berth. After a gap up to `--now`, they aren't.
- A plan adds at most one rest in any one place. A rest that completes a reset or a restart counts the rest that's under way, including the reset that `--starts-rested` stands for. Only the part that's added is rounded.
- With the example policy, ten steps with 60 hours of driving are planned in seconds, and so are 7 days of 15 stops (`test/limits.py` has that route).
- A step that ends just at its due time is on time. A due time may be before the step's `not_before`.
- A step's minutes are written in digits alone.
- A plan has to be fit to log, so its year 9997 ends in UTC, as a log's does. If the best plan ends later, the load is refused, and no other plan is offered.
