# Reviews

## 2027-01-08, of d864870
**No bug was found.**

### What was tried
- **A separate model,** written for this review, that follows every pairing a minute at a time. It agreed with the built command on 33,000 random policies and logs, with gaps, all three preferences and roundings from 1 to 60. It compared the minutes under each limit, the limit named, the pairs, both lists and the suggested rests. It also agreed on 11,000 plans of up to four steps, with their due times.
- **Odd input:** a byte-order mark, bare CRs, stray quotes, repeated columns, rows and headers, a file cut short, 19 ways to write a time, 13 bad roundings, both files on standard input, and a full disk. Each was read sensibly or refused with a message.
- **Large logs:** a year with a row for each minute, and 60,000 rows of rival pairings, under each preference. The slowest took under 6 seconds.
- **Likely loads:** 144,000, with up to 20 stops or 100 hours of driving, under five policies. None was refused, and the slowest took 1.2 seconds. A single drive of 200 hours is planned, and one of 250 is refused after 11 seconds, as README.md allows.
- **The library,** from another project, with times before 1970 and rounded rests. `Replay` agreed with the report.

### For the owner to decide
README.md or NOTES.md allows each of these, but each could mislead a dispatcher. All use examples/policy.json and `--starts-rested`.

1. **A load is called late when it could be on time,** and the output doesn't say that another plan might do better. Should it, or should a plan try these?
   - *Waiting in the berth.* Log 3 hours of driving, 3 off duty and 4 driving. The load is 5 hours of driving, not before 7 hours from now, and due in 12. The plan waits off duty, adds a rest, and is 3h00m late. With those 7 hours as a `sleeper` step, it's on time.
   - *Finishing a break at a stop.* Log 1 hour on duty. The load is 420 minutes of driving, 20 on duty and 120 driving, due in 570. The plan is 0h20m late. With 10 minutes off duty after the stop, it's on time.
2. **Rounding can turn the best rest from minutes into a whole night** (question 12 in NOTES.md). Log 270 minutes on duty, 60 driving and 7 off duty. The best rest is 0h23m, for 8h00m of driving. With a rounding of 15 it's 10h00m, which gains just 7 minutes over the 0h30m that's listed below it. The ticket's "0h23m becomes 0h30m" reads as if `Best rest` would say 0h30m.
3. **Leaving a minute of rest out of the log can give hours of driving.** Log 4 hours of driving, 10 off duty, 2 on duty, 5 driving and 7 in the berth, and the driver may drive 0 minutes. Leave the last minute of the 10 hours unlogged, and they may drive 359. README.md says that a shorter rest can leave more time (question 5), but it follows that a gap isn't always the cautious reading.
