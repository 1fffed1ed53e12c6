# Reviews

## 2027-01-08, of f0ae28a
A second look, where the review below didn't go. **One bug was found,** in the memory and time that a plan takes. No wrong answer was found.

### Bug: a week's delivery route takes 12 GB and about a minute to plan
**The input** is examples/policy.json, `--starts-rested`, and this log and load. It's 7 days of 30 stops, each with a 90-minute window. That's 35 hours of driving and 77 of work, so the week runs out on the last day.

    printf 'start,end,status\n2027-01-01T00:00-06:00,2027-01-01T01:00-06:00,off_duty\n' > log.csv
    awk -v days=7 -v stops=30 -v drive=10 -v slack=3 -v work=12 '
      function at(m) { return sprintf("2027-01-%02dT%02d:%02d-06:00", d, m / 60, m % 60) }
      BEGIN {
        print "status,minutes,not_before,due"
        for (d = 1; d <= days; d++) for (s = 0; s < stops; s++) {
          t = 420 + s * (drive + slack + work) + drive + slack
          print "driving," drive "," (s ? "" : at(420)) ","
          print "on_duty," work "," at(t) "," at(t + 90)
        }
      }' > load.csv
    tmp/main examples/policy.json log.csv --starts-rested --load load.csv

**The right answer** is a plan or a refusal, at about the cost that README.md warns of: "20 seconds and over a gigabyte". The owner asked that a load with too many plans be refused "rather than hang". Nobody would read that warning as more memory than a dispatcher's computer may have.

**What the program did,** with those five numbers changed. Memory is the peak resident size, on a machine with 23 GB.

| days, stops, drive, slack, work | Driving | Result | Time | Memory |
|-|-|-|-|-|
| 7, 30, 10, 3, 12 (as above) | 35 hours | planned | 45 s, and 62 s on a second run | 12 GB |
| 10, 12, 30, 10, 20 | 60 hours | refused | 30 to 39 s | 10 GB |
| 10, 40, 8, 2, 9 | 53 hours | refused | 28 s | 13 GB |
| 7, 60, 5, 1, 6 | 35 hours | stopped by the reviewer, unfinished | 31 s | 15 GB by then |
| 6, 30, 10, 3, 12 | 30 hours | planned | under 0.1 s | 14 MB |

### What else was tried
- **Longer plans, against every plan of the shape,** listed from `hours.report` alone in another project. All 5,893 loads of 5 to 10 steps agreed, after logs of up to 30 rests, under four sets of limits, all three preferences and five roundings. Another 107 had too many plans to list.
- **On those 6,000 logs,** adding a minute at a time to a `Replay` gave the report's limits, pairs and both lists. None of 3.6 million rests that mix the berth with time off duty beat the best rest, counting up to the policy's smallest limit.
- **A search for the hardest ten steps with 60 hours of driving,** over 3,000 loads, with weeks partly used and some with rounding. None was refused, and the hardest took 3 seconds.
- **Odd input:** 13 kinds of notes column, rows that are short, long or run together, UTF-16, 36 ways to write a time, 23 changes to the policy, misused options, a link, pipes, and the report fed back as a log. Each was read sensibly or refused, but for the two below.

### For the owner to decide
1. **Ditto marks in a notes column hide a row, with no warning.** Two cells that hold just `"` are valid CSV for one long note, so the second one's row is lost. This log gives 420 minutes, as of the end of its second entry, and no violations. Without the marks it gives 0 minutes, and 2 hours over the break limit. Should a cell with a line break in it be refused?

       start,end,status,notes
       2027-01-08T00:00Z,2027-01-08T01:00Z,on_duty,Dallas
       2027-01-08T01:00Z,2027-01-08T02:00Z,driving,"
       2027-01-08T02:00Z,2027-01-08T11:00Z,driving,"

2. **`--load a.csv --load b.csv` plans only b.csv,** and says `Load: on time` with no word of a.csv. Should a second `--load` be refused?
3. **NOTES.md says that rests are listed until one gives as much as the smallest limit, but the list goes on until one off duty does.** Log 3 hours of driving, 3 off duty and 2 driving. It lists 7h00m in the berth and then 10h00m off duty, both for 8h00m. That suits a driver with no berth, so it's probably the note that should change.

## 2027-01-08, of d864870
**No bug was found.**

### What was tried
- **A separate model,** written for this review, that follows every pairing a minute at a time. It agreed with the built command on 33,000 random policies and logs, with gaps, all three preferences and roundings from 1 to 60. It compared the minutes under each limit, the limit named, the pairs, both lists and the suggested rests. It also agreed on 11,000 plans of up to four steps, with their due times.
- **Odd input:** a byte-order mark, bare CRs, stray quotes, repeated columns, rows and headers, a file cut short, 19 ways to write a time, 13 bad roundings, both files on standard input, and a full disk. Each was read sensibly or refused with a message.
- **Large logs:** a year with a row for each minute, and 60,000 rows of rival pairings, under each preference. The slowest took under 6 seconds.
- **Likely loads:** 144,000, with up to 20 stops or 100 hours of driving, under five policies. None was refused, and the slowest took 1.2 seconds. A single drive of 200 hours is planned, and one of 250 is refused after 11 seconds, as README.md allows.
- **The library,** from another project, with times before 1970 and rounded rests. `Replay` agreed with the report.

### For the owner to decide
README.md or NOTES.md allows each of these, but each could mislead a dispatcher. All use examples/policy.json and `--starts-rested`.

1. **A load is called late when it could be on time,** and the output doesn't say that another plan might do better. Should it, or should a plan try these?
   - *Waiting in the berth.* Log 3 hours of driving, 3 off duty and 4 driving. The load is 5 hours of driving, not before 7 hours from now, and due in 12. The plan waits off duty, adds a rest, and is 3h00m late. With those 7 hours as a `sleeper` step, it's on time.
   - *Finishing a break at a stop.* Log 1 hour on duty. The load is 420 minutes of driving, 20 on duty and 120 driving, due in 570. The plan is 0h20m late. With 10 minutes off duty after the stop, it's on time.
2. **Rounding can turn the best rest from minutes into a whole night** (question 12 in NOTES.md). Log 270 minutes on duty, 60 driving and 7 off duty. The best rest is 0h23m, for 8h00m of driving. With a rounding of 15 it's 10h00m, which gains just 7 minutes over the 0h30m that's listed below it. The ticket's "0h23m becomes 0h30m" reads as if `Best rest` would say 0h30m.
3. **Leaving a minute of rest out of the log can give hours of driving.** Log 4 hours of driving, 10 off duty, 2 on duty, 5 driving and 7 in the berth, and the driver may drive 0 minutes. Leave the last minute of the 10 hours unlogged, and they may drive 359. README.md says that a shorter rest can leave more time (question 5), but it follows that a gap isn't always the cautious reading.
