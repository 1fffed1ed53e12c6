# Driving Hours Left

A library, and a small command, that replay a trucker's duty log through a company's limits. They say how many minutes the driver may drive without stopping, which limit binds first, what was violated, when hours come back, and which rest would help most.

## The command

    stet build
    tmp/main examples/policy.json examples/log.csv

That prints [examples/report.txt](examples/report.txt), which begins:

    As of 2027-01-08 10:00 (all times are UTC-06:00)
    May drive: 105 minutes (1h45m)
    Binds first: break
    Best rest: 10h00m off duty, for 8h00m of driving (break limit)

The report is as of the end of the log, or of a later time such as `--now 2027-01-08T11:00-06:00`. The command exits with 0 after any report, 2 for bad input and 3 if its output was lost.

**The log** is CSV with the columns `start`, `end` and `status`, and `-` reads it from standard input. A status is `driving`, `on_duty`, `off_duty`, `sleeper` or `unlogged`. Times are whole minutes, with an offset from UTC. Rows may come in any order, but may not overlap.

**Time that isn't logged counts as driving,** and that includes the time before the log. So begin the log with a restart, or pass `--starts-rested` if the driver had full hours when it began.

**The policy** is JSON. [examples/policy.json](examples/policy.json) has the US limits for carrying property.

| Name | Meaning |
|-|-|
| `driving_minutes` | The most driving in a workday |
| `workday_minutes` | Driving has to end this long after coming on duty |
| `reset_minutes` | An unbroken rest this long starts a new workday |
| `utc_offset_minutes` | The home terminal's clock, for the week's days and for the report |
| `week` | No driving after `duty_minutes` of work in `days` days. Optionally, days begin `day_start_minutes` after midnight, and a rest of `restart_minutes` empties the week |
| `breaks` (optional) | A break of `minutes` is due after `after_driving_minutes`. With `other_work_counts`, it may be spent on duty |
| `split` (optional) | `sleeper_minutes` in the berth and another rest of `other_minutes` make a pair, if together they reach `total_minutes`. Neither then counts toward the workday, and the daily limits count from the end of the first |
| `split.prefer` | How to choose among pairings: `fewest_violations` (in minutes, and then the most time left), `most_time_left` (and then the fewest violations) or `earliest`, which also settles ties |

[NOTES.md](NOTES.md) has the finer rules, and the questions that the spec left open.

## The library

It uses no files and no clock. A time is a count of minutes since the start of 1970 in UTC.

```stet
import /src/duty_log { DutyLog, Entry }
import /src/hours
import /src/policy { Policy, WeekRule }

fn main() {
  rules = Policy {
    driving_minutes: 660,
    workday_minutes: 840,
    reset_minutes: 600,
    utc_offset_minutes: 0,
    week: WeekRule { duty_minutes: 4200, days: 8 },
  }

  log = DutyLog.of([Entry { start: 0, end: 240, status: :driving }])
  report = hours.report(rules, log, past: :rested)
  Console.print("{report.minutes_left} {report.binding_limit.name}")  // 420 driving
}
```

To try out a plan a step at a time, use `Replay` in src/replay.stet.

## What's proved, and what's tested

Proved, for every policy and log:
- After driving the reported minutes, or fewer, the list of violations is just what it was.
- In an accepted log, every minute has exactly one status. No entry is lost, and anything filled in is `unlogged`.
- A gap comes off the driving, workday and break limits in full, and makes no pair.
- Two rests are paired only if the policy has a split rule, one has the time in the berth, neither is too short, and their lengths reach the total.
- Every suggested rest promises more minutes than the driver has now, and the best one promises the most of those listed.

Only tested:
- That the minutes left, the violations and the choice of pairs are the right ones, and that a gap counts against the week. They're compared, on 10,000 random policies and logs, with a slow model that tries every pairing.
- That one more minute breaks the limit that was named, and that no later rest turns reported minutes into a violation.
- That a suggested rest gives what it promised, that no better one is missed, and when the week's hours come back.
- That a log with no overlap is accepted, and that nothing panics.
- Reading the files, passing the log to the replay, and wording the report.
