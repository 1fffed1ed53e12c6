# Driving Hours Left

This program tells a dispatcher whether a truck driver can legally take another load. You give it your company's limits and the driver's duty log. It says how many minutes the driver may drive without stopping, which limit stops them first, what was violated, when hours come back, and which rest would help most. It can also plan a load, and say whether that will be on time.

It's a small command and a library, written in Stet. Its rules follow the shape of the US hours-of-service rules, but every number comes from the company's policy.

## Try it

A policy holds the limits. [examples/policy.json](examples/policy.json) has the US ones for carrying property: 11 hours of driving in a workday of 14, a break after 8 hours of driving, and 70 hours of work in 8 days. A rest of 10 hours, called a reset, starts a new workday. Two shorter rests can stand in for it if one has enough time in the sleeper berth, and they're then called a pair.

A log says what the driver did, and when. This one is [examples/log.csv](examples/log.csv):

```csv
start,end,status
2027-01-05T20:00-06:00,2027-01-07T06:00-06:00,off_duty
2027-01-07T06:00-06:00,2027-01-07T07:00-06:00,on_duty
2027-01-07T07:00-06:00,2027-01-07T15:15-06:00,driving
2027-01-07T15:15-06:00,2027-01-07T18:15-06:00,off_duty
2027-01-07T18:15-06:00,2027-01-07T20:45-06:00,driving
2027-01-07T20:45-06:00,2027-01-08T03:45-06:00,sleeper
2027-01-08T04:00-06:00,2027-01-08T10:00-06:00,driving
```

From this folder, build the command and run it on those two files:

```sh
stet build
tmp/main examples/policy.json examples/log.csv
```

It prints this report:

```text
As of 2027-01-08 10:00 (all times are UTC-06:00)
May drive: 105 minutes (1h45m)
Binds first: break
Best rest: 10h00m off duty, for 8h00m of driving (break limit)

Left under each limit:
  week: 52h00m
  workday: 5h15m
  driving: 2h15m
  break: 1h45m

Rests that would help, counted from now:
  0h30m off duty, for 2h15m of driving (driving limit)
  3h00m off duty, for 4h45m of driving (driving limit)
  10h00m off duty, for 8h00m of driving (break limit)

Hours that come back to the week:
  2027-01-15 00:00: 11h45m, making 63h45m
  2027-01-16 00:00: 6h15m, making 70h00m

Violations:
  2027-01-07 15:00 to 2027-01-07 15:15 (0h15m): over the break limit

Possible violations, which depend on unlogged time: none

Paired rests:
  3h00m from 2027-01-07 15:15, with 7h00m from 2027-01-07 20:45

Gaps, counted as driving:
  all time before the log
  2027-01-08 03:45 to 2027-01-08 04:00 (0h15m)
```

So this driver may drive for 105 more minutes, and then needs a break. Nothing was logged from 03:45 to 04:00, and the program counts such a gap as driving. It counts the time before the log that way too, so begin a log with a restart, as this one does. That's a rest long enough to empty the week, or 34 hours here. You can pass `--starts-rested` instead if the driver had full hours when the log began.

A load lists what the driver has to do next, a step on each row. This one is [examples/load.csv](examples/load.csv):

```csv
status,minutes,not_before,due
driving,60,,
on_duty,120,2027-01-08T13:00-06:00,
driving,780,,2027-01-09T18:00-06:00
on_duty,60,,
```

To plan it, add `--load`:

```sh
tmp/main examples/policy.json examples/log.csv --load examples/load.csv
```

The same report is then followed by a plan, which starts at the report's "As of" time:

```text
Load: on time
Done: 2027-01-09 16:00
May then drive: 105 minutes (1h45m)

Due times:
  step 3: ends 2027-01-09 15:00, 3h00m to spare

Plan:
  2027-01-08 10:00 to 2027-01-08 11:00 (1h00m): driving, step 1
  2027-01-08 11:00 to 2027-01-08 13:00 (2h00m): off_duty, waiting
  2027-01-08 13:00 to 2027-01-08 14:00 (1h00m): off_duty, rest
  2027-01-08 14:00 to 2027-01-08 16:00 (2h00m): on_duty, step 2
  2027-01-08 16:00 to 2027-01-08 19:45 (3h45m): driving, step 3
  2027-01-08 19:45 to 2027-01-09 02:45 (7h00m): sleeper, rest
  2027-01-09 02:45 to 2027-01-09 10:00 (7h15m): driving, step 3
  2027-01-09 10:00 to 2027-01-09 13:00 (3h00m): off_duty, rest
  2027-01-09 13:00 to 2027-01-09 15:00 (2h00m): driving, step 3
  2027-01-09 15:00 to 2027-01-09 16:00 (1h00m): on_duty, step 4
```

## What's proved, and what's only tested

Stet's compiler proves these things for every policy and log:
- The rests that a report pairs are ones that the policy allows. With those pairs, the minutes left are exact, and so are the minutes that it shows over each limit.
- If the driver goes on to drive the minutes that were reported, those minutes are never shown as a violation.
- If the driver goes on to take a rest that was suggested, they get the minutes that it promised.
- A plan has every step in full and in order. If it's logged as given, none of its driving is a violation.

It's only tested that no pair is missed, that the preferred pairing is chosen, and that the suggested rests and the plan are the best ones. Reading the files, wording the output, the time and memory that planning takes, and that nothing crashes are only tested too.

The proofs are against our own reading of the rules, which hasn't been compared with any regulation. [The last section](#the-proofs-and-tests-in-detail) says exactly what they cover.

## The command

    tmp/main POLICY LOG [--now TIME] [--starts-rested] [--load FILE]

The report is as of the end of the log, or of a later time such as `--now 2027-01-08T11:00-06:00`. Giving `-` as the log reads it from standard input, and `--load -` reads the load from standard input. The command exits with 0 after any report, even if the load is late. It exits with 2 for bad input, and with 3 if its output was lost.

### The policy

The policy is JSON, with these names.

| Name | Meaning |
|-|-|
| `driving_minutes` | The most driving in a workday |
| `workday_minutes` | Driving has to end this long after coming on duty |
| `reset_minutes` | An unbroken rest this long starts a new workday |
| `utc_offset_minutes` | The home terminal's clock, for the week's days and for the report |
| `week` | No driving after `duty_minutes` of work in `days` days. Optionally, days begin `day_start_minutes` after midnight, and a rest of `restart_minutes` empties the week |
| `breaks` (optional) | A break of `minutes` is due after `after_driving_minutes`. With `other_work_counts`, it may be spent on duty |
| `split` (optional) | `sleeper_minutes` in the berth and another rest of `other_minutes` make a pair, if together they reach `total_minutes`. Neither then counts toward the workday, and the daily limits count from the end of the first |
| `split.prefer` | How to choose among pairings: `fewest_violations` (in minutes, and then the most time left), `most_time_left` (and then the fewest violations) or `earliest`, which also settles ties |
| `rest_rounding_minutes` (optional) | Each rest that's suggested, or that a plan adds, is rounded up to a multiple of this. It's a whole number from 1, the default, to 60 |

### The log

The log is CSV with the columns `start`, `end` and `status`. A status is `driving`, `on_duty`, `off_duty`, `sleeper` or `unlogged`. Times are whole minutes, with an offset from UTC. Rows may come in any order, but may not overlap.

Time that isn't logged counts as driving, so the minutes over a limit go in two lists. A minute is under `Violations` if it would be over that same limit even had all unlogged time been spent in the berth. Any other is under `Possible violations, which depend on unlogged time`. That's a simple rule for sorting them, and not a finding of what really happened. It changes nothing else in the report, and never gives a driver more time.

### The load and its plan

The load is CSV, read like the log, with the columns `status`, `minutes`, `not_before` and `due`. Each row is a step, and they're done in order. The status is any but `unlogged`, and the minutes are from 1 to 366 days' worth. Either time may be empty or already past. The driver waits off duty until `not_before`, and a step is late by however long it ends after `due`.

A plan has this shape:
- Planned time counts as logged time would, under every limit.
- Driving goes on until the step ends or no minutes are left. Other steps are never interrupted.
- One rest is added wherever there's driving to do and no minutes are left. One may also be added just before a step of driving or other work, after any wait, if the driver is already resting.
- An added rest is one that a report would suggest at that moment, or just enough time off duty to complete a reset or a restart, rounded up to `rest_rounding_minutes` even if that makes the load late. Before driving, it has to leave at least a minute.

Of all such plans, you get the one with the fewest late minutes, summed over the steps, and then the one that's done soonest. A tie goes by the first place where they differ: no rest beats a rest, a shorter beats a longer, and off duty beats the berth.

A plan of another shape may do better, such as one that stops before the minutes run out, or waits in the berth. So **`Load: late` doesn't mean that the load can't be on time.** A late plan with an added rest says so, just after `May then drive`. Waits and the load's own steps aren't added rests.

    Note: resting at other times, or waiting in the berth, may do better

## The library

Add it to your project with `stet add PATH acme/hours`, where PATH is this folder and `acme` is any scope you like. [hours.stet](hours.stet) has all that you can import. It uses no files and no clock. A time is a count of minutes since the start of 1970 in UTC.

```stet
import acme/hours { DutyLog, Entry, Policy, WeekRule }

fn main() {
  rules = Policy {
    driving_minutes: 660,
    workday_minutes: 840,
    reset_minutes: 600,
    utc_offset_minutes: 0,
    week: WeekRule { duty_minutes: 4200, days: 8 },
  }

  log = DutyLog.of([Entry { start: 0, end: 240, status: :driving }])
  report = hours.report(rules, log, past: :rested)
  Console.print("{report.minutes_left} {report.binding_limit.name}")  // 420 driving
}
```

A report has the two lists as `violations` and `possible_violations`, so look at both to see whether any limit was passed.

`hours.plan(rules, log, steps, past)` plans a load from a list of `Step`, or fails with a `PlanError`. Each of the plan's `stretches` has the start, end and status of an entry for the log.

To try out a plan of your own a step at a time, use `hours.Replay` ([src/replay.stet](src/replay.stet)). Its `violations()` has both kinds together, and `divided_violations()` tells them apart.

## Rare cases

[NOTES.md](NOTES.md) has the rules that must always hold, and the finer ones that this page leaves out.

**Each row is one line,** in a log or a load. A cell may be quoted, as in `"Dallas, TX"`, but a file is refused if any cell holds a line break, even in the header or an unused column. So a ditto mark (`"`) alone in a cell is refused, since CSV reads it as the start of a cell that runs on into the rows below.

**Some other input is refused too.** Giving `--now` or `--load` twice is bad input. So is a load with no steps, or one whose plan ends after the year 9997.

**A reset may begin a pair, but only as the half in the berth.** Its longest unbroken stretch there has to reach `sleeper_minutes`. It's still a reset, and two resets are never a pair. A reset with too little of the berth begins no pair, though a rest just short of a reset might, so a shorter rest can still leave more time. With the US limits, take 4 hours of driving, a rest off duty, 2 hours on duty, 5 driving and 7 in the berth. A rest of 10 hours leaves no minutes, and one that's a minute shorter leaves 360.

**A gap that cuts a reset short can leave more minutes,** for the same reason: the shorter rest may begin a pair where the reset couldn't. In that same example, the rest of 10 hours leaves 359 minutes if its last minute isn't logged.

**Sorting the two lists can use other pairs than the report shows.** With the unlogged time in the berth, the preference picks its pairs afresh. A minute that was legal in the real log, because a report just before it would have allowed it, isn't counted as a violation there. But if that minute is legal with the gaps in the berth too, a pairing that would put it over a limit is still dropped. Legal driving never moves a minute between the lists.

**A rounded rest promises what its rounded length gives.** It's the length from now that's rounded, and not the time on the clock. The workday can run on through the extra minutes, so the rest may give less than it would to the minute. One that no longer helps isn't listed, and a longer one may become the best. Logged time, waits and a load's own steps are never rounded.

**A load with too many plans to weigh is refused,** as bad input. The search stops after the work of 5 million partial plans, or once it would hold about 1.6 GB. A partial plan counts as several if the week is very long, or if there are many steps or open pairings. Both are counted and not timed, so a load gets the same answer on any machine.

**With the example policy, a load of up to 2,000 steps is planned or refused within 30 seconds and 2 GB.** The most that we measured, on over 500 loads, was 11.3 seconds and 1.63 GB. [slow/limits.sh](slow/limits.sh) measures a sample of them on your machine.

| Load | Result | Time | Memory |
|-|-|-|-|
| The hardest ten steps with 60 hours of driving that we could find | planned | 3 s | 0.3 GB |
| 7 days of 15 stops | planned | 1 s | 0.2 GB |
| 7 days of 20 stops | planned | 6 s | 1.0 GB |
| 7 days of 30 stops | refused | 6 s | 1.3 GB |
| 6 days of 30 stops | planned | under 0.1 s | under 0.1 GB |

The routes of 7 days are hard because the week runs out on the last one, so every plan is very late. Loads of 100 hours with few steps are usually planned.

## The proofs and tests in detail

[src/rulebook.stet](src/rulebook.stet) says what each limit means by counting from the driver's whole past, with none of the replay's logic. In it, a gap counts as driving against all four limits. Only an unbroken stop of the policy's full length is a break, a reset or a restart. It's our reading of the rules, and hasn't been compared with any regulation.

**These are proved of `hours.report`,** for every policy and log ([hours.stet](hours.stet)):
- Each pair is two whole rests from the log that are long enough for the policy. Only the longest unbroken stretch in the berth counts as sleep.
- The second rest starts within a workday of the first's end, with no reset between them. Pairs don't cross or nest.
- A reset begins a pair only as the half in the berth, and two resets are never a pair. The reset that `--starts-rested` stands for has no time in the berth, and is never listed in a pair.
- With those pairs, the minutes left are exactly what the rulebook allows, and the limit that's named runs out then. The minutes listed under each limit are exact too.
- With those pairs, every minute that was driven over a limit is in just one of the two lists, under that limit, and no other minute is in either.
- Had all unlogged time been spent in the berth, each minute in `violations` would still be over its limit, and none in `possible_violations` would. This is proved for some allowed pairing of that log's rests, but not that it's the preferred one. With no unlogged time, there are no possible violations.
- Hours come back just when a day's work drops out of the week, and by that much.
- Every suggested rest promises more minutes than the driver has now, and the best one promises the most of those listed.
- Every suggested rest is a multiple of `rest_rounding_minutes`.

**These are proved of later reports** ([promises.stet](promises.stet)):
- If the next entry drives the reported minutes, or fewer, both lists are just what they were, with unlogged time or without. The minutes that were driven are never in either list, whatever is logged after them.
- One minute more is never free. Under every preference, the next report shows a minute over a limit that wasn't shown over it before, in one list or the other.
- The extra minute itself is shown over the limit that was named. There's one exception: under `fewest_violations`, a minute over the driving or workday limit may change which rests are paired instead (see [Choosing among pairings](NOTES.md#choosing-among-pairings)).
- If the next entry is a suggested rest, it gives the minutes that it promised.

**These are proved of `hours.plan`,** whenever it gives a plan ([hours.stet](hours.stet), [promises.stet](promises.stet)):
- If the plan is logged as given, none of its driving is in either list in the next report, and that report has the minutes that the plan promised.
- It runs without a gap from the end of the log to `done`. It has every step in full, in order and in its own status, and none before its `not_before`. All else in it is a wait off duty or an added rest.
- It's on time just when no step goes on after it's due.
- Every stretch that it marks as an added rest is a multiple of `rest_rounding_minutes`. That a wait lasts only until `not_before` is only tested.

**These are proved in terms of the log alone,** as a check on the rulebook ([harms.stet](harms.stet)):
- Only a minute that was logged as driving can be in either list.
- A gap at the end of the log is never rest, however long it is: its length is taken off every limit.
- A short rest renews nothing. If the log ends with a drive and then a rest, that drive is still taken off every limit that needs a longer rest.

Those last two count only that one gap or drive. That earlier time still counts is proved only against the rulebook. They also leave out a weekly limit so high that hours could come back on the way.

**These are proved too:**
- `rest_rounding_minutes` never changes the minutes left, the paired rests, or which minutes are shown over which limit. With no unlogged time, it leaves both lists just as they were ([promises.stet](promises.stet)).
- `DutyLog.of` accepts a log's entries unless there are none, or they have a minute twice. Every minute then has exactly one status, no entry is lost, and anything filled in is `unlogged`.
- The check on whether two rests may be paired, `Pair.of`, never refuses two that the policy allows, or accepts two that it doesn't.

**These are only tested:**
- No pair is missed, and the preference gets its pick of all the pairings that keep legal minutes legal (see [Choosing among pairings](NOTES.md#choosing-among-pairings)). A missed pair could cost a driver time or show a needless violation, and the proofs wouldn't notice. The pairs are compared with a slow model that tries every pairing, on 25,000 random policies and logs.
- The two lists are told apart by the pairs that the preference would pick with the unlogged time in the berth. They're compared with the same model, on 4,000 logs.
- The plan has the shape above, and is the best of that shape. It's compared with a slow model that lists every plan, on 15,000 random policies, logs and loads, 4,000 of them with rounded rests.
- A load is refused only for the reasons above, planning keeps to its time and memory, and each step's line under `Due times` is right.
- When one minute too many changes the pairs, the minutes in violation add up to just one more than before.
- A rest is suggested whenever one is needed, no better one is missed among the lengths that the rounding allows, and none is rounded further than it needs to be.
- With unlogged time, the rounding moves no minute from one list to the other. Whole reports are compared with and without it, on 4,000 logs.
- The right limit is named in a tie, each list is in order, every limit and gap is listed, and violations that touch are joined within each list.
- Nothing panics. The proofs are about the reports that are returned.
- The files and options are read correctly, with every line as a row of its own, and the report and the plan are worded correctly.
