#!/usr/bin/env python3
# Runs the built program, $PROGRAM, with the example policy. Each load has to end within 30 seconds
# and 2 GB, in a plan or in the refusal for too many plans. With --all, which slow/limits.sh
# passes, it tries many more loads.
import os
import random
import resource
import subprocess
import sys
from datetime import datetime, timedelta
from pathlib import Path

POLICY = Path(__file__).resolve().parent.parent / "examples" / "policy.json"
MAX_SECONDS, MAX_BYTES = 30, 2_000_000_000
REFUSAL = "hours-left: load: it has too many plans to weigh\n"
HOUR_OFF = [("off_duty", 0, 60)]


def at(minute):
    if minute is None:
        return ""
    return (datetime(2027, 1, 1) + timedelta(minutes=minute)).strftime("%Y-%m-%dT%H:%M-06:00")


def write(name, header, rows):
    Path(name).write_text("\n".join([header, *rows, ""]))


def limit_time():
    resource.setrlimit(resource.RLIMIT_CPU, (MAX_SECONDS, MAX_SECONDS))


# Returns all that's printed, which is nothing if the load is refused. It counts the processor's
# time and not the clock's, since other tests run beside this one.
def plan(name, log, steps):
    write("log.csv", "start,end,status",
          (f"{at(start)},{at(end)},{status}" for status, start, end in log))
    write("load.csv", "status,minutes,not_before,due",
          (f"{status},{minutes},{at(start)},{at(due)}" for status, minutes, start, due in steps))
    command = [os.environ["PROGRAM"], POLICY, "log.csv", "--starts-rested", "--load", "load.csv"]
    with open("out", "w") as out, open("err", "w") as err:
        child = subprocess.Popen(command, stdout=out, stderr=err, preexec_fn=limit_time)
        _, status, used = os.wait4(child.pid, 0)

    code, seconds = os.waitstatus_to_exitcode(status), used.ru_utime + used.ru_stime
    peak, output = used.ru_maxrss * 1024, Path("out").read_text()
    print(f"{name}: exit {code}, {seconds:.1f} s, {peak / 1e9:.2f} GB", flush=True)
    assert seconds < MAX_SECONDS and peak < MAX_BYTES
    is_planned = "\nPlan:\n" in output
    assert (code, Path("err").read_text()) == ((0, "") if is_planned else (2, REFUSAL))
    assert is_planned or not output
    return output


# A delivery route that begins at 07:00 each day, with a window of 90 minutes at each stop.
def plan_route(days, stops, drive, slack, work):
    steps = []
    for day in range(days):
        start = day * 1440 + 420
        for stop in range(stops):
            opens = start + stop * (drive + slack + work) + drive + slack
            steps.append(("driving", drive, None if stop else start, None))
            steps.append(("on_duty", work, opens, opens + 90))

    return plan(f"{days} days of {stops} stops", HOUR_OFF, steps)


STATUSES = ["driving", "on_duty", "off_duty", "sleeper"]


# Up to 60 spells of work, between rests that could be paired in many ways.
def draw_log(rng):
    log, longest_work = list(HOUR_OFF), rng.choice([5, 60, 600])
    for _ in range(rng.choice([0, 0, 5, 60])):
        for statuses, least, most in [(STATUSES[:2], 1, longest_work), (STATUSES[2:], 120, 599)]:
            now = log[-1][2]
            log.append((rng.choice(statuses), now, now + rng.randint(least, most)))

    return log


# Up to 2,000 steps, in up to three legs. Each has its own mix of statuses, lengths, waits and due
# times, so that a leg with many plans can have a long one before it or after it.
def draw_load(rng, now):
    steps = []
    for _ in range(rng.randint(1, 3)):
        count = min(rng.choice([2, 10, 60, 300, 1000, 2000]), 2000 - len(steps))
        longest = max(1, rng.choice([20, 150, 400, 3000]) * 60 // max(count, 1))
        mix = [rng.choice(odds) for odds in ([0, 1, 10, 10], [0.1, 10], [0, 1, 30], [0, 1])]
        waits, dues = rng.choice([0, 0.01, 0.1, 1]), rng.choice([0, 0.01, 1])
        longest_wait = rng.choice([5, 200, 3000])
        for status in rng.choices(STATUSES, mix, k=count):
            minutes, start, due = rng.randint(1, longest), None, None
            if rng.random() < waits:
                start = now = now + rng.randint(1, longest_wait)
            now += minutes
            if rng.random() < dues:
                due = now + rng.randint(0, 90)
            steps.append((status, minutes, start, due))

    return steps


def plan_drawn(seed):
    rng = random.Random(seed)
    log = draw_log(rng)
    plan(f"seed {seed}", log, draw_load(rng, now=log[-1][2]))


# Loads of nearly 2,000 steps, each of which makes the most of one of the search's costs.
def plan_extremes():
    def waits(status, start):
        return [(status, 1, start + 2 * step, None) for step in range(1990)]

    def drive(minutes):
        return [("driving", minutes, None, None)]

    # It needs a rest that no earlier choice can save, so all the plans before it have to be weighed.
    day = 1440
    ending = [("on_duty", 6000, 90 * day, None)] + drive(1)

    plan("long paths", HOUR_OFF, waits("on_duty", 62) + drive(3500))
    plan("long paths that tie", HOUR_OFF, waits("on_duty", 62) + drive(9000) + ending)
    for status in STATUSES:
        plan(f"a long tail, {status}", HOUR_OFF, drive(3600) + waits(status, 40 * day) + ending)
    plan("the longest steps", HOUR_OFF, drive(366 * day) * 2000)

    work = ("on_duty", 1, None, None)
    splits = [step for rest in (120, 120, 480) for step in (work, ("sleeper", rest, None, None))]
    plan("many pairings", HOUR_OFF, splits * 333 + drive(3000))


def expect_one_rest(output, rest, done):
    lines = output.splitlines()
    assert [line for line in lines if line.endswith(", rest")] == [f"  {rest}: off_duty, rest"]
    assert f"Done: {done}" in lines


expect_one_rest(plan_route(7, 15, 20, 6, 24),
                "2027-01-07 12:00 to 2027-01-08 22:00 (34h00m)", "2027-01-09 04:36")
expect_one_rest(plan_route(7, 20, 15, 4, 18),
                "2027-01-07 07:00 to 2027-01-08 05:20 (22h20m)", "2027-01-08 16:20")
if output := plan_route(7, 30, 10, 3, 12):
    expect_one_rest(output, "2027-01-07 11:35 to 2027-01-08 21:35 (34h00m)", "2027-01-09 04:33")

# Of the first 200 seeds, these take the most memory and the most time.
for seed in (17, 165, 185):
    plan_drawn(seed)

if sys.argv[1:] == ["--all"]:
    for route in [(10, 12, 30, 10, 20), (10, 40, 8, 2, 9), (7, 60, 5, 1, 6)]:
        plan_route(*route)
    plan_extremes()
    for seed in range(100):
        plan_drawn(seed)
