#!/usr/bin/env python3
# Runs the built program, $PROGRAM, with the example policy. Each load has to end within 30 seconds
# and 2 GB, in a plan or in the refusal for too many plans.
import os
import resource
import subprocess
from datetime import datetime, timedelta
from pathlib import Path

POLICY = Path(__file__).resolve().parent.parent / "examples" / "policy.json"
MAX_SECONDS, MAX_BYTES = 30, 2_000_000_000
REFUSAL = "hours-left: load: it has too many plans to weigh\n"
HOUR_OFF = [("off_duty", 0, 60)]


def at(minute):
    if minute is None:
        return ""
    return (datetime(2027, 1, 1) + timedelta(minutes=minute)).strftime("%Y-%m-%dT%H:%M-06:00")


def write(name, header, rows):
    Path(name).write_text("\n".join([header, *rows, ""]))


def limit_time():
    resource.setrlimit(resource.RLIMIT_CPU, (MAX_SECONDS, MAX_SECONDS))


# Returns all that's printed, which is nothing if the load is refused. It counts the processor's
# time and not the clock's, since other tests run beside this one.
def plan(name, log, steps):
    write("log.csv", "start,end,status",
          (f"{at(start)},{at(end)},{status}" for status, start, end in log))
    write("load.csv", "status,minutes,not_before,due",
          (f"{status},{minutes},{at(start)},{at(due)}" for status, minutes, start, due in steps))
    command = [os.environ["PROGRAM"], POLICY, "log.csv", "--starts-rested", "--load", "load.csv"]
    with open("out", "w") as out, open("err", "w") as err:
        child = subprocess.Popen(command, stdout=out, stderr=err, preexec_fn=limit_time)
        _, status, used = os.wait4(child.pid, 0)

    code, seconds = os.waitstatus_to_exitcode(status), used.ru_utime + used.ru_stime
    peak, output = used.ru_maxrss * 1024, Path("out").read_text()
    print(f"{name}: {len(steps)} steps, exit {code}, {seconds:.1f} s, {peak / 1e9:.2f} GB", flush=True)
    assert seconds < MAX_SECONDS and peak < MAX_BYTES
    is_planned = "\nPlan:\n" in output
    assert (code, Path("err").read_text()) == ((0, "") if is_planned else (2, REFUSAL))
    assert is_planned or not output
    return output


# A delivery route that begins at 07:00 each day, with a window of 90 minutes at each stop.
def plan_route(days, stops, drive, slack, work):
    steps = []
    for day in range(days):
        start = day * 1440 + 420
        for stop in range(stops):
            opens = start + stop * (drive + slack + work) + drive + slack
            steps.append(("driving", drive, None if stop else start, None))
            steps.append(("on_duty", work, opens, opens + 90))

    return plan(f"{days} days of {stops} stops", HOUR_OFF, steps)


def expect_one_rest(output, rest, done):
    lines = output.splitlines()
    assert [line for line in lines if line.endswith(", rest")] == [f"  {rest}: off_duty, rest"]
    assert f"Done: {done}" in lines


expect_one_rest(plan_route(7, 15, 20, 6, 24),
                "2027-01-07 12:00 to 2027-01-08 22:00 (34h00m)", "2027-01-09 04:36")
expect_one_rest(plan_route(7, 20, 15, 4, 18),
                "2027-01-07 07:00 to 2027-01-08 05:20 (22h20m)", "2027-01-08 16:20")
if output := plan_route(7, 30, 10, 3, 12):
    expect_one_rest(output, "2027-01-07 11:35 to 2027-01-08 21:35 (34h00m)", "2027-01-09 04:33")
