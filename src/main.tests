// These tests run the real main on a simulated machine.
import server/scenarios { CommandResult, run_command, start_command }

const example_policy: Str = embed "../examples/policy.json"
const example_log: Str = embed "../examples/log.csv"
const example_report: Str = embed "../examples/report.txt"

fn with_tool(scene: fn()) {
  scenarios.run(
    main,
    autostart: false,
    files: [("policy", example_policy), ("log", example_log), ("blank", "\{}")],
    scene,
  )
}

fn refused(message: Str) -> CommandResult {
  CommandResult { exit_code: 2, stderr: "hours-left: {message}\n" }
}

test "the example, from a file or from standard input" with scenarios {
  with_tool(() => {
    expect run_command("policy log") == CommandResult { stdout: example_report }
    expect run_command("policy -", input: example_log) == CommandResult { stdout: example_report }
  })
}

test "the time from the end of the log until now is a gap" with scenarios {
  with_tool(() => {
    output = run_command("policy log --now 2027-01-08T17:00Z").stdout
    expect output.contains("May drive: 45 minutes")
    expect output.ends_with("  2027-01-08 10:00 to 2027-01-08 11:00 (1h00m)\n")
  })
}

test "a log that shows no rest gives hours only if the driver started rested" with scenarios {
  input = "start,end,status\n2027-01-08T12:00Z,2027-01-08T13:00Z,on_duty\n"
  with_tool(() => {
    expect run_command("policy -", input: input).stdout.contains("May drive: 0 minutes")
    rested = run_command("policy - --starts-rested", input: input).stdout
    expect rested.contains("May drive: 480 minutes") and rested.contains("Best rest: none needed")
    expect rested.ends_with("Gaps, counted as driving: none\n")
  })
}

test "a rest that has to be in the berth says so" with scenarios {
  input = """
    start,end,status
    2027-01-08T00:00Z,2027-01-08T08:00Z,driving
    2027-01-08T08:00Z,2027-01-08T10:00Z,off_duty
    2027-01-08T10:00Z,2027-01-08T12:00Z,driving
    """
  with_tool(() => {
    output = run_command("policy - --starts-rested", input: input).stdout
    expect output.contains("Best rest: 8h00m in the sleeper berth, for 8h00m of driving")
  })
}

test "bad input is refused, with no report" with scenarios {
  with_tool(() => {
    expect run_command("policy x") == refused(`"x": no such file or folder`)
    expect run_command("blank log") == refused(`policy: "driving_minutes": is needed`)
    expect run_command("policy -", input: "start,end,status\n") == refused("log: it has no entries")
    expect run_command("policy -", input: example_log.replace("T10:00", "T04:00"))
      == refused("log: line 8: the end has to be after the start")
    expect run_command("policy -", input: example_log.replace("T04:00", "T03:44")) == refused(
      "log: sleeper 2027-01-07 20:45 to 2027-01-08 03:45 (7h00m) overlaps "
        + "driving 2027-01-08 03:44 to 2027-01-08 10:00 (6h16m)"
    )
    expect run_command("policy log --now 2027-01-08T15:59Z")
      == refused("--now: the log goes on until 2027-01-08 10:00")
    expect run_command("policy log --now soon")
      == refused("--now: expected a time such as 2027-01-08T06:00-06:00")
  })
}

test "a report that nobody reads ends with 3" with scenarios {
  with_tool(() => {
    process = start_command("policy log")
    process.close_output()
    expect process.wait_for_exit(1m) == 3
  })
}
