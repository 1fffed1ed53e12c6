// Runs the real main on a simulated machine, for the tests in command_tests/.
import server/scenarios { CommandResult, run_command }

pub const example_policy: Str = embed "../examples/policy.json"
pub const example_log: Str = embed "../examples/log.csv"
pub const example_report: Str = embed "../examples/report.txt"

pub const hour_on_duty = "start,end,status\n2027-01-04T06:00-06:00,2027-01-04T07:00-06:00,on_duty\n"
pub const plan_load = "policy log --starts-rested --load load"

const whole_outputs = embed "command_tests/outputs/"

// The machine has a file for each field, under the field's name.
pub data Files {
  policy: Text = example_policy,
  log: Text = example_log,
  load: Text = "",
  other_load: Text = "",
}

pub fn with_tool(files: Files, scene: fn()) {
  disk = [
    ("policy", files.policy.bytes),
    ("log", files.log.bytes),
    ("load", files.load.bytes),
    ("other_load", files.other_load.bytes),
  ]
  scenarios.run(main, autostart: false, files: disk, scene)
}

pub fn run_tool(arguments: Str, files: Files = Files {}, input: Str = "") -> CommandResult {
  var result: CommandResult? = none
  with_tool(files, () => { result = run_command(arguments, input: input) })
  result else panic("the scene always runs")
}

pub fn refused(message: Str) -> CommandResult {
  CommandResult { exit_code: 2, stderr: "hours-left: {message}\n" }
}

// Expects the command to succeed, and to print just what's in the file `whole` of
// command_tests/outputs/. `point` has the sections that the test is about, each in full.
pub fn expect_output(result: CommandResult, point: Str, whole: Str) {
  titles = point.lines().filter_map(title_of)
  expect sections(result.stdout, titles) == point

  (_, output) = whole_outputs.first_where(file => file.0 == whole) else panic("no such output")
  expect result == CommandResult { stdout: output.utf8_lossy() }
}

// A section is a line such as "Plan:" or "Load: late", with any indented lines below it.
fn sections(output: Str, titles: [Str]) -> Text {
  var kept = List<Str>(), is_wanted = false
  for line in output.lines() {
    if title_of(line) is some(title) { is_wanted = titles.has(title) }
    if is_wanted { kept.push(line) }
  }

  kept.join("\n")
}

fn title_of(line: Str) -> Str? {
  if line.starts_with(" ") { none } else { line.cut(':').0 }
}

fn refused_for_a_line_break(file: Str, line: Int) -> CommandResult {
  refused("{file}: line {line}: a quote isn't closed on its line, or a cell holds a line break")
}

// The example policy, with `rounding` as the JSON for its setting.
fn policy_with_rounding(rounding: Str) -> Text {
  example_policy.replace(`"week"`, `"rest_rounding_minutes": ` + rounding + `, "week"`)
}

fn expect_with_rounding(rounding: Str, log: Str, expected: CommandResult) {
  policy = policy_with_rounding(rounding)
  files = [("policy", policy[..]), ("log", log)]
  scenarios.run(main, autostart: false, files: files.map(x => (x.0, x.1.bytes)), () => {
    expect run_command("policy log --starts-rested") == expected
  })
}

// Runs the tool on the log and the load with the example policy, for a driver who started rested.
fn expect_with_load(log: Str, load: Str, expected: CommandResult, policy: Str = example_policy) {
  files = [("policy", policy), ("log", log), ("load", load)]
  scenarios.run(main, autostart: false, files: files.map(x => (x.0, x.1.bytes)), () => {
    expect run_command("policy log --starts-rested --load load") == expected
  })
}

test "bad input is refused, with no report" with scenarios {
  expect run_tool("policy x") == refused(`"x": no such file or folder`)
  expect run_tool("policy log", Files { policy: "\{}" })
    == refused(`policy: "driving_minutes": is needed`)
  expect run_tool("policy -", input: "start,end,status\n") == refused("log: it has no entries")
  expect run_tool("policy -", input: example_log.replace("T10:00", "T04:00"))
    == refused("log: line 8: the end has to be after the start")
  expect run_tool("policy -", input: example_log.replace("T04:00", "T03:44")) == refused(
    "log: sleeper 2027-01-07 20:45 to 2027-01-08 03:45 (7h00m) overlaps "
      + "driving 2027-01-08 03:44 to 2027-01-08 10:00 (6h16m)"
  )
  expect run_tool("policy log --now 2027-01-08T15:59Z")
    == refused("--now: the log goes on until 2027-01-08 10:00")
  expect run_tool("policy log --now soon")
    == refused("--now: expected a time such as 2027-01-08T06:00-06:00")
}

test "a bad load is refused, with no report" with scenarios {
  header = "status,minutes,not_before,due"
  (load, message) = each(
    ("", "it has no steps"),
    ("{header}\n", "it has no steps"),
    (
      "{header}\ndriving,60,,\nunlogged,120,,\n",
      "line 3: the status has to be driving, on_duty, off_duty or sleeper",
    ),
    ("{header}\ndriving,0,,\n", "line 2: the minutes have to be a whole number from 1 to 527040"),
    ("{header}\ndriving,1,,noon\n", "line 2: expected a time such as 2027-01-08T06:00-06:00"),
    (
      "status,minutes\ndriving,1\n",
      "line 2: expected the columns status, minutes, not_before and due",
    ),
    ("{header}\ndriving,2,9997-12-31T23:59Z,\n", "its plan would end after the year 9997"),
  )
  expect_with_load(example_log, load, refused("load: {message}"))
}

test "a load that's missing is refused" with scenarios {
  with_tool(Files {}, () => {
    expect run_command("policy log --load x") == refused(`load: "x": no such file or folder`)
  })
}

test "a rounding that isn't a whole number from 1 to 60 is refused by name" with scenarios {
  (rounding, reason) = each(
    ("0", "must be 1 to 60"),
    ("61", "must be 1 to 60"),
    ("-15", "must be 1 to 60"),
    ("7.5", "must be a whole number"),
    (`"15"`, "must be a whole number"),
    ("null", "is null"),
  )
  log = "start,end,status\n2027-01-04T06:00-06:00,2027-01-04T07:00-06:00,driving\n"
  expect_with_rounding(rounding, log, refused("policy: \"rest_rounding_minutes\": {reason}"))
}

test "a break and a reset are rounded up from now" with scenarios {
  log = """
    start,end,status
    2027-01-04T06:00-06:00,2027-01-04T06:30-06:00,on_duty
    2027-01-04T06:30-06:00,2027-01-04T11:30-06:00,driving
    2027-01-04T11:30-06:00,2027-01-04T11:37-06:00,off_duty
    """
  report = """
    As of 2027-01-04 11:37 (all times are UTC-06:00)
    May drive: 180 minutes (3h00m)
    Binds first: break
    Best rest: 10h00m off duty, for 8h00m of driving (break limit)

    Left under each limit:
      week: 64h30m
      workday: 8h23m
      driving: 6h00m
      break: 3h00m

    Rests that would help, counted from now:
      0h30m off duty, for 6h00m of driving (driving limit)
      10h00m off duty, for 8h00m of driving (break limit)

    Hours that come back to the week:
      2027-01-12 00:00: 5h30m, making 70h00m

    Violations: none

    Possible violations, which depend on unlogged time: none

    Paired rests: none

    Gaps, counted as driving: none
    """
  expect_with_rounding("15", log, CommandResult { stdout: "{report}\n" })
}

test "a rounding of 1 leaves them to the minute" with scenarios {
  log = """
    start,end,status
    2027-01-04T06:00-06:00,2027-01-04T06:30-06:00,on_duty
    2027-01-04T06:30-06:00,2027-01-04T11:30-06:00,driving
    2027-01-04T11:30-06:00,2027-01-04T11:37-06:00,off_duty
    """
  report = """
    As of 2027-01-04 11:37 (all times are UTC-06:00)
    May drive: 180 minutes (3h00m)
    Binds first: break
    Best rest: 9h53m off duty, for 8h00m of driving (break limit)

    Left under each limit:
      week: 64h30m
      workday: 8h23m
      driving: 6h00m
      break: 3h00m

    Rests that would help, counted from now:
      0h23m off duty, for 6h00m of driving (driving limit)
      9h53m off duty, for 8h00m of driving (break limit)

    Hours that come back to the week:
      2027-01-12 00:00: 5h30m, making 70h00m

    Violations: none

    Possible violations, which depend on unlogged time: none

    Paired rests: none

    Gaps, counted as driving: none
    """
  expect_with_rounding("1", log, CommandResult { stdout: "{report}\n" })
}

test "a rest in the berth is rounded too" with scenarios {
  log = """
    start,end,status
    2027-01-04T06:00-06:00,2027-01-04T07:00-06:00,on_duty
    2027-01-04T07:00-06:00,2027-01-04T11:00-06:00,driving
    2027-01-04T11:00-06:00,2027-01-04T14:07-06:00,off_duty
    2027-01-04T14:07-06:00,2027-01-04T21:07-06:00,driving
    2027-01-04T21:07-06:00,2027-01-04T21:59-06:00,sleeper
    """
  report = """
    As of 2027-01-04 21:59 (all times are UTC-06:00)
    May drive: 0 minutes (0h00m)
    Binds first: workday
    Best rest: 9h15m off duty, for 8h00m of driving (break limit)

    Left under each limit:
      week: 58h00m
      workday: 0h00m
      driving: 0h00m
      break: 8h00m

    Rests that would help, counted from now:
      6h15m in the sleeper berth, for 4h00m of driving (driving limit)
      9h15m off duty, for 8h00m of driving (break limit)

    Hours that come back to the week:
      2027-01-12 00:00: 12h00m, making 70h00m

    Violations:
      2027-01-04 20:00 to 2027-01-04 21:07 (1h07m): over the workday limit

    Possible violations, which depend on unlogged time: none

    Paired rests: none

    Gaps, counted as driving: none
    """
  expect_with_rounding("15", log, CommandResult { stdout: "{report}\n" })
}

test "two rests that round to the same length are listed once" with scenarios {
  log = """
    start,end,status
    2027-01-04T06:00-06:00,2027-01-04T14:00-06:00,driving
    2027-01-04T14:00-06:00,2027-01-04T14:45-06:00,on_duty
    2027-01-04T14:45-06:00,2027-01-05T06:00-06:00,off_duty
    2027-01-05T06:00-06:00,2027-01-05T14:00-06:00,driving
    2027-01-05T14:00-06:00,2027-01-05T14:45-06:00,on_duty
    2027-01-05T14:45-06:00,2027-01-06T06:00-06:00,off_duty
    2027-01-06T06:00-06:00,2027-01-06T14:00-06:00,driving
    2027-01-06T14:00-06:00,2027-01-06T14:45-06:00,on_duty
    2027-01-06T14:45-06:00,2027-01-07T06:00-06:00,off_duty
    2027-01-07T06:00-06:00,2027-01-07T14:00-06:00,driving
    2027-01-07T14:00-06:00,2027-01-07T14:45-06:00,on_duty
    2027-01-07T14:45-06:00,2027-01-08T06:00-06:00,off_duty
    2027-01-08T06:00-06:00,2027-01-08T14:00-06:00,driving
    2027-01-08T14:00-06:00,2027-01-08T14:45-06:00,on_duty
    2027-01-08T14:45-06:00,2027-01-09T06:00-06:00,off_duty
    2027-01-09T06:00-06:00,2027-01-09T14:00-06:00,driving
    2027-01-09T14:00-06:00,2027-01-09T14:45-06:00,on_duty
    2027-01-09T14:45-06:00,2027-01-10T06:00-06:00,off_duty
    2027-01-10T06:00-06:00,2027-01-10T14:00-06:00,driving
    2027-01-10T14:00-06:00,2027-01-10T14:50-06:00,on_duty
    2027-01-10T14:50-06:00,2027-01-11T14:40-06:00,off_duty
    2027-01-11T14:40-06:00,2027-01-11T22:40-06:00,driving
    """
  report = """
    As of 2027-01-11 22:40 (all times are UTC-06:00)
    May drive: 0 minutes (0h00m)
    Binds first: break
    Best rest: 10h00m off duty, for 8h00m of driving (break limit)

    Left under each limit:
      week: 0h40m
      workday: 6h00m
      driving: 3h00m
      break: 0h00m

    Rests that would help, counted from now:
      1h00m off duty, for 3h00m of driving (driving limit)
      10h00m off duty, for 8h00m of driving (break limit)

    Hours that come back to the week:
      2027-01-12 00:00: 8h45m, making 9h25m
      2027-01-13 00:00: 8h45m, making 18h10m
      2027-01-14 00:00: 8h45m, making 26h55m
      2027-01-15 00:00: 8h45m, making 35h40m
      2027-01-16 00:00: 8h45m, making 44h25m
      2027-01-17 00:00: 8h45m, making 53h10m
      2027-01-18 00:00: 8h50m, making 62h00m
      2027-01-19 00:00: 8h00m, making 70h00m

    Violations: none

    Possible violations, which depend on unlogged time: none

    Paired rests: none

    Gaps, counted as driving: none
    """
  expect_with_rounding("60", log, CommandResult { stdout: "{report}\n" })
}

test "the rest of a restart is rounded" with scenarios {
  log = """
    start,end,status
    2027-01-04T06:00-06:00,2027-01-04T07:00-06:00,on_duty
    2027-01-04T07:00-06:00,2027-01-04T13:00-06:00,driving
    2027-01-04T13:00-06:00,2027-01-04T13:30-06:00,off_duty
    2027-01-04T13:30-06:00,2027-01-04T18:00-06:00,driving
    2027-01-04T18:00-06:00,2027-01-04T19:00-06:00,on_duty
    2027-01-04T19:00-06:00,2027-01-05T06:00-06:00,off_duty
    2027-01-05T06:00-06:00,2027-01-05T07:00-06:00,on_duty
    2027-01-05T07:00-06:00,2027-01-05T13:00-06:00,driving
    2027-01-05T13:00-06:00,2027-01-05T13:30-06:00,off_duty
    2027-01-05T13:30-06:00,2027-01-05T18:00-06:00,driving
    2027-01-05T18:00-06:00,2027-01-05T19:00-06:00,on_duty
    2027-01-05T19:00-06:00,2027-01-06T06:00-06:00,off_duty
    2027-01-06T06:00-06:00,2027-01-06T07:00-06:00,on_duty
    2027-01-06T07:00-06:00,2027-01-06T13:00-06:00,driving
    2027-01-06T13:00-06:00,2027-01-06T13:30-06:00,off_duty
    2027-01-06T13:30-06:00,2027-01-06T18:00-06:00,driving
    2027-01-06T18:00-06:00,2027-01-06T19:00-06:00,on_duty
    2027-01-06T19:00-06:00,2027-01-07T06:00-06:00,off_duty
    2027-01-07T06:00-06:00,2027-01-07T07:00-06:00,on_duty
    2027-01-07T07:00-06:00,2027-01-07T13:00-06:00,driving
    2027-01-07T13:00-06:00,2027-01-07T13:30-06:00,off_duty
    2027-01-07T13:30-06:00,2027-01-07T18:00-06:00,driving
    2027-01-07T18:00-06:00,2027-01-07T19:00-06:00,on_duty
    2027-01-07T19:00-06:00,2027-01-08T06:00-06:00,off_duty
    2027-01-08T06:00-06:00,2027-01-08T07:00-06:00,on_duty
    2027-01-08T07:00-06:00,2027-01-08T13:00-06:00,driving
    2027-01-08T13:00-06:00,2027-01-08T13:30-06:00,off_duty
    2027-01-08T13:30-06:00,2027-01-08T18:00-06:00,driving
    2027-01-08T18:00-06:00,2027-01-08T19:00-06:00,on_duty
    2027-01-08T19:00-06:00,2027-01-09T06:00-06:00,off_duty
    2027-01-09T06:00-06:00,2027-01-09T07:00-06:00,on_duty
    2027-01-09T07:00-06:00,2027-01-09T13:00-06:00,driving
    2027-01-09T13:00-06:00,2027-01-09T13:30-06:00,off_duty
    2027-01-09T13:30-06:00,2027-01-09T14:00-06:00,driving
    2027-01-09T14:00-06:00,2027-01-10T00:17-06:00,off_duty
    """
  report = """
    As of 2027-01-10 00:17 (all times are UTC-06:00)
    May drive: 0 minutes (0h00m)
    Binds first: week
    Best rest: 24h00m off duty, for 8h00m of driving (break limit)

    Left under each limit:
      week: 0h00m
      workday: 14h00m
      driving: 11h00m
      break: 8h00m

    Rests that would help, counted from now:
      24h00m off duty, for 8h00m of driving (break limit)

    Hours that come back to the week:
      2027-01-12 00:00: 12h30m, making 12h30m
      2027-01-13 00:00: 12h30m, making 25h00m
      2027-01-14 00:00: 12h30m, making 37h30m
      2027-01-15 00:00: 12h30m, making 50h00m
      2027-01-16 00:00: 12h30m, making 62h30m
      2027-01-17 00:00: 7h30m, making 70h00m

    Violations: none

    Possible violations, which depend on unlogged time: none

    Paired rests: none

    Gaps, counted as driving: none
    """
  expect_with_rounding("30", log, CommandResult { stdout: "{report}\n" })
}

test "a plan's rest is rounded though the load is then late, and its wait isn't" with scenarios {
  log = """
    start,end,status
    2027-01-04T06:00-06:00,2027-01-04T06:30-06:00,on_duty
    2027-01-04T06:30-06:00,2027-01-04T14:30-06:00,driving
    2027-01-04T14:30-06:00,2027-01-04T15:00-06:00,off_duty
    2027-01-04T15:00-06:00,2027-01-04T18:00-06:00,driving
    2027-01-04T18:00-06:00,2027-01-04T18:07-06:00,off_duty
    """
  load = """
    status,minutes,not_before,due
    driving,247,,2027-01-05T08:10-06:00
    on_duty,50,2027-01-05T08:50-06:00,
    """
  output = """
    As of 2027-01-04 18:07 (all times are UTC-06:00)
    May drive: 0 minutes (0h00m)
    Binds first: driving
    Best rest: 10h00m off duty, for 8h00m of driving (break limit)

    Left under each limit:
      week: 58h30m
      workday: 1h53m
      driving: 0h00m
      break: 5h00m

    Rests that would help, counted from now:
      10h00m off duty, for 8h00m of driving (break limit)

    Hours that come back to the week:
      2027-01-12 00:00: 11h30m, making 70h00m

    Violations: none

    Possible violations, which depend on unlogged time: none

    Paired rests: none

    Gaps, counted as driving: none

    Load: late
    Done: 2027-01-05 09:40
    May then drive: 413 minutes (6h53m)
    Note: resting at other times, or waiting in the berth, may do better

    Due times:
      step 1: ends 2027-01-05 08:14, 0h04m late

    Plan:
      2027-01-04 18:07 to 2027-01-05 04:07 (10h00m): off_duty, rest
      2027-01-05 04:07 to 2027-01-05 08:14 (4h07m): driving, step 1
      2027-01-05 08:14 to 2027-01-05 08:50 (0h36m): off_duty, waiting
      2027-01-05 08:50 to 2027-01-05 09:40 (0h50m): on_duty, step 2
    """
  expect_with_load(log, load, CommandResult { stdout: "{output}\n" }, policy_with_rounding("15"))
}

test "ditto marks don't hide a row of the log" with scenarios {
  log = """
    start,end,status,notes
    2027-01-04T06:00-06:00,2027-01-04T07:00-06:00,on_duty,Dallas
    2027-01-04T07:00-06:00,2027-01-04T08:00-06:00,driving,"
    2027-01-04T08:00-06:00,2027-01-04T17:00-06:00,driving,"

    """
  with_tool(Files {}, () => {
    expect run_command("policy - --starts-rested", input: log) == refused_for_a_line_break("log", 3)
  })
}

test "ditto marks don't hide a step of the load" with scenarios {
  load = """
    status,minutes,not_before,due,notes
    on_duty,30,,,Dallas
    driving,60,,,"
    driving,300,,2027-01-04T11:00-06:00,"

    """
  expect_with_load(hour_on_duty, load, refused_for_a_line_break("load", 3))
}

test "other quoted cells are read" with scenarios {
  log = """
    start,end,status,notes
    2027-01-04T06:00-06:00,2027-01-04T07:00-06:00,on_duty,"Dallas, TX"
    2027-01-04T07:00-06:00,2027-01-04T09:00-06:00,driving,"48"" pallets"
    """
  load = """
    status,minutes,not_before,due,notes
    on_duty,30,,,"Dallas, TX"
    driving,420,,2027-01-04T17:00-06:00,"48"" pallets"
    """
  output = """
    As of 2027-01-04 09:00 (all times are UTC-06:00)
    May drive: 360 minutes (6h00m)
    Binds first: break
    Best rest: 0h30m off duty, for 8h00m of driving (break limit)

    Left under each limit:
      week: 67h00m
      workday: 11h00m
      driving: 9h00m
      break: 6h00m

    Rests that would help, counted from now:
      0h30m off duty, for 8h00m of driving (break limit)

    Hours that come back to the week:
      2027-01-12 00:00: 3h00m, making 70h00m

    Violations: none

    Possible violations, which depend on unlogged time: none

    Paired rests: none

    Gaps, counted as driving: none

    Load: on time
    Done: 2027-01-04 16:30
    May then drive: 60 minutes (1h00m)

    Due times:
      step 2: ends 2027-01-04 16:30, 0h30m to spare

    Plan:
      2027-01-04 09:00 to 2027-01-04 09:30 (0h30m): on_duty, step 1
      2027-01-04 09:30 to 2027-01-04 16:30 (7h00m): driving, step 2
    """
  (log_file, load_file) = ("{log}\n".replace("\n", "\r\n"), "{load}\n".replace("\n", "\r\n"))
  expect_with_load(log_file, load_file, CommandResult { stdout: "{output}\n" })
}
