// Runs the real main on a simulated machine, for the tests in command_tests/.
import server/scenarios { CommandResult, run_command }

pub const example_policy: Str = embed "../examples/policy.json"
pub const example_log: Str = embed "../examples/log.csv"
pub const example_report: Str = embed "../examples/report.txt"

pub const hour_on_duty = "start,end,status\n2027-01-04T06:00-06:00,2027-01-04T07:00-06:00,on_duty\n"
pub const plan_load = "policy log --starts-rested --load load"

const whole_outputs = embed "command_tests/outputs/"

// The machine has a file for each field, under the field's name.
pub data Files {
  policy: Text = example_policy,
  log: Text = example_log,
  load: Text = "",
  other_load: Text = "",
}

pub fn with_tool(files: Files, scene: fn()) {
  disk = [
    ("policy", files.policy.bytes),
    ("log", files.log.bytes),
    ("load", files.load.bytes),
    ("other_load", files.other_load.bytes),
  ]
  scenarios.run(main, autostart: false, files: disk, scene)
}

pub fn run_tool(arguments: Str, files: Files = Files {}, input: Str = "") -> CommandResult {
  var result: CommandResult? = none
  with_tool(files, () => { result = run_command(arguments, input: input) })
  result else panic("the scene always runs")
}

pub fn refused(message: Str) -> CommandResult {
  CommandResult { exit_code: 2, stderr: "hours-left: {message}\n" }
}

// Expects the command to succeed, and to print just what's in the file `whole` of
// command_tests/outputs/. `point` has the sections that the test is about, each in full.
pub fn expect_output(result: CommandResult, point: Str, whole: Str) {
  titles = point.lines().filter_map(title_of)
  expect sections(result.stdout, titles) == point

  (_, output) = whole_outputs.first_where(file => file.0 == whole) else panic("no such output")
  expect result == CommandResult { stdout: output.utf8_lossy() }
}

// A section is a line such as "Plan:" or "Load: late", with any indented lines below it.
fn sections(output: Str, titles: [Str]) -> Text {
  var kept = List<Str>(), is_wanted = false
  for line in output.lines() {
    if title_of(line) is some(title) { is_wanted = titles.has(title) }
    if is_wanted { kept.push(line) }
  }

  kept.join("\n")
}

fn title_of(line: Str) -> Str? {
  if line.starts_with(" ") { none } else { line.cut(':').0 }
}

fn refused_for_a_line_break(file: Str, line: Int) -> CommandResult {
  refused("{file}: line {line}: a quote isn't closed on its line, or a cell holds a line break")
}

// Runs the tool on the log and the load with the example policy, for a driver who started rested.
fn expect_with_load(log: Str, load: Str, expected: CommandResult, policy: Str = example_policy) {
  files = [("policy", policy), ("log", log), ("load", load)]
  scenarios.run(main, autostart: false, files: files.map(x => (x.0, x.1.bytes)), () => {
    expect run_command("policy log --starts-rested --load load") == expected
  })
}

test "bad input is refused, with no report" with scenarios {
  expect run_tool("policy x") == refused(`"x": no such file or folder`)
  expect run_tool("policy log", Files { policy: "\{}" })
    == refused(`policy: "driving_minutes": is needed`)
  expect run_tool("policy -", input: "start,end,status\n") == refused("log: it has no entries")
  expect run_tool("policy -", input: example_log.replace("T10:00", "T04:00"))
    == refused("log: line 8: the end has to be after the start")
  expect run_tool("policy -", input: example_log.replace("T04:00", "T03:44")) == refused(
    "log: sleeper 2027-01-07 20:45 to 2027-01-08 03:45 (7h00m) overlaps "
      + "driving 2027-01-08 03:44 to 2027-01-08 10:00 (6h16m)"
  )
  expect run_tool("policy log --now 2027-01-08T15:59Z")
    == refused("--now: the log goes on until 2027-01-08 10:00")
  expect run_tool("policy log --now soon")
    == refused("--now: expected a time such as 2027-01-08T06:00-06:00")
}

test "a bad load is refused, with no report" with scenarios {
  header = "status,minutes,not_before,due"
  (load, message) = each(
    ("", "it has no steps"),
    ("{header}\n", "it has no steps"),
    (
      "{header}\ndriving,60,,\nunlogged,120,,\n",
      "line 3: the status has to be driving, on_duty, off_duty or sleeper",
    ),
    ("{header}\ndriving,0,,\n", "line 2: the minutes have to be a whole number from 1 to 527040"),
    ("{header}\ndriving,1,,noon\n", "line 2: expected a time such as 2027-01-08T06:00-06:00"),
    (
      "status,minutes\ndriving,1\n",
      "line 2: expected the columns status, minutes, not_before and due",
    ),
    ("{header}\ndriving,2,9997-12-31T23:59Z,\n", "its plan would end after the year 9997"),
  )
  expect_with_load(example_log, load, refused("load: {message}"))
}

test "a load that's missing is refused" with scenarios {
  with_tool(Files {}, () => {
    expect run_command("policy log --load x") == refused(`load: "x": no such file or folder`)
  })
}

test "ditto marks don't hide a row of the log" with scenarios {
  log = """
    start,end,status,notes
    2027-01-04T06:00-06:00,2027-01-04T07:00-06:00,on_duty,Dallas
    2027-01-04T07:00-06:00,2027-01-04T08:00-06:00,driving,"
    2027-01-04T08:00-06:00,2027-01-04T17:00-06:00,driving,"

    """
  with_tool(Files {}, () => {
    expect run_command("policy - --starts-rested", input: log) == refused_for_a_line_break("log", 3)
  })
}

test "ditto marks don't hide a step of the load" with scenarios {
  load = """
    status,minutes,not_before,due,notes
    on_duty,30,,,Dallas
    driving,60,,,"
    driving,300,,2027-01-04T11:00-06:00,"

    """
  expect_with_load(hour_on_duty, load, refused_for_a_line_break("load", 3))
}

test "other quoted cells are read" with scenarios {
  log = """
    start,end,status,notes
    2027-01-04T06:00-06:00,2027-01-04T07:00-06:00,on_duty,"Dallas, TX"
    2027-01-04T07:00-06:00,2027-01-04T09:00-06:00,driving,"48"" pallets"
    """
  load = """
    status,minutes,not_before,due,notes
    on_duty,30,,,"Dallas, TX"
    driving,420,,2027-01-04T17:00-06:00,"48"" pallets"
    """
  output = """
    As of 2027-01-04 09:00 (all times are UTC-06:00)
    May drive: 360 minutes (6h00m)
    Binds first: break
    Best rest: 0h30m off duty, for 8h00m of driving (break limit)

    Left under each limit:
      week: 67h00m
      workday: 11h00m
      driving: 9h00m
      break: 6h00m

    Rests that would help, counted from now:
      0h30m off duty, for 8h00m of driving (break limit)

    Hours that come back to the week:
      2027-01-12 00:00: 3h00m, making 70h00m

    Violations: none

    Possible violations, which depend on unlogged time: none

    Paired rests: none

    Gaps, counted as driving: none

    Load: on time
    Done: 2027-01-04 16:30
    May then drive: 60 minutes (1h00m)

    Due times:
      step 2: ends 2027-01-04 16:30, 0h30m to spare

    Plan:
      2027-01-04 09:00 to 2027-01-04 09:30 (0h30m): on_duty, step 1
      2027-01-04 09:30 to 2027-01-04 16:30 (7h00m): driving, step 2
    """
  (log_file, load_file) = ("{log}\n".replace("\n", "\r\n"), "{load}\n".replace("\n", "\r\n"))
  expect_with_load(log_file, load_file, CommandResult { stdout: "{output}\n" })
}
