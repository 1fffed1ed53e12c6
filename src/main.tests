// Runs the real main on a simulated machine, for the tests in command_tests/.
import server/scenarios { CommandResult, run_command }

pub const example_policy: Str = embed "../examples/policy.json"
pub const example_log: Str = embed "../examples/log.csv"
pub const example_report: Str = embed "../examples/report.txt"

pub const hour_on_duty = "start,end,status\n2027-01-04T06:00-06:00,2027-01-04T07:00-06:00,on_duty\n"
pub const plan_load = "policy log --starts-rested --load load"

const whole_outputs = embed "command_tests/outputs/"

// The machine has a file for each field, under the field's name.
pub data Files {
  policy: Text = example_policy,
  log: Text = example_log,
  load: Text = "",
  other_load: Text = "",
}

pub fn with_tool(files: Files, scene: fn()) {
  disk = [
    ("policy", files.policy.bytes),
    ("log", files.log.bytes),
    ("load", files.load.bytes),
    ("other_load", files.other_load.bytes),
  ]
  scenarios.run(main, autostart: false, files: disk, scene)
}

pub fn run_tool(arguments: Str, files: Files = Files {}, input: [u8] = []) -> CommandResult {
  var result: CommandResult? = none
  with_tool(files, () => { result = run_command(arguments, input: input) })
  result else panic("the scene always runs")
}

pub fn refused(message: Str) -> CommandResult {
  CommandResult { exit_code: 2, stderr: "hours-left: {message}\n" }
}

// Expects the command to succeed, and to print just what's in the file `whole` of
// command_tests/outputs/. `point` has the sections that the test is about, each in full.
pub fn expect_output(result: CommandResult, point: Str, whole: Str) {
  titles = point.lines().filter_map(title_of)
  expect sections(result.stdout, titles) == point

  (_, output) = whole_outputs.first_where(file => file.0 == whole) else panic("no such output")
  expect result == CommandResult { stdout: output.utf8_lossy() }
}

// A section is a line such as "Plan:" or "Load: late", with any indented lines below it.
fn sections(output: Str, titles: [Str]) -> Text {
  var kept = List<Str>(), is_wanted = false
  for line in output.lines() {
    if title_of(line) is some(title) { is_wanted = titles.has(title) }
    if is_wanted { kept.push(line) }
  }

  kept.join("\n")
}

fn title_of(line: Str) -> Str? {
  if line.starts_with(" ") { none } else { line.cut(':').0 }
}
