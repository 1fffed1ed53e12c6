// The command line, standard input and exit codes.
import server/scenarios { CommandResult, start_command }
import ../main { Files, example_log, example_report, hour_on_duty, refused, run_tool, with_tool }

test "the example log gives the example report, from a file or from standard input" with scenarios {
  expect run_tool("policy log") == CommandResult { stdout: example_report }
  expect run_tool("policy -", input: example_log) == CommandResult { stdout: example_report }
}

const readme: Str = embed "../../README.md"
const example_load: Str = embed "../../examples/load.csv"

test "README.md shows the example's log and load, and all that's printed for them" with scenarios {
  output = run_tool("policy log --load -", input: example_load).stdout
  plan = output.strip_prefix("{example_report}\n") else panic("the report comes first")
  for shown in [example_log, example_report, example_load, plan] {
    expect readme.contains("\n{shown}```\n")
  }
}

test "a load may come from standard input, and is planned from --now" with scenarios {
  input = "status,minutes,not_before,due\ndriving,44,,\n"
  output = run_tool("policy log --now 2027-01-08T17:00Z --load -", input: input).stdout
  expect output.starts_with(run_tool("policy log --now 2027-01-08T17:00Z").stdout)
  expect output.contains("May then drive: 1 minute (0h01m)\n")
  expect output.ends_with(
    "Plan:\n  2027-01-08 11:00 to 2027-01-08 11:44 (0h44m): driving, step 1\n"
  )
}

test "a second --load or --now is refused, and doesn't replace the first" with scenarios {
  header = "status,minutes,not_before,due"
  files = Files {
    log: hour_on_duty,
    load: "{header}\non_duty,30,,\ndriving,60,,\ndriving,300,,2027-01-04T11:00-06:00\n",
    other_load: "{header}\ndriving,60,,\n",
  }

  (options, name) = each(
    ("--load load --load other_load", "--load"),
    ("--now 2027-01-04T15:00-06:00 --now=2027-01-04T08:00-06:00", "--now"),
  )
  result = run_tool("policy log --starts-rested {options}", files)
  expect result.exit_code == 2 and result.stdout == ""
  expect result.stderr.contains("{name} was given twice")
}

test "a second --load or --now is refused in any spelling, even with the same value"
    with scenarios {
  (name, value) = each(("--load", "-"), ("--load", "log"), ("--now", "2027-01-08T17:00Z"))
  (first, second) = ("{name}{each(" ", "=")}{value}", "{name}{each(" ", "=")}{value}")
  result = run_tool("{first} policy log {second}")
  expect result.exit_code == 2 and result.stdout == ""
  expect result.stderr.contains("{name} was given twice")
}

test "--starts-rested may be repeated" with scenarios {
  once = run_tool("policy - --starts-rested", input: hour_on_duty)
  expect once.stdout.contains("May drive: 480 minutes")
  expect run_tool("--starts-rested policy - --starts-rested", input: hour_on_duty) == once
}

test "a report that nobody reads ends with 3" with scenarios {
  with_tool(Files {}, () => {
    process = start_command("policy log")
    process.close_output()
    expect process.wait_for_exit(1m) == 3
  })
}
