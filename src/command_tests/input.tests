// How the files are read, and what is refused as bad input.
import server/scenarios { CommandResult }
import ../main {
  Files, example_log, example_policy, expect_output, hour_on_duty, plan_load, refused, run_tool,
}

test "a bad policy, log or --now is refused, with no report" with scenarios {
  expect run_tool("policy x") == refused(`"x": no such file or folder`)
  expect run_tool("policy log", Files { policy: "\{}" })
    == refused(`policy: "driving_minutes": is needed`)
  expect run_tool("policy -", input: "start,end,status\n") == refused("log: it has no entries")
  expect run_tool("policy -", input: example_log.replace("T10:00", "T04:00"))
    == refused("log: line 8: the end has to be after the start")
  expect run_tool("policy -", input: example_log.replace("T04:00", "T03:44")) == refused(
    "log: sleeper 2027-01-07 20:45 to 2027-01-08 03:45 (7h00m) overlaps "
      + "driving 2027-01-08 03:44 to 2027-01-08 10:00 (6h16m)"
  )
  expect run_tool("policy log --now 2027-01-08T15:59Z")
    == refused("--now: the log goes on until 2027-01-08 10:00")
  expect run_tool("policy log --now soon")
    == refused("--now: expected a time such as 2027-01-08T06:00-06:00")
}

test "a bad load is refused, with no report" with scenarios {
  header = "status,minutes,not_before,due"
  (load, message) = each(
    ("", "it has no steps"),
    ("{header}\n", "it has no steps"),
    (
      "{header}\ndriving,60,,\nunlogged,120,,\n",
      "line 3: the status has to be driving, on_duty, off_duty or sleeper",
    ),
    ("{header}\ndriving,0,,\n", "line 2: the minutes have to be a whole number from 1 to 527040"),
    ("{header}\ndriving,1,,noon\n", "line 2: expected a time such as 2027-01-08T06:00-06:00"),
    (
      "status,minutes\ndriving,1\n",
      "line 2: expected the columns status, minutes, not_before and due",
    ),
    ("{header}\ndriving,2,9997-12-31T23:59Z,\n", "its plan would end after the year 9997"),
  )
  expect run_tool(plan_load, Files { load }) == refused("load: {message}")
}

test "a load that's missing is refused" with scenarios {
  expect run_tool("policy log --load x") == refused(`load: "x": no such file or folder`)
}

test "a log or a load that isn't UTF-8 is refused" with scenarios {
  expect run_tool("policy -", input: [0xff]) == refused("log: it isn't UTF-8")
  expect run_tool("policy log --load -", input: [0xff]) == refused("load: it isn't UTF-8")
}

test "a log with several faults is refused for the first fault that's read" with scenarios {
  (early, late) = ("2027-01-08T06:00Z", "2027-01-08T07:00Z")
  (log, message) = each(
    ("status,end\nlunch,noon", "expected the columns start, end and status"),
    ("start\n2027-01-08T06:00:01Z", "a time has to be a whole minute"),
    ("end,start\nnoon,9999-01-01T00:00Z", "a time has to be in the years 1 to 9997"),
    ("status,start,end\nlunch,{early},noon", "expected a time such as 2027-01-08T06:00-06:00"),
    (
      "start,end,status\n{late},{early},lunch",
      "the status has to be driving, on_duty, off_duty, sleeper or unlogged",
    ),
    ("start,end,status\n{late},{early},driving\nshort", "the end has to be after the start"),
  )
  expect run_tool("policy log", Files { log }) == refused("log: line 2: {message}")
}

test "a load with several faults is refused for the first fault that's read" with scenarios {
  (load, message) = each(
    ("minutes,status\n0,unlogged", "the status has to be driving, on_duty, off_duty or sleeper"),
    (
      "not_before,minutes,status\nnoon,0,driving",
      "the minutes have to be a whole number from 1 to 527040",
    ),
    (
      "due,not_before,minutes,status\nnoon,2027-01-08T06:00:01Z,1,driving\nshort",
      "a time has to be a whole minute",
    ),
  )
  expect run_tool(plan_load, Files { load }) == refused("load: line 2: {message}")
}

fn refused_for_a_line_break(file: Str, line: Int) -> CommandResult {
  refused("{file}: line {line}: a quote isn't closed on its line, or a cell holds a line break")
}

test "ditto marks don't hide a row of the log" with scenarios {
  log = """
    start,end,status,notes
    2027-01-04T06:00-06:00,2027-01-04T07:00-06:00,on_duty,Dallas
    2027-01-04T07:00-06:00,2027-01-04T08:00-06:00,driving,"
    2027-01-04T08:00-06:00,2027-01-04T17:00-06:00,driving,"

    """
  expect run_tool("policy - --starts-rested", input: log) == refused_for_a_line_break("log", 3)
}

test "ditto marks don't hide a step of the load" with scenarios {
  load = """
    status,minutes,not_before,due,notes
    on_duty,30,,,Dallas
    driving,60,,,"
    driving,300,,2027-01-04T11:00-06:00,"

    """
  expect run_tool(plan_load, Files { log: hour_on_duty, load })
    == refused_for_a_line_break("load", 3)
}

test "a quoted cell may hold a comma or a quote, in files whose lines end in CR LF" with scenarios {
  log = """
    start,end,status,notes
    2027-01-04T06:00-06:00,2027-01-04T07:00-06:00,on_duty,"Dallas, TX"
    2027-01-04T07:00-06:00,2027-01-04T09:00-06:00,driving,"48"" pallets"
    """
  load = """
    status,minutes,not_before,due,notes
    on_duty,30,,,"Dallas, TX"
    driving,420,,2027-01-04T17:00-06:00,"48"" pallets"
    """
  (log_file, load_file) = ("{log}\n".replace("\n", "\r\n"), "{load}\n".replace("\n", "\r\n"))
  result = run_tool(plan_load, Files { log: log_file, load: load_file })
  point = """
    May drive: 360 minutes (6h00m)
    Plan:
      2027-01-04 09:00 to 2027-01-04 09:30 (0h30m): on_duty, step 1
      2027-01-04 09:30 to 2027-01-04 16:30 (7h00m): driving, step 2
    """
  expect_output(result, point, whole: "quoted_cells.txt")
}

test "a log's rows and columns may be in any order, and its words in any case" with scenarios {
  policy = example_policy.replace(`, "other_work_counts": true`, "")
  log = """
     Status ,END,Start
     DRIVING,2027-01-04T23:00Z,2027-01-04T20:00Z
     ON_DUTY,2027-01-04T20:00Z,2027-01-04T19:00Z
     DRIVING,2027-01-04T19:00Z,2027-01-04T13:00Z
     ON_DUTY,2027-01-04T13:00Z,2027-01-04T12:00Z
    """
  result = run_tool("policy - --starts-rested", Files { policy }, input: log)
  point = """
    May drive: 0 minutes (0h00m)
    Violations:
      2027-01-04 16:00 to 2027-01-04 17:00 (1h00m): over the break limit
    """
  expect_output(result, point, whole: "any_order.txt")
}

test "entries that overlap by a minute are refused" with scenarios {
  log = """
    start,end,status
    2027-01-04T06:00-06:00,2027-01-04T08:00-06:00,driving
    2027-01-04T07:59-06:00,2027-01-04T09:00-06:00,on_duty
    """
  expect run_tool("policy log --starts-rested", Files { log }) == refused(
    "log: driving 2027-01-04 06:00 to 2027-01-04 08:00 (2h00m) overlaps "
      + "on_duty 2027-01-04 07:59 to 2027-01-04 09:00 (1h01m)"
  )
}

test "a due time with no offset is refused" with scenarios {
  load = """
    status,minutes,not_before,due
    on_duty,30,,
    driving,60,,2027-01-04T12:00
    """
  expect run_tool(plan_load, Files { log: hour_on_duty, load })
    == refused("load: line 3: a time needs its offset from UTC, such as -06:00 or Z")
}

test "a line break is refused before a fault in an earlier row" with scenarios {
  log = """
    start,end,status,notes
    2027-01-04T06:00-06:00,2027-01-04T07:00-06:00,lunch,
    2027-01-04T07:00-06:00,2027-01-04T08:00-06:00,driving,
    2027-01-04T08:00-06:00,2027-01-04T09:00-06:00,driving,"

    """
  expect run_tool("policy log --starts-rested", Files { log }) == refused_for_a_line_break("log", 4)
}
