// Reads a load's steps from CSV that has the columns status, minutes, not_before and due.
import csv
import ./duty_log { Minute, Status }
import ./load { Step }
import ./log_csv
import ./policy { Length, max_minutes }

pub type Problem = missing_column | unknown_status | bad_minutes | bad_time(log_csv.Problem)

pub data InvalidStep { line: Int, problem: Problem }

pub InvalidStep is Shown {
  fn text(self) -> Text {
    message: Text = match @problem {
      :missing_column => "expected the columns status, minutes, not_before and due"
      :unknown_status => "the status has to be driving, on_duty, off_duty or sleeper"
      :bad_minutes => "the minutes have to be a whole number from 1 to {max_minutes}"
      :bad_time(problem) => problem.message
    }

    "line {@line}: {message}"
  }
}

pub fn parse(text: Str) -> List<Step> {
  var rows = log_csv.reader(text), steps = List<Step>()
  while rows.next() {
    step = parse_step(rows) catch problem { fail InvalidStep { line: rows.line, problem } }
    steps.push(step)
  }

  steps
}

fn parse_step(row: csv.Reader) -> Step {
  status = Status.from_name(cell(row, "status").lower_ascii()) else fail Problem.unknown_status
  if status == :unlogged { fail Problem.unknown_status }

  Step {
    status,
    minutes: parse_minutes(cell(row, "minutes")) else fail Problem.bad_minutes,
    not_before: parse_optional_time(cell(row, "not_before")),
    due: parse_optional_time(cell(row, "due")),
  }
}

fn parse_minutes(text: Str) -> Length? { Length.of(try text.to_u64()) }

fn parse_optional_time(text: Str) -> Minute? {
  if text.is_empty() { return none }
  log_csv.parse_time(text) catch problem { fail Problem.bad_time(problem) }
}

fn cell(row: csv.Reader, column: Str) -> Str {
  text = row.get(column) else fail Problem.missing_column
  text.trim()
}
