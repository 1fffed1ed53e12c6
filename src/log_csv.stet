// Reads a log's entries from CSV that has the columns start, end and status.
import csv
import zone
import ./duty_log { Entry, Minute, Status }

pub table Problem | message: Str {
  line_break      | "a quote isn't closed on its line, or a cell holds a line break"
  missing_column  | "expected the columns start, end and status"
  not_a_time      | "expected a time such as 2027-01-08T06:00-06:00"
  no_offset       | "a time needs its offset from UTC, such as -06:00 or Z"
  partial_minute  | "a time has to be a whole minute"
  out_of_range    | "a time has to be in the years 1 to 9997"
  not_after_start | "the end has to be after the start"
  unknown_status  | "the status has to be driving, on_duty, off_duty, sleeper or unlogged"
}

pub data InvalidRow { line: Int, problem: Problem }

pub InvalidRow is Shown {
  fn text(self) -> Text { "line {@line}: {@problem.message}" }
}

pub fn parse(text: Str) -> List<Entry> {
  var rows = reader(text), entries = List<Entry>()
  while rows.next() {
    entry = parse_entry(rows) catch problem { fail InvalidRow { line: rows.line, problem } }
    entries.push(entry)
  }

  entries
}

// Each row is one line. CSV would let a quoted cell run on, and swallow the rows below it.
// Columns are found by name, whatever their case and spacing.
pub fn reader(text: Str) -> csv.Reader {
  for at, line in text.lines() {
    if breaks_in_a_cell(line) { fail InvalidRow { line: at + 1, problem: :line_break } }
  }

  var rows = csv.named_reader(text, ',')
  rows.rename_columns(name => name.trim().lower_ascii())
  rows
}

// Whether the line ends inside quotes, or has a CR in them. Other faults are left to the reader.
fn breaks_in_a_cell(line: Str) -> Bool {
  if not line.has('"') { return false }

  _ = csv.rows(line, ',') catch e { return e.kind == :unclosed_quote }
  line.has('\r')
}

// A time with no offset is refused, since it may be either of two on the night that the clocks go
// back. So is one with seconds, since rounding it could make a rest long enough.
pub fn parse_time(text: Str) -> Minute {
  parsed = zone.parse_iso8601(text) else fail Problem.not_a_time
  moment = parsed.moment() else fail Problem.no_offset
  written = parsed.local_time().time
  if written.second != 0 or written.ms != 0 or parsed.extra_nanos != 0 {
    fail Problem.partial_minute
  }

  Minute.of(moment.seconds() / 60) else fail Problem.out_of_range
}

fn parse_entry(row: csv.Reader) -> Entry {
  start = parse_time(cell(row, "start"))
  end = parse_time(cell(row, "end"))
  status = Status.from_name(cell(row, "status").lower_ascii()) else fail Problem.unknown_status
  if end <= start { fail Problem.not_after_start }

  Entry { start, end, status }
}

fn cell(row: csv.Reader, column: Str) -> Str {
  text = row.get(column) else fail Problem.missing_column
  text.trim()
}
