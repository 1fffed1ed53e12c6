// Reads a log's entries from CSV.
import ./duty_log { Entry }
import ./rows { Layout, Row }

const layout = Layout {
  columns: ["start", "end", "status"],
  statuses: [:driving, :on_duty, :off_duty, :sleeper, :unlogged],
}

pub fn parse(text: Str) -> List<Entry> { rows.parse(text, layout, parse_entry) }

fn parse_entry(row: Row) -> Entry {
  start = row.time("start")
  end = row.time("end")
  status = row.status()
  if end <= start { fail row.invalid("the end has to be after the start") }

  Entry { start, end, status }
}
