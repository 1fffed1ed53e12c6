// Reads a load's steps from CSV.
import ./duty_log { Minute }
import ./load { Step }
import ./policy { Length, max_minutes }
import ./rows { Layout, Row }

const layout = Layout {
  columns: ["status", "minutes", "not_before", "due"],
  statuses: [:driving, :on_duty, :off_duty, :sleeper],
}

pub fn parse(text: Str) -> List<Step> { rows.parse(text, layout, parse_step) }

fn parse_step(row: Row) -> Step {
  status = row.status()
  minutes = parse_minutes(row.cell("minutes"))
    else fail row.invalid("the minutes have to be a whole number from 1 to {max_minutes}")

  Step {
    status,
    minutes,
    not_before: optional_time(row, "not_before"),
    due: optional_time(row, "due"),
  }
}

fn parse_minutes(text: Str) -> Length? { Length.of(try text.to_u64()) }

fn optional_time(row: Row, column: Str) -> Minute? {
  if row.cell(column).is_empty() { none } else { row.time(column) }
}
