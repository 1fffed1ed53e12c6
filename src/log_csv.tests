import csv
import ./rows { InvalidRow }

test "a log's columns are found by name, whatever their order, case and spacing" {
  text = "Status, note, start, end\r\nDriving, \tI-80, 1970-01-01T00:00Z, 1970-01-01T02:00Z\r\n"
  expect parse(text) == [Entry { start: 0, end: 120, status: :driving }]
}

test "a night on which the clocks go forward is an hour shorter" {
  entries = parse("start,end,status\n2027-03-13T20:00-06:00,2027-03-14T06:00-05:00,sleeper")
  expect entries[0].minutes() == 9 * 60
}

test "a bad row of a log is refused with its line" {
  (row, message) = each(
    ("2027-01-08T06:00Z,2027-01-08T06:00Z,driving", "the end has to be after the start"),
    (
      "2027-01-08T06:00Z,2027-01-08T07:00Z,",
      "the status has to be driving, on_duty, off_duty, sleeper or unlogged",
    ),
    ("2027-01-08T06:00Z,,driving", "expected a time such as 2027-01-08T06:00-06:00"),
  )
  _ = parse("start,end,status\n\n{row}\n") catch InvalidRow(refusal) {
    expect refusal == InvalidRow { line: 3, message }
    return
  }

  expect false
}

expect parse("start,status\n2027-01-08T06:00Z,driving") fails InvalidRow {
  message: "expected the columns start, end and status",
  ..,
}

expect parse("start,end,status,note\n,,,48\" pallets") fails csv.ParseError {
  kind: :bare_quote,
  ..,
}

test "a damaged log is read or refused, and never panics" (position: u8, new_byte: u8) {
  var bytes = copy "start,end,status\n2027-01-08T06:00-06:00,2027-01-08T19:00:00Z,sleeper\n".bytes
  bytes[Int(position) % bytes.size] = new_byte
  _ = parse(bytes.utf8_lossy()) catch _ { return }
}
