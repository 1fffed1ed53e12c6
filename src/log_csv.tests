expect parse_time("1970-01-01T01:30Z") == 90
expect parse_time("1969-12-31 17:59:00-06:00") == -1
expect parse_time("2027-02-29T06:00Z") fails :not_a_time
expect parse_time("2027-01-08T06:00") fails :no_offset
expect parse_time("2027-01-08T06:00:01Z") fails :partial_minute
expect parse_time("2027-01-08T06:00:00.000000001Z") fails :partial_minute
expect parse_time("2027-01-08T06:00+01:00:30") fails :not_a_time
expect parse_time("9999-01-01T00:00Z") fails :out_of_range

test "columns are found by name, whatever their order, case and spacing" {
  text = "Status, note, start, end\r\nDriving, \tI-80, 1970-01-01T00:00Z, 1970-01-01T02:00Z\r\n"
  expect parse(text) == [Entry { start: 0, end: 120, status: :driving }]
}

test "a night on which the clocks go forward is an hour shorter" {
  entries = parse("start,end,status\n2027-03-13T20:00-06:00,2027-03-14T06:00-05:00,sleeper")
  expect entries[0].minutes() == 9 * 60
}

test "a bad row is refused with its line" {
  (row, problem) = each(
    ("2027-01-08T06:00Z,2027-01-08T06:00Z,driving", Problem.not_after_start),
    ("2027-01-08T06:00Z,2027-01-08T07:00Z,", Problem.unknown_status),
    ("2027-01-08T06:00Z,,driving", Problem.not_a_time),
  )
  _ = parse("start,end,status\n\n{row}\n") catch InvalidRow(refusal) {
    expect refusal == InvalidRow { line: 3, problem }
    return
  }

  expect false
}

expect parse("start,status\n2027-01-08T06:00Z,driving") fails InvalidRow {
  problem: :missing_column,
  ..,
}

expect parse("start,end,status,note\n,,,48\" pallets") fails csv.ParseError {
  kind: :bare_quote,
  ..,
}

test "a damaged log is read or refused, and never panics" (position: u8, new_byte: u8) {
  var bytes = copy "start,end,status\n2027-01-08T06:00-06:00,2027-01-08T19:00:00Z,sleeper\n".bytes
  bytes[Int(position) % bytes.size] = new_byte
  _ = parse(bytes.utf8_lossy()) catch _ { return }
}
