import ./rows { InvalidRow }

test "a load's columns are found by name, and either time may be empty" {
  text = """
    Due, note, STATUS, minutes, not_before
    1970-01-01T02:00Z, I-80, Driving, 60, 
    , , sleeper, 527040, 1969-12-31T18:30-06:00
    """
  expect parse(text) == [
    Step { status: :driving, minutes: 60, due: 120 },
    Step { status: :sleeper, minutes: 527_040, not_before: 30 },
  ]
}

test "a bad row of a load is refused with its line" {
  bad_status = "the status has to be driving, on_duty, off_duty or sleeper"
  bad_minutes = "the minutes have to be a whole number from 1 to 527040"
  (row, message) = each(
    ("unlogged,60,,", bad_status),
    (",60,,", bad_status),
    ("driving,,,", bad_minutes),
    ("driving,0,,", bad_minutes),
    ("driving,-5,,", bad_minutes),
    ("driving,1.5,,", bad_minutes),
    ("driving,527041,,", bad_minutes),
    ("driving,18446744073709551615,,", bad_minutes),
    ("driving,60,noon,", "expected a time such as 2027-01-08T06:00-06:00"),
    ("driving,60,,2027-01-08T06:00", "a time needs its offset from UTC, such as -06:00 or Z"),
  )
  _ = parse("status,minutes,not_before,due\n\n{row}\n") catch InvalidRow(refusal) {
    expect refusal == InvalidRow { line: 3, message }
    return
  }

  expect false
}

expect parse("status,minutes,due\ndriving,60,") fails InvalidRow {
  message: "expected the columns status, minutes, not_before and due",
  ..,
}

test "a damaged load is read or refused, and never panics" (position: u8, new_byte: u8) {
  var bytes = copy "status,minutes,not_before,due\ndriving,60,,2027-01-08T06:00-06:00\n".bytes
  bytes[Int(position) % bytes.size] = new_byte
  _ = parse(bytes.utf8_lossy()) catch _ { return }
}
