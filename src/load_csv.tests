test "columns are found by name, and either time may be empty" {
  text = """
    Due, note, STATUS, minutes, not_before
    1970-01-01T02:00Z, I-80, Driving, 60, 
    , , sleeper, 527040, 1969-12-31T18:30-06:00
    """
  expect parse(text) == [
    Step { status: :driving, minutes: 60, due: 120 },
    Step { status: :sleeper, minutes: 527_040, not_before: 30 },
  ]
}

test "a bad row is refused with its line" {
  (row, problem) = each(
    ("unlogged,60,,", Problem.unknown_status),
    (",60,,", Problem.unknown_status),
    ("driving,,,", Problem.bad_minutes),
    ("driving,0,,", Problem.bad_minutes),
    ("driving,-5,,", Problem.bad_minutes),
    ("driving,1.5,,", Problem.bad_minutes),
    ("driving,527041,,", Problem.bad_minutes),
    ("driving,18446744073709551615,,", Problem.bad_minutes),
    ("driving,60,noon,", Problem.bad_time(:not_a_time)),
    ("driving,60,,2027-01-08T06:00", Problem.bad_time(:no_offset)),
  )
  _ = parse("status,minutes,not_before,due\n\n{row}\n") catch InvalidStep(refusal) {
    expect refusal == InvalidStep { line: 3, problem }
    return
  }

  expect false
}

expect parse("status,minutes,due\ndriving,60,") fails InvalidStep { problem: :missing_column, .. }

test "a damaged load is read or refused, and never panics" (position: u8, new_byte: u8) {
  var bytes = copy "status,minutes,not_before,due\ndriving,60,,2027-01-08T06:00-06:00\n".bytes
  bytes[Int(position) % bytes.size] = new_byte
  _ = parse(bytes.utf8_lossy()) catch _ { return }
}
