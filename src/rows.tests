// What the readers of a log and of a load both have to do.
import ./load_csv
import ./log_csv

// Returns a log or a load with a notes column, whose header and rows have these notes as written.
fn with_notes(file: Str, notes: [Text]) -> Text {
  var text = ""
  for at, note in notes {
    cells: Text = match (file, at) {
      ("log", 0) => "start,end,status"
      ("log", _) => "2027-01-0{at}T06:00Z,2027-01-0{at}T07:00Z,driving"
      (_, 0) => "status,minutes,not_before,due"
      else => "driving,60,,"
    }

    text.add("{cells},{note}\n")
  }

  text
}

fn rows_read(file: Str, text: Str) -> Int {
  if file == "log" { log_csv.parse(text).size } else { load_csv.parse(text).size }
}

test "every line but the header and blank ones is a row of its own, or the file is refused" {
  marks: List<Text> = ["", "x", `"`, `""`, `"x`, `x"`, `","`, "\n", "\r", "\"\n\"", "\"\r\""]
  file = each("log", "load")
  for header in marks {
    for first in marks {
      for second in marks {
        text = with_notes(file, [header, first, second, "x"])
        rows = rows_read(file, text) catch _ { continue }
        expect rows == text.replace("\r", "\n").lines().count(line => not line.is_blank()) - 1
      }
    }
  }
}

test "a line break in any cell is refused, with the line on which its row begins" {
  (file, row) = (each("log", "load"), each(0..3))
  var notes: List<Text> = ["notes", `"Dallas, TX"`, `"48"" pallets"`]
  notes[row] = each("\"a\nb\"", "\"a\r\nb\"", "\"a\rb\"", "\"\n\n\"", "\"\"\"\n\"", `"`)
  _ = rows_read(file, "\n{with_notes(file, notes)}") catch InvalidRow(refusal) {
    message = "a quote isn't closed on its line, or a cell holds a line break"
    expect refusal == InvalidRow { line: row + 2, message }
    return
  }

  expect false
}
