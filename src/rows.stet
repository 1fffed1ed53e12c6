// Reads the rows of a CSV file, for a log and a load alike.
import csv
import ./duty_log { Minute, Status }
import ./time_text

// What one kind of file has to have. Its refusals list these, in this order.
pub data Layout { columns: List<Text>, statuses: List<Status> }

pub type Row { reader: read csv.Reader, layout: read Layout }

pub data InvalidRow { line: Int, message: Text }

pub InvalidRow is Shown {
  fn text(self) -> Text { "line {@line}: {@message}" }
}

// Columns are found by name, whatever their case and spacing.
pub fn parse<T: Owned>(
  text: Str,
  layout: Layout,
  parse_row: fn(Row) -> T fails InvalidRow,
) -> List<T> {
  refuse_line_breaks(text)
  var reader = csv.named_reader(text, ','), items = List<T>()
  reader.rename_columns(name => name.trim().lower_ascii())
  while reader.next() { items.push(parse_row(Row { reader, layout })) }
  items
}

// Each row is one line. CSV would let a quoted cell run on, and swallow the rows below it.
fn refuse_line_breaks(text: Str) {
  for at, line in text.lines() {
    if breaks_in_a_cell(line) {
      fail InvalidRow {
        line: at + 1,
        message: "a quote isn't closed on its line, or a cell holds a line break",
      }
    }
  }
}

// Whether the line ends inside quotes, or has a CR in them. Other faults are left to the reader.
fn breaks_in_a_cell(line: Str) -> Bool {
  if not line.has('"') { return false }

  _ = csv.rows(line, ',') catch e { return e.kind == :unclosed_quote }
  line.has('\r')
}

pub fn Row.invalid(self, message: Str) -> InvalidRow { InvalidRow { line: @reader.line, message } }

// This and `time` are inline so that each column's name is a constant, which is quicker to find.
pub inline fn Row.cell(self, column: Str) -> Str {
  text = @reader.get(column)
    else fail @invalid("expected the columns {in_words(@layout.columns, "and")}")
  text.trim()
}

pub inline fn Row.time(self, column: Str) -> Minute {
  text = @cell(column)
  time_text.parse(text) catch problem { fail @invalid(problem.message) }
}

pub fn Row.status(self) -> Status {
  if Status.from_name(@cell("status").lower_ascii()) is some(status)
      and @layout.statuses.has(status) {
    return status
  }

  names: List<Text> = @layout.statuses.map(status => copy status.name)
  fail @invalid("the status has to be {in_words(names, "or")}")
}

// Returns a list such as "start, end and status".
fn in_words(names: [Text], conjunction: Str) -> Text {
  last = names.size - 1
  "{names[..last].join(", ")} {conjunction} {names[last]}"
}
