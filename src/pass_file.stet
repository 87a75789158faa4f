// Reads a file of predicted passes, which is CSV with a header row.
import csv
import unicode
import ./catalog { Catalog }
import ./times { Second, Span }

const columns = ["station", "satellite", "rise", "set"]

pub type Problem =
  | missing_column(Text)
  | blank_name(Text)
  | not_seconds(Text)
  | out_of_range(Text)
  | sets_before_rise

pub data BadLine { line: Size, problem: Problem }

BadLine is Shown {
  fn text(self) -> LogLine {
    match @problem {
      :missing_column(column) => "line {@line}: the header has no {column} column"
      :blank_name(column) => "line {@line}: the {column} has no name"
      :not_seconds(column) => "line {@line}: the {column} time isn't a whole number of seconds"
      :out_of_range(column) => "line {@line}: the {column} time is too far from the day"
      :sets_before_rise => "line {@line}: the satellite sets before it rises"
    }
  }
}

// Fails at the first bad line, since a chain that left out a pass would look right and be wrong.
pub fn parse(text: Str) -> Catalog {
  var reader = csv.named_reader(text, ',')
  reader.rename_columns(name => name.trim().lower_ascii())
  for column in columns {
    if not reader.names.has(column) { fail bad_line(reader, :missing_column(column)) }
  }

  var catalog = Catalog.new()
  while reader.next() {
    station = read_name(reader, "station")
    satellite = read_name(reader, "satellite")
    rise = read_time(reader, "rise")
    set = read_time(reader, "set")
    if set < rise { fail bad_line(reader, :sets_before_rise) }
    catalog.add_pass(station, satellite, Span { start: rise, end: set })
  }

  catalog
}

fn read_name(reader: csv.Reader, column: Str) -> Text {
  name = read_cell(reader, column)
  if name.is_empty() { fail bad_line(reader, :blank_name(column)) }
  name
}

fn read_time(reader: csv.Reader, column: Str) -> Second {
  cell = read_cell(reader, column)
  if not is_whole_number(cell) { fail bad_line(reader, :not_seconds(column)) }
  number = cell.to_int() else fail bad_line(reader, :out_of_range(column))
  Second.of(number) else fail bad_line(reader, :out_of_range(column))
}

fn is_whole_number(cell: Str) -> Bool {
  digits = cell.strip_prefix("-") else cell.trim_prefix("+")
  not digits.is_empty() and digits.bytes.all(byte => byte.is_digit())
}

fn read_cell(reader: csv.Reader, column: Str) -> Str {
  unicode.trim(reader.get(column) else panic("the header has every column"))
}

fn bad_line(reader: csv.Reader, take problem: Problem) -> BadLine {
  BadLine { line: reader.line, problem }
}
