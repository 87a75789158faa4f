// Reads a file of predicted passes, which is CSV with a header row, and one line for each row.
import csv
import unicode
import ./catalog { Catalog }
import ./times { Second, Span, earliest_time, latest_time }

data Column { name: Text, position: Size }
data Header { station: Column, satellite: Column, rise: Column, set: Column, width: Size }

pub type Problem =
  | not_utf8
  | not_csv(csv.ErrorKind)
  | missing_column(Text)
  | repeated_column(Text)
  | blank_name(Text)
  | not_seconds(Text)
  | out_of_range(Text)
  | sets_before_rise

pub data BadLine { line: Size, problem: Problem }

BadLine is Shown {
  fn text(self) -> LogLine {
    match @problem {
      :not_utf8 => "line {@line}: it isn't UTF-8 text"
      :not_csv(:bare_quote | :text_after_quote) =>
        "line {@line}: a cell that has a quote has to be in quotes, with those inside it doubled"
      :not_csv(:unclosed_quote) => "line {@line}: a quote isn't closed on its own line"
      :not_csv(:bare_cr) => "line {@line}: a line has to end in LF or CRLF, and not in CR alone"
      :not_csv(kind) => "line {@line}: {kind.message()}"
      :missing_column(column) => "line {@line}: the header has no {column} column"
      :repeated_column(column) => "line {@line}: the header has more than one {column} column"
      :blank_name(column) => "line {@line}: the {column} has no name"
      :not_seconds(column) => "line {@line}: the {column} time isn't a whole number of seconds"
      :out_of_range(column) => {
        var message: LogLine =
          "line {@line}: the {column} time has to be from {earliest_time} to {latest_time}"
        message.add(", as times are seconds from the midnight that starts the day")
        message
      }
      :sets_before_rise => "line {@line}: the satellite sets before it rises"
    }
  }
}

// Fails at the first bad line, since a chain that left out a pass would look right and be wrong.
pub fn parse(bytes: [u8]) -> Catalog {
  claim if succeeds {
    last parse_text(text) returned parsed and text.bytes == bytes and identical(parsed, result)
  }

  if bytes.utf8() is some(text) { return parse_text(text) }

  offset = bytes.find_invalid_utf8() else panic("the bytes aren't UTF-8")
  line = bytes[..offset].count(byte => byte == '\n') + 1

  // A line above that one may be bad in another way.
  _ = parse_text(bytes.utf8_lossy()) catch e {
    if e.line < line { fail e }
  }

  fail BadLine { line, problem: :not_utf8 }
}

fn parse_text(text: Str) -> Catalog {
  // There's a pass for every line that isn't empty, but for the header.
  claim if succeeds {
    result.passes.size == text.lines().count(line => not line.is_empty()) - 1
  }

  // The reader is given each line once and in order, and nothing else.
  claim before read_row(_, given) { text.lines().get(read_row.calls.size) == given }
  claim if succeeds { read_row.calls.size == text.lines().size }
  claim if succeeds { csv.LineReader.add_line.calls.size == read_row.calls.size }

  var reader = csv.line_reader(','), found_header: Header? = none, catalog = Catalog.new()
  reader.max_row_bytes = Size.largest()  // A line may be of any length.
  lines = text.lines()
  for done, line in lines {
    invariant catalog.passes.size + Int(found_header is not none)
      == lines[..done].count(earlier => not earlier.is_empty())

    if not read_row(edit reader, line) { continue }
    header = found_header else {
      found_header = read_header(reader)
      continue
    }

    if reader.row.size != header.width { fail bad_line(reader, :not_csv(:wrong_cell_count)) }

    station = read_name(reader, header.station)
    satellite = read_name(reader, header.satellite)
    rise = read_time(reader, header.rise)
    set = read_time(reader, header.set)
    if set < rise { fail bad_line(reader, :sets_before_rise) }
    catalog.add_pass(station, satellite, Span { start: rise, end: set })
  }

  if found_header is none {
    fail BadLine { line: 1, problem: :missing_column("station") }
  }

  catalog
}

// Returns false if the line is empty. CSV would let a quoted cell go on to the next line, but then
// two stray quotes would swallow the rows between them.
fn read_row(edit reader: csv.LineReader, line: Str) -> Bool {
  // Any other line is a whole row by itself, or is refused.
  claim if succeeds { result == not line.is_empty() }
  claim csv.LineReader.add_line.calls.size == 1
  claim if succeeds and result {
    last csv.LineReader.add_line(_, given) returned :row and given == line.bytes
  }

  answer = reader.add_line(line)  // It's given empty lines too, since it numbers the lines.
  if line.is_empty() { return false }
  match answer {
    :row => true
    :need_input => fail bad_line(reader, :not_csv(:unclosed_quote))
    :invalid(kind) => fail bad_line(reader, :not_csv(kind))
  }
}

// csv.named_reader would refuse any heading that's repeated, even for columns that are ignored.
fn read_header(reader: csv.LineReader) -> Header {
  Header {
    station: find_column(reader, "station"),
    satellite: find_column(reader, "satellite"),
    rise: find_column(reader, "rise"),
    set: find_column(reader, "set"),
    width: reader.row.size,
  }
}

fn find_column(reader: csv.LineReader, name: Str) -> Column {
  headings = reader.row.map(cell => unicode.trim(cell).lower_ascii())
  position = headings.find(name) else fail bad_line(reader, :missing_column(name))
  if headings[position + 1..].has(name) { fail bad_line(reader, :repeated_column(name)) }
  Column { name, position }
}

// A name is kept in its composed form, so that it's one name however its accents are written.
fn read_name(reader: csv.LineReader, column: Column) -> Text {
  name = unicode.nfc(read_cell(reader, column))
  if name.is_empty() { fail bad_line(reader, :blank_name(column.name)) }
  name
}

fn read_time(reader: csv.LineReader, column: Column) -> Second {
  cell = read_cell(reader, column)
  if not is_whole_number(cell) { fail bad_line(reader, :not_seconds(column.name)) }
  number = cell.to_int() else fail bad_line(reader, :out_of_range(column.name))
  Second.of(number) else fail bad_line(reader, :out_of_range(column.name))
}

fn is_whole_number(cell: Str) -> Bool {
  digits = cell.strip_prefix("-") else cell.trim_prefix("+")
  not digits.is_empty() and digits.bytes.all(byte => byte.is_digit())
}

fn read_cell(reader: csv.LineReader, column: Column) -> Str {
  unicode.trim(reader.row[column.position])
}

fn bad_line(reader: csv.LineReader, take problem: Problem) -> BadLine {
  BadLine { line: reader.line, problem }
}
