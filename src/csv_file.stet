// The rules for lines, headings and names in a CSV file, and what can be wrong with one.
import csv
import unicode
import ./times { earliest_time, latest_time }

pub data Column { name: Text, position: Size }

pub type Problem =
  | not_utf8
  | not_csv(csv.ErrorKind)
  | missing_column(Text)
  | repeated_column(Text)
  | blank_name(Text)
  | not_seconds(Text)
  | out_of_range(Text)
  | sets_before_rise
  | unknown_station
  | repeated_antenna
  | too_many_antennas

pub data BadLine { line: Size, problem: Problem }

BadLine is Shown {
  fn text(self) -> LogLine {
    match @problem {
      :not_utf8 => "line {@line}: it isn't UTF-8 text"
      :not_csv(:bare_quote | :text_after_quote) =>
        "line {@line}: a cell that has a quote has to be in quotes, with those inside it doubled"
      :not_csv(:unclosed_quote) => "line {@line}: a quote isn't closed on its own line"
      :not_csv(:bare_cr) => "line {@line}: a line has to end in LF or CRLF, and not in CR alone"
      :not_csv(kind) => "line {@line}: {kind.message()}"
      :missing_column(column) => "line {@line}: the header has no {column} column"
      :repeated_column(column) => "line {@line}: the header has more than one {column} column"
      :blank_name(column) => "line {@line}: the {column} has no name"
      :not_seconds(column) => "line {@line}: the {column} time isn't a whole number of seconds"
      :out_of_range(column) => {
        var message: LogLine =
          "line {@line}: the {column} time has to be from {earliest_time} to {latest_time}"
        message.add(", as times are seconds from the midnight that starts the day")
        message
      }
      :sets_before_rise => "line {@line}: the satellite sets before it rises"
      :unknown_station => "line {@line}: the station has no row among the passes"
      :repeated_antenna => "line {@line}: the station already has that antenna"
      :too_many_antennas => "line {@line}: the station already has eight antennas"
    }
  }
}

// For a file that isn't UTF-8. A line above the first that isn't may be bad in another way, so
// `parse` is tried on what can be read.
pub fn first_bad_line(bytes: [u8], parse: fn(Str) fails BadLine) -> BadLine {
  offset = bytes.find_invalid_utf8() else panic("the bytes aren't UTF-8")
  line = bytes[..offset].count(byte => byte == '\n') + 1
  parse(bytes.utf8_lossy()) catch e {
    if e.line < line { return e }
  }

  BadLine { line, problem: :not_utf8 }
}

pub fn new_reader() -> csv.LineReader {
  var reader = csv.line_reader(',')
  reader.max_row_bytes = Size.largest()  // A line may be of any length.
  reader
}

// Returns false if the line is empty. CSV would let a quoted cell go on to the next line, but then
// two stray quotes would swallow the rows between them.
pub fn read_row(edit reader: csv.LineReader, line: Str) -> Bool {
  // Any other line is a whole row by itself, or is refused.
  claim if succeeds { result == not line.is_empty() }
  claim csv.LineReader.add_line.calls.size == 1
  claim if succeeds and result {
    last csv.LineReader.add_line(_, given) returned :row and given == line.bytes
  }

  answer = reader.add_line(line)  // It's given empty lines too, since it numbers the lines.
  if line.is_empty() { return false }
  match answer {
    :row => true
    :need_input => fail bad_line(reader, :not_csv(:unclosed_quote))
    :invalid(kind) => fail bad_line(reader, :not_csv(kind))
  }
}

pub fn find_column(reader: csv.LineReader, name: Str) -> Column {
  headings = reader.row.map(cell => unicode.trim(cell).lower_ascii())
  position = headings.find(name) else fail bad_line(reader, :missing_column(name))
  if headings[position + 1..].has(name) { fail bad_line(reader, :repeated_column(name)) }
  Column { name, position }
}

// A name is kept in its composed form, so that it's one name however its accents are written.
pub fn read_name(reader: csv.LineReader, column: Column) -> Text {
  name = unicode.nfc(read_cell(reader, column))
  if name.is_empty() { fail bad_line(reader, :blank_name(column.name)) }
  name
}

pub fn read_cell(reader: csv.LineReader, column: Column) -> Str {
  unicode.trim(reader.row[column.position])
}

pub fn bad_line(reader: csv.LineReader, take problem: Problem) -> BadLine {
  BadLine { line: reader.line, problem }
}
