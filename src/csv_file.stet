// Reads a CSV file that has a header, and one line for each row. Both of the program's files follow
// these rules for lines, headings and names.
import csv
import unicode

pub data Column { heading: Text, position: Size }

// The columns that are wanted, and how many there are in all.
data Header<n> { columns: [Column; n], width: Size }

// Why a row is refused. `read_rows` adds the line's number.
pub data BadRow { reason: LogLine }
pub data BadLine { line: Size, reason: LogLine }

BadLine is Shown {
  fn text(self) -> LogLine { "line {@line}: {@reason}" }
}

// Each line that isn't empty is a row, but for the header.
pub spec fn rows_in(text: Str) -> Int { text.lines().count(line => not line.is_empty()) - 1 }

// Calls `add_row` for each row, with the number of rows before it, its cells, and the column that
// has each of these headings. It fails at the first bad line, since a plan that left out a pass or
// an antenna would look right and be wrong.
pub fn read_rows<n>(
  bytes: [u8],
  headings: [Str; n],
  add_row: fn(Int, [Text], [Column; n]) fails BadRow,
) {
  claim if succeeds { last read_text(given) returned _ and given.bytes == bytes }

  // A line above the first that isn't UTF-8 may be bad in another way, so the lines are still read.
  text = bytes.utf8() else {
    offset = bytes.find_invalid_utf8() else panic("the bytes aren't UTF-8")
    line = bytes[..offset].count(byte => byte == '\n') + 1
    read_text(bytes.utf8_lossy(), headings, add_row) catch e {
      if e.line < line { fail e }
    }

    fail BadLine { line, reason: "it isn't UTF-8 text" }
  }

  read_text(text, headings, add_row)
}

fn read_text<n>(text: Str, headings: [Str; n], add_row: fn(Int, [Text], [Column; n]) fails BadRow) {
  // The reader is given each line once and in order, and nothing else.
  claim before read_line(_, given) { text.lines().get(read_line.calls.size) == given }
  claim if succeeds { read_line.calls.size == text.lines().size }
  claim if succeeds { csv.LineReader.add_line.calls.size == read_line.calls.size }

  var reader = csv.line_reader(','), found_header: Header<n>? = none, rows = 0
  reader.max_row_bytes = Size.largest()  // A line may be of any length.
  lines = text.lines()
  for done, line in lines {
    invariant rows + Int(found_header is not none)
      == lines[..done].count(earlier => not earlier.is_empty())

    {
      if not read_line(edit reader, line) { continue }
      if found_header is some(header) {
        if reader.row.size != header.width { fail not_csv(:wrong_cell_count) }
        add_row(rows, reader.row, header.columns)
        rows += 1
      } else {
        found_header = read_header(reader.row, headings)
      }
    } catch BadRow { reason } {
      fail BadLine { line: reader.line, reason }
    }
  }

  if found_header is none {
    fail BadLine { line: 1, reason: missing_column(headings[0]) }
  }
}

// Returns false if the line is empty. CSV would let a quoted cell go on to the next line, but then
// two stray quotes would swallow the rows between them.
fn read_line(edit reader: csv.LineReader, line: Str) -> Bool {
  // Any other line is a whole row by itself, or is refused.
  claim if succeeds { result == not line.is_empty() }
  claim csv.LineReader.add_line.calls.size == 1
  claim if succeeds and result {
    last csv.LineReader.add_line(_, given) returned :row and given == line.bytes
  }

  answer = reader.add_line(line)  // It's given empty lines too, since it numbers the lines.
  if line.is_empty() { return false }
  match answer {
    :row => true
    :need_input => fail not_csv(:unclosed_quote)
    :invalid(kind) => fail not_csv(kind)
  }
}

// csv.named_reader would refuse any heading that's repeated, even for columns that are ignored.
fn read_header<n>(row: [Text], headings: [Str; n]) -> Header<n> {
  found = row.map(cell => unicode.trim(cell).lower_ascii())
  var columns = [Column { heading: "", position: 0 }; n]
  for at, heading in headings { columns[at] = find_column(found, heading) }
  Header { columns, width: row.size }
}

fn find_column(found: [Text], heading: Str) -> Column {
  position = found.find(heading) else fail BadRow { reason: missing_column(heading) }
  if found[position + 1..].has(heading) {
    fail BadRow { reason: "the header has more than one {heading} column" }
  }

  Column { heading, position }
}

// A name is kept in its composed form, so that it's one name however its accents are written.
pub fn read_name(row: [Text], column: Column) -> Text {
  name = unicode.nfc(read_cell(row, column))
  if name.is_empty() { fail BadRow { reason: "the {column.heading} has no name" } }
  name
}

pub fn read_cell(row: [Text], column: Column) -> Str { unicode.trim(row[column.position]) }

fn missing_column(heading: Str) -> LogLine { "the header has no {heading} column" }

fn not_csv(kind: csv.ErrorKind) -> BadRow {
  reason: LogLine = match kind {
    :bare_quote | :text_after_quote =>
      "a cell that has a quote has to be in quotes, with those inside it doubled"
    :unclosed_quote => "a quote isn't closed on its own line"
    :bare_cr => "a line has to end in LF or CRLF, and not in CR alone"
    else => "{kind.message()}"
  }

  BadRow { reason }
}
