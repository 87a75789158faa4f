// Reads a file of predicted passes, which is CSV with a header row, and one line for each row.
import csv
import ./catalog { Catalog }
import ./csv_file { BadLine, Column, bad_line, find_column, read_cell, read_name, read_row }
import ./times { Second, Span }

data Header { station: Column, satellite: Column, rise: Column, set: Column, width: Size }

// Fails at the first bad line, since a chain that left out a pass would look right and be wrong.
pub fn parse(bytes: [u8]) -> Catalog {
  claim if succeeds {
    last parse_text(text) returned parsed and text.bytes == bytes and identical(parsed, result)
  }

  text = bytes.utf8() else fail csv_file.first_bad_line(bytes, lossy => { _ = parse_text(lossy) })
  parse_text(text)
}

fn parse_text(text: Str) -> Catalog {
  // There's a pass for every line that isn't empty, but for the header.
  claim if succeeds {
    result.passes.size == text.lines().count(line => not line.is_empty()) - 1
  }

  // The reader is given each line once and in order, and nothing else.
  claim before read_row(_, given) { text.lines().get(read_row.calls.size) == given }
  claim if succeeds { read_row.calls.size == text.lines().size }
  claim if succeeds { csv.LineReader.add_line.calls.size == read_row.calls.size }

  var reader = csv_file.new_reader(), found_header: Header? = none, catalog = Catalog.new()
  lines = text.lines()
  for done, line in lines {
    invariant catalog.passes.size + Int(found_header is not none)
      == lines[..done].count(earlier => not earlier.is_empty())

    if not read_row(edit reader, line) { continue }
    header = found_header else {
      found_header = read_header(reader)
      continue
    }

    if reader.row.size != header.width { fail bad_line(reader, :not_csv(:wrong_cell_count)) }

    station = read_name(reader, header.station)
    satellite = read_name(reader, header.satellite)
    rise = read_time(reader, header.rise)
    set = read_time(reader, header.set)
    if set < rise { fail bad_line(reader, :sets_before_rise) }
    catalog.add_pass(station, satellite, Span { start: rise, end: set })
  }

  if found_header is none {
    fail BadLine { line: 1, problem: :missing_column("station") }
  }

  catalog
}

// csv.named_reader would refuse any heading that's repeated, even for columns that are ignored.
fn read_header(reader: csv.LineReader) -> Header {
  Header {
    station: find_column(reader, "station"),
    satellite: find_column(reader, "satellite"),
    rise: find_column(reader, "rise"),
    set: find_column(reader, "set"),
    width: reader.row.size,
  }
}

fn read_time(reader: csv.LineReader, column: Column) -> Second {
  cell = read_cell(reader, column)
  if not is_whole_number(cell) { fail bad_line(reader, :not_seconds(column.name)) }
  number = cell.to_int() else fail bad_line(reader, :out_of_range(column.name))
  Second.of(number) else fail bad_line(reader, :out_of_range(column.name))
}

fn is_whole_number(cell: Str) -> Bool {
  digits = cell.strip_prefix("-") else cell.trim_prefix("+")
  not digits.is_empty() and digits.bytes.all(byte => byte.is_digit())
}
