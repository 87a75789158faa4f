// Reads a file of predicted passes, which is CSV with a row for each.
import ./catalog { Catalog }
import ./csv_file { BadRow, Column, read_cell, read_name, rows_in }
import ./times { Second, Span, earliest_time, latest_time }

pub fn parse(bytes: [u8]) -> Catalog {
  claim if succeeds { last csv_file.read_rows(given) returned _ and given == bytes }

  // There's a pass for every row.
  claim if succeeds {
    bytes.utf8() is some(text) and result.passes.size == rows_in(text)
  }

  var catalog = Catalog.new()
  csv_file.read_rows(bytes, ["station", "satellite", "rise", "set"], (done, row, columns) => {
    invariant catalog.passes.size == done

    [station, satellite, rise, set] = columns
    catalog.add_pass(read_name(row, station), read_name(row, satellite), read_span(row, rise, set))
  })

  catalog
}

fn read_span(row: [Text], rise: Column, set: Column) -> Span {
  (start, end) = (read_time(row, rise), read_time(row, set))
  if end < start { fail BadRow { reason: "the satellite sets before it rises" } }
  Span { start, end }
}

fn read_time(row: [Text], column: Column) -> Second {
  cell = read_cell(row, column)
  if not is_whole_number(cell) {
    fail BadRow { reason: "the {column.heading} time isn't a whole number of seconds" }
  }

  number = cell.to_int() else fail out_of_range(column)
  Second.of(number) else fail out_of_range(column)
}

fn is_whole_number(text: Str) -> Bool {
  digits = text.strip_prefix("-") else text.trim_prefix("+")
  not digits.is_empty() and digits.bytes.all(byte => byte.is_digit())
}

fn out_of_range(column: Column) -> BadRow {
  var reason: LogLine = "the {column.heading} time has to be from {earliest_time} to {latest_time}"
  reason.add(", as times are seconds from the midnight that starts the day")
  BadRow { reason }
}
