// The names of each station's antennas, from a CSV file that has a row for each.
import csv
import idmap { Id }
import ./catalog { Catalog, Station }
import ./csv_file { BadLine, Column, Problem, bad_line, find_column, read_name, read_row }

const max_antennas = 8

pub type AntennaList { by_station: Map<Id<Station>, List<Text>> = Map() }
  claim every _, names in @by_station { names.size <= 8 and are_distinct(names) }

data Header { station: Column, antenna: Column, width: Size }

spec fn are_distinct(names: [Text]) -> Bool {
  every i in 0..names.size, j in i + 1..names.size { names[i] != names[j] }
}

spec fn antennas_in(list: AntennaList) -> Int { list.by_station.values().sum(names => names.size) }

pub fn AntennaList.new() -> AntennaList { AntennaList {} }

// Returns the names in the list's order. A station that isn't listed has no names.
pub fn AntennaList.names_at(self, station: Id<Station>) -> [Text] {
  claim result.size <= 8 and are_distinct(result)

  if @by_station.get(station) is some(names) { names } else { [] }
}

pub fn AntennaList.has(self, station: Id<Station>) -> Bool { not @names_at(station).is_empty() }

pub fn AntennaList.count_at(self, station: Id<Station>) -> Size { max(@names_at(station).size, 1) }

fn AntennaList.add(edit self, station: Id<Station>, name: Text) {
  claim fails == ((old self).names_at(station).has(name) or (old self).names_at(station).size == 8)
  claim if succeeds { @names_at(station) == (old self).names_at(station) + [name] }
  claim if succeeds { antennas_in(self) == antennas_in(old self) + 1 }
  claim every other: Id<Station> {
    other == station or @names_at(other) == (old self).names_at(other)
  }

  if @names_at(station).has(name) { fail Problem.repeated_antenna }
  if @names_at(station).size == max_antennas { fail Problem.too_many_antennas }
  @by_station.get_or_insert(station, []).push(name)
}

// Fails at the first bad line, since an antenna that was left out would change the others' chains.
pub fn parse(bytes: [u8], catalog: Catalog) -> AntennaList {
  claim if succeeds {
    last parse_text(text, _) returned parsed and text.bytes == bytes and identical(parsed, result)
  }

  text = bytes.utf8()
    else fail csv_file.first_bad_line(bytes, lossy => { _ = parse_text(lossy, catalog) })
  parse_text(text, catalog)
}

fn parse_text(text: Str, catalog: Catalog) -> AntennaList {
  // There's an antenna for every line that isn't empty, but for the header.
  claim if succeeds {
    antennas_in(result) == text.lines().count(line => not line.is_empty()) - 1
  }

  var reader = csv_file.new_reader(), found_header: Header? = none, list = AntennaList.new()
  lines = text.lines()
  for done, line in lines {
    invariant antennas_in(list) + Int(found_header is not none)
      == lines[..done].count(earlier => not earlier.is_empty())

    if not read_row(edit reader, line) { continue }
    header = found_header else {
      found_header = read_header(reader)
      continue
    }

    if reader.row.size != header.width { fail bad_line(reader, :not_csv(:wrong_cell_count)) }

    station = catalog.stations.find(read_name(reader, header.station))
      else fail bad_line(reader, :unknown_station)
    name = read_name(reader, header.antenna)
    list.add(station, name) catch problem { fail bad_line(reader, problem) }
  }

  if found_header is none {
    fail BadLine { line: 1, problem: :missing_column("station") }
  }

  list
}

fn read_header(reader: csv.LineReader) -> Header {
  Header {
    station: find_column(reader, "station"),
    antenna: find_column(reader, "antenna"),
    width: reader.row.size,
  }
}
