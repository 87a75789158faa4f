// The names of each station's antennas, from a CSV file that has a row for each.
import idmap { Id }
import ./catalog { Catalog, Station }
import ./csv_file { BadRow, read_name, rows_in }

const max_antennas = 8
const too_many_antennas: Literal = "the station already has eight antennas"

pub type AntennaList { by_station: Map<Id<Station>, List<Text>> = Map() }
  claim every _, names in @by_station { names.size <= 8 and are_distinct(names) }

spec fn are_distinct(names: [Text]) -> Bool {
  every i in 0..names.size, j in i + 1..names.size { names[i] != names[j] }
}

spec fn antennas_in(list: AntennaList) -> Int { list.by_station.values().sum(names => names.size) }

pub fn AntennaList.new() -> AntennaList { AntennaList {} }

// Returns the names in the list's order. A station that isn't listed has no names.
pub fn AntennaList.names_at(self, station: Id<Station>) -> [Text] {
  claim result.size <= 8 and are_distinct(result)

  if @by_station.get(station) is some(names) { names } else { [] }
}

pub fn AntennaList.has(self, station: Id<Station>) -> Bool { not @names_at(station).is_empty() }

pub fn AntennaList.count_at(self, station: Id<Station>) -> Size { max(@names_at(station).size, 1) }

fn AntennaList.add(edit self, station: Id<Station>, name: Text) {
  claim fails == ((old self).names_at(station).has(name) or (old self).names_at(station).size == 8)
  claim if succeeds { @names_at(station) == (old self).names_at(station) + [name] }
  claim if succeeds { antennas_in(self) == antennas_in(old self) + 1 }
  claim every other: Id<Station> {
    other == station or @names_at(other) == (old self).names_at(other)
  }

  if @names_at(station).has(name) {
    fail BadRow { reason: "the station already has that antenna" }
  }

  if @names_at(station).size == max_antennas { fail BadRow { reason: "{too_many_antennas}" } }
  @by_station.get_or_insert(station, []).push(name)
}

pub fn parse(bytes: [u8], catalog: Catalog) -> AntennaList {
  claim if succeeds { last csv_file.read_rows(given) returned _ and given == bytes }

  // There's an antenna for every row.
  claim if succeeds {
    bytes.utf8() is some(text) and antennas_in(result) == rows_in(text)
  }

  var list = AntennaList.new()
  csv_file.read_rows(bytes, ["station", "antenna"], (done, row, columns) => {
    invariant antennas_in(list) == done

    [station, antenna] = columns
    id = catalog.stations.find(read_name(row, station))
      else fail BadRow { reason: "the station has no row among the passes" }
    list.add(id, read_name(row, antenna))
  })

  list
}
