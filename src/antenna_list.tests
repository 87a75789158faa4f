import ./helpers { list_header, pass_header }
import ./pass_file

const stations = ["Kiruna", "Perth", "C\u{f3}rdoba"]

fn sample_catalog() -> Catalog {
  // A pass with no length is still a row for its station.
  rows = stations.map(station => "{station},AQUA,60,60")
  pass_file.parse(pass_header + rows.join("\n"))
}

// Returns the names of the antennas at each of `stations`.
fn names_in(bytes: [u8]) -> List<Text> {
  catalog = sample_catalog()
  list = parse(bytes, catalog)
  catalog.stations.by_id.ids().map(station => list.names_at(station).join(" "))
}

fn message_for(bytes: [u8]) -> Text {
  _ = names_in(bytes) catch e { return "{e}" }
  "accepted"
}

test "a station's antennas are in the list's order, and another may use the same name" {
  expect names_in(list_header + "Kiruna,West\nPerth,East\nKiruna,East") == ["West East", "East", ""]
}

test "a list with only its header has no antennas" { expect names_in(list_header) == ["", "", ""] }

test "headings, lines and names follow the passes' rules" {
  text = "\u{feff}Note, ANTENNA,note,Station\r\n\r\n,\" O\u{308}st, 1\",x,\u{a0}Co\u{301}rdoba \r\n"
  expect names_in(text) == ["", "", "\u{d6}st, 1"]
  expect names_in(list_header + "Perth,a\nPerth,A\nPerth,{"x".repeat(2_000_000)}")[1].size
    == 2_000_004
}

test "a bad header is refused" {
  expect message_for("") == "line 1: the header has no station column"
  expect message_for("\nstation,dish\n") == "line 2: the header has no antenna column"
  expect message_for("station,antenna,Antenna")
    == "line 1: the header has more than one antenna column"
}

test "a bad row is refused, with its line and the reason" {
  (rows, message) = each(
    ("Kiruna,KI-1\nKirnua,KI-2", "line 3: the station has no row among the passes"),
    ("kiruna,KI-1", "line 2: the station has no row among the passes"),
    ("Kiruna,KI-1\nPerth,KI-1\nKiruna,KI-1", "line 4: the station already has that antenna"),
    ("Kiruna,\u{d6}st\n\nKiruna, O\u{308}st", "line 4: the station already has that antenna"),
    ("Kiruna,", "line 2: the antenna has no name"),
    (" ,KI-1", "line 2: the station has no name"),
    ("Kiruna,KI-1,", "line 2: a row has a different number of cells than the header"),
    ("Kiruna,\"KI-1\nKiruna,KI-2\"", "line 2: a quote isn't closed on its own line"),
  )
  expect message_for(list_header + rows) == message
}

test "a station may have eight antennas, and no more" {
  rows = List.filled_by(9, n => "Kiruna,A{n + 1}")
  expect names_in(list_header + rows[..8].join("\n"))[0] == "A1 A2 A3 A4 A5 A6 A7 A8"
  expect message_for(list_header + rows.join("\n"))
    == "line 10: the station already has eight antennas"
}

test "a line that isn't UTF-8 is refused, unless an earlier one is bad" {
  expect message_for(concat([list_header, "Perth,A\nTroms", [0xf8], ",A\nPerth,A"]))
    == "line 3: it isn't UTF-8 text"
  expect message_for(concat([list_header, "Troll,A\nPerth,", [0xf8]]))
    == "line 2: the station has no row among the passes"
}

test "a list is read whole, or refused at its first bad line" (draws: List<(u8, u8)>) {
  var text = "{list_header}", expected = List.filled(3, List<Text>())
  for at, (choice, number) in draws {
    // Most rows are Kiruna's, and most names are new, so that it can reach eight.
    station = if choice % 4 == 3 { choice / 4 % 4 } else { 0 }
    name = if number % 8 == 7 { "A{number / 8}" } else { "A{at}" }
    text.add("{stations.get(station) else "Troll"},{name}\n")
    if station == 3 or expected[station].has(name) or expected[station].size == 8 {
      expect message_for(text + "Nowhere,A\n").starts_with("line {at + 2}:")
      return
    }

    expected[station].push(name)
  }

  expect names_in(text) == expected.map(names => names.join(" "))
}
