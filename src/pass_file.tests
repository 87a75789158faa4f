import ./helpers { pass_header }

const limits =
  "has to be from -86400 to 172800, as times are seconds from the midnight that starts the day"

type Row = (Text, Text, Int, Int)

fn rows_of(catalog: Catalog) -> List<Row> {
  catalog.passes.map(pass => {
    station = catalog.stations.at(pass.station)
    satellite = catalog.satellites.at(pass.satellite)
    (station.name, satellite.name, Int(pass.span.start), Int(pass.span.end))
  })
}

fn message_for(bytes: [u8]) -> Text {
  _ = parse(bytes) catch e { return "{e}" }
  "accepted"
}

test "each row is a pass of its own station and satellite" {
  catalog = parse(pass_header + "Kiruna,AQUA,10,20\nPerth,AQUA,30,40\nKiruna,TERRA,-5,90000\n")
  expect catalog.stations.by_id.size() == 2 and catalog.satellites.by_id.size() == 2
  expect rows_of(catalog)
    == [("Kiruna", "AQUA", 10, 20), ("Perth", "AQUA", 30, 40), ("Kiruna", "TERRA", -5, 90000)]
}

test "a spreadsheet's export is read, whatever its columns' order" {
  text =
    "\u{feff}Set, Rise,Elevation,Satellite,Station\r\n20, 10,45.5, AQUA ,\"Tromsø, NO\"\r\n\r\n"
  expect rows_of(parse(text)) == [("Tromsø, NO", "AQUA", 10, 20)]
}

test "columns that are ignored may have the same heading" {
  text = "station,satellite,rise,azimuth,set,azimuth\nKiruna,AQUA,10,170,20,350\n"
  expect rows_of(parse(text)) == [("Kiruna", "AQUA", 10, 20)]
}

test "any kind of space around a name is dropped, but case tells names apart" {
  catalog =
    parse(pass_header + "Kiruna,AQUA,1,2\n\u{a0}Kiruna\t,AQUA\u{2003},+3,+4\nkiruna,Aqua,5,6\n")
  expect catalog.stations.by_id.size() == 2 and catalog.satellites.by_id.size() == 2
  expect rows_of(catalog)
    == [("Kiruna", "AQUA", 1, 2), ("Kiruna", "AQUA", 3, 4), ("kiruna", "Aqua", 5, 6)]
}

// Each has a composed form, and then any other ways to write it. No two are the same name, though
// some differ only by case, by an invisible character or by a ligature.
const spellings: List<List<Text>> = [
  ["\u{f3}", "o\u{301}", "o\u{341}"],
  ["\u{d3}", "O\u{301}"],
  ["\u{c5}", "A\u{30a}", "\u{212b}"],
  ["\u{1ec7}", "e\u{323}\u{302}", "e\u{302}\u{323}", "\u{ea}\u{323}"],
  ["\u{d55c}", "\u{1112}\u{1161}\u{11ab}"],
  ["fi"],
  ["\u{fb01}"],
  ["f\u{200b}i"],
  ["\u{feff}fi"],
]

test "names are one just if their composed forms are the same" (draws: List<(u8, u8)>) {
  var text = "{pass_header}", names = List<Text>()
  for (name, way) in draws {
    ways = spellings[name % spellings.size]
    text.add("{ways[way % ways.size]},{ways[way / 4 % ways.size]},1,2\n")
    names.push(ways[0])
  }

  catalog = parse(text)
  expect rows_of(catalog) == names.map(name => (name, name, 1, 2))
  expect catalog.stations.by_id.size() == Set.of(names).size
  expect catalog.satellites.by_id.size() == Set.of(names).size
}

test "a file may have no passes, and a pass may have no length" {
  expect rows_of(parse(pass_header)).is_empty()
  expect rows_of(parse(pass_header + "Kiruna,AQUA,7,7")) == [("Kiruna", "AQUA", 7, 7)]
}

test "one bad row refuses the file, and its line is named" {
  (row, message) = each(
    (" ,AQUA,1,2", "the station has no name"),
    ("Kiruna,,1,2", "the satellite has no name"),
    ("Kiruna,AQUA,1.5,2", "the rise time isn't a whole number of seconds"),
    ("Kiruna,AQUA,1,", "the set time isn't a whole number of seconds"),
    ("Kiruna,AQUA,1,00:02", "the set time isn't a whole number of seconds"),
    ("Kiruna,AQUA,-1000000000000000001,2", "the rise time {limits}"),
    ("Kiruna,AQUA,1,99999999999999999999", "the set time {limits}"),
    ("Kiruna,AQUA,2,1", "the satellite sets before it rises"),
    (`"Kiruna,AQUA,1,2`, "a quote isn't closed on its own line"),
    (`K 3",AQUA,1,2`, "a cell that has a quote has to be in quotes, with those inside it doubled"),
    (`"K" 3,AQUA,1,2`, "a cell that has a quote has to be in quotes, with those inside it doubled"),
    ("Kiruna,AQUA,1,2\rKiruna,AQUA,3,4", "a line has to end in LF or CRLF, and not in CR alone"),
  )
  expect message_for(pass_header + "Perth,AQUA,1,2\n\n{row}\nPerth,AQUA,3,4\n")
    == "line 4: {message}"
}

test "a note of several lines is refused by its first, whatever is wrong with the others" {
  rest: List<u8> = each(concat(["noisy\""]), concat(["noisy\" and late"]), latin1_row)
  expect message_for(concat(["station,satellite,rise,set,note\nPerth,AQUA,1,2,\"low\n", rest]))
    == "line 2: a quote isn't closed on its own line"
}

test "a line may be of any length" {
  name = "K".repeat(2_000_000)
  expect rows_of(parse(pass_header + "{name},AQUA,1,2")) == [(name, "AQUA", 1, 2)]
}

test "a row that's cut short is refused" {
  expect message_for(pass_header + "Perth,AQUA,1,2\nPerth,AQUA,3")
    == "line 3: a row has a different number of cells than the header"
}

test "the header has to name each column once" {
  expect message_for("station,satellite,rise\n") == "line 1: the header has no set column"
  expect message_for("") == "line 1: the header has no station column"
  expect message_for("station,satellite,rise,set,SET\n")
    == "line 1: the header has more than one set column"
}

test "any passes that are written are read back" (passes: List<(u8, u8, Span)>) {
  rows: List<Row> = passes.map(((station, satellite, span)) => {
    ("G{station % 3}", "S{satellite % 3}", Int(span.start), Int(span.end))
  })

  lines = rows.map(row => "{row.0},{row.1},{row.2},{row.3}\n")
  expect rows_of(parse(pass_header + lines.join(""))) == rows
}

// Each time is drawn as a distance from a limit, or from midnight.
test "a pass is read just if both its times are from -86400 to 172800" (
  offsets: [i32; 2],
  bases: [u8; 2],
) {
  times = List.filled_by(2, at => [-86_400, 0, 172_800][bases[at] % 3] + Int(offsets[at])).sorted()
  (rise, set) = (times[0], times[1])
  text = pass_header + "Troll,GEO,{rise},{set}"
  if not -86_400 <= rise <= 172_800 {
    expect message_for(text) == "line 2: the rise time {limits}"
  } else if set > 172_800 {
    expect message_for(text) == "line 2: the set time {limits}"
  } else {
    expect rows_of(parse(text)) == [("Troll", "GEO", rise, set)]
  }
}

const latin1_row: List<u8> = concat(["Troms", [0xf8], ",AQUA,1,2"])

test "a line that isn't UTF-8 is named, wherever in it the bad byte is" {
  (before, after, line) = each(
    ("", pass_header, 1),
    (pass_header, "Perth,AQUA,1,2\n", 2),
    (pass_header + "Tromsø,AQUA,1,2\r\n\r\nPerth,AQUA,1,", "\r\n", 4),
    (pass_header + "\"Perth West", "\",AQUA,1,2\n", 2),
    (pass_header + "Perth,AQUA,1,2\n", "", 3),
    ("station,satellite,rise,set,note\nPerth,AQUA,1,2,", "\n", 2),
  )

  // A Latin-1 letter, and the first byte of a character that's cut off.
  byte: u8 = each(0xf8, 0xc3)
  expect message_for(concat([before, [byte], after])) == "line {line}: it isn't UTF-8 text"
}

const bad_rows: List<List<u8>> = [
  latin1_row,
  concat([",AQUA,1,2"]),
  concat(["Perth,AQUA,one,2"]),
  concat(["Perth,AQUA,2,1"]),
  concat(["Perth,AQUA,1"]),
  concat(["Perth,AQUA,1,2,3"]),
  concat(["Per\"th,AQUA,1,2"]),
  concat(["\"Perth,AQUA,1,2"]),
  concat(["\"Perth\nWest\",AQUA,1,2"]),
  concat(["\"Perth\r\nWest\",AQUA,1,2"]),
  concat(["\"\""]),
  concat([" "]),
  concat(["\u{feff}"]),
  concat(["Perth,AQUA,1,2\rPerth,AQUA,3,4"]),
]

type Entry = good | blank | bad(u8)

test "a file is read whole, or refused at its first bad line" (
  entries: List<Entry>,
  is_crlf: Bool,
) {
  ending = if is_crlf { "\r\n" } else { "\n" }
  var bytes = concat([pass_header]), passes = 0, first_bad: Int? = none
  for entry in entries {
    if entry is :bad(_) and first_bad is none { first_bad = bytes.count(byte => byte == '\n') + 1 }
    if entry is :good { passes += 1 }
    match entry {
      :good => bytes.extend("Tromsø,AQUA,1,2")
      :blank => {}
      :bad(choice) => bytes.extend(bad_rows[choice % bad_rows.size])
    }

    bytes.extend(ending)
  }

  if first_bad is some(line) {
    expect message_for(bytes).starts_with("line {line}: ")
  } else {
    expect parse(bytes).passes.size == passes
  }
}

test "a stray quote is blamed on its own row, and not on the next one that has a quote" {
  good_rows = "Perth,AQUA,1,2\n\"Tromsø, NO\",AQUA,1,2\n"
  text = each(pass_header + "\"Kiruna,AQUA,1,2\n", "\n\"" + pass_header)
  expect message_for(text + good_rows) == "line 2: a quote isn't closed on its own line"
}

type Quoting = plain | closed | opening | closing | alone | empty_line

fn quoted(cell: Str, quoting: Quoting) -> Text {
  match quoting {
    :plain | :empty_line => "{cell}"
    :closed => "\"{cell}\""
    :opening => "\"{cell}"
    :closing => "{cell}\""
    :alone => "\""
  }
}

// Each line has quotes in one of its cells. The first that isn't empty is the header.
test "each line is one pass, or the first with an odd quote is named, in any column" (
  lines: List<(Quoting, u8)>,
  is_crlf: Bool,
) {
  var written = List<Text>(), rows = List<Row>(), has_header = false, first_bad: Int? = none
  for at, (quoting, choice) in lines {
    if quoting is :empty_line {
      written.push("")
      continue
    }

    var cells: List<Text> = ["note", "station", "satellite", "rise", "set", "remark"]
    if has_header {
      cells = ["ok", "G{at}", "S{at}", "0", "{at}", "ok"]
      rows.push(("G{at}", "S{at}", 0, at))
    }

    has_header = true
    cells[choice % 6] = quoted(cells[choice % 6], quoting)
    written.push(cells.join(","))
    if quoting is :opening | :closing | :alone and first_bad is none { first_bad = at + 1 }
  }

  text = written.join(if is_crlf { "\r\n" } else { "\n" })
  if first_bad is some(line) {
    expect message_for(text).starts_with("line {line}: ")
  } else if has_header {
    expect rows_of(parse(text)) == rows
  }
}

const other_headings = ["azimuth", "Azimuth", "", " ", "rise time", "\"a,b\""]
const other_cells = ["", "7", "Perth", "\"1,2\""]
const paddings = ["", " ", "\u{a0}"]

// Each of `others` picks a column's position, its heading and its cell.
test "the four columns are read in any order, whatever columns are among them" (
  positions: [u8; 4],
  others: List<(u8, u8, u8)>,
  padding: u8,
) {
  pad = paddings[padding % paddings.size]
  needed = [("Station", "Kiruna"), ("SATELLITE", "AQUA"), ("rise", "10"), ("set", "20")]
  var table = List<(Text, Text)>()
  for at, (heading, cell) in needed {
    table.insert(positions[at] % (table.size + 1), ("{pad}{heading}{pad}", cell))
  }

  for (position, heading, cell) in others {
    table.insert(
      position % (table.size + 1),
      (other_headings[heading % other_headings.size], other_cells[cell % other_cells.size]),
    )
  }

  text = table.map(column => column.0).join(",") + "\n" + table.map(column => column.1).join(",")
  expect rows_of(parse(text)) == [("Kiruna", "AQUA", 10, 20)]
}
