import ./browser { Browser, dimmed }
import ./helpers {
  busy_rows, early_shift, file_with_notes, midnight_rows, shift_rows, two_antennas,
}
import ./keys { backspace, ctrl_n, down, end, enter, escape, left, right, tab, up }
import ./model { Counts, Draws, Model, ShiftDraw, counted, length }
import ./pass_file

test "a station's chain shows each link and each gap" {
  var browser = Browser.new()
  expect browser.shows([
    "26.0% tracked, 1 handover",
    "3 gaps, longest 11h 35m 00s",
    "── gap ── 00:00:00 00:10:00 10m 00s",
    "TERRA 00:10:00 00:20:00 10m 00s",
    "AQUA 00:20:00 00:25:00 5m 00s",
    "── gap ── 00:25:00 12:00:00 11h 35m 00s",
    "TERRA 12:00:00 18:00:00 6h 00m 00s",
    "── gap ── 18:00:00 24:00:00 6h 00m 00s",
  ])
}

test "the chain follows the search" {
  var browser = Browser.new()
  _ = browser.press(["per"])
  expect browser.shows(["Perth 0.8%", "AQUA 00:21:40 00:33:20 11m 40s"])
  expect not browser.press(["zz"]).contains("AQUA")
}

test "a station that always has a satellite has no gaps" {
  var browser = Browser.new("Pole,RELAY,-60,86460")
  expect browser.shows([
    "100.0% tracked, 0 handovers",
    "No gaps",
    "RELAY -00:01:00 24:01:00 24h 02m 00s",
  ])
}

test "a pass may start a day early and end a day late" {
  var browser = Browser.new("Troll,GEO,-86400,172800")
  expect browser.station_panel().links == ["GEO -24:00:00 48:00:00 72h 00m 00s"]
}

test "another station's chain opens at the same time of day" {
  var browser = Browser.new()
  _ = browser.press([tab, down, down, down])
  expect browser.selection() == "── gap ── 00:25:00 12:00:00 11h 35m 00s"
  _ = browser.press([escape, down, tab])
  expect browser.selection() == "AQUA 00:21:40 00:33:20 11m 40s"
}

test "typing in the chain starts a new search" {
  var browser = Browser.new()
  _ = browser.press(["kir", tab, "sv"])
  expect browser.app.stations.typed == "sv" and browser.selection() == "Svalbard 4.1%"
}

test "a long chain scrolls to its end" {
  rows = List.filled_by(144, n => "Kiruna,SAT-{n},{n * 600},{n * 600 + 600}")
  var browser = Browser.new(rows.join("\n"))
  _ = browser.press([tab, end])
  expect browser.selection() == "SAT-143 23:50:00 24:00:00 10m 00s"
}

test "a day that starts early opens at its first link, and the arrows go both ways" {
  var browser = Browser.new("Kiruna,AQUA,-60,-30\nKiruna,TERRA,-30,60")
  _ = browser.press([tab])
  expect browser.selection() == "AQUA -00:01:00 -00:00:30 30s"
  _ = browser.press([end, up])
  expect browser.selection() == "TERRA -00:00:30 00:01:00 1m 30s"
}

test "quoted notes that end on their own lines lose no pass" {
  var browser = Browser.open(Plan.new(pass_file.parse(file_with_notes(`"low, ""noisy"""`))))
  expect browser.shows([
    "2.7% tracked, 3 handovers",
    "1 gap,",
    "TERRA 00:00:00 00:10:00 10m 00s",
    "AQUA 00:10:00 00:20:00 10m 00s",
    "AURA 00:20:00 00:30:00 10m 00s",
    "SMOS 00:30:00 00:40:00 10m 00s",
    "── gap ── 00:40:00 24:00:00",
  ])
}

test "passes that cross midnight at one station give another no gap" {
  var browser = Browser.new(midnight_rows)
  kiruna = browser.station_panel()
  expect kiruna.name == "Kiruna" and kiruna.figures() == ["100.0% tracked, 0 handovers", "No gaps"]
  expect kiruna.timeline == "█".repeat(48)
  expect kiruna.links == ["GEO 00:00:00 24:00:00 24h 00m 00s"]

  _ = browser.press([down])
  perth = browser.station_panel()
  expect perth.name == "Perth"
  expect perth.figures() == ["1.1% tracked, 1 handover", "1 gap, longest 23h 50m 00s"]
  expect perth.links == [
    "AQUA -00:01:00 00:05:00 6m 00s",
    "── gap ── 00:05:00 23:55:00 23h 50m 00s",
    "TERRA 23:55:00 24:02:00 7m 00s",
    "SMOS 24:02:00 24:05:00 3m 00s",
  ]
}

test "names with combining accents are the same station and satellite as with composed letters" {
  var browser = Browser.new("""
    C\u{f3}rdoba,G\u{d6}KT\u{dc}RK,0,600
    Co\u{301}rdoba,GO\u{308}KTU\u{308}RK,600,1200
    C\u{f3}rdoba,AQUA,0,900
    """)
  expect browser.shows(["Stations 1/1"]) and browser.app.satellites.size() == 2
  panel = browser.station_panel()
  expect panel.name == "C\u{f3}rdoba" and panel.tracking == "1.3% tracked, 0 handovers"
  expect panel.links
    == ["G\u{d6}KT\u{dc}RK 00:00:00 00:20:00 20m 00s", "── gap ── 00:20:00 24:00:00 23h 40m 00s"]
}

test "a name sorts by its composed form, in the list and in a tie" {
  var browser = Browser.new("A\u{30a}land,Z,0,60\nZug,E\u{301}ole,0,60\nZug,Fermi,0,60")
  expect browser.search_panel().matches == ["Zug ~0.0%", "\u{c5}land ~0.0%"]
  expect browser.shows(["Fermi 00:00:00 00:01:00"])
}

test "a name that's typed in full with combining accents selects its own station" {
  var browser = Browser.new("CO\u{301}RDOBA,A,0,60\nCo\u{301}rdoba,A,0,60\nCordoba,A,0,60")
  _ = browser.press([each("Co\u{301}rdoba", "C\u{f3}rdoba")])
  expect browser.selection() == "C\u{f3}rdoba 0.0%"
}

const troll_antennas = "Troll,West\nTroll,East"

test "a listed station has its own figures, and then one antenna's at a time" {
  var browser = Browser.new(busy_rows, two_antennas)
  _ = browser.press([each("", tab)])
  for _round in 0..2 {
    expect browser.station_panel().antenna == "KI-1 (1 of 2): 1.7% tracked, 1 handover"
    expect browser.station_panel().link_times() == [
      "TERRA 00:00:00 00:20:00",
      "SUOMI 00:20:00 00:25:00",
      "── idle ── 00:25:00 00:30:00",
      "── gap ── 00:30:00 24:00:00",
    ]

    _ = browser.press([ctrl_n])
    expect browser.station_panel().name == "Kiruna"
    expect browser.station_panel().figures()
      == ["2.0% tracked, 2 handovers", "1 gap, longest 23h 30m 00s", "1 pass missed"]
    expect browser.station_panel().antenna == "KI-2 (2 of 2): 1.7% tracked, 1 handover"
    expect browser.station_panel().link_times() == [
      "── idle ── 00:00:00 00:05:00",
      "AQUA 00:05:00 00:15:00",
      "AURA 00:15:00 00:30:00",
      "── gap ── 00:30:00 24:00:00",
    ]

    _ = browser.press([ctrl_n])
  }
}

test "a station that isn't listed is shown as it is without the list" {
  var listed = Browser.new(busy_rows, two_antennas), plain = Browser.new(busy_rows)
  for keys in [down, ctrl_n, tab, ctrl_n, down] {
    expect listed.press([keys]) == plain.press([keys])
  }
}

test "one listed antenna has the chain of a station that isn't listed" {
  var browser = Browser.new(busy_rows, "Kiruna,KI-1")
  expect not browser.press([ctrl_n]).contains("Ctrl-N") and browser.shows(["3 passes missed"])
  expect browser.station_panel().antenna == "KI-1 (1 of 1): 2.0% tracked, 1 handover"
  expect browser.station_panel().link_times()
    == ["TERRA 00:00:00 00:20:00", "AURA 00:20:00 00:30:00", "── gap ── 00:30:00 24:00:00"]
}

test "three antennas miss no pass" {
  var browser = Browser.new(busy_rows, two_antennas + "\nKiruna,KI-3")
  expect browser.shows(["2.0% tracked, 1 handover", "0 passes missed"])
  expect browser.each_antenna(3) == [
    "KI-1: TERRA 00:00-00:20, idle 00:20-00:30, gap 00:30-24:00",
    "KI-2: idle 00:00-00:05, AQUA 00:05-00:15, idle 00:15-00:18, SUOMI 00:18-00:25, "
      + "idle 00:25-00:30, gap 00:30-24:00",
    "KI-3: idle 00:00-00:07, SMOS 00:07-00:14, AURA 00:14-00:30, gap 00:30-24:00",
  ]
}

test "antennas choose in the list's order, and not by name" {
  rows = "Troll,TERRA,0,600\nTroll,AQUA,0,600\nTroll,SMOS,0,900\nTroll,AURA,0,300"
  var browser = Browser.new(rows, troll_antennas)
  expect browser.shows(["2 passes missed"])
  expect browser.each_antenna(2) == [
    "West: SMOS 00:00-00:15, gap 00:15-24:00",
    "East: AQUA 00:00-00:10, idle 00:10-00:15, gap 00:15-24:00",
  ]
}

test "going into or out of idle time isn't a handover" {
  rows = "Troll,TERRA,0,600\nTroll,AQUA,300,1200\nTroll,SMOS,1200,1800"
  var browser = Browser.new(rows, troll_antennas)
  expect browser.station_panel().tracking == "2.0% tracked, 0 handovers"
  expect browser.each_antenna(2) == [
    "West: TERRA 00:00-00:10, idle 00:10-00:20, SMOS 00:20-00:30, gap 00:30-24:00",
    "East: idle 00:00-00:05, AQUA 00:05-00:20, idle 00:20-00:30, gap 00:30-24:00",
  ]
}

test "an antenna is idle beyond midnight, and its timeline has dashes and no dots" {
  var browser = Browser.new("Troll,GEO,-60,86700\nTroll,AQUA,43200,64800", troll_antennas)
  expect browser.station_panel().figures()
    == ["100.0% tracked, 0 handovers", "No gaps", "0 passes missed"]
  expect browser.each_antenna(2)
    == ["West: GEO -00:01-24:05", "East: idle -00:01-12:00, AQUA 12:00-18:00, idle 18:00-24:05"]

  _ = browser.press([ctrl_n])
  expect browser.station_panel().antenna == "East (2 of 2): 24.8% tracked, 0 handovers"
  expect browser.station_panel().timeline == "{"-".repeat(23)}▁{"█".repeat(11)}▇{"-".repeat(12)}"
}

test "Ctrl-N keeps the selected time, and Enter on an idle link does nothing" {
  var browser = Browser.new(busy_rows, two_antennas)
  _ = browser.press([tab, down, down, ctrl_n])
  expect browser.selection() == "AURA 00:15:00 00:30:00 15m 00s"
  screen = browser.press([ctrl_n])
  expect browser.selection() == "── idle ── 00:25:00 00:30:00 5m 00s"
  expect browser.press([enter]) == screen
}

test "choosing a station shows its first antenna, and nothing else loses the one that's shown" {
  (keys, expected) = each(
    ("{down}", "PE-1"),
    (down + up, "KI-1"),
    (tab + "p", "PE-1"),
    ("z" + backspace, "KI-1"),
    ("kir" + escape, "KI-2"),
    (enter + tab, "KI-2"),
    (right + ctrl_n + left, "KI-2"),
  )
  var browser = Browser.new(busy_rows, two_antennas + "\nPerth,PE-1\nPerth,PE-2")
  _ = browser.press([ctrl_n, keys])
  expect browser.station_panel().antenna_name() == expected
}

test "the hints offer Ctrl-N in both panels, and fit" {
  var browser = Browser.new(busy_rows, two_antennas)
  expect browser.shows(["Ctrl-N next antenna", "Esc clear"])
  _ = browser.press([tab])
  expect browser.shows(["Ctrl-N next antenna", "Esc search"])
}

test "an antenna's long name loses its middle, and keeps some room on a narrow screen" {
  (columns, line) = each(
    (80, "Deep S…DSS-14 (1 of 1): 2.0% tracked, 1 handover"),
    (60, "Deep…-14 (1 of 1): 2.0% tracked, 1…"),
  )
  var browser = Browser.new(busy_rows, "Kiruna,Deep Space Station DSS-14", size: (columns, 24))
  expect browser.station_panel().antenna == line
}

test "a shift has its own part of each station's chain, and its own figures" {
  var browser = Browser.new(shift_rows, shift: early_shift)
  expect browser.search_panel().matches == ["Kiruna ~8.3%", "Perth ~0.0%"]
  kiruna = browser.station_panel()
  expect kiruna.figures() == ["8.3% tracked, 1 handover", "1 gap, longest 7h 20m 00s"]
  expect kiruna.links == [
    "TERRA 06:00:00 06:10:00 10m 00s",
    "AQUA 06:10:00 06:30:00 20m 00s",
    "── gap ── 06:30:00 13:50:00 7h 20m 00s",
    "AURA 13:50:00 14:00:00 10m 00s",
  ]

  _ = browser.press([down])
  perth = browser.station_panel()
  expect perth.figures() == ["0.0% tracked, 0 handovers", "1 gap, longest 8h 00m 00s"]
  expect perth.links == ["── gap ── 06:00:00 14:00:00 8h 00m 00s"]
}

test "a shift starts with the satellite that's being tracked, even if another stays longer" {
  var browser = Browser.new(shift_rows, shift: "06:06-06:20")
  expect browser.station_panel().links
    == ["TERRA 06:06:00 06:10:00 4m 00s", "AQUA 06:10:00 06:20:00 10m 00s"]
}

test "a handover counts just as a shift starts, but not just as it ends" {
  (shift, handovers) = each(("06:00-06:10", "0 handovers"), ("06:10-06:30", "1 handover"))
  var browser = Browser.new(shift_rows, shift: shift)
  expect browser.station_panel().figures() == ["100.0% tracked, {handovers}", "No gaps"]
}

test "a link that's only cut at the start of a shift, or follows a gap, isn't a handover" {
  rows = """
    Kiruna,TERRA,49800,50400
    Kiruna,AQUA,50400,51000
    Perth,TERRA,49800,50400
    Perth,TERRA,50400,51000
    Troll,TERRA,49800,50399
    Troll,AQUA,50400,51000
    """
  (shift, share, at_kiruna) = each(
    ("06:00-14:00", "2.0%", "0 handovers"),
    ("14:00-22:00", "2.0%", "1 handover"),
    ("14:01-22:00", "1.8%", "0 handovers"),
  )
  var browser = Browser.new(rows, shift: shift)
  if shift == "14:00-22:00" {
    expect browser.station_panel().links
      == ["AQUA 14:00:00 14:10:00 10m 00s", "── gap ── 14:10:00 22:00:00 7h 50m 00s"]
  }

  for handovers in [at_kiruna, "0 handovers", "0 handovers"] {
    expect browser.station_panel().tracking == "{share} tracked, {handovers}"
    _ = browser.press([down])
  }
}

test "a handover at 00:00 counts for its antenna and its station, but leaving idle time doesn't" {
  rows = "Kiruna,TERRA,-600,0\nKiruna,AQUA,0,600\nKiruna,SMOS,0,300"
  var browser = Browser.new(rows, two_antennas, "00:00-08:00")
  expect browser.station_panel().tracking == "2.0% tracked, 1 handover"
    and browser.shows(["0 passes missed"])
  expect browser.station_panel().antenna == "KI-1 (1 of 2): 2.0% tracked, 1 handover"
  _ = browser.press([ctrl_n])
  expect browser.station_panel().antenna == "KI-2 (2 of 2): 1.0% tracked, 0 handovers"
}

test "a shift cuts each antenna's chain" {
  var browser = Browser.new(shift_rows, two_antennas, early_shift)
  expect browser.shows(["8.3% tracked, 0 handovers", "0 passes missed", "KI-1 (1 of 2): 6.2%"])
  expect browser.each_antenna(2) == [
    "KI-1: TERRA 06:00-06:10, idle 06:10-06:15, SMOS 06:15-06:25, idle 06:25-06:30, "
      + "gap 06:30-13:50, AURA 13:50-14:00",
    "KI-2: idle 06:00-06:05, AQUA 06:05-06:30, gap 06:30-13:50, idle 13:50-14:00",
  ]

  expect browser.press([ctrl_n]).contains("KI-2 (2 of 2): 5.2% tracked")
}

test "a missed pass counts only in the shift that has its last second" {
  // SMOS is missed, from 06:15 up to 06:25. AQUA is visible from 06:05, but not tracked until
  // 06:10.
  (shift, missed) = each(
    (early_shift[..], "1 pass missed"),
    ("06:24-06:25", "1 pass missed"),
    ("06:00-06:24", "0 passes missed"),
    ("06:25-14:00", "0 passes missed"),
    ("06:00-06:10", "0 passes missed"),
  )
  var browser = Browser.new(shift_rows, "Kiruna,KI-1", shift)
  expect browser.station_panel().missed == missed
}

test "a pass that's missed across 24:00 counts in a shift that ends then" {
  rows = "Kiruna,TERRA,85800,87000\nKiruna,AQUA,86100,86700\nKiruna,SMOS,86400,86900"
  (shift, missed) = each(
    ("", "2 passes missed"),
    ("00:00-24:00", "1 pass missed"),
    ("16:00-24:00", "1 pass missed"),
    ("23:58-24:00", "1 pass missed"),
    ("16:00-23:58", "0 passes missed"),
  )
  var browser = Browser.new(rows, "Kiruna,KI-1", shift)
  expect browser.station_panel().missed == missed
}

test "no shift counts a pass that sets by 00:00, or one that's only tracked after 24:00" {
  rows = """
    Kiruna,TERRA,-600,600
    Kiruna,AQUA,-300,0
    Kiruna,SMOS,-300,300
    Kiruna,AURA,85800,86700
    Kiruna,SUOMI,86100,87300
    """
  (shift, missed) = each(
    ("", "2 passes missed"),
    ("00:00-08:00", "1 pass missed"),
    ("16:00-24:00", "0 passes missed"),
  )
  var browser = Browser.new(rows, "Kiruna,KI-1", shift)
  expect browser.station_panel().missed == missed
  if shift == "16:00-24:00" {
    _ = browser.press([right, "suomi", tab])
    expect browser.selection() == "Kiruna 23:55:00 24:15:00 no"
  }
}

test "the next shift starts with the rest of the link that's under way" {
  var browser = Browser.new(shift_rows, "Kiruna,KI-1", "14:00-22:00")
  expect browser.station_panel().figures()
    == ["4.1% tracked, 0 handovers", "2 gaps, longest 5h 50m 00s", "0 passes missed"]
  expect browser.each_antenna(1)
    == ["KI-1: AURA 14:00-14:10, gap 14:10-20:00, TERRA 20:00-20:10, gap 20:10-22:00"]
}

test "a shift leaves out what's beyond midnight, and may be one minute" {
  (shift, line) = each(
    ("00:00-24:00", "GEO 00:00:00 24:00:00 24h 00m 00s"),
    ("09:30-09:31", "GEO 09:30:00 09:31:00 1m 00s"),
  )
  var browser = Browser.new("Troll,GEO,-60,86700", shift: shift)
  troll = browser.station_panel()
  expect troll.figures() == ["100.0% tracked, 0 handovers", "No gaps"] and troll.links == [line]
}

fn expected_handovers(counts: [Int]) -> Text { counted(counts.sum(), "handover", "handovers") }

fn expected_tracking(model: Model, station: Str) -> Text {
  "{model.percent(station)} tracked, {expected_handovers(model.handovers(station))}"
}

fn expected_gaps(model: Model, station: Str) -> Text {
  gaps = model.chain(station).filter(link => link.satellite is none).map(gap => gap.end - gap.start)
  longest = gaps.max() else return "No gaps"
  "{counted(gaps.size, "gap", "gaps")}, longest {length(longest)}"
}

test "every station's screen matches the model" (draws: Draws, shift: ShiftDraw) {
  model = Model.new(draws, shift: each(none, shift))
  var browser = Browser.of_model(model, (80, 22))
  listed = model.stations().map(station => "{station} {dimmed(model.percent(station))}")
  for station in model.stations() {
    expect browser.search_panel().matches == listed
    panel = browser.station_panel()
    expect panel.name == station
    expect panel.figures() == [expected_tracking(model, station), expected_gaps(model, station)]
    expect panel.timeline == model.bars(station, [station], 48)
    expect panel.headings == "Satellite Start End Length"
    expect panel.links == model.chain(station).map(link => link.line())
    _ = browser.press([down])
  }
}

test "every listed antenna's screen matches the model" (
  draws: Draws,
  counts: Counts,
  shift: ShiftDraw,
) {
  model = Model.new(draws, counts, each(none, shift))
  var browser = Browser.of_model(model)
  listed = model.stations().map(station => "{station} {dimmed(model.percent(station))}")
  for station in model.stations() {
    chains = model.chains(station)
    (handovers, missed) = (model.handovers(station), model.missed(station))
    for at, name in model.listed(station) {
      expect browser.search_panel().matches == listed
      panel = browser.station_panel()
      expect panel.name == station
      expect panel.figures() == [
        expected_tracking(model, station),
        expected_gaps(Model { ..model, counts: [0; 4] }, station),
        "{counted(missed, "pass", "passes")} missed",
      ]

      expect panel.antenna
        == "{name} ({at + 1} of {chains.size}): {model.antenna_percent(station, at)} tracked, "
          + expected_handovers(handovers[at..=at])
      expect panel.timeline == model.bars(station, [station], 48, at)
      expect panel.links == chains[at].map(link => link.line())
      _ = browser.press([ctrl_n])
    }

    _ = browser.press([ctrl_n, down])
  }
}

test "a station's chain and figures are the same with no other station in the file" (
  draws: Draws,
  counts: Counts,
  shift: ShiftDraw,
) {
  model = Model.new(draws, counts, each(none, shift))
  var browser = Browser.of_model(model)
  for station in model.stations() {
    own_rows = Model { ..model, rows: model.rows.filter(row => row.station == station) }
    var alone = Browser.of_model(own_rows)
    for _ in model.labels(station) {
      expect browser.station_panel() == alone.station_panel()
      _ = (browser.press([ctrl_n]), alone.press([ctrl_n]))
    }

    _ = browser.press([down])
  }
}
