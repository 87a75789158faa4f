import ./browser { Browser, SatellitePanel, dimmed }
import ./helpers { busy_rows, early_shift, shift_rows, two_antennas }
import ./keys { ctrl_n, down, end, enter, escape, right, tab, up }
import ./model { Counts, Draws, Model, Row, ShiftDraw, clock, counted, length }

fn expected_passes(model: Model, satellite: Str) -> List<Row> {
  model.rows
    .filter(row => row.satellite == satellite and model.lists(row))
    .sorted_by(row => row.rise)
}

fn expected_line(model: Model, pass: Row) -> Text {
  links = model.links_that_track(pass)
  times = "{clock(pass.rise)} {clock(pass.set)}"
  (antenna, _) = links.first() else return dimmed("{pass.station} {times} no")
  tracked = links.sum(((_, link)) => link.overlap(pass.rise, pass.set))
  "{model.labels(pass.station)[antenna]} {times} {length(tracked)}"
}

test "a satellite's passes are listed by time, with how much of each is tracked" {
  var browser = Browser.new()
  _ = browser.press([right, "ter"])
  expect browser.shows([
    "Satellites 1/3",
    "Svalbard 00:00:00 01:00:00 1h 00m 00s",
    "Kiruna 00:10:00 00:20:00 10m 00s",
    "Kiruna 12:00:00 18:00:00 6h 00m 00s",
  ])

  _ = browser.press([escape, "aq"])
  expect browser.shows(["Kiruna 00:16:40 00:25:00 5m 00s", "Perth 00:21:40 00:33:20 11m 40s"])
}

test "a pass that loses a tie isn't tracked" {
  var browser = Browser.new()
  _ = browser.press([right, "noaa"])
  expect browser.shows(["Kiruna 00:15:00 00:25:00 no"])
}

test "a pass that's tracked at a listed station names its antenna" {
  var browser = Browser.new(busy_rows, two_antennas)
  _ = browser.press([right, "aqua"])
  expect browser.satellite_panel().passes
    == ["Perth 00:00:00 00:10:00 10m 00s", "Kiruna/KI-2 00:05:00 00:15:00 10m 00s"]
}

test "a shift lists the passes that have a second in it, and counts what's tracked in it" {
  (name, line) = each(
    ("terra", "Kiruna 05:50:00 06:10:00 10m 00s"),
    ("aura", "Kiruna 13:50:00 14:10:00 10m 00s"),
    ("aqua", "Kiruna 06:05:00 06:30:00 20m 00s"),
    ("smos", dimmed("Kiruna 06:15:00 06:25:00 no")[..]),
  )
  var browser = Browser.new(shift_rows, shift: early_shift)
  _ = browser.press([right])
  expect browser.shows([
    "AQUA 1 pass", "AURA 1 pass", "SMOS 1 pass", "SUOMI 0 passes", "TERRA 1 pass",
  ])
  _ = browser.press([name])
  expect browser.satellite_panel().passes == [line]
}

test "a pass that only touches the shift, or has no length, isn't listed" {
  times = ["0,21600", "0,21601", "30000,30000", "50399,60000", "50400,60000"]
  rows = times.map(span => "Troll,AQUA,{span}").join("\n")
  var browser = Browser.new(rows, shift: early_shift)
  _ = browser.press([right])
  expect browser.satellite_panel().passes
    == ["Troll 00:00:00 06:00:01 1s", "Troll 13:59:59 16:40:00 1s"]
}

test "a satellite with no pass in the shift has an empty list, where Enter does nothing" {
  var browser = Browser.new(shift_rows, shift: early_shift)
  _ = browser.press([right, "suomi", each(tab, enter), down, end, enter])
  expect browser.satellite_panel() == SatellitePanel { name: "SUOMI", passes: [] }
  _ = browser.press([escape])
  expect browser.selection() == "SUOMI 0 passes"
}

test "Enter goes from a link to its pass, and back" {
  var browser = Browser.new()
  _ = browser.press(["per", tab, down, enter])
  expect browser.app.screen == :satellites
  expect browser.selection() == "Perth 00:21:40 00:33:20 11m 40s"

  _ = browser.press([enter])
  expect browser.selection() == "AQUA 00:21:40 00:33:20 11m 40s"
}

test "Enter on a gap goes nowhere" {
  var browser = Browser.new()
  _ = browser.press([tab, enter])
  expect browser.app.screen == :stations
}

test "a link that starts where two passes touch opens the later one" {
  var browser = Browser.new("Kiruna,TERRA,0,60\nKiruna,AQUA,30,60\nKiruna,AQUA,60,120")
  _ = browser.press([tab, down, enter])
  expect browser.selection() == "Kiruna 00:01:00 00:02:00 1m 00s"
  _ = browser.press([up])
  expect browser.selection() == "Kiruna 00:00:30 00:01:00 no"
}

test "a pass opens its station at the link that tracks it, whatever was typed there" {
  var browser = Browser.new()
  _ = browser.press(["sval", right, "aqua", tab, enter])
  expect browser.selection() == "AQUA 00:20:00 00:25:00 5m 00s"
}

test "a pass that isn't tracked opens what's tracked as it rises" {
  var browser = Browser.new()
  _ = browser.press([right, "noaa", enter, enter])
  expect browser.selection() == "TERRA 00:10:00 00:20:00 10m 00s"
}

test "a pass with no length at the day's end opens the last link" {
  var browser = Browser.new("Kiruna,AQUA,0,60\nKiruna,AQUA,86400,86400")
  _ = browser.press([right, tab, end, enter])
  expect browser.selection() == "── gap ── 00:01:00 24:00:00 23h 59m 00s"
}

test "a missed pass names just its station, and opens the first antenna where it rises" {
  var browser = Browser.new(busy_rows, two_antennas)
  _ = browser.press([each("", ctrl_n), right, "smos", tab])
  expect browser.selection() == "Kiruna 00:07:00 00:14:00 no"
  _ = browser.press([enter])
  expect browser.shows(["KI-1 (1 of 2)"])
  expect browser.selection() == "TERRA 00:00:00 00:20:00 20m 00s"
}

test "a tracked pass opens its antenna at its link, and Ctrl-N keeps that time" {
  var browser = Browser.new(busy_rows, two_antennas)
  _ = browser.press([each("", down), right, "aura", tab])
  expect browser.selection() == "Kiruna/KI-2 00:10:00 00:30:00 15m 00s"
  _ = browser.press([enter])
  expect browser.shows(["KI-2 (2 of 2)"])
  expect browser.selection() == "AURA 00:15:00 00:30:00 15m 00s"
  _ = browser.press([ctrl_n])
  expect browser.shows(["KI-1 (1 of 2)"])
  expect browser.selection() == "TERRA 00:00:00 00:20:00 20m 00s"
}

test "a pass that rises before the shift opens the first link, and that opens the pass" {
  var browser = Browser.new(shift_rows, shift: early_shift)
  _ = browser.press([tab, end, right, "terra", tab, enter])
  expect browser.station_panel().name == "Kiruna"
  expect browser.selection() == "TERRA 06:00:00 06:10:00 10m 00s"
  _ = browser.press([enter])
  expect browser.selection() == "Kiruna 05:50:00 06:10:00 10m 00s"
}

test "a pass that's only tracked after the shift names no antenna, and opens the first" {
  var browser = Browser.new(busy_rows, two_antennas, "00:12-00:15")
  _ = browser.press([right, "aura", tab])
  expect browser.satellite_panel().passes == [dimmed("Kiruna 00:10:00 00:30:00 no")]
  _ = browser.press([enter])
  expect browser.shows(["KI-1 (1 of 2)"])
  expect browser.selection() == "TERRA 00:12:00 00:15:00 3m 00s"
}

test "every satellite's screen matches the model" (draws: Draws, counts: Counts, shift: ShiftDraw) {
  model = Model.new(draws, counts, each(none, shift))
  var browser = Browser.of_model(model, (80, 30))
  _ = browser.press([right])
  listed = model.satellites().map(satellite => {
    "{satellite} {dimmed(counted(expected_passes(model, satellite).size, "pass", "passes"))}"
  })

  for satellite in model.satellites() {
    expect browser.search_panel().matches == listed
    panel = browser.satellite_panel()
    expect panel.name == satellite
    expect panel.passes == expected_passes(model, satellite).map(pass => expected_line(model, pass))
    _ = browser.press([down])
  }
}

test "any pass opens its own station's chain, and the link there opens a pass of its own" (
  draws: Draws,
  counts: Counts,
  choice: u8,
  shift: ShiftDraw,
) {
  model = Model.new(draws, counts, each(none, shift))
  listed = model.rows.filter(row => model.lists(row))
  if listed.is_empty() { return }
  satellite = listed[choice % listed.size].satellite
  passes = expected_passes(model, satellite)
  row = choice % passes.size
  pass = passes[row]
  var browser = Browser.of_model(model)
  position = model.satellites().find(satellite) else panic("the model has every satellite")
  _ = browser.press([right, down.repeat(position), tab, down.repeat(row), enter])

  first_chain = model.chain(pass.station)
  at_rise = first_chain.last_where(link => link.start <= pass.rise) else first_chain[0]
  (antenna, link) = model.links_that_track(pass).first() else (0, at_rise)
  expect browser.station_panel().name == pass.station and browser.selection() == link.line()
  expect browser.station_panel().antenna_name() == model.listed(pass.station).get(antenna)

  tracked = link.satellite else return
  opened = expected_passes(model, tracked)
      .first_where(other => other.station == pass.station and other.rise <= link.start < other.set)
    else panic("a link begins in a pass")
  _ = browser.press([enter])
  expect browser.satellite_panel().name == tracked
    and browser.selection() == expected_line(model, opened)
}
