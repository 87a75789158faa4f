// A chain under Stations: its links, where it starts and ends, and moving through it.
import ./browser { Browser }
import ./helpers { file_with_notes, shift_rows }
import ./keys { down, end, escape, page_down, page_up, tab, up }
import ./pass_file

const long_chain_rows =
  List.filled_by(144, n => "Kiruna,SAT-{n},{n * 600},{n * 600 + 600}").join("\n")

test "a station's chain shows each link and each gap" {
  var browser = Browser.new()
  expect browser.shows([
    "26.0% tracked, 1 handover",
    "3 gaps, longest 11h 35m 00s",
    "── gap ── 00:00:00 00:10:00 10m 00s",
    "TERRA 00:10:00 00:20:00 10m 00s",
    "AQUA 00:20:00 00:25:00 5m 00s",
    "── gap ── 00:25:00 12:00:00 11h 35m 00s",
    "TERRA 12:00:00 18:00:00 6h 00m 00s",
    "── gap ── 18:00:00 24:00:00 6h 00m 00s",
  ])
}

test "quoted notes that end on their own lines lose no pass" {
  var browser = Browser.open(Plan.new(pass_file.parse(file_with_notes(`"low, ""noisy"""`))))
  expect browser.shows([
    "2.7% tracked, 3 handovers",
    "1 gap,",
    "TERRA 00:00:00 00:10:00 10m 00s",
    "AQUA 00:10:00 00:20:00 10m 00s",
    "AURA 00:20:00 00:30:00 10m 00s",
    "SMOS 00:30:00 00:40:00 10m 00s",
    "── gap ── 00:40:00 24:00:00",
  ])
}

test "a pass may start a day early and end a day late" {
  var browser = Browser.new("Troll,GEO,-86400,172800")
  expect browser.station_panel().links == ["GEO -24:00:00 48:00:00 72h 00m 00s"]
}

test "a shift starts with the satellite that's being tracked, even if another stays longer" {
  var browser = Browser.new(shift_rows, shift: "06:06-06:20")
  expect browser.station_panel().links
    == ["TERRA 06:06:00 06:10:00 4m 00s", "AQUA 06:10:00 06:20:00 10m 00s"]
}

test "the next shift starts with the rest of the link that's under way" {
  var browser = Browser.new(shift_rows, "Kiruna,KI-1", "14:00-22:00")
  expect browser.station_panel().figures()
    == ["4.1% tracked, 0 handovers", "2 gaps, longest 5h 50m 00s", "0 passes missed"]
  expect browser.each_antenna(1)
    == ["KI-1: AURA 14:00-14:10, gap 14:10-20:00, TERRA 20:00-20:10, gap 20:10-22:00"]
}

test "a shift leaves out what's beyond midnight, and may be one minute" {
  (shift, line) = each(
    ("00:00-24:00", "GEO 00:00:00 24:00:00 24h 00m 00s"),
    ("09:30-09:31", "GEO 09:30:00 09:31:00 1m 00s"),
  )
  var browser = Browser.new("Troll,GEO,-60,86700", shift: shift)
  troll = browser.station_panel()
  expect troll.figures() == ["100.0% tracked, 0 handovers", "No gaps"] and troll.links == [line]
}

test "a long chain scrolls to its end" {
  var browser = Browser.new(long_chain_rows)
  _ = browser.press([tab, end])
  expect browser.selection() == "SAT-143 23:50:00 24:00:00 10m 00s"
}

test "Page Down and Page Up go through a long chain" {
  var browser = Browser.new(long_chain_rows)
  _ = browser.press([tab, page_down])
  expect browser.selection() == "SAT-14 02:20:00 02:30:00 10m 00s"
  _ = browser.press([page_down])
  expect browser.selection() == "SAT-28 04:40:00 04:50:00 10m 00s"
  _ = browser.press([page_up, page_up])
  expect browser.selection() == "SAT-0 00:00:00 00:10:00 10m 00s"
}

test "a day that starts early opens at its first link, and the arrows go both ways" {
  var browser = Browser.new("Kiruna,AQUA,-60,-30\nKiruna,TERRA,-30,60")
  _ = browser.press([tab])
  expect browser.selection() == "AQUA -00:01:00 -00:00:30 30s"
  _ = browser.press([end, up])
  expect browser.selection() == "TERRA -00:00:30 00:01:00 1m 30s"
}

test "another station's chain opens at the same time of day" {
  var browser = Browser.new()
  _ = browser.press([tab, down, down, down])
  expect browser.selection() == "── gap ── 00:25:00 12:00:00 11h 35m 00s"
  _ = browser.press([escape, down, tab])
  expect browser.selection() == "AQUA 00:21:40 00:33:20 11m 40s"
}
