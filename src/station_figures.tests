// The shares, gaps, handovers and missed passes that are shown under Stations.
import ./browser { Browser }
import ./helpers { early_shift, midnight_rows, shift_rows, troll_antennas, two_antennas }
import ./keys { ctrl_n, down, right, tab }

test "a station that always has a satellite has no gaps" {
  var browser = Browser.new("Pole,RELAY,-60,86460")
  expect browser.shows([
    "100.0% tracked, 0 handovers",
    "No gaps",
    "RELAY -00:01:00 24:01:00 24h 02m 00s",
  ])
}

test "passes that cross midnight at one station give another no gap" {
  var browser = Browser.new(midnight_rows)
  kiruna = browser.station_panel()
  expect kiruna.name == "Kiruna" and kiruna.figures() == ["100.0% tracked, 0 handovers", "No gaps"]
  expect kiruna.timeline == "█".repeat(48)
  expect kiruna.links == ["GEO 00:00:00 24:00:00 24h 00m 00s"]

  _ = browser.press([down])
  perth = browser.station_panel()
  expect perth.name == "Perth"
  expect perth.figures() == ["1.1% tracked, 1 handover", "1 gap, longest 23h 50m 00s"]
  expect perth.links == [
    "AQUA -00:01:00 00:05:00 6m 00s",
    "── gap ── 00:05:00 23:55:00 23h 50m 00s",
    "TERRA 23:55:00 24:02:00 7m 00s",
    "SMOS 24:02:00 24:05:00 3m 00s",
  ]
}

test "a shift has its own part of each station's chain, and its own figures" {
  var browser = Browser.new(shift_rows, shift: early_shift)
  expect browser.search_panel().matches == ["Kiruna ~8.3%", "Perth ~0.0%"]
  kiruna = browser.station_panel()
  expect kiruna.figures() == ["8.3% tracked, 1 handover", "1 gap, longest 7h 20m 00s"]
  expect kiruna.links == [
    "TERRA 06:00:00 06:10:00 10m 00s",
    "AQUA 06:10:00 06:30:00 20m 00s",
    "── gap ── 06:30:00 13:50:00 7h 20m 00s",
    "AURA 13:50:00 14:00:00 10m 00s",
  ]

  _ = browser.press([down])
  perth = browser.station_panel()
  expect perth.figures() == ["0.0% tracked, 0 handovers", "1 gap, longest 8h 00m 00s"]
  expect perth.links == ["── gap ── 06:00:00 14:00:00 8h 00m 00s"]
}

test "going into or out of idle time isn't a handover" {
  rows = "Troll,TERRA,0,600\nTroll,AQUA,300,1200\nTroll,SMOS,1200,1800"
  var browser = Browser.new(rows, troll_antennas)
  expect browser.station_panel().tracking == "2.0% tracked, 0 handovers"
  expect browser.each_antenna(2) == [
    "West: TERRA 00:00-00:10, idle 00:10-00:20, SMOS 00:20-00:30, gap 00:30-24:00",
    "East: idle 00:00-00:05, AQUA 00:05-00:20, idle 00:20-00:30, gap 00:30-24:00",
  ]
}

test "a handover counts just as a shift starts, but not just as it ends" {
  (shift, handovers) = each(("06:00-06:10", "0 handovers"), ("06:10-06:30", "1 handover"))
  var browser = Browser.new(shift_rows, shift: shift)
  expect browser.station_panel().figures() == ["100.0% tracked, {handovers}", "No gaps"]
}

test "a link that's only cut at the start of a shift, or follows a gap, isn't a handover" {
  rows = """
    Kiruna,TERRA,49800,50400
    Kiruna,AQUA,50400,51000
    Perth,TERRA,49800,50400
    Perth,TERRA,50400,51000
    Troll,TERRA,49800,50399
    Troll,AQUA,50400,51000
    """
  (shift, share, at_kiruna) = each(
    ("06:00-14:00", "2.0%", "0 handovers"),
    ("14:00-22:00", "2.0%", "1 handover"),
    ("14:01-22:00", "1.8%", "0 handovers"),
  )
  var browser = Browser.new(rows, shift: shift)
  if shift == "14:00-22:00" {
    expect browser.station_panel().links
      == ["AQUA 14:00:00 14:10:00 10m 00s", "── gap ── 14:10:00 22:00:00 7h 50m 00s"]
  }

  for handovers in [at_kiruna, "0 handovers", "0 handovers"] {
    expect browser.station_panel().tracking == "{share} tracked, {handovers}"
    _ = browser.press([down])
  }
}

test "a handover at 00:00 counts for its antenna and its station, but leaving idle time doesn't" {
  rows = "Kiruna,TERRA,-600,0\nKiruna,AQUA,0,600\nKiruna,SMOS,0,300"
  var browser = Browser.new(rows, two_antennas, "00:00-08:00")
  expect browser.station_panel().tracking == "2.0% tracked, 1 handover"
    and browser.shows(["0 passes missed"])
  expect browser.station_panel().antenna == "KI-1 (1 of 2): 2.0% tracked, 1 handover"
  _ = browser.press([ctrl_n])
  expect browser.station_panel().antenna == "KI-2 (2 of 2): 1.0% tracked, 0 handovers"
}

test "a handover before 00:00, or just at 24:00, counts in the day but in no shift" {
  rows = """
    Kiruna,TERRA,-600,-300
    Kiruna,AQUA,-300,600
    Kiruna,AURA,85800,86400
    Kiruna,SMOS,86400,87000
    """
  (shift, tracking) = each(
    ("", "2.7% tracked, 2 handovers"),
    ("00:00-24:00", "1.3% tracked, 0 handovers"),
    ("00:00-08:00", "2.0% tracked, 0 handovers"),
    ("16:00-24:00", "2.0% tracked, 0 handovers"),
  )
  var browser = Browser.new(rows, shift: shift)
  expect browser.station_panel().tracking == tracking
  if shift.is_empty() {
    expect browser.station_panel().link_times() == [
      "TERRA -00:10:00 -00:05:00",
      "AQUA -00:05:00 00:10:00",
      "── gap ── 00:10:00 23:50:00",
      "AURA 23:50:00 24:00:00",
      "SMOS 24:00:00 24:10:00",
    ]
  }
}

test "a missed pass counts only in the shift that has its last second" {
  // SMOS is missed, from 06:15 up to 06:25. AQUA is visible from 06:05, but not tracked until
  // 06:10.
  (shift, missed) = each(
    (early_shift[..], "1 pass missed"),
    ("06:24-06:25", "1 pass missed"),
    ("06:00-06:24", "0 passes missed"),
    ("06:25-14:00", "0 passes missed"),
    ("06:00-06:10", "0 passes missed"),
  )
  var browser = Browser.new(shift_rows, "Kiruna,KI-1", shift)
  expect browser.station_panel().missed == missed
}

test "a pass that's missed across 24:00 counts in a shift that ends then" {
  rows = "Kiruna,TERRA,85800,87000\nKiruna,AQUA,86100,86700\nKiruna,SMOS,86400,86900"
  (shift, missed) = each(
    ("", "2 passes missed"),
    ("00:00-24:00", "1 pass missed"),
    ("16:00-24:00", "1 pass missed"),
    ("23:58-24:00", "1 pass missed"),
    ("16:00-23:58", "0 passes missed"),
  )
  var browser = Browser.new(rows, "Kiruna,KI-1", shift)
  expect browser.station_panel().missed == missed
}

test "no shift counts a pass that sets by 00:00, or one that's only tracked after 24:00" {
  rows = """
    Kiruna,TERRA,-600,600
    Kiruna,AQUA,-300,0
    Kiruna,SMOS,-300,300
    Kiruna,AURA,85800,86700
    Kiruna,SUOMI,86100,87300
    """
  (shift, missed) = each(
    ("", "2 passes missed"),
    ("00:00-08:00", "1 pass missed"),
    ("16:00-24:00", "0 passes missed"),
  )
  var browser = Browser.new(rows, "Kiruna,KI-1", shift)
  expect browser.station_panel().missed == missed
  if shift == "16:00-24:00" {
    _ = browser.press([right, "suomi", tab])
    expect browser.selection() == "Kiruna 23:55:00 24:15:00 no"
  }
}
