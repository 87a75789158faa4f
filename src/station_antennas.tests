// A listed station's antennas under Stations, and going between them.
import ./browser { Browser }
import ./helpers { busy_rows, early_shift, shift_rows, troll_antennas, two_antennas }
import ./keys { backspace, ctrl_n, down, enter, escape, left, right, tab, up }

test "a listed station has its own figures, and then one antenna's at a time" {
  var browser = Browser.new(busy_rows, two_antennas)
  _ = browser.press([each("", tab)])
  for _round in 0..2 {
    expect browser.station_panel().antenna == "KI-1 (1 of 2): 1.7% tracked, 1 handover"
    expect browser.station_panel().link_times() == [
      "TERRA 00:00:00 00:20:00",
      "SUOMI 00:20:00 00:25:00",
      "── idle ── 00:25:00 00:30:00",
      "── gap ── 00:30:00 24:00:00",
    ]

    _ = browser.press([ctrl_n])
    expect browser.station_panel().name == "Kiruna"
    expect browser.station_panel().figures()
      == ["2.0% tracked, 2 handovers", "1 gap, longest 23h 30m 00s", "1 pass missed"]
    expect browser.station_panel().antenna == "KI-2 (2 of 2): 1.7% tracked, 1 handover"
    expect browser.station_panel().link_times() == [
      "── idle ── 00:00:00 00:05:00",
      "AQUA 00:05:00 00:15:00",
      "AURA 00:15:00 00:30:00",
      "── gap ── 00:30:00 24:00:00",
    ]

    _ = browser.press([ctrl_n])
  }
}

test "a station that isn't listed is shown as it is without the list" {
  var listed = Browser.new(busy_rows, two_antennas), plain = Browser.new(busy_rows)
  for keys in [down, ctrl_n, tab, ctrl_n, down] {
    expect listed.press([keys]) == plain.press([keys])
  }
}

test "one listed antenna has the chain of a station that isn't listed" {
  var browser = Browser.new(busy_rows, "Kiruna,KI-1")
  expect not browser.press([ctrl_n]).contains("Ctrl-N") and browser.shows(["3 passes missed"])
  expect browser.station_panel().antenna == "KI-1 (1 of 1): 2.0% tracked, 1 handover"
  expect browser.station_panel().link_times()
    == ["TERRA 00:00:00 00:20:00", "AURA 00:20:00 00:30:00", "── gap ── 00:30:00 24:00:00"]
}

test "three antennas miss no pass" {
  var browser = Browser.new(busy_rows, two_antennas + "\nKiruna,KI-3")
  expect browser.shows(["2.0% tracked, 1 handover", "0 passes missed"])
  expect browser.each_antenna(3) == [
    "KI-1: TERRA 00:00-00:20, idle 00:20-00:30, gap 00:30-24:00",
    "KI-2: idle 00:00-00:05, AQUA 00:05-00:15, idle 00:15-00:18, SUOMI 00:18-00:25, "
      + "idle 00:25-00:30, gap 00:30-24:00",
    "KI-3: idle 00:00-00:07, SMOS 00:07-00:14, AURA 00:14-00:30, gap 00:30-24:00",
  ]
}

test "antennas choose in the list's order, and not by name" {
  rows = "Troll,TERRA,0,600\nTroll,AQUA,0,600\nTroll,SMOS,0,900\nTroll,AURA,0,300"
  var browser = Browser.new(rows, troll_antennas)
  expect browser.shows(["2 passes missed"])
  expect browser.each_antenna(2) == [
    "West: SMOS 00:00-00:15, gap 00:15-24:00",
    "East: AQUA 00:00-00:10, idle 00:10-00:15, gap 00:15-24:00",
  ]
}

test "an antenna is idle beyond midnight, and its timeline has dashes and no dots" {
  var browser = Browser.new("Troll,GEO,-60,86700\nTroll,AQUA,43200,64800", troll_antennas)
  expect browser.station_panel().figures()
    == ["100.0% tracked, 0 handovers", "No gaps", "0 passes missed"]
  expect browser.each_antenna(2)
    == ["West: GEO -00:01-24:05", "East: idle -00:01-12:00, AQUA 12:00-18:00, idle 18:00-24:05"]

  _ = browser.press([ctrl_n])
  expect browser.station_panel().antenna == "East (2 of 2): 24.8% tracked, 0 handovers"
  expect browser.station_panel().timeline == "{"-".repeat(23)}▁{"█".repeat(11)}▇{"-".repeat(12)}"
}

test "a shift cuts each antenna's chain" {
  var browser = Browser.new(shift_rows, two_antennas, early_shift)
  expect browser.shows(["8.3% tracked, 0 handovers", "0 passes missed", "KI-1 (1 of 2): 6.2%"])
  expect browser.each_antenna(2) == [
    "KI-1: TERRA 06:00-06:10, idle 06:10-06:15, SMOS 06:15-06:25, idle 06:25-06:30, "
      + "gap 06:30-13:50, AURA 13:50-14:00",
    "KI-2: idle 06:00-06:05, AQUA 06:05-06:30, gap 06:30-13:50, idle 13:50-14:00",
  ]

  expect browser.press([ctrl_n]).contains("KI-2 (2 of 2): 5.2% tracked")
}

test "Ctrl-N keeps the selected time, and Enter on an idle link does nothing" {
  var browser = Browser.new(busy_rows, two_antennas)
  _ = browser.press([tab, down, down, ctrl_n])
  expect browser.selection() == "AURA 00:15:00 00:30:00 15m 00s"
  screen = browser.press([ctrl_n])
  expect browser.selection() == "── idle ── 00:25:00 00:30:00 5m 00s"
  expect browser.press([enter]) == screen
}

test "choosing a station shows its first antenna, and nothing else loses the one that's shown" {
  (keys, expected) = each(
    ("{down}", "PE-1"),
    (down + up, "KI-1"),
    (tab + "p", "PE-1"),
    ("z" + backspace, "KI-1"),
    ("kir" + escape, "KI-2"),
    (enter + tab, "KI-2"),
    (right + ctrl_n + left, "KI-2"),
  )
  var browser = Browser.new(busy_rows, two_antennas + "\nPerth,PE-1\nPerth,PE-2")
  _ = browser.press([ctrl_n, keys])
  expect browser.station_panel().antenna_name() == expected
}

test "the hints offer Ctrl-N in both panels, and fit" {
  var browser = Browser.new(busy_rows, two_antennas)
  expect browser.shows(["Ctrl-N next antenna", "Esc clear"])
  _ = browser.press([tab])
  expect browser.shows(["Ctrl-N next antenna", "Esc search"])
}
