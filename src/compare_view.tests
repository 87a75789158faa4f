import ./browser { Browser, dimmed }
import ./helpers { busy_rows, early_shift, midnight_rows, shift_rows, troll_rows, two_antennas }
import ./keys { backspace, ctrl_u, delete, down, end, enter, left, right, tab, up }

type SiteCount = Int where 1 <= it <= 9
type Height = Int where 12 <= it <= 20

// Compares this many sites, each of which first sees TERRA at its own number of seconds.
fn comparing_sites(count: Int, size: (Int, Int)) -> Browser {
  rows = List.filled_by(count, at => "Site {at + 1},TERRA,{at + 1},600")
  var browser = Browser.new(rows.join("\n"), size: size)
  _ = browser.press([(enter + down).repeat(count), left])
  browser
}

test "with no stations, it says how to add one" {
  var browser = Browser.new()
  expect browser.press([left]).contains("No stations yet.")
}

test "chains are side by side, with a row for each switch in either" {
  var browser = Browser.new()
  _ = browser.press([enter, down, enter])
  expect browser.shows(["Compare (2)", "Kiruna ● 26.0%", "Perth ● 0.8%", "Svalbard 4.1%"])

  _ = browser.press([left])
  expect browser.shows([
    "Kiruna ▄·",
    "26.0%",
    "Perth ▂▂·",
    "0.8%",
    "From Kiruna Perth",
    "00:00:00 ── gap ── ── gap ──",
    "00:10:00 TERRA ── gap ──",
    "00:20:00 AQUA ── gap ──",
    "00:21:40 AQUA AQUA",
    "00:25:00 ── gap ── AQUA",
    "00:33:20 ── gap ── ── gap ──",
    "12:00:00 TERRA ── gap ──",
    "18:00:00 ── gap ── ── gap ──",
  ])
}

test "a listed station has a timeline, a share and a column for each antenna" {
  var browser = Browser.new(busy_rows, two_antennas)
  _ = browser.press([enter, down, enter, left])
  expect browser.shows([
    "Compare (2)",
    "Kiruna/KI-1 ▇-·",
    "1.7%",
    "Kiruna/KI-2 ▆▁·",
    "1.7%",
    "Perth ▃·",
    "0.6%",
    "Enter antenna's chain Delete remove its station",
  ])

  expect browser.switch_panel().headings == "From Kiruna/KI-1 Kiruna/KI-2 Perth"
  expect browser.switch_panel().rows.map(row => row.replace("~", "").replace(" ──", "")) == [
    "00:00:00 TERRA idle AQUA",
    "00:05:00 TERRA AQUA AQUA",
    "00:10:00 TERRA AQUA gap",
    "00:15:00 TERRA AURA gap",
    "00:20:00 SUOMI AURA gap",
    "00:25:00 idle AURA gap",
    "00:30:00 gap gap gap",
  ]

  _ = browser.press([down])
  expect browser.selection() == "Kiruna/KI-2"
  _ = browser.press([delete])
  expect browser.shows(["Compare (1)"]) and browser.switch_panel().headings == "From Perth"
  expect browser.selection() == "Perth"
}

test "a station is blank in the rows that its chain doesn't reach" {
  var browser = Browser.new(midnight_rows)
  _ = browser.press([enter, down, enter, left])
  expect browser.switch_panel().headings == "From Kiruna Perth"
  expect browser.switch_panel().rows == [
    "-00:01:00 AQUA",
    "00:00:00 GEO ~AQUA",
    "00:05:00 ~GEO ── gap ──",
    "23:55:00 ~GEO TERRA",
    "24:02:00 SMOS",
  ]

  perth_column = browser.line_with("From").find_bytes("Perth")
  expect browser.line_with("AQUA").find_bytes("AQUA") == perth_column
  expect browser.line_with("SMOS").find_bytes("SMOS") == perth_column
}

test "a shift has its own shares and rows" {
  var browser = Browser.new(shift_rows, shift: early_shift)
  _ = browser.press([enter, down, enter, left])
  expect browser.shows(["Kiruna ███▂·", "·▁█ 8.3%", "Perth {"·".repeat(52)} 0.0%", "06:00:00 ▲"])
  expect browser.switch_panel().headings == "From Kiruna Perth"
  expect browser.switch_panel().rows == [
    "06:00:00 TERRA ── gap ──",
    "06:10:00 AQUA {dimmed("── gap ──")}",
    "06:30:00 ── gap ── {dimmed("── gap ──")}",
    "13:50:00 AURA {dimmed("── gap ──")}",
  ]
}

test "Enter adds a station once, takes it out again, and does nothing if none matches" {
  var browser = Browser.new()
  _ = browser.press([enter, enter, "zz", enter])
  expect browser.app.comparison.stations.is_empty()
}

test "Delete removes the selected station, and its switches" {
  var browser = Browser.new()
  screen = browser.press([enter, down, enter, left, down, delete])
  expect not screen.contains("Perth") and not screen.contains("00:21:40")
  expect browser.selection() == "Kiruna"
  expect browser.press([delete]).contains("No stations yet.")
}

test "Backspace removes the selected station too" {
  var browser = Browser.new(troll_rows)
  _ = browser.press([enter, down, enter, left, backspace])
  expect browser.top_line().contains("Compare (1)")
  expect browser.compared_timelines() is [timeline] and timeline.starts_with("Troll ")
  expect browser.switch_panel().headings == "From Troll"
}

test "removing another station keeps the selection" {
  var browser = Browser.new()
  _ = browser.press([down, down, enter, "kir", enter, ctrl_u, "per", enter, left, down])
  _ = browser.press([right, ctrl_u, "sval", enter, left])
  expect browser.selection() == "Kiruna"
}

test "taking out a station keeps the selection, or else selects the next antenna or the last" {
  (keys, expected) = each(
    (down.repeat(3) + right + "kir" + enter + left, "Perth/PE-2"),
    (down + right + "per" + enter + left, "Kiruna/KI-2"),
    (down + delete, "Perth/PE-1"),
    (down.repeat(3) + delete, "Kiruna/KI-2"),
  )
  var browser = Browser.new(busy_rows, two_antennas + "\nPerth,PE-1\nPerth,PE-2")
  _ = browser.press([enter, down, enter, left, keys])
  expect browser.selection() == expected
}

test "the selected row sets the time, and the timelines point at it" {
  var browser = Browser.new()
  _ = browser.press([enter, down, enter, left, tab, end, up])
  expect browser.selection() == "12:00:00 TERRA ── gap ──"
  expect browser.shows(["12:00:00 00:00 06:00 ▲ 18:00"])
}

test "a time that isn't a switch selects the row that's under way" {
  var browser = Browser.new()
  _ = browser.press([enter, down, tab, down, left, tab])
  expect browser.shows(["00:21:40 ▲"]) and browser.selection() == "00:20:00 AQUA"
}

test "a station that isn't compared leaves the scale alone, and its time is kept" {
  var browser = Browser.new(midnight_rows)
  _ = browser.press([enter, left, tab])
  expect browser.shows(["Kiruna {"█".repeat(52)} 100.0%", "00:00:00 ▲"])

  _ = browser.press([right, down, tab, end, left, tab])
  expect browser.shows(["23:59:59 00:00 06:00 12:00 18:00 ▲"])
  expect browser.selection() == "00:00:00 GEO"
  _ = browser.press([right, tab])
  expect browser.selection() == "SMOS 24:02:00 24:05:00 3m 00s"
}

test "Enter opens the selected station's chain at the selected time" {
  var browser = Browser.new()
  _ = browser.press([enter, down, enter, down, left, down, tab, down, down, down, down, enter])
  expect browser.selection() == "AQUA 00:21:40 00:33:20 11m 40s"
}

test "Enter before or after a station's chain opens its first or last link" {
  var browser = Browser.new(midnight_rows)
  _ = browser.press([enter, down, enter, left, tab, each("", end), enter])
  expect browser.station_panel().name == "Kiruna"
  expect browser.selection() == "GEO 00:00:00 24:00:00 24h 00m 00s"
}

test "every station can be reached when they don't all fit" {
  rows = List.filled_by(9, n => "Site {n},SAT-{n},0,60")
  var browser = Browser.new(rows.join("\n"))
  for _ in 0..9 { _ = browser.press([enter, down]) }
  _ = browser.press([left])
  expect browser.shows(["Chains 1–4 of 9", "00:00:00 SAT-0 SAT-1 SAT-2 SAT-3"])
  _ = browser.press([end])
  expect browser.shows(["Chains 9–9 of 9", "From Site 8", "00:00:00 SAT-8"])
}

test "each timeline stays beside its name as the list scrolls and shrinks" {
  rows = List.filled_by(9, n => "Site {n},SAT,0,{n * 8640}")
  var browser = Browser.new(rows.join("\n"))
  for _ in 0..9 { _ = browser.press([enter, down]) }
  for keys in [left, end, delete, delete, delete, delete] {
    lines = browser.press([keys]).lines().filter(line => line.contains("%"))
    expect lines.size == min(browser.app.comparison.stations.size, 6)
    for line in lines {
      expect any n in 0..9 { line.contains("Site {n}") and line.contains(" {n * 10}.0%") }
    }
  }
}

test "six stations in 14 rows leave the table three rows, and their timelines scroll" {
  var browser = comparing_sites(6, (80, 14))
  for site in 1..=6 {
    expect browser.shows(["Site {site}", "0.6%", "From", "00:00:00", "00:00:01", "00:00:02"])
    expect browser.selection() == "Site {site}"
    _ = browser.press([down])
  }
}

test "from 12 rows up, the table has three rows and the selected station has its timeline" (
  count: SiteCount,
  first_height: Height,
  steps: [(u8, Height); 3],
) {
  var browser = comparing_sites(count, (80, first_height))
  for (choice, next_height) in steps {
    site = choice % count + 1
    _ = browser.press([up.repeat(count), down.repeat(site - 1)])
    for is_resized in [false, true] {
      if is_resized { browser.session.resize((80, next_height)) }
      expect browser.switch_panel().rows.size >= 3
      timelines = browser.compared_timelines()
      expect timelines.any(line => line.contains("Site {site}") and line.ends_with(" 0.6%"))
    }
  }
}
