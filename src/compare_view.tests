import ./helpers { Browser, delete, down, end, enter, left, right, tab }

test "with no stations, it says how to add one" {
  var browser = Browser.new()
  expect browser.press([left]).contains("No stations yet.")
}

test "chains are side by side, with a row for each switch in either" {
  var browser = Browser.new()
  _ = browser.press([enter, down, enter])
  expect browser.shows(["Compare (2)", "Kiruna ● 26.0%", "Perth ● 0.8%", "Svalbard 4.1%"])

  _ = browser.press([left])
  expect browser.shows([
    "Kiruna ▄·",
    "26.0%",
    "Perth ▂▂·",
    "0.8%",
    "From Kiruna Perth",
    "00:00:00 ── gap ── ── gap ──",
    "00:10:00 TERRA ── gap ──",
    "00:20:00 AQUA ── gap ──",
    "00:21:40 AQUA AQUA",
    "00:25:00 ── gap ── AQUA",
    "00:33:20 ── gap ── ── gap ──",
    "12:00:00 TERRA ── gap ──",
    "18:00:00 ── gap ── ── gap ──",
  ])
}

test "Enter adds a station once, takes it out again, and does nothing if none matches" {
  var browser = Browser.new()
  _ = browser.press([enter, enter, "zz", enter])
  expect browser.app.comparison.stations.is_empty()
}

test "Enter opens the selected station's chain at the selected time" {
  var browser = Browser.new()
  _ = browser.press([enter, down, enter, down, left, down, tab, down, down, down, down, enter])
  expect browser.selection() == "AQUA 00:21:40 00:33:20 11m 40s"
}

test "Delete removes the selected station, and its switches" {
  var browser = Browser.new()
  screen = browser.press([enter, down, enter, left, down, delete])
  expect not screen.contains("Perth") and not screen.contains("00:21:40")
  expect browser.selection() == "Kiruna"
  expect browser.press([delete]).contains("No stations yet.")
}

test "removing another station keeps the selection" {
  var browser = Browser.new()
  _ = browser.press([down, down, enter, "kir", enter, "\x15per", enter, left, down])
  _ = browser.press([right, "\x15sval", enter, left])
  expect browser.selection() == "Kiruna"
}

test "every station can be reached when they don't all fit" {
  rows = List.filled_by(9, n => "Site {n},SAT-{n},0,60")
  var browser = Browser.new(rows.join("\n"))
  for _ in 0..9 { _ = browser.press([enter, down]) }
  _ = browser.press([left])
  expect browser.shows(["Chains 1–4 of 9", "00:00:00 SAT-0 SAT-1 SAT-2 SAT-3"])
  _ = browser.press([end])
  expect browser.shows(["Chains 9–9 of 9", "From Site 8", "00:00:00 SAT-8"])
}

test "each timeline stays beside its name as the list scrolls and shrinks" {
  rows = List.filled_by(9, n => "Site {n},SAT,0,{n * 8640}")
  var browser = Browser.new(rows.join("\n"))
  for _ in 0..9 { _ = browser.press([enter, down]) }
  for keys in [left, end, delete, delete, delete, delete] {
    lines = browser.press([keys]).lines().filter(line => line.contains("%"))
    expect lines.size == min(browser.app.comparison.stations.size, 6)
    for line in lines {
      expect any n in 0..9 { line.contains("Site {n}") and line.contains(" {n * 10}.0%") }
    }
  }
}
