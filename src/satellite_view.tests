import ./helpers { Browser, down, end, enter, left, right, tab }

test "a satellite's passes are listed by time, with how much of each is tracked" {
  var browser = Browser.new()
  _ = browser.press([right, "ter"])
  expect browser.shows([
    "Satellites 1/3",
    "Svalbard 00:00:00 01:00:00 1h 00m 00s",
    "Kiruna 00:10:00 00:20:00 10m 00s",
    "Kiruna 12:00:00 18:00:00 6h 00m 00s",
  ])

  _ = browser.press(["\x1b", "aq"])
  expect browser.shows(["Kiruna 00:16:40 00:25:00 5m 00s", "Perth 00:21:40 00:33:20 11m 40s"])
}

test "a pass that loses a tie isn't tracked" {
  var browser = Browser.new()
  _ = browser.press([right, "noaa"])
  expect browser.shows(["Kiruna 00:15:00 00:25:00 no"])
}

test "Enter goes from a link to its pass, and back" {
  var browser = Browser.new()
  _ = browser.press(["per", tab, down, enter])
  expect browser.app.screen == :satellites
  expect browser.selection() == "Perth 00:21:40 00:33:20 11m 40s"

  _ = browser.press([enter])
  expect browser.selection() == "AQUA 00:21:40 00:33:20 11m 40s"
}

test "Enter on a gap goes nowhere" {
  var browser = Browser.new()
  _ = browser.press([tab, enter])
  expect browser.app.screen == :stations
}

test "a pass opens its station at the link that tracks it, whatever was typed there" {
  var browser = Browser.new()
  _ = browser.press(["sval", right, "aqua", tab, enter])
  expect browser.selection() == "AQUA 00:20:00 00:25:00 5m 00s"
}

test "a pass that isn't tracked opens what's tracked as it rises" {
  var browser = Browser.new()
  _ = browser.press([right, "noaa", enter, enter])
  expect browser.selection() == "TERRA 00:10:00 00:20:00 10m 00s"
}

test "a pass with no length at the day's end opens the last link" {
  var browser = Browser.new("Kiruna,AQUA,0,60\nKiruna,AQUA,86400,86400")
  _ = browser.press([right, tab, end, enter])
  expect browser.selection() == "── gap ── 00:01:00 24:00:00 23h 59m 00s"
}

test "each screen keeps its own search" {
  var browser = Browser.new()
  _ = browser.press(["sv", right, "te", left])
  expect browser.selection() == "Svalbard 4.1%" and browser.app.satellites.typed == "te"
}
