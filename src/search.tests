// The search box, as it is on the screen. picker.tests has the matching itself.
import ./browser { Browser }
import ./helpers { troll_rows }
import ./keys {
  backspace, ctrl_a, ctrl_b, ctrl_u, delete, down, enter, escape, home, left, page_down, page_up,
  right, tab, undo,
}

const editing_keys = ["", home, down, delete, escape, ctrl_b, backspace, ctrl_u, undo]

test "typing narrows the stations, and Esc lists them all again" {
  var browser = Browser.new()
  expect browser.press([]).contains("Stations 3/3") and browser.selection() == "Kiruna 26.0%"

  screen = browser.press(["sv"])
  expect screen.contains("Stations 1/3") and not screen.contains("Kiruna")
  expect browser.press([escape]).contains("Stations 3/3") and browser.selection() == "Svalbard 4.1%"
}

test "Esc from the chain keeps the search, and a second empties it but keeps the station" {
  var browser = Browser.new(troll_rows)
  _ = browser.press(["tro", tab, escape])
  expect browser.search_panel().title == "Stations 1/2" and browser.search_panel().typed == "tro"
  _ = browser.press([escape])
  expect browser.search_panel().title == "Stations 2/2" and browser.app.stations.typed == ""
  expect browser.selection() == "Troll 0.6%"
}

test "the arrows choose a station" {
  var browser = Browser.new()
  _ = browser.press([down])
  expect browser.selection() == "Perth 0.8%"
}

test "Page Down and Page Up go through the stations" {
  var browser = Browser.new(List.filled_by(60, n => "Site {n.zero_pad(2)},AQUA,0,600").join("\n"))
  _ = browser.press([page_down])
  expect browser.selection() == "Site 17 0.6%"
  _ = browser.press([page_up])
  expect browser.selection() == "Site 00 0.6%"
}

test "the chain follows the search" {
  var browser = Browser.new()
  _ = browser.press(["per"])
  expect browser.shows(["Perth 0.8%", "AQUA 00:21:40 00:33:20 11m 40s"])
  expect not browser.press(["zz"]).contains("AQUA")
}

test "a name that's typed in full with combining accents selects its own station" {
  var browser = Browser.new("CO\u{301}RDOBA,A,0,60\nCo\u{301}rdoba,A,0,60\nCordoba,A,0,60")
  _ = browser.press([each("Co\u{301}rdoba", "C\u{f3}rdoba")])
  expect browser.selection() == "C\u{f3}rdoba 0.0%"
}

test "within the search, a letter goes where the cursor is" {
  var browser = Browser.new(troll_rows)
  _ = browser.press(["roll", home, "t"])
  expect browser.app.stations.typed == "troll"
}

test "typing in the chain starts a new search" {
  var browser = Browser.new()
  _ = browser.press(["kir", tab, "sv"])
  expect browser.app.stations.typed == "sv" and browser.selection() == "Svalbard 4.1%"
}

test "a name that's typed from a chain is in order, even if the search had its first letter" {
  var browser = Browser.new(troll_rows)
  _ = browser.press(["t", each(home, ctrl_a), tab, "troll"])
  expect browser.app.stations.typed == "troll" and browser.selection() == "Troll 0.6%"
}

test "a name that's typed from a satellite's passes is in order too" {
  var browser = Browser.new(troll_rows)
  _ = browser.press([right, "t", each(home, ctrl_a), enter, "terra"])
  expect browser.app.satellites.typed == "terra" and browser.selection() == "TERRA 2 passes"
}

test "undo doesn't go back to the last search" {
  var browser = Browser.new(troll_rows)
  _ = browser.press(["kir", tab, "t", undo])
  expect browser.search_panel().typed == "t" and browser.selection() == "Troll 0.6%"
}

test "whatever was done in the search, typing beside it is like typing in a fresh one" {
  rows = ["té t", "ét t", "tété té"].map(name => "{name},{name},0,600").join("\n")
  screen = each("", right)
  var browser = Browser.new(rows), fresh = Browser.new(rows)
  earlier = each("t", "é", "té", tab + "t")
  _ = browser.press([screen, earlier, each(editing_keys), each("", home), tab])

  word = each("t", "té", "é t")
  _ = (browser.press([word]), fresh.press([screen, word]))
  app = browser.app
  expect word == if screen == right { app.satellites.typed } else { app.stations.typed }
  expect browser.panels() == fresh.panels() and browser.selection() == fresh.selection()
}

test "each screen keeps its own search" {
  var browser = Browser.new()
  _ = browser.press(["sv", right, "te", left])
  expect browser.selection() == "Svalbard 4.1%" and browser.app.satellites.typed == "te"
}
