import ./helpers { Browser, down, escape }

test "typing narrows the stations, and Esc lists them all again" {
  var browser = Browser.new()
  expect browser.press([]).contains("Stations 3/3") and browser.selection() == "Kiruna 26.0%"

  screen = browser.press(["sv"])
  expect screen.contains("Stations 1/3") and not screen.contains("Kiruna")
  expect browser.press([escape]).contains("Stations 3/3") and browser.selection() == "Svalbard 4.1%"
}

test "the arrows choose a station" {
  var browser = Browser.new()
  _ = browser.press([down])
  expect browser.selection() == "Perth 0.8%"
}

test "q is typed like any letter, and Ctrl-Q quits" {
  var browser = Browser.new()
  expect browser.press(["q"]).contains("Nothing matches.") and not browser.session.has_quit()
  _ = browser.press(["\x11"])
  expect browser.session.has_quit()
}
