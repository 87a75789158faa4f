import ./helpers { Browser, delete, down, end, enter, escape, left, right, tab }
import ./times { Span, earliest_time }

test "typing narrows the stations, and Esc lists them all again" {
  var browser = Browser.new()
  expect browser.press([]).contains("Stations 3/3") and browser.selection() == "Kiruna 26.0%"

  screen = browser.press(["sv"])
  expect screen.contains("Stations 1/3") and not screen.contains("Kiruna")
  expect browser.press([escape]).contains("Stations 3/3") and browser.selection() == "Svalbard 4.1%"
}

test "the arrows choose a station" {
  var browser = Browser.new()
  _ = browser.press([down])
  expect browser.selection() == "Perth 0.8%"
}

test "q is typed like any letter, and Ctrl-Q quits" {
  var browser = Browser.new()
  expect browser.press(["q"]).contains("Nothing matches.") and not browser.session.has_quit()
  _ = browser.press(["\x11"])
  expect browser.session.has_quit()
}

test "a file with no passes opens, on every screen" {
  var browser = Browser.new("")
  expect browser.press([enter, tab, down, escape]).contains("Stations 0/0")
  expect browser.press([right, enter, tab, down, escape]).contains("Satellites 0/0")
  expect browser.press([right, enter, delete]).contains("No stations yet.")
}

test "a name can't send the terminal a command" {
  var browser = Browser.new("Ki\x1b[2Jruna,\"AQ\x07\rUA\",0,60")
  for keys in [enter, right, right] {
    screen = browser.press([keys])
    expect screen.contains("Ki?[2Jruna") and not screen.has('\x1b') and not screen.has('\x07')
  }
}

type Step = press(u8) | listed_event(u8) | resize(u8, u8)

const some_keys = [enter, enter, tab, down, end, left, right, delete, escape, "1", "É", "\x7f"]

test "no keys, clicks or sizes lose the operator's place" (
  passes: List<(u8, Span)>,
  steps: List<Step>,
) {
  rows = passes.map(((n, span)) => "Gé{n % 3},S{n % 4},{span.start},{span.end}")
  var browser = Browser.new(rows.join("\n"))
  _ = browser.render()
  for step in steps.first_items(40) {
    match step {
      :press(choice) => browser.session.send_keys(some_keys[choice % some_keys.size])
      :listed_event(choice) => {
        events = browser.session.active_events()
        browser.session.send_event(events[choice % events.size])
      }
      :resize(columns, lines) => browser.session.resize((columns % 130, lines % 40))
    }

    _ = browser.render()
    days = browser.plan.catalog.passes.map(pass => browser.plan.day_of(pass.station))
    time = browser.app.time
    expect time == earliest_time or days.any(day => day.start <= time < day.end)
  }
}

test "every screen can be drawn in a tiny terminal" {
  var browser = Browser.new(size: (each(0, 1, 5, 12, 30), each(0, 1, 3, 8)))
  for keys in [enter, tab, down, enter, enter, left, tab, down, delete] {
    expect browser.press([keys]) succeeds
  }
}
