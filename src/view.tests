import unicode
import extra/tui
import ./browser { Browser }
import ./helpers {
  busy_rows, early_shift, plan_of, sample_rows, shift_rows, troll_rows, two_antennas,
}
import ./keys {
  backspace, ctrl_a, ctrl_b, ctrl_n, ctrl_q, ctrl_u, delete, down, end, enter, escape, home, left,
  right, tab, undo,
}
import ./model { Model, ShiftDraw }
import ./times { Span, earliest_time }

test "typing narrows the stations, and Esc lists them all again" {
  var browser = Browser.new()
  expect browser.press([]).contains("Stations 3/3") and browser.selection() == "Kiruna 26.0%"

  screen = browser.press(["sv"])
  expect screen.contains("Stations 1/3") and not screen.contains("Kiruna")
  expect browser.press([escape]).contains("Stations 3/3") and browser.selection() == "Svalbard 4.1%"
}

test "a name that's typed from a chain is in order, even if the search had its first letter" {
  var browser = Browser.new(troll_rows)
  _ = browser.press(["t", each(home, ctrl_a), tab, "troll"])
  expect browser.app.stations.typed == "troll" and browser.selection() == "Troll 0.6%"
}

test "a name that's typed from a satellite's passes is in order too" {
  var browser = Browser.new(troll_rows)
  _ = browser.press([right, "t", each(home, ctrl_a), enter, "terra"])
  expect browser.app.satellites.typed == "terra" and browser.selection() == "TERRA 2 passes"
}

test "within the search, a letter goes where the cursor is" {
  var browser = Browser.new(troll_rows)
  _ = browser.press(["roll", home, "t"])
  expect browser.app.stations.typed == "troll"
}

const editing_keys = ["", home, down, delete, escape, ctrl_b, backspace, ctrl_u, undo]

test "whatever was done in the search, typing beside it is like typing in a fresh one" {
  rows = ["té t", "ét t", "tété té"].map(name => "{name},{name},0,600").join("\n")
  screen = each("", right)
  var browser = Browser.new(rows), fresh = Browser.new(rows)
  earlier = each("t", "é", "té", tab + "t")
  _ = browser.press([screen, earlier, each(editing_keys), each("", home), tab])

  word = each("t", "té", "é t")
  _ = (browser.press([word]), fresh.press([screen, word]))
  app = browser.app
  expect word == if screen == right { app.satellites.typed } else { app.stations.typed }
  expect browser.panels() == fresh.panels() and browser.selection() == fresh.selection()
}

test "the arrows choose a station" {
  var browser = Browser.new()
  _ = browser.press([down])
  expect browser.selection() == "Perth 0.8%"
}

test "q is typed like any letter, and Ctrl-Q quits" {
  var browser = Browser.new()
  expect browser.press(["q"]).contains("Nothing matches.") and not browser.session.has_quit()
  _ = browser.press([ctrl_q])
  expect browser.session.has_quit()
}

test "a file with no passes opens, on every screen" {
  var browser = Browser.new("")
  expect browser.press([enter, tab, down, escape]).contains("Stations 0/0")
  expect browser.press([right, enter, tab, down, escape]).contains("Satellites 0/0")
  expect browser.press([right, enter, delete]).contains("No stations yet.")
}

test "with a list that has only its header, every screen is as it is with no list" {
  plan = plan_of(busy_rows, "")
  var plain = Browser.open(Plan.new(plan.catalog)), listed = Browser.open(plan)
  for keys in [enter, ctrl_n, down, enter, tab, enter, right, down, tab, down, enter] {
    expect listed.press([keys]) == plain.press([keys])
  }
}

test "the top line has the shift on every screen, even if there's no room for its hints" {
  var browser = Browser.new(each(shift_rows, ""), shift: early_shift, size: (each(80, 50), 24))
  for keys in ["", right, right, right + enter + left] {
    _ = browser.press([keys])
    expect browser.top_line().contains(" 06:00-14:00 ")
  }
}

test "a name can't send the terminal a command" {
  var browser = Browser.new("Ki\x1b[2Jruna,\"AQ\x07\rUA\",0,60")
  for keys in [enter, right, right] {
    screen = browser.press([keys])
    expect screen.contains("Ki?[2Jruna") and not screen.has('\x1b') and not screen.has('\x07')
  }
}

type Step = press(u8) | listed_event(u8) | resize(u8, u8)

const some_keys = [
  enter,
  enter,
  tab,
  down,
  end,
  left,
  right,
  delete,
  escape,
  "1",
  "É",
  backspace,
  ctrl_n,
]

test "no keys, clicks or sizes lose the operator's place" (
  passes: List<(u8, Span)>,
  counts: [u8; 3],
  steps: List<Step>,
  hours: ShiftDraw,
) {
  rows = passes.map(((n, span)) => "Gé{n % 3},S{n % 4},{span.start},{span.end}")
  antennas = Set.of(passes.map(((n, _)) => n % 3))
    .keys()
    .flat_map(n => { List.filled_by(counts[n] % 9, at => "Gé{n},A{at}") })

  shift = each("", Model.new([], shift: hours).shift_text())
  var browser = Browser.new(rows.join("\n"), antennas.join("\n"), shift)
  _ = browser.render()
  for step in steps.first_items(40) {
    match step {
      :press(choice) => browser.session.send_keys(some_keys[choice % some_keys.size])
      :listed_event(choice) => {
        events = browser.session.active_events()
        browser.session.send_event(events[choice % events.size])
      }
      :resize(columns, lines) => browser.session.resize((columns % 130, lines % 40))
    }

    _ = browser.render()
    spans = browser.plan.catalog.passes.map(pass => browser.plan.span_of(pass.station))
    time = browser.app.time
    expect time == earliest_time or spans.any(span => span.start <= time < span.end)
    if browser.app.antenna is some(antenna) { expect browser.plan.has(antenna) }
  }
}

test "every screen can be drawn in a tiny terminal" {
  size = (each(0, 1, 5, 12, 30), each(0, 1, 3, 8))
  var browser = Browser.new(sample_rows, each("", two_antennas), each("", "00:10-00:11"), size)
  for keys in [enter, tab, ctrl_n, down, enter, enter, left, tab, down, delete] {
    expect browser.press([keys]) succeeds
  }
}

// Some take two columns, some are made of several characters, and the last is drawn as a ?.
const name_letters = ["a", "b", "é", "東", "q\u{301}", "🇸🇪", "\x07"]

type NameDraw = List<u8> where it.size <= 12
type Columns = Int where 60 <= it <= 130

fn letters_of(draw: NameDraw) -> Text {
  draw.map(letter => name_letters[letter % name_letters.size]).join("")
}

fn is_whole_or_cut_in_middle(shown: Str, name: Str) -> Bool {
  letters = unicode.graphemes(name.replace("\x07", "?")).map(letter => "{letter}")
  (head, some(tail)) = shown.cut_text("…") else return shown == letters.join("")
  counts = List.filled_by(letters.size, count => count)
  counts.any(count => letters.first_items(count).join("") == head)
    and counts.any(count => letters.last_items(count).join("") == tail)
    and (tui.display_width(head) - tui.display_width(tail)).abs() <= 2
}

// The brackets show where each name is on the screen.
test "on every screen, a name is whole or has lost just its middle" (
  draws: [NameDraw; 3],
  repeats: u8,
  columns: Columns,
) {
  names = List.filled_by(3, at => "<{letters_of(draws[at]).repeat(repeats % 12 + 1)}{at}>")
  var browser =
    Browser.new("{names[0]},{names[2]},0,60\n{names[1]},{names[2]},0,60", size: (columns, 16))

  // Each screen has this many names in its lists, titles, headings and cells.
  for (keys, count) in [(enter + down + enter, 4), ("{right}", 4), ("{right}", 6)] {
    starts = browser.press([keys]).split('<').list().map(piece => "<{piece}")[1..]
    expect starts.size == count
    for start in starts {
      shown = start.cut('>').0 + ">"
      expect names.any(name => is_whole_or_cut_in_middle(shown, name))
    }
  }
}

test "a station and its antenna lose their middle as one name" {
  station = "Goldstone Deep Space Complex"
  var browser = Browser.new("{station},TERRA,0,600", "{station},DSS-14\n{station},DSS-24")
  _ = browser.press([enter, right])
  expect browser.shows(["Goldstone …lex/DSS-14 00:00:00"])
  _ = browser.press([right])
  expect browser.shows([
    "Goldston…/DSS-14",
    "Goldston…/DSS-24",
    "From Goldstone Deep S… Complex/DSS-14 Goldstone Deep S…e Complex/DSS-24",
  ])
}

test "the search marks its letters at both ends of a name that's cut" {
  var browser = Browser.new("Goldstone Deep Space DSS-14,TERRA,0,600\nPerth,TERRA,0,600")
  _ = browser.press(["gol deep 14"])
  highlighted = browser.render().runs().flat_map(runs => runs.filter(run => run.style.reverse))
  marked = highlighted.filter(run => run.style.color is :cyan)
  expect browser.selection() == "Goldstone …ce DSS-14 0.6%"
  expect marked.map(run => run.text).join("") == "Gol14"
}

test "a name that just fits is whole, wherever it is" {
  // The screen, what comes before the name, and how many columns it has at 80.
  (screen, before, room) = each(
    (0, "│", 18),
    (0, "╮╭ ", 48),
    (0, "││ ", 17),
    (1, "│", 18),
    (1, "╮╭ ", 48),
    (1, "││ ", 21),
    (2, "│ ", 16),
    (2, "From     ", 66),
    (2, "00:00:00 ", 66),
  )
  for size in [room, room + 1] {
    name = "<{"x".repeat(size - 2)}>"
    var browser = Browser.new("{name},{name},0,1")
    expect browser.press([enter, right.repeat(screen)]).contains(before + name) == (size == room)
  }
}
