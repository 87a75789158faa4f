// How names are joined, sorted and cut on the screens.
import unicode
import extra/tui
import ./browser { Browser }
import ./helpers { busy_rows }
import ./keys { down, enter, left, right }

// Some take two columns, some are made of several characters, and the last is drawn as a ?.
const name_letters = ["a", "b", "é", "東", "q\u{301}", "🇸🇪", "\x07"]

type NameDraw = List<u8> where it.size <= 12
type Columns = Int where 60 <= it <= 130

fn letters_of(draw: NameDraw) -> Text {
  draw.map(letter => name_letters[letter % name_letters.size]).join("")
}

fn is_whole_or_cut_in_middle(shown: Str, name: Str) -> Bool {
  letters = unicode.graphemes(name.replace("\x07", "?")).map(letter => "{letter}")
  (head, some(tail)) = shown.cut_text("…") else return shown == letters.join("")
  counts = List.filled_by(letters.size, count => count)
  counts.any(count => letters.first_items(count).join("") == head)
    and counts.any(count => letters.last_items(count).join("") == tail)
    and (tui.display_width(head) - tui.display_width(tail)).abs() <= 2
}

test "names with combining accents are the same station and satellite as with composed letters" {
  var browser = Browser.new("""
    C\u{f3}rdoba,G\u{d6}KT\u{dc}RK,0,600
    Co\u{301}rdoba,GO\u{308}KTU\u{308}RK,600,1200
    C\u{f3}rdoba,AQUA,0,900
    """)
  expect browser.shows(["Stations 1/1"]) and browser.app.satellites.size() == 2
  panel = browser.station_panel()
  expect panel.name == "C\u{f3}rdoba" and panel.tracking == "1.3% tracked, 0 handovers"
  expect panel.links
    == ["G\u{d6}KT\u{dc}RK 00:00:00 00:20:00 20m 00s", "── gap ── 00:20:00 24:00:00 23h 40m 00s"]
}

test "a name sorts by its composed form, in the list and in a tie" {
  var browser = Browser.new("A\u{30a}land,Z,0,60\nZug,E\u{301}ole,0,60\nZug,Fermi,0,60")
  expect browser.search_panel().matches == ["Zug ~0.0%", "\u{c5}land ~0.0%"]
  expect browser.shows(["Fermi 00:00:00 00:01:00"])
}

test "a name can't send the terminal a command" {
  var browser = Browser.new("Ki\x1b[2Jruna,\"AQ\x07\rUA\",0,60")
  for keys in [enter, right, right] {
    screen = browser.press([keys])
    expect screen.contains("Ki?[2Jruna") and not screen.has('\x1b') and not screen.has('\x07')
  }
}

test "a name that just fits is whole, wherever it is" {
  // The screen, what comes before the name, and how many columns it has at 80.
  (screen, before, room) = each(
    (0, "│", 18),
    (0, "╮╭ ", 48),
    (0, "││ ", 17),
    (1, "│", 18),
    (1, "╮╭ ", 48),
    (1, "││ ", 21),
    (2, "│ ", 16),
    (2, "From     ", 66),
    (2, "00:00:00 ", 66),
  )
  for size in [room, room + 1] {
    name = "<{"x".repeat(size - 2)}>"
    var browser = Browser.new("{name},{name},0,1")
    expect browser.press([enter, right.repeat(screen)]).contains(before + name) == (size == room)
  }
}

// The brackets show where each name is on the screen.
test "on every screen, a name is whole or has lost just its middle" (
  draws: [NameDraw; 3],
  repeats: u8,
  columns: Columns,
) {
  names = List.filled_by(3, at => "<{letters_of(draws[at]).repeat(repeats % 12 + 1)}{at}>")
  var browser =
    Browser.new("{names[0]},{names[2]},0,60\n{names[1]},{names[2]},0,60", size: (columns, 16))

  // Each screen has this many names in its lists, titles, headings and cells.
  for (keys, count) in [(enter + down + enter, 4), ("{right}", 4), ("{right}", 6)] {
    starts = browser.press([keys]).split('<').list().map(piece => "<{piece}")[1..]
    expect starts.size == count
    for start in starts {
      shown = start.cut('>').0 + ">"
      expect names.any(name => is_whole_or_cut_in_middle(shown, name))
    }
  }
}

test "a station and its antenna lose their middle as one name" {
  station = "Goldstone Deep Space Complex"
  var browser = Browser.new("{station},TERRA,0,600", "{station},DSS-14\n{station},DSS-24")
  _ = browser.press([enter, right])
  expect browser.shows(["Goldstone …lex/DSS-14 00:00:00"])
  _ = browser.press([right])
  expect browser.shows([
    "Goldston…/DSS-14",
    "Goldston…/DSS-24",
    "From Goldstone Deep S… Complex/DSS-14 Goldstone Deep S…e Complex/DSS-24",
  ])
}

test "an antenna's long name loses its middle, and keeps some room on a narrow screen" {
  (columns, line) = each(
    (80, "Deep S…DSS-14 (1 of 1): 2.0% tracked, 1 handover"),
    (60, "Deep…-14 (1 of 1): 2.0% tracked, 1…"),
  )
  var browser = Browser.new(busy_rows, "Kiruna,Deep Space Station DSS-14", size: (columns, 24))
  expect browser.station_panel().antenna == line
}

test "antennas whose names differ only at the end can be told apart" {
  numbers = [14, 24, 25, 26]
  var browser = Browser.new(numbers.map(n => "Goldstone Deep Space DSS-{n},TERRA,0,600").join("\n"))
  _ = browser.press([(enter + down).repeat(4)])
  expect browser.search_panel().matches == numbers.map(n => "Goldstone…e DSS-{n} ● ~0.6%")

  _ = browser.press([left])
  for at, n in numbers {
    expect browser.compared_timelines()[at].starts_with("Goldston… DSS-{n} ")
  }

  expect browser.switch_panel().headings
    == "From Goldsto… DSS-14 Goldston… DSS-24 Goldston… DSS-25 Goldston… DSS-26"
}

test "the search marks its letters at both ends of a name that's cut" {
  var browser = Browser.new("Goldstone Deep Space DSS-14,TERRA,0,600\nPerth,TERRA,0,600")
  _ = browser.press(["gol deep 14"])
  highlighted = browser.render().runs().flat_map(runs => runs.filter(run => run.style.reverse))
  marked = highlighted.filter(run => run.style.color is :cyan)
  expect browser.selection() == "Goldstone …ce DSS-14 0.6%"
  expect marked.map(run => run.text).join("") == "Gol14"
}
