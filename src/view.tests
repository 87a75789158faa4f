import ./browser { Browser }
import ./helpers { busy_rows, early_shift, plan_of, sample_rows, shift_rows, two_antennas }
import ./keys { backspace, ctrl_n, ctrl_q, delete, down, end, enter, escape, left, right, tab }
import ./model { Model, ShiftDraw }
import ./pass_file
import ./times { Span, earliest_time }

const readme: [u8] = embed "../README.md"
const example_passes: [u8] = embed "../examples/passes.csv"

type Step = press(u8) | listed_event(u8) | resize(u8, u8)

const some_keys = [
  enter,
  enter,
  tab,
  down,
  end,
  left,
  right,
  delete,
  escape,
  "1",
  "É",
  backspace,
  ctrl_n,
]

test "the README's example is what the screen shows" {
  var browser = Browser.open(Plan.new(pass_file.parse(example_passes)))
  shown = browser.press(["kir"]).lines().first_items(11).map(line => "    {line.trim_end()}\n")
  expect readme.contains("\n\n{shown.join("")}\n")
}

test "q is typed like any letter, and Ctrl-Q quits" {
  var browser = Browser.new()
  expect browser.press(["q"]).contains("Nothing matches.") and not browser.session.has_quit()
  _ = browser.press([ctrl_q])
  expect browser.session.has_quit()
}

test "a file with no passes opens, on every screen" {
  var browser = Browser.new("")
  expect browser.press([enter, tab, down, escape]).contains("Stations 0/0")
  expect browser.press([right, enter, tab, down, escape]).contains("Satellites 0/0")
  expect browser.press([right, enter, delete]).contains("No stations yet.")
}

test "with a list that has only its header, every screen is as it is with no list" {
  plan = plan_of(busy_rows, "")
  var plain = Browser.open(Plan.new(plan.catalog)), listed = Browser.open(plan)
  for keys in [enter, ctrl_n, down, enter, tab, enter, right, down, tab, down, enter] {
    expect listed.press([keys]) == plain.press([keys])
  }
}

test "the top line has the shift on every screen, even if there's no room for its hints" {
  var browser = Browser.new(each(shift_rows, ""), shift: early_shift, size: (each(80, 50), 24))
  for keys in ["", right, right, right + enter + left] {
    _ = browser.press([keys])
    expect browser.top_line().contains(" 06:00-14:00 ")
  }
}

test "no keys, clicks or sizes lose the operator's place" (
  passes: List<(u8, Span)>,
  counts: [u8; 3],
  steps: List<Step>,
  shift_draw: ShiftDraw,
) {
  rows = passes.map(((n, span)) => "Gé{n % 3},S{n % 4},{span.start},{span.end}")
  antennas = Set.of(passes.map(((n, _)) => n % 3))
    .keys()
    .flat_map(n => { List.filled_by(counts[n] % 9, at => "Gé{n},A{at}") })

  shift = each("", Model.new([], shift: shift_draw).shift_text())
  var browser = Browser.new(rows.join("\n"), antennas.join("\n"), shift)
  _ = browser.render()
  for step in steps.first_items(40) {
    match step {
      :press(choice) => browser.session.send_keys(some_keys[choice % some_keys.size])
      :listed_event(choice) => {
        events = browser.session.active_events()
        browser.session.send_event(events[choice % events.size])
      }
      :resize(columns, lines) => browser.session.resize((columns % 130, lines % 40))
    }

    _ = browser.render()
    periods = browser.plan.catalog.passes.map(pass => browser.plan.at(pass.station).period())
    time = browser.app.time
    expect time == earliest_time or periods.any(period => period.start <= time < period.end)
    if browser.app.antenna is some(antenna) { expect browser.plan.has(antenna) }
  }
}

test "every screen can be drawn in a tiny terminal" {
  size = (each(0, 1, 5, 12, 30), each(0, 1, 3, 8))
  var browser = Browser.new(sample_rows, each("", two_antennas), each("", "00:10-00:11"), size)
  for keys in [enter, tab, ctrl_n, down, enter, enter, left, tab, down, delete] {
    expect browser.press([keys]) succeeds
  }
}
