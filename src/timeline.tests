import ./helpers { Browser, down, gap, idle, link, plan_of, tab }
import ./plan { Antenna }
import ./times { whole_day }

fn bars_text(rows: Str, columns: Size, day: Span = whole_day) -> Text {
  plan = plan_of(rows)
  var frame = Frame.new((columns, 1))
  draw_bars(
    edit frame,
    plan.chain_of(Antenna { station: plan.catalog.stations.by_id.id_at(0) }),
    day,
  )
  frame.text().trim_end()
}

fn axis_text(day: Span, time: Second, columns: Size) -> Text {
  var frame = Frame.new((columns, 1))
  draw_axis(edit frame, day, time)
  frame.text().trim_end()
}

test "a bar's height is the share of its time that's tracked" {
  expect bars_text("G,A,0,21600\nG,B,21600,32400\nG,A,64800,86400", 4) == "█▄·█"
}

test "one second of gap, or of tracking, can be seen" {
  expect bars_text("G,A,0,21599\nG,A,43200,43201", 4) == "▇·▁·"
}

test "a bar only counts the time that its chain reaches, and is blank if that's none" {
  two_days = Span { start: -43_200, end: 129_600 }
  expect bars_text("G,A,0,86400", 8, two_days) == "  ████"
  expect bars_text("G,A,-1,86400", 8, two_days) == " █████"
  expect bars_text("G,A,0,21600\nG,A,86401,86401", 8, two_days) == "  █····"
}

test "a column with some idle time and no tracking is a dash" {
  links = [idle(0, 11), gap(11, 30), link("A", 30, 31), idle(31, 50), link("B", 50, 60)]
  var frame = Frame.new((6, 1))
  draw_bars(edit frame, links, Span { start: 0, end: 60 })
  expect frame.text().trim_end() == "--·▁-█"
}

test "the axis labels the hours that fit, and points at the time" {
  expect axis_text(whole_day, 86_399, 28) == "00:00  06:00  12:00  18:00 ▲"
  expect axis_text(whole_day, 86_399, 12) == "00:00 12:00▲"
  expect axis_text(Span { start: -86_400, end: 86_400 }, -86_400, 16) == "▲       00:00"
}

test "each second is drawn in the column that points at it" (time: Second, width: u8) {
  day = Span { start: min(time, 0), end: max(time, 86_400) }
  if time == day.end or width == 0 { return }
  span = column_span(day, column_of(day, time, width), width)
  expect span.start <= time < span.end
}

test "the station's screen points at the selected link" {
  var browser = Browser.new()
  _ = browser.press([tab, down, down, down, down])
  expect browser.shows(["▄·······················████████████············", "06:00 ▲ 18:00"])
}
