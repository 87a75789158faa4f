import ./browser { Browser }
import ./helpers { early_shift, gap, idle, link, plan_of, shift_rows }
import ./keys { down, end, enter, left, tab }
import ./plan { Antenna }
import ./times { whole_day }

fn bars_text(rows: Str, columns: Size, scale: Span = whole_day) -> Text {
  plan = plan_of(rows)
  var frame = Frame.new((columns, 1))
  draw_bars(
    edit frame,
    plan.chain_of(Antenna { station: plan.catalog.stations.by_id.id_at(0) }),
    scale,
  )
  frame.text().trim_end()
}

fn axis_text(scale: Span, time: Second, columns: Size, common_period: Span = whole_day) -> Text {
  var frame = Frame.new((columns, 1))
  draw_axis(edit frame, scale, common_period, time)
  frame.text().trim_end()
}

test "a bar's height is the share of its time that's tracked" {
  expect bars_text("G,A,0,21600\nG,B,21600,32400\nG,A,64800,86400", 4) == "█▄·█"
}

test "one second of gap, or of tracking, can be seen" {
  expect bars_text("G,A,0,21599\nG,A,43200,43201", 4) == "▇·▁·"
}

test "a bar only counts the time that its chain reaches, and is blank if that's none" {
  two_days = Span { start: -43_200, end: 129_600 }
  expect bars_text("G,A,0,86400", 8, two_days) == "  ████"
  expect bars_text("G,A,-1,86400", 8, two_days) == " █████"
  expect bars_text("G,A,0,21600\nG,A,86401,86401", 8, two_days) == "  █····"
}

test "a column with some idle time and no tracking is a dash" {
  links = [idle(0, 11), gap(11, 30), link("A", 30, 31), idle(31, 50), link("B", 50, 60)]
  var frame = Frame.new((6, 1))
  draw_bars(edit frame, links, Span { start: 0, end: 60 })
  expect frame.text().trim_end() == "--·▁-█"
}

test "the axis labels the hours that fit, and points at the time" {
  expect axis_text(whole_day, 86_399, 28) == "00:00  06:00  12:00  18:00 ▲"
  expect axis_text(whole_day, 86_399, 12) == "00:00 12:00▲"
  expect axis_text(Span { start: -86_400, end: 86_400 }, -86_400, 16) == "▲       00:00"
}

test "each second is drawn in the column that points at it" (time: Second, width: u8) {
  scale = Span { start: min(time, 0), end: max(time, 86_400) }
  if time == scale.end or width == 0 { return }
  span = column_span(scale, column_of(scale, time, width), width)
  expect span.start <= time < span.end
}

test "the station's screen points at the selected link" {
  var browser = Browser.new()
  _ = browser.press([tab, down, down, down, down])
  expect browser.shows(["▄·······················████████████············", "06:00 ▲ 18:00"])
}

test "a shift is spread over the whole timeline, with its own times beneath" {
  var browser = Browser.new(shift_rows, shift: early_shift)
  expect browser.station_panel().timeline == "███{"·".repeat(44)}█"
  expect browser.shows(["▲ 08:00 10:00 12:00 │"])
  _ = browser.press([enter, tab, end])
  expect browser.shows(["06:00 08:00 10:00 12:00 ▲"])
  _ = browser.press([left])
  expect browser.shows(["13:50:00 06:00 08:00 10:00 12:00 ▲"])
}

test "a shift with fewer seconds than there are columns leaves none blank" {
  var browser = Browser.new("Troll,GEO,-60,86700", shift: "09:30-09:31", size: (130, 24))
  expect browser.press([]).contains("│ {"█".repeat(81)} │")
  expect browser.press([enter, left]).contains(" {"█".repeat(91)} 100.0%")
}

test "a second that has several columns fills them all" {
  var frame = Frame.new((8, 1))
  draw_bars(edit frame, [link("A", 0, 1), gap(1, 2), idle(2, 3)], Span { start: 0, end: 3 })
  expect frame.text().trim_end() == "██···---"
}

test "a shift's labels are round times, with seconds if it's very short" {
  (start, stop, expected) = each(
    (34_200, 34_260, "09:30:00    09:30:15    09:30:30    09:30:45   ▲"),
    (34_200, 34_440, "09:30       09:31       09:32       09:33      ▲"),
    (22_200, 43_800, "      07:00   08:00   09:00   10:00   11:00    ▲"),
  )
  shift = Span { start, end: stop }
  expect axis_text(shift, stop - 1, 48, shift) == expected
}

test "at 80 columns, a shift of any length has at least two labels, wherever the pointer is" (
  start_draw: u16,
  time_draw: u32,
) {
  for minutes in 1..=1440 {
    start = start_draw % (1441 - minutes) * 60
    shift = Span { start, end: start + minutes * 60 }
    axis = axis_text(shift, start + time_draw % shift.length(), 48, shift)
    expect axis.words().filter(word => word.has(':')).size >= 2
  }
}
