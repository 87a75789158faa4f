// Draws a chain as one row of bars, so that its gaps can be seen at a glance. The scale is the
// span that the row stands for, which is one station's period, or takes in several.
import extra/term_ui as ui
import extra/tui { Frame, Style }
import ./chain { Link }
import ./coverage
import ./times { Second, Span, clock_text, minute_text }
import ./widgets { gap_style, idle_style, muted }

const partial_bars = ["▁", "▂", "▃", "▄", "▅", "▆", "▇"]
const tracked_style = Style { color: :green }

// The seconds between an axis's labels. None is more than twice the one before it.
const label_steps = [15, 30, 60, 120, 180, 300, 600, 900, 1800, 3600, 7200, 10_800, 21_600]

// The scale may be longer than the chain, and what the chain doesn't reach is left blank.
pub fn bars(links: [Link], scale: Span) {
  ui.canvas(height: :fixed(1), (edit frame) => draw_bars(edit frame, links, scale))
}

// Labels some round times within the common period under the bars, and points at `time`.
pub fn axis(scale: Span, common_period: Span, time: Second) {
  ui.canvas(height: :fixed(1), (edit frame) => draw_axis(edit frame, scale, common_period, time))
}

fn draw_bars(edit frame: Frame, links: [Link], scale: Span) {
  for column in 0..frame.columns {
    whole = column_span(scale, column, frame.columns)
    start = max(whole.start, links[0].span.start)
    end = min(whole.end, links[links.size - 1].span.end)
    if start >= end { continue }

    span = Span { start, end }
    parts = coverage.parts_within(links, span, link => link.activity is :tracking(_))
    tracked = parts.sum(part => part.length())
    if tracked == 0 and has_idle_time(links, span) {
      frame.put(column, 0, "-", idle_style)
      continue
    }

    style = if tracked == span.length() { tracked_style } else { gap_style }
    frame.put(column, 0, bar(tracked, span.length()), style)
  }
}

fn has_idle_time(links: [Link], span: Span) -> Bool {
  not coverage.parts_within(links, span, link => link.activity is :idle).is_empty()
}

// A bar is full only if it's all tracked, and a dot only if none is, however short the rest is.
fn bar(tracked: Int, length: Int) -> Str {
  if tracked == length { return "█" }
  if tracked == 0 { return "·" }
  partial_bars[proportion(tracked, length, partial_bars.size, :floor)]
}

fn draw_axis(edit frame: Frame, scale: Span, common_period: Span, time: Second) {
  pointer = column_of(scale, time, frame.columns)
  frame.put(pointer, 0, "▲", Style { color: :cyan })

  // A label is left out if it would be cut off, or run into another or the pointer.
  var first_free = 0
  for (mark, label) in labels(common_period) {
    column = column_of(scale, mark, frame.columns)
    end = column + label.size
    if column < first_free or end > frame.columns or column <= pointer < end { continue }
    frame.put(column, 0, label, muted)
    first_free = end + 1
  }
}

// Returns from four to eight times, each with its text.
fn labels(common_period: Span) -> List<(Second, Text)> {
  step = label_steps.last_where(step => step * 4 <= common_period.length())
    else panic("a shift is at least a minute")
  var found = List<(Second, Text)>()
  for mark in common_period.start.round_up(step)..common_period.end by step {
    found.push((mark, if step < 60 { clock_text(mark) } else { minute_text(mark) }))
  }

  found
}

fn column_of(scale: Span, time: Second, columns: Size) -> Int {
  proportion(time - scale.start, scale.length(), columns, :floor)
}

// Returns the seconds that `column_of` puts in this column. A short shift has more columns than
// seconds, and one that gets none carries on with the second before it.
fn column_span(scale: Span, column: Size, columns: Size) -> Span {
  start = scale.start + proportion(column, columns, scale.length(), :ceiling)
  end = scale.start + proportion(column + 1, columns, scale.length(), :ceiling)
  Span { start: min(start, end - 1), end }
}

// Returns the share of `size` that `part` is of `whole`.
fn proportion(part: Int, whole: Int, size: Int, rounding: Round) -> Int {
  size.mul_div(part, whole, rounding) else panic("a part is no larger than its whole")
}
