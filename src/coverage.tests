import ./helpers { gap, idle, link }
import ./times { whole_day }

fn sample() -> List<Link> {
  [link("A", 0, 10), gap(10, 40), link("B", 40, 50), link("A", 50, 95), gap(95, 100)]
}

fn summary_of(links: [Link]) -> Summary { summarize(links, whole_day) }

test "a summary counts handovers and gaps apart" {
  summary = summary_of(sample())
  expect summary
    == Summary { tracked_seconds: 65, gap_seconds: 35, handovers: 1, gaps: 2, longest_gap: 30 }
  expect summary.percent_text() == "65.0%"
}

test "idle time isn't tracked or a gap, and going into or out of it isn't a handover" {
  summary = summary_of([link("A", 0, 10), idle(10, 60), link("B", 60, 70), gap(70, 100)])
  expect summary
    == Summary { tracked_seconds: 20, idle_seconds: 50, gap_seconds: 30, gaps: 1, longest_gap: 30 }
  expect summary.percent_text() == "20.0%"
}

test "a summary counts only the seconds, and the gaps, that are in its period" {
  expect summarize(sample(), Span { start: 30, end: 95 })
    == Summary { tracked_seconds: 55, gap_seconds: 10, handovers: 1, gaps: 1, longest_gap: 10 }
}

test "a handover is in the period that has the new link's first second" {
  (period, count) = each(((0, 50), 0), ((0, 51), 1), ((50, 51), 1), ((51, 100), 0), ((40, 50), 0))
  expect summarize(sample(), Span { start: period.0, end: period.1 }).handovers == count
}

test "a day with a gap of one second isn't 100%" {
  expect summary_of([link("A", 0, 86_399), gap(86_399, 86_400)]).percent_text() == "99.9%"
  expect summary_of([link("A", 0, 86_400)]).percent_text() == "100.0%"
}

test "the second of a switch belongs to the later link" {
  (time, position) = each((0, 0), (9, 0), (10, 1), (49, 2), (50, 3), (99, 4))
  expect position_at(sample(), time) == position
}

test "the seconds within a span match a count of each one" (a: u8, b: u8) {
  span = Span { start: min(a % 101, b % 101), end: max(a % 101, b % 101) }
  var tracked = 0
  for second in span.start..span.end {
    if second < 10 or 40 <= second < 95 { tracked += 1 }
  }

  parts = parts_within(sample(), span, link => link.activity is :tracking(_))
  expect parts.sum(part => part.length()) == tracked
}
