// A station's day, which is the span that its chains are planned for.
import ./times { Span, whole_day }
import ./visibility { Window }

// The day is a whole one that has every pass within it, and is no longer than that takes.
pub spec fn is_day_for(day: Span, windows: [Window]) -> Bool {
  day.start <= 0
    and day.end >= 86_400
    and every window in windows {
      day.start <= window.span.start and window.span.end <= day.end
    }
    and (day.start == 0 or any window in windows { window.span.start == day.start })
    and (day.end == 86_400 or any window in windows { window.span.end == day.end })
}

// Returns midnight to midnight, stretched to take in any pass that crosses either.
pub fn day_for(windows: [Window]) -> Span {
  claim is_day_for(result, windows)

  var day = whole_day
  for window in windows { day = day.stretched_to(window.span) }
  day
}
