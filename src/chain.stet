// A station's handover chain: which satellite its antenna tracks at each moment of the day.
import ./times { Span }
import ./visibility { Window }

// One satellite that's tracked, or a gap if `satellite` is none.
pub data Link { satellite: Text?, span: Span }

// Returns the chain for one station's windows, which may be in any order.
pub fn build(windows: [Window], day: Span) -> List<Link> {
  require windows.all(window => day.start <= window.span.start and window.span.end <= day.end)

  merged = visibility.merge(windows)
  var links = List<Link>(), now = day.start, risen = 0
  while now < day.end {
    // A window that had risen by the previous switch has set by now, or it would have been chosen
    // then. So only those that have risen since can be visible.
    var best: Size? = none
    while risen < merged.size and merged[risen].span.start <= now {
      if best is not some(at) or is_better(merged[risen], merged[at]) { best = risen }
      risen += 1
    }

    link = if best is some(at) and merged[at].span.end > now {
      Link { satellite: merged[at].satellite, span: Span { start: now, end: merged[at].span.end } }
    } else {
      next_rise = if risen < merged.size { merged[risen].span.start } else { day.end }
      Link { satellite: none, span: Span { start: now, end: next_rise } }
    }

    now = link.span.end
    links.push(link)
  }

  links
}

fn is_better(window: Window, other: Window) -> Bool {
  window.span.end > other.span.end
    or (window.span.end == other.span.end and window.satellite < other.satellite)
}
