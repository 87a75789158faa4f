// When each satellite is visible from one station.
import ./times { Span }

pub data Window { satellite: Text, span: Span }

// Joins a satellite's windows where they overlap or touch, so that each one ends when its satellite
// really sets. It drops those that have no length, and sorts the rest by their start.
pub fn merge(windows: [Window]) -> List<Window> {
  var sorted = windows.filter(window => window.span.start < window.span.end)
  sorted.sort_by_int(window => window.span.start)

  // `latest` has the position of each satellite's last window in `merged`.
  var merged = List<Window>(), latest = Map<Text, Size>()
  for window in sorted {
    if latest.get(window.satellite) is some(at) and window.span.start <= merged[at].span.end {
      merged[at].span.end = max(merged[at].span.end, window.span.end)
    } else {
      latest[window.satellite] = merged.size
      merged.push(window)
    }
  }

  merged
}
