// When each satellite is visible from one station.
import ./times { Span }

pub data Window { satellite: Text, span: Span }

pub spec fn covers(window: Window, second: Int) -> Bool {
  window.span.start <= second < window.span.end
}

pub spec fn is_visible(windows: [Window], satellite: Text, second: Int) -> Bool {
  any window in windows { window.satellite == satellite and covers(window, second) }
}

pub spec fn stays_visible(windows: [Window], satellite: Text, start: Int, end: Int) -> Bool {
  every second in start..end { is_visible(windows, satellite, second) }
}

pub spec fn are_within(windows: [Window], day: Span) -> Bool {
  every window in windows {
    day.start <= window.span.start and window.span.end <= day.end
  }
}

pub spec fn have_same_visibility(a: [Window], b: [Window]) -> Bool {
  every satellite: Text, second: Int {
    is_visible(a, satellite, second) == is_visible(b, satellite, second)
  }
}

// The windows are in order of their start, and each ends when its satellite really sets.
pub spec fn are_merged(windows: [Window]) -> Bool {
  every i in 0..windows.size, j in i..windows.size {
    windows[i].span.start <= windows[j].span.start
  }
    and every window in windows {
      window.span.start < window.span.end
        and not is_visible(windows, window.satellite, window.span.end)
    }
}

// Joins a satellite's windows where they overlap or touch, drops those that have no length, and
// sorts the rest.
pub fn merge(windows: [Window]) -> List<Window> {
  claim are_merged(result) and have_same_visibility(result, windows)
  claim every day: Span {
    if are_within(windows, day) { are_within(result, day) }
  }

  var sorted = windows.filter(window => window.span.start < window.span.end)
  sorted.sort_by_int(window => window.span.start)

  // `latest` has the position of each satellite's last window in `merged`.
  var merged = List<Window>(), latest = Map<Text, Size>()
  for done, window in sorted {
    invariant have_same_visibility(merged, sorted[..done])
    invariant every earlier in merged { earlier.span.start < earlier.span.end }
    invariant every i in 0..merged.size, j in done..sorted.size {
      merged[i].span.start <= sorted[j].span.start
    }

    invariant every i in 0..merged.size, j in i..merged.size {
      merged[i].span.start <= merged[j].span.start
    }

    invariant every satellite, at in latest {
      at < merged.size and merged[at].satellite == satellite
    }

    invariant every i in 0..merged.size { latest.get(merged[i].satellite) is some(at) and i <= at }
    invariant every i in 0..merged.size, j in i + 1..merged.size {
      if merged[i].satellite == merged[j].satellite { merged[i].span.end < merged[j].span.start }
    }

    if latest.get(window.satellite) is some(at) and window.span.start <= merged[at].span.end {
      merged[at].span.end = max(merged[at].span.end, window.span.end)
    } else {
      latest[window.satellite] = merged.size
      merged.push(window)
    }
  }

  merged
}
