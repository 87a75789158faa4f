// Which of a station's antennas tracks a pass, if any does.
import ./chain { Link, are_chains_for, tracks_at }
import ./coverage
import ./cutting { are_cuts_of }
import ./shift { Shift }
import ./times { Second, Span, whole_day }
import ./visibility { Window, covers }

// A link has the window's satellite in at least one of the window's seconds.
pub spec fn tracks_some_of(links: [Link], window: Window) -> Bool {
  any link in links {
    link.tracks(window.satellite)
      and max(link.span.start, window.span.start) < min(link.span.end, window.span.end)
  }
}

pub spec fn is_missed(window: Window, chains: [List<Link>]) -> Bool {
  window.span.start < window.span.end
    and every links in chains { not tracks_some_of(links, window) }
}

// The window has a second before 24:00, and the last of those is in the shift.
spec fn has_last_second(shift: Shift, window: Window) -> Bool {
  last = min(window.span.end, 86_400) - 1
  window.span.start <= last and shift.span.start <= last < shift.span.end
}

pub spec fn missed_in(windows: [Window], chains: [List<Link>], shift: Shift?) -> Int {
  windows.count(window => {
    is_missed(window, chains) and if shift is some(given) { has_last_second(given, window) }
  })
}

pub proof fn missed_add_up(windows: [Window], chains: [List<Link>], early: Shift, late: Shift) {
  require early.span.end == late.span.start
  claim missed_in(windows, chains, early) + missed_in(windows, chains, late)
    == missed_in(windows, chains, Shift { span: early.span.stretched_to(late.span) })
}

// The window may be a part of one of the windows.
spec fn is_planned(window: Window, chains: [List<Link>], windows: [Window], day: Span) -> Bool {
  are_chains_for(chains, windows, day)
    and visibility.stays_visible(windows, window.satellite, window.span.start, window.span.end)
    and day.start <= window.span.start
    and window.span.end <= day.end
}

// An antenna tracks some of the window just if it has the last second, which at most one does.
pub spec fn goes_by_last_second(window: Window, chains: [List<Link>]) -> Bool {
  last = window.span.end - 1
  every links in chains {
    tracks_some_of(links, window)
      == (window.span.start <= last and tracks_at(links, window.satellite, last))
  }
    and every a in 0..chains.size, b in a + 1..chains.size {
      not (tracks_at(chains[a], window.satellite, last)
        and tracks_at(chains[b], window.satellite, last))
    }
}

// Returns the position of the only antenna that tracks any of the window.
pub fn tracker_of(window: Window, chains: [List<Link>]) -> Size? {
  claim if result is some(antenna) { antenna < chains.size }
  claim every windows: List<Window>, day: Span {
    if is_planned(window, chains, windows, day) {
      every antenna, links in chains { (result == antenna) == tracks_some_of(links, window) }
    }
  } by {
    last_second_tells(window, chains, windows, day)
  }

  // It's also right for chains that have been cut, if the window has been cut with them.
  claim every period: Span {
    if goes_by_last_second(window, chains)
        and period.start <= window.span.start
        and window.span.end <= period.end
        and every links in chains { chain.fills(links, period.start, period.end) } {
      every antenna, links in chains { (result == antenna) == tracks_some_of(links, window) }
    }
  }

  if window.span.length() == 0 { return none }
  chains.find_where(links => is_tracking(links, window.satellite, window.span.end - 1))
}

fn is_tracking(links: [Link], satellite: Text, second: Second) -> Bool {
  claim every span: Span {
    if chain.fills(links, span.start, span.end) and span.start <= second < span.end {
      result == tracks_at(links, satellite, second)
    }
  } by {
    coverage.filled_is_ordered(links, span)
  }

  links[coverage.position_at(links, second)].tracks(satellite)
}

// An antenna keeps a satellite until that sets. So if it tracks any of a window, it has the last
// second, which no other antenna does.
proof fn last_second_tells(window: Window, chains: [List<Link>], windows: [Window], day: Span) {
  require is_planned(window, chains, windows, day)
  claim goes_by_last_second(window, chains)

  prove every antenna, links in chains {
    every link in links {
      if link.tracks(window.satellite) { not covers(window, link.span.end) }
    }
  } by {
    prove chain.follows_rules(link, chains, antenna, windows)
  }
}

pub proof fn last_second_tells_when_cut(
  window: Window,
  cuts: [List<Link>],
  period: Span,
  chains: [List<Link>],
  windows: [Window],
  day: Span,
) {
  require is_planned(window, chains, windows, day) and are_cuts_of(cuts, chains, period)
  require day.start <= period.start <= window.span.start < window.span.end <= period.end <= day.end
  claim goes_by_last_second(window, cuts)

  last = window.span.end - 1
  last_second_tells(window, chains, windows, day)
  prove every at, parts in cuts {
    tracks_at(parts, window.satellite, last) == tracks_at(chains[at], window.satellite, last)
  } by {
    cutting.cut_keeps_tracking(parts, chains[at], day, period, last)
  }

  prove every at, parts in cuts {
    if tracks_some_of(parts, window) { tracks_some_of(chains[at], window) }
  }
}

pub fn count_missed(windows: [Window], chains: [List<Link>], shift: Shift?) -> Size {
  claim every day: Span {
    if are_chains_for(chains, windows, day) and visibility.are_within(windows, day) {
      result == missed_in(windows, chains, shift)
    }
  }

  windows.count(window => can_count(window.span, shift) and tracker_of(window, chains) is none)
}

// No shift goes beyond either midnight, so it's the part between them that has to end in the shift.
fn can_count(span: Span, shift: Shift?) -> Bool {
  period = shift?.span else return span.length() > 0
  span.overlap(whole_day) is some(part) and period.start < part.end <= period.end
}
