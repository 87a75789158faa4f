// Which of a station's antennas tracks a pass, if any does.
import ./chain { Link, are_chains_for, tracks_at }
import ./coverage
import ./cutting { are_cuts_of }
import ./shift { Shift }
import ./times { Second, Span, whole_day }
import ./visibility { Window, covers }

// A link has the window's satellite in at least one of the window's seconds.
pub spec fn tracks_some_of(links: [Link], window: Window) -> Bool {
  any link in links {
    link.tracks(window.satellite)
      and max(link.span.start, window.span.start) < min(link.span.end, window.span.end)
  }
}

pub spec fn is_missed(window: Window, chains: [List<Link>]) -> Bool {
  window.span.start < window.span.end
    and every links in chains { not tracks_some_of(links, window) }
}

// The window has a second before 24:00, and the last of those is in the shift.
spec fn has_last_second(shift: Shift, window: Window) -> Bool {
  last = min(window.span.end, 86_400) - 1
  window.span.start <= last and shift.span.start <= last < shift.span.end
}

pub spec fn missed_in(windows: [Window], chains: [List<Link>], shift: Shift?) -> Int {
  windows.count(window => {
    is_missed(window, chains) and if shift is some(given) { has_last_second(given, window) }
  })
}

pub proof fn missed_add_up(windows: [Window], chains: [List<Link>], early: Shift, late: Shift) {
  require early.span.end == late.span.start
  claim missed_in(windows, chains, early) + missed_in(windows, chains, late)
    == missed_in(windows, chains, Shift { span: early.span.stretched_to(late.span) })
}

// The chains were planned from these windows as `whole`, and then cut to the period.
spec fn are_planned(
  chains: [List<Link>],
  period: Span,
  whole: [List<Link>],
  windows: [Window],
  day: Span,
) -> Bool {
  are_chains_for(whole, windows, day)
    and are_cuts_of(chains, whole, period)
    and day.start <= period.start
    and period.end <= day.end
}

// Returns the position of the only antenna that tracks any of the window. The chains cover the
// period, which may be all of their day.
pub fn tracker_of(window: Window, chains: [List<Link>], period: Span) -> Size? {
  claim if result is some(antenna) { antenna < chains.size }
  claim every whole: List<List<Link>>, windows: List<Window>, day: Span {
    if are_planned(chains, period, whole, windows, day) and is_in_view(window, windows) {
      every antenna, links in chains { (result == antenna) == tracks_some_of(links, window) }
    }
  } by {
    cut_keeps_last_second(window, chains, period, whole, windows, day)
  }

  part = try window.span.overlap(period)
  chains.find_where(links => is_tracking(links, window.satellite, part.end - 1))
}

spec fn is_in_view(window: Window, windows: [Window]) -> Bool {
  visibility.stays_visible(windows, window.satellite, window.span.start, window.span.end)
}

fn is_tracking(links: [Link], satellite: Text, second: Second) -> Bool {
  claim every span: Span {
    if chain.fills(links, span.start, span.end) and span.start <= second < span.end {
      result == tracks_at(links, satellite, second)
    }
  } by {
    coverage.filled_is_ordered(links, span)
  }

  links[coverage.position_at(links, second)].tracks(satellite)
}

// An antenna tracks some of the window just if it has the last second, which at most one does.
spec fn goes_by_last_second(window: Window, chains: [List<Link>]) -> Bool {
  last = window.span.end - 1
  every links in chains {
    tracks_some_of(links, window) == tracks_at(links, window.satellite, last)
  }
    and every a in 0..chains.size, b in a + 1..chains.size {
      not (tracks_at(chains[a], window.satellite, last)
        and tracks_at(chains[b], window.satellite, last))
    }
}

// An antenna keeps a satellite until that sets. So if it tracks any of a window, it has the last
// second, which no other antenna does.
proof fn last_second_tells(window: Window, whole: [List<Link>], windows: [Window], day: Span) {
  require are_chains_for(whole, windows, day) and is_in_view(window, windows)
  require day.start <= window.span.start < window.span.end <= day.end
  claim goes_by_last_second(window, whole)

  prove every antenna, links in whole {
    every link in links {
      if link.tracks(window.satellite) { not covers(window, link.span.end) }
    }
  } by {
    prove chain.follows_rules(link, whole, antenna, windows)
  }
}

// The same goes for the chains and the window once they're cut to the period.
proof fn cut_keeps_last_second(
  window: Window,
  chains: [List<Link>],
  period: Span,
  whole: [List<Link>],
  windows: [Window],
  day: Span,
) {
  require are_planned(chains, period, whole, windows, day) and is_in_view(window, windows)
  claim if window.span.overlap(period) is some(span) {
    goes_by_last_second(Window { ..window, span }, chains)
  }

  span = window.span.overlap(period) else return
  part = Window { ..window, span }
  last = span.end - 1
  last_second_tells(part, whole, windows, day)
  prove every at, links in chains {
    tracks_at(links, part.satellite, last) == tracks_at(whole[at], part.satellite, last)
  } by {
    cutting.cut_keeps_tracking(links, whole[at], day, period, last)
  }

  prove every at, links in chains {
    if tracks_some_of(links, part) { tracks_some_of(whole[at], part) }
  }
}

// This needs the whole chains, since a pass may be tracked outside the shift.
pub fn count_missed(windows: [Window], whole: [List<Link>], day: Span, shift: Shift?) -> Size {
  proved require are_chains_for(whole, windows, day) and visibility.are_within(windows, day)
  claim result == missed_in(windows, whole, shift)

  proof cutting.chains_are_own_cuts(whole, day)
  windows.count(
    window => counts_if_missed(window.span, shift) and tracker_of(window, whole, day) is none
  )
}

// Returns whether a pass that no antenna tracks is one of the missed passes that are shown. No
// shift goes beyond either midnight, so it's the part between them that has to end in the shift.
fn counts_if_missed(span: Span, shift: Shift?) -> Bool {
  period = shift?.span else return span.length() > 0
  span.overlap(whole_day) is some(part) and period.start < part.end <= period.end
}
