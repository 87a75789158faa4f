// Which of a station's antennas tracks a pass, if any does.
import ./chain { Link, are_chains_for, tracks_at }
import ./coverage
import ./cutting { are_cuts_of }
import ./shift { Shift }
import ./times { Second, Span, whole_day }
import ./visibility { Window, covers }

// A link has the pass's satellite in at least one of the pass's seconds.
pub spec fn tracks_some_of(links: [Link], pass: Window) -> Bool {
  any link in links {
    link.tracks(pass.satellite)
      and max(link.span.start, pass.span.start) < min(link.span.end, pass.span.end)
  }
}

pub spec fn is_missed(pass: Window, chains: [List<Link>]) -> Bool {
  pass.span.start < pass.span.end and every links in chains { not tracks_some_of(links, pass) }
}

// The pass has a second before 24:00, and the last of those is in the shift.
spec fn has_last_second(shift: Shift, pass: Window) -> Bool {
  last = min(pass.span.end, 86_400) - 1
  pass.span.start <= last and shift.span.start <= last < shift.span.end
}

pub spec fn missed_in(passes: [Window], chains: [List<Link>], shift: Shift?) -> Int {
  passes.count(pass => {
    is_missed(pass, chains) and if shift is some(hours) { has_last_second(hours, pass) }
  })
}

pub proof fn missed_add_up(passes: [Window], chains: [List<Link>], early: Shift, late: Shift) {
  require early.span.end == late.span.start
  claim missed_in(passes, chains, early) + missed_in(passes, chains, late)
    == missed_in(passes, chains, Shift { span: early.span.stretched_to(late.span) })
}

// The pass may be a part of one of the passes.
spec fn is_planned(pass: Window, chains: [List<Link>], passes: [Window], day: Span) -> Bool {
  are_chains_for(chains, passes, day)
    and visibility.stays_visible(passes, pass.satellite, pass.span.start, pass.span.end)
    and day.start <= pass.span.start
    and pass.span.end <= day.end
}

// An antenna tracks some of the pass just if it has the last second, which at most one does.
pub spec fn goes_by_last_second(pass: Window, chains: [List<Link>]) -> Bool {
  last = pass.span.end - 1
  every links in chains {
    tracks_some_of(links, pass)
      == (pass.span.start <= last and tracks_at(links, pass.satellite, last))
  }
    and every a in 0..chains.size, b in a + 1..chains.size {
      not (tracks_at(chains[a], pass.satellite, last)
        and tracks_at(chains[b], pass.satellite, last))
    }
}

// Returns the position of the only antenna that tracks any of the pass.
pub fn tracker_of(pass: Window, chains: [List<Link>]) -> Size? {
  claim if result is some(antenna) { antenna < chains.size }
  claim every passes: List<Window>, day: Span {
    if is_planned(pass, chains, passes, day) {
      every antenna, links in chains { (result == antenna) == tracks_some_of(links, pass) }
    }
  } by {
    last_second_tells(pass, chains, passes, day)
  }

  // It's also right for chains that have been cut, if the pass has been cut with them.
  claim every span: Span {
    if goes_by_last_second(pass, chains)
        and span.start <= pass.span.start
        and pass.span.end <= span.end
        and every links in chains { chain.fills(links, span.start, span.end) } {
      every antenna, links in chains { (result == antenna) == tracks_some_of(links, pass) }
    }
  }

  if pass.span.length() == 0 { return none }
  chains.find_where(links => is_tracking(links, pass.satellite, pass.span.end - 1))
}

fn is_tracking(links: [Link], satellite: Text, second: Second) -> Bool {
  claim every day: Span {
    if chain.fills(links, day.start, day.end) and day.start <= second < day.end {
      result == tracks_at(links, satellite, second)
    }
  } by {
    coverage.filled_is_ordered(links, day)
  }

  links[coverage.link_at(links, second)].tracks(satellite)
}

// An antenna keeps a satellite until that sets. So if it tracks any of a pass, it has the last
// second, which no other antenna does.
proof fn last_second_tells(pass: Window, chains: [List<Link>], passes: [Window], day: Span) {
  require is_planned(pass, chains, passes, day)
  claim goes_by_last_second(pass, chains)

  prove every antenna, links in chains {
    every link in links {
      if link.tracks(pass.satellite) { not covers(pass, link.span.end) }
    }
  } by {
    prove chain.follows_rules(link, chains, antenna, passes)
  }
}

pub proof fn last_second_tells_when_cut(
  pass: Window,
  cuts: [List<Link>],
  span: Span,
  chains: [List<Link>],
  passes: [Window],
  day: Span,
) {
  require is_planned(pass, chains, passes, day) and are_cuts_of(cuts, chains, span)
  require day.start <= span.start <= pass.span.start < pass.span.end <= span.end <= day.end
  claim goes_by_last_second(pass, cuts)

  last = pass.span.end - 1
  last_second_tells(pass, chains, passes, day)
  prove every at, parts in cuts {
    tracks_at(parts, pass.satellite, last) == tracks_at(chains[at], pass.satellite, last)
  } by {
    cutting.cut_keeps_tracking(parts, chains[at], day, span, last)
  }

  prove every at, parts in cuts {
    if tracks_some_of(parts, pass) { tracks_some_of(chains[at], pass) }
  }
}

pub fn count_missed(passes: [Window], chains: [List<Link>], shift: Shift?) -> Size {
  claim every day: Span {
    if are_chains_for(chains, passes, day) and visibility.are_within(passes, day) {
      result == missed_in(passes, chains, shift)
    }
  }

  passes.count(pass => can_count(pass.span, shift) and tracker_of(pass, chains) is none)
}

// No shift goes beyond either midnight, so it's the part between them that has to end in the shift.
fn can_count(pass: Span, shift: Shift?) -> Bool {
  hours = shift?.span else return pass.length() > 0
  pass.overlap(whole_day) is some(part) and hours.start < part.end <= hours.end
}
