// Which of a station's antennas tracks a pass, if any does.
import ./chain { Link, are_chains_for, tracks_at }
import ./coverage
import ./times { Span }
import ./visibility { Window, covers }

pub spec fn tracks_some_of(links: [Link], pass: Window) -> Bool {
  any second: Int {
    covers(pass, second) and tracks_at(links, pass.satellite, second)
  }
}

pub spec fn is_missed(pass: Window, chains: [List<Link>]) -> Bool {
  pass.span.start < pass.span.end and every links in chains { not tracks_some_of(links, pass) }
}

// Returns the antenna's position. It keeps a satellite until that sets, so if it tracks any of a
// pass, it has the last second, and no other antenna has any.
pub fn tracker_of(pass: Window, chains: [List<Link>]) -> Size? {
  claim if result is some(antenna) { antenna < chains.size }
  claim every passes: List<Window>, day: Span {
    if are_chains_for(chains, passes, day)
        and visibility.are_within(passes, day)
        and passes.has(pass) {
      every antenna, links in chains { (result == antenna) == tracks_some_of(links, pass) }
    }
  }

  if pass.span.length() == 0 { return none }
  chains.find_where(
    links => links[coverage.link_at(links, pass.span.end - 1)].tracks(pass.satellite)
  )
}

pub fn count_missed(passes: [Window], chains: [List<Link>]) -> Size {
  claim every day: Span {
    if are_chains_for(chains, passes, day) and visibility.are_within(passes, day) {
      result == passes.count(pass => is_missed(pass, chains))
    }
  }

  passes.count(pass => pass.span.length() > 0 and tracker_of(pass, chains) is none)
}
