// Cuts a station's chains down to its period, which is the part of its day that's shown.
import ./chain { Link, fills, tracks_at }
import ./coverage { Summary }
import ./times { Second, Span }

// The part is all of the link that's in the period.
pub spec fn is_part_of(part: Link, link: Link, period: Span) -> Bool {
  part.activity == link.activity
    and part.span.start == max(link.span.start, period.start)
    and part.span.end == min(link.span.end, period.end)
}

// The parts cover just the period, and each is what's left there of one of the links.
pub spec fn is_cut_of(parts: [Link], links: [Link], period: Span) -> Bool {
  fills(parts, period.start, period.end) and every part in parts {
    any link in links { is_part_of(part, link, period) }
  }
}

pub spec fn are_cuts_of(cuts: [List<Link>], chains: [List<Link>], period: Span) -> Bool {
  cuts.size == chains.size and every at, parts in cuts { is_cut_of(parts, chains[at], period) }
}

pub spec fn can_cut(links: [Link], day: Span, period: Span) -> Bool {
  fills(links, day.start, day.end) and day.start <= period.start < period.end <= day.end
}

// The period has to have a length, and be within the chains' day.
pub fn cut_all(take chains: List<List<Link>>, period: Span) -> List<List<Link>> {
  claim every day: Span {
    if every links in old chains { can_cut(links, day, period) } {
      are_cuts_of(result, old chains, period) and (period != day or result == old chains)
    }
  }

  for edit links in chains { cut(edit links, period) }
  chains
}

// This works in place, so that a chain that's shown whole isn't copied.
fn cut(edit links: List<Link>, period: Span) {
  claim every day: Span {
    if can_cut(old links, day, period) {
      is_cut_of(links, old links, period) and (period != day or links == old links)
    }
  } by {
    spec from = coverage.position_at(old links, period.start)
    spec to = coverage.position_at(old links, period.end - 1)
    coverage.filled_is_ordered(old links, day)
    prove links.size == to + 1 - from
    prove every at, part in links { is_part_of(part, (old links)[from + at], period) }
  }

  (first, last) =
    (coverage.position_at(links, period.start), coverage.position_at(links, period.end - 1))
  links[first].span.start = period.start
  links[last].span.end = period.end
  links.truncate(last + 1)
  links.remove_range(0, first)
}

pub proof fn chains_are_own_cuts(chains: [List<Link>], day: Span) {
  require every links in chains { fills(links, day.start, day.end) }
  claim are_cuts_of(chains, chains, day)
}

// The harm: a cut doesn't change what the antenna is tracking in any second that's left.
pub proof fn cut_keeps_tracking(
  parts: [Link],
  links: [Link],
  day: Span,
  period: Span,
  second: Second,
) {
  require can_cut(links, day, period) and is_cut_of(parts, links, period)
  require period.start <= second < period.end
  claim every name: Text {
    tracks_at(parts, name, second) == tracks_at(links, name, second)
  }

  coverage.filled_is_ordered(links, day)
  prove any part in parts { part.span.start <= second < part.span.end }
}

// A cut has a gap, or an idle link, just if the figures for its period count some seconds of one.
pub proof fn cut_agrees_with_summary(
  parts: [Link],
  summary: Summary,
  links: [Link],
  day: Span,
  period: Span,
) {
  require can_cut(links, day, period) and is_cut_of(parts, links, period)
  require coverage.is_summary_of(summary, links, period)
  claim (summary.idle_seconds > 0) == any part in parts { part.activity is :idle }
  claim (summary.gap_seconds > 0) == any part in parts { part.activity is :gap }

  coverage.summary_adds_up(summary, links, day, period)
  coverage.filled_is_ordered(links, day)
  prove every link in links {
    if coverage.seconds_of(link, period) > 0 {
      any part in parts {
        part.span.start <= max(link.span.start, period.start) < part.span.end
      }
    }
  }
}
