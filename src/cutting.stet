// Cuts a station's chains down to the part of the day that's shown.
import ./chain { Link, fills, tracks_at }
import ./coverage
import ./times { Second, Span }

// The part is all of the link that's in the span.
pub spec fn is_part_of(part: Link, link: Link, span: Span) -> Bool {
  part.activity == link.activity
    and part.span.start == max(link.span.start, span.start)
    and part.span.end == min(link.span.end, span.end)
}

// The parts cover just the span, and each is what's left there of one of the links.
pub spec fn is_cut_of(parts: [Link], links: [Link], span: Span) -> Bool {
  fills(parts, span.start, span.end) and every part in parts {
    any link in links { is_part_of(part, link, span) }
  }
}

pub spec fn are_cuts_of(cuts: [List<Link>], chains: [List<Link>], span: Span) -> Bool {
  cuts.size == chains.size and every at, parts in cuts { is_cut_of(parts, chains[at], span) }
}

pub spec fn can_cut(links: [Link], day: Span, span: Span) -> Bool {
  fills(links, day.start, day.end) and day.start <= span.start < span.end <= day.end
}

// The span has to have a length, and be within the chains' day.
pub fn cut_all(take chains: List<List<Link>>, span: Span) -> List<List<Link>> {
  claim every day: Span {
    if every links in old chains { can_cut(links, day, span) } {
      are_cuts_of(result, old chains, span) and (span != day or result == old chains)
    }
  }

  for edit links in chains { cut(edit links, span) }
  chains
}

// This works in place, so that a chain that's shown whole isn't copied.
fn cut(edit links: List<Link>, span: Span) {
  claim every day: Span {
    if can_cut(old links, day, span) {
      is_cut_of(links, old links, span) and (span != day or links == old links)
    }
  } by {
    spec from = coverage.link_at(old links, span.start)
    spec to = coverage.link_at(old links, span.end - 1)
    coverage.filled_is_ordered(old links, day)
    prove links.size == to + 1 - from
    prove every at, part in links { is_part_of(part, (old links)[from + at], span) }
  }

  (first, last) = (coverage.link_at(links, span.start), coverage.link_at(links, span.end - 1))
  links[first].span.start = span.start
  links[last].span.end = span.end
  links.truncate(last + 1)
  links.remove_range(0, first)
}

// The harm: a cut doesn't change what the antenna is tracking in any second that's left.
pub proof fn cut_keeps_tracking(
  parts: [Link],
  links: [Link],
  day: Span,
  span: Span,
  second: Second,
) {
  require can_cut(links, day, span) and is_cut_of(parts, links, span)
  require span.start <= second < span.end
  claim every name: Text {
    tracks_at(parts, name, second) == tracks_at(links, name, second)
  }

  coverage.filled_is_ordered(links, day)
  prove any part in parts { part.span.start <= second < part.span.end }
}
