// Cuts a station's chains down to the part of the day that's shown.
import ./chain { Link, fills }
import ./coverage
import ./times { Span }

// The part is all of the link that's in the span.
pub spec fn is_part_of(part: Link, link: Link, span: Span) -> Bool {
  part.activity == link.activity
    and part.span.start == max(link.span.start, span.start)
    and part.span.end == min(link.span.end, span.end)
}

// The parts cover just the span, and each is what's left there of one of the links.
pub spec fn is_cut_of(parts: [Link], links: [Link], span: Span) -> Bool {
  fills(parts, span.start, span.end) and every part in parts {
    any link in links { is_part_of(part, link, span) }
  }
}

pub spec fn are_cuts_of(cuts: [List<Link>], chains: [List<Link>], span: Span) -> Bool {
  cuts.size == chains.size and every at, parts in cuts { is_cut_of(parts, chains[at], span) }
}

// The span has to have a length, and be within the chains' day.
pub fn cut_all(take chains: List<List<Link>>, span: Span) -> List<List<Link>> {
  for edit links in chains { cut(edit links, span) }
  chains
}

// This works in place, so that a chain that's shown whole isn't copied.
fn cut(edit links: List<Link>, span: Span) {
  (first, last) = (coverage.link_at(links, span.start), coverage.link_at(links, span.end - 1))
  links[first].span.start = span.start
  links[last].span.end = span.end
  links.truncate(last + 1)
  links.remove_range(0, first)
}
