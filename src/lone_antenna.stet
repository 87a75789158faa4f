// The rules for a station with one antenna, as SPEC.md gives them. They make no mention of other
// antennas or of idle time, so they're a check on the rules in chain.stet.
import ./chain { Link, fills, is_gap }
import ./coverage
import ./times { Span }
import ./visibility { Window, is_visible, stays_visible }

// The satellite is visible throughout the span, none stays visible for longer, and it wins any tie.
spec fn is_right_choice(chosen: Text, span: Span, windows: [Window]) -> Bool {
  stays_visible(windows, chosen, span.start, span.end)
    and every other: Text { not stays_visible(windows, other, span.start, span.end + 1) }
    and every other: Text {
      if stays_visible(windows, other, span.start, span.end) { chosen <= other }
    }
}

spec fn follows_rules(link: Link, windows: [Window]) -> Bool {
  match link.activity {
    :tracking(chosen) => is_right_choice(chosen, link.span, windows)
    :idle => false
    :gap => is_gap(link.span, windows)
  }
}

// One stretch with nothing visible is one link.
spec fn has_whole_gaps(links: [Link]) -> Bool {
  every i in 1..links.size {
    links[i - 1].activity is not :gap or links[i].activity is not :gap
  }
}

pub spec fn is_chain_for(links: [Link], windows: [Window], day: Span) -> Bool {
  fills(links, day.start, day.end)
    and has_whole_gaps(links)
    and every link in links { follows_rules(link, windows) }
}

// With one antenna, the rules for several come to the same as these.
pub proof fn follows_from_shared_rules(chains: [List<Link>], windows: [Window], day: Span) {
  require chains.size == 1 and chain.are_chains_for(chains, windows, day)
  claim is_chain_for(chains[0], windows, day)

  prove every link in chains[0] { follows_rules(link, windows) } by {
    nothing_is_taken(chains, link, day)
  }
}

proof fn nothing_is_taken(chains: [List<Link>], link: Link, day: Span) {
  require chains.size == 1 and fills(chains[0], day.start, day.end) and chains[0].has(link)
  claim every satellite: Text { not chain.is_taken(chains, 0, satellite, link.span.start) }
}

// The rules leave no choice, so the windows and the day settle the whole chain.
pub proof fn chain_is_unique(a: [Link], b: [Link], windows: [Window], day: Span) {
  require is_chain_for(a, windows, day) and is_chain_for(b, windows, day)
  claim a == b

  starts_alike(a, b, windows, day, min(a.size, b.size))
}

proof fn starts_alike(a: [Link], b: [Link], windows: [Window], day: Span, count: Int) {
  require is_chain_for(a, windows, day) and is_chain_for(b, windows, day)
  require 0 <= count <= a.size and count <= b.size
  claim every i in 0..count { a[i] == b[i] }
  decreases count

  if count == 0 { return }
  at = count - 1
  starts_alike(a, b, windows, day, at)
  ends_no_sooner(a, b, windows, day, at)
  ends_no_sooner(b, a, windows, day, at)
}

proof fn ends_no_sooner(a: [Link], b: [Link], windows: [Window], day: Span, at: Int) {
  require is_chain_for(a, windows, day) and is_chain_for(b, windows, day)
  require 0 <= at < a.size and at < b.size and a[at].span.start == b[at].span.start
  claim a[at].span.end >= b[at].span.end
  claim if a[at].activity is :gap { b[at].activity is :gap }

  // If it ended sooner, its satellite would have been outlasted, or the next would be in a gap.
  end = a[at].span.end
  if end >= b[at].span.end { return }
  prove b[at].span.end <= day.end
  if b[at].activity is :gap {
    prove a[at + 1].activity is :tracking(next) and is_visible(windows, next, end)
  }
}
