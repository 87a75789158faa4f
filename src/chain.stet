// A station's handover chain: which satellite its antenna tracks at each moment of the day.
import ./times { Second, Span }
import ./visibility {
  Window, are_merged, are_within, covers, have_same_visibility, is_visible, stays_visible,
}

// An antenna is idle if other antennas have all the visible satellites. In a gap, there are none.
pub type Activity = tracking(satellite: Text) | idle | gap

pub data Link { activity: Activity, span: Span }

pub fn Link.tracks(self, satellite: Text) -> Bool {
  @activity is :tracking(name) and name == satellite
}

// The links run from `start` to `end`, and each begins where the one before it ends.
pub spec fn fills(links: [Link], start: Int, end: Int) -> Bool {
  if links.size == 0 { return start == end }
  links[0].span.start == start
    and links[links.size - 1].span.end == end
    and every link in links { link.span.start < link.span.end }
    and every i in 1..links.size { links[i - 1].span.end == links[i].span.start }
}

// The satellite is visible throughout the span, none stays visible for longer, and it wins any tie.
pub spec fn is_right_choice(chosen: Text, span: Span, windows: [Window]) -> Bool {
  stays_visible(windows, chosen, span.start, span.end)
    and every other: Text { not stays_visible(windows, other, span.start, span.end + 1) }
    and every other: Text {
      if stays_visible(windows, other, span.start, span.end) { chosen <= other }
    }
}

pub spec fn is_gap(span: Span, windows: [Window]) -> Bool {
  every second in span.start..span.end {
    every satellite: Text { not is_visible(windows, satellite, second) }
  }
}

pub spec fn follows_rules(link: Link, windows: [Window]) -> Bool {
  match link.activity {
    :tracking(chosen) => is_right_choice(chosen, link.span, windows)
    :idle => false
    :gap => is_gap(link.span, windows)
  }
}

// One stretch with nothing visible is one link.
pub spec fn has_whole_gaps(links: [Link]) -> Bool {
  every i in 1..links.size {
    links[i - 1].activity is not :gap or links[i].activity is not :gap
  }
}

pub spec fn is_chain_for(links: [Link], windows: [Window], day: Span) -> Bool {
  fills(links, day.start, day.end)
    and has_whole_gaps(links)
    and every link in links { follows_rules(link, windows) }
}

// Returns the chain for one station's windows, which may overlap and be in any order.
pub fn build(windows: [Window], day: Span) -> List<Link> {
  require windows.all(window => day.start <= window.span.start and window.span.end <= day.end)
  claim is_chain_for(result, windows, day)
  claim terminates

  merged = visibility.merge(windows)
  var links = List<Link>(), now = day.start, risen: Size = 0
  while now < day.end {
    invariant now <= day.end and fills(links, day.start, now) and has_whole_gaps(links)
    invariant if links.last() is some(last) and last.activity is :gap and now < day.end {
      rises_at(merged, risen, now)
    }

    invariant every link in links { follows_rules(link, windows) }

    // The sweep has only passed windows that can no longer be chosen.
    invariant have_set(merged, risen, now)
    decreases day.end - now

    link = next_link(merged, edit risen, now, day)
    now = link.span.end
    links.push(link)
  }

  links
}

// The harm, told without the rules above: at any second of the day, the antenna isn't idle while a
// pass is under way, and isn't pointed at a satellite that has none.
pub proof fn no_second_is_wasted(windows: [Window], day: Span, second: Int) {
  require are_within(windows, day) and day.start <= second < day.end
  claim any link in build(windows, day) { link.span.start <= second < link.span.end }
  claim every link in build(windows, day) {
    if link.span.start <= second < link.span.end {
      if link.activity is :tracking(name) {
        any window in windows {
          window.satellite == name and window.span.start <= second < window.span.end
        }
      } else {
        every window in windows { second < window.span.start or window.span.end <= second }
      }
    }
  }

  prove every window in windows {
    if covers(window, second) { is_visible(windows, window.satellite, second) }
  }
}

// The rules leave no choice, so the windows and the day settle the whole chain.
pub proof fn chain_is_unique(a: [Link], b: [Link], windows: [Window], day: Span) {
  require is_chain_for(a, windows, day) and is_chain_for(b, windows, day)
  claim a == b

  starts_alike(a, b, windows, day, min(a.size, b.size))
}

proof fn starts_alike(a: [Link], b: [Link], windows: [Window], day: Span, count: Int) {
  require is_chain_for(a, windows, day) and is_chain_for(b, windows, day)
  require 0 <= count <= a.size and count <= b.size
  claim every i in 0..count { a[i] == b[i] }
  decreases count

  if count == 0 { return }
  at = count - 1
  starts_alike(a, b, windows, day, at)
  ends_no_sooner(a, b, windows, day, at)
  ends_no_sooner(b, a, windows, day, at)
}

proof fn ends_no_sooner(a: [Link], b: [Link], windows: [Window], day: Span, at: Int) {
  require is_chain_for(a, windows, day) and is_chain_for(b, windows, day)
  require 0 <= at < a.size and at < b.size and a[at].span.start == b[at].span.start
  claim a[at].span.end >= b[at].span.end
  claim if a[at].activity is :gap { b[at].activity is :gap }

  // If it ended sooner, its satellite would have been outlasted, or the next would be in a gap.
  end = a[at].span.end
  if end >= b[at].span.end { return }
  prove b[at].span.end <= day.end
  if b[at].activity is :gap {
    prove a[at].activity is :gap
    prove a[at + 1].activity is :tracking(next) and is_visible(windows, next, end)
  }
}

// The first `count` windows have all ended by `now`.
spec fn have_set(windows: [Window], count: Int, now: Int) -> Bool {
  0 <= count <= windows.size and every i in 0..count { windows[i].span.end <= now }
}

spec fn rises_at(windows: [Window], position: Int, now: Int) -> Bool {
  0 <= position < windows.size and windows[position].span.start == now
}

// Returns the link that starts at `now`, and moves `risen` past the windows that have started by
// then. None of those outlasts the link, so no window has to be looked at twice.
fn next_link(merged: [Window], edit risen: Size, now: Second, day: Span) -> Link {
  proved require are_merged(merged) and are_within(merged, day)
  proved require have_set(merged, risen, now) and now < day.end
  claim result.span.start == now and now < result.span.end <= day.end
  claim follows_rules(result, merged)
  claim have_set(merged, risen, result.span.end)
  claim if rises_at(merged, old risen, now) { result.activity is not :gap }
  claim if result.activity is :gap and result.span.end < day.end {
    rises_at(merged, risen, result.span.end)
  }

  var best: Size? = none
  while risen < merged.size and merged[risen].span.start <= now {
    invariant if best is some(at) { at < risen and merged[at].span.start <= now }
    invariant every i in 0..risen {
      merged[i].span.end <= now or (best is some(at) and not is_better(merged[i], merged[at]))
    }

    if best is not some(at) or is_better(merged[risen], merged[at]) { best = risen }
    risen += 1
  }

  if best is some(at) and merged[at].span.end > now {
    span = Span { start: now, end: merged[at].span.end }
    return Link { activity: :tracking(merged[at].satellite), span }
  }

  next_rise = if risen < merged.size { merged[risen].span.start } else { day.end }
  Link { activity: :gap, span: Span { start: now, end: next_rise } }
}

fn is_better(window: Window, other: Window) -> Bool {
  window.span.end > other.span.end
    or (window.span.end == other.span.end and window.satellite < other.satellite)
}
