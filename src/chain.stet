// A station's handover chains: which satellite each antenna tracks at each moment of the day.
part chain_steps

import ./times { Second, Span }
import ./visibility {
  Window, are_merged, are_within, covers, have_same_visibility, is_visible, stays_visible,
}

// An antenna is idle if other antennas have all the visible satellites. In a gap, there are none.
pub type Activity = tracking(satellite: Text) | idle | gap

pub data Link { activity: Activity, span: Span }

pub fn Link.tracks(self, satellite: Text) -> Bool {
  @activity is :tracking(name) and name == satellite
}

// The links run from `start` to `end`, and each begins where the one before it ends.
pub spec fn fills(links: [Link], start: Int, end: Int) -> Bool {
  if links.size == 0 { return start == end }
  links[0].span.start == start
    and links[links.size - 1].span.end == end
    and every link in links { link.span.start < link.span.end }
    and every i in 1..links.size { links[i - 1].span.end == links[i].span.start }
}

// Some antenna has the satellite when it's this one's turn to choose in that second. It has either
// had it since an earlier second, or has just taken it and comes earlier in the list.
pub spec fn is_taken(chains: [List<Link>], antenna: Int, satellite: Text, second: Int) -> Bool {
  any other, links in chains {
    any link in links {
      link.tracks(satellite)
        and link.span.start <= second < link.span.end
        and (link.span.start < second or other < antenna)
    }
  }
}

// The satellite is free, and is visible throughout the span but no longer. No other that's free
// stays visible for longer, and it wins any tie.
pub spec fn is_right_choice(
  chosen: Text,
  span: Span,
  chains: [List<Link>],
  antenna: Int,
  windows: [Window],
) -> Bool {
  not is_taken(chains, antenna, chosen, span.start)
    and stays_visible(windows, chosen, span.start, span.end)
    and not is_visible(windows, chosen, span.end)
    and every other: Text {
      if stays_visible(windows, other, span.start, span.end)
          and not is_taken(chains, antenna, other, span.start) {
        chosen <= other and not is_visible(windows, other, span.end)
      }
    }
}

// In each second there are satellites to be seen, but they're all taken.
pub spec fn is_idle(span: Span, chains: [List<Link>], antenna: Int, windows: [Window]) -> Bool {
  every second in span.start..span.end {
    any satellite: Text { is_visible(windows, satellite, second) } and every satellite: Text {
      if is_visible(windows, satellite, second) { is_taken(chains, antenna, satellite, second) }
    }
  }
}

pub spec fn is_gap(span: Span, windows: [Window]) -> Bool {
  every second in span.start..span.end {
    every satellite: Text { not is_visible(windows, satellite, second) }
  }
}

pub spec fn follows_rules(
  link: Link,
  chains: [List<Link>],
  antenna: Int,
  windows: [Window],
) -> Bool {
  match link.activity {
    :tracking(chosen) => is_right_choice(chosen, link.span, chains, antenna, windows)
    :idle => is_idle(link.span, chains, antenna, windows)
    :gap => is_gap(link.span, windows)
  }
}

// One unbroken gap, or idle stretch, is one link.
pub spec fn has_whole_links(links: [Link]) -> Bool {
  every i in 1..links.size {
    links[i].activity is :tracking(_) or links[i - 1].activity != links[i].activity
  }
}

pub spec fn are_chains_for(chains: [List<Link>], windows: [Window], day: Span) -> Bool {
  every antenna, links in chains {
    fills(links, day.start, day.end)
      and has_whole_links(links)
      and every link in links { follows_rules(link, chains, antenna, windows) }
  }
}

// Returns a chain for each of a station's antennas. Its windows may overlap and be in any order.
pub fn build(windows: [Window], day: Span, antennas: Size) -> List<List<Link>> {
  require windows.all(window => day.start <= window.span.start and window.span.end <= day.end)
  require antennas > 0
  claim result.size == antennas and are_chains_for(result, windows, day)
  claim terminates

  merged = visibility.merge(windows)
  var chains = List.filled(antennas, List<Link>()), risen = List.filled(antennas, Size(0))

  // Each antenna is free when its latest link ends.
  empty = Link { activity: :gap, span: Span { start: day.start, end: day.start } }
  var latest = List.filled(antennas, empty)
  loop {
    invariant every each, own in latest {
      own.span.end <= day.end
        and fills(chains[each], day.start, own.span.end)
        and has_whole_links(chains[each])
    }

    invariant every each, own in latest { are_spent(merged, risen[each], latest, own.span.end) }

    // The links so far are right, and no later turn can make one of them wrong.
    invariant are_in_turn(chains, latest) and all_follow_rules(chains, merged)
    decreases latest.sum(link => day.end - link.span.end)

    antenna = first_free(latest)
    now = latest[antenna].span.end
    if now == day.end {
      proof rules_ignore_merging(chains, merged, windows)
      return chains
    }

    proof held_are_visible(chains, latest, antenna, merged)
    link = next_link(merged, edit risen[antenna], latest, now, day)
    proof next_follows_rules(link, chains, latest, antenna, merged)

    spec before = chains
    add_link(edit chains[antenna], link)
    proof turn_keeps_rules(chains, before, latest, antenna, link, merged)
    proof turn_keeps_order(chains, before, latest, antenna, link)
    prove every each, own in latest.with_item_at(antenna, link) {
      are_spent(merged, risen[each], latest.with_item_at(antenna, link), own.span.end)
    } by {
      turn_keeps_spent(merged, risen[each], latest, antenna, link, own.span.end)
    }

    latest[antenna] = link
  }
}

// The harm, told without the rules above: at any second of the day, an antenna isn't pointed at a
// satellite that has no pass under way, or at one that another antenna has. It isn't idle while a
// pass goes untracked, and it has a gap just if no pass is under way.
pub proof fn no_second_is_wasted(windows: [Window], day: Span, antennas: Size, second: Int) {
  require are_within(windows, day) and day.start <= second < day.end and antennas > 0

  spec chains = build(windows, day, antennas)
  claim every links in chains {
    any link in links { link.span.start <= second < link.span.end }
  }

  claim every antenna, links in chains {
    every name: Text {
      if tracks_at(links, name, second) {
        any window in windows { window.satellite == name and covers(window, second) }
          and every other, others in chains {
            other == antenna or not tracks_at(others, name, second)
          }
      }
    }
  }

  claim every links in chains {
    every link in links {
      if link.span.start <= second < link.span.end and link.activity is :idle {
        every window in windows {
          if covers(window, second) {
            any others in chains { tracks_at(others, window.satellite, second) }
          }
        }
      }
    }
  }

  claim every links in chains {
    every link in links {
      if link.span.start <= second < link.span.end {
        (link.activity is :gap) == every window in windows { not covers(window, second) }
      }
    }
  }

  prove every window in windows {
    if covers(window, second) { is_visible(windows, window.satellite, second) }
  }
}

pub spec fn tracks_at(links: [Link], satellite: Text, second: Int) -> Bool {
  any link in links {
    link.tracks(satellite) and link.span.start <= second < link.span.end
  }
}

// Returns the antenna that's free soonest, and of those the first in the list.
fn first_free(latest: [Link]) -> Size {
  claim has_turn(latest, result)

  latest.find_min_by(link => link.span.end) else panic("a station has an antenna")
}

// An antenna chooses again at every rise while it's idle, and may find that it still is.
fn add_link(edit links: List<Link>, link: Link) {
  proved require links.last() is not some(last) or last.span.end == link.span.start
  proved require link.span.start < link.span.end
  claim has_gained(links, old links, link)
  claim if has_whole_links(old links) { has_whole_links(links) }
  claim every start: Int {
    if fills(old links, start, link.span.start) { fills(links, start, link.span.end) }
  }

  if link.activity is not :tracking(_) and links.last()?.activity == link.activity {
    links[links.size - 1].span.end = link.span.end
  } else {
    links.push(link)
  }
}

// Returns an antenna's link that starts at `now`, and moves its `risen` past the windows that have
// started by then. Each of those is either taken until it sets or doesn't outlast the link, so the
// antenna never has to look at a window twice.
fn next_link(merged: [Window], edit risen: Size, latest: [Link], now: Second, day: Span) -> Link {
  proved require are_merged(merged) and are_within(merged, day) and now < day.end
  proved require are_spent(merged, risen, latest, now) and hold_until_set(latest, merged, now)
  claim result.span.start == now and now < result.span.end <= day.end
  claim is_next(result, latest, merged)
  claim are_spent(merged, risen, latest, result.span.end)

  var best: Size? = none
  while risen < merged.size and merged[risen].span.start <= now {
    invariant if best is some(at) {
      at < risen and merged[at].span.start <= now and not holds(latest, merged[at].satellite, now)
    }

    invariant every i in 0..risen {
      merged[i].span.end <= now
        or holds(latest, merged[i].satellite, merged[i].span.end - 1)
        or (best is some(at) and not is_better(merged[i], merged[at]))
    }

    if (best is not some(at) or is_better(merged[risen], merged[at]))
        and not is_held(latest, merged[risen].satellite, now) {
      best = risen
    }

    risen += 1
  }

  if best is some(at) and merged[at].span.end > now {
    span = Span { start: now, end: merged[at].span.end }
    return Link { activity: :tracking(merged[at].satellite), span }
  }

  next_rise = if risen < merged.size { merged[risen].span.start } else { day.end }
  last_set = held_until(latest, now)
  if last_set > now {
    return Link { activity: :idle, span: Span { start: now, end: min(next_rise, last_set) } }
  }

  Link { activity: :gap, span: Span { start: now, end: next_rise } }
}

// Returns whether an antenna has the satellite, and will still have it in that second.
fn is_held(latest: [Link], satellite: Text, second: Int) -> Bool {
  claim result == holds(latest, satellite, second)

  latest.any(link => second < link.span.end and link.tracks(satellite))
}

// Returns when the last of the tracked satellites sets, or `now` if there are none.
fn held_until(latest: [Link], now: Second) -> Second {
  claim every link in latest { link.activity is not :tracking(_) or link.span.end <= result }
  claim result == now
    or (result > now
      and any link in latest { link.activity is :tracking(_) and link.span.end == result })

  var until = now
  for link in latest {
    if link.activity is :tracking(_) { until = max(until, link.span.end) }
  }

  until
}

fn is_better(window: Window, other: Window) -> Bool {
  window.span.end > other.span.end
    or (window.span.end == other.span.end and window.satellite < other.satellite)
}
