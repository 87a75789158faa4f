// The proof that `build` follows the rules, one turn at a time. In a turn, the antenna that's free
// first gets its next link.
part of chain

// The antenna is free soonest, and of those that are, it's the first in the list.
spec fn has_turn(latest: [Link], antenna: Int) -> Bool {
  0 <= antenna < latest.size and every other, link in latest {
    comes_by(latest[antenna].span.end, antenna, link.span.end, other)
  }
}

spec fn comes_by(second: Int, antenna: Int, other_second: Int, other: Int) -> Bool {
  second < other_second or (second == other_second and antenna <= other)
}

spec fn holds(latest: [Link], satellite: Text, second: Int) -> Bool {
  any link in latest { second < link.span.end and link.tracks(satellite) }
}

// The first `count` windows have either set by `now`, or are held until they do.
spec fn are_spent(merged: [Window], count: Int, latest: [Link], now: Int) -> Bool {
  0 <= count <= merged.size and every i in 0..count {
    merged[i].span.end <= now or holds(latest, merged[i].satellite, merged[i].span.end - 1)
  }
}

// Each satellite that's held stays visible from `now` until its link ends, and then sets.
spec fn hold_until_set(latest: [Link], merged: [Window], now: Int) -> Bool {
  every link in latest {
    if link.activity is :tracking(name) {
      stays_visible(merged, name, now, link.span.end)
        and not is_visible(merged, name, link.span.end)
    }
  }
}

// This is `follows_rules`, told from the latest links alone.
spec fn is_next(link: Link, latest: [Link], merged: [Window]) -> Bool {
  (start, end) = (link.span.start, link.span.end)
  match link.activity {
    :tracking(chosen) => not holds(latest, chosen, start)
      and stays_visible(merged, chosen, start, end)
      and not is_visible(merged, chosen, end)
      and every other: Text {
        if stays_visible(merged, other, start, end) and not holds(latest, other, start) {
          chosen <= other and not is_visible(merged, other, end)
        }
      }
    :idle => every second in start..end {
      any satellite: Text { is_visible(merged, satellite, second) } and every satellite: Text {
        if is_visible(merged, satellite, second) { holds(latest, satellite, second) }
      }
    }
    :gap => is_gap(link.span, merged)
  }
}

// Every link was chosen before any turn that's still to come, and only an antenna's latest link can
// still be tracking in such a turn.
spec fn are_in_turn(chains: [List<Link>], latest: [Link]) -> Bool {
  chains.size == latest.size
    and every antenna, link in latest {
      if link.activity is :tracking(_) { chains[antenna].has(link) }
    }
    and every antenna, links in chains {
      every link in links {
        every other, own in latest {
          not comes_by(own.span.end, other, link.span.start, antenna)
            and (link.activity is not :tracking(_)
              or link == latest[antenna]
              or link.span.end <= own.span.end)
        }
      }
    }
}

spec fn all_follow_rules(chains: [List<Link>], windows: [Window]) -> Bool {
  every antenna, links in chains {
    every link in links { follows_rules(link, chains, antenna, windows) }
  }
}

// `after` has the link as well, either by itself or joined to an idle stretch or a gap.
spec fn has_gained(after: [Link], before: [Link], link: Link) -> Bool {
  every kept in before {
    if kept.activity is :tracking(_) { after.has(kept) }
  }
    and (link.activity is not :tracking(_) or after.has(link))
    and every each in after {
      before.has(each) or each == link or any last in before { joins(each, last, link) }
    }
}

spec fn joins(joined: Link, first: Link, second: Link) -> Bool {
  joined.activity is not :tracking(_)
    and joined.activity == first.activity
    and joined.activity == second.activity
    and joined.span.start == first.span.start
    and first.span.end == second.span.start
    and second.span.end == joined.span.end
}

spec fn is_turn_taken(after: [List<Link>], before: [List<Link>], antenna: Int, link: Link) -> Bool {
  after.size == before.size
    and 0 <= antenna < before.size
    and has_gained(after[antenna], before[antenna], link)
    and every other in 0..before.size { other == antenna or after[other] == before[other] }
}

proof fn held_are_visible(chains: [List<Link>], latest: [Link], antenna: Int, merged: [Window]) {
  require are_in_turn(chains, latest) and has_turn(latest, antenna)
  require all_follow_rules(chains, merged)
  claim hold_until_set(latest, merged, latest[antenna].span.end)
}

proof fn next_follows_rules(
  link: Link,
  chains: [List<Link>],
  latest: [Link],
  antenna: Int,
  merged: [Window],
) {
  require are_in_turn(chains, latest) and has_turn(latest, antenna)
  require link.span.start == latest[antenna].span.end and is_next(link, latest, merged)
  claim follows_rules(link, chains, antenna, merged)
}

proof fn turn_keeps_rules(
  after: [List<Link>],
  before: [List<Link>],
  latest: [Link],
  antenna: Int,
  link: Link,
  merged: [Window],
) {
  require are_in_turn(before, latest) and has_turn(latest, antenna)
  require all_follow_rules(before, merged) and is_turn_taken(after, before, antenna, link)
  require link.span.start == latest[antenna].span.end
    and follows_rules(link, before, antenna, merged)
  claim all_follow_rules(after, merged)

  prove every owner, links in before {
    every kept in links { follows_rules(kept, after, owner, merged) }
  }
}

proof fn turn_keeps_order(
  after: [List<Link>],
  before: [List<Link>],
  latest: [Link],
  antenna: Int,
  link: Link,
) {
  require are_in_turn(before, latest) and has_turn(latest, antenna)
  require is_turn_taken(after, before, antenna, link)
  require link.span.start == latest[antenna].span.end and link.span.start < link.span.end
  claim are_in_turn(after, latest.with_item_at(antenna, link))
}

proof fn turn_keeps_spent(
  merged: [Window],
  count: Int,
  latest: [Link],
  antenna: Int,
  link: Link,
  now: Int,
) {
  require 0 <= antenna < latest.size and latest[antenna].span.end <= now
  require are_spent(merged, count, latest, now)
  claim are_spent(merged, count, latest.with_item_at(antenna, link), now)
}

// The rules only ask what's visible, so merging the windows doesn't change them.
proof fn rules_ignore_merging(chains: [List<Link>], merged: [Window], windows: [Window]) {
  require all_follow_rules(chains, merged) and have_same_visibility(merged, windows)
  claim all_follow_rules(chains, windows)
}
