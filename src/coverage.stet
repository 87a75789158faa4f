// Measures a chain within a period, and finds what it's doing at a given time.
import ./chain { Link, fills }
import ./times { Second, Span, are_in_order, is_in_any }

pub data Summary {
  tracked_seconds: Int = 0,
  idle_seconds: Int = 0,
  gap_seconds: Int = 0,
  // Switches straight from one satellite to another, with no gap or idle time between them.
  handovers: Int = 0,
  gaps: Int = 0,
  longest_gap: Int = 0,
}

pub spec fn is_summary_of(summary: Summary, links: [Link], period: Span) -> Bool {
  summary.tracked_seconds == links.sum(link => tracked_seconds_of(link, period))
    and summary.idle_seconds == links.sum(link => idle_seconds_of(link, period))
    and summary.gap_seconds == links.sum(link => gap_seconds_of(link, period))
    and summary.handovers == handovers_in(links, period)
    and summary.gaps == links.count(link => gap_seconds_of(link, period) > 0)
    and every link in links { gap_seconds_of(link, period) <= summary.longest_gap }
    and (summary.longest_gap == 0
      or any link in links { gap_seconds_of(link, period) == summary.longest_gap })
}

pub spec fn are_summaries_of(summaries: [Summary], chains: [List<Link>], period: Span) -> Bool {
  summaries.size == chains.size
    and every at, links in chains { is_summary_of(summaries[at], links, period) }
}

// How many of the link's seconds are in the period.
pub spec fn seconds_of(link: Link, period: Span) -> Int {
  max(min(link.span.end, period.end) - max(link.span.start, period.start), 0)
}

spec fn tracked_seconds_of(link: Link, period: Span) -> Int {
  if link.activity is :tracking(_) { seconds_of(link, period) } else { 0 }
}

spec fn idle_seconds_of(link: Link, period: Span) -> Int {
  if link.activity is :idle { seconds_of(link, period) } else { 0 }
}

spec fn gap_seconds_of(link: Link, period: Span) -> Int {
  if link.activity is :gap { seconds_of(link, period) } else { 0 }
}

pub spec fn is_handover(links: [Link], at: Int) -> Bool {
  0 < at < links.size
    and links[at - 1].activity is :tracking(_)
    and links[at].activity is :tracking(_)
}

// A handover is in the period that has the second in which the new link starts.
pub spec fn handovers_in(links: [Link], period: Span) -> Int {
  range_list(0, links.size).count(at => {
    is_handover(links, at) and period.start <= links[at].span.start < period.end
  })
}

pub proof fn day_has_every_handover(links: [Link], day: Span) {
  require fills(links, day.start, day.end)
  claim handovers_in(links, day) == range_list(0, links.size).count(at => is_handover(links, at))
}

pub proof fn handovers_are_few(links: [Link], day: Span, period: Span) {
  require fills(links, day.start, day.end)
  claim 0 <= handovers_in(links, period) <= day.length()

  prove every at, link in links { day.start + at < link.span.end }
}

pub proof fn handovers_add_up(links: [Link], early: Span, late: Span) {
  require early.end == late.start
  claim handovers_in(links, early) + handovers_in(links, late)
    == handovers_in(links, early.stretched_to(late))
}

// This needs the whole chain, since the link before a handover may be outside the period.
pub fn summarize(links: [Link], period: Span) -> Summary {
  claim is_summary_of(result, links, period)

  var summary = Summary {}
  for at, link in links {
    invariant every done in links[..at] { gap_seconds_of(done, period) <= summary.longest_gap }
    invariant summary.longest_gap == 0
      or any done in links[..at] { gap_seconds_of(done, period) == summary.longest_gap }

    if at > 0
        and links[at - 1].activity is :tracking(_)
        and link.activity is :tracking(_)
        and period.start <= link.span.start < period.end {
      summary.handovers += 1
    }

    length = link.span.overlap(period)?.length() else continue
    match link.activity {
      :tracking(_) => summary.tracked_seconds += length
      :idle => summary.idle_seconds += length
      :gap => {
        summary.gaps += 1
        summary.gap_seconds += length
        summary.longest_gap = max(summary.longest_gap, length)
      }
    }
  }

  summary
}

// Each second of the period is counted once, and a period with a gap has some seconds of gap.
pub proof fn summary_adds_up(summary: Summary, links: [Link], day: Span, period: Span) {
  require fills(links, day.start, day.end) and day.start <= period.start and period.end <= day.end
  require is_summary_of(summary, links, period)
  claim summary.tracked_seconds >= 0 and summary.idle_seconds >= 0 and summary.gap_seconds >= 0
  claim summary.tracked_seconds + summary.idle_seconds + summary.gap_seconds == period.length()
  claim (summary.idle_seconds > 0)
    == any link in links { link.activity is :idle and seconds_of(link, period) > 0 }
  claim (summary.gap_seconds > 0)
    == any link in links { link.activity is :gap and seconds_of(link, period) > 0 }

  seconds_add_up(links, day, period)
  idle_links_count(links, period)
  gap_links_count(links, period)
}

proof fn seconds_add_up(links: [Link], day: Span, period: Span) {
  require fills(links, day.start, day.end) and day.start <= period.start and period.end <= day.end
  claim links.sum(link => tracked_seconds_of(link, period)) >= 0
  claim links.sum(link => tracked_seconds_of(link, period))
      + links.sum(link => idle_seconds_of(link, period))
      + links.sum(link => gap_seconds_of(link, period))
    == period.length()

  prove every count in 1..=links.size {
    links[..count].sum(link => seconds_of(link, period))
      == max(min(links[count - 1].span.end, period.end) - period.start, 0)
  }
}

proof fn idle_links_count(links: [Link], period: Span) {
  spec total = links.sum(link => idle_seconds_of(link, period))
  claim total >= 0 and (total > 0) == any link in links { idle_seconds_of(link, period) > 0 }
}

proof fn gap_links_count(links: [Link], period: Span) {
  spec total = links.sum(link => gap_seconds_of(link, period))
  claim total >= 0 and (total > 0) == any link in links { gap_seconds_of(link, period) > 0 }
}

// The share of the period that's tracked, in tenths of a percent. It's rounded down, so that 100.0%
// means that every second is.
pub fn Summary.tracked_tenths(self) -> Int {
  require @tracked_seconds >= 0 and @idle_seconds >= 0 and @gap_seconds >= 0
  require 0 < i128(@tracked_seconds) + @idle_seconds + @gap_seconds <= Int.max_value()
  spec total = @tracked_seconds + @idle_seconds + @gap_seconds
  claim result * total <= @tracked_seconds * 1000 < (result + 1) * total
  claim (result < 1000) == (@idle_seconds + @gap_seconds > 0)
  claim never panics

  @tracked_seconds.mul_div(1000, @tracked_seconds + @idle_seconds + @gap_seconds, :floor)
    else panic("a chain is never empty")
}

pub fn Summary.percent_text(self) -> Text {
  tenths = @tracked_tenths()
  "{tenths / 10}.{tenths % 10}%"
}

// No link is empty, and none starts before an earlier one has ended.
pub spec fn is_ordered(links: [Link]) -> Bool {
  every link in links { link.span.start < link.span.end }
    and every i in 0..links.size, j in i + 1..links.size {
      links[i].span.end <= links[j].span.start
    }
}

pub proof fn filled_is_ordered(links: [Link], span: Span) {
  require fills(links, span.start, span.end)
  claim is_ordered(links)
}

// Returns the position of the first link that ends after `time`, which is the one under way.
pub fn position_at(links: [Link], time: Second) -> Size {
  claim every span: Span {
    if fills(links, span.start, span.end) and span.start <= time < span.end {
      result < links.size and links[result].span.start <= time < links[result].span.end
    }
  }

  links.partition_point(link => link.span.end <= time)
}

// Returns the parts of `span` that are in links for which `counts` is true.
pub fn parts_within(links: [Link], span: Span, counts: fn(Link) -> Bool) -> List<Span> {
  claim if is_ordered(links) { are_in_order(result) }
  claim if is_ordered(links) {
    every second: Int {
      is_in_any(result, second)
        == (span.start <= second < span.end
          and any link in links { link.span.start <= second < link.span.end and counts(link) })
    }
  }

  var parts = List<Span>()
  first = position_at(links, span.start)
  for at in first..links.size {
    invariant if is_ordered(links) and parts.last() is some(last) {
      at > 0 and last.end <= links[at - 1].span.end
    }

    invariant if is_ordered(links) {
      every second: Int {
        is_in_any(parts, second)
          == (span.start <= second < span.end and any i in 0..at {
            links[i].span.start <= second < links[i].span.end and counts(links[i])
          })
      }
    }

    link = links[at]
    start = max(link.span.start, span.start)
    if start >= span.end { break }
    if counts(link) {
      parts.push(Span { start, end: min(link.span.end, span.end) })
    }
  }

  parts
}
