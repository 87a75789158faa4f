// Measures a chain, and finds what it's doing at a given time.
import ./chain { Link, fills }
import ./times { Second, Span }

pub data Summary {
  tracked_seconds: Int = 0,
  gap_seconds: Int = 0,
  // Switches straight from one satellite to another, with no gap between them.
  handovers: Int = 0,
  gaps: Int = 0,
  longest_gap: Int = 0,
}

pub fn summarize(links: [Link]) -> Summary {
  var summary = Summary {}
  for at, link in links {
    length = link.span.length()
    if link.satellite is none {
      summary.gaps += 1
      summary.gap_seconds += length
      summary.longest_gap = max(summary.longest_gap, length)
    } else {
      summary.tracked_seconds += length
      if at > 0 and links[at - 1].satellite is not none { summary.handovers += 1 }
    }
  }

  summary
}

// The share of the day that's tracked. It's rounded down, so that 100.0% means there's no gap.
pub fn Summary.percent_text(self) -> Text {
  tenths = @tracked_seconds.mul_div(1000, @tracked_seconds + @gap_seconds, :floor)
    else panic("a day is never empty")
  "{tenths / 10}.{tenths % 10}%"
}

// Returns the position of the first link that ends after `time`, which is the one under way.
pub fn link_at(links: [Link], time: Second) -> Size {
  claim every day: Span {
    if fills(links, day.start, day.end) and day.start <= time < day.end {
      result < links.size and links[result].span.start <= time < links[result].span.end
    }
  }

  links.partition_point(link => link.span.end <= time)
}

// Returns the parts of `span` that are in links for which `counts` is true.
pub fn parts_within(links: [Link], span: Span, counts: fn(Link) -> Bool) -> List<Span> {
  var parts = List<Span>()
  for link in links[link_at(links, span.start)..] {
    start = max(link.span.start, span.start)
    if start >= span.end { break }
    if counts(link) {
      parts.push(Span { start, end: min(link.span.end, span.end) })
    }
  }

  parts
}
