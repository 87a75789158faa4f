// All that's planned for one station. Its whole day is planned, but only its period is kept, which
// is the shift if there is one.
import ./chain { Link, are_chains_for }
import ./coverage { Summary, are_summaries_of, is_handover, is_summary_of }
import ./cutting { are_cuts_of }
import ./lone_antenna
import ./shift { Shift }
import ./station_day { day_for, is_day_for }
import ./times { Second, Span, earliest_time, latest_time, whole_day }
import ./tracking { is_missed, missed_in, tracks_some_of }
import ./visibility { Window, is_visible }

pub type StationPlan {
  // It's planned from these alone.
  pub readonly windows: ProofOnly<List<Window>>,
  pub readonly shift: Shift?,
  pub readonly day: Span,
  // These three have an item for each antenna. `chains` are the whole ones, cut to the period.
  pub readonly whole_chains: ProofOnly<List<List<Link>>>,
  pub readonly chains: List<List<Link>>,
  pub readonly summaries: List<Summary>,
  // Only listed stations show this, so the others are spared the work.
  pub readonly missed: Size?,
}
  claim is_day_for(@day, @windows)
  claim 1 <= @chains.size <= 8
  claim are_chains_for(@whole_chains, @windows, @day)
  claim are_cuts_of(@chains, @whole_chains, period_for(@day, @shift))
  claim if @shift is none { @chains == @whole_chains }
  claim are_summaries_of(@summaries, @whole_chains, period_for(@day, @shift))
  claim if @missed is some(count) { count == missed_in(@windows, @whole_chains, @shift) }
  // Nothing else has a say in the chains, which two_plans.stet relies on.
  claim @whole_chains == chain.build(@windows, @day, @chains.size)
  claim @chains == cutting.cut_all(@whole_chains, period_for(@day, @shift))

pub fn StationPlan.new(
  windows: [Window],
  antennas: Size,
  is_listed: Bool,
  shift: Shift?,
) -> StationPlan {
  require 1 <= antennas <= 8
  claim result.windows == windows and result.chains.size == antennas and result.shift == shift
  claim (result.missed is not none) == is_listed

  day = day_for(windows)
  period = period_for(day, shift)
  whole = chain.build(windows, day, antennas)
  StationPlan {
    windows: proof_only(windows),
    shift,
    day,
    whole_chains: proof_only(whole),
    missed: if is_listed { tracking.count_missed(windows, whole, day, shift) } else { none },
    summaries: whole.map(links => coverage.summarize(links, period)),
    chains: cutting.cut_all(whole, period),
  }
}

pub fn period_for(day: Span, shift: Shift?) -> Span { shift?.span else day }

// Returns the span that the chains and the figures cover.
pub fn StationPlan.period(self) -> Span {
  claim result == if @shift is some(shift) { shift.span } else { @day }
  claim never panics

  period_for(@day, @shift)
}

pub fn StationPlan.chain_of(self, antenna: Size) -> [Link] {
  require antenna < @chains.size
  claim result == @chains[antenna] and coverage.is_ordered(result)

  // The harm: a chain has no second outside the shift for a share or a gap to count.
  claim if @shift is some(shift) {
    every link in result {
      shift.span.start <= link.span.start and link.span.end <= shift.span.end
    }
  }

  claim never panics

  @chains[antenna]
}

// Returns the link of an antenna's chain that's under way at `time`, or none outside the period.
pub fn StationPlan.link_at(self, antenna: Size, time: Second) -> read Link? {
  require antenna < @chains.size
  claim (result is not none) == (@period().start <= time < @period().end)
  claim if result is some(link) {
    @chains[antenna].has(link) and link.span.start <= time < link.span.end
  }

  // The link says the truth about that second.
  claim if result is some(link) and link.activity is :tracking(name) {
    is_visible(@windows, name, time)
  }

  claim if result is some(link) {
    (link.activity is not :gap) == any name: Text { is_visible(@windows, name, time) }
  }

  claim never panics

  period = @period()
  if time < period.start or time >= period.end { return none }
  links = @chain_of(antenna)
  link = links[coverage.position_at(links, time)]
  proof part_is_true(link, @whole_chains, antenna, @windows, @day, period, time)
  link
}

// What's left of a link says the truth about each of its seconds.
proof fn part_is_true(
  part: Link,
  whole: [List<Link>],
  antenna: Int,
  windows: [Window],
  day: Span,
  period: Span,
  time: Int,
) {
  require are_chains_for(whole, windows, day) and 0 <= antenna < whole.size
  require any link in whole[antenna] { cutting.is_part_of(part, link, period) }
  require part.span.start <= time < part.span.end
  claim if part.activity is :tracking(name) { is_visible(windows, name, time) }
  claim (part.activity is not :gap) == any name: Text { is_visible(windows, name, time) }
}

// Returns the position of the antenna that tracks some of the window, which is the only one that
// does.
pub fn StationPlan.tracker_of(self, window: Window) -> Size? {
  claim if result is some(antenna) { antenna < @chains.size }
  claim if @windows.has(window) {
    every antenna, links in @chains { (result == antenna) == tracks_some_of(links, window) }
  }

  tracking.tracker_of(window, @chains, @period())
}

pub fn StationPlan.antenna_summary(self, antenna: Size) -> Summary {
  require antenna < @chains.size
  spec whole = @whole_chains[antenna]
  claim result == @summaries[antenna] and is_summary_of(result, whole, @period())
  claim if @shift is none {
    result.handovers == range_list(0, whole.size).count(at => is_handover(whole, at))
  }

  claim result.tracked_seconds >= 0 and result.idle_seconds >= 0 and result.gap_seconds >= 0
  claim result.tracked_seconds + result.idle_seconds + result.gap_seconds == @period().length()
  claim (result.gap_seconds > 0) == any link in @chains[antenna] { link.activity is :gap }

  // The harm: an antenna is never 100.0% tracked if it's idle or has a gap, however briefly.
  claim (result.tracked_tenths() < 1000)
    == any link in @chains[antenna] { link.activity is :idle | :gap }
  claim never panics

  summary = @summaries[antenna]
  proof coverage.summary_adds_up(summary, whole, @day, @period())
  proof cutting.cut_agrees_with_summary(@chains[antenna], summary, whole, @day, @period())
  proof coverage.day_has_every_handover(whole, @day)
  summary
}

// Returns the figures for the station as a whole. Every antenna has the same gaps, and in any other
// second at least one of them is tracking.
pub fn StationPlan.summary(self) -> Summary {
  spec first = @antenna_summary(0)
  claim result.gap_seconds == first.gap_seconds
  claim result.gaps == first.gaps and result.longest_gap == first.longest_gap
  claim result.idle_seconds == 0
    and result.tracked_seconds + result.gap_seconds == @period().length()
  claim result.handovers == @summaries.sum(summary => summary.handovers)

  // The harm: a station is never 100.0% tracked if it has a gap, however short.
  claim (result.tracked_tenths() < 1000) == any link in @chains[0] { link.activity is :gap }
  claim never panics

  // The sum can't overflow, since each of the few chains has at most one handover in each second
  // of its day.
  prove @summaries.size <= 8
  prove every at, summary in @summaries {
    0 <= summary.handovers <= latest_time - earliest_time
  } by {
    coverage.handovers_are_few(@whole_chains[at], @day, @period())
  }

  own = @antenna_summary(0)
  Summary {
    ..own,
    tracked_seconds: own.tracked_seconds + own.idle_seconds,
    idle_seconds: 0,
    handovers: @summaries.sum(summary => summary.handovers),
  }
}

// A lone antenna follows the rules for one, whether or not it's listed.
pub proof fn lone_antenna_follows_its_rules(planned: StationPlan) {
  require planned.chains.size == 1
  claim lone_antenna.is_chain_for(planned.whole_chains[0], planned.windows, planned.day)

  lone_antenna.follows_from_shared_rules(planned.whole_chains, planned.windows, planned.day)
}

// The harm: a missed pass that has a second in 00:00-24:00 isn't left out of that shift's count. So
// by `shifts_add_up`, it's in just one count however those hours are divided.
pub proof fn full_shift_counts_all_missed(planned: StationPlan) {
  require planned.shift?.span == whole_day and planned.missed is not none
  claim planned.missed == planned.windows.count(window => {
    is_missed(window, planned.whole_chains) and window.span.start < 86_400 and window.span.end > 0
  })
}
