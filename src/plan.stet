// The day's plan: a catalog, and the chain of each antenna at each of its stations. With a
// shift, the whole day is still planned, but only the shift's part of it is kept.
part two_plans

import idmap { Id }
import ./antenna_list { AntennaList }
import ./catalog { Catalog, Pass, PassId, Satellite, Station }
import ./chain { Link }
import ./coverage { Summary, are_summaries_of, is_handover, is_summary_of }
import ./cutting { are_cuts_of }
import ./lone_antenna
import ./satellite_passes { are_by_rise, are_passes_of, sort_passes }
import ./shift { Shift }
import ./station_day { day_for, is_day_for }
import ./times { Second, Span, are_in_order, is_in_any, whole_day }
import ./tracking { is_missed, missed_in, tracks_some_of }
import ./visibility { Window, are_within, is_visible }

// One of a station's antennas, by its position in the list. A station that isn't listed has one.
pub data Antenna { station: Id<Station>, position: Size = 0 }

pub type Plan {
  pub readonly catalog: Catalog,
  pub readonly list: AntennaList,
  pub readonly shift: Shift?,
  days: Map<Id<Station>, Span>,
  // These three have an item for each of the station's antennas. The chains are cut to the shift.
  whole_chains: ProofOnly<SpecMap<Id<Station>, List<List<Link>>>>,
  chains: Map<Id<Station>, List<List<Link>>>,
  summaries: Map<Id<Station>, List<Summary>>,
  // Only listed stations show this, so the others are spared the work.
  missed: Map<Id<Station>, Size>,
  passes_by_rise: Map<Id<Satellite>, List<PassId>>,
}
  // Every pass's station has a chain, and its satellite has a list of passes.
  claim every pass in @catalog.passes {
    @chains.has(pass.station) and @passes_by_rise.has(pass.satellite)
  }
  // Each day and chain is the right one for all of its station's passes, and for no others.
  claim every station, day in @days { is_day_for(day, windows_at(@catalog, station)) }
  claim every station, chains in @chains {
    @days.get(station) is some(day)
      and @whole_chains.get(station) is some(whole)
      and whole.size == @list.count_at(station)
      and chain.are_chains_for(whole, windows_at(@catalog, station), day)
      and are_within(windows_at(@catalog, station), day)
      and whole == chain.build(windows_at(@catalog, station), day, whole.size)
      and are_cuts_of(chains, whole, period_for(day, @shift))
      and chains == cutting.cut_all(whole, period_for(day, @shift))
      and (@shift is not none or chains == whole)
  }
  claim every station, _ in @chains {
    @days.get(station) is some(day)
      and @whole_chains.get(station) is some(whole)
      and @summaries.get(station) is some(summaries)
      and are_summaries_of(summaries, whole, period_for(day, @shift))
  }
  claim every station, _ in @chains {
    if @list.has(station) and @whole_chains.get(station) is some(whole) {
      @missed.get(station) == missed_in(windows_at(@catalog, station), whole, @shift)
    }
  }
  claim every satellite, ids in @passes_by_rise {
    are_passes_of(ids, @catalog.passes, satellite, @shift) and are_by_rise(ids, @catalog.passes)
  }

spec fn passes_at(catalog: Catalog, station: Id<Station>) -> [Pass] {
  catalog.passes.filter(pass => pass.station == station)
}

spec fn windows_at(catalog: Catalog, station: Id<Station>) -> [Window] {
  passes_at(catalog, station).map(pass => {
    Window { satellite: name_of(catalog, pass), span: pass.span }
  })
}

spec fn name_of(catalog: Catalog, pass: Pass) -> Text {
  catalog.satellites.get(pass.satellite)?.name else ""
}

spec fn is_under_way(pass: Pass, station: Id<Station>, second: Int) -> Bool {
  pass.station == station and pass.span.start <= second < pass.span.end
}

// A satellite is visible in a station's windows just when it has a pass under way there.
proof fn windows_are_passes(catalog: Catalog, station: Id<Station>, second: Int) {
  claim every name: Text {
    if is_visible(windows_at(catalog, station), name, second) {
      any pass in catalog.passes {
        is_under_way(pass, station, second) and name_of(catalog, pass) == name
      }
    }
  }

  claim every pass in catalog.passes {
    if is_under_way(pass, station, second) {
      is_visible(windows_at(catalog, station), name_of(catalog, pass), second)
    }
  }
}

pub fn Plan.new(
  take catalog: Catalog,
  take list: AntennaList = AntennaList.new(),
  shift: Shift? = none,
) -> Plan {
  claim identical(result.catalog, old catalog) and identical(result.list, old list)
  claim result.shift == shift

  var days = Map<Id<Station>, Span>(), chains = Map<Id<Station>, List<List<Link>>>()
  var summaries = Map<Id<Station>, List<Summary>>(), missed = Map<Id<Station>, Size>()
  spec var whole_chains = SpecMap<Id<Station>, List<List<Link>>>()
  for station, passes in catalog.passes.group_by(pass => pass.station) {
    invariant every done, shown in chains {
      days.get(done) is some(day)
        and whole_chains.get(done) is some(whole)
        and whole.size == list.count_at(done)
        and chain.are_chains_for(whole, windows_at(catalog, done), day)
        and are_within(windows_at(catalog, done), day)
        and whole == chain.build(windows_at(catalog, done), day, whole.size)
        and are_cuts_of(shown, whole, period_for(day, shift))
        and shown == cutting.cut_all(whole, period_for(day, shift))
        and (shift is not none or shown == whole)
    }

    windows = passes.map(pass => {
      Window { satellite: catalog.satellites.at(pass.satellite).name, span: pass.span }
    })

    day = day_for(windows)
    built = chain.build(windows, day, list.count_at(station))
    prove windows == windows_at(catalog, station)
    days[station] = day
    spec whole_chains = whole_chains.with_entry(station, built)

    if list.has(station) {
      missed[station] = tracking.count_missed(windows, built, day, shift)
    }

    period = period_for(day, shift)
    summaries[station] = built.map(links => coverage.summarize(links, period))
    chains[station] = cutting.cut_all(built, period)
  }

  passes_by_rise = sort_passes(catalog, shift)
  Plan {
    catalog,
    list,
    shift,
    days,
    whole_chains: proof_only(whole_chains),
    chains,
    summaries,
    missed,
    passes_by_rise,
  }
}

pub fn Plan.day_of(self, station: Id<Station>) -> Span {
  require @catalog.stations.has(station)
  claim is_day_for(result, windows_at(@catalog, station))
  claim never panics

  @days.get(station) else panic("every station has a day")
}

// Returns the shift, or else midnight to midnight. Every station's period has at least this.
pub fn Plan.common_period(self) -> Span { period_for(whole_day, @shift) }

// Returns a station's period, which its chains and figures cover. That's the shift, or else its
// day.
pub fn Plan.period_of(self, station: Id<Station>) -> Span {
  require @catalog.stations.has(station)
  claim result == if @shift is some(shift) { shift.span } else { @day_of(station) }
  claim never panics

  period_for(@day_of(station), @shift)
}

fn period_for(day: Span, shift: Shift?) -> Span { shift?.span else day }

pub fn Plan.has(self, antenna: Antenna) -> Bool {
  @catalog.stations.has(antenna.station) and antenna.position < @list.count_at(antenna.station)
}

// Returns a name such as Kiruna/KI-2, or just the station's if that isn't listed.
pub fn Plan.full_name(self, antenna: Antenna) -> Text {
  require @has(antenna)

  station = @catalog.stations.at(antenna.station).name
  names = @list.names_at(antenna.station)
  if names.is_empty() { station } else { "{station}/{names[antenna.position]}" }
}

spec fn Plan.whole_chains_at(self, station: Id<Station>) -> [List<Link>] {
  @whole_chains.get(station) else []
}

// Returns a chain for each of the station's antennas.
fn Plan.chains_at(self, station: Id<Station>) -> [List<Link>] {
  require @catalog.stations.has(station)
  claim result.size == @list.count_at(station)
  spec whole = @whole_chains_at(station)
  claim chain.are_chains_for(whole, windows_at(@catalog, station), @day_of(station))
  claim are_cuts_of(result, whole, @period_of(station))
  claim if @shift is none { result == whole }
  claim never panics

  @chains.get(station) else panic("every station has its chains")
}

pub fn Plan.chain_of(self, antenna: Antenna) -> [Link] {
  require @has(antenna)
  spec station = antenna.station
  claim result == @chains_at(station)[antenna.position] and coverage.is_ordered(result)

  // The harm: a chain has no second outside the shift for a share or a gap to count.
  claim if @shift is some(shift) {
    every link in result {
      shift.span.start <= link.span.start and link.span.end <= shift.span.end
    }
  }

  // A lone antenna follows the rules for one, whether or not it's listed.
  spec whole = @whole_chains_at(station)
  claim if @list.count_at(station) == 1 {
    lone_antenna.is_chain_for(whole[0], windows_at(@catalog, station), @day_of(station))
  }

  claim never panics

  chains = @chains_at(antenna.station)
  spec day = @day_of(station)
  prove if whole.size == 1 {
    lone_antenna.is_chain_for(whole[0], windows_at(@catalog, station), day)
  } by {
    lone_antenna.follows_from_shared_rules(whole, windows_at(@catalog, station), day)
  }

  chains[antenna.position]
}

// Returns the link of an antenna's chain that's under way at `time`, or none outside its period.
pub fn Plan.link_at(self, antenna: Antenna, time: Second) -> read Link? {
  require @has(antenna)
  spec station = antenna.station
  spec is_shown = @period_of(station).start <= time < @period_of(station).end
  claim (result is not none) == is_shown
  claim if result is some(link) {
    @chain_of(antenna).has(link) and link.span.start <= time < link.span.end
  }

  // The harm, told from the passes alone: it never names a satellite that has no pass over this
  // station at that second, and is a gap just if there's no such pass. With no shift, it leaves out
  // no second of a pass.
  claim if result is some(link) and link.activity is :tracking(name) {
    any pass in @catalog.passes {
      is_under_way(pass, station, time) and name_of(@catalog, pass) == name
    }
  }

  claim if is_shown or @shift is none {
    (result is some(link) and link.activity is not :gap)
      == any pass in @catalog.passes { is_under_way(pass, station, time) }
  }

  claim never panics

  proof windows_are_passes(@catalog, station, time)
  period = @period_of(antenna.station)
  if time < period.start or time >= period.end { return none }
  links = @chain_of(antenna)
  link = links[coverage.position_at(links, time)]
  spec whole = @whole_chains_at(station)
  proof part_is_true(
    link,
    whole,
    antenna.position,
    windows_at(@catalog, station),
    @day_of(station),
    period,
    time,
  )
  link
}

// What's left of a link says the truth about each of its seconds.
proof fn part_is_true(
  part: Link,
  chains: [List<Link>],
  position: Int,
  windows: [Window],
  day: Span,
  period: Span,
  time: Int,
) {
  require chain.are_chains_for(chains, windows, day) and 0 <= position < chains.size
  require any link in chains[position] { cutting.is_part_of(part, link, period) }
  require part.span.start <= time < part.span.end
  claim if part.activity is :tracking(name) { is_visible(windows, name, time) }
  claim (part.activity is not :gap) == any name: Text { is_visible(windows, name, time) }
}

pub fn Plan.antenna_summary(self, antenna: Antenna) -> Summary {
  require @has(antenna)
  spec whole = @whole_chains_at(antenna.station)[antenna.position]
  claim is_summary_of(result, whole, @period_of(antenna.station))
  claim if @shift is none {
    result.handovers == range_list(0, whole.size).count(at => is_handover(whole, at))
  }

  claim result.tracked_seconds >= 0 and result.idle_seconds >= 0 and result.gap_seconds >= 0
  claim result.tracked_seconds + result.idle_seconds + result.gap_seconds
    == @period_of(antenna.station).length()

  // The harm: an antenna is never 100.0% tracked if it's idle or has a gap, however briefly.
  claim (result.tracked_tenths() < 1000)
    == any link in @chain_of(antenna) { link.activity is :idle | :gap }
  claim never panics

  summary = @summaries_at(antenna.station)[antenna.position]
  spec period = @period_of(antenna.station)
  proof coverage.summary_adds_up(summary, whole, @day_of(antenna.station), period)
  proof cutting.cut_agrees_with_summary(
    @chain_of(antenna),
    summary,
    whole,
    @day_of(antenna.station),
    period,
  )
  proof coverage.day_has_every_handover(whole, @day_of(antenna.station))
  summary
}

fn Plan.summaries_at(self, station: Id<Station>) -> [Summary] {
  require @catalog.stations.has(station)
  claim are_summaries_of(result, @whole_chains_at(station), @period_of(station))
  claim never panics

  @summaries.get(station) else panic("every station has its summaries")
}

// Every antenna has the same gaps, and in any other second at least one of them is tracking.
pub fn Plan.station_summary(self, station: Id<Station>) -> Summary {
  require @catalog.stations.has(station)
  spec first = @antenna_summary(Antenna { station })
  claim result.gap_seconds == first.gap_seconds
  claim result.gaps == first.gaps and result.longest_gap == first.longest_gap
  claim result.idle_seconds == 0
    and result.tracked_seconds + result.gap_seconds == @period_of(station).length()
  claim result.handovers == @summaries_at(station).sum(summary => summary.handovers)

  // The harm: a station is never 100.0% tracked if it has a gap, however short.
  claim (result.tracked_tenths() < 1000)
    == any link in @chain_of(Antenna { station }) { link.activity is :gap }
  claim never panics

  own = @antenna_summary(Antenna { station })

  // The first antenna has some seconds of gap just if its chain has a gap.
  spec period = @period_of(station)
  spec links = @whole_chains_at(station)[0]
  proof coverage.summary_adds_up(own, links, @day_of(station), period)
  proof cutting.cut_agrees_with_summary(
    @chain_of(Antenna { station }),
    own,
    links,
    @day_of(station),
    period,
  )

  summaries = @summaries_at(station)
  spec whole = @whole_chains_at(station)
  prove every at, summary in summaries { 0 <= summary.handovers <= whole[at].size }
  prove summaries.size <= 8 and every summary in summaries { 0 <= summary.handovers <= 1 << 56 }
  Summary {
    ..own,
    tracked_seconds: own.tracked_seconds + own.idle_seconds,
    idle_seconds: 0,
    handovers: summaries.sum(summary => summary.handovers),
  }
}

// Returns how many of a listed station's passes have a length, and no second that's tracked. With
// a shift, it counts those whose last second before 24:00 is in it.
pub fn Plan.missed_at(self, station: Id<Station>) -> Size {
  require @catalog.stations.has(station) and @list.has(station)
  claim result == missed_in(windows_at(@catalog, station), @whole_chains_at(station), @shift)

  // The harm: a missed pass that has a second in 00:00-24:00 isn't left out of that shift's count.
  // So by `shifts_add_up`, it's in just one count however those hours are divided.
  claim if @shift?.span == whole_day {
    result == windows_at(@catalog, station).count(window => {
      is_missed(window, @whole_chains_at(station))
        and window.span.start < 86_400
        and window.span.end > 0
    })
  }

  claim never panics

  @missed.get(station) else panic("every listed station has a count")
}

// Returns a satellite's passes over every station, in the order in which they rise. With a shift,
// it returns those that have a second in it.
pub fn Plan.passes_of(self, satellite: Id<Satellite>) -> [PassId] {
  require @catalog.satellites.has(satellite)
  claim are_passes_of(result, @catalog.passes, satellite, @shift)
    and are_by_rise(result, @catalog.passes)
  claim never panics

  @passes_by_rise.get(satellite) else panic("every satellite has a list of passes")
}

// Returns the antenna whose chain tracks some of the pass, which is the only one that does.
pub fn Plan.tracker_of(self, pass: Pass) -> Antenna? {
  require @catalog.stations.has(pass.station) and @catalog.satellites.has(pass.satellite)
  claim if result is some(antenna) { antenna.station == pass.station and @has(antenna) }
  claim if @catalog.passes.has(pass) {
    every position, links in @chains_at(pass.station) {
      (result?.position == position)
        == tracks_some_of(links, Window { satellite: name_of(@catalog, pass), span: pass.span })
    }
  }

  window = Window { satellite: @catalog.satellites.at(pass.satellite).name, span: pass.span }
  position = try tracking.tracker_of(window, @chains_at(pass.station), @period_of(pass.station))
  Antenna { station: pass.station, position }
}

// Returns the parts of a pass in which this antenna's chain tracks its satellite.
pub fn Plan.tracked_parts(self, pass: Pass, antenna: Antenna) -> List<Span> {
  require @has(antenna)
    and antenna.station == pass.station
    and @catalog.satellites.has(pass.satellite)
  claim are_in_order(result)
  claim every second: Int {
    is_in_any(result, second)
      == (pass.span.start <= second < pass.span.end and any link in @chain_of(antenna) {
        link.span.start <= second < link.span.end and link.tracks(name_of(@catalog, pass))
      })
  }

  // The harm: no second outside the shift counts as tracked.
  claim if @shift is some(shift) {
    every second: Int {
      if is_in_any(result, second) { shift.span.start <= second < shift.span.end }
    }
  }

  name = @catalog.satellites.at(pass.satellite).name
  coverage.parts_within(@chain_of(antenna), pass.span, link => link.tracks(name))
}
