// The day's plan: a catalog, and the chain of each of its stations.
import idmap { Id }
import ./catalog { Catalog, Pass, PassId, Satellite, Station }
import ./chain { Link }
import ./coverage { Summary, is_summary_of }
import ./lone_antenna
import ./times { Second, Span, are_in_order, is_in_any, whole_day }
import ./visibility { Window, is_visible }

pub type Plan {
  pub readonly catalog: Catalog,
  days: Map<Id<Station>, Span>,
  chains: Map<Id<Station>, List<Link>>,
  summaries: Map<Id<Station>, Summary>,
  passes_by_rise: Map<Id<Satellite>, List<PassId>>,
}
  // Every pass's station has a chain, and its satellite has a list of passes.
  claim every pass in @catalog.passes {
    @chains.has(pass.station) and @passes_by_rise.has(pass.satellite)
  }
  // Each day and chain is the right one for all of its station's passes, and for no others.
  claim every station, day in @days { is_day_for(day, passes_at(@catalog, station)) }
  claim every station, links in @chains {
    @days.get(station) is some(day)
      and lone_antenna.is_chain_for(links, windows_at(@catalog, station), day)
  }
  claim every station, links in @chains {
    @summaries.get(station) is some(summary) and is_summary_of(summary, links)
  }
  claim every satellite, ids in @passes_by_rise {
    are_passes_of(ids, @catalog.passes, satellite) and are_by_rise(ids, @catalog.passes)
  }

// The day is a whole one that has every pass within it, and is no longer than that takes.
pub spec fn is_day_for(day: Span, passes: [Pass]) -> Bool {
  day.start <= 0
    and day.end >= 86_400
    and every pass in passes { day.start <= pass.span.start and pass.span.end <= day.end }
    and (day.start == 0 or any pass in passes { pass.span.start == day.start })
    and (day.end == 86_400 or any pass in passes { pass.span.end == day.end })
}

spec fn passes_at(catalog: Catalog, station: Id<Station>) -> [Pass] {
  catalog.passes.filter(pass => pass.station == station)
}

spec fn windows_at(catalog: Catalog, station: Id<Station>) -> [Window] {
  passes_at(catalog, station).map(pass => {
    Window { satellite: name_of(catalog, pass), span: pass.span }
  })
}

spec fn name_of(catalog: Catalog, pass: Pass) -> Text {
  catalog.satellites.get(pass.satellite)?.name else ""
}

// The list has each of the satellite's passes once, and no others.
spec fn are_passes_of(ids: [PassId], passes: [Pass], satellite: Id<Satellite>) -> Bool {
  every id in ids { passes.get(Int(id))?.satellite == satellite }
    and every at, pass in passes {
      if pass.satellite == satellite {
        any id in ids { Int(id) == at }
      }
    }
    and every i in 0..ids.size, j in i + 1..ids.size { ids[i] != ids[j] }
}

spec fn are_by_rise(ids: [PassId], passes: [Pass]) -> Bool {
  every i in 0..ids.size, j in i..ids.size {
    passes.get(Int(ids[i])) is some(earlier)
      and passes.get(Int(ids[j])) is some(later)
      and earlier.span.start <= later.span.start
  }
}

spec fn is_under_way(pass: Pass, station: Id<Station>, second: Int) -> Bool {
  pass.station == station and pass.span.start <= second < pass.span.end
}

// A satellite is visible in a station's windows just when it has a pass under way there.
proof fn windows_are_passes(catalog: Catalog, station: Id<Station>, second: Int) {
  claim every name: Text {
    if is_visible(windows_at(catalog, station), name, second) {
      any pass in catalog.passes {
        is_under_way(pass, station, second) and name_of(catalog, pass) == name
      }
    }
  }

  claim every pass in catalog.passes {
    if is_under_way(pass, station, second) {
      is_visible(windows_at(catalog, station), name_of(catalog, pass), second)
    }
  }
}

pub fn Plan.new(take catalog: Catalog) -> Plan {
  claim identical(result.catalog, old catalog)

  var days = Map<Id<Station>, Span>()
  var chains = Map<Id<Station>, List<Link>>(), summaries = Map<Id<Station>, Summary>()
  for station, passes in catalog.passes.group_by(pass => pass.station) {
    invariant every done, links in chains {
      days.get(done) is some(day)
        and lone_antenna.is_chain_for(links, windows_at(catalog, done), day)
    }

    windows = passes.map(pass => {
      Window { satellite: catalog.satellites.at(pass.satellite).name, span: pass.span }
    })

    day = day_for(passes)
    links = chain.build(windows, day, 1)[0]
    prove windows == windows_at(catalog, station)
    days[station] = day
    summaries[station] = coverage.summarize(links)
    chains[station] = links
  }

  passes_by_rise = sort_passes(catalog)
  Plan { catalog, days, chains, summaries, passes_by_rise }
}

// Returns the span that a station's chain covers.
pub fn Plan.day_of(self, station: Id<Station>) -> Span {
  require @catalog.stations.has(station)
  claim is_day_for(result, passes_at(@catalog, station))
  claim never panics

  @days.get(station) else panic("every station has a day")
}

pub fn Plan.chain_of(self, station: Id<Station>) -> [Link] {
  require @catalog.stations.has(station)
  claim lone_antenna.is_chain_for(result, windows_at(@catalog, station), @day_of(station))
  claim never panics

  @chains.get(station) else panic("every station has a chain")
}

// Returns the link of a station's chain that's under way at `time`, or none outside its day.
pub fn Plan.link_at(self, station: Id<Station>, time: Second) -> read Link? {
  require @catalog.stations.has(station)
  claim (result is not none) == (@day_of(station).start <= time < @day_of(station).end)
  claim if result is some(link) {
    @chain_of(station).has(link) and link.span.start <= time < link.span.end
  }

  // The harm, told from the passes alone: it never names a satellite that has no pass over this
  // station at that second, and is never a gap or none while there's such a pass.
  claim if result is some(link) and link.activity is :tracking(name) {
    any pass in @catalog.passes {
      is_under_way(pass, station, time) and name_of(@catalog, pass) == name
    }
  } else {
    every pass in @catalog.passes { not is_under_way(pass, station, time) }
  }

  claim never panics

  proof windows_are_passes(@catalog, station, time)
  day = @day_of(station)
  if time < day.start or time >= day.end { return none }
  links = @chain_of(station)
  links[coverage.link_at(links, time)]
}

pub fn Plan.summary_of(self, station: Id<Station>) -> Summary {
  require @catalog.stations.has(station)
  claim is_summary_of(result, @chain_of(station))
  claim result.tracked_seconds + result.gap_seconds == @day_of(station).length()

  // The harm: a station is never 100.0% tracked if it has a gap, however short.
  claim (result.tracked_tenths() < 1000) == any link in @chain_of(station) { link.activity is :gap }
  claim never panics

  spec day = @days[station]
  proof coverage.summary_adds_up(@summaries[station], @chains[station], day.start, day.end)
  @summaries.get(station) else panic("every station has a summary")
}

// The harm: whatever other stations' passes two plans have, a station that sees the same in both
// has the same chain and figures in both.
pub proof fn other_stations_change_nothing(a: Plan, in_a: Id<Station>, b: Plan, in_b: Id<Station>) {
  require a.catalog.stations.has(in_a) and b.catalog.stations.has(in_b)
  require windows_at(a.catalog, in_a) == windows_at(b.catalog, in_b)
  claim a.chain_of(in_a) == b.chain_of(in_b) and a.summary_of(in_a) == b.summary_of(in_b)

  prove a.day_of(in_a) == b.day_of(in_b)

  windows = windows_at(a.catalog, in_a)
  lone_antenna.chain_is_unique(a.chain_of(in_a), b.chain_of(in_b), windows, a.day_of(in_a))
}

// Returns a satellite's passes over every station, in the order in which they rise.
pub fn Plan.passes_of(self, satellite: Id<Satellite>) -> [PassId] {
  require @catalog.satellites.has(satellite)
  claim are_passes_of(result, @catalog.passes, satellite) and are_by_rise(result, @catalog.passes)
  claim never panics

  @passes_by_rise.get(satellite) else panic("every satellite has a list of passes")
}

// Returns the parts of a pass in which its station tracks its satellite.
pub fn Plan.tracked_parts(self, pass: Pass) -> List<Span> {
  require @catalog.stations.has(pass.station) and @catalog.satellites.has(pass.satellite)
  claim are_in_order(result)
  claim every second: Int {
    is_in_any(result, second)
      == (pass.span.start <= second < pass.span.end and any link in @chain_of(pass.station) {
        link.span.start <= second < link.span.end and link.tracks(name_of(@catalog, pass))
      })
  }

  name = @catalog.satellites.at(pass.satellite).name
  coverage.parts_within(@chain_of(pass.station), pass.span, link => link.tracks(name))
}

fn sort_passes(catalog: Catalog) -> Map<Id<Satellite>, List<PassId>> {
  claim every pass in catalog.passes { result.has(pass.satellite) }
  claim every satellite, ids in result {
    are_passes_of(ids, catalog.passes, satellite) and are_by_rise(ids, catalog.passes)
  }

  var by_satellite = Map<Id<Satellite>, List<PassId>>()
  for id: PassId, pass in catalog.passes {
    invariant every earlier in catalog.passes[..Int(id)] { by_satellite.has(earlier.satellite) }
    invariant every satellite, ids in by_satellite {
      are_passes_of(ids, catalog.passes[..Int(id)], satellite)
    }

    by_satellite.get_or_insert(pass.satellite, []).push(id)
  }

  for _, edit ids in by_satellite { ids.sort_by_int(id => catalog.passes[id].span.start) }
  by_satellite
}

// Returns midnight to midnight, stretched to take in any pass that crosses either.
fn day_for(passes: [Pass]) -> Span {
  claim is_day_for(result, passes)

  var day = whole_day
  for pass in passes { day = day.stretched_to(pass.span) }
  day
}
