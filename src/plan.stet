// The day's plan: a catalog, and the chain of each of its stations.
import idmap { Id }
import ./catalog { Catalog, Pass, Satellite, Station }
import ./chain { Link }
import ./coverage { Summary }
import ./times { Span, seconds_per_day }

pub type Plan {
  pub readonly catalog: Catalog,
  // Every chain covers the same span, so that they can be compared.
  pub readonly day: Span,
  chains: Map<Id<Station>, List<Link>>,
  summaries: Map<Id<Station>, Summary>,
  passes_by_rise: Map<Id<Satellite>, List<Id<Pass>>>,
}
  claim every station, links in @chains {
    chain.is_chain_for(links, @catalog.windows_of(station), @day)
  }

pub fn Plan.new(take catalog: Catalog) -> Plan {
  day = day_of(catalog.passes.values)
  var chains = Map<Id<Station>, List<Link>>(), summaries = Map<Id<Station>, Summary>()
  for station in catalog.stations.by_id.ids() {
    links = chain.build(catalog.windows_of(station), day)
    summaries[station] = coverage.summarize(links)
    chains[station] = links
  }

  passes_by_rise = Map.of(catalog.satellites.by_id.ids(), satellite => {
    (satellite, sorted_passes(catalog, satellite))
  })

  Plan { catalog, day, chains, summaries, passes_by_rise }
}

pub fn Plan.chain_of(self, station: Id<Station>) -> [Link] {
  @chains.get(station) else panic("every station has a chain")
}

pub fn Plan.summary_of(self, station: Id<Station>) -> Summary {
  @summaries.get(station) else panic("every station has a summary")
}

// Returns a satellite's passes over every station, in the order in which they rise.
pub fn Plan.passes_of(self, satellite: Id<Satellite>) -> [Id<Pass>] {
  @passes_by_rise.get(satellite) else panic("every satellite has a list of passes")
}

// Returns the parts of a pass in which its station tracks its satellite.
pub fn Plan.tracked_parts(self, pass: Id<Pass>) -> List<Span> {
  name = @catalog.satellites.at(@catalog.satellite_of(pass)).name
  links = @chain_of(@catalog.station_of(pass))
  coverage.parts_within(links, @catalog.passes.at(pass).span, link => link.satellite == name)
}

fn sorted_passes(catalog: Catalog, satellite: Id<Satellite>) -> List<Id<Pass>> {
  catalog.by_satellite.members_of(satellite).sorted_by(pass => catalog.passes.at(pass).span.start)
}

// Returns midnight to midnight, stretched to take in any pass that crosses either.
fn day_of(passes: [Pass]) -> Span {
  claim result.start <= 0 and result.end >= 86_400
  claim every pass in passes {
    result.start <= pass.span.start and pass.span.end <= result.end
  }

  var day = Span { start: 0, end: seconds_per_day }
  for pass in passes {
    day = Span { start: min(day.start, pass.span.start), end: max(day.end, pass.span.end) }
  }

  day
}
