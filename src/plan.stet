// The day's plan: a catalog, and the chain of each of its stations.
import idmap { Id }
import ./catalog { Catalog, Pass, Station }
import ./chain { Link }
import ./coverage { Summary }
import ./times { Span, seconds_per_day }

pub type Plan {
  pub readonly catalog: Catalog,
  // Every chain covers the same span, so that they can be compared.
  pub readonly day: Span,
  chains: Map<Id<Station>, List<Link>>,
  summaries: Map<Id<Station>, Summary>,
}
  claim every station, links in @chains {
    chain.is_chain_for(links, @catalog.windows_of(station), @day)
  }

pub fn Plan.new(take catalog: Catalog) -> Plan {
  day = day_of(catalog.passes.values)
  var chains = Map<Id<Station>, List<Link>>(), summaries = Map<Id<Station>, Summary>()
  for station in catalog.stations.by_id.ids() {
    links = chain.build(catalog.windows_of(station), day)
    summaries[station] = coverage.summarize(links)
    chains[station] = links
  }

  Plan { catalog, day, chains, summaries }
}

pub fn Plan.chain_of(self, station: Id<Station>) -> [Link] {
  @chains.get(station) else panic("every station has a chain")
}

pub fn Plan.summary_of(self, station: Id<Station>) -> Summary {
  @summaries.get(station) else panic("every station has a summary")
}

// Returns midnight to midnight, stretched to take in any pass that crosses either.
fn day_of(passes: [Pass]) -> Span {
  claim result.start <= 0 and result.end >= 86_400
  claim every pass in passes {
    result.start <= pass.span.start and pass.span.end <= result.end
  }

  var day = Span { start: 0, end: seconds_per_day }
  for pass in passes {
    day = Span { start: min(day.start, pass.span.start), end: max(day.end, pass.span.end) }
  }

  day
}
