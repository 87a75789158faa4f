// The stations whose chains are shown side by side.
import idmap { Id }
import ./catalog { Station }
import ./plan { Antenna, Plan }
import ./times { Second, Span, whole_day }

pub type Comparison {
  // In the order in which they were added.
  pub readonly stations: List<Id<Station>> = [],
  // Each time at which a link of any of their chains starts, in order.
  pub readonly switches: List<Second> = [],
  pub readonly row: Size = 0,
}
  claim @row < @stations.size or @row == 0
  claim every i in 0..@stations.size, j in i + 1..@stations.size { @stations[i] != @stations[j] }
  claim every i in 0..@switches.size, j in i + 1..@switches.size { @switches[i] < @switches[j] }

// The times are just those at which a link of one of the stations' chains starts.
spec fn are_switches_of(times: [Second], plan: Plan, stations: [Id<Station>]) -> Bool {
  every time: Second {
    times.has(time) == any station in stations { switches_at(plan, station, time) }
  }
}

spec fn switches_at(plan: Plan, station: Id<Station>, time: Second) -> Bool {
  plan.catalog.stations.has(station)
    and any link in plan.chain_of(Antenna { station }) { link.span.start == time }
}

pub fn Comparison.new() -> Comparison { Comparison {} }

// Adds the station, or removes it if it's already there.
pub fn Comparison.toggle(edit self, plan: Plan, station: Id<Station>) {
  claim @stations.has(station) != (old @stations).has(station)
  claim every other: Id<Station> {
    other == station or @stations.has(other) == (old @stations).has(other)
  }

  claim are_switches_of(@switches, plan, @stations)

  if @stations.find(station) is some(at) {
    _ = @stations.remove(at)
    if at < @row or (@row == @stations.size and @row > 0) { @row -= 1 }
  } else {
    @stations.push(station)
  }

  @switches = switches_of(plan, @stations)
}

fn switches_of(plan: Plan, stations: [Id<Station>]) -> List<Second> {
  claim are_switches_of(result, plan, stations)
  claim every i in 0..result.size, j in i + 1..result.size { result[i] < result[j] }

  var switches = List<Second>()
  for done, station in stations {
    invariant are_switches_of(switches, plan, stations[..done])

    switches.append(plan.chain_of(Antenna { station }).map(link => link.span.start))
  }

  switches.sort()
  switches.dedup()
  switches
}

pub fn Comparison.select_row(edit self, row: Size) {
  require row < @stations.size or row == 0

  @row = row
}

// Returns none if no station has been added.
pub fn Comparison.selected(self) -> Id<Station>? { @stations.get(@row) }

// Returns the span that the timelines share, which takes in each station's chain.
pub fn Comparison.span(self, plan: Plan) -> Span {
  claim every station in @stations {
    result.start <= plan.day_of(station).start and plan.day_of(station).end <= result.end
  }

  var span = whole_day
  for station in @stations { span = span.stretched_to(plan.day_of(station)) }
  span
}

// Returns the position of the last switch at or before `time`, which has to be within `span`.
pub fn Comparison.switch_at(self, time: Second) -> Size {
  claim result < @switches.size and @switches[result] <= time
  claim every later in @switches[result + 1..] { time < later }

  @switches.partition_point(switch => switch <= time) - 1
}
