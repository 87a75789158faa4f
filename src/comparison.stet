// The stations whose antennas' chains are shown side by side.
import idmap { Id }
import ./catalog { Station }
import ./plan { Antenna, Plan }
import ./times { Second, Span }

pub type Comparison {
  // In the order in which they were added.
  pub readonly stations: List<Id<Station>> = [],
  // Each station's antennas in turn.
  pub readonly antennas: List<Antenna> = [],
  // Each time at which a link of any of their chains starts, in order.
  pub readonly switches: List<Second> = [],
  // A position in `antennas`.
  pub readonly row: Size = 0,
}
  claim @row < @antennas.size or @row == 0
  claim every i in 0..@stations.size, j in i + 1..@stations.size { @stations[i] != @stations[j] }
  claim every i in 0..@switches.size, j in i + 1..@switches.size { @switches[i] < @switches[j] }

// The list has every antenna at these stations, and no others.
spec fn are_antennas_of(antennas: [Antenna], plan: Plan, stations: [Id<Station>]) -> Bool {
  every antenna: Antenna {
    antennas.has(antenna)
      == (stations.has(antenna.station) and antenna.position < plan.list.count_at(antenna.station))
  }
}

// The times are just those at which a link of one of the antennas' chains starts.
spec fn are_switches_of(times: [Second], plan: Plan, antennas: [Antenna]) -> Bool {
  every time: Second {
    times.has(time) == any antenna in antennas { switches_at(plan, antenna, time) }
  }
}

spec fn switches_at(plan: Plan, antenna: Antenna, time: Second) -> Bool {
  plan.has(antenna) and any link in plan.chain_of(antenna) { link.span.start == time }
}

pub fn Comparison.new() -> Comparison { Comparison {} }

// Adds the station with all its antennas, or removes it if it's already there.
pub fn Comparison.toggle(edit self, plan: Plan, station: Id<Station>) {
  claim @stations.has(station) != (old @stations).has(station)
  claim every other: Id<Station> {
    other == station or @stations.has(other) == (old @stations).has(other)
  }

  claim are_antennas_of(@antennas, plan, @stations)
  claim are_switches_of(@switches, plan, @antennas)

  if @stations.find(station) is some(at) {
    _ = @stations.remove(at)
    @row -= @antennas[..@row].count(antenna => antenna.station == station)
  } else {
    @stations.push(station)
  }

  @antennas = antennas_of(plan, @stations)
  @row = min(@row, max(@antennas.size - 1, 0))
  @switches = switches_of(plan, @antennas)
}

fn antennas_of(plan: Plan, stations: [Id<Station>]) -> List<Antenna> {
  claim are_antennas_of(result, plan, stations)

  var antennas = List<Antenna>()
  for station in stations {
    antennas.append(List.filled_by(plan.list.count_at(station), position => Antenna {
      station,
      position,
    }))
  }

  antennas
}

fn switches_of(plan: Plan, antennas: [Antenna]) -> List<Second> {
  claim are_switches_of(result, plan, antennas)
  claim every i in 0..result.size, j in i + 1..result.size { result[i] < result[j] }

  var switches = List<Second>()
  for done, antenna in antennas {
    invariant are_switches_of(switches, plan, antennas[..done])

    switches.append(plan.chain_of(antenna).map(link => link.span.start))
  }

  switches.sort()
  switches.dedup()
  switches
}

pub fn Comparison.select_row(edit self, row: Size) {
  require row < @antennas.size or row == 0

  @row = row
}

// Returns none if no station has been added.
pub fn Comparison.selected(self) -> Antenna? { @antennas.get(@row) }

// Returns the span that the timelines share, which takes in each station's chain.
pub fn Comparison.scale(self, plan: Plan) -> Span {
  claim every station in @stations {
    result.start <= plan.at(station).period().start and plan.at(station).period().end <= result.end
  }

  claim if plan.shift is some(shift) { result == shift.span }

  var scale = plan.common_period()
  for station in @stations { scale = scale.stretched_to(plan.at(station).period()) }
  scale
}

// Returns the position of the last switch at or before `time`, which has to be on the scale.
pub fn Comparison.position_at(self, time: Second) -> Size {
  claim result < @switches.size and @switches[result] <= time
  claim every later in @switches[result + 1..] { time < later }

  @switches.partition_point(switch => switch <= time) - 1
}
