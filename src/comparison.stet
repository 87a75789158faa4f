// The stations whose chains are shown side by side.
import idmap { Id }
import ./catalog { Station }
import ./plan { Plan }
import ./times { Second }

pub type Comparison {
  // In the order in which they were added.
  pub readonly stations: List<Id<Station>> = [],
  // Each time at which a link of any of their chains starts, in order.
  pub readonly switches: List<Second> = [],
  pub readonly row: Size = 0,
}
  claim @row < @stations.size or @row == 0

pub fn Comparison.new() -> Comparison { Comparison {} }

// Adds the station, or removes it if it's already there.
pub fn Comparison.toggle(edit self, plan: Plan, station: Id<Station>) {
  if @stations.find(station) is some(at) {
    _ = @stations.remove(at)
    if at < @row or (@row == @stations.size and @row > 0) { @row -= 1 }
  } else {
    @stations.push(station)
  }

  @switches = @stations.flat_map(each => plan.chain_of(each).map(link => link.span.start))
  @switches.sort()
  @switches.dedup()
}

pub fn Comparison.select_row(edit self, row: Size) {
  require row < @stations.size or row == 0

  @row = row
}

// Returns none if no station has been added.
pub fn Comparison.selected(self) -> Id<Station>? { @stations.get(@row) }

// Returns the position of the last switch at or before `time`, which has to be within the day.
pub fn Comparison.switch_at(self, time: Second) -> Size {
  @switches.partition_point(switch => switch <= time) - 1
}
