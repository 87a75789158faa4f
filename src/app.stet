// Where the operator is in the plan. This module knows nothing about the terminal.
import idmap { Id }
import ./catalog { Pass, PassId, Satellite, Station }
import ./chain { Link }
import ./comparison { Comparison }
import ./picker { Picker }
import ./plan { Antenna, Plan }
import ./times { Second, earliest_time }

pub type Screen = stations | satellites | compare

pub data App {
  screen: Screen = :stations,
  stations: Picker<Station>,
  // The antenna that's shown under Stations. `follow_station` keeps it at the selected station.
  antenna: Antenna? = none,
  satellites: Picker<Satellite>,
  comparison: Comparison = Comparison.new(),
  // The time that's being looked at. It selects the nearest link in every chain, so that moving
  // between stations keeps to the same moment. Until one is chosen, that's the first link.
  time: Second = earliest_time,
  // If this isn't one of the chosen satellite's passes, its first is selected.
  pass: PassId? = none,
}

pub fn App.new(plan: Plan) -> App {
  App {
    stations: Picker.new(plan.catalog.stations),
    satellites: Picker.new(plan.catalog.satellites),
  }
}

// Moves this many screens to the right, and round again from the left.
pub fn App.turn_screen(edit self, steps: Int) {
  @screen = Screen.all[(Int(@screen) + steps).floor_mod(Screen.all.size)]
}

pub fn App.open_antenna(edit self, antenna: Antenna) {
  @screen = :stations
  @stations.jump_to(antenna.station)
  @antenna = antenna
}

// Goes to the first antenna if another station has been selected.
pub fn App.follow_station(edit self) {
  selected = @stations.selected()
  if @antenna?.station != selected { @antenna = selected.map(station => Antenna { station }) }
}

// Goes to the station's next antenna, and round again from the first.
pub fn App.turn_antenna(edit self, plan: Plan) {
  if edit @antenna is some(antenna) {
    antenna.position = (antenna.position + 1) % plan.list.count_at(antenna.station)
  }
}

// Goes from a link of a station's chain to the pass that it begins in, if it tracks a satellite.
pub fn App.open_link(edit self, plan: Plan, station: Id<Station>, link: Link) {
  :tracking(name) = link.activity else return
  satellite = plan.catalog.satellites.find(name) else panic("a link's satellite is in the catalog")
  @screen = :satellites
  @satellites.jump_to(satellite)
  found = plan.passes_of(satellite).first_where(id => {
    pass = plan.catalog.passes[id]
    pass.station == station and pass.span.start <= link.span.start < pass.span.end
  })

  @pass = found else panic("a link begins in a pass")
}

// Goes from a pass to the link that tracks it, or else to where it rises in the first antenna's
// chain.
pub fn App.open_pass(edit self, plan: Plan, pass: Pass) {
  antenna = plan.tracker_of(pass) else Antenna { station: pass.station }
  @open_antenna(antenna)

  // A pass can rise before the shift, or just as the day ends if it has no length.
  rise = plan.at(pass.station).period().nearest(pass.span.start)
  @time = plan.tracked_parts(pass, antenna).first()?.start else rise
}
