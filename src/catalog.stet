// The stations, the satellites, and the passes that link them.
import idmap { Groups, Id, IdMap, NamedIdMap }
import ./times { Span }
import ./visibility { Window }

pub data Station { name: Text }
pub data Satellite { name: Text }

// A time for which one satellite is predicted to be visible from one station.
pub data Pass { span: Span }

pub type Catalog {
  pub readonly stations: NamedIdMap<Text, Station> = NamedIdMap.new(),
  pub readonly satellites: NamedIdMap<Text, Satellite> = NamedIdMap.new(),
  pub readonly passes: IdMap<Pass> = IdMap.new(),
  pub readonly by_station: Groups<Station, Pass> = Groups.new(),
  pub readonly by_satellite: Groups<Satellite, Pass> = Groups.new(),
}
  // No link dangles, and every pass has a station and a satellite.
  claim @by_station.joins(@stations.by_id, @passes)
  claim @by_satellite.joins(@satellites.by_id, @passes)
  claim every pass: Id<Pass> {
    if @passes.has(pass) {
      @by_station.owner_of(pass) is not none and @by_satellite.owner_of(pass) is not none
    }
  }

pub fn Catalog.new() -> Catalog { Catalog {} }

// Adds a pass, and its station and satellite if they're new.
pub fn Catalog.add_pass(edit self, station: Text, satellite: Text, span: Span) {
  station_id = @stations.find_or_add_by(station, _ => Station { name: station })
  satellite_id = @satellites.find_or_add_by(satellite, _ => Satellite { name: satellite })
  pass = @passes.add(Pass { span })
  @by_station.put(station_id, pass)
  @by_satellite.put(satellite_id, pass)
}

pub fn Catalog.station_of(self, pass: Id<Pass>) -> Id<Station> {
  @by_station.owner_of(pass) else panic("every pass has a station")
}

pub fn Catalog.satellite_of(self, pass: Id<Pass>) -> Id<Satellite> {
  @by_satellite.owner_of(pass) else panic("every pass has a satellite")
}

// Returns a window for each of a station's passes.
pub fn Catalog.windows_of(self, station: Id<Station>) -> List<Window> {
  @by_station.members_of(station).map(pass => {
    Window { satellite: @satellites.at(@satellite_of(pass)).name, span: @passes.at(pass).span }
  })
}
