// The stations, the satellites, and the passes that link them.
import idmap { Id, NamedIdMap }
import ./times { Span }

pub data Station { name: Text }
pub data Satellite { name: Text }

// A time for which one satellite is predicted to be visible from one station.
pub data Pass { station: Id<Station>, satellite: Id<Satellite>, span: Span }
pub type PassId = index of Catalog.passes

pub type Catalog {
  pub readonly stations: NamedIdMap<Text, Station> = NamedIdMap.new(),
  pub readonly satellites: NamedIdMap<Text, Satellite> = NamedIdMap.new(),
  // Not an IdMap, because a development build checks the whole of one at each addition, and there
  // can be millions of passes.
  pub readonly passes: List<Pass> = [],
}
  // Every pass's station and satellite can be found.
  claim every pass in @passes {
    @stations.has(pass.station) and @satellites.has(pass.satellite)
  }

pub fn Catalog.new() -> Catalog { Catalog {} }

// Adds a pass, and its station and satellite if they're new.
pub fn Catalog.add_pass(edit self, station: Text, satellite: Text, span: Span) {
  station_id = @stations.find_or_add_by(station, _ => Station { name: station })
  satellite_id = @satellites.find_or_add_by(satellite, _ => Satellite { name: satellite })
  @passes.push(Pass { station: station_id, satellite: satellite_id, span })
}
