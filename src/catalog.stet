// The stations, the satellites, and the passes that link them.
import idmap { Id, NamedIdMap }
import ./times { Span }

pub data Station { name: Text }
pub data Satellite { name: Text }

// A time for which one satellite is predicted to be visible from one station.
pub data Pass { station: Id<Station>, satellite: Id<Satellite>, span: Span }
pub type PassId = index of Catalog.passes

pub type Catalog {
  pub readonly stations: NamedIdMap<Text, Station> = NamedIdMap.new(),
  pub readonly satellites: NamedIdMap<Text, Satellite> = NamedIdMap.new(),
  // Not an IdMap, because a development build checks the whole of one at each addition, and there
  // can be millions of passes.
  pub readonly passes: List<Pass> = [],
}
  // Every pass's station and satellite can be found.
  claim every pass in @passes {
    @stations.has(pass.station) and @satellites.has(pass.satellite)
  }
  // A name finds just the station or satellite that has it, so no two have the same one.
  claim every name: Text, id: Id<Station> {
    (@stations.find(name) == id) == (@stations.get(id)?.name == name)
  }
  claim every name: Text, id: Id<Satellite> {
    (@satellites.find(name) == id) == (@satellites.get(id)?.name == name)
  }
  // There's no station or satellite without a pass.
  claim every id: Id<Station> {
    if @stations.has(id) {
      any pass in @passes { pass.station == id }
    }
  }
  claim every id: Id<Satellite> {
    if @satellites.has(id) {
      any pass in @passes { pass.satellite == id }
    }
  }

// The pass at this position has these names and times.
pub spec fn has_row(catalog: Catalog, at: Int, station: Text, satellite: Text, span: Span) -> Bool {
  catalog.passes.get(at) is some(pass)
    and catalog.stations.get(pass.station)?.name == station
    and catalog.satellites.get(pass.satellite)?.name == satellite
    and pass.span == span
}

pub fn Catalog.new() -> Catalog {
  claim result.passes.is_empty()

  Catalog {}
}

// Adds a pass, and its station and satellite if they're new.
pub fn Catalog.add_pass(edit self, station: Text, satellite: Text, span: Span) {
  claim @passes.size == old @passes.size + 1
  claim has_row(self, old @passes.size, station, satellite, span)

  // The earlier passes keep their names and times.
  claim every at, pass in old @passes {
    @passes[at] == pass
      and @stations.get(pass.station) == (old @stations).get(pass.station)
      and @satellites.get(pass.satellite) == (old @satellites).get(pass.satellite)
  }

  station_id = @stations.find_or_add_by(station, _ => Station { name: station })
  satellite_id = @satellites.find_or_add_by(satellite, _ => Satellite { name: satellite })
  @passes.push(Pass { station: station_id, satellite: satellite_id, span })
}
