// The day's plan: a catalog, with a plan for each of its stations and a list of passes for each of
// its satellites.
part two_plans

import idmap { Id }
import ./antenna_list { AntennaList }
import ./catalog { Catalog, Pass, PassId, Satellite, Station }
import ./chain { Link }
import ./coverage { Summary }
import ./satellite_passes { are_by_rise, are_passes_of, sort_passes }
import ./shift { Shift }
import ./station_plan { StationPlan, period_for }
import ./times { Second, Span, are_in_order, is_in_any, whole_day }
import ./tracking { tracks_some_of }
import ./visibility { Window, is_visible }

// One of a station's antennas, by its position in the list. A station that isn't listed has one.
pub data Antenna { station: Id<Station>, position: Size = 0 }

pub type Plan {
  pub readonly catalog: Catalog,
  pub readonly list: AntennaList,
  pub readonly shift: Shift?,
  by_station: Map<Id<Station>, StationPlan>,
  passes_by_rise: Map<Id<Satellite>, List<PassId>>,
}
  // Every pass's station has a plan, and its satellite has a list of passes.
  claim every pass in @catalog.passes {
    @by_station.has(pass.station) and @passes_by_rise.has(pass.satellite)
  }
  claim every station, planned in @by_station {
    is_plan_for(planned, station, @catalog, @list, @shift)
  }
  claim every satellite, ids in @passes_by_rise {
    are_passes_of(ids, @catalog.passes, satellite, @shift) and are_by_rise(ids, @catalog.passes)
  }

// It's planned from all of the station's passes and no others, for its antennas and the shift.
spec fn is_plan_for(
  planned: StationPlan,
  station: Id<Station>,
  catalog: Catalog,
  list: AntennaList,
  shift: Shift?,
) -> Bool {
  planned.windows == windows_at(catalog, station)
    and planned.chains.size == list.count_at(station)
    and (planned.missed is not none) == list.has(station)
    and planned.shift == shift
}

spec fn passes_at(catalog: Catalog, station: Id<Station>) -> [Pass] {
  catalog.passes.filter(pass => pass.station == station)
}

spec fn windows_at(catalog: Catalog, station: Id<Station>) -> [Window] {
  passes_at(catalog, station).map(pass => {
    Window { satellite: name_of(catalog, pass), span: pass.span }
  })
}

spec fn name_of(catalog: Catalog, pass: Pass) -> Text {
  catalog.satellites.get(pass.satellite)?.name else ""
}

spec fn is_under_way(pass: Pass, station: Id<Station>, second: Int) -> Bool {
  pass.station == station and pass.span.start <= second < pass.span.end
}

// A satellite is visible in a station's windows just when it has a pass under way there.
proof fn windows_are_passes(catalog: Catalog, station: Id<Station>, second: Int) {
  claim every name: Text {
    if is_visible(windows_at(catalog, station), name, second) {
      any pass in catalog.passes {
        is_under_way(pass, station, second) and name_of(catalog, pass) == name
      }
    }
  }

  claim every pass in catalog.passes {
    if is_under_way(pass, station, second) {
      is_visible(windows_at(catalog, station), name_of(catalog, pass), second)
    }
  }
}

pub fn Plan.new(
  take catalog: Catalog,
  take list: AntennaList = AntennaList.new(),
  shift: Shift? = none,
) -> Plan {
  claim identical(result.catalog, old catalog) and identical(result.list, old list)
  claim result.shift == shift

  var by_station = Map<Id<Station>, StationPlan>()
  for station, passes in catalog.passes.group_by(pass => pass.station) {
    windows = passes.map(pass => window_of(catalog, pass))
    prove windows == windows_at(catalog, station)
    by_station[station] = StationPlan.new(windows, list.count_at(station), list.has(station), shift)
  }

  passes_by_rise = sort_passes(catalog, shift)
  Plan { catalog, list, shift, by_station, passes_by_rise }
}

fn window_of(catalog: Catalog, pass: Pass) -> Window {
  Window { satellite: catalog.satellites.at(pass.satellite).name, span: pass.span }
}

pub fn Plan.at(self, station: Id<Station>) -> read StationPlan {
  require @catalog.stations.has(station)
  claim is_plan_for(result, station, @catalog, @list, @shift)
  claim never panics

  @by_station.get(station) else panic("every station has a plan")
}

// Returns the shift, or else midnight to midnight. Every station's period has at least this.
pub fn Plan.common_period(self) -> Span { period_for(whole_day, @shift) }

pub fn Plan.has(self, antenna: Antenna) -> Bool {
  @catalog.stations.has(antenna.station) and antenna.position < @list.count_at(antenna.station)
}

// Returns a name such as Kiruna/KI-2, or just the station's if that isn't listed.
pub fn Plan.full_name(self, antenna: Antenna) -> Text {
  require @has(antenna)

  station = @catalog.stations.at(antenna.station).name
  names = @list.names_at(antenna.station)
  if names.is_empty() { station } else { "{station}/{names[antenna.position]}" }
}

pub fn Plan.chain_of(self, antenna: Antenna) -> [Link] {
  require @has(antenna)
  claim result == @at(antenna.station).chains[antenna.position] and coverage.is_ordered(result)
  claim never panics

  @at(antenna.station).chain_of(antenna.position)
}

pub fn Plan.antenna_summary(self, antenna: Antenna) -> Summary {
  require @has(antenna)
  claim result == @at(antenna.station).summaries[antenna.position]
  claim never panics

  @at(antenna.station).antenna_summary(antenna.position)
}

// Returns the link of an antenna's chain that's under way at `time`, or none outside its period.
pub fn Plan.link_at(self, antenna: Antenna, time: Second) -> read Link? {
  require @has(antenna)
  spec station = antenna.station
  spec period = @at(station).period()
  spec is_shown = period.start <= time < period.end
  claim (result is not none) == is_shown
  claim if result is some(link) {
    @chain_of(antenna).has(link) and link.span.start <= time < link.span.end
  }

  // The harm, told from the passes alone: it never names a satellite that has no pass over this
  // station at that second, and is a gap just if there's no such pass. With no shift, it leaves out
  // no second of a pass.
  claim if result is some(link) and link.activity is :tracking(name) {
    any pass in @catalog.passes {
      is_under_way(pass, station, time) and name_of(@catalog, pass) == name
    }
  }

  claim if is_shown or @shift is none {
    (result is some(link) and link.activity is not :gap)
      == any pass in @catalog.passes { is_under_way(pass, station, time) }
  }

  claim never panics

  proof windows_are_passes(@catalog, station, time)
  @at(antenna.station).link_at(antenna.position, time)
}

// Returns a satellite's passes over every station, in the order in which they rise. With a shift,
// it returns those that have a second in it.
pub fn Plan.passes_of(self, satellite: Id<Satellite>) -> [PassId] {
  require @catalog.satellites.has(satellite)
  claim are_passes_of(result, @catalog.passes, satellite, @shift)
    and are_by_rise(result, @catalog.passes)
  claim never panics

  @passes_by_rise.get(satellite) else panic("every satellite has a list of passes")
}

// Returns the antenna whose chain tracks some of the pass, which is the only one that does.
pub fn Plan.tracker_of(self, pass: Pass) -> Antenna? {
  require @catalog.stations.has(pass.station) and @catalog.satellites.has(pass.satellite)
  claim if result is some(antenna) { antenna.station == pass.station and @has(antenna) }
  claim if @catalog.passes.has(pass) {
    every position, links in @at(pass.station).chains {
      (result?.position == position)
        == tracks_some_of(links, Window { satellite: name_of(@catalog, pass), span: pass.span })
    }
  }

  position = try @at(pass.station).tracker_of(window_of(@catalog, pass))
  Antenna { station: pass.station, position }
}

// Returns the parts of a pass in which this antenna's chain tracks its satellite.
pub fn Plan.tracked_parts(self, pass: Pass, antenna: Antenna) -> List<Span> {
  require @has(antenna)
    and antenna.station == pass.station
    and @catalog.satellites.has(pass.satellite)
  claim are_in_order(result)
  claim every second: Int {
    is_in_any(result, second)
      == (pass.span.start <= second < pass.span.end and any link in @chain_of(antenna) {
        link.span.start <= second < link.span.end and link.tracks(name_of(@catalog, pass))
      })
  }

  // The harm: no second outside the shift counts as tracked.
  claim if @shift is some(shift) {
    every second: Int {
      if is_in_any(result, second) { shift.span.start <= second < shift.span.end }
    }
  }

  name = @catalog.satellites.at(pass.satellite).name
  coverage.parts_within(@chain_of(antenna), pass.span, link => link.tracks(name))
}
