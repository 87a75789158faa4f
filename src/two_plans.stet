// The proofs that compare one plan with another.
part of plan

// The harm: nothing is lost or counted twice when a shift is divided in two, and so in any number.
pub proof fn shifts_add_up(both: Plan, early: Plan, late: Plan, station: Id<Station>) {
  require both.catalog.stations.has(station)
  require identical(early.catalog, both.catalog) and identical(early.list, both.list)
  require identical(late.catalog, both.catalog) and identical(late.list, both.list)
  require both.shift is not none and early.shift is not none and late.shift is not none
  require early.common_period().start == both.common_period().start
    and late.common_period().end == both.common_period().end
  require early.common_period().end == late.common_period().start
  claim early.station_summary(station).handovers + late.station_summary(station).handovers
    == both.station_summary(station).handovers
  claim if both.list.has(station) {
    early.missed_at(station) + late.missed_at(station) == both.missed_at(station)
  }

  prove early.day_of(station) == both.day_of(station)
  prove late.day_of(station) == both.day_of(station)

  spec whole = both.whole_chains_at(station)
  prove early.whole_chains_at(station) == whole and late.whole_chains_at(station) == whole
  prove every at, links in whole {
    early.summaries_at(station)[at].handovers + late.summaries_at(station)[at].handovers
      == both.summaries_at(station)[at].handovers
  } by {
    coverage.handovers_add_up(links, early.common_period(), late.common_period())
  }

  if early.shift is some(first) and late.shift is some(second) {
    tracking.missed_add_up(windows_at(both.catalog, station), whole, first, second)
  }
}

// The harm: whatever other stations' passes and antennas two plans have, a station that sees the
// same with as many antennas and the same shift in both has the same chains and figures in both.
pub proof fn other_stations_change_nothing(a: Plan, in_a: Id<Station>, b: Plan, in_b: Id<Station>) {
  require a.catalog.stations.has(in_a) and b.catalog.stations.has(in_b)
  require windows_at(a.catalog, in_a) == windows_at(b.catalog, in_b)
  require a.list.count_at(in_a) == b.list.count_at(in_b) and a.shift == b.shift
  claim a.chains_at(in_a) == b.chains_at(in_b) and a.summaries_at(in_a) == b.summaries_at(in_b)
  claim a.station_summary(in_a) == b.station_summary(in_b)
  claim if a.list.has(in_a) and b.list.has(in_b) { a.missed_at(in_a) == b.missed_at(in_b) }

  prove a.day_of(in_a) == b.day_of(in_b)
}
