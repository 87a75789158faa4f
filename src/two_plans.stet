// The proofs that compare one plan with another.
part of plan

// The harm: nothing is lost or counted twice when a shift is divided in two, and so in any number.
pub proof fn shifts_add_up(both: Plan, early: Plan, late: Plan, station: Id<Station>) {
  require both.catalog.stations.has(station)
  require identical(early.catalog, both.catalog) and identical(early.list, both.list)
  require identical(late.catalog, both.catalog) and identical(late.list, both.list)
  require both.shift is not none and early.shift is not none and late.shift is not none
  require early.common_period().start == both.common_period().start
  require early.common_period().end == late.common_period().start
  require late.common_period().end == both.common_period().end
  claim early.at(station).summary().handovers + late.at(station).summary().handovers
    == both.at(station).summary().handovers
  claim if both.list.has(station) {
    early.at(station).missed is some(first)
      and late.at(station).missed is some(second)
      and both.at(station).missed == first + second
  }

  figures_add_up(both.at(station), early.at(station), late.at(station))
}

proof fn figures_add_up(both: StationPlan, early: StationPlan, late: StationPlan) {
  require are_planned_alike(early, both) and are_planned_alike(late, both)
  require both.shift is not none and early.shift is not none and late.shift is not none
  require early.period().start == both.period().start and late.period().end == both.period().end
  require early.period().end == late.period().start
  claim early.summary().handovers + late.summary().handovers == both.summary().handovers
  claim if early.missed is some(first) and late.missed is some(second) {
    both.missed == first + second
  }

  prove every at, links in both.whole_chains {
    early.summaries[at].handovers + late.summaries[at].handovers == both.summaries[at].handovers
  } by {
    coverage.handovers_add_up(links, early.period(), late.period())
  }

  if early.shift is some(first) and late.shift is some(second) {
    tracking.missed_add_up(both.windows, both.whole_chains, first, second)
  }
}

// They're for the same windows and as many antennas, and both or neither count missed passes.
spec fn are_planned_alike(a: StationPlan, b: StationPlan) -> Bool {
  a.windows == b.windows
    and a.chains.size == b.chains.size
    and (a.missed is none) == (b.missed is none)
}

// The harm: whatever other stations' passes and antennas two plans have, a station that sees the
// same with as many antennas and the same shift in both has the same chains and figures in both.
pub proof fn other_stations_change_nothing(a: Plan, in_a: Id<Station>, b: Plan, in_b: Id<Station>) {
  require a.catalog.stations.has(in_a) and b.catalog.stations.has(in_b)
  require windows_at(a.catalog, in_a) == windows_at(b.catalog, in_b)
  require a.list.count_at(in_a) == b.list.count_at(in_b) and a.shift == b.shift
  claim a.at(in_a).chains == b.at(in_b).chains and a.at(in_a).summaries == b.at(in_b).summaries
  claim a.at(in_a).summary() == b.at(in_b).summary()
  claim if a.list.has(in_a) and b.list.has(in_b) { a.at(in_a).missed == b.at(in_b).missed }

  prove a.at(in_a).day == b.at(in_b).day
}
