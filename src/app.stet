// Where the operator is in the plan. This module knows nothing about the terminal.
import ./catalog { Station }
import ./picker { Picker }
import ./plan { Plan }
import ./times { Second }

pub data App {
  stations: Picker<Station>,
  // The time that's being looked at, which is always within the day. It selects a link in every
  // chain, so that moving between stations keeps to the same moment.
  time: Second,
}

pub fn App.new(plan: Plan) -> App {
  App { stations: Picker.new(plan.catalog.stations), time: plan.day.start }
}
