// Where the operator is in the plan. This module knows nothing about the terminal.
import ./catalog { Station }
import ./picker { Picker }
import ./plan { Plan }

pub data App { stations: Picker<Station> }

pub fn App.new(plan: Plan) -> App { App { stations: Picker.new(plan.catalog.stations) } }
