// What the screen shows, and the keys that work everywhere.
import extra/term_ui as ui
import ./app { App }
import ./plan { Plan }
import ./station_view
import ./widgets { muted }

// This runs again after every key, so it may only change `app` in answer to one.
pub fn show(edit app: App, plan: Plan) {
  ui.label("Ctrl-Q quit ", style: muted, align: :right)
  station_view.show(edit app, plan)
  if ui.is_pressed(:char('q'), mods: :ctrl) { ui.quit() }
}
