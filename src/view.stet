// What the screen shows, and what each key does.
import extra/term_ui as ui
import ./app { App }
import ./plan { Plan }
import ./widgets { muted }

// This runs again after every key, so it may only change `app` in answer to one.
pub fn show(edit app: App, _plan: Plan) {
  widgets.search_panel("Stations", edit app.stations, _ => {})
  ui.label("↑↓ choose  Esc clear  Ctrl-Q quit", style: muted)
  if ui.is_pressed(:char('q'), mods: :ctrl) { ui.quit() }
}
