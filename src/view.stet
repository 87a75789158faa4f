// What the screen shows, and what each key does.
import extra/term_ui as ui
import ./catalog { Catalog }

pub fn show(catalog: Catalog) {
  stations = catalog.stations.by_id.values
  ui.panel("Stations", () => {
    ui.scroll_list("stations", stations.size, row => ui.label(stations[row].name))
  })

  if ui.is_pressed(:char('q'), mods: :ctrl, help: "quit") { ui.quit() }
  ui.key_help()
}
