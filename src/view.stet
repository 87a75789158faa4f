// What the screen shows, and the keys that work everywhere.
import extra/term_ui as ui
import extra/tui { Style }
import ./app { App, Screen }
import ./compare_view
import ./plan { Plan }
import ./satellite_view
import ./shift { Shift }
import ./station_view
import ./widgets { muted }

// This runs again after every key, so it may only change `app` in answer to one.
pub fn show(edit app: App, plan: Plan) {
  global_keys(edit app)
  tab_bar(edit app, plan)

  // Each screen keeps its own scrolling and column widths, and opens with its first control
  // focused.
  shown = app.screen
  ui.component(shown.name, () => match shown {
    :stations => station_view.show(edit app, plan)
    :satellites => satellite_view.show(edit app, plan)
    :compare => compare_view.show(edit app, plan)
  })

  // A row has led to another screen, where it's the table that has the answer.
  if app.screen != shown { ui.focus("table") }
}

// These come before the search box, which would otherwise take Left and Right.
fn global_keys(edit app: App) {
  ui.intercept_keys(event => {
    match event {
      :key(:left, :plain) => app.turn_screen(-1)
      :key(:right, :plain) => app.turn_screen(1)
      :key(:char('q'), :ctrl) => ui.quit()
      else => return false
    }

    true
  })
}

fn tab_bar(edit app: App, plan: Plan) {
  ui.row(() => {
    var tab: Size = Int(app.screen)
    ui.tabs(
      "screens",
      ["Stations", "Satellites", "Compare ({app.comparison.stations.size})"],
      edit tab,
      takes_focus: false,
    )
    app.screen = Screen.all[tab]
    if plan.shift is some(shift) { shift_label(shift) }
    ui.spacer()
    ui.label("←→ screen  Ctrl-Q quit ", style: muted)
  })
}

// Its width is fixed, so that on a narrow screen it's the tabs and the hints that give way.
fn shift_label(shift: Shift) {
  text = " {shift} "
  ui.label(text, style: Style { bold: true }, width: :fixed(text.size))
}
