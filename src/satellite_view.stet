// The screen that finds a satellite and shows its passes over every station.
import idmap { Id }
import extra/term_ui as ui
import extra/tui { Style }
import ./app { App }
import ./catalog { Pass, Satellite }
import ./plan { Plan }
import ./times { clock_text, length_text }
import ./widgets { muted }

const pass_columns = [
  ui.TableColumn { title: "Station" },
  ui.TableColumn { title: "Rise", width: :fit, align: :right },
  ui.TableColumn { title: "Set", width: :fit, align: :right },
  ui.TableColumn { title: "Tracked", width: :fit, align: :right },
]

pub fn show(edit app: App, plan: Plan) {
  ui.row(() => {
    is_entered = widgets.search_panel("Satellites", edit app.satellites, satellite => {
      ui.label(plan.passes_of(satellite).size.with_noun("pass", "passes"), style: muted)
    })

    if is_entered { ui.focus("table") }

    if app.satellites.selected() is some(satellite) {
      pass_panel(edit app, plan, satellite)
    } else {
      ui.panel("", width: :fill, () => {})
    }
  })

  if ui.has_focus("search") {
    widgets.key_hints("↑↓ choose  Tab or Enter passes  Esc clear")
  } else {
    widgets.key_hints("↑↓ choose  Enter station's chain  Esc search")
  }
}

fn pass_panel(edit app: App, plan: Plan, satellite: Id<Satellite>) {
  passes = plan.passes_of(satellite)
  widgets.named_panel(plan.catalog.satellites.at(satellite).name, () => {
    current = passes.find_where(pass => app.pass == pass) else 0
    selected = ui.table_list("table", pass_columns, passes.size, current, (row, column) => {
      pass_cell(plan, plan.catalog.passes[passes[row]], column)
    })

    if selected != current { app.pass = passes[selected] }

    // A satellite may have no pass in the shift.
    if ui.is_pressed(:enter) and not passes.is_empty() {
      app.open_pass(plan, plan.catalog.passes[passes[selected]])
    }

    widgets.return_to_search(edit app.satellites)
  })
}

// A pass that no antenna tracks, or none in the shift, is dimmed.
fn pass_cell(plan: Plan, pass: Pass, column: Size) {
  var name = copy plan.catalog.stations.at(pass.station).name, tracked = 0
  if plan.tracker_of(pass) is some(antenna) {
    name = plan.full_name(antenna)
    tracked = plan.tracked_parts(pass, antenna).sum(part => part.length())
  }

  style = Style { dim: tracked == 0 }
  match column {
    0 => widgets.name_label(name, style)
    1 => ui.label(clock_text(pass.span.start), style: style, align: :right)
    2 => ui.label(clock_text(pass.span.end), style: style, align: :right)
    else =>
      ui.label(if tracked == 0 { "no" } else { length_text(tracked) }, style: style, align: :right)
  }
}
