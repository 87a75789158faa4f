// The screen that finds a station and shows its chain.
import idmap { Id }
import extra/term_ui as ui
import extra/tui { Style }
import ./app { App }
import ./catalog { Station }
import ./chain { Link }
import ./coverage { Summary }
import ./plan { Antenna, Plan }
import ./timeline
import ./times { clock_text, length_text }
import ./widgets { gap_style, muted }

const chain_columns = [
  ui.TableColumn { title: "Satellite" },
  ui.TableColumn { title: "Start", width: :fit, align: :right },
  ui.TableColumn { title: "End", width: :fit, align: :right },
  ui.TableColumn { title: "Length", width: :fit, align: :right },
]

pub fn show(edit app: App, plan: Plan) {
  ui.row(() => {
    is_entered = widgets.search_panel("Stations", edit app.stations, station => {
      if app.comparison.stations.has(station) { ui.label("●", style: Style { color: :cyan }) }
      ui.label(plan.station_summary(station).percent_text(), style: muted)
    })

    if app.stations.selected() is some(station) {
      if is_entered { app.comparison.toggle(plan, station) }
      chain_panel(edit app, plan, station)
    } else {
      ui.panel("", width: :fill, () => {})
    }
  })

  if ui.has_focus("search") {
    widgets.key_hints("↑↓ choose  Tab chain  Enter add to or remove from Compare  Esc clear")
  } else {
    widgets.key_hints("↑↓ choose  Enter satellite's passes  Esc search")
  }
}

fn chain_panel(edit app: App, plan: Plan, station: Id<Station>) {
  links = plan.chain_of(Antenna { station })
  day = plan.day_of(station)
  time = day.nearest(app.time)
  widgets.named_panel(plan.catalog.stations.at(station).name, () => {
    summary_lines(plan.station_summary(station))
    timeline.bars(links, day)
    timeline.axis(day, time)

    current = coverage.link_at(links, time)
    selected = ui.table_list("table", chain_columns, links.size, current, (row, column) => {
      link_cell(links[row], column)
    })

    if selected != current { app.time = links[selected].span.start }
    if ui.is_pressed(:enter) { app.open_link(plan, station, links[selected]) }
    widgets.return_to_search(edit app.stations)
  })
}

fn summary_lines(summary: Summary) {
  handovers = summary.handovers.with_noun("handover", "handovers")
  ui.label("{summary.percent_text()} tracked, {handovers}")
  if summary.gaps == 0 { return ui.label("No gaps") }
  gaps = summary.gaps.with_noun("gap", "gaps")
  ui.label("{gaps}, longest {length_text(summary.longest_gap)}", style: gap_style)
}

fn link_cell(link: Link, column: Size) {
  style = widgets.link_style(link)
  match column {
    0 => widgets.link_label(link, style)
    1 => ui.label(clock_text(link.span.start), style: style, align: :right)
    2 => ui.label(clock_text(link.span.end), style: style, align: :right)
    else => ui.label(length_text(link.span.length()), style: style, align: :right)
  }
}
