// The screen that finds a station and shows the chain of one of its antennas.
import extra/term_ui as ui
import extra/tui { Style }
import ./app { App }
import ./chain { Link }
import ./coverage { Summary }
import ./names
import ./plan { Antenna, Plan }
import ./timeline
import ./times { clock_text, length_text }
import ./widgets { gap_style, muted }

const chain_columns = [
  ui.TableColumn { title: "Satellite" },
  ui.TableColumn { title: "Start", width: :fit, align: :right },
  ui.TableColumn { title: "End", width: :fit, align: :right },
  ui.TableColumn { title: "Length", width: :fit, align: :right },
]

// An antenna's name gives way to its figures, but only this far.
const min_antenna_width = 8

pub fn show(edit app: App, plan: Plan) {
  ui.row(() => {
    is_entered = widgets.search_panel("Stations", edit app.stations, station => {
      if app.comparison.stations.has(station) { ui.label("●", style: Style { color: :cyan }) }
      ui.label(plan.at(station).summary().percent_text(), style: muted)
    })

    app.follow_station()
    if ui.is_pressed(:char('n'), mods: :ctrl) { app.turn_antenna(plan) }
    if app.antenna is some(antenna) {
      if is_entered { app.comparison.toggle(plan, antenna.station) }
      chain_panel(edit app, plan, antenna)
    } else {
      ui.panel("", width: :fill, () => {})
    }
  })

  has_others = app.antenna is some(antenna) and plan.list.count_at(antenna.station) > 1
  widgets.key_hints(hints(ui.has_focus("search"), has_others))
}

// Each has to fit in 80 columns.
table hints(is_in_search: Bool, has_other_antennas: Bool) -> Str {
  true  | false => "↑↓ choose  Tab chain  Enter add to or remove from Compare  Esc clear"
  true  | true  => "↑↓ choose  Tab chain  Ctrl-N next antenna  Enter Compare on or off  Esc clear"
  false | false => "↑↓ choose  Enter satellite's passes  Esc search"
  false | true  => "↑↓ choose  Ctrl-N next antenna  Enter satellite's passes  Esc search"
}

fn chain_panel(edit app: App, plan: Plan, antenna: Antenna) {
  station = antenna.station
  links = plan.chain_of(antenna)
  planned = plan.at(station)
  period = planned.period()
  time = period.nearest(app.time)
  widgets.named_panel(plan.catalog.stations.at(station).name, () => {
    summary_lines(planned.summary())
    if planned.missed is some(missed) {  // Only a listed station has these lines.
      ui.label("{missed.with_noun("pass", "passes")} missed")
      ui.component("antenna", () => antenna_line(plan, antenna))
    }

    timeline.bars(links, period)
    timeline.axis(period, plan.common_period(), time)

    current = coverage.position_at(links, time)
    selected = ui.table_list("table", chain_columns, links.size, current, (row, column) => {
      link_cell(links[row], column)
    })

    if selected != current { app.time = links[selected].span.start }
    if ui.is_pressed(:enter) { app.open_link(plan, station, links[selected]) }
    widgets.return_to_search(edit app.stations)
  })
}

fn summary_lines(summary: Summary) {
  ui.label(tracking_text(summary))
  if summary.gaps == 0 { return ui.label("No gaps") }
  gaps = summary.gaps.with_noun("gap", "gaps")
  ui.label("{gaps}, longest {length_text(summary.longest_gap)}", style: gap_style)
}

fn antenna_line(plan: Plan, antenna: Antenna) {
  all = plan.list.names_at(antenna.station)
  figures = tracking_text(plan.antenna_summary(antenna))
  rest = " ({antenna.position + 1} of {all.size}): {figures}"
  ui.with_size(height: :fixed(1), (columns, _) => {
    name = names.fit(all[antenna.position], max(columns - rest.size, min_antenna_width))
    ui.label(name + rest, style: Style { bold: true })
  })
}

fn tracking_text(summary: Summary) -> Text {
  "{summary.percent_text()} tracked, {summary.handovers.with_noun("handover", "handovers")}"
}

fn link_cell(link: Link, column: Size) {
  style = widgets.link_style(link)
  match column {
    0 => widgets.link_label(link, style)
    1 => ui.label(clock_text(link.span.start), style: style, align: :right)
    2 => ui.label(clock_text(link.span.end), style: style, align: :right)
    else => ui.label(length_text(link.span.length()), style: style, align: :right)
  }
}
