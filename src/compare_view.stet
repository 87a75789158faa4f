// The screen that shows the chains of several stations' antennas side by side.
import extra/term_ui as ui
import extra/tui { Style }
import ./app { App }
import ./names
import ./plan { Antenna, Plan }
import ./timeline
import ./times { Second, Span, clock_text }
import ./widgets { muted }

const max_timelines_shown = 6
const min_table_rows = 3
const name_width: ui.Length = :percent(23)
const percent_width: ui.Length = :fixed(7)
const time_width = 10
const min_chain_width = 16

// The table has a border and a space on each side, and room for a scrollbar.
const table_margin_columns = 5

// Each of the two panels has two rows of border, and one for its axis or its headings.
const panel_margin_rows = 6

pub fn show(edit app: App, plan: Plan) {
  if app.comparison.stations.is_empty() {
    ui.panel("Compare", height: :fill, padding: (1, 0), () => {
      ui.text("No stations yet. Find each one under Stations, and press Enter to add it here.")
    })

    return
  }

  ui.with_size((columns, rows) => {
    room = rows - panel_margin_rows - min_table_rows
    timeline_panel(edit app, plan, room.clamp(1, max_timelines_shown))
    switch_panel(edit app, plan, columns)
  })

  antenna = app.comparison.selected() else panic("Compare has a station")
  if plan.list.has(antenna.station) {
    widgets.key_hints(
      "↑↓ choose  Tab other panel  Enter antenna's chain  Delete remove its station"
    )
  } else {
    widgets.key_hints("↑↓ choose  Tab other panel  Enter station's chain  Delete remove station")
  }

  if ui.is_pressed(:enter) { app.open_antenna(antenna) }
  if ui.is_pressed(:delete) or ui.is_pressed(:backspace) {
    app.comparison.toggle(plan, antenna.station)
  }
}

// The bars are beside the list and not in it, since its highlight would make a full bar look empty.
fn timeline_panel(edit app: App, plan: Plan, max_shown: Size) {
  antennas = app.comparison.antennas
  scale = app.comparison.scale(plan)
  time = scale.nearest(app.time)
  height: ui.Length = :fixed(min(antennas.size, max_shown))
  ui.panel("Coverage", padding: (1, 0), () => {
    ui.row(() => {
      current = app.comparison.row
      selected = ui.list(
        "compared",
        antennas.size,
        current,
        width: name_width,
        height: height,
        row => widgets.name_label(plan.full_name(antennas[row])),
      )
      app.comparison.select_row(selected)

      (first, end) = ui.visible_items("compared")
      ui.column(width: :fill, height: height, () => {
        for row, antenna in antennas {
          if first <= row < end { timeline_row(plan, antenna, scale) }
        }
      })
    })

    ui.row(() => {
      ui.label(clock_text(time), style: muted, width: name_width)
      timeline.axis(scale, plan.common_period(), time)
      ui.label("", width: percent_width)
    })
  })
}

fn timeline_row(plan: Plan, antenna: Antenna, scale: Span) {
  ui.row(() => {
    timeline.bars(plan.chain_of(antenna), scale)
    ui.label(plan.antenna_summary(antenna).percent_text(), align: :right, width: percent_width)
  })
}

// A row for each switch, and a column for each antenna. If they don't all fit, it shows the page of
// them that has the selected one.
fn switch_panel(edit app: App, plan: Plan, width: Size) {
  all = app.comparison.antennas
  switches = app.comparison.switches
  per_page = max((width - time_width) / min_chain_width, 1)
  first = app.comparison.row / per_page * per_page
  shown = all[first..].first_items(per_page)

  // The table would cut off the end of a heading, so the widths are settled here. The first time is
  // the widest, and each antenna's column has a space before it.
  from_width = clock_text(switches[0]).size
  widths = equal_shares(max(width - table_margin_columns - from_width - shown.size, 0), shown.size)
  headings = List.filled_by(shown.size, at => names.fit(plan.full_name(shown[at]), widths[at]))
  var columns: List<ui.TableColumn> = [ui.TableColumn { title: "From", width: :fixed(from_width) }]
  for at, heading in headings {
    columns.push(ui.TableColumn { title: heading, width: :fixed(widths[at]) })
  }

  title = if shown.size == all.size {
    "Chains"
  } else {
    "Chains {first + 1}–{first + shown.size} of {all.size}"
  }

  ui.panel(title, padding: (1, 0), () => {
    current = app.comparison.position_at(app.comparison.scale(plan).nearest(app.time))
    selected = ui.table_list("table", columns, switches.size, current, (row, column) => {
      if column == 0 {
        ui.label(clock_text(switches[row]))
      } else {
        chain_cell(plan, shown[column - 1], switches[row])
      }
    })

    if selected != current { app.time = switches[selected] }
  })
}

fn equal_shares(total: Size, count: Size) -> List<Size> {
  List.filled_by(count, at => total * (at + 1) / count - total * at / count)
}

// A link that carries on from the row above is dimmed, so that the switches stand out.
fn chain_cell(plan: Plan, antenna: Antenna, time: Second) {
  link = plan.link_at(antenna, time) else return
  widgets.link_label(link, Style { ..widgets.link_style(link), dim: link.span.start < time })
}
