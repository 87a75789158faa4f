// The parts that several screens share.
import idmap { Id }
import extra/term_ui as ui
import extra/tui { Style, StyledRange }
import ./chain { Link }
import ./names
import ./picker { Picker }

pub const muted = Style { dim: true }
pub const gap_style = Style { color: :yellow }
pub const idle_style = Style { color: :magenta }
const matched = Style { color: :cyan, bold: true }

// A panel's title has a corner and a space on each side.
const title_margins = 4

// Draws a search box above the names that match. `note` draws what follows a name on its row.
// Returns true when Enter is pressed.
pub fn search_panel<T>(title: Str, edit picker: Picker<T>, note: fn(Id<T>)) -> Bool {
  var is_entered = false
  ui.panel("{title} {picker.match_count()}/{picker.size()}", width: :percent(35), () => {
    // The box keeps its own cursor and undo, so each new search has a box of its own.
    var typed = copy picker.typed
    ui.component("search {picker.search_number}", () => {
      is_entered = ui.text_input("search", edit typed, placeholder: "Type part of a name")
    })

    picker.search(typed)
    if ui.is_pressed(:escape) { picker.clear_search() }

    ui.separator()
    if picker.match_count() == 0 { ui.label("Nothing matches.", style: muted) }
    selected = ui.list("matches", picker.match_count(), picker.row, takes_focus: false, row => {
      ui.row(gap: 1, () => {
        matched_name(picker.name_at(row), picker.matched_offsets(row))
        note(picker.id_at(row))
      })
    })

    picker.select_row(selected)
  })

  is_entered
}

fn matched_name(name: Str, offsets: [Size]) {
  ranges = offsets.map(start => StyledRange { start, end: start + 1, style: matched })
  ui.with_size(height: :fixed(1), (columns, _) => {
    ui.styled_text(names.fit_styled(name, ranges, columns), wraps: false)
  })
}

// Use this for a name, since `ui.label` would cut off its end.
pub fn name_label(name: Str, style: Style = Style {}) {
  ui.with_size(height: :fixed(1), (columns, _) => ui.label(names.fit(name, columns), style: style))
}

// The panel beside the search box, with the selected name as its title.
pub fn named_panel(name: Str, children: fn()) {
  ui.with_size((columns, _) => {
    title = names.fit(name, max(columns - title_margins, 0))
    ui.panel(title, width: :fill, height: :fill, padding: (1, 0), children)
  })
}

// In a panel beside the search box, Esc goes back to that box, and a letter starts a new search.
pub fn return_to_search<T>(edit picker: Picker<T>) {
  ui.on_event(event => {
    match event {
      :key(:escape, :plain) => {}
      :key(:char(letter), :plain) => picker.start_search("{letter}")
      else => return false
    }

    ui.focus("search")
    true
  })
}

// The last row of a screen.
pub fn key_hints(hints: Str) { ui.label(" {hints}", style: muted) }

pub fn link_label(link: Link, style: Style) {
  match link.activity {
    :tracking(name) => name_label(name, style)
    :idle => ui.label("── idle ──", style: style)
    :gap => ui.label("── gap ──", style: style)
  }
}

pub fn link_style(link: Link) -> Style {
  match link.activity {
    :tracking(_) => Style {}
    :idle => idle_style
    :gap => gap_style
  }
}
