// The parts that several screens share.
import idmap { Id }
import extra/term_ui as ui
import extra/tui { Style, StyledRange }
import ./chain { Link }
import ./picker { Picker }

pub const muted = Style { dim: true }
pub const gap_style = Style { color: :yellow }
const matched = Style { color: :cyan, bold: true }

// Draws a search box above the names that match. `note` draws what follows a name on its row.
// Returns true when Enter is pressed.
pub fn search_panel<T>(title: Str, edit picker: Picker<T>, note: fn(Id<T>)) -> Bool {
  var is_entered = false
  ui.panel("{title} {picker.match_count()}/{picker.size()}", width: :percent(35), () => {
    var typed = copy picker.typed
    is_entered = ui.text_input("search", edit typed, placeholder: "Type part of a name")
    picker.search(typed)
    if ui.is_pressed(:escape) { picker.clear_search() }

    ui.separator()
    if picker.match_count() == 0 { ui.label("Nothing matches.", style: muted) }
    selected = ui.list("matches", picker.match_count(), picker.row, takes_focus: false, row => {
      ui.row(gap: 1, () => {
        matched_name(picker.name_at(row), picker.matched_offsets(row))
        note(picker.id_at(row))
      })
    })

    picker.select_row(selected)
  })

  is_entered
}

fn matched_name(name: Str, offsets: [Size]) {
  ranges = offsets.map(start => StyledRange { start, end: start + 1, style: matched })
  ui.styled_text(tui.styled_runs(name, ranges), wraps: false, width: :fill)
}

// In a panel beside the search box, Esc goes back to that box, and a letter starts a new search.
pub fn return_to_search<T>(edit picker: Picker<T>) {
  ui.on_event(event => {
    match event {
      :key(:escape, :plain) => {}
      :key(:char(letter), :plain) => picker.search("{letter}")
      else => return false
    }

    ui.focus("search")
    true
  })
}

// The last row of a screen.
pub fn key_hints(hints: Str) { ui.label(" {hints}", style: muted) }

pub fn link_name(link: Link) -> Str { link.satellite else "── gap ──" }

pub fn link_style(link: Link) -> Style {
  if link.satellite is none { gap_style } else { Style {} }
}
