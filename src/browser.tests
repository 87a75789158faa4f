// Runs the view with no terminal, and reads what it shows.
import extra/term_ui as ui
import extra/tui { Frame }
import ./app { App }
import ./helpers { plan_of, sample_rows }
import ./model { Model }
import ./plan { Plan }
import ./view

pub data Browser { plan: Plan, app: App, session: ui.Session }

// The passes and the antennas are rows with no header.
pub fn Browser.new(
  rows: Str = sample_rows,
  antennas: Str = "",
  shift: Str = "",
  size: (Int, Int) = (80, 24),
) -> Browser {
  Browser.open(plan_of(rows, antennas, shift), size)
}

// Opens the model's passes, with its antennas and its shift.
pub fn Browser.of_model(model: Model, size: (Int, Int) = (80, 24)) -> Browser {
  Browser.new(model.file(), model.list_file(), model.shift_text(), size)
}

pub fn Browser.open(take plan: Plan, size: (Int, Int) = (80, 24)) -> Browser {
  Browser { app: App.new(plan), plan, session: ui.Session.new(size) }
}

pub fn Browser.render(edit self) -> Frame {
  @session.render((edit provider) => with ui.View = edit provider { view.show(edit @app, @plan) })
}

// Types each group of keys in turn, and returns the text on the screen.
pub fn Browser.press(edit self, groups: [Str]) -> Text {
  for keys in groups { @session.send_keys(keys) }
  @render().text()
}

// Returns whether the screen has these pieces in this order, however many spaces are in them.
pub fn Browser.shows(edit self, pieces: [Str]) -> Bool {
  screen = single_spaced(@render().text())
  var rest = screen[..]
  for piece in pieces {
    (_, some(after)) = rest.cut_text(piece) else return false
    rest = after
  }

  true
}

// Returns the selected row of the list that has the focus.
pub fn Browser.selection(edit self) -> Text {
  (_selected_tab, rest) = ui.highlighted_text(@render()).cut('\n')
  single_spaced(rest else "")
}

// Returns each panel's title and then its lines, single spaced and without the blank ones. Dim text
// is marked as `dimmed` marks it.
pub fn Browser.panels(edit self) -> List<List<Text>> {
  var panels = List<List<Text>>(), first_open = 0
  for runs in @render().runs() {
    line = runs.map(run => if run.style.dim { " {dimmed(run.text)} " } else { run.text }).join("")
    if line.starts_with("╭") {
      first_open = panels.size
      for top in line.split_text("╭").list()[1..] {
        panels.push([single_spaced(top.replace("─", "").replace("╮", ""))])
      }
    } else if line.starts_with("│") {
      for at, inside in line.split_text("││").list() {
        text = single_spaced(inside.replace("│", ""))
        if not text.is_empty() { panels[first_open + at].push(text) }
      }
    }
  }

  panels
}

pub fn dimmed(text: Str) -> Text { text.words().map(word => "~{word}").join(" ") }

fn single_spaced(text: Str) -> Text { text.words().list().join(" ") }
