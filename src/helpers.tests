// Runs the view with no terminal.
import extra/term_ui as ui
import extra/tui { Frame }
import ./antenna_list
import ./app { App }
import ./chain { Link }
import ./pass_file
import ./plan { Plan }
import ./shift { Shift }
import ./times { Second, Span }
import ./view

pub const sample_rows = """
  Svalbard,TERRA,0,3600
  Kiruna,TERRA,600,1200
  Kiruna,NOAA 20,900,1500
  Kiruna,AQUA,1000,1500
  Kiruna,TERRA,43200,64800
  Perth,AQUA,1300,2000
  """

// Perth's passes cross both midnights, and Kiruna's just fills the day.
pub const midnight_rows = """
  Kiruna,GEO,0,86400
  Perth,AQUA,-60,300
  Perth,TERRA,86100,86520
  Perth,SMOS,86400,86700
  """

// Kiruna sees up to four satellites at once.
pub const busy_rows = """
  Kiruna,TERRA,0,1200
  Kiruna,AQUA,300,900
  Kiruna,SMOS,420,840
  Kiruna,AURA,600,1800
  Kiruna,SUOMI,1080,1500
  Perth,AQUA,0,600
  """

// Some of these passes cross 06:00 or 14:00, and Perth's second rises just at 14:00.
pub const shift_rows = """
  Kiruna,TERRA,21000,22200
  Kiruna,AQUA,21900,23400
  Kiruna,SMOS,22500,23100
  Kiruna,AURA,49800,51000
  Kiruna,TERRA,72000,72600
  Perth,AQUA,0,600
  Perth,SUOMI,50400,51000
  """

pub const early_shift = "06:00-14:00"
pub const two_antennas = "Kiruna,KI-1\nKiruna,KI-2"

// The second and third rows have this note.
pub fn file_with_notes(note: Str) -> Text {
  """
    station,satellite,rise,set,note
    Kiruna,TERRA,0,600,ok
    Kiruna,AQUA,600,1200,{note}
    Kiruna,AURA,1200,1800,{note}
    Kiruna,SMOS,1800,2400,
    """
}

pub fn link(satellite: Str, from: Second, to: Second) -> Link {
  Link { activity: :tracking(satellite), span: Span { start: from, end: to } }
}

pub fn idle(from: Second, to: Second) -> Link {
  Link { activity: :idle, span: Span { start: from, end: to } }
}

pub fn gap(from: Second, to: Second) -> Link {
  Link { activity: :gap, span: Span { start: from, end: to } }
}

// Writes a chain as "AQUA 0-10, idle 10-20, gap 20-100".
pub fn links_text(links: [Link]) -> Text {
  texts = links.map(each_link => {
    name = match each_link.activity {
      :tracking(satellite) => satellite[..]
      :idle => "idle"
      :gap => "gap"
    }

    "{name} {each_link.span.start}-{each_link.span.end}"
  })

  texts.join(", ")
}

pub fn plan_of(rows: Str, antennas: Str = "", shift: Str = "") -> Plan {
  catalog = pass_file.parse("station,satellite,rise,set\n" + rows)
  list = antenna_list.parse("station,antenna\n" + antennas, catalog)
  if shift.is_empty() { return Plan.new(catalog, list) }
  Plan.new(catalog, list, Shift.read(shift) else panic("that isn't a shift"))
}

pub data Browser { plan: Plan, app: App, session: ui.Session }

pub fn Browser.new(rows: Str = sample_rows, size: (Int, Int) = (80, 24)) -> Browser {
  Browser.open(plan_of(rows), size)
}

pub fn Browser.open(take plan: Plan, size: (Int, Int) = (80, 24)) -> Browser {
  Browser { app: App.new(plan), plan, session: ui.Session.new(size) }
}

pub fn Browser.render(edit self) -> Frame {
  @session.render((edit provider) => with ui.View = edit provider { view.show(edit @app, @plan) })
}

// Types each group of keys in turn, and returns the text on the screen.
pub fn Browser.press(edit self, groups: [Str]) -> Text {
  for keys in groups { @session.send_keys(keys) }
  @render().text()
}

// Returns whether the screen has these pieces in this order, however many spaces are in them.
pub fn Browser.shows(edit self, pieces: [Str]) -> Bool {
  screen = single_spaced(@render().text())
  var rest = screen[..]
  for piece in pieces {
    (_, some(after)) = rest.cut_text(piece) else return false
    rest = after
  }

  true
}

// Returns the selected row of the list that has the focus.
pub fn Browser.selection(edit self) -> Text {
  (_selected_tab, rest) = ui.highlighted_text(@render()).cut('\n')
  single_spaced(rest else "")
}

// Returns each panel's title and then its lines, single spaced and without the blank ones. Dim text
// is marked as `dimmed` marks it.
pub fn Browser.panels(edit self) -> List<List<Text>> {
  var panels = List<List<Text>>(), first_open = 0
  for runs in @render().runs() {
    line = runs.map(run => if run.style.dim { " {dimmed(run.text)} " } else { run.text }).join("")
    if line.starts_with("╭") {
      first_open = panels.size
      for top in line.split_text("╭").list()[1..] {
        panels.push([single_spaced(top.replace("─", "").replace("╮", ""))])
      }
    } else if line.starts_with("│") {
      for at, inside in line.split_text("││").list() {
        text = single_spaced(inside.replace("│", ""))
        if not text.is_empty() { panels[first_open + at].push(text) }
      }
    }
  }

  panels
}

pub fn dimmed(text: Str) -> Text { text.words().map(word => "~{word}").join(" ") }

fn single_spaced(text: Str) -> Text { text.words().list().join(" ") }
