// Runs the view with no terminal, and reads what it shows.
import extra/term_ui as ui
import extra/tui { Frame }
import ./app { App }
import ./helpers { plan_of, sample_rows }
import ./keys { ctrl_n }
import ./model { Model }
import ./plan { Plan }
import ./view

pub data Browser { plan: Plan, app: App, session: ui.Session }

// The passes and the antennas are rows with no header.
pub fn Browser.new(
  rows: Str = sample_rows,
  antennas: Str = "",
  shift: Str = "",
  size: (Int, Int) = (80, 24),
) -> Browser {
  Browser.open(plan_of(rows, antennas, shift), size)
}

// Opens the model's passes, with its antennas and its shift.
pub fn Browser.of_model(model: Model, size: (Int, Int) = (80, 24)) -> Browser {
  Browser.new(model.file(), model.list_file(), model.shift_text(), size)
}

pub fn Browser.open(take plan: Plan, size: (Int, Int) = (80, 24)) -> Browser {
  Browser { app: App.new(plan), plan, session: ui.Session.new(size) }
}

pub fn Browser.render(edit self) -> Frame {
  @session.render((edit provider) => with ui.View = edit provider { view.show(edit @app, @plan) })
}

// Types each group of keys in turn, and returns the text on the screen.
pub fn Browser.press(edit self, groups: [Str]) -> Text {
  for keys in groups { @session.send_keys(keys) }
  @render().text()
}

// Returns whether the screen has these pieces in this order, however many spaces are in them.
pub fn Browser.shows(edit self, pieces: [Str]) -> Bool {
  screen = single_spaced(@render().text())
  var rest = screen[..]
  for piece in pieces {
    (_, some(after)) = rest.cut_text(piece) else return false
    rest = after
  }

  true
}

// Returns the selected row of the list that has the focus.
pub fn Browser.selection(edit self) -> Text {
  (_selected_tab, rest) = ui.highlighted_text(@render()).cut('\n')
  single_spaced(rest else "")
}

pub fn Browser.top_line(edit self) -> Text { @render().text().cut('\n').0 }

// Returns the first line that has this text, with its spaces as they are.
pub fn Browser.line_with(edit self, text: Str) -> Text {
  @render().text().lines().first_where(line => line.contains(text)) else panic("no line has {text}")
}

// The left of Stations and of Satellites.
pub data SearchPanel { title: Text, typed: Text, matches: List<Text> }

pub fn Browser.search_panel(edit self) -> SearchPanel {
  lines = @both_panels().0
  [title, typed, _separator, ..] = lines else panic("it has no search")
  SearchPanel { title, typed, matches: lines[3..] }
}

// The right of Stations.
pub data StationPanel {
  name: Text,
  tracking: Text,
  gaps: Text,
  // Only a listed station has these two.
  missed: Text? = none,
  antenna: Text? = none,
  timeline: Text,
  axis: Text,
  headings: Text,
  links: List<Text>,
}

pub fn Browser.station_panel(edit self) -> StationPanel {
  lines = @both_panels().1

  // The first heading is cut on a narrow screen.
  at = lines.find_where(line => line.ends_with(" Start End Length")) else panic("it has no chain")
  (headings, links) = (lines[at], lines[at + 1..])
  match lines[..at] {
    [name, tracking, gaps, timeline, axis] => StationPanel {
      name,
      tracking,
      gaps,
      timeline,
      axis,
      headings,
      links,
    }
    [name, tracking, gaps, missed, antenna, timeline, axis] => StationPanel {
      name,
      tracking,
      gaps,
      missed,
      antenna,
      timeline,
      axis,
      headings,
      links,
    }
    else => panic("these aren't a station's lines")
  }
}

// Returns the lines about the station as a whole.
pub fn StationPanel.figures(self) -> List<Text> {
  if @missed is some(missed) { [@tracking, @gaps, missed] } else { [@tracking, @gaps] }
}

// Returns the name in the antenna's line.
pub fn StationPanel.antenna_name(self) -> Text? { @antenna.map(line => "{line.cut_text(" (").0}") }

// Returns the links without their lengths.
pub fn StationPanel.link_times(self) -> List<Text> {
  @links.map(link => link[..(link.find_last(':') else panic("it has no time")) + 3])
}

// Presses Ctrl-N this many times, and returns a line for each antenna that was shown. That has its
// name and its links, with the times in hours and minutes.
pub fn Browser.each_antenna(edit self, count: Int) -> List<Text> {
  var lines = List<Text>()
  for _ in 0..count {
    panel = @station_panel()
    name = panel.antenna_name() else panic("the station isn't listed")
    links = panel.link_times().map(link => {
      link[..link.size - 3].replace("── ", "").replace(":00 ", "-")
    })

    lines.push("{name}: {links.join(", ")}")
    _ = @press([ctrl_n])
  }

  lines
}

// The right of Satellites.
pub data SatellitePanel { name: Text, passes: List<Text> }

pub fn Browser.satellite_panel(edit self) -> SatellitePanel {
  lines = @both_panels().1
  [name, "Station Rise Set Tracked", ..] = lines else panic("it has no table of passes")
  SatellitePanel { name, passes: lines[2..] }
}

// Returns the top of Compare, without its title and its axis.
pub fn Browser.compared_timelines(edit self) -> List<Text> {
  lines = @both_panels().0
  ["Coverage", .., _axis] = lines else panic("it has no timelines")
  lines[1..lines.size - 1]
}

// The bottom of Compare.
pub data SwitchPanel { headings: Text, rows: List<Text> }

pub fn Browser.switch_panel(edit self) -> SwitchPanel {
  lines = @both_panels().1
  [_title, headings, ..] = lines else panic("it has no table")
  SwitchPanel { headings, rows: lines[2..] }
}

fn Browser.both_panels(edit self) -> (List<Text>, List<Text>) {
  [first, second] = @panels() else panic("there aren't two panels")
  (first, second)
}

// Returns each panel's title and then its lines, single spaced and without the blank ones. Dim text
// is marked as `dimmed` marks it. The readers above are all made from this.
pub fn Browser.panels(edit self) -> List<List<Text>> {
  var panels = List<List<Text>>(), first_open = 0
  for runs in @render().runs() {
    line = runs.map(run => if run.style.dim { " {dimmed(run.text)} " } else { run.text }).join("")
    if line.starts_with("╭") {
      first_open = panels.size
      for top in line.split_text("╭").list()[1..] {
        panels.push([single_spaced(top.replace("─", "").replace("╮", ""))])
      }
    } else if line.starts_with("│") {
      for at, inside in line.split_text("││").list() {
        text = single_spaced(inside.replace("│", ""))
        if not text.is_empty() { panels[first_open + at].push(text) }
      }
    }
  }

  panels
}

pub fn dimmed(text: Str) -> Text { text.words().map(word => "~{word}").join(" ") }

fn single_spaced(text: Str) -> Text { text.words().list().join(" ") }
