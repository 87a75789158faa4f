// Compares the Stations screen with the model, on generated files.
import ./browser { Browser, dimmed }
import ./keys { ctrl_n, down }
import ./model { Counts, Draws, Model, ShiftDraw, counted, length }

fn expected_handovers(counts: [Int]) -> Text { counted(counts.sum(), "handover", "handovers") }

fn expected_tracking(model: Model, station: Str) -> Text {
  "{model.percent(station)} tracked, {expected_handovers(model.handovers(station))}"
}

fn expected_gaps(model: Model, station: Str) -> Text {
  gaps = model.chain(station).filter(link => link.satellite is none).map(gap => gap.end - gap.start)
  longest = gaps.max() else return "No gaps"
  "{counted(gaps.size, "gap", "gaps")}, longest {length(longest)}"
}

test "every station's screen matches the model" (draws: Draws, shift: ShiftDraw) {
  model = Model.new(draws, shift: each(none, shift))
  var browser = Browser.of_model(model, (80, 22))
  listed = model.stations().map(station => "{station} {dimmed(model.percent(station))}")
  for station in model.stations() {
    expect browser.search_panel().matches == listed
    panel = browser.station_panel()
    expect panel.name == station
    expect panel.figures() == [expected_tracking(model, station), expected_gaps(model, station)]
    expect panel.timeline == model.bars(station, [station], 48)
    expect panel.headings == "Satellite Start End Length"
    expect panel.links == model.chain(station).map(link => link.line())
    _ = browser.press([down])
  }
}

test "every listed antenna's screen matches the model" (
  draws: Draws,
  counts: Counts,
  shift: ShiftDraw,
) {
  model = Model.new(draws, counts, each(none, shift))
  var browser = Browser.of_model(model)
  listed = model.stations().map(station => "{station} {dimmed(model.percent(station))}")
  for station in model.stations() {
    chains = model.chains(station)
    (handovers, missed) = (model.handovers(station), model.missed(station))
    for at, name in model.listed(station) {
      expect browser.search_panel().matches == listed
      panel = browser.station_panel()
      expect panel.name == station
      expect panel.figures() == [
        expected_tracking(model, station),
        expected_gaps(Model { ..model, counts: [0; 4] }, station),
        "{counted(missed, "pass", "passes")} missed",
      ]

      expect panel.antenna
        == "{name} ({at + 1} of {chains.size}): {model.antenna_percent(station, at)} tracked, "
          + expected_handovers(handovers[at..=at])
      expect panel.timeline == model.bars(station, [station], 48, at)
      expect panel.links == chains[at].map(link => link.line())
      _ = browser.press([ctrl_n])
    }

    _ = browser.press([ctrl_n, down])
  }
}

test "a station's chain and figures are the same with no other station in the file" (
  draws: Draws,
  counts: Counts,
  shift: ShiftDraw,
) {
  model = Model.new(draws, counts, each(none, shift))
  var browser = Browser.of_model(model)
  for station in model.stations() {
    own_rows = Model { ..model, rows: model.rows.filter(row => row.station == station) }
    var alone = Browser.of_model(own_rows)
    for _ in model.labels(station) {
      expect browser.station_panel() == alone.station_panel()
      _ = (browser.press([ctrl_n]), alone.press([ctrl_n]))
    }

    _ = browser.press([down])
  }
}
