// Compares the Compare screen with the model, on generated files.
import unicode
import ./browser { Browser, dimmed }
import ./keys { down, enter, left, tab, up }
import ./model { Counts, Draws, Model, ShiftDraw, Stretch, clock }

type Choices = List<u8> where it.size <= 8

fn switch_times(model: Model, compared: [Text]) -> List<Int> {
  chains = compared.flat_map(station => model.chains(station))
  Set.of(chains.flat_map(chain => chain.map(link => link.start))).keys().sorted()
}

// Every compared station adds its switches, even if its column is on another page.
fn expected_rows(model: Model, compared: [Text], chains: [List<Stretch>]) -> List<Text> {
  switch_times(model, compared).map(time => {
    cells: List<Text> = chains.filter_map(chain => {
      link = try chain.first_where(link => link.start <= time < link.end)
      if link.start == time { "{link.name()}" } else { dimmed(link.name()) }
    })

    ([clock(time)] + cells).join(" ")
  })
}

test "Compare matches the model, whichever stations are added and taken out" (
  draws: Draws,
  toggles: Choices,
  shift: ShiftDraw,
) {
  model = Model.new(draws, shift: each(none, shift))
  stations = model.stations()
  if stations.is_empty() { return }

  // At this width, a page has three stations. They all go in, and then some go out and in again.
  var browser = Browser.of_model(model, (60, 26))
  var compared = copy stations
  _ = browser.press([(enter + down).repeat(stations.size)])
  for toggle in toggles {
    position = toggle % stations.size
    _ = browser.press([up.repeat(3), down.repeat(position), enter])
    if compared.find(stations[position]) is some(at) {
      _ = compared.remove(at)
    } else {
      compared.push(stations[position])
    }
  }

  _ = browser.press([left])
  timelines = compared.map(station => {
    bars = model.bars(station, compared, 37)
    "│ {unicode.pad_end(station, 12)}{bars}{model.percent(station).pad_start(7)} │"
  })

  for row, station in compared {
    table = browser.switch_panel()
    shown = if row < 3 { compared.first_items(3) } else { compared[3..] }
    expect browser.selection() == station
    expect browser.compared_timelines().size == timelines.size
    expect browser.press([]).contains(timelines.join("\n"))
    expect table.headings == "From {shown.join(" ")}"
    expect table.rows == expected_rows(model, compared, shown.map(name => model.chain(name)))
    _ = browser.press([down])
  }

  expect browser.shows(["No stations yet."]) == compared.is_empty()
}

test "each antenna in Compare matches the model, and Enter opens its chain" (
  draws: Draws,
  counts: Counts,
  choices: (u8, u8),
  shift: ShiftDraw,
) {
  model = Model.new(draws, counts, each(none, shift))
  stations = model.stations()
  if stations.is_empty() { return }
  antennas =
    stations.flat_map(station => List.filled_by(model.labels(station).size, at => (station, at)))
  (position, times) = (choices.0 % antennas.size, switch_times(model, stations))
  row = choices.1 % times.size

  // At this width, a page has three antennas.
  var browser = Browser.of_model(model, (70, 28))
  _ = browser.press([(enter + down).repeat(stations.size), left, down.repeat(position)])
  (station, at) = antennas[position]
  label = model.labels(station)[at]
  bars = model.bars(station, stations, 44, at)
  timeline =
    "│ {unicode.pad_end(label, 15)}{bars}{model.antenna_percent(station, at).pad_start(7)} │"
  screen = browser.press([]).replace("┃", " ")  // More than six timelines have a scrollbar.
  expect screen.contains(timeline) and browser.selection() == label
  expect browser.shows(["Compare ({stations.size})"])

  page = antennas[position / 3 * 3..].first_items(3)
  table = browser.switch_panel()
  expect table.headings == "From {page.map(((name, n)) => model.labels(name)[n]).join(" ")}"
  expect table.rows
    == expected_rows(model, stations, page.map(((name, n)) => model.chains(name)[n]))

  _ = browser.press([tab, down.repeat(row), enter])
  links = model.chains(station)[at]
  link = links.last_where(link => link.start <= times[row]) else links[0]
  expect browser.station_panel().name == station and browser.selection() == link.line()
  if model.listed(station).get(at) is some(name) { expect browser.shows(["{name} ({at + 1} of"]) }
}

test "any row opens any station at the link that's under way, or else the nearest" (
  draws: Draws,
  choices: (u8, u8),
  shift: ShiftDraw,
) {
  model = Model.new(draws, shift: each(none, shift))
  stations = model.stations()
  if stations.is_empty() { return }
  times = switch_times(model, stations)
  (position, row) = (choices.0 % stations.size, choices.1 % times.size)
  var browser = Browser.of_model(model)
  _ = browser.press([(enter + down).repeat(stations.size), left, down.repeat(position)])
  _ = browser.press([tab, down.repeat(row), enter])

  links = model.chain(stations[position])
  link = links.last_where(link => link.start <= times[row]) else links[0]
  expect browser.station_panel().name == stations[position] and browser.selection() == link.line()
}
