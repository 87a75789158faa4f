// What the screens should say about a file, worked out slowly from SPEC.md, README.md and NOTES.md.
// It shares no code with the program.

// With so few names and times, ties, overlaps and duplicates are common.
const station_names = ["Tromsø", "Kiruna", "kiruna", "Perth"]
const satellite_names = ["SAT-2", "aqua", "SAT-10", "Zeta"]
const antenna_names = ["West", "East", "A-3"]
const moments = [0, 43_200, 1, 86_400, 600, 86_399, -61, 3599, 90_061, 3600, 43_201, 64_800]

// A shift runs between two of these minutes, which are at or near those moments, or far from any.
const shift_minutes = [0, 720, 1440, 10, 60, 1, 59, 721, 1080, 1439, 11, 360]

// Each row picks a station, a satellite and two times.
pub type Draws = List<(u8, u8, u8, u8)> where it.size <= 24

// How many of each station's antennas are listed.
pub type Counts = [Count; 4]
pub type Count = Int where 0 <= it <= 3

// The seconds at which a shift starts and ends.
pub type ShiftSeconds = (Int, Int)
pub type ShiftDraw = (u8, u8)

pub data Row { station: Text, satellite: Text, rise: Int, set: Int }
pub data Stretch { satellite: Text?, is_idle: Bool, start: Int, end: Int }
pub data Model { rows: List<Row>, counts: Counts = [0; 4], shift: ShiftSeconds? = none }

pub fn Model.new(draws: Draws, counts: Counts = [0; 4], shift: ShiftDraw? = none) -> Model {
  rows = draws.map(((station, satellite, a, b)) => Row {
    station: station_names[station % 4],
    satellite: satellite_names[satellite % 4],
    rise: min(moments[a % 12], moments[b % 12]),
    set: max(moments[a % 12], moments[b % 12]),
  })

  Model { rows, counts, shift: shift.map(draw => seconds_of(draw)) }
}

fn seconds_of(draw: ShiftDraw) -> ShiftSeconds {
  a = shift_minutes[draw.0 % 12]
  b = shift_minutes.filter(minute => minute != a)[draw.1 % 11]
  (min(a, b) * 60, max(a, b) * 60)
}

pub fn Model.shift_text(self) -> Text {
  (start, end) = @shift else return ""
  "{clock(start)[..5]}-{clock(end)[..5]}"
}

// Returns the start and end of what's shown of the station.
fn Model.period(self, station: Str) -> (Int, Int) { @shift else @day(station) }

// Returns the start and end of timelines that have room for all these stations.
fn Model.scale(self, stations: [Text]) -> (Int, Int) {
  times = stations.flat_map(station => [@period(station).0, @period(station).1]).sorted()
  (times[0], times[times.size - 1])
}

// Returns whether the pass is listed under Satellites.
pub fn Model.lists(self, pass: Row) -> Bool {
  (start, end) = @shift else return true
  [start, pass.rise].any(second => start <= second < end and pass.rise <= second < pass.set)
}

// Returns whether the shift, if there is one, has the last of the pass's seconds before 24:00.
fn Model.has_last_second(self, pass: Row) -> Bool {
  (start, end) = @shift else return true
  [pass.set - 1, 86_399].filter(second => pass.rise <= second < pass.set).min() is some(last)
    and start <= last < end
}

pub fn Model.missed(self, station: Str) -> Int {
  @rows.count(row => {
    row.station == station
      and row.rise < row.set
      and @has_last_second(row)
      and Model { ..self, shift: none }.links_that_track(row).is_empty()
  })
}

// Returns the start and end of a day that's stretched to take in the station's passes.
fn Model.day(self, station: Str) -> (Int, Int) {
  rows = @rows.filter(row => row.station == station)
  times = (rows.flat_map(row => [row.rise, row.set]) + [0, 86_400]).sorted()
  (times[0], times[times.size - 1])
}

pub fn Model.file(self) -> Text {
  @rows.map(row => "{row.station},{row.satellite},{row.rise},{row.set}").join("\n")
}

// A station that isn't listed has no names.
pub fn Model.listed(self, station: Str) -> List<Text> {
  at = station_names.find(station) else panic("there's no such station")
  antenna_names[..@counts[at]].map(name => "{name}")
}

// Returns what each of the station's antennas is called under Satellites and Compare.
pub fn Model.labels(self, station: Str) -> List<Text> {
  names = @listed(station)
  if names.is_empty() { ["{station}"] } else { names.map(name => "{station}/{name}") }
}

pub fn Model.list_file(self) -> Text {
  @stations().flat_map(station => @listed(station).map(name => "{station},{name}")).join("\n")
}

pub fn Model.stations(self) -> List<Text> { Set.of(@rows.map(row => row.station)).keys().sorted() }

pub fn Model.satellites(self) -> List<Text> {
  Set.of(@rows.map(row => row.satellite)).keys().sorted()
}

// Returns the first moment from `now` on at which the satellite can't be seen from the station.
fn Model.visible_until(self, station: Str, satellite: Str, now: Int) -> Int {
  for moment in moments.sorted() {
    is_visible = @rows.any(row => {
      row.station == station and row.satellite == satellite and row.rise <= moment < row.set
    })

    if moment >= now and not is_visible { return moment }
  }

  panic("nothing is visible at the last moment")
}

pub fn Model.chains(self, station: Str) -> List<List<Stretch>> {
  (start, end) = @shift else return @whole_chains(station)
  @whole_chains(station).map(chain => {
    shown = chain.filter(link => link.overlap(start, end) > 0)
    shown.map(link => Stretch { ..link, start: max(link.start, start), end: min(link.end, end) })
  })
}

// Nothing changes between one of `moments` and the next, so it looks at each of them in turn.
fn Model.whole_chains(self, station: Str) -> List<List<Stretch>> {
  var chains = List.filled(@labels(station).size, List<Stretch>())
  (start, end) = @day(station)
  times = moments.sorted().filter(moment => start <= moment <= end)
  for at, now in times[..times.size - 1] {
    visible = @satellites().filter(satellite => @visible_until(station, satellite, now) > now)
    var tracked: List<Text?> = chains.map(chain => {
      name = try chain.last()?.satellite
      if visible.has(name) { name } else { none }
    })

    for antenna, edit chain in chains {
      if tracked[antenna] is none {
        free = visible.filter(satellite => not tracked.has(satellite))
        tracked[antenna] = free.min_by(name => (-@visible_until(station, name, now), name[..]))
      }

      satellite = tracked[antenna]
      is_idle = satellite is none and not visible.is_empty()
      stretch = Stretch { satellite, is_idle, start: now, end: times[at + 1] }
      if chain.last()?.name() == stretch.name() {
        chain[chain.size - 1].end = stretch.end
      } else {
        chain.push(stretch)
      }
    }
  }

  chains
}

// Returns how many of each antenna's handovers are to a link that starts in the shift, if any.
pub fn Model.handovers(self, station: Str) -> List<Int> {
  (start, end) = @period(station)
  @whole_chains(station).map(chain => {
    tracked = chain.filter(link => link.satellite is not none)
    tracked.count(link => start <= link.start < end and tracked.any(last => last.end == link.start))
  })
}

pub fn Model.chain(self, station: Str) -> List<Stretch> { @chains(station)[0] }

pub fn Stretch.name(self) -> Str {
  @satellite else if @is_idle { "── idle ──" } else { "── gap ──" }
}

pub fn Stretch.line(self) -> Text {
  "{@name()} {clock(@start)} {clock(@end)} {length(@end - @start)}"
}

// Returns how many of its seconds are from `start` up to `end`.
pub fn Stretch.overlap(self, start: Int, end: Int) -> Int {
  max(min(@end, end) - max(@start, start), 0)
}

// Antennas don't change a station's share, so it's that of a lone one.
pub fn Model.percent(self, station: Str) -> Text {
  Model { rows: @rows, shift: @shift }.antenna_percent(station, 0)
}

pub fn Model.antenna_percent(self, station: Str, antenna: Size) -> Text {
  tracked = @chains(station)[antenna].filter(link => link.satellite is not none)
  (start, end) = @period(station)
  tenths = tracked.sum(link => link.end - link.start) * 1000 / (end - start)
  "{tenths / 10}.{tenths % 10}%"
}

// Returns each link that tracks some of the pass, with its antenna.
pub fn Model.links_that_track(self, pass: Row) -> List<(Size, Stretch)> {
  var found = List<(Size, Stretch)>()
  for antenna, chain in @chains(pass.station) {
    for link in chain {
      if link.satellite == pass.satellite and link.overlap(pass.rise, pass.set) > 0 {
        found.push((antenna, link))
      }
    }
  }

  found
}

// The scale is one that has room for the chains of all the stations that are `shown`.
pub fn Model.bars(self, station: Str, shown: [Text], width: Int, antenna: Size = 0) -> Text {
  links = @chains(station)[antenna]
  tracked = links.filter(link => link.satellite is not none)
  (start, end) = @scale(shown)
  edges = List.filled_by(width + 1, column => start + (column * (end - start)).ceil_div(width))
  var bars = ""
  for column in 0..width {
    whole = links.sum(link => link.overlap(edges[column], edges[column + 1]))
    part = tracked.sum(link => link.overlap(edges[column], edges[column + 1]))
    if whole == 0 {
      bars.push(' ')
    } else if part == 0
        and links.any(link => link.is_idle and link.overlap(edges[column], edges[column + 1]) > 0) {
      bars.push('-')
    } else {
      bars.push_char(if part == 0 { '·' } else { "▁▂▃▄▅▆▇█".char_list()[part * 7 / whole] })
    }
  }

  bars
}

pub fn clock(time: Int) -> Text {
  if time < 0 { return "-{clock(-time)}" }
  "{(time / 3600).zero_pad(2)}:{(time % 3600 / 60).zero_pad(2)}:{(time % 60).zero_pad(2)}"
}

pub fn length(seconds: Int) -> Text {
  parts = clock(seconds).split(':').list()
  if seconds >= 3600 { return "{seconds / 3600}h {parts[1]}m {parts[2]}s" }
  if seconds >= 60 { "{seconds / 60}m {parts[2]}s" } else { "{seconds}s" }
}

pub fn counted(count: Int, one: Str, many: Str) -> Text {
  if count == 1 { "1 {one}" } else { "{count} {many}" }
}
