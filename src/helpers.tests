// The sample files and chains that several test files share.
import ./antenna_list
import ./chain { Link }
import ./pass_file
import ./plan { Plan }
import ./shift { Shift }
import ./times { Second, Span }

pub const sample_rows = """
  Svalbard,TERRA,0,3600
  Kiruna,TERRA,600,1200
  Kiruna,NOAA 20,900,1500
  Kiruna,AQUA,1000,1500
  Kiruna,TERRA,43200,64800
  Perth,AQUA,1300,2000
  """

// Perth's passes cross both midnights, and Kiruna's just fills the day.
pub const midnight_rows = """
  Kiruna,GEO,0,86400
  Perth,AQUA,-60,300
  Perth,TERRA,86100,86520
  Perth,SMOS,86400,86700
  """

// Kiruna sees up to four satellites at once.
pub const busy_rows = """
  Kiruna,TERRA,0,1200
  Kiruna,AQUA,300,900
  Kiruna,SMOS,420,840
  Kiruna,AURA,600,1800
  Kiruna,SUOMI,1080,1500
  Perth,AQUA,0,600
  """

// Some of these passes cross 06:00 or 14:00, and Perth's second rises just at 14:00.
pub const shift_rows = """
  Kiruna,TERRA,21000,22200
  Kiruna,AQUA,21900,23400
  Kiruna,SMOS,22500,23100
  Kiruna,AURA,49800,51000
  Kiruna,TERRA,72000,72600
  Perth,AQUA,0,600
  Perth,SUOMI,50400,51000
  """

pub const troll_rows = "Kiruna,TERRA,0,1200\nKiruna,AQUA,0,600\nTroll,TERRA,0,600"
pub const early_shift = "06:00-14:00"
pub const two_antennas = "Kiruna,KI-1\nKiruna,KI-2"
pub const troll_antennas = "Troll,West\nTroll,East"

pub const pass_header = "station,satellite,rise,set\n"
pub const list_header = "station,antenna\n"

// The second and third rows have this note.
pub fn file_with_notes(note: Str) -> Text {
  """
    station,satellite,rise,set,note
    Kiruna,TERRA,0,600,ok
    Kiruna,AQUA,600,1200,{note}
    Kiruna,AURA,1200,1800,{note}
    Kiruna,SMOS,1800,2400,
    """
}

pub fn link(satellite: Str, from: Second, to: Second) -> Link {
  Link { activity: :tracking(satellite), span: Span { start: from, end: to } }
}

pub fn idle(from: Second, to: Second) -> Link {
  Link { activity: :idle, span: Span { start: from, end: to } }
}

pub fn gap(from: Second, to: Second) -> Link {
  Link { activity: :gap, span: Span { start: from, end: to } }
}

// Writes a chain as "AQUA 0-10, idle 10-20, gap 20-100".
pub fn links_text(links: [Link]) -> Text {
  texts = links.map(each_link => {
    name = match each_link.activity {
      :tracking(satellite) => satellite[..]
      :idle => "idle"
      :gap => "gap"
    }

    "{name} {each_link.span.start}-{each_link.span.end}"
  })

  texts.join(", ")
}

pub fn plan_of(rows: Str, antennas: Str = "", shift: Str = "") -> Plan {
  catalog = pass_file.parse(pass_header + rows)
  list = antenna_list.parse(list_header + antennas, catalog)
  if shift.is_empty() { return Plan.new(catalog, list) }
  Plan.new(catalog, list, Shift.read(shift) else panic("that isn't a shift"))
}
