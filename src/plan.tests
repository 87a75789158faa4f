import ./helpers { busy_rows, links_text, plan_of, two_antennas }

fn Plan.station(self, name: Text) -> read StationPlan {
  from self

  @at(@catalog.stations.find(name) else panic("there's no such station"))
}

// Has a line for each antenna.
fn Plan.chain_text(self, name: Text) -> Text {
  @station(name).chains.map(links => links_text(links)).join("\n")
}

test "a station's chain is made of its own passes" {
  plan = plan_of("Kiruna,AQUA,10,20\nPerth,TERRA,0,500\nKiruna,TERRA,15,30\nPerth,AQUA,20,40\n")
  expect plan.chain_text("Kiruna") == "gap 0-10, AQUA 10-20, TERRA 20-30, gap 30-86400"
  expect plan.chain_text("Perth") == "TERRA 0-500, gap 500-86400"
}

test "passes that cross midnight stretch their own station's day, and no other" {
  plan = plan_of("Kiruna,AQUA,-60,60\nPerth,TERRA,86000,86500\n")
  expect plan.chain_text("Kiruna") == "AQUA -60-60, gap 60-86400"
  expect plan.chain_text("Perth") == "gap 0-86000, TERRA 86000-86500"
}

test "a station that sees nothing still has a day" {
  expect plan_of("Kiruna,AQUA,7,7").chain_text("Kiruna") == "gap 0-86400"
}

test "the furthest times can be planned" {
  plan = plan_of("Kiruna,AQUA,-86400,172800\n")
  expect plan.chain_text("Kiruna") == "AQUA -86400-172800"
  expect plan.station("Kiruna").day.length() == 259_200
}

test "a listed station has a chain for each antenna, and another still has one" {
  plan = plan_of(busy_rows, two_antennas)
  expect plan.chain_text("Kiruna").lines() == [
    "TERRA 0-1200, SUOMI 1200-1500, idle 1500-1800, gap 1800-86400",
    "idle 0-300, AQUA 300-900, AURA 900-1800, gap 1800-86400",
  ]

  expect plan.chain_text("Perth") == "AQUA 0-600, gap 600-86400"
}

test "antennas change a station's handovers, but not its share or its gaps" {
  (list, handovers) = each(("", 1), (two_antennas, 2), (two_antennas + "\nKiruna,KI-3", 1))
  plan = plan_of(busy_rows, list)
  expect plan.station("Kiruna").summary() == Summary {
    tracked_seconds: 1800,
    gap_seconds: 84_600,
    handovers,
    gaps: 1,
    longest_gap: 84_600,
  }
}

// Returns the position of the antenna that tracks each pass, or a dash.
fn Plan.trackers_text(self) -> Text {
  trackers = @catalog.passes.map(pass => @tracker_of(pass))
  trackers
    .map(tracker => if tracker is some(antenna) { "{antenna.position}" } else { "-" })
    .join("")
}

test "more antennas miss fewer passes" {
  (list, trackers, missed) = each(
    ("Kiruna,KI-1", "0--0-0", 3),
    (two_antennas, "01-100", 1),
    (two_antennas + "\nKiruna,KI-3", "012210", 0),
  )
  plan = plan_of(busy_rows, list)
  expect plan.trackers_text() == trackers and plan.station("Kiruna").missed == missed
}

test "each row with a length is missed unless one of its own seconds is tracked" {
  // The antenna takes AQUA at 60, as two of its passes set and with one second of another left.
  rows = ["TERRA,0,60", "AQUA,30,60", "AQUA,30,60", "AQUA,40,61", "AQUA,60,90", "AQUA,70,70"]
  plan = plan_of(rows.map(row => "Troll,{row}").join("\n"), "Troll,West")
  expect plan.trackers_text() == "0--00-" and plan.station("Troll").missed == 2
}
