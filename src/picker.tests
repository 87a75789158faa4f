import ./catalog { Station }

fn picker_of(names: [Text]) -> Picker<Station> {
  var stations = NamedIdMap.new<Text, Station>()
  for name in names { _ = stations.add(name, Station { name }) }
  Picker.new(stations)
}

fn sample() -> Picker<Station> {
  picker_of(["Tromsø", "Kiruna", "Kourou", "Córdoba", "PERTH 2"])
}

fn listed(picker: Picker<Station>) -> List<Text> {
  List.filled_by(picker.match_count(), row => "{picker.name_at(row)}")
}

test "with nothing typed, every name is listed in order" {
  expect listed(sample()) == ["Córdoba", "Kiruna", "Kourou", "PERTH 2", "Tromsø"]
}

test "part of a name finds it, whatever its case and accents" {
  (typed, name) = each(
    ("kir", "Kiruna"),
    ("KRN", "Kiruna"),
    ("Perth", "PERTH 2"),
    ("2 per", "PERTH 2"),
    ("cord", "Córdoba"),
    ("tromso", "Tromsø"),
  )
  var picker = sample()
  picker.search(typed)
  expect listed(picker) == [name]
}

test "a name with ß is found as it's written in capitals, and the other way round" {
  (typed, name) = each(("WESSLING", "Weßling"), ("wess", "Weßling"), ("Gießen", "GIESSEN"))
  var picker = picker_of(["GIESSEN", "Weßling"])
  picker.search(typed)
  expect listed(picker) == [name]
}

test "typing selects the best match" {
  var picker = sample()
  picker.select_row(3)
  picker.search("ou")
  expect picker.row == 0 and picker.name_at(0) == "Kourou" and picker.matched_offsets(0).size == 2
}

test "nothing is selected if nothing matches" {
  var picker = sample()
  picker.search("xyz")
  expect picker.selected() is none and picker_of([]).selected() is none
  picker.clear_search()
  expect picker.match_count() == 5
}

test "clearing the search keeps the selection" {
  var picker = sample()
  picker.search("perth")
  found = picker.selected()
  picker.clear_search()
  expect picker.typed == "" and picker.row == 3 and picker.selected() == found
}

test "among hundreds of stations, a whole name finds its own first" {
  var picker = picker_of(List.filled_by(600, number => "Site {number}"))
  for number in 0..600 by 7 {
    picker.search("Site {number}")
    expect picker.name_at(0) == "Site {number}"
  }
}

test "a name that's typed as it's written is selected ahead of one with the same words" {
  var picker = picker_of(["KSAT 1 Antenna 2", "KSAT 2 Antenna 1", "KSAT 2 Antenna 2"])
  (typed, name) = each(
    ("KSAT 2 Antenna 1", "KSAT 2 Antenna 1"),
    ("ksat 2 antenna 2", "KSAT 2 Antenna 2"),
    ("2 antenna 2", "KSAT 2 Antenna 2"),
  )
  picker.search(typed)
  expect picker.name_at(picker.row) == name
}

// With so few words, names often have the same ones in another order, or differ only by case.
const words = ["1", "2", "12", "Site", "SITE", "S", "A/1", "West"]

type NameDraw = List<u8> where 1 <= it.size <= 4
type NameDraws = List<NameDraw> where 1 <= it.size <= 12

fn names_of(draws: NameDraws) -> List<Text> {
  Set.of(draws.map(draw => draw.map(word => words[word % words.size]).join(" "))).keys()
}

test "any whole name selects its own, or in another case one that's spelled the same" (
  draws: NameDraws,
) {
  names = names_of(draws)
  var picker = picker_of(names)
  for name in names {
    picker.search(name + each("", " "))
    expect picker.name_at(picker.row) == name
    picker.search(name.lower_ascii())
    expect picker.name_at(picker.row).equals_no_case_ascii(name)
  }
}

test "any part of a name lists the names that have it, once each and before any others" (
  draws: NameDraws,
  cuts: (u8, u8),
) {
  names = names_of(draws)
  var picker = picker_of(names)
  for name in names {
    part = name[cuts.0 % name.size..].first_bytes(Int(cuts.1) + 1).trim().lower_ascii()
    holders = names.filter(other => other.lower_ascii().contains(part))
    picker.search(part)
    expect listed(picker).first_items(holders.size).sorted() == holders.sorted()
    expect Set.of(listed(picker)).size == picker.match_count()
  }
}

// Some of these change their size, or become several letters, with their case or normal form.
const letters = ["a", "S", "ß", "ẞ", "ﬁ", "ŉ", "İ", "ı", "Σ", "ς", "ᾳ", "é", "ø", "Й", "Ɫ", "東"]

test "any name is found in any case or normal form, with all of its letters marked" (
  draw: NameDraw,
) {
  name = draw.map(letter => letters[letter % letters.size]).join("")
  spellings = [name, unicode.upper(name), unicode.lower(name), unicode.nfd(name)]
  for stored in spellings {
    var picker = picker_of([stored, "0"])
    starts = unicode.char_indices(stored).filter_map(((start, letter)) => {
      if unicode.is_letter(letter) { start } else { none }
    })

    for typed in spellings {
      picker.search(typed)
      expect listed(picker) == [stored]
      expect starts.all(start => picker.matched_offsets(0).has(start))
    }
  }
}
