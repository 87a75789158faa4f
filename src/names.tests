import extra/tui { Style }

test "a name keeps about as much of its end as of its start" {
  (columns, shown) = each(
    (0, ""),
    (1, "…"),
    (2, "S…"),
    (3, "S…2"),
    (6, "Sva… 2"),
    (9, "Sval…rd 2"),
    (10, "Svalbard 2"),
  )
  expect fit("Svalbard 2", columns) == shown
}

test "a wide letter isn't split, and the end gets the column that it leaves" {
  expect fit("東京都心12345", 7) == "東…2345"
}

test "a tab can't push the end out of sight" {
  expect fit("Site\tA\t1", 8) == "Site A 1" and fit("Site\tWest\t1", 7) == "Sit…t 1"
}

test "any name fits its room" (name: Text, columns: u8) {
  expect tui.row_width(fit_styled(name, [], columns % 20)) <= columns % 20
  expect tui.display_width(fit(name, columns % 20)) <= columns % 20
}

test "the letters that are marked are the same ones, however the name is cut" (
  marks: [Bool; 12],
  columns: u8,
) {
  name = "aébø東cdЙefgh"
  var ranges = List<StyledRange>(), marked = List<Char>()
  for at, (start, letter) in unicode.char_indices(name).list() {
    if not marks[at] { continue }
    ranges.push(StyledRange { start, end: start + 1, style: Style { bold: true } })
    marked.push(letter)
  }

  for run in fit_styled(name, ranges, columns % 15) {
    for letter in run.text.chars { expect run.style.bold == marked.has(letter) }
  }
}
