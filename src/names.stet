// Fits the name of a station or a satellite into the room that it has. One that's too long loses
// its middle, since antennas often differ only at the end.
import unicode
import extra/tui { Run, StyledRange }

pub fn fit(name: Str, columns: Size) -> Text {
  fit_styled(name, [], columns).map(run => run.text).join("")
}

// The ranges are those of the whole name, and keep their letters when it's cut.
pub fn fit_styled(name: Str, ranges: [StyledRange], columns: Size) -> List<Run> {
  if tui.display_width(name) <= columns { return tui.styled_runs(name, ranges) }
  if columns == 0 { return [] }

  // A tab's width depends on where it is, so it becomes a space, which has the same size.
  text = name.replace("\t", " ")
  if tui.display_width(text) <= columns { return tui.styled_runs(text, ranges) }

  letters = unicode.graphemes(text).list()
  head = text[..size_within(letters, columns / 2)]
  tail_start = text.size - size_within(letters.reversed(), columns - 1 - tui.display_width(head))
  tui.styled_runs(head, ranges)
    + [Run { text: "…" }]
    + tui.styled_runs(text[tail_start..], ranges, offset: tail_start)
}

// Returns the size in bytes of as many of the first letters as fit.
fn size_within(letters: [Str], columns: Int) -> Size {
  var size: Size = 0, width = 0
  for letter in letters {
    width += tui.display_width(letter)
    if width > columns { break }
    size += letter.size
  }

  size
}
