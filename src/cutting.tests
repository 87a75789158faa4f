import ./helpers { gap, idle, link, links_text }
import ./times { Second }

fn sample() -> List<Link> {
  [link("A", -10, 10), gap(10, 40), link("B", 40, 50), idle(50, 95), link("A", 95, 100)]
}

fn cut_text(start: Second, end: Second) -> Text {
  var links = sample()
  cut(edit links, Span { start, end })
  links_text(links)
}

test "a link that crosses either end is cut there" {
  expect cut_text(0, 60) == "A 0-10, gap 10-40, B 40-50, idle 50-60"
  expect cut_text(9, 41) == "A 9-10, gap 10-40, B 40-41"
}

test "a link that crosses both ends is all that's left" {
  expect cut_text(41, 42) == "B 41-42" and cut_text(20, 30) == "gap 20-30"
}

test "a link that only touches the span is left out" {
  expect cut_text(10, 50) == "gap 10-40, B 40-50"
}

test "a chain that's cut to its own day is whole" {
  expect cut_text(-10, 100) == links_text(sample())
}

test "each antenna's chain is cut alike" {
  chains = cut_all([sample(), [idle(-10, 100)]], Span { start: 45, end: 55 })
  expect chains.map(links => links_text(links)) == ["B 45-50, idle 50-55", "idle 45-55"]
}
