import ./helpers { links_text }
import ./times { Second }

const short_day = Span { start: 0, end: 100 }

fn window(satellite: Str, start: Second, end: Second) -> Window {
  Window { satellite, span: Span { start, end } }
}

fn chain_text(windows: [Window]) -> Text { links_text(build(windows, short_day, 1)[0]) }

test "a day with no passes is one gap" { expect chain_text([]) == "gap 0-100" }

test "there are gaps before, between and after the passes, in whatever order they come" {
  expect chain_text([window("B", 21, 30), window("A", 10, 20)])
    == "gap 0-10, A 10-20, gap 20-21, B 21-30, gap 30-100"
}

test "a satellite that rises as another sets leaves no gap" {
  expect chain_text([window("A", 0, 40), window("B", 40, 100)]) == "A 0-40, B 40-100"
}

test "a switch goes to the satellite that sets last, and not the one with the longest pass" {
  expect chain_text([window("A", 0, 50), window("B", 1, 60), window("C", 49, 61)])
    == "A 0-50, C 50-61, gap 61-100"
}

test "a satellite is tracked until it sets, even if a better one rises" {
  expect chain_text([window("B", 0, 10), window("A", 1, 100)]) == "B 0-10, A 10-100"
}

test "a tie goes to the name that sorts first, by code point" {
  (first, second) =
    each(("A", "B"), ("A", "AA"), ("SAT-10", "SAT-2"), ("Zeta", "alpha"), ("z", "é"))
  (first_rise, second_rise) = each((1, 2), (2, 2), (2, 1))
  windows = [window("~", 0, 5), window(second, second_rise, 100), window(first, first_rise, 100)]
  expect chain_text(windows) == "~ 0-5, {first} 5-100"
}

test "a satellite whose passes touch or overlap doesn't set between them" {
  second_rise = each(5, 10)
  expect chain_text([window("A", 0, 20), window("B", 0, 10), window("B", second_rise, 30)])
    == "B 0-30, gap 30-100"
}

test "a pass that has no length doesn't split a gap" {
  expect chain_text([window("A", 50, 50)]) == "gap 0-100"
}

fn chain_texts(windows: [Window], antennas: Size) -> List<Text> {
  build(windows, short_day, antennas).map(links => links_text(links))
}

test "antennas that are free together choose in order, each the best that's left" {
  windows = [window("T", 0, 60), window("A", 0, 60), window("S", 0, 90), window("U", 0, 30)]
  expect chain_texts(windows, 2) == ["S 0-90, gap 90-100", "A 0-60, idle 60-90, gap 90-100"]
}

test "an antenna that has waited longer doesn't choose sooner" {
  expect chain_texts([window("A", 0, 50), window("B", 50, 100)], 2)
    == ["A 0-50, B 50-100", "idle 0-100"]
}

test "a satellite that one antenna passed over is there for the next that's free" {
  windows = [window("A", 0, 20), window("B", 0, 30), window("C", 5, 90), window("D", 5, 80)]
  expect chain_texts(windows, 2)
    == ["B 0-30, D 30-80, idle 80-90, gap 90-100", "A 0-20, C 20-90, gap 90-100"]
}

test "a second antenna doesn't take a satellite's other pass while the first has it" {
  expect chain_texts([window("A", 0, 40), window("A", each(0, 20, 40), 100)], 2)
    == ["A 0-100", "idle 0-100"]
}

// The model follows SPEC.md one second at a time, and shares no code with `build`.
fn model_is_visible(windows: [Window], name: Str, second: Int) -> Bool {
  windows.any(w => w.satellite == name and w.span.start <= second < w.span.end)
}

fn model_choice(windows: [Window], now: Int) -> Activity {
  var choice = Activity.gap, latest_set = now
  for name in windows.map(w => w.satellite).sorted() {
    var set = now
    while model_is_visible(windows, name, set) { set += 1 }
    if set > latest_set { (choice, latest_set) = (:tracking(name), set) }
  }

  choice
}

fn model_chain(windows: [Window], day: Span) -> List<Link> {
  var links = List<Link>()
  for now in day.start..day.end {
    var activity = links.last()?.activity else :gap
    if not (activity is :tracking(name) and model_is_visible(windows, name, now)) {
      activity = model_choice(windows, now)
    }

    if links.last()?.activity == activity {
      links[links.size - 1].span.end = now + 1
    } else {
      links.push(Link { activity, span: Span { start: now, end: now + 1 } })
    }
  }

  links
}

// With so few names and seconds, ties, overlaps and duplicates are common.
test "it matches a model that looks at every second" (draws: List<(u8, u8, u8)>) {
  day = Span { start: -5, end: 22 }
  windows = draws.map(((name, rise, length)) => {
    start = Int(rise % 20) - 5
    window("S{name % 4}", start, start + length % 9)
  })

  expect build(windows, day, 1) == [model_chain(windows, day)]
}

// This one follows the rules for several antennas, and notes what each is doing in every second.
fn model_seconds(windows: [Window], day: Span, antennas: Size) -> List<List<Activity>> {
  var seconds = List<List<Activity>>(), doing = List.filled(antennas, Activity.gap)
  for now in day.start..day.end {
    is_any_visible = windows.any(w => w.span.start <= now < w.span.end)
    for edit activity in doing {
      if activity is :tracking(name) and model_is_visible(windows, name, now) { continue }
      activity = if is_any_visible { :idle } else { :gap }
    }

    for antenna in 0..antennas {
      if doing[antenna] is not :idle { continue }
      choice = model_choice(windows.filter(w => not doing.has(:tracking(w.satellite))), now)
      if choice is not :gap { doing[antenna] = choice }
    }

    seconds.push(doing)
  }

  seconds
}

type Antennas = Int where 1 <= it <= 8

test "several antennas match a model that looks at every second" (
  draws: List<(u8, u8, u8)>,
  antennas: Antennas,
) {
  day = Span { start: -5, end: 22 }
  windows = draws.map(((name, rise, length)) => {
    start = Int(rise % 20) - 5
    window("S{name % 10}", start, start + length % 9)
  })

  seconds = model_seconds(windows, day, antennas)
  chains = build(windows, day, antennas)
  expect chains.size == antennas
  for antenna, links in chains {
    stretches = seconds.map(doing => doing[antenna]).chunks_by(activity => activity).list()
    expect links.map(link => (link.activity, link.span.length()))
      == stretches.map(stretch => (stretch[0], Int(stretch.size)))
  }
}
