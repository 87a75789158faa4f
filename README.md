# Station Handover Browser

This is a terminal program for operators who plan which satellite each ground station's antennas
track. You give it a file of predicted passes, and type part of a station's name. It shows that
station's *handover chain*, which has a link for each satellite that's tracked through the day, and
for each gap when none is visible. You can also compare stations side by side, and look up a
satellite's passes.

## An example
Build the program, and open the example file, whose passes are made up.

    stet build
    tmp/main examples/passes.csv

Type `kir` to find Kiruna. In a terminal of 80 columns and 24 rows, the screen then begins like this.

     Stations   Satellites   Compare (0)                     ←→ screen  Ctrl-Q quit
    ╭ Stations 1/10 ───────────╮╭ Kiruna ──────────────────────────────────────────╮
    │kir                       ││ 47.6% tracked, 23 handovers                      │
    │──────────────────────────││ 57 gaps, longest 25m 53s                         │
    │Kiruna              47.6% ││ ▄▄▄▃▃▂▃▂▂▃▃▄▃▄▃▃▃▄▃▃▆▃▅▄▅▄▅▆▁▆▅▅▅▅▄▅▅▃▄▄▆▃▃▅▃▄▅▄ │
    │                          ││ ▲           06:00       12:00       18:00        │
    │                          ││ Satellite                Start      End  Length  │
    │                          ││ ── gap ──             00:00:00 00:08:48  8m 48s┃ │
    │                          ││ NOAA 20               00:08:48 00:19:52 11m 04s  │
    │                          ││ AQUA                  00:19:52 00:22:46  2m 54s  │
    │                          ││ ── gap ──             00:22:46 00:41:31 18m 45s  │

Kiruna sees nothing until NOAA 20 rises at 00:08:48. It tracks that until it sets, and then hands
over to AQUA. Press Tab and the arrows to move through the chain, and Ctrl-Q to quit.

To give each of a station's antennas its own chain, add `--antennas examples/antennas.csv`. To see
just your own hours, add `--shift 06:00-14:00`. Each option takes a space or `=` before its value,
and can be given only once. A repeat exits with 2 before any file is read, even if it has the same
value.

## Chains and screens
A chain covers its station's *day*, which is midnight to midnight, stretched just far enough to take
in the station's own passes. An antenna stays with its satellite until that sets. Once it's free, it
takes the visible satellite that stays visible longest, and a tie goes to the name that sorts first.
An unbroken gap is one link.

A *handover* is a switch straight from one satellite to another, on one antenna. The *share* that's
tracked is rounded down, so 100.0% means that every second is.

- **Stations** shows a station's figures, its timeline and its chain.
- **Satellites** lists a satellite's passes over every station, in the order in which they rise.
- **Compare** has a timeline for each station that you add, and a table with a row for each time at
  which any of their links starts.

In a timeline, `█` is tracked throughout, `·` is all gap, and a lower bar is partly tracked. `-`
has some idle time and no tracking. In Compare, a blank is a time that the chain doesn't reach.

A name that doesn't fit loses its middle, as in `Goldston… DSS-14`. So names that differ only in the
middle can still look alike.

## Keys
| Where | Key | What it does |
|-|-|-|
| Everywhere | ← → | Go between Stations, Satellites and Compare |
| | ↑ ↓, Page Up, Page Down | Choose a row |
| | Tab | Go to the other panel |
| | Ctrl-Q | Quit |
| Stations, Satellites | Letters | Search by name. From a chain or a satellite's passes, start a new search |
| | Esc | Go back to the search, or clear it |
| Stations | Ctrl-N | Show the station's next antenna, at the same time of day |
| The list of stations | Enter | Add the station to Compare, or take it out |
| A chain | Enter | Show that satellite's passes. It does nothing on a gap or an idle link |
| A satellite's passes | Enter | Show the link that tracks it, or else the first antenna's chain where it rises |
| Compare | Enter | Show the selected antenna's chain |
| | Delete, Backspace | Take the selected station out, with all its antennas |

## The file of passes
The file is CSV in UTF-8, with these four columns, in any order. Other columns are ignored.

    station,satellite,rise,set
    Kiruna,TERRA,600,1200
    Kiruna,AQUA,1000,1500

A row is one line. A quote that isn't closed on its own line makes that line bad, in any column and
in the header, so a note of several lines is refused too.

Names of stations, or of satellites, that are the same in Unicode's composed form (NFC) are one
name, which is shown and sorted in that form. Any other difference, such as case or an invisible
character, makes two names.

Times are whole seconds from the midnight that starts the day, from -86400 to 172800, so Unix times
have to be converted first. A bad row stops the program, with its line number. A file of three
million passes opens in about two seconds.

## Several antennas
`--antennas LIST` names a CSV file that has a row for each antenna. Its headings, lines and names
follow the same rules as the passes'.

    station,antenna
    Kiruna,KI-1
    Kiruna,KI-2

A station's antennas are in the list's order, and two stations may use the same antenna name. A line
is also bad if its station has no row among the passes, already has that antenna, or already has
eight. A station that isn't in the list has one antenna. With eight at each of 800 stations, three
million passes open in about four seconds.

Each antenna has its own chain, over its station's whole day.
- A free antenna chooses at once, among the visible satellites that no other antenna at its station
  is tracking.
- Antennas that are free in the same second choose in the list's order, however long they've waited.
- If satellites are visible but all are taken, the antenna is `── idle ──`. That isn't a gap, which
  means that nothing is visible. An unbroken idle stretch is one link. It isn't tracked time, and
  going into or out of it isn't a handover.

**Stations.** A listed station's share and gaps are for the station as a whole, so antennas don't
change them. Its handovers are the sum of its antennas'. A pass is missed if it has a length, and no
second that any of the station's antennas tracks. Below those figures is one antenna, with its own
figures, timeline and chain. Choosing a station shows its first, and Ctrl-N goes to the next.

**Satellites.** A pass that's tracked at a listed station names its antenna, as in `Kiruna/KI-2`.

**Compare.** Adding a station adds all its antennas, each with its own timeline, share and column.
Pages follow the selected antenna, and the tab counts stations.

## One shift
`--shift FROM-TO` shows only those hours, as in `--shift 06:00-14:00`, and names them on the top line
of every screen. Each time is `HH:MM`, from `00:00` to `24:00`. FROM has to be before TO, so a shift
can't cross midnight. Anything else, even `6:00-14:00`, exits with 2. The shift takes in the second
FROM, but not TO, and even `00:00-24:00` leaves out what's beyond either midnight. It works with
`--antennas` too. The whole day is still planned, so a shift never changes what an antenna tracks.

**Stations and Compare.** Every station is listed, with its chains from FROM to TO. A link that
crosses either is cut there, and its length is what's left. Timelines spread the shift over their
whole width. Shares, gaps and the longest gap are for the shift.

A handover counts in the shift that has the second in which the new link starts. So one at FROM
counts, though the link before it isn't shown, and one at TO doesn't. A link that's only cut at FROM
isn't a handover, and nor is one that follows a gap or idle time.

A missed pass counts only in the shift that has the last of its seconds from 00:00:00 up to 24:00:00.
So one that runs across 24:00 counts in any shift that ends then, and one that's wholly before 00:00,
or that rises at 24:00 or later, counts in none.

**Satellites.** Only passes that have a second in the shift are listed and counted, each with its own
rise and set. Its tracked time counts only the shift's seconds, and if there are none it's shown as
not tracked. A satellite with no such pass is still listed, with `0 passes`.

## What's proved
The compiler proves these for every input. They're about the values that the screens ask for, and
not about how those are drawn.

- **The files.** The screens only open if each line was read once and in order, and there's one
  pass or one antenna for each row. No two stations or satellites share a name, and no station has
  more than eight antennas, or two with the same name.
- **The chains.** Each is planned from all of its station's passes, and no others. It covers the
  station's day in order, with no hole or overlap, and has a gap just when nothing is visible.
- **The choice of satellite.** It's visible throughout its link, and sets as the link ends. No free
  satellite stays visible longer, and a tie goes to the name that sorts first. With one antenna, just
  one chain fits these rules, and it's never idle.
- **Several antennas.** No two at a station track the same satellite at once, and none is idle while
  a visible satellite goes untracked. Those that are free together choose in order.
- **A shift.** The screens get the planned chains, cut to the shift that was read. No share, gap or
  tracked part of a pass has a second outside it. When a shift is divided, the parts' handovers and
  missed passes add up to its own.
- **The figures.** An antenna's share, gaps and handovers, and a station's missed passes, are counted
  as described above. A station's handovers are the sum of its antennas', its gaps are its first
  antenna's, and its share is the rest. Other stations never change a station's chains or figures,
  as long as its own rows keep their order.
- **Looking things up.** The link that's found for a time is the one under way. A satellite's list
  has each of its passes once, in the order in which they rise, or with a shift, those that have a
  second in it. The antenna that's found for a pass is the only one that tracks any of it, in just
  the seconds that are found, and if none is found, none does.
- **Compare.** It has no station twice, and has all of its stations' antennas and no others. It has
  one row for each time at which one of their links starts, in order. Its timelines span the shift,
  or else take in each station's day.

Most of the proofs are about calls that return, so they don't rule out a crash. Overflow, indexes,
and that a screen asks about something that exists, are checked as the program runs.

## What's only tested
- **Reading.** Tests check that a row gives the right names and times, that accents are composed,
  which rows are bad, and which line a message names. They check how a shift is read, that a repeated
  option is refused, and what's said about a wrong command line. A file that's been cut short can
  still be good CSV, and then opens with rows missing (see NOTES.md).
- **Antennas.** Tests check that a station is planned with as many antennas as the list gives it, and
  that its share and gaps are the same for any number of them.
- **The screens.** Tests check that a screen asks about what you chose, and how it draws the answer.
  That includes times, shares, timelines, dimming, names that are cut, the sum of a pass's tracked
  seconds, and Compare's order and pages. All three screens are compared with a model that shares no
  code with them (src/model.tests), on generated files with up to four stations, four satellites and
  three antennas at a station, each with and without a shift.
- **Moving about.** Tests check the search, the keys, the moves between screens, and what's selected
  for a time that's outside a chain.
- **The whole program.** Tests start and stop it, and test/run.stet runs it on a million passes, with
  and without a list and a shift.

## The code
| In src/ | What it has |
|-|-|
| main | The command line, and starting and stopping |
| csv_file | The rules for lines, headings and names, which both files follow |
| pass_file, catalog, antenna_list | Reading the stations, satellites and passes, and the antennas |
| times, shift | Seconds and spans, and reading a shift |
| visibility, station_day, chain | What a station can see, its day, and the handover rules |
| chain_steps, lone_antenna | The proof of those rules, and what they come to with one antenna |
| cutting, coverage, tracking | Cutting a chain to a shift, its figures, and which passes it tracks |
| station_plan, satellite_passes | All that's planned for one station, and each satellite's passes |
| plan, two_plans | The plan for the whole file, and the proofs that compare two plans |
| app, picker, comparison | What the operator has chosen |
| view, station_view, satellite_view, compare_view, timeline, widgets, names | The screens and their keys |

In the code, a *window* is a pass as one station sees it. A station's *period* is what's shown of its
day, which is the shift or else all of it, and a *scale* is the span that a timeline stands for.

Each .tests file is named for its module or its subject. They share browser.tests, which opens the
screens and reads their parts, and helpers.tests, keys.tests and model.tests.
