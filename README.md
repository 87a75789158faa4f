# Station Handover Browser

Type part of a ground station's name to see its handover chain: which satellite its antenna tracks
through the day, and the gaps when none is visible. Each switch goes to the satellite that stays
visible longest, and a tie to the name that sorts first. You can also compare stations side by side,
and look up a satellite's passes. With a list of antennas, each gets a chain of its own. With a
shift, you see just those hours.

    stet build
    tmp/main examples/passes.csv
    tmp/main examples/passes.csv --antennas examples/antennas.csv
    tmp/main examples/passes.csv --shift 06:00-14:00

The examples' passes and antennas are made up.

`--antennas` and `--shift` take a space or `=` before the value, and can each be given only once. A
repeat exits with 2 before any file is read, even if it has the same value.

## The file of passes
It's CSV in UTF-8, with these four columns, in any order. Other columns are ignored.

    station,satellite,rise,set
    Kiruna,TERRA,600,1200
    Kiruna,AQUA,1000,1500

A row is one line. A quote that isn't closed on its own line makes that line bad, in any column and
in the header, so a note of several lines is refused too.

Names of stations, or of satellites, that are the same in Unicode's composed form (NFC) are one
name, which is shown and sorted in that form. Any other difference, such as case or an invisible
character, makes two names.

Times are whole seconds from the midnight that starts the day, from -86400 to 172800, so Unix times
have to be converted first. A bad row stops the program, with its line number. A file of three
million passes opens in about two seconds.

## Several antennas
`--antennas LIST` names a CSV file that has a row for each antenna. Its headings, lines and names
follow the same rules as the passes'.

    station,antenna
    Kiruna,KI-1
    Kiruna,KI-2

A station's antennas are in the list's order, and two stations may use the same antenna name. A line
is also bad if its station has no row among the passes, already has that antenna, or already has
eight. A station that isn't in the list has one antenna. With eight at each of 800 stations, three
million passes open in about four seconds.

Each antenna has its own chain, over its station's whole day.
- An antenna stays with its satellite until that sets.
- A free antenna at once takes a visible satellite that no other antenna at its station is tracking.
  Of those, it takes the one that stays visible longest, and a tie goes to the name that sorts first.
- Antennas that are free in the same second choose in the list's order, however long they've waited.
- If satellites are visible but all are taken, the antenna is `── idle ──`. That isn't a gap, which
  means that nothing is visible. Idle time isn't tracked time, and going into or out of it isn't a
  handover.

**Stations.** A listed station's share and gaps are for the station as a whole, so antennas don't
change them. Its handovers are the sum of its antennas'. A pass is missed if it has a length, and no
second that any of the station's antennas tracks. Below those figures is one antenna, with its own
figures, timeline and chain. Choosing a station shows its first, and Ctrl-N goes to the next.

**Satellites.** A pass that's tracked at a listed station names its antenna, as in `Kiruna/KI-2`.

**Compare.** Adding a station adds all its antennas, each with its own timeline, share and column.
Pages follow the selected antenna, and the tab counts stations.

## One shift
`--shift FROM-TO` shows only those hours, as in `--shift 06:00-14:00`, and names them on the top line
of every screen. Each time is `HH:MM`, from `00:00` to `24:00`. FROM has to be before TO, so a shift
can't cross midnight, and anything else exits with 2. The shift takes in the second FROM, but not TO.
It works with `--antennas` too. The whole day is still planned, so a shift never changes what an
antenna tracks.

**Stations and Compare.** Every station is listed, with its chains from FROM to TO. A link that
crosses either is cut there, and its length is what's left. Timelines spread the shift over their
whole width. Shares, gaps and the longest gap are for the shift.

A handover counts in the shift that has the second in which the new link starts. So one at FROM
counts, though the link before it isn't shown, and one at TO doesn't. A link that's only cut at FROM
isn't a handover, and nor is one that follows a gap or idle time.

A missed pass counts only in the shift that has the last of its seconds from 00:00:00 up to 24:00:00.
So one that runs across 24:00 counts in any shift that ends then, and one that's wholly before 00:00,
or that rises at 24:00 or later, counts in none.

**Satellites.** Only passes that have a second in the shift are listed and counted, each with its own
rise and set. Its tracked time counts only the shift's seconds, and if there are none it's shown as
not tracked. A satellite with no such pass is still listed, with `0 passes`.

## Keys
| Where | Key | What it does |
|-|-|-|
| Everywhere | ← → | Go between Stations, Satellites and Compare |
| | ↑ ↓, Page Up, Page Down | Choose a row |
| | Tab | Go to the other panel |
| | Ctrl-Q | Quit |
| Stations, Satellites | Letters | Search by name. From a chain or a satellite's passes, start a new search |
| | Esc | Go back to the search, or clear it |
| Stations | Ctrl-N | Show the station's next antenna, at the same time of day |
| The list of stations | Enter | Add the station to Compare, or take it out |
| A chain | Enter | Show that satellite's passes. It does nothing on a gap or an idle link |
| A satellite's passes | Enter | Show the link that tracks it, or else the first antenna's chain where it rises |
| Compare | Enter | Show the selected antenna's chain |
| | Delete, Backspace | Take the selected station out, with all its antennas |

In a timeline, `█` is tracked throughout, `·` is all gap, and a lower bar is partly tracked. `-`
has some idle time and no tracking. In Compare, a blank is a time that the chain doesn't reach.

A name that doesn't fit loses its middle, as in `Goldston… DSS-14`. So names that differ only in the
middle can still look alike.

## What's proved
**The passes.** The screens only open if every line of the file that isn't empty has been read as a
whole row of CSV, and there's one pass for each such line after the header. A pass keeps the names
and times that it was given, and no two stations or satellites have the same name.

**The list of antennas,** if it opens, has one antenna for each line after the header that isn't
empty. No station has more than eight, or two with the same name. That a station is then planned
with as many antennas as it has in the list is only tested.

For both files, it's only tested that a row gives the right names and times, that accents are
composed, which rows are bad, and which line a message names. A file that's been cut short can still
be good CSV, and then opens with rows missing (see NOTES.md).

**A station's day** is midnight to midnight, stretched just far enough to take in its own passes,
and no others.

**An antenna's chain** is planned from all of its station's passes, in whatever order they come, and
from no others. With no shift, a screen gets the whole of it.
- Each link's satellite is visible from the switch to the end of the link, and sets then.
- Two antennas at one station never track the same satellite at once.
- No satellite that's visible and free at the switch stays visible longer, and of those that stay as
  long, the chosen one's name sorts first. A satellite is free unless another antenna took it in an
  earlier second, or takes it in that second and comes earlier in the list.
- An antenna is only idle while satellites are visible and none is free, so never while one goes
  untracked.
- It has a gap just when nothing is visible. An unbroken gap, or idle stretch, is one link.
- The links cover the station's day in order, with no hole or overlap.
- The link that's looked up for a time is the one under way, and there is one for every second of
  the shift, or of the station's day if there's no shift.
- A station with one antenna, listed or not, is never idle, and just one chain fits these rules.

**A shift.** The screens open with the shift that was read from the command line, if any. A screen
gets the planned chain, cut at FROM and TO, so it has each of the shift's seconds once and in order.
No share, gap or tracked part of a pass has a second outside the shift. Reading `FROM-TO` as those
seconds, and which texts are refused, are only tested.

**An antenna's figures** are those of its own chain. With a shift, its handovers are those whose new
link starts in the shift, and its share is that of the chain cut to the shift. The share is rounded
down, and is 100% just when there's no gap or idle time.

**A station's figures.**
- Its gaps and longest gap are those of its first antenna's chain, and its share is the rest of the
  day or the shift. That these are the same for any number of antennas is only tested.
- Its share is rounded down, and is 100% just when there's no gap.
- Its handovers are the sum of its antennas'.
- A pass counts as missed just if it has a length, and none of the station's antennas tracks any of
  it. With a shift, it counts just if its last second before 24:00 is in the shift. So 00:00-24:00
  counts every missed pass that has a second in it.
- When a shift is divided in two, the parts' handovers and missed passes add up to its own.
- Other stations never change its chains or its figures, as long as its own rows keep their order.

**A satellite's list** has each of its passes once, in the order in which they rise, and no others.
The antenna that's found for a pass is the only one that tracks any of it, and if none is found, none
does. The pass counts as tracked in just the seconds in which that antenna has the satellite. Adding
those up is only tested. With a shift, the list has just the passes with a second in it, and only
the shift's seconds count.

**Compare** has no station twice, and adding or removing one leaves the others there.
- It has all its stations' antennas, and no others. That each is shown once, and in order, is only
  tested.
- It has one row for each time at which a link of those antennas starts, in order, and no others. The
  row that's looked up for a time is the last at or before it.
- Its timelines span the shift, or else take in each of its stations' days.

## What's only tested
The proofs end at the values that the screens ask for. These are only tested:
- That a screen asks about the station, antenna, satellite and time that you chose, and how it draws
  the answer. That includes the way that times and shares are written, the timelines, the dimming and
  Compare's pages. All three screens are compared with a model that shares no code with them
  (src/model.tests), on generated files with up to four stations, four satellites and three antennas
  at a station, each with and without a shift.
- The shift on the top line, and the times that are marked under a timeline.
- Which link or row is selected for a time that's outside a chain.
- How a long name is cut, and which of its letters are marked.
- The search, the keys and the moves between screens.
- That an option that's given twice is refused, and what's said about a wrong command line.
- Starting and stopping, and a file of a million passes, with and without a list and a shift
  (test/run.stet).

Most of the proofs are about calls that return, so they don't rule out a crash. It's checked at run
time that a screen asks about a station, antenna or satellite that exists. Given that, looking up a
day, a chain, a link, the figures or a satellite's passes is proved not to crash.
Overflow and indexes are checked at run time wherever the compiler can't rule out a mistake.

## The code
| In src/ | What it has |
|-|-|
| csv_file, pass_file, catalog, times | Reading the file into stations, satellites and passes |
| antenna_list | Reading the list of each station's antennas |
| shift, cutting | Reading a shift, and cutting a chain down to it |
| visibility, chain | The handover rules |
| chain_steps, lone_antenna | Their proof, and what they come to with one antenna |
| plan, coverage, tracking | Every antenna's chain, its measurements, and which passes it tracks |
| app, picker, comparison | What the operator has chosen |
| view, station_view, satellite_view, compare_view, timeline, widgets, names | The screens and their keys |
