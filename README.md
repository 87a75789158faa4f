# Station Handover Browser

Type part of a ground station's name to see its handover chain: which satellite its antenna tracks
through the day, and the gaps when none is visible. Each switch goes to the satellite that stays
visible longest, and a tie to the name that sorts first. You can also compare stations side by side,
and look up a satellite's passes.

    stet build
    tmp/main examples/passes.csv

The example's passes are made up.

## The file
It's CSV in UTF-8, with these four columns, in any order. Other columns are ignored.

    station,satellite,rise,set
    Kiruna,TERRA,600,1200
    Kiruna,AQUA,1000,1500

A row is one line. A quote that isn't closed on its own line makes that line bad, in any column and
in the header, so a note of several lines is refused too.

Names of stations, or of satellites, that are the same in Unicode's composed form (NFC) are one
name, which is shown and sorted in that form. Any other difference, such as case or an invisible
character, makes two names.

Times are whole seconds from the midnight that starts the day, from -86400 to 172800, so Unix times
have to be converted first. A bad row stops the program, with its line number. A file of three
million passes opens in about two seconds.

## Keys
| Where | Key | What it does |
|-|-|-|
| Everywhere | ← → | Go between Stations, Satellites and Compare |
| | ↑ ↓, Page Up, Page Down | Choose a row |
| | Tab | Go to the other panel |
| | Ctrl-Q | Quit |
| Stations, Satellites | Letters | Search by name |
| | Esc | Go back to the search, or clear it |
| The list of stations | Enter | Add the station to Compare, or take it out |
| A chain | Enter | Show that satellite's passes |
| A satellite's passes | Enter | Show that station's chain |
| Compare | Enter | Show the selected station's chain |
| | Delete, Backspace | Take the selected station out |

In a timeline, `█` is tracked throughout, `·` is all gap, and a lower bar is partly tracked. In
Compare, a blank is a time that the station's chain doesn't reach.

A name that doesn't fit loses its middle, as in `Goldston… DSS-14`. So names that differ only in the
middle can still look alike.

## What's proved
**The file.** The screens only open once the CSV reader has been given each line of the file in
turn, and has found each that isn't empty to be a whole row. There are as many passes as there are
such lines after the header. A pass keeps the names and times that it was added with, whatever is
added later, and no two stations or satellites have the same name. Turning a row's cells into those
names and times is only tested, and that includes composing the names. So are which rows are bad,
and the line that's named. A file that's been cut short can still be good CSV, and then opens with
passes missing (see NOTES.md).

**A station's day** is midnight to midnight, stretched just far enough to take in its own passes,
and no others.

**A station's chain.** For any passes, in any order, the chain that a screen gets for a station is
right for all of that station's passes, and uses no others:
- Each link's satellite is visible from the switch to the end of the link.
- No satellite that's visible at the switch stays visible longer, and of those that stay as long,
  the chosen one's name sorts first.
- Nothing is visible during a gap, and one gap never follows another.
- The links cover the station's day in order, with no hole or overlap.
- The link that's looked up for a time is the one under way. It names a satellite that has a pass
  over that station at that second, and is a gap only if there's no such pass. There's no link just
  when the time is outside the station's day, and then there's no such pass either.

**A station's figures** are those of its own chain: the handovers, the gaps, the longest gap and the
share that's tracked. The share is rounded down, and is 100% just when there's no gap. A station
with the same passes, in the same order, in two files has the same chain and figures in both,
whatever other stations they have.

**A satellite's list** has each of its passes once, in the order in which they rise, and no others.
The parts of a pass that count as tracked are just the seconds in which its station's chain has its
satellite. Adding up those parts is only tested.

**Compare** has no station twice, and adding or removing one leaves the others there. After either,
its rows are just the times at which a link of one of its stations starts, once each and in order.
The row that's looked up for a time is the last at or before it. The span of its timelines takes in
each of its stations' days.

## What's only tested
The proofs end at the values that the screens ask for. These are only tested:
- That a screen asks about the station, satellite and time that you chose, and how it draws the
  answer. That includes the way that times and shares are written, the timelines, the dimming and
  Compare's pages. All three screens are compared with a model that shares no code with them
  (src/model.tests), on generated files with up to four stations and four satellites.
- Which link or row is selected for a time that's outside a chain.
- How a long name is cut, and which of its letters are marked.
- The search, the keys and the moves between screens.
- Starting and stopping, and a file of a million passes (test/run.stet).

Most of the proofs are about calls that return, so they don't rule out a crash. It's checked at run
time that a screen asks about a station or satellite that exists. Given that, looking up a day, a
chain, a link, a station's figures or a satellite's passes is proved not to crash.
Overflow and indexes are checked at run time wherever the compiler can't rule out a mistake.

## The code
| In src/ | What it has |
|-|-|
| pass_file, catalog, times | Reading the file into stations, satellites and passes |
| visibility, chain | The handover rules and their proofs |
| plan, coverage | Every station's chain, and its measurements |
| app, picker, comparison | What the operator has chosen |
| view, station_view, satellite_view, compare_view, timeline, widgets, names | The screens and their keys |
